// Why sorting the events by day keeps each run, and each handover, in order.
part of timelines

spec fn are_distinct(a: Event, b: Event) -> Bool { a.run != b.run or a.position != b.position }

spec fn has_no_repeats(events: [Event]) -> Bool {
  every j in 0..events.size {
    every i in 0..j { are_distinct(events[i], events[j]) }
  }
}

proof fn prefix_is_no_slower(path: [Edge], shorter: Int, longer: Int) {
  require 0 <= shorter <= longer <= path.size
  claim days_taken(path[..shorter]) <= days_taken(path[..longer])

  if shorter < longer { prefix_is_no_slower(path, shorter, longer - 1) }
}

proof fn events_keep_time(plan: Plan, run: Run, first_day: Int, a: Event, b: Event) {
  require is_event_of(plan, run, first_day, a), is_event_of(plan, run, first_day, b)
  require a.position <= b.position
  claim first_day + run.start <= a.day <= b.day <= first_day + run.start + days_taken(run.path)

  prefix_is_no_slower(run.path, max(a.position - 1, 0), max(b.position - 1, 0))
  prefix_is_no_slower(run.path, max(b.position - 1, 0), run.path.size)
}

proof fn sorted_pair(plan: Plan, history: [Run], first_day: Int, earlier: Event, later: Event) {
  require is_possible(plan, history)
  require earlier.run < history.size, is_event_of(plan, history[earlier.run], first_day, earlier)
  require later.run < history.size, is_event_of(plan, history[later.run], first_day, later)
  require (earlier.day, earlier.run, earlier.position) < (later.day, later.run, later.position)
  claim may_precede(plan, history, earlier, later)

  events_keep_time(plan, history[earlier.run], first_day, earlier, earlier)
  events_keep_time(plan, history[later.run], first_day, later, later)
  if earlier.run == later.run and later.position <= earlier.position {
    events_keep_time(plan, history[later.run], first_day, later, earlier)
  }
}
