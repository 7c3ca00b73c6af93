// Why sorting the events by day keeps each run, and each handover, in order.
part of timelines

spec fn are_distinct(a: Event, b: Event) -> Bool { a.run != b.run or a.position != b.position }

spec fn has_no_repeats(events: [Event]) -> Bool {
  every j in 0..events.size {
    every i in 0..j { are_distinct(events[i], events[j]) }
  }
}

// A run's days never go back, and it ends no later than the day on which an exclusive run begins.
// The rest of the sort key settles a tie.
proof fn sorted_pair(plan: Plan, history: [Run], opening_day: Int, earlier: Event, later: Event) {
  require is_possible(plan, history)
  require earlier.run < history.size, is_event_of(plan, history[earlier.run], opening_day, earlier)
  require later.run < history.size, is_event_of(plan, history[later.run], opening_day, later)
  require (earlier.day, earlier.run, earlier.position) < (later.day, later.run, later.position)
  claim may_precede(plan, history, earlier, later)
}
