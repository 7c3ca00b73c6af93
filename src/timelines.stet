// Lays a history out as the report shows it: one event after another, with day 1 as the day on
// which the first run begins.
part proofs/timelines

import ./campaigns { Edge, days_taken, step_after }
import ./histories { Run, is_possible, messages_received, sent_in_window }
import ./plans { Limit, Plan }

pub type EventKind = begins | step(Edge) | ends

// `run` is a position in the history, and `position` is how many of that run's events come earlier.
pub data Event { day: Int, run: Size, position: Size, kind: EventKind }

pub data Timeline { events: List<Event>, limit: Limit, window: DayRange }
pub data DayRange { first: Int, last: Int }

// A run begins, takes each step of its path, and ends if that leads to the exit.
pub spec fn event_count(plan: Plan, run: Run) -> Int {
  has_ended = plan.campaigns.get(run.campaign)?.exit == step_after(run.path)
  1 + run.path.size + if has_ended { 1 } else { 0 }
}

// Whether the event is in the run, on the right day, if the window opens on `first_day`.
pub spec fn is_event_of(plan: Plan, run: Run, first_day: Int, event: Event) -> Bool {
  start = first_day + run.start
  event.position < event_count(plan, run) and match event.kind {
    :begins => event.position == 0 and event.day == start
    :step(edge) => run.path.get(event.position - 1) == edge
      and event.day == start + days_taken(run.path[..event.position - 1])
    :ends => event.position == run.path.size + 1 and event.day == start + days_taken(run.path)
  }
}

pub spec fn is_in_order(plan: Plan, history: [Run], events: [Event]) -> Bool {
  every j in 0..events.size {
    every i in 0..j { may_precede(plan, history, events[i], events[j]) }
  }
}

// Days never go back, and nor does a run. If two runs exclude each other, all of the first comes
// before any of the second, even in a handover on one day.
pub spec fn may_precede(plan: Plan, history: [Run], earlier: Event, later: Event) -> Bool {
  if earlier.day > later.day or max(earlier.run, later.run) >= history.size { return false }
  if earlier.run == later.run { return earlier.position < later.position }
  earlier.run < later.run
    or plan.pause(history[later.run].campaign, history[earlier.run].campaign) is none
}

pub fn Timeline.new(plan: Plan, limit: Limit, history: [Run]) -> Timeline {
  require history.size > 0
  claim result.limit == limit and result.window.first + history[0].start == 1
  claim result.window.last - result.window.first + 1 == limit.window

  // Nothing is made up, and nothing is left out.
  claim every event in result.events {
    event.run < history.size and is_event_of(plan, history[event.run], result.window.first, event)
  }

  claim every at, run in history {
    every position in 0..event_count(plan, run) { has_event(result.events, at, position) }
  }

  claim if is_possible(plan, history) { is_in_order(plan, history, result.events) }
  claim result.events.count(event => event.is_counted(limit, result.window))
    == messages_received(limit, history)

  first = 1 - history[0].start
  window = DayRange { first, last: first + limit.window - 1 }
  var events = List<Event>()
  for at, run in history {
    invariant has_no_repeats(events) and every event in events { event.run < at }

    events.append(events_of(plan, limit, run, at, window))
  }

  spec unsorted = events
  events.sort_by(event => (event.day, event.run, event.position))
  proof permutation_all_pairs(unsorted, events, (a, b) => are_distinct(a, b))
  prove every event in events {
    event.run < history.size and is_event_of(plan, history[event.run], first, event)
  }

  prove every j in 0..events.size {
    every i in 0..j {
      if is_possible(plan, history) { may_precede(plan, history, events[i], events[j]) }
    }
  } by {
    sorted_pair(plan, history, first, events[i], events[j])
  }

  Timeline { events, limit, window }
}

pub spec fn has_event(events: [Event], run: Int, position: Int) -> Bool {
  any event in events { event.run == run and event.position == position }
}

fn events_of(plan: Plan, limit: Limit, run: Run, index: Size, window: DayRange) -> List<Event> {
  proved require window.last == window.first + limit.window - 1
  claim result.size == event_count(plan, run)
  claim every position, event in result {
    event.run == index
      and event.position == position
      and is_event_of(plan, run, window.first, event)
  }

  claim result.count(event => event.is_counted(limit, window))
    == sent_in_window(limit, run.start, run.path)

  var day = window.first + run.start
  var events: List<Event> = [Event { day, run: index, position: 0, kind: :begins }]
  for at, edge in run.path {
    invariant events.size == at + 1 and day == window.first + run.start + days_taken(run.path[..at])
    invariant events.count(event => event.is_counted(limit, window))
      == sent_in_window(limit, run.start, run.path[..at])

    events.push(Event { day, run: index, position: events.size, kind: :step(edge) })
    day += edge.days()
  }

  if run.has_ended(plan) {
    events.push(Event { day, run: index, position: events.size, kind: :ends })
  }

  events
}

pub fn Event.is_counted(self, limit: Limit, window: DayRange) -> Bool {
  @kind is :step(edge) and limit.messages(edge) > 0 and window.first <= @day <= window.last
}

// Returns a number for each of the limit's messages in the window, counting from 1.
pub fn Timeline.message_numbers(self) -> List<Size?> {
  claim result.size == @events.size and every at, event in @events {
    if event.is_counted(@limit, @window) {
      result[at] is some(number)
        and number == 1 + @events[..at].count(each => each.is_counted(@limit, @window))
    } else {
      result[at] is none
    }
  }

  var numbers = List<Size?>(), count: Size = 0
  for event in @events {
    if event.is_counted(@limit, @window) {
      count += 1
      numbers.push(count)
    } else {
      numbers.push(none)
    }
  }

  numbers
}
