// Lays a history out as the report shows it: one event after another, with day 1 as the day on
// which the first run begins.
part proofs/timelines

import ./campaigns { Edge, days_taken, step_after }
import ./histories { Run, is_possible, messages_received, sent_in_window }
import ./plans { Limit, Plan }

pub type EventKind = begins | step(Edge) | ends

// `run` is a position in the history, and `position` is how many of that run's events come earlier.
pub data Event { day: Int, run: Size, position: Size, kind: EventKind }

// `opening_day` is the history's day 0, on which a window opens.
pub data Timeline { events: List<Event>, opening_day: Int }

pub data DayRange { first: Int, last: Int }

// A run begins, takes each step of its path, and ends if that leads to the exit.
pub spec fn event_count(plan: Plan, run: Run) -> Int {
  has_ended = plan.campaigns.get(run.campaign)?.exit == step_after(run.path)
  1 + run.path.size + if has_ended { 1 } else { 0 }
}

// Whether the event is in the run, on the right day, if the window opens on `opening_day`.
pub spec fn is_event_of(plan: Plan, run: Run, opening_day: Int, event: Event) -> Bool {
  start = opening_day + run.start
  event.position < event_count(plan, run) and match event.kind {
    :begins => event.position == 0 and event.day == start
    :step(edge) => run.path.get(event.position - 1) == edge
      and event.day == start + days_taken(run.path[..event.position - 1])
    :ends => event.position == run.path.size + 1 and event.day == start + days_taken(run.path)
  }
}

pub spec fn is_in_order(plan: Plan, history: [Run], events: [Event]) -> Bool {
  every j in 0..events.size {
    every i in 0..j { may_precede(plan, history, events[i], events[j]) }
  }
}

// Days never go back, and nor does a run. If two runs exclude each other, all of the first comes
// before any of the second, even in a handover on one day.
pub spec fn may_precede(plan: Plan, history: [Run], earlier: Event, later: Event) -> Bool {
  if earlier.day > later.day or max(earlier.run, later.run) >= history.size { return false }
  if earlier.run == later.run { return earlier.position < later.position }
  earlier.run < later.run
    or plan.pause(history[later.run].campaign, history[earlier.run].campaign) is none
}

pub fn Timeline.new(plan: Plan, history: [Run]) -> Timeline {
  require history.size > 0
  claim result.opening_day + history[0].start == 1

  // Nothing is made up, and nothing is left out.
  claim every event in result.events {
    event.run < history.size and is_event_of(plan, history[event.run], result.opening_day, event)
  }

  claim every at, run in history {
    every position in 0..event_count(plan, run) { has_event(result.events, at, position) }
  }

  claim if is_possible(plan, history) { is_in_order(plan, history, result.events) }

  // Whichever limit numbers the events, it finds all of its messages and no others.
  claim every limit: Limit {
    count_messages(result.events, limit, result.opening_day) == messages_received(limit, history)
  }

  opening_day = 1 - history[0].start
  var events = List<Event>()
  for at, run in history {
    invariant has_no_repeats(events) and every event in events { event.run < at }

    events.append(events_of(plan, run, at, opening_day))
  }

  spec unsorted = events
  events.sort_by(event => (event.day, event.run, event.position))
  proof permutation_all_pairs(unsorted, events, (a, b) => are_distinct(a, b))
  prove every event in events {
    event.run < history.size and is_event_of(plan, history[event.run], opening_day, event)
  }

  prove every j in 0..events.size {
    every i in 0..j {
      if is_possible(plan, history) { may_precede(plan, history, events[i], events[j]) }
    }
  } by {
    sorted_pair(plan, history, opening_day, events[i], events[j])
  }

  Timeline { events, opening_day }
}

pub spec fn has_event(events: [Event], run: Int, position: Int) -> Bool {
  any event in events { event.run == run and event.position == position }
}

fn events_of(plan: Plan, run: Run, index: Size, opening_day: Int) -> List<Event> {
  claim result.size == event_count(plan, run)
  claim every position, event in result {
    event.run == index and event.position == position and is_event_of(plan, run, opening_day, event)
  }

  claim every limit: Limit {
    count_messages(result, limit, opening_day) == sent_in_window(limit, run.start, run.path)
  }

  var day = opening_day + run.start
  var events: List<Event> = [Event { day, run: index, position: 0, kind: :begins }]
  for at, edge in run.path {
    invariant events.size == at + 1 and day == opening_day + run.start + days_taken(run.path[..at])
    invariant every limit: Limit {
      count_messages(events, limit, opening_day) == sent_in_window(limit, run.start, run.path[..at])
    }

    events.push(Event { day, run: index, position: events.size, kind: :step(edge) })
    day += edge.days()
  }

  if run.has_ended(plan) {
    events.push(Event { day, run: index, position: events.size, kind: :ends })
  }

  events
}

// Whether the event is one of the limit's messages, on a day in its window.
pub spec fn is_counted(event: Event, limit: Limit, opening_day: Int) -> Bool {
  event.kind is :step(edge)
    and limit.messages(edge) > 0
    and opening_day <= event.day < opening_day + limit.window
}

pub spec fn count_messages(events: [Event], limit: Limit, opening_day: Int) -> Int {
  events.count(event => is_counted(event, limit, opening_day))
}

pub fn Timeline.window(self, limit: Limit) -> DayRange {
  claim result.first == @opening_day and result.last - result.first + 1 == limit.window

  DayRange { first: @opening_day, last: @opening_day + limit.window - 1 }
}

// Returns a number for each of the limit's messages in the window, counting from 1.
pub fn Timeline.message_numbers(self, limit: Limit) -> List<Size?> {
  claim result.size == @events.size and every at, event in @events {
    if is_counted(event, limit, @opening_day) {
      result[at] is some(number)
        and number == 1 + count_messages(@events[..at], limit, @opening_day)
    } else {
      result[at] is none
    }
  }

  window = @window(limit)
  var numbers = List<Size?>(), count: Size = 0
  for event in @events {
    is_in_window = window.first <= event.day <= window.last
    if is_in_window and event.kind is :step(edge) and limit.messages(edge) > 0 {
      count += 1
      numbers.push(count)
    } else {
      numbers.push(none)
    }
  }

  numbers
}
