// A campaign, as the graph that a reader moves through.

// A century is longer than anyone subscribes, and keeps sums of days far from overflowing.
pub const max_days = 36_500

pub type Days = Int where 0 <= it <= max_days

// How long a reader has to stay out of a campaign after leaving another, or the same one.
pub type Pause = days(Days) | forever

pub fn Pause.longer(self, other: Pause) -> Pause {
  if self is :days(a) and other is :days(b) { :days(max(a, b)) } else { :forever }
}

// A message has a channel if its plan declares any. One that isn't a service message is marketing.
pub data Message { wording: Text, channel: Text? = none, is_service: Bool = false }

// The question that can end a wait of `most_days` early, and whether it did. A `Days` here would
// make every edge larger.
pub data Until { question: Text, is_yes: Bool, most_days: u16 }

pub type Action =
  | send(Message)
  | wait(days: Days, until: Until?)
  | check(asked: Text?, is_opted_out: Bool)  // With no channel, it asks about them all.
  | answer(question: Text, is_yes: Bool)
  | jump

// One way of taking the step on `line`. A branch, an opt-out check or a wait with a question has
// two edges, and any other step has one.
pub data Edge { from: Size, to: Size, line: Size, action: Action }

pub fn Edge.days(self) -> Days {
  if @action is :wait(days, _) { days } else { 0 }
}

pub fn Edge.is_send(self) -> Bool { @action is :send(_) }

pub fn Edge.asks_about(self, channel: Text?) -> Bool {
  @action is :check(asked, _) and (asked is none or asked == channel)
}

// A reader is cleared for a channel's messages by a check that asks about it and finds no opt-out.
// That lasts until the next wait, however short, during which they may opt out.
pub fn Edge.leaves_cleared(self, channel: Text?, was_cleared: Bool) -> Bool {
  match @action {
    :check(_, is_opted_out) => if @asks_about(channel) { not is_opted_out } else { was_cleared }
    :wait(_, _) => false
    :send(_) | :answer(_, _) | :jump => was_cleared
  }
}

// Steps are numbered in the order they're written. A reader enters at step 0, and has left the
// campaign on reaching `exit`, which is one past the last step.
pub data Campaign { name: Text, line: Size, again: Pause, exit: Size, edges: List<Edge> }
  where every edge in edges { edge.from < exit and edge.to <= exit }

// This only finds an edge if they're in the order of their steps, as the parser leaves them.
pub fn Campaign.has_edge(self, edge: Edge) -> Bool {
  claim if result { @edges.has(edge) }

  @edges[@edges.partition_point(each => each.from < edge.from)..].has(edge)
}

// Whether a reader can take the step in this way. A campaign only lists the soonest jump out of a
// wait, but a reader may take it on any of the wait's days.
pub spec fn can_take(campaign: Campaign, edge: Edge) -> Bool {
  campaign.edges.has(edge) or (is_jump_in_wait(edge) and campaign.edges.has(at_once(edge)))
}

pub spec fn is_jump_in_wait(edge: Edge) -> Bool {
  edge.action is :wait(days, some(until)) and until.is_yes and days <= until.most_days
}

pub spec fn at_once(edge: Edge) -> Edge {
  if edge.action is :wait(_, until) { Edge { ..edge, action: :wait(0, until) } } else { edge }
}

// A path begins at a campaign's first step, and may stop anywhere.
pub spec fn is_path(campaign: Campaign, path: [Edge]) -> Bool {
  last = path.last() else return true
  before = path[..path.size - 1]
  is_path(campaign, before) and can_take(campaign, last) and last.from == step_after(before)
}

pub spec fn step_after(path: [Edge]) -> Size { path.last()?.to else 0 }

pub spec fn can_reach(campaign: Campaign, step: Int) -> Bool {
  any path: [Edge] { is_path(campaign, path) and step_after(path) == step }
}

pub spec fn days_taken(path: [Edge]) -> Int {
  claim result >= 0

  last = path.last() else return 0
  days_taken(path[..path.size - 1]) + last.days()
}

// Whether a check of the channel has found no opt-out since the path's last wait, and none has
// found one after it.
pub spec fn is_cleared_after(path: [Edge], channel: Text?) -> Bool {
  last = path.last() else return false
  match last.action {
    :check(asked, is_opted_out) if asked is none or asked == channel => not is_opted_out
    :wait(_, _) => false
    else => is_cleared_after(path[..path.size - 1], channel)
  }
}
