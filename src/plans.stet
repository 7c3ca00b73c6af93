// All that a subscriptions desk runs, and the promises that it makes to its readers.
import ./campaigns { Campaign, Edge, Pause, max_days }

pub type Count = Int where it >= 0, "can't be negative"
pub type Window = Int where 1 <= it <= max_days

// The desk promises at most `most` messages in any `window` days in a row. If there are any
// `channels`, only their messages count.
pub data Limit {
  most: Count,
  window: Window,
  is_marketing_only: Bool = false,
  channels: List<Text> = [],
}

// Returns how many of the limit's messages a reader gets by taking the edge.
pub fn Limit.messages(self, edge: Edge) -> Size {
  // The claims about the bound count with this function, so they rest on these.
  claim result <= 1 and if edge.action is not :send(_) { result == 0 }
  claim if edge.action is :send(message) {
    is_wrong_kind = message.is_service and @is_marketing_only
    is_wrong_channel = @channels.size > 0
      and every channel in @channels { message.channel != channel }
    (result == 0) == (is_wrong_kind or is_wrong_channel)
  }

  :send(message) = edge.action else return 0
  if @is_marketing_only and message.is_service { return 0 }
  if @channels.is_empty() { return 1 }
  if message.channel is some(channel) and @channels.has(channel) { 1 } else { 0 }
}

pub type Limits = List<Limit> where it.size > 0

pub data Plan { limits: Limits, campaigns: List<Campaign>, exclusions: Exclusions }
  where every pair, _ in exclusions { exclusions.has((pair.1, pair.0)) }

// For two exclusive campaigns, given by their positions, this has the pause between leaving the
// first and entering the second. Each pair is there in both orders.
pub type Exclusions = Map<(Size, Size), Pause>

// Returns how long a reader who leaves `first` has to stay out of `second`, or none if a reader can
// be in both at once.
pub fn Plan.pause(self, first: Size, second: Size) -> Pause? {
  if first == second { @campaigns.get(first)?.again } else { @exclusions.get((first, second)) }
}

// Whether the edge is a marketing send that none of the limits counts.
pub fn Plan.overlooks(self, edge: Edge) -> Bool {
  :send(message) = edge.action else return false
  not message.is_service and @limits.all(limit => limit.messages(edge) == 0)
}

// Why a plan can't be analyzed. There's no line if the fault is in the file as a whole.
pub data Rejection { line: Size?, reason: Text }
