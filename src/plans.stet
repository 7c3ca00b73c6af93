// All that a subscriptions desk runs, and the promise that it makes to its readers.
import ./campaigns { Campaign, max_days }

pub type Limit = Int where it >= 0, "can't be negative"
pub type Window = Int where 1 <= it <= max_days

// The desk promises at most `limit` messages in any `window` days in a row.
pub data Plan { limit: Limit, window: Window, campaigns: List<Campaign> }

// Why a plan can't be analyzed. There's no line if the fault is in the file as a whole.
pub data Rejection { line: Size?, reason: Text }
