// What can happen to one reader.
import ./campaigns { Edge }

// A reader enters a campaign on the day `start`, and follows `path`. If that stops short of the
// exit, they're still in the campaign. `campaign` is a position in the plan.
pub data Run { campaign: Size, start: Int, path: List<Edge> }
