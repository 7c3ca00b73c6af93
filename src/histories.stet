// What can happen to one reader. A history is a list of runs, in the order that they begin. Its
// days are numbered so that the window begins on day 0.
import ./campaigns { Edge }
import ./plans { Plan }

// A reader enters a campaign on the day `start`, and follows `path`. If that stops short of the
// exit, they're still in the campaign. `campaign` is a position in the plan.
pub data Run { campaign: Size, start: Int, path: List<Edge> }

pub fn Run.has_ended(self, plan: Plan) -> Bool {
  (@path.last()?.to else 0) == plan.campaigns[@campaign].exit
}
