// Runs every check on a plan.
import ./campaigns { Campaign }
import ./loops
import ./plans { Plan, Rejection }

pub fn analyze(plan: Plan) {
  for campaign in plan.campaigns { reject_sending_loop(campaign) }
}

fn reject_sending_loop(campaign: Campaign) {
  found = loops.find_sending_loop(campaign) else return
  route = (found.lines + [found.lines[0]]).map(line => "{line}").join(" -> ")
  fail Rejection {
    line: found.lines[0],
    reason: "`{campaign.name}` has a sending loop with no wait, through lines {route}",
  }
}
