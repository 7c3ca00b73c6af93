// Runs every check on a plan.
import ./campaigns { Campaign }
import ./loops
import ./opt_outs { UncheckedSend }
import ./plans { Plan, Rejection }
import ./reach { Reach }

pub data CampaignFindings { unchecked_sends: List<UncheckedSend> }

// `campaigns` is in the plan's order.
pub data Analysis { campaigns: List<CampaignFindings> }

pub fn analyze(plan: Plan) -> Analysis {
  for campaign in plan.campaigns { reject_sending_loop(campaign) }
  Analysis {
    campaigns: plan.campaigns.map(campaign => CampaignFindings {
      unchecked_sends: opt_outs.find_unchecked_sends(campaign, Reach(campaign)),
    }),
  }
}

pub fn Analysis.unchecked_send_count(self) -> Int {
  @campaigns.sum(findings => findings.unchecked_sends.size)
}

fn reject_sending_loop(campaign: Campaign) {
  found = loops.find_sending_loop(campaign) else return
  route = (found.lines + [found.lines[0]]).map(line => "{line}").join(" -> ")
  fail Rejection {
    line: found.lines[0],
    reason: "`{campaign.name}` has a sending loop with no wait, through lines {route}",
  }
}
