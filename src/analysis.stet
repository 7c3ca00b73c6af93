// Runs every check on a plan.
import ./campaigns { Campaign }
import ./histories { Run, is_possible, messages_received }
import ./loops { has_sending_loop }
import ./opt_outs { UncheckedSend, has_every_unchecked_send, is_unchecked }
import ./plans { Plan, Rejection }
import ./search { Search, counts_every_run, opening_slot }

// `bound_alone` is the bound for a reader who is in no other campaign.
pub data CampaignFindings { bound_alone: Size, unchecked_sends: List<UncheckedSend> }

// `busiest_history` has `bound` messages in its window, and `campaigns` is in the plan's order.
pub data Analysis {
  bound: Size,
  is_certified: Bool,
  busiest_history: List<Run>,
  campaigns: List<CampaignFindings>,
}

pub fn analyze(plan: Plan) -> Analysis {
  // No reader gets more messages in a window than the bound.
  claim if succeeds {
    every history: [Run] {
      if is_possible(plan, history) { messages_received(plan, history) <= result.bound }
    }
  }

  // The bound is reached by a reader who breaks no exclusion and cuts no cool-off short.
  claim if succeeds {
    is_possible(plan, result.busiest_history)
      and messages_received(plan, result.busiest_history) == result.bound
  }

  claim if succeeds { result.is_certified == (result.bound <= plan.limit) }

  // A certificate never lets a reader down, and is only withheld if some reader could be.
  claim if succeeds {
    result.is_certified == every history: [Run] {
      if is_possible(plan, history) { messages_received(plan, history) <= plan.limit }
    }
  }

  claim if succeeds {
    result.campaigns.size == plan.campaigns.size and every at, campaign in plan.campaigns {
      has_every_unchecked_send(campaign, result.campaigns[at].unchecked_sends)
    }
  }

  // No send is flagged without a path that gets to it unchecked.
  claim if succeeds {
    every at, findings in result.campaigns {
      every found in findings.unchecked_sends { is_unchecked(plan.campaigns[at], found) }
    }
  }

  claim if plan.campaigns.any(campaign => has_sending_loop(campaign)) { fails }

  for campaign in plan.campaigns { reject_sending_loop(campaign) }

  slots = List.filled_by(plan.campaigns.size, campaign => opening_slot(campaign))
  var search = Search(plan), campaigns = List<CampaignFindings>()
  for at, campaign in plan.campaigns {
    invariant identical(search.plan, plan) and campaigns.size == at

    campaigns.push(CampaignFindings {
      bound_alone: search.most_messages([slots[at]]),
      unchecked_sends: opt_outs.find_unchecked_sends(campaign),
    })
  }

  bound = search.most_messages(slots)
  prove every history: [Run] {
    if is_possible(plan, history) { messages_received(plan, history) <= bound }
  } by {
    counts_every_run(plan, slots, history)
  }

  busiest_history = search.busiest_history(slots)
  if histories.replay(plan, busiest_history) != bound {
    panic("the busiest history doesn't reach the bound")
  }

  Analysis { bound, is_certified: bound <= plan.limit, busiest_history, campaigns }
}

pub fn Analysis.passes(self) -> Bool { @is_certified and @unchecked_send_count() == 0 }

pub fn Analysis.unchecked_send_count(self) -> Int {
  @campaigns.sum(findings => findings.unchecked_sends.size)
}

fn reject_sending_loop(campaign: Campaign) {
  claim if has_sending_loop(campaign) { fails }

  found = loops.find_sending_loop(campaign) else return
  route = (found.lines + [found.lines[0]]).map(line => "{line}").join(" -> ")
  fail Rejection {
    line: found.lines[0],
    reason: "`{campaign.name}` has a sending loop with no wait, through lines {route}",
  }
}
