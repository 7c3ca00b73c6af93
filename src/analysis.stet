// Runs every check on a plan.
import ./campaigns { Campaign, Edge, can_reach }
import ./histories { Run, is_possible, messages_received }
import ./loops { has_sending_loop, names_a_loop }
import ./opt_outs { UncheckedSend, has_every_unchecked_send, is_unchecked, respects_opt_outs }
import ./plans { Limit, Plan, Rejection }
import ./reach { are_unreachable_sends }
import ./search { Search, keeps_to, opening_slot }

// `busiest_history` has `bound` messages in its window. `bounds_alone` has each campaign's bound
// for a reader who is in no other.
pub data LimitFindings {
  bound: Size,
  is_certified: Bool,
  busiest_history: List<Run>,
  bounds_alone: List<Size>,
}

pub data CampaignFindings { unchecked_sends: List<UncheckedSend>, unreachable_sends: List<Edge> }

// Both are in the plan's order.
pub data Analysis { limits: List<LimitFindings>, campaigns: List<CampaignFindings> }

pub fn analyze(plan: Plan) -> Analysis {
  // Each limit is judged by itself, and `analyze_limit` claims what its findings mean.
  claim if succeeds {
    result.limits.size == plan.limits.size
      and every at, limit in plan.limits { result.limits[at] == analyze_limit(plan, limit) }
  }

  // A plan never passes if some reader could get more than any one of its limits allows.
  claim if succeeds and result.passes() {
    every limit in plan.limits { is_kept(plan, limit) }
  }

  claim if succeeds {
    result.campaigns.size == plan.campaigns.size and every at, campaign in plan.campaigns {
      has_every_unchecked_send(campaign, result.campaigns[at].unchecked_sends)
    }
  }

  // A plan never passes if its marketing could reach a reader who has opted out of that channel.
  claim if succeeds and result.passes() {
    every campaign in plan.campaigns { respects_opt_outs(campaign) }
  }

  // No send is flagged without a path that gets to it unchecked.
  claim if succeeds {
    every at, findings in result.campaigns {
      every found in findings.unchecked_sends { is_unchecked(plan.campaigns[at], found) }
    }
  }

  claim if succeeds {
    every at, findings in result.campaigns {
      are_unreachable_sends(plan.campaigns[at], findings.unreachable_sends)
    }
  }

  // A plan never passes with a send that was left out because no reader can get to it.
  claim if succeeds and result.passes() {
    every campaign in plan.campaigns {
      every edge in campaign.edges {
        if edge.action is :send(_) { can_reach(campaign, edge.from) }
      }
    }
  }

  // No marketing send escapes every limit, even one that no reader can reach.
  claim if succeeds {
    every campaign in plan.campaigns {
      every edge in campaign.edges {
        if edge.action is :send(message) and not message.is_service {
          any limit in plan.limits {
            limit.channels.is_empty()
              or any channel in limit.channels { message.channel == channel }
          }
        }
      }
    }
  }

  // A plan is rejected if and only if it has a sending loop or a marketing send that no limit
  // counts, and the rejection is about a real one.
  claim fails == any campaign in plan.campaigns {
    has_sending_loop(campaign) or campaign.edges.any(edge => plan.overlooks(edge))
  }

  claim if fails Rejection(rejection) {
    any campaign in plan.campaigns {
      names_a_loop(rejection, campaign)
        or any edge in campaign.edges { plan.overlooks(edge) and rejection.line == edge.line }
    }
  }

  for campaign in plan.campaigns { loops.reject_sending_loop(campaign) }
  for campaign in plan.campaigns {
    if campaign.edges.first_where(edge => plan.overlooks(edge)) is some(send) {
      fail Rejection { line: send.line, reason: "no limit counts this marketing send" }
    }
  }

  Analysis {
    limits: plan.limits.map(limit => analyze_limit(plan, limit)),
    campaigns: plan.campaigns.map(campaign => CampaignFindings {
      unchecked_sends: opt_outs.find_unchecked_sends(campaign),
      unreachable_sends: reach.find_unreachable_sends(campaign),
    }),
  }
}

// The plan mustn't have a sending loop with no wait, or this may not end.
fn analyze_limit(plan: Plan, limit: Limit) -> LimitFindings {
  // No reader gets more messages in a window than the bound.
  claim every history: [Run] {
    if is_possible(plan, history) { messages_received(limit, history) <= result.bound }
  }

  // The bound is reached by a reader who breaks no exclusion and cuts no cool-off short.
  claim is_possible(plan, result.busiest_history)
    and messages_received(limit, result.busiest_history) == result.bound

  claim result.is_certified == (result.bound <= limit.most)

  // A certificate never lets a reader down, and is only withheld if some reader could be.
  claim result.is_certified == is_kept(plan, limit)

  claim result.bounds_alone.size == plan.campaigns.size
    and every at, most in result.bounds_alone { is_most_alone(plan, limit, at, most) }

  // A campaign's own figure never casts doubt on the certificate.
  claim every most in result.bounds_alone { most <= result.bound }

  slots = List.filled_by(plan.campaigns.size, campaign => opening_slot(campaign))
  var search = Search(plan, limit), bounds_alone = List<Size>()
  for at in 0..plan.campaigns.size {
    invariant search.is_about(plan, limit) and bounds_alone.size == at

    bounds_alone.push(most_alone(edit search, at))
  }

  bound = search.most_messages(slots)
  prove every history: [Run] {
    if is_possible(plan, history) { messages_received(limit, history) <= bound }
  } by {
    prove every run in history { slots[run.campaign] == opening_slot(run.campaign) }
  }

  busiest_history = search.busiest_history(slots)
  if histories.replay(plan, limit, busiest_history) != bound {
    panic("the busiest history doesn't reach the bound")
  }

  LimitFindings { bound, is_certified: bound <= limit.most, busiest_history, bounds_alone }
}

pub spec fn is_kept(plan: Plan, limit: Limit) -> Bool {
  every history: [Run] {
    if is_possible(plan, history) { messages_received(limit, history) <= limit.most }
  }
}

// Whether `most` is exactly the most that a reader who is in no other campaign can get.
pub spec fn is_most_alone(plan: Plan, limit: Limit, campaign: Int, most: Int) -> Bool {
  (every history: [Run] {
    if is_possible_alone(plan, campaign, history) { messages_received(limit, history) <= most }
  })
    and any history: [Run] {
      is_possible_alone(plan, campaign, history) and messages_received(limit, history) == most
    }
}

pub spec fn is_possible_alone(plan: Plan, campaign: Int, history: [Run]) -> Bool {
  is_possible(plan, history) and every run in history { run.campaign == campaign }
}

fn most_alone(edit search: Search, campaign: Size) -> Size {
  claim search.is_about(old search.plan, old search.limit)
    and is_most_alone(search.plan, search.limit, campaign, result)

  slots = [opening_slot(campaign)]
  most = search.most_messages(slots)
  history = search.busiest_history(slots)
  if history.any(run => run.campaign != campaign)
      or histories.replay(search.plan, search.limit, history) != most {
    panic("a campaign doesn't reach its own bound")
  }

  most
}

pub fn Analysis.passes(self) -> Bool {
  claim result
    == ((every findings in @limits { findings.is_certified }) and every findings in @campaigns {
      findings.unchecked_sends.size == 0 and findings.unreachable_sends.size == 0
    })

  @limits.all(findings => findings.is_certified)
    and @unchecked_send_count() == 0
    and @campaigns.all(findings => findings.unreachable_sends.is_empty())
}

pub fn Analysis.unchecked_send_count(self) -> Int {
  @campaigns.sum(findings => findings.unchecked_sends.size)
}
