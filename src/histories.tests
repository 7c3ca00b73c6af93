import ./parser

fn plan_with(rules: Str) -> Plan {
  steps = "send x\nwait 2 days\nsend y"
  parser.parse(
    "limit 0 messages in 7 days\ncampaign a again after 3 days\n{steps}\ncampaign b once\n{steps}\n{rules}"
  )
}

fn whole_run(plan: Plan, campaign: Size, start: Int) -> Run {
  Run { campaign, start, path: plan.campaigns[campaign].edges }
}

// Replays a whole run of the first campaign from day 0, and then one of the given campaign.
fn replay_pair(rules: Str, campaign: Size, start: Int) -> Size? {
  plan = plan_with(rules)
  replay(plan, plan.limits[0], [whole_run(plan, 0, 0), whole_run(plan, campaign, start)])
}

test "counts only the messages in the window" {
  plan = plan_with("")
  expect [-3, -2, -1, 0, 4, 5, 6, 7].map(start => replay(plan, plan.limits[0], [
    whole_run(plan, 0, start),
  ])) == [0, 1, 1, 2, 2, 1, 1, 0]
}

test "refuses runs that overlap or come too soon" {
  expect replay_pair("", 1, 0) == 4 and replay_pair("", 1, -1) is none
  expect replay_pair("", 0, 5) == 3 and replay_pair("", 0, 4) is none
  expect replay_pair("exclusive a b", 1, 2) == 4 and replay_pair("exclusive a b", 1, 1) is none
  expect replay_pair("exclusive a b\ncool-off 1 day from a to b", 1, 2) is none
  expect replay_pair("exclusive a b forever", 1, 1000) is none
}

test "a pause holds across other runs, and counts from a campaign's latest" {
  plan = plan_with("")
  before = [whole_run(plan, 0, -10), whole_run(plan, 0, 0), whole_run(plan, 1, 1)]
  expect replay(plan, plan.limits[0], before[..] + [whole_run(plan, 0, 4)]) is none
  expect replay(plan, plan.limits[0], before[..] + [whole_run(plan, 0, 5)]) == 5
}

test "refuses an exclusive run while the reader is still in the other" {
  plan = plan_with("exclusive a b")
  unfinished = Run { campaign: 0, start: 0, path: plan.campaigns[0].edges[..1] }
  expect replay(plan, plan.limits[0], [unfinished, whole_run(plan, 1, 5)]) is none
}

test "refuses a path that isn't the campaign's" {
  plan = plan_with("")
  edges = plan.campaigns[0].edges
  expect replay(plan, plan.limits[0], [Run { campaign: 0, start: 0, path: [edges[0], edges[2]] }])
    is none
  expect replay(plan, plan.limits[0], [Run { campaign: 1, start: 0, path: edges }]) is none
  expect replay(plan, plan.limits[0], [Run { campaign: 2, start: 0, path: [] }]) is none
}
