import ./helpers { plan_of, whole_run }

const steps = "send x; wait 2 days; send y"
const two = "campaign a again after 3 days; {steps}; campaign b once; {steps}"

// Replays a whole run of the first campaign from day 0, and then one of the given campaign.
fn replay_pair(rules: Str, campaign: Size, start: Int) -> Size? {
  plan = plan_of("{two}; {rules}")
  replay(plan, plan.limits[0], [whole_run(plan, 0, 0), whole_run(plan, campaign, start)])
}

test "counts only the messages in the window" {
  plan = plan_of(two)
  expect [-3, -2, -1, 0, 4, 5, 6, 7].map(start => replay(plan, plan.limits[0], [
    whole_run(plan, 0, start),
  ])) == [0, 1, 1, 2, 2, 1, 1, 0]
}

test "refuses runs that overlap or come too soon" {
  expect replay_pair("", 1, 0) == 4 and replay_pair("", 1, -1) is none
  expect replay_pair("", 0, 5) == 3 and replay_pair("", 0, 4) is none
  expect replay_pair("exclusive a b", 1, 2) == 4 and replay_pair("exclusive a b", 1, 1) is none
  expect replay_pair("exclusive a b; cool-off 1 day from a to b", 1, 2) is none
  expect replay_pair("exclusive a b forever", 1, 1000) is none
}

test "a pause holds across other runs, and counts from a campaign's latest" {
  plan = plan_of(two)
  before = [whole_run(plan, 0, -10), whole_run(plan, 0, 0), whole_run(plan, 1, 1)]
  expect replay(plan, plan.limits[0], before[..] + [whole_run(plan, 0, 4)]) is none
  expect replay(plan, plan.limits[0], before[..] + [whole_run(plan, 0, 5)]) == 5
}

test "refuses an exclusive run while the reader is still in the other" {
  plan = plan_of("{two}; exclusive a b")
  unfinished = Run { campaign: 0, start: 0, path: plan.campaigns[0].edges[..1] }
  expect replay(plan, plan.limits[0], [unfinished, whole_run(plan, 1, 5)]) is none
}

test "refuses a path that isn't the campaign's" {
  plan = plan_of(two)
  edges = plan.campaigns[0].edges
  expect replay(plan, plan.limits[0], [Run { campaign: 0, start: 0, path: [edges[0], edges[2]] }])
    is none
  expect replay(plan, plan.limits[0], [Run { campaign: 1, start: 0, path: edges }]) is none
  expect replay(plan, plan.limits[0], [Run { campaign: 2, start: 0, path: [] }]) is none
}
