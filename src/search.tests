import ./helpers { plan_of }

fn Search.all_slots(self) -> List<Slot> {
  List.filled_by(@plan.campaigns.size, campaign => opening_slot(campaign))
}

fn bound(lines: Str, window: Int = 7) -> Int {
  plan = plan_of(lines, window)
  var search = Search(plan, plan.limits[0])
  search.most_messages(search.all_slots())
}

// Each of these sends on four days in a row.
const daily = "send x; wait 1 day; send x; wait 1 day; send x; wait 1 day; send x"
const two = "campaign a once; {daily}; campaign b once; {daily}"
const three = "{two}; campaign c once; {daily}"

test "campaigns that can share a reader add up" { expect bound(three) == 12 }

test "a campaign can be entered again after its pause" {
  expect bound("campaign a again after 3 days; send x") == 3
  expect bound("campaign a again after 6 days; send x") == 2
  expect bound("campaign a again after 7 days; send x") == 1
  expect bound("campaign a again after 0 days; {daily}") == 10
}

test "exclusive campaigns follow each other, and never overlap" {
  expect bound("{two}; exclusive a b") == 8
  expect bound("{two}; exclusive a b", window: 2) == 3
  expect bound("{three}; exclusive a b c") == 9
}

test "campaigns that are exclusive forever never share a reader" {
  expect bound("{two}; exclusive a b forever", window: 30) == 4
}

test "exclusion isn't transitive" {
  expect bound("{three}; exclusive a b forever; exclusive b c forever") == 8
}

test "a cool-off lasts exactly as long as it says" {
  days = each(0..9)
  rules = "exclusive a b; cool-off {days} days from a to b; cool-off forever from b to a"
  expect bound("{two}; {rules}") == max(8 - days, 4)
}

test "a cool-off in one direction leaves the other open" {
  expect bound("{two}; exclusive a b; cool-off 30 days from a to b") == 8
}

test "a cool-off still holds when another campaign comes between" {
  rules = "exclusive a b c; cool-off 7 days from a to c; cool-off 7 days from c to a"
  expect bound("campaign a once; send x; campaign b once; send x; campaign c once; send x; {rules}")
    == 2
}

test "a reader who ends a wait early makes room for an exclusive campaign" {
  rules = "campaign b once; send x; exclusive a b; cool-off forever from b to a"
  expect bound("campaign a once; send x; wait 14 days; {rules}") == 1
  expect bound("campaign a once; send x; wait 14 days or until paid goto end; {rules}") == 2
}

test "a campaign may pass up its day, to let an exclusive one go first" {
  late = "campaign a once; send x; wait 9 days; campaign b once; send x; wait 2 days; send x"
  rules = "exclusive a c; exclusive b c; cool-off forever from a to c; cool-off 9 days from b to c"
  expect bound("{late}; campaign c once; {daily}; {rules}") == 7
}

test "the busiest history has its runs in order" {
  plan = plan_of("{two}; exclusive a b; cool-off 9 days from a to b")
  var search = Search(plan, plan.limits[0])
  expect search.busiest_history(search.all_slots()).map(run => (run.campaign, run.start))
    == [(1, 0), (0, 3)]
}
