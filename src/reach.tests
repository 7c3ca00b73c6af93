import ./helpers { campaign_of }

test "the check of a path follows its edges, and refuses those that don't join up" {
  campaign = campaign_of("check opt-out; send a; wait 1 day")
  [clear, opted_out, send, wait] = campaign.edges else panic("a check has two edges")
  expect end_of(campaign, []) == (0, false)
  expect end_of(campaign, [clear, send]) == (2, true)
  expect end_of(campaign, [clear, send, wait]) == (3, false)
  expect end_of(campaign, [send]) is none
  expect end_of(campaign, [clear, wait]) is none
  expect end_of(campaign, [opted_out, send]) is none
}
