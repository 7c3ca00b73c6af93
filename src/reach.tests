import ./helpers { campaign_of }

test "the check of a path follows its edges, and refuses those that don't join up" {
  campaign = campaign_of("check opt-out; send a; wait 1 day")
  [clear, opted_out, send, wait] = campaign.edges else panic("a check has two edges")
  expect end_of(campaign, [], none) == (0, false)
  expect end_of(campaign, [clear, send], none) == (2, true)
  expect end_of(campaign, [clear, send, wait], none) == (3, false)
  expect end_of(campaign, [send], none) is none
  expect end_of(campaign, [clear, wait], none) is none
  expect end_of(campaign, [opted_out, send], none) is none
}

fn unreachable_lines(steps: Str) -> List<Size> {
  find_unreachable_sends(campaign_of(steps)).map(send => send.line)
}

test "lists the sends after an end, a jump or an endless loop" {
  expect unreachable_lines("send a; end; send b; send c") == [4, 5]
  expect unreachable_lines("goto x; send a; x:; send b") == [3]
  expect unreachable_lines("top:; wait 1 day; goto top; send a") == [5]
}

test "lists a send whose only jump can't be reached either" {
  expect unreachable_lines("end; top:; send a; wait 1 day; goto top") == [4]
}

test "doesn't list other kinds of step" {
  expect unreachable_lines("end; wait 1 day; check opt-out; if paid goto end; end") == []
  expect unreachable_lines("") == []
}

test "doesn't list a send that's only reached late, by jumping back or after an opt-out" {
  expect unreachable_lines("wait 36500 days; send a") == []
  expect unreachable_lines("goto c; a:; send a; end; b:; goto a; c:; goto b") == []
  expect unreachable_lines("if opted-out goto bye; end; bye:; send sorry") == []
}

test "the check of a search refuses one that has a step too many" {
  campaign = campaign_of("send a; send b")
  expect Reach(campaign).has_only_reachable(campaign)
  expect not Reach(campaign).has_only_reachable(campaign_of("end; send b"))
}
