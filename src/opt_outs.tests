import ./helpers { campaign_of, campaign_with_channels }

// Returns the lines of the path to each flagged send, ending with its own. Steps begin on line 2.
fn flagged(steps: Str) -> List<List<Size>> {
  find_unchecked_sends(campaign_of(steps))
    .map(found => (found.path + [found.send]).map(edge => edge.line))
}

test "one check covers every send until the next wait" {
  expect flagged("check opt-out; send a; send b; wait 1 day; check opt-out; send c") == []
  expect flagged("check opt-out; send a; wait 1 day; send b") == [[2, 3, 4, 5]]
}

test "flags each send with no check before it" {
  expect flagged("send a; send b; check opt-out; send c") == [[2], [2, 3]]
}

test "flags a send whose check can be jumped over" {
  expect flagged("if vip goto offer; check opt-out; offer:; send a") == [[2, 5]]
}

test "flags a send that's only checked on a loop's first turn" {
  expect flagged("check opt-out; top:; send a; wait 1 day; goto top") == [[2, 4, 5, 6, 4]]
}

test "flags a send to a reader who was found to have opted out" {
  expect flagged("if opted-out goto bye; send a; end; bye:; send sorry") == [[2, 6]]
  expect flagged("if not opted-out goto end; send a") == [[2, 3]]
  expect flagged("check opt-out; if opted-out goto x; x:; send a") == [[2, 3, 5]]
}

test "an ordinary branch isn't a check" {
  expect flagged("if unsubscribed goto end; send a") == [[2, 3]]
}

test "a wait with a question ends the cover, whichever way the reader leaves it" {
  wait = "wait {each(0, 14)} days or until {each("paid", "opted-out", "not opted-out")} goto x"
  expect flagged("check opt-out; {wait}; send a; end; x:; send b") == [[2, 3, 4], [2, 3, 7]]
}

test "doesn't flag a send that nobody can reach" { expect flagged("end; send a") == [] }

fn flagged_lines(steps: Str) -> List<Size> {
  find_unchecked_sends(campaign_with_channels(steps)).map(found => found.send.line)
}

test "never flags a service send, and it doesn't cover the next send" {
  expect flagged_lines("send a by text as service; send b by text") == [3]
  expect flagged_lines("if not opted-out goto end; send a by text as service") == []
}

test "a check covers the channels that it asks about, until the next wait" {
  sends = "send a by email; send b by text"
  expect flagged_lines("check opt-out; {sends}") == []
  expect flagged_lines("check opt-out of email; {sends}") == [4]
  expect flagged_lines("check opt-out of email; check opt-out of text; {sends}") == []
  expect flagged_lines("check opt-out of email; check opt-out of text; wait 0 days; {sends}")
    == [5, 6]
}

test "finding an opt-out ends the cover of just the channels that were asked about" {
  sends = "send a by email; send b by text"
  expect flagged_lines("check opt-out; if not opted-out of text goto end; {sends}") == [5]
  expect flagged_lines("check opt-out of text; if not opted-out goto end; {sends}") == [4, 5]
  expect flagged_lines("if not opted-out goto end; check opt-out of text; {sends}") == [4]
}

test "lists the sends of different channels in the plan's order" {
  expect flagged_lines("send a by text; send b by email; send c by text") == [2, 3, 4]
}
