import ./generator { Shape, generate }
import ./helpers { campaign_of, plan_of }

// Returns the line of each flagged send.
fn flagged_sends(campaign: Campaign) -> List<Size> {
  find_unchecked_sends(campaign).map(found => found.send.line)
}

// Returns the lines of the path to each flagged send, ending with its own.
fn flagged_paths(campaign: Campaign) -> List<List<Size>> {
  find_unchecked_sends(campaign).map(found => (found.path + [found.send]).map(edge => edge.line))
}

test "one check covers every send until the next wait" {
  expect flagged_paths(
    campaign_of("check opt-out; send a; send b; wait 1 day; check opt-out; send c")
  ) == []
  expect flagged_paths(campaign_of("check opt-out; send a; wait 1 day; send b")) == [[2, 3, 4, 5]]
}

test "flags each send with no check before it" {
  expect flagged_paths(campaign_of("send a; send b; check opt-out; send c")) == [[2], [2, 3]]
}

test "flags a send whose check can be jumped over" {
  expect flagged_paths(campaign_of("if vip goto offer; check opt-out; offer:; send a")) == [[2, 5]]
}

test "flags a send that's only checked on a loop's first turn" {
  expect flagged_paths(campaign_of("check opt-out; top:; send a; wait 1 day; goto top"))
    == [[2, 4, 5, 6, 4]]
}

test "flags a send to a reader who was found to have opted out" {
  expect flagged_paths(campaign_of("if opted-out goto bye; send a; end; bye:; send sorry"))
    == [[2, 6]]
  expect flagged_paths(campaign_of("if not opted-out goto end; send a")) == [[2, 3]]
  expect flagged_paths(campaign_of("check opt-out; if opted-out goto x; x:; send a")) == [[2, 3, 5]]
}

test "an ordinary branch isn't a check" {
  expect flagged_paths(campaign_of("if unsubscribed goto end; send a")) == [[2, 3]]
}

test "a wait with a question ends the cover, whichever way the reader leaves it" {
  wait = "wait {each(0, 14)} days or until {each("paid", "opted-out", "not opted-out")} goto x"
  expect flagged_paths(campaign_of("check opt-out; {wait}; send a; end; x:; send b"))
    == [[2, 3, 4], [2, 3, 7]]
}

test "doesn't flag a send that nobody can reach" {
  expect flagged_paths(campaign_of("end; send a")) == []
}

fn with_channels(steps: Str) -> Campaign { campaign_of("{steps}; channels email text") }

test "never flags a service send, and it doesn't cover the next send" {
  expect flagged_sends(with_channels("send a by text as service; send b by text")) == [3]
  expect flagged_sends(with_channels("if not opted-out goto end; send a by text as service")) == []
}

test "a check covers the channels that it asks about, until the next wait" {
  sends = "send a by email; send b by text"
  expect flagged_sends(with_channels("check opt-out; {sends}")) == []
  expect flagged_sends(with_channels("check opt-out of email; {sends}")) == [4]
  expect flagged_sends(with_channels("check opt-out of email; check opt-out of text; {sends}"))
    == []
  expect flagged_sends(
    with_channels("check opt-out of email; check opt-out of text; wait 0 days; {sends}")
  ) == [5, 6]
}

test "finding an opt-out ends the cover of just the channels that were asked about" {
  sends = "send a by email; send b by text"
  expect flagged_sends(with_channels("check opt-out; if not opted-out of text goto end; {sends}"))
    == [5]
  expect flagged_sends(with_channels("check opt-out of text; if not opted-out goto end; {sends}"))
    == [4, 5]
  expect flagged_sends(with_channels("if not opted-out goto end; check opt-out of text; {sends}"))
    == [4]
}

test "lists the sends of different channels in the plan's order" {
  expect flagged_sends(with_channels("send a by text; send b by email; send c by text"))
    == [2, 3, 4]
}

// Each campaign begins with a check, so that its waits have something to undo.
test "the same sends are flagged however short the waits are" (seed: u64) {
  text = generate(seed, Shape { campaigns: 1, most_steps: 12, longest_wait: 1 })
    .plan_text()
    .replace("s0:", "check opt-out\ns0:")
  expect flagged_sends(plan_of(text.replace("wait 1", "wait 0")).campaigns[0])
    == flagged_sends(plan_of(text.replace("wait 0", "wait 1")).campaigns[0])
}
