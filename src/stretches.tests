import ./helpers { campaign_of }

const late_burst = "send a; wait 30 days; send b; wait 2 days; send c; wait 4 days; send d"

// Returns the messages and the last day of each stretch.
fn stretches_of(steps: Str, window: Window, ready_day: Int) -> List<(Size, Size)> {
  Profile(campaign_of(steps), Limit { most: 0, window })
    .stretches(ready_day)
    .map(stretch => (stretch.messages, stretch.last_day))
}

test "the busiest stretch may be in the middle of a campaign" {
  expect stretches_of(late_burst, 7, under_way) == [(1, 0), (2, 4), (3, 6)]
  expect stretches_of(late_burst, 7, 0) == [(1, 7)]
}

test "sends that are a whole window apart aren't in the same one" {
  expect stretches_of("send a; wait 6 days; send b", 7, 0) == [(2, 6)]
  expect stretches_of("send a; wait 6 days; send b", 7, 1) == [(1, 7)]
  expect stretches_of("send a; wait 7 days; send b", 7, under_way) == [(1, 0)]
}

test "only one side of a branch is counted" {
  expect stretches_of("if x goto b; send a; end; b:; wait 1 day; send b; send c", 7, 0)
    == [(1, 0), (2, 1)]
}

test "a loop is followed until the window ends" {
  expect stretches_of("top:; send a; wait 2 days; goto top", 7, 0) == [(4, 7)]
  expect stretches_of("top:; if busy goto top; send a", 7, 0) == [(1, 0)]
}

test "jumps may lead backward" {
  expect stretches_of("goto c; a:; send a; end; b:; send b; goto a; c:; send c; goto b", 1, 0)
    == [(3, 0)]
}

test "steps that nobody can reach aren't counted" {
  expect stretches_of("end; send a; send b", 7, under_way) == []
}

test "a stretch is traced back to the day on which the reader entered" {
  campaign = campaign_of(late_burst)
  profile = Profile(campaign, Limit { most: 0, window: 7 })
  expect profile.trace(under_way, profile.stretches(under_way)[2]) == [(-30, campaign.edges)]
  expect profile.trace(3, profile.stretches(3)[0]) == [(3, campaign.edges[..1])]
}

test "a reader may rejoin a newsletter within one stretch" {
  steps = "send welcome; top:; wait 2 days; check opt-out; send news; goto top"
  profile = Profile(campaign_of(steps, "again after 0 days"), Limit { most: 0, window: 7 })
  stretches = profile.stretches(1)
  expect stretches.map(stretch => (stretch.messages, stretch.last_day)) == [(1, 3), (2, 5), (3, 7)]
  expect stretches.all(stretch => stretch.rejoins)

  with_gift = Profile(campaign_of("send gift; {steps}", "again after 0 days"), profile.limit)
  expect with_gift.trace(1, with_gift.stretches(1)[2]).map(run => run.0) == [1, 3, 5]
}

test "a short campaign has one run in each stretch" {
  profile = Profile(campaign_of("send a", "again after 1 day"), Limit { most: 0, window: 30 })
  expect profile.stretches(0) is [Stretch { rejoins: false, .. }]
}
