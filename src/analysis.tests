import tasks
import ./generator { Shape, generate, generate_newsletters, three_channels }
import ./model { Model }
import ./parser
import ./proofreader { check_rejection, check_report }
import ./report

// Compares the findings and their report. It's quick enough for thousands of plans, since it leaves
// the options and the exit code to command/generated.tests.
fn expect_findings_agree(expected: Model) {
  plan = parser.parse(expected.plan_text())
  if expected.is_rejected() {
    expect analyze(plan) fails Rejection { .. }
    _ = analyze(plan) catch e {
      check_rejection(expected, "line {e.line else 0}: {e.reason}")
    }

    return
  }

  analysis = analyze(plan)
  bounds = expected.bounds()
  for at, limit in expected.limits {
    findings = analysis.limits[at]
    expect findings.bound == bounds[at] and findings.is_certified == (bounds[at] <= limit.most)
  }

  for at, campaign in expected.campaigns {
    expect analysis.campaigns[at].unchecked_sends.map(found => Int(found.send.from))
      == campaign.sends_after_opting_out()
  }

  printed = report.render(plan, analysis, wants_path: true)
  expect printed.count("<- ") == bounds.sum()
  expect check_report(expected, bounds, wants_path: true, report: printed) succeeds
}

test "one long campaign agrees with the model" (seed: u64) {
  expect_findings_agree(generate(seed, Shape { campaigns: 1, most_steps: 16 }))
}

test "two campaigns agree with the model" (seed: u64) {
  expect_findings_agree(generate(seed, Shape { campaigns: 2, most_steps: 8 }))
}

test "several limits agree with the model" (seed: u64) {
  set_time_limit(120s)
  expect_findings_agree(generate(seed, Shape { campaigns: 2, most_steps: 6, limits: 3 }))
}

test "campaigns with channels agree with the model" (seed: u64) {
  set_time_limit(120s)
  for (campaigns, most_steps) in [(1, 16), (2, 6)] {
    expect_findings_agree(generate(seed, Shape {
      campaigns,
      most_steps,
      limits: 3,
      channels: three_channels,
    }))
  }
}

test "three or four short campaigns agree with the model" {
  set_time_limit(120s)
  for seed in 0..600 {
    expect_findings_agree(generate(u64(seed), Shape { campaigns: 3, most_steps: 5 }))
  }

  for seed in 0..150 {
    expect_findings_agree(generate(u64(seed), Shape { campaigns: 4, most_steps: 3 }))
  }
}

test "long waits and windows agree with the model" (seed: u64) {
  set_time_limit(120s)
  expect_findings_agree(generate(seed, Shape {
    campaigns: 1,
    most_steps: 12,
    longest_wait: 30,
    longest_window: 60,
  }))

  expect_findings_agree(generate(seed, Shape {
    campaigns: 2,
    most_steps: 6,
    longest_wait: 10,
    longest_window: 30,
  }))
}

test "newsletters that a series interrupts agree with the model" {
  set_time_limit(120s)
  for seed in 0..150 {
    expect_findings_agree(generate_newsletters(u64(seed), newsletters: 2, longest_window: 40))
  }

  for seed in 0..20 {
    expect_findings_agree(generate_newsletters(u64(seed), newsletters: 3, longest_window: 20))
  }
}

test "exclusions and cool-offs among three campaigns bind for every limit" {
  set_time_limit(120s)
  shape = Shape { campaigns: 3, most_steps: 4, limits: 2, channels: three_channels }
  for seed in 0..200 { expect_findings_agree(generate(u64(seed), shape)) }
}

// The model is too slow to find these bounds. But they're proved not to be too low, so a path that
// reaches one shows that it's exact.
test "the path through seven campaigns could really happen" (seed: u64) {
  set_time_limit(120s)
  expected =
    generate(seed, Shape { campaigns: 7, most_steps: 6, longest_wait: 6, longest_window: 10 })
  if expected.has_sending_loop() { return }

  plan = parser.parse(expected.plan_text())
  analysis = analyze(plan)
  printed = report.render(plan, analysis, wants_path: true)
  bounds = analysis.limits.map(findings => Int(findings.bound))
  expect check_report(expected, bounds, wants_path: true, report: printed) succeeds
}

// The model is too slow for years, but it doesn't have to play them out. Counting in blocks of days
// changes no bound, even if the window has only the first day of its last block.
test "a plan that's stretched over years keeps its bound" (seed: u64) {
  set_time_limit(120s)
  short = generate(seed, Shape { campaigns: 2, most_steps: 6 })
  if short.has_sending_loop() { return }

  limit = short.limits[0]
  bound = short.most_messages(limit)
  for factor in [7, 365] {
    for window in [factor * (limit.window - 1) + 1, factor * limit.window] {
      long = short.stretched(factor).with_first_limit(limit.most, window)
      expect analyze(parser.parse(long.plan_text())).limits[0].bound == bound
    }
  }
}

test "a damaged plan is analyzed or rejected" (seed: u64, position: u16, new_byte: u8?) {
  plain = Shape { campaigns: 2, most_steps: 6 }
  for shape in [plain, Shape { ..plain, limits: 2, channels: three_channels }] {
    try_damaged(generate(seed, shape).plan_text(), position, new_byte)
  }
}

// Changes one byte of a valid plan, or cuts the plan there.
fn try_damaged(text: Str, position: u16, new_byte: u8?) {
  var bytes = copy text.bytes
  index = Int(position) % bytes.size
  if new_byte is some(byte) { bytes[index] = byte } else { bytes.truncate(index) }
  _ = tasks.isolated(limits: tasks.Limits { cpu: :total(5s), memory: 1 << 28 }, () => {
    plan = parser.parse(bytes.utf8_lossy()) catch _ { return 0 }
    analysis = analyze(plan) catch _ { return 0 }
    report.render(plan, analysis, wants_path: true).size
  })
}
