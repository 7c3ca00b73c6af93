// The tool's answers for generated plans agree with the slow model and the proofreader.
import server/scenarios
import ../main { run_plan }
import ../generator { Shape, generate, three_channels }
import ../model { Model }
import ../proofreader { check_rejection, check_report }

with scenarios

// The first limit is tried on each side of its bound, which is where the verdict changes.
fn expect_command_agrees(expected: Model) {
  if expected.is_rejected() { return expect_rejection(expected) }

  bounds = expected.bounds()
  for most in max(bounds[0] - 1, 0)..=bounds[0] {
    expect_verdicts(expected.with_first_limit(most, expected.limits[0].window), bounds)
  }
}

fn expect_rejection(expected: Model) {
  result = run_plan(expected.plan_text())
  expect result.exit_code == 2 and result.stdout == ""
  message = result.stderr.trim_prefix("at-worst: ").trim_suffix("\n")
  expect check_rejection(expected, message) succeeds
}

// Runs the tool with the first limit written in the plan, and then with it given by options.
fn expect_verdicts(expected: Model, bounds: [Int]) {
  is_checked = expected.campaigns.all(campaign => campaign.sends_after_opting_out().is_empty())
  is_reachable = expected.campaigns.all(campaign => campaign.unreachable_sends().is_empty())
  var passes = is_checked and is_reachable
  for at, limit in expected.limits {
    if bounds[at] > limit.most { passes = false }
  }

  first = expected.limits[0]
  overridden = expected.with_first_limit(most: 2, window: 4).plan_text()
  written = run_plan(expected.plan_text())
  given = run_plan(overridden, "--limit {first.most} --days {first.window} --path")
  for (result, wants_path) in [(written, false), (given, true)] {
    expect result.exit_code == if passes { 0 } else { 1 }
    expect result.stderr == ""
    expect check_report(expected, bounds, wants_path, result.stdout) succeeds
  }
}

test "the report and the exit code agree with the model" {
  set_time_limit(120s)
  shape = Shape { campaigns: 2, most_steps: 5, longest_window: 10 }
  for seed in 0..60 { expect_command_agrees(generate(u64(seed), shape)) }
}

test "the report and the exit code for several limits agree with the model" {
  set_time_limit(120s)
  shape = Shape { campaigns: 2, most_steps: 4, limits: 3, channels: each([], three_channels) }
  for seed in 0..60 { expect_command_agrees(generate(u64(seed), shape)) }
}
