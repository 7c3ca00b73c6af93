// The tool's answers for generated plans agree with the slow model and the proofreader.
import server/scenarios
import ../main { run_plan }
import ../generator { Shape, generate, three_channels }
import ../model { Model }
import ../proofreader { check_rejection, check_report }

with scenarios

// Tries the first limit on each side of its bound, as written in the plan and as given by options.
fn expect_agreement(expected: Model) {
  if expected.is_rejected() {
    result = run_plan(expected.plan_text())
    expect result.exit_code == 2 and result.stdout == ""
    expect check_rejection(
      expected,
      result.stderr.trim_prefix("at-worst: ").trim_suffix("\n"),
    ) succeeds
    return
  }

  bounds = expected.bounds()
  window = expected.limits[0].window
  is_checked = expected.campaigns.all(campaign => campaign.sends_after_opting_out().is_empty())
  is_reachable = expected.campaigns.all(campaign => campaign.unreachable_sends().is_empty())
  overridden = expected.with_first_limit(most: 2, window: 4).plan_text()
  for most in max(bounds[0] - 1, 0)..=bounds[0] {
    tried = expected.with_first_limit(most, window)
    var passes = is_checked and is_reachable
    for at, limit in tried.limits {
      if bounds[at] > limit.most { passes = false }
    }

    written = run_plan(tried.plan_text())
    given = run_plan(overridden, "--limit {most} --days {window} --path")
    for (result, wants_path) in [(written, false), (given, true)] {
      expect result.exit_code == if passes { 0 } else { 1 }
      expect result.stderr == ""
      expect check_report(tried, bounds, wants_path, result.stdout) succeeds
    }
  }
}

test "the report and the exit code agree with the model" {
  set_time_limit(120s)
  shape = Shape { campaigns: 2, most_steps: 5, longest_window: 10 }
  for seed in 0..60 { expect_agreement(generate(u64(seed), shape)) }
}

test "the report and the exit code for several limits agree with the model" {
  set_time_limit(120s)
  shape = Shape { campaigns: 2, most_steps: 4, limits: 3, channels: each([], three_channels) }
  for seed in 0..60 { expect_agreement(generate(u64(seed), shape)) }
}
