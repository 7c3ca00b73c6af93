// The plans in examples/ do what README.md says.
import server/scenarios
import ../main { failed, run_file, run_plan }

with scenarios

const readme: [u8] = embed "../../README.md"
const welcome_example: [u8] = embed "../../examples/welcome.plan"

test "README.md begins with welcome.plan and its whole report" {
  [_, plan, _, report, ..] =
    readme.utf8_lossy().split_text("```\n").list() else panic("README.md shows both")
  expect plan.bytes == welcome_example
  expect run_file(plan) == failed(report)
}

test "welcome.plan passes once it's mended as README.md says" {
  checked = welcome_example.utf8_lossy().replace("send Get", "check opt-out\nsend Get")
  expect run_plan(checked + "exclusive welcome offer forever").exit_code == 0
}

const desk_example: [u8] = embed "../../examples/desk.plan"

test "desk.plan breaks its limit, and has an unchecked send" {
  result = run_file(desk_example)
  expect result.exit_code == 1
  expect result.stdout.starts_with("Limit broken: a reader can get 5 messages in 7 days.")
  expect result.stdout.contains("Line 20: renewal sends \"Thank you\" with no check since the wait")
}

const channels_example: [u8] = embed "../../examples/channels.plan"

test "channels.plan passes" {
  result = run_file(channels_example)
  expect result.exit_code == 0
  expect result.stdout.ends_with("Opt-outs: every marketing send is checked.\n")
}
