// The plans in examples/ do what README.md says.
import server/scenarios
import ../main { run_file }

with scenarios

const example: [u8] = embed "../../examples/desk.plan"

test "the example in README.md" {
  result = run_file(example)
  expect result.exit_code == 1
  expect result.stdout.starts_with("Limit broken: a reader can get 5 messages in 7 days.")
  expect result.stdout.contains("Line 20: renewal sends \"Thank you\" with no check since the wait")
}

const channels_example: [u8] = embed "../../examples/channels.plan"

test "the example with channels in README.md" {
  result = run_file(channels_example)
  expect result.exit_code == 0
  expect result.stdout.ends_with("Opt-outs: every marketing send is checked.\n")
}
