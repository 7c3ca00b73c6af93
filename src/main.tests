// These tests run the real main on a simulated machine, to try its input, options and output. Those
// in command/ use the same helpers, and have a file for each of a plan's rules.
import server/scenarios { CommandResult, run_command, start_command }

with scenarios

pub const one_message = "limit 3 messages in 7 days\ncampaign a once\ncheck opt-out\nsend hello\n"

pub const own_line_or_quotes =
  "so give each step its own line or put the wording in straight quotes"

// Each run has a new machine.
fn run_tool(arguments: Str, input: Str = "", files: [(Str, [u8])] = []) -> CommandResult {
  var result = CommandResult {}
  scenarios.run(main, autostart: false, files: files, () => {
    result = run_command(arguments, input: input)
  })

  result
}

// Gives the tool the plan on its standard input.
pub fn run_plan(plan: Str, options: Str = "") -> CommandResult { run_tool(options, plan) }

// Saves the plan, and gives the tool the file's name.
pub fn run_file(plan: [u8], options: Str = "") -> CommandResult {
  run_tool("desk.plan {options}", files: [("desk.plan", plan)])
}

pub fn passed(report: Str) -> CommandResult { CommandResult { exit_code: 0, stdout: report } }

pub fn failed(report: Str) -> CommandResult { CommandResult { exit_code: 1, stdout: report } }

pub fn rejected(message: Str) -> CommandResult {
  CommandResult { exit_code: 2, stderr: "at-worst: {message}\n" }
}

const certified = """
  Limit certified: a reader can get at most 1 message in 7 days. The limit is 3.

  The most from each campaign alone:
    a  1

  Opt-outs: every send is checked.

  """

test "reads a file or standard input" {
  expect run_file(one_message) == passed(certified)
  expect run_plan(one_message) == passed(certified)
  expect run_plan(one_message, "-") == passed(certified)
}

test "exits with 2 for a plan that can't be read" {
  expect run_file([0xe9]) == rejected("the plan isn't UTF-8")
  expect run_tool("missing") == rejected("\"missing\": no such file or folder")
  expect run_plan("") == rejected("there's no `limit` line")
  expect run_plan(one_message + "wait")
    == rejected("line 5: expected `wait N days`; round down to whole days")
}

test "--limit and --days change only the first limit" {
  plan = """
    channels email text push
    limit 5 marketing messages in 7 days by push or text
    limit 2 messages in 3 days
    campaign renewal once
      check opt-out
      send Renew by text
      wait 1 day
      send Receipt by text as service
    campaign win-back once
      check opt-out of push
      send We miss you by push
    exclusive renewal win-back
    cool-off 2 days from renewal to win-back
    cool-off forever from win-back to renewal
    """
  expected = """
    Limit broken: a reader can get 2 marketing messages in 4 days by push or text. The limit is 1.

    The most from each campaign alone:
      renewal   1
      win-back  1

    The busiest path, counting days 1 to 4:
      day 1  renewal   line 4   begins
             renewal   line 5   finds no opt-out
             renewal   line 6   sends "Renew" by text               <- 1
             renewal   line 7   waits 1 day
      day 2  renewal   line 8   sends "Receipt" by text as service
             renewal            ends
      day 4  win-back  line 9   begins
             win-back  line 10  finds no opt-out of push
             win-back  line 11  sends "We miss you" by push         <- 2
             win-back           ends

    Limit certified: a reader can get at most 2 messages in 3 days. The limit is 2.

    The most from each campaign alone:
      renewal   2
      win-back  1

    Opt-outs: every marketing send is checked.

    """
  expect run_plan(plan, "--limit 1 --days 4") == failed(expected)
}

test "refuses an option that's out of range" {
  options = each("--days 0", "--days 36501", "--limit -1")
  expect run_file(one_message, options).exit_code == 2
}

test "--path shows the busiest path of a certified plan, if it has any messages" {
  expect run_file(one_message, "--path --days 1").stdout.contains("busiest path, counting day 1:")
  silent = run_plan("limit 0 messages in 7 days\ncampaign a once", "--path")
  expect silent.exit_code == 0 and not silent.stdout.contains("busiest path")
}

test "a campaign's name or wording can't put control characters on the terminal" {
  plan = "limit 0 messages in 7 days\ncampaign \u{1b}a once\nif \u{1b} goto end\nsend \u{1b}"
  result = run_plan(plan + each("", "\nend\nsend \"\u{1b}\""))
  expect result.exit_code == 1 and not result.stdout.contains("\u{1b}")
}

test "a channel's name can't put control characters on the terminal" {
  plan = "channels \u{1b}\nlimit 0 messages in 7 days by \u{1b}\ncampaign a once"
  result = run_plan("{plan}\nsend a by \u{1b}\nend\nsend b by \u{1b}")
  expect result.exit_code == 1 and not result.stdout.contains("\u{1b}")
}

test "exits with 141 if the pipe that it prints to is closed" {
  scenarios.run(main, autostart: false, files: [("plan", one_message)], () => {
    process = start_command("plan")
    process.close_output()
    expect process.wait_for_exit(1m) == 141
  })
}
