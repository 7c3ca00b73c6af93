// These tests run the real main on a simulated machine.
import server/scenarios { CommandResult, run_command, start_command, write_file }

const one_message = "limit 3 messages in 7 days\ncampaign a once\ncheck opt-out\nsend hello\n"

fn with_tool(scene: fn()) {
  scenarios.run(main, autostart: false, files: [("plan", one_message)], scene)
}

fn rejected(message: Str) -> CommandResult {
  CommandResult { exit_code: 2, stderr: "at-worst: {message}\n" }
}

test "reads a file or standard input" with scenarios {
  with_tool(() => {
    from_file = run_command("plan")
    expect from_file == CommandResult { stdout: "Read 1 campaign.\n" }
    expect run_command("", input: one_message) == from_file
    expect run_command("-", input: one_message) == from_file
  })
}

test "exits with 2 for a plan that can't be read" with scenarios {
  with_tool(() => {
    write_file("latin1", [0xe9])
    expect run_command("latin1") == rejected("the plan isn't UTF-8")
    expect run_command("missing") == rejected("\"missing\": no such file or folder")
    expect run_command("", input: "") == rejected("there's no `limit` line")
    expect run_command("", input: one_message + "wait")
      == rejected("line 5: expected `wait N days`")
  })
}

test "rejects a sending loop with no wait" with scenarios {
  with_tool(() => {
    expect run_command("", input: one_message + "top:\nsend again\ngoto top")
      == rejected("line 6: `a` has a sending loop with no wait, through lines 6 -> 7 -> 6")
  })
}

test "a reader that goes away ends the tool with 141" with scenarios {
  with_tool(() => {
    process = start_command("plan")
    process.close_output()
    expect process.wait_for_exit(1m) == 141
  })
}
