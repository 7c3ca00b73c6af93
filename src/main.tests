// These tests run the real main on a simulated machine.
import server/scenarios { CommandResult, run_command, start_command, write_file }

const one_message = "limit 3 messages in 7 days\ncampaign a once\ncheck opt-out\nsend hello\n"

fn with_tool(scene: fn()) {
  scenarios.run(main, autostart: false, files: [("plan", one_message)], scene)
}

fn rejected(message: Str) -> CommandResult {
  CommandResult { exit_code: 2, stderr: "at-worst: {message}\n" }
}

test "reads a file or standard input" with scenarios {
  with_tool(() => {
    from_file = run_command("plan")
    expect from_file == CommandResult { stdout: "Opt-outs: every send is checked.\n" }
    expect run_command("", input: one_message) == from_file
    expect run_command("-", input: one_message) == from_file
  })
}

test "exits with 2 for a plan that can't be read" with scenarios {
  with_tool(() => {
    write_file("latin1", [0xe9])
    expect run_command("latin1") == rejected("the plan isn't UTF-8")
    expect run_command("missing") == rejected("\"missing\": no such file or folder")
    expect run_command("", input: "") == rejected("there's no `limit` line")
    expect run_command("", input: one_message + "wait")
      == rejected("line 5: expected `wait N days`")
  })
}

test "rejects a sending loop with no wait" with scenarios {
  with_tool(() => {
    expect run_command("", input: one_message + "top:\nsend again\ngoto top")
      == rejected("line 6: `a` has a sending loop with no wait, through lines 6 -> 7 -> 6")
  })
}

test "shows the path to each unchecked send, and exits with 1" with scenarios {
  plan = """
    limit 9 messages in 7 days
    campaign a once
      send hello
      if opted-out goto bye
      wait 2 days
      send tips
      end
    bye:
      send sorry
    """
  expected = """
    Opt-outs: 3 sends can reach a reader who has opted out.

    Line 3: a sends "hello" before any opt-out check.
      day 1  a  line 2  begins
             a  line 3  sends "hello"

    Line 6: a sends "tips" with no check since the wait on line 5.
      day 1  a  line 2  begins
             a  line 3  sends "hello"
             a  line 4  finds no opt-out
             a  line 5  waits 2 days
      day 3  a  line 6  sends "tips"

    Line 9: a sends "sorry" after the check on line 4 finds an opt-out.
      day 1  a  line 2  begins
             a  line 3  sends "hello"
             a  line 4  finds an opt-out
             a  line 9  sends "sorry"

    """
  with_tool(() => {
    expect run_command("", input: plan) == CommandResult { exit_code: 1, stdout: expected }
  })
}

test "a reader that goes away ends the tool with 141" with scenarios {
  with_tool(() => {
    process = start_command("plan")
    process.close_output()
    expect process.wait_for_exit(1m) == 141
  })
}
