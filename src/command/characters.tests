// A `#`, a line break or a pasted space mustn't hide part of a plan.
import server/scenarios
import ../main { one_message, passed, rejected, run_plan }

with scenarios

const quotes_or_space = "so put the wording in straight quotes, or a space after the `#`"

test "rejects a numbered message, and doesn't lose the rest of its line" {
  plan = """
    limit 1 message in 7 days
    campaign tips once
      check opt-out
      send Tip #1; send Tip #2
    """
  expect run_plan(plan) == rejected("line 4: `#1;` may be wording or a comment, {quotes_or_space}")
}

test "a `#` before a no-break space doesn't stand alone" {
  plan = """
    limit 1 message in 7 days
    campaign tips once
      check opt-out
      send Tip #\u{a0}one
    """
  expect run_plan(plan)
    == rejected("line 4: `#\u{a0}one` may be wording or a comment, {quotes_or_space}")
}

test "a comment needs no space after its `#`, except after an unquoted message" {
  plan = """
    limit 2 messages in 7 days #promised
    campaign tips once
      #\u{a0}two tips
      check opt-out #first
      send "Tip #1" #quoted
      send Issue#2 # was #3; send it last
    """
  expected = """
    Limit certified: a reader can get at most 2 messages in 7 days. The limit is 2.

    The most from each campaign alone:
      tips  2

    The busiest path, counting days 1 to 7:
      day 1  tips  line 2  begins
             tips  line 4  finds no opt-out
             tips  line 5  sends "Tip #1"    <- 1
             tips  line 6  sends "Issue#2"   <- 2
             tips          ends

    Opt-outs: every send is checked.

    """
  expect run_plan(plan, "--path") == passed(expected)
}

test "rejects an unusual line break, and doesn't count two sends as one" {
  (line_break, code) = each(("\r", "000D"), ("\u{2028}", "2028"))
  expect run_plan("{one_message}send a{line_break}send b", "--limit 2")
    == rejected("line 5: U+{code} may be a line break, but a line has to end with LF or CR LF")
}

const odd_space = "isn't an ordinary space, so delete it or type one in its place"

test "rejects a pasted space after `send`, and doesn't take the line for a label" {
  plan = """
    limit 1 message in 7 days
    campaign tips once
      check opt-out
      send Welcome
      wait 1 day
      send\u{a0}Reminder:
    """
  expect run_plan(plan) == rejected("line 6: U+00A0 {odd_space}")
}

test "names the pasted space that indents a step" {
  plan =
    "limit 1 message in 7 days\ncampaign tips once\ncheck opt-out\n\u{3000}\u{3000}send Welcome"
  expect run_plan(plan) == rejected("line 4: U+3000 {odd_space}")
}

test "a zero-width space is an ordinary character, so it can make a send into a label" {
  expect run_plan(one_message + "send\u{200b}Reminder:") == run_plan(one_message)
}
