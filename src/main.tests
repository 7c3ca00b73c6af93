// These tests run the real main on a simulated machine.
import server/scenarios { CommandResult, run_command, start_command }
import ./generator { Shape, generate, three_channels }
import ./model { Model }
import ./proofreader { check_rejection, check_report }

with scenarios

const one_message = "limit 3 messages in 7 days\ncampaign a once\ncheck opt-out\nsend hello\n"

const certified = """
  Limit certified: a reader can get at most 1 message in 7 days. The limit is 3.

  The most from each campaign alone:
    a  1

  Opt-outs: every send is checked.

  """

// Each run has a new machine.
fn run_tool(arguments: Str, input: Str = "", files: [(Str, [u8])] = []) -> CommandResult {
  var result = CommandResult {}
  scenarios.run(main, autostart: false, files: files, () => {
    result = run_command(arguments, input: input)
  })

  result
}

// Gives the tool the plan on its standard input.
fn run_plan(plan: Str, options: Str = "") -> CommandResult { run_tool(options, plan) }

// Saves the plan, and gives the tool the file's name.
fn run_file(plan: [u8], options: Str = "") -> CommandResult {
  run_tool("desk.plan {options}", files: [("desk.plan", plan)])
}

fn passed(report: Str) -> CommandResult { CommandResult { exit_code: 0, stdout: report } }

fn failed(report: Str) -> CommandResult { CommandResult { exit_code: 1, stdout: report } }

fn rejected(message: Str) -> CommandResult {
  CommandResult { exit_code: 2, stderr: "at-worst: {message}\n" }
}

test "reads a file or standard input" {
  expect run_file(one_message) == passed(certified)
  expect run_plan(one_message) == passed(certified)
  expect run_plan(one_message, "-") == passed(certified)
}

test "exits with 2 for a plan that can't be read" {
  expect run_file([0xe9]) == rejected("the plan isn't UTF-8")
  expect run_tool("missing") == rejected("\"missing\": no such file or folder")
  expect run_plan("") == rejected("there's no `limit` line")
  expect run_plan(one_message + "wait")
    == rejected("line 5: expected `wait N days`; round down to whole days")
}

test "rejects a sending loop with no wait" {
  expect run_plan(one_message + "top:\nsend again\ngoto top")
    == rejected("line 6: `a` has a sending loop with no wait, through lines 6 -> 7 -> 6")
}

test "rejects a sending loop whose only wait is of 0 days" {
  plan = """
    limit 2 messages in 7 days
    campaign a once
    top:
      check opt-out
      send Reminder
      wait 0 days
      if unpaid goto top
    """
  expect run_plan(plan) == rejected(
    "line 5: `a` has a sending loop with no wait, through lines 5 -> 6 -> 7 -> 4 -> 5"
      + "; the wait on line 6 can end on the day that it begins"
  )
}

test "says why a wait with a question doesn't break a sending loop" {
  plan = """
    limit 1 message in 7 days
    campaign nudge once
    top:
      check opt-out
      send Nudge
      wait 7 days or until opened goto top
    """
  expect run_plan(plan) == rejected(
    "line 5: `nudge` has a sending loop with no wait, through lines 5 -> 6 -> 4 -> 5"
      + "; the wait on line 6 can end on the day that it begins"
  )
}

test "names the first wait that's listed for a loop, and not the first in the plan" {
  expect run_plan(one_message + "top:\nwait 0 days\nsend a\nwait 0 days\ngoto top") == rejected(
    "line 7: `a` has a sending loop with no wait, through lines 7 -> 8 -> 9 -> 6 -> 7"
      + "; the wait on line 8 can end on the day that it begins"
  )
}

const own_line_or_quotes = "so give each step its own line or put the wording in straight quotes"

test "rejects a branch with two jumps, and doesn't certify just one of them" {
  plan = """
    limit 1 message in 7 days
    campaign a once
      check opt-out
      if renewed goto thanks else goto remind
    remind:
      send Renew
      end
    thanks:
      wait 1 day
      send Thanks
      send Gift
    """
  expect run_plan(plan) == rejected("line 4: this question contains `goto`, {own_line_or_quotes}")
}

test "rejects a jump on the same line as a send, which could hide a loop" {
  expect run_plan(one_message + "top:\nsend again, then goto top")
    == rejected("line 6: this message contains `goto`, {own_line_or_quotes}")
}

test "rejects two sends on one line, and doesn't count them as one" {
  plan = """
    limit 1 message in 7 days
    campaign welcome once
      check opt-out
      send Welcome; send Get the app
    """
  expect run_plan(plan) == rejected("line 4: this message contains `send`, {own_line_or_quotes}")
}

test "rejects a send inside a branch, and doesn't leave it out of the count" {
  plan = """
    limit 1 message in 7 days
    campaign billing once
      check opt-out
      send Bill
      wait 3 days
      if unpaid send Reminder and goto end
    """
  expect run_plan(plan) == rejected("line 6: this question contains `send`, {own_line_or_quotes}")
}

test "rejects a wait on a send's line, which could hide an unchecked send" {
  plan = """
    limit 2 messages in 7 days
    campaign welcome once
      check opt-out
      send Welcome,{each(" then wait", "Wait")} 2 days
      send Get the app
    """
  expect run_plan(plan) == rejected("line 4: this message contains `wait`, {own_line_or_quotes}")
}

test "rejects a second step after a quoted message" {
  plan = """
    limit 1 message in 7 days
    campaign a once
      check opt-out
      send "Welcome"; send "Get the app"
    """
  expect run_plan(plan)
    == rejected("line 4: unexpected `; send \"Get the app\"` after the closing quote")
}

test "shows quoted wording like any other" {
  plan = """
    limit 2 messages in 7 days
    campaign a once
      check opt-out
      send "Offer #2: don't wait" # spring
      if "asked us to send less" goto end
      send Our waiting list
    """
  expected = """
    Limit certified: a reader can get at most 2 messages in 7 days. The limit is 2.

    The most from each campaign alone:
      a  2

    The busiest path, counting days 1 to 7:
      day 1  a  line 2  begins
             a  line 3  finds no opt-out
             a  line 4  sends "Offer #2: don't wait"  <- 1
             a  line 5  asked us to send less? no
             a  line 6  sends "Our waiting list"      <- 2
             a          ends

    Opt-outs: every send is checked.

    """
  expect run_plan(plan, "--path") == passed(expected)
}

test "rejects a numbered message, and doesn't lose the rest of its line" {
  plan = """
    limit 1 message in 7 days
    campaign tips once
      check opt-out
      send Tip #1; send Tip #2
    """
  advice = "put the wording in straight quotes, or a space after the `#`"
  expect run_plan(plan) == rejected("line 4: `#1;` may be wording or a comment, so {advice}")
}

test "a comment needs no space after its `#`, except after an unquoted message" {
  plan = """
    limit 2 messages in 7 days #promised
    campaign tips once
      #\u{a0}two tips
      check opt-out #first
      send "Tip #1" #quoted
      send Issue#2 # was #3; send it last
    """
  expected = """
    Limit certified: a reader can get at most 2 messages in 7 days. The limit is 2.

    The most from each campaign alone:
      tips  2

    The busiest path, counting days 1 to 7:
      day 1  tips  line 2  begins
             tips  line 4  finds no opt-out
             tips  line 5  sends "Tip #1"    <- 1
             tips  line 6  sends "Issue#2"   <- 2
             tips          ends

    Opt-outs: every send is checked.

    """
  expect run_plan(plan, "--path") == passed(expected)
}

test "rejects an unusual line break, and doesn't count two sends as one" {
  (line_break, code) = each(("\r", "000D"), ("\u{2028}", "2028"))
  expect run_plan("{one_message}send a{line_break}send b", "--limit 2")
    == rejected("line 5: U+{code} may be a line break, but a line has to end with LF or CR LF")
}

const odd_space = "isn't an ordinary space, so delete it or type one in its place"

test "rejects a pasted space after `send`, and doesn't take the line for a label" {
  plan = """
    limit 1 message in 7 days
    campaign tips once
      check opt-out
      send Welcome
      wait 1 day
      send\u{a0}Reminder:
    """
  expect run_plan(plan) == rejected("line 6: U+00A0 {odd_space}")
}

test "names the pasted space that indents a step" {
  plan =
    "limit 1 message in 7 days\ncampaign tips once\ncheck opt-out\n\u{3000}\u{3000}send Welcome"
  expect run_plan(plan) == rejected("line 4: U+3000 {odd_space}")
}

test "asks for straight quotes in place of curly ones" {
  plan = "limit 1 message in 7 days\ncampaign tips once\ncheck opt-out\nsend “Don't wait”"
  expect run_plan(plan) == rejected("line 4: this message contains `wait`, {own_line_or_quotes}")
}

test "shows the path to each unchecked send, and exits with 1" {
  plan = """
    limit 9 messages in 7 days
    campaign a once
      send hello
      if opted-out goto bye
      wait 2 days
      send tips
      end
    bye:
      send sorry
    """
  expected = """
    Limit certified: a reader can get at most 2 messages in 7 days. The limit is 9.

    The most from each campaign alone:
      a  2

    Opt-outs: 3 sends can reach a reader who has opted out.

    Line 3: a sends "hello" before any opt-out check.
      day 1  a  line 2  begins
             a  line 3  sends "hello"

    Line 6: a sends "tips" with no check since the wait on line 5.
      day 1  a  line 2  begins
             a  line 3  sends "hello"
             a  line 4  finds no opt-out
             a  line 5  waits 2 days
      day 3  a  line 6  sends "tips"

    Line 9: a sends "sorry" after the check on line 4 finds an opt-out.
      day 1  a  line 2  begins
             a  line 3  sends "hello"
             a  line 4  finds an opt-out
             a  line 9  sends "sorry"
             a          ends

    """
  expect run_plan(plan) == failed(expected)
}

test "flags a send after a wait that's shorter than a day" {
  plan = """
    limit 2 messages in 1 day
    campaign a once
      check opt-out
      send Welcome
      wait 0 days
      send Get the app
    """
  expected = """
    Limit certified: a reader can get at most 2 messages in 1 day. The limit is 2.

    The most from each campaign alone:
      a  2

    Opt-outs: 1 send can reach a reader who has opted out.

    Line 6: a sends "Get the app" with no check since the wait on line 5.
      day 1  a  line 2  begins
             a  line 3  finds no opt-out
             a  line 4  sends "Welcome"
             a  line 5  waits 0 days
             a  line 6  sends "Get the app"
             a          ends

    """
  expect run_plan(plan) == failed(expected)
}

test "lists each send that a forgotten jump hides, and exits with 1" {
  plan = """
    limit 1 message in 7 days
    campaign renewal once
      check opt-out
      send Time to renew
      wait 3 days
      end
    thanks:
      send Thank you
      wait 1 day
      send Your gift
    """
  expected = """
    Limit certified: a reader can get at most 1 message in 7 days. The limit is 1.

    The most from each campaign alone:
      renewal  1

    Opt-outs: every send is checked.

    Line 8: renewal sends "Thank you", but no reader can get there.
    Line 10: renewal sends "Your gift", but no reader can get there.

    """
  expect run_plan(plan) == failed(expected)
}

test "shows a day-by-day path that breaks the limit, and exits with 1" {
  plan = """
    limit 2 messages in 7 days
    exclusive renewal win-back
    cool-off 4 days from renewal to win-back
    cool-off forever from win-back to renewal
    campaign renewal once
      check opt-out
      send notice
      wait 20 days
      if paid goto end
      check opt-out
      send last call
    campaign win-back once
      check opt-out
      send miss you
      wait 2 days
      check opt-out
      send offer
      wait 1 day
    """
  expected = """
    Limit broken: a reader can get 3 messages in 7 days. The limit is 2.

    The most from each campaign alone:
      renewal   1
      win-back  2

    The busiest path, counting days 21 to 27:
      day 1   renewal   line 5   begins
              renewal   line 6   finds no opt-out
              renewal   line 7   sends "notice"
              renewal   line 8   waits 20 days
      day 21  renewal   line 9   paid? no
              renewal   line 10  finds no opt-out
              renewal   line 11  sends "last call"  <- 1
              renewal            ends
      day 25  win-back  line 12  begins
              win-back  line 13  finds no opt-out
              win-back  line 14  sends "miss you"   <- 2
              win-back  line 15  waits 2 days
      day 27  win-back  line 16  finds no opt-out
              win-back  line 17  sends "offer"      <- 3

    Opt-outs: every send is checked.

    """
  expect run_plan(plan) == failed(expected)
  expect run_plan(plan, "--limit 3").exit_code == 0
  expect run_plan(plan, "--days 6").exit_code == 0
}

test "gives each limit its own verdict, and exits with 1 if any is broken" {
  plan = """
    limit 3 messages in 7 days
    limit 1 message in 1 day
    campaign a once
      check opt-out
      send Welcome
      send Receipt by email as service
      wait 6 days
      check opt-out
      send Tips
    """
  expected = """
    Limit certified: a reader can get at most 3 messages in 7 days. The limit is 3.

    The most from each campaign alone:
      a  3

    Limit broken: a reader can get 2 messages in 1 day. The limit is 1.

    The most from each campaign alone:
      a  2

    The busiest path, counting day 1:
      day 1  a  line 3  begins
             a  line 4  finds no opt-out
             a  line 5  sends "Welcome"                      <- 1
             a  line 6  sends "Receipt by email as service"  <- 2

    Opt-outs: every send is checked.

    """
  expect run_plan(plan) == failed(expected)
}

test "rejects a send by two channels, and doesn't count it as one" {
  plan = """
    channels email text
    limit 1 message in 7 days
    campaign a once
      check opt-out
      send Offer by email and by text
    """
  expect run_plan(plan) == rejected("line 5: this message contains `by`, {own_line_or_quotes}")
}

test "rejects a loop of service messages, though no limit counts them" {
  plan = """
    channels email
    limit 4 marketing messages in 7 days
    campaign billing once
    top:
      send Payment failed by email as service
      if unpaid goto top
    """
  expect run_plan(plan)
    == rejected("line 5: `billing` has a sending loop with no wait, through lines 5 -> 6 -> 5")
}

test "rejects a marketing send that no limit counts" {
  plan = """
    channels email text push
    limit 4 messages in 7 days by email
    campaign a once
      check opt-out
      send Welcome by email
      send Code by text as service
      send Breaking news by push
    """
  expect run_plan(plan) == rejected("line 7: no limit counts this marketing send")
}

test "even an unreachable marketing send needs a limit, but no service send does" {
  plan = "channels email text\nlimit 1 message in 7 days by email\ncampaign a once\n"
  expect run_plan(plan + "end\nsend Offer by text")
    == rejected("line 5: no limit counts this marketing send")
  expect run_plan(plan + "send Code by text as service").exit_code == 0
}

test "shows a path for each limit, and only numbers the sends that it counts" {
  plan = """
    channels email text
    limit 3 messages in 3 days
    limit 1 message in 3 days by text
    campaign a once
      check opt-out
      send "Renew by Friday" by text
      send Offers nearby by email # the long version
      wait 2 days
      check opt-out of text
      send Last call by text
    """
  expected = """
    Limit certified: a reader can get at most 3 messages in 3 days. The limit is 3.

    The most from each campaign alone:
      a  3

    The busiest path, counting days 1 to 3:
      day 1  a  line 4   begins
             a  line 5   finds no opt-out
             a  line 6   sends "Renew by Friday" by text  <- 1
             a  line 7   sends "Offers nearby" by email   <- 2
             a  line 8   waits 2 days
      day 3  a  line 9   finds no opt-out of text
             a  line 10  sends "Last call" by text        <- 3
             a           ends

    Limit broken: a reader can get 2 messages in 3 days by text. The limit is 1.

    The most from each campaign alone:
      a  2

    The busiest path, counting days 1 to 3:
      day 1  a  line 4   begins
             a  line 5   finds no opt-out
             a  line 6   sends "Renew by Friday" by text  <- 1
             a  line 7   sends "Offers nearby" by email
             a  line 8   waits 2 days
      day 3  a  line 9   finds no opt-out of text
             a  line 10  sends "Last call" by text        <- 2
             a           ends

    Opt-outs: every send is checked.

    """
  expect run_plan(plan, "--path") == failed(expected)
}

test "lets a receipt reach a reader who has opted out" {
  plan = """
    limit 1 marketing message in 7 days
    limit 2 messages in 7 days
    limit 0 messages in 30 days by text
    campaign renewal once
      if opted-out of email goto bill
      send Time to renew by email
    bill:
      wait 6 days
      send Receipt by email as service
    channels email text
    """
  expected = """
    Limit certified: a reader can get at most 1 marketing message in 7 days. The limit is 1.

    The most from each campaign alone:
      renewal  1

    Limit certified: a reader can get at most 2 messages in 7 days. The limit is 2.

    The most from each campaign alone:
      renewal  2

    Limit certified: a reader can get at most 0 messages in 30 days by text. The limit is 0.

    The most from each campaign alone:
      renewal  0

    Opt-outs: every marketing send is checked.

    """
  expect run_plan(plan) == passed(expected)
}

test "flags each marketing send whose own channel is uncovered" {
  plan = """
    channels email text
    limit 9 messages in 7 days
    campaign a once
      check opt-out of email
      send Offer by text
      wait 1 day
      check opt-out of text
      send Tips by email
    campaign b once
      check opt-out
      if not opted-out of text goto end
      send Sorry by email
      send Come back by text
      end
      send Receipt by email as service
    """
  expected = """
    Limit certified: a reader can get at most 4 messages in 7 days. The limit is 9.

    The most from each campaign alone:
      a  2
      b  2

    Opt-outs: 3 sends can reach a reader who has opted out.

    Line 5: a sends "Offer" by text before any text check.
      day 1  a  line 3  begins
             a  line 4  finds no opt-out of email
             a  line 5  sends "Offer" by text

    Line 8: a sends "Tips" by email with no email check since the wait on line 6.
      day 1  a  line 3  begins
             a  line 4  finds no opt-out of email
             a  line 5  sends "Offer" by text
             a  line 6  waits 1 day
      day 2  a  line 7  finds no opt-out of text
             a  line 8  sends "Tips" by email
             a          ends

    Line 13: b sends "Come back" by text after the check on line 11 finds an opt-out.
      day 1  b  line 9   begins
             b  line 10  finds no opt-out
             b  line 11  finds an opt-out of text
             b  line 12  sends "Sorry" by email
             b  line 13  sends "Come back" by text

    Line 15: b sends "Receipt" by email as service, but no reader can get there.

    """
  expect run_plan(plan) == failed(expected)
}

test "--limit and --days change only the first limit" {
  plan = """
    channels email text push
    limit 5 marketing messages in 7 days by push or text
    limit 2 messages in 3 days
    campaign renewal once
      check opt-out
      send Renew by text
      wait 1 day
      send Receipt by text as service
    campaign win-back once
      check opt-out of push
      send We miss you by push
    exclusive renewal win-back
    cool-off 2 days from renewal to win-back
    cool-off forever from win-back to renewal
    """
  expected = """
    Limit broken: a reader can get 2 marketing messages in 4 days by push or text. The limit is 1.

    The most from each campaign alone:
      renewal   1
      win-back  1

    The busiest path, counting days 1 to 4:
      day 1  renewal   line 4   begins
             renewal   line 5   finds no opt-out
             renewal   line 6   sends "Renew" by text               <- 1
             renewal   line 7   waits 1 day
      day 2  renewal   line 8   sends "Receipt" by text as service
             renewal            ends
      day 4  win-back  line 9   begins
             win-back  line 10  finds no opt-out of push
             win-back  line 11  sends "We miss you" by push         <- 2
             win-back           ends

    Limit certified: a reader can get at most 2 messages in 3 days. The limit is 2.

    The most from each campaign alone:
      renewal   2
      win-back  1

    Opt-outs: every marketing send is checked.

    """
  expect run_plan(plan, "--limit 1 --days 4") == failed(expected)
}

test "the busiest path stops after the last send that its limit counts" {
  plan = """
    channels email text
    limit 0 messages in 7 days by text
    limit 9 messages in 7 days
    campaign a once
      send Code by text as service
      send Receipt by email as service
    """
  result = run_plan(plan)
  expect result.exit_code == 1
  expect result.stdout.contains("sends \"Code\" by text as service  <- 1\n\nLimit certified")
}

test "a reader who doesn't act waits all of the days" {
  plan = """
    limit 1 message in 7 days
    campaign renewal once
      check opt-out
      send Time to renew
      wait 14 days or until renewed goto end
      check opt-out
      send Last chance
    """
  expected = """
    Limit certified: a reader can get at most 1 message in 7 days. The limit is 1.

    The most from each campaign alone:
      renewal  1

    Opt-outs: every send is checked.

    """
  expect run_plan(plan) == passed(expected)
}

test "shows a wait that runs out as one row" {
  plan = """
    limit 1 message in 7 days
    campaign renewal once
      check opt-out
      send Time to renew
      wait 3 days or until renewed goto end
      check opt-out
      send Last chance
    """
  expected = """
    Limit broken: a reader can get 2 messages in 7 days. The limit is 1.

    The most from each campaign alone:
      renewal  2

    The busiest path, counting days 1 to 7:
      day 1  renewal  line 2  begins
             renewal  line 3  finds no opt-out
             renewal  line 4  sends "Time to renew"      <- 1
             renewal  line 5  waits 3 days, renewed? no
      day 4  renewal  line 6  finds no opt-out
             renewal  line 7  sends "Last chance"        <- 2
             renewal          ends

    Opt-outs: every send is checked.

    """
  expect run_plan(plan) == failed(expected)
}

test "shows a wait's quoted question like any other, in a plan with channels" {
  plan = """
    channels email text
    limit 2 messages in 2 days
    campaign card once
      send Your card failed by email as service
      wait 1 day or until "paid invoice #2, or asked us to wait" goto end  # one day's grace
      send Please pay today by text as service
    """
  expected = """
    Limit certified: a reader can get at most 2 messages in 2 days. The limit is 2.

    The most from each campaign alone:
      card  2

    The busiest path, counting days 1 to 2:
      day 1  card  line 3  begins
             card  line 4  sends "Your card failed" by email as service           <- 1
             card  line 5  waits 1 day, paid invoice #2, or asked us to wait? no
      day 2  card  line 6  sends "Please pay today" by text as service            <- 2
             card          ends

    Opt-outs: every marketing send is checked.

    """
  expect run_plan(plan, "--path") == passed(expected)
}

test "a reader leaves a wait by its jump or by the next step, and never both" {
  plan = """
    limit 1 message in 30 days
    campaign trial once
      wait 10 days or until bought a subscription goto thanks
      check opt-out
      send Your trial is over
      end
    thanks:
      check opt-out
      send Thank you
    """
  expected = """
    Limit certified: a reader can get at most 1 message in 30 days. The limit is 1.

    The most from each campaign alone:
      trial  1

    Opt-outs: every send is checked.

    """
  expect run_plan(plan) == passed(expected)
}

test "waiting until the reader opts out isn't a check" {
  plan = """
    limit 1 message in 7 days
    campaign win-back once
      wait 5 days or until opted-out goto end
      send We miss you
    """
  expected = """
    Limit certified: a reader can get at most 1 message in 7 days. The limit is 1.

    The most from each campaign alone:
      win-back  1

    Opt-outs: 1 send can reach a reader who has opted out.

    Line 4: win-back sends "We miss you" with no check since the wait on line 3.
      day 1  win-back  line 2  begins
             win-back  line 3  waits 5 days, opted-out? no
      day 6  win-back  line 4  sends "We miss you"
             win-back          ends

    """
  expect run_plan(plan) == failed(expected)
}

test "a reader who acts at once gets the next message on the same day, unchecked" {
  plan = """
    limit 1 message in 7 days
    campaign renewal once
      check opt-out
      send Time to renew
      wait 14 days or until renewed goto thanks
      end
    thanks:
      send Thank you
    """
  expected = """
    Limit broken: a reader can get 2 messages in 7 days. The limit is 1.

    The most from each campaign alone:
      renewal  2

    The busiest path, counting days 1 to 7:
      day 1  renewal  line 2  begins
             renewal  line 3  finds no opt-out
             renewal  line 4  sends "Time to renew"       <- 1
             renewal  line 5  waits 0 days, renewed? yes
             renewal  line 8  sends "Thank you"           <- 2
             renewal          ends

    Opt-outs: 1 send can reach a reader who has opted out.

    Line 8: renewal sends "Thank you" with no check since the wait on line 5.
      day 1  renewal  line 2  begins
             renewal  line 3  finds no opt-out
             renewal  line 4  sends "Time to renew"
             renewal  line 5  waits 0 days, renewed? yes
             renewal  line 8  sends "Thank you"
             renewal          ends

    """
  expect run_plan(plan) == failed(expected)
}

test "rejects a wait with a missing label, no jump or a second step" {
  start = "limit 1 message in 7 days\ncampaign renewal once\ncheck opt-out\nsend Time to renew"
  (ending, reason): (Text, Text) = each(
    ("goto thanks", "this campaign has no label `thanks`"),
    ("", "expected `wait N days or until QUESTION goto LABEL`"),
    ("then send Thanks goto end", "this question contains `send`, {own_line_or_quotes}"),
  )
  expect run_plan("{start}\nwait 14 days or until renewed {ending}\n")
    == rejected("line 5: {reason}")
}

fn newsletter(name: Str, days: Int) -> Text {
  """
    campaign {name} again after 0 days
    top:
      check opt-out
      send News
      wait {days} days
      goto top
    exclusive {name} win-back

    """
}

const win_back = """
  campaign win-back again after 90 days
    check opt-out
    send We miss you
    wait 2 days
    check opt-out
    send Half price

  """

test "answers a year's limit for newsletters that a win-back excludes" {
  (monthly, most, figure): (Text, Int, Text) =
    each(("", 419, ""), (newsletter("monthly", 30), 432, "  monthly    13\n"))
  newsletters = newsletter("daily", 1) + newsletter("weekly", 7)
  expected = """
    Limit certified: a reader can get at most {most} messages in 365 days. The limit is 450.

    The most from each campaign alone:
      daily     365
      weekly     53
      win-back    8
    {figure}
    Opt-outs: every send is checked.

    """
  expect run_plan("limit 450 messages in 365 days\n{newsletters}{win_back}{monthly}")
    == passed(expected)
}

const example: [u8] = embed "../examples/desk.plan"

test "the example in README.md" {
  result = run_file(example)
  expect result.exit_code == 1
  expect result.stdout.starts_with("Limit broken: a reader can get 5 messages in 7 days.")
  expect result.stdout.contains("Line 20: renewal sends \"Thank you\" with no check since the wait")
}

const channels_example: [u8] = embed "../examples/channels.plan"

test "the example with channels in README.md" {
  result = run_file(channels_example)
  expect result.exit_code == 0
  expect result.stdout.ends_with("Opt-outs: every marketing send is checked.\n")
}

test "--path shows the busiest path of a certified plan, if it has any messages" {
  expect run_file(one_message, "--path --days 1").stdout.contains("busiest path, counting day 1:")
  silent = run_plan("limit 0 messages in 7 days\ncampaign a once", "--path")
  expect silent.exit_code == 0 and not silent.stdout.contains("busiest path")
}

// Tries the first limit on each side of its bound, as written in the plan and as given by options.
fn expect_agreement(expected: Model) {
  if expected.is_rejected() {
    result = run_plan(expected.plan_text())
    expect result.exit_code == 2 and result.stdout == ""
    expect check_rejection(
      expected,
      result.stderr.trim_prefix("at-worst: ").trim_suffix("\n"),
    ) succeeds
    return
  }

  bounds = expected.bounds()
  window = expected.limits[0].window
  is_checked = expected.campaigns.all(campaign => campaign.sends_after_opting_out().is_empty())
  is_reachable = expected.campaigns.all(campaign => campaign.unreachable_sends().is_empty())
  overridden = expected.with_first_limit(most: 2, window: 4).plan_text()
  for most in max(bounds[0] - 1, 0)..=bounds[0] {
    tried = expected.with_first_limit(most, window)
    var passes = is_checked and is_reachable
    for at, limit in tried.limits {
      if bounds[at] > limit.most { passes = false }
    }

    written = run_plan(tried.plan_text())
    given = run_plan(overridden, "--limit {most} --days {window} --path")
    for (result, wants_path) in [(written, false), (given, true)] {
      expect result.exit_code == if passes { 0 } else { 1 }
      expect result.stderr == ""
      expect check_report(tried, bounds, wants_path, result.stdout) succeeds
    }
  }
}

test "the report and the exit code agree with the model" {
  set_time_limit(120s)
  shape = Shape { campaigns: 2, most_steps: 5, longest_window: 10 }
  for seed in 0..60 { expect_agreement(generate(u64(seed), shape)) }
}

test "the report and the exit code for several limits agree with the model" {
  set_time_limit(120s)
  shape = Shape { campaigns: 2, most_steps: 4, limits: 3, channels: each([], three_channels) }
  for seed in 0..60 { expect_agreement(generate(u64(seed), shape)) }
}

test "refuses an option that's out of range" {
  options = each("--days 0", "--days 36501", "--limit -1")
  expect run_file(one_message, options).exit_code == 2
}

test "a campaign's name or wording can't put control characters on the terminal" {
  plan = "limit 0 messages in 7 days\ncampaign \u{1b}a once\nif \u{1b} goto end\nsend \u{1b}"
  result = run_plan(plan + each("", "\nend\nsend \"\u{1b}\""))
  expect result.exit_code == 1 and not result.stdout.contains("\u{1b}")
}

test "a channel's name can't put control characters on the terminal" {
  plan = "channels \u{1b}\nlimit 0 messages in 7 days by \u{1b}\ncampaign a once"
  result = run_plan("{plan}\nsend a by \u{1b}\nend\nsend b by \u{1b}")
  expect result.exit_code == 1 and not result.stdout.contains("\u{1b}")
}

test "exits with 141 if the pipe that it prints to is closed" {
  scenarios.run(main, autostart: false, files: [("plan", one_message)], () => {
    process = start_command("plan")
    process.close_output()
    expect process.wait_for_exit(1m) == 141
  })
}
