// A line holds one step, and wording that looks like another needs quotes.
import server/scenarios
import ../main { one_message, own_line_or_quotes, passed, rejected, run_plan }

with scenarios

test "rejects two sends on one line, and doesn't count them as one" {
  plan = """
    limit 1 message in 7 days
    campaign welcome once
      check opt-out
      send Welcome; send Get the app
    """
  expect run_plan(plan) == rejected("line 4: this message contains `send`, {own_line_or_quotes}")
}

test "rejects a wait on a send's line, which could hide an unchecked send" {
  plan = """
    limit 2 messages in 7 days
    campaign welcome once
      check opt-out
      send Welcome,{each(" then wait", "Wait")} 2 days
      send Get the app
    """
  expect run_plan(plan) == rejected("line 4: this message contains `wait`, {own_line_or_quotes}")
}

test "rejects a jump on the same line as a send, which could hide a loop" {
  expect run_plan(one_message + "top:\nsend again, then goto top")
    == rejected("line 6: this message contains `goto`, {own_line_or_quotes}")
}

test "rejects a send inside a branch, and doesn't leave it out of the count" {
  plan = """
    limit 1 message in 7 days
    campaign billing once
      check opt-out
      send Bill
      wait 3 days
      if unpaid send Reminder and goto end
    """
  expect run_plan(plan) == rejected("line 6: this question contains `send`, {own_line_or_quotes}")
}

test "rejects a branch with two jumps, and doesn't certify just one of them" {
  plan = """
    limit 1 message in 7 days
    campaign a once
      check opt-out
      if renewed goto thanks else goto remind
    remind:
      send Renew
      end
    thanks:
      wait 1 day
      send Thanks
      send Gift
    """
  expect run_plan(plan) == rejected("line 4: this question contains `goto`, {own_line_or_quotes}")
}

test "rejects a send by two channels, and doesn't count it as one" {
  plan = """
    channels email text
    limit 1 message in 7 days
    campaign a once
      check opt-out
      send Offer by email and by text
    """
  expect run_plan(plan) == rejected("line 5: this message contains `by`, {own_line_or_quotes}")
}

test "shows quoted wording like any other" {
  plan = """
    limit 2 messages in 7 days
    campaign a once
      check opt-out
      send "Offer #2: don't wait" # spring
      if "asked us to send less" goto end
      send Our waiting list
    """
  expected = """
    Limit certified: a reader can get at most 2 messages in 7 days. The limit is 2.

    The most from each campaign alone:
      a  2

    The busiest path, counting days 1 to 7:
      day 1  a  line 2  begins
             a  line 3  finds no opt-out
             a  line 4  sends "Offer #2: don't wait"  <- 1
             a  line 5  asked us to send less? no
             a  line 6  sends "Our waiting list"      <- 2
             a          ends

    Opt-outs: every send is checked.

    """
  expect run_plan(plan, "--path") == passed(expected)
}

test "rejects a second step after a quoted message" {
  plan = """
    limit 1 message in 7 days
    campaign a once
      check opt-out
      send "Welcome"; send "Get the app"
    """
  expect run_plan(plan)
    == rejected("line 4: unexpected `; send \"Get the app\"` after the closing quote")
}

test "asks for straight quotes in place of curly ones" {
  plan = "limit 1 message in 7 days\ncampaign tips once\ncheck opt-out\nsend “Don't wait”"
  expect run_plan(plan) == rejected("line 4: this message contains `wait`, {own_line_or_quotes}")
}
