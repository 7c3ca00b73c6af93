// Each limit gets its own verdict and path, and some limit has to count each marketing send.
import server/scenarios
import ../main { failed, rejected, run_plan }

with scenarios

test "gives each limit its own verdict, and exits with 1 if any is broken" {
  plan = """
    limit 3 messages in 7 days
    limit 1 message in 1 day
    campaign a once
      check opt-out
      send Welcome
      send Receipt by email as service
      wait 6 days
      check opt-out
      send Tips
    """
  expected = """
    Limit certified: a reader can get at most 3 messages in 7 days. The limit is 3.

    The most from each campaign alone:
      a  3

    Limit broken: a reader can get 2 messages in 1 day. The limit is 1.

    The most from each campaign alone:
      a  2

    The busiest path, counting day 1:
      day 1  a  line 3  begins
             a  line 4  finds no opt-out
             a  line 5  sends "Welcome"                      <- 1
             a  line 6  sends "Receipt by email as service"  <- 2

    Opt-outs: every send is checked.

    """
  expect run_plan(plan) == failed(expected)
}

test "shows a path for each limit, and only numbers the sends that it counts" {
  plan = """
    channels email text
    limit 3 messages in 3 days
    limit 1 message in 3 days by text
    campaign a once
      check opt-out
      send "Renew by Friday" by text
      send Offers nearby by email # the long version
      wait 2 days
      check opt-out of text
      send Last call by text
    """
  expected = """
    Limit certified: a reader can get at most 3 messages in 3 days. The limit is 3.

    The most from each campaign alone:
      a  3

    The busiest path, counting days 1 to 3:
      day 1  a  line 4   begins
             a  line 5   finds no opt-out
             a  line 6   sends "Renew by Friday" by text  <- 1
             a  line 7   sends "Offers nearby" by email   <- 2
             a  line 8   waits 2 days
      day 3  a  line 9   finds no opt-out of text
             a  line 10  sends "Last call" by text        <- 3
             a           ends

    Limit broken: a reader can get 2 messages in 3 days by text. The limit is 1.

    The most from each campaign alone:
      a  2

    The busiest path, counting days 1 to 3:
      day 1  a  line 4   begins
             a  line 5   finds no opt-out
             a  line 6   sends "Renew by Friday" by text  <- 1
             a  line 7   sends "Offers nearby" by email
             a  line 8   waits 2 days
      day 3  a  line 9   finds no opt-out of text
             a  line 10  sends "Last call" by text        <- 2
             a           ends

    Opt-outs: every send is checked.

    """
  expect run_plan(plan, "--path") == failed(expected)
}

test "the busiest path stops after the last send that its limit counts" {
  plan = """
    channels email text
    limit 0 messages in 7 days by text
    limit 9 messages in 7 days
    campaign a once
      send Code by text as service
      send Receipt by email as service
    """
  result = run_plan(plan)
  expect result.exit_code == 1
  expect result.stdout.contains("sends \"Code\" by text as service  <- 1\n\nLimit certified")
}

test "rejects a marketing send that no limit counts" {
  plan = """
    channels email text push
    limit 4 messages in 7 days by email
    campaign a once
      check opt-out
      send Welcome by email
      send Code by text as service
      send Breaking news by push
    """
  expect run_plan(plan) == rejected("line 7: no limit counts this marketing send")
}

test "even an unreachable marketing send needs a limit, but no service send does" {
  plan = "channels email text\nlimit 1 message in 7 days by email\ncampaign a once\n"
  expect run_plan(plan + "end\nsend Offer by text")
    == rejected("line 5: no limit counts this marketing send")
  expect run_plan(plan + "send Code by text as service").exit_code == 0
}
