// Campaigns are combined as far as their exclusions and cool-offs allow.
import server/scenarios
import ../main { failed, passed, rejected, run_file, run_plan }

with scenarios

test "shows a day-by-day path that breaks the limit, and exits with 1" {
  plan = """
    limit 2 messages in 7 days
    exclusive renewal win-back
    cool-off 4 days from renewal to win-back
    cool-off forever from win-back to renewal
    campaign renewal once
      check opt-out
      send notice
      wait 20 days
      if paid goto end
      check opt-out
      send last call
    campaign win-back once
      check opt-out
      send miss you
      wait 2 days
      check opt-out
      send offer
      wait 1 day
    """
  expected = """
    Limit broken: a reader can get 3 messages in 7 days. The limit is 2.

    The most from each campaign alone:
      renewal   1
      win-back  2

    The busiest path, counting days 21 to 27:
      day 1   renewal   line 5   begins
              renewal   line 6   finds no opt-out
              renewal   line 7   sends "notice"
              renewal   line 8   waits 20 days
      day 21  renewal   line 9   paid? no
              renewal   line 10  finds no opt-out
              renewal   line 11  sends "last call"  <- 1
              renewal            ends
      day 25  win-back  line 12  begins
              win-back  line 13  finds no opt-out
              win-back  line 14  sends "miss you"   <- 2
              win-back  line 15  waits 2 days
      day 27  win-back  line 16  finds no opt-out
              win-back  line 17  sends "offer"      <- 3

    Opt-outs: every send is checked.

    """
  expect run_plan(plan) == failed(expected)
  expect run_plan(plan, "--limit 3").exit_code == 0
  expect run_plan(plan, "--days 6").exit_code == 0
}

test "two campaigns that each exclude a third can still share a reader" {
  plan = """
    limit 4 messages in 7 days
    campaign print once
      check opt-out
      send Welcome
      send Delivery times
    campaign digital once
      check opt-out
      send Welcome
      send Get the app
      send Pick your topics
    campaign weekend once
      check opt-out
      send Welcome
      send The magazine
    exclusive print digital forever
    exclusive digital weekend forever
    """
  expected = """
    Limit certified: a reader can get at most 4 messages in 7 days. The limit is 4.

    The most from each campaign alone:
      print    2
      digital  3
      weekend  2

    Opt-outs: every send is checked.

    """
  expect run_file(plan) == passed(expected)
}

const two_cool_offs = """
  limit 2 messages in 7 days
  cool-off 5 days from renewal to win-back
  cool-off 1 day from renewal to win-back
  cool-off forever from win-back to renewal
  exclusive renewal win-back
  campaign renewal once
    wait 30 days
    check opt-out
    send Last call
  campaign win-back once
    check opt-out
    send We miss you
    wait 1 day
    check opt-out
    send Half price
  """

test "the longer of two cool-offs holds" {
  expected = """
    Limit broken: a reader can get 3 messages in 7 days. The limit is 2.

    The most from each campaign alone:
      renewal   1
      win-back  2

    The busiest path, counting days 31 to 37:
      day 1   renewal   line 6   begins
              renewal   line 7   waits 30 days
      day 31  renewal   line 8   finds no opt-out
              renewal   line 9   sends "Last call"    <- 1
              renewal            ends
      day 36  win-back  line 10  begins
              win-back  line 11  finds no opt-out
              win-back  line 12  sends "We miss you"  <- 2
              win-back  line 13  waits 1 day
      day 37  win-back  line 14  finds no opt-out
              win-back  line 15  sends "Half price"   <- 3
              win-back           ends

    Opt-outs: every send is checked.

    """
  expect run_plan(two_cool_offs) == failed(expected)
}

test "a cool-off isn't cut short to fit a message into the window" {
  expected = """
    Limit certified: a reader can get at most 2 messages in 6 days. The limit is 2.

    The most from each campaign alone:
      renewal   1
      win-back  2

    Opt-outs: every send is checked.

    """
  expect run_plan(two_cool_offs, "--days 6") == passed(expected)
}

test "rejects a cool-off between campaigns that aren't exclusive" {
  plan = """
    limit 2 messages in 7 days
    campaign renewal once
      check opt-out
      send Last call
    campaign win-back once
      check opt-out
      send We miss you
    cool-off 14 days from renewal to win-back
    """
  expect run_plan(plan)
    == rejected("line 8: this cool-off needs the line `exclusive renewal win-back`")
}

fn newsletter(name: Str, days: Int) -> Text {
  """
    campaign {name} again after 0 days
    top:
      check opt-out
      send News
      wait {days} days
      goto top
    exclusive {name} win-back

    """
}

const win_back = """
  campaign win-back again after 90 days
    check opt-out
    send We miss you
    wait 2 days
    check opt-out
    send Half price

  """

test "answers a year's limit for newsletters that a win-back excludes" {
  (monthly, most, figure): (Text, Int, Text) =
    each(("", 419, ""), (newsletter("monthly", 30), 432, "  monthly    13\n"))
  newsletters = newsletter("daily", 1) + newsletter("weekly", 7)
  expected = """
    Limit certified: a reader can get at most {most} messages in 365 days. The limit is 450.

    The most from each campaign alone:
      daily     365
      weekly     53
      win-back    8
    {figure}
    Opt-outs: every send is checked.

    """
  expect run_plan("limit 450 messages in 365 days\n{newsletters}{win_back}{monthly}")
    == passed(expected)
}
