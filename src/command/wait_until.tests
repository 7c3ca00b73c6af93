// The step `wait N days or until QUESTION goto LABEL` has two ways out.
import server/scenarios
import ../main { failed, own_line_or_quotes, passed, rejected, run_plan }

with scenarios

test "a reader who doesn't act waits all of the days" {
  plan = """
    limit 1 message in 7 days
    campaign renewal once
      check opt-out
      send Time to renew
      wait 14 days or until renewed goto end
      check opt-out
      send Last chance
    """
  expected = """
    Limit certified: a reader can get at most 1 message in 7 days. The limit is 1.

    The most from each campaign alone:
      renewal  1

    Opt-outs: every send is checked.

    """
  expect run_plan(plan) == passed(expected)
}

test "a reader who acts at once gets the next message on the same day, unchecked" {
  plan = """
    limit 1 message in 7 days
    campaign renewal once
      check opt-out
      send Time to renew
      wait 14 days or until renewed goto thanks
      end
    thanks:
      send Thank you
    """
  expected = """
    Limit broken: a reader can get 2 messages in 7 days. The limit is 1.

    The most from each campaign alone:
      renewal  2

    The busiest path, counting days 1 to 7:
      day 1  renewal  line 2  begins
             renewal  line 3  finds no opt-out
             renewal  line 4  sends "Time to renew"       <- 1
             renewal  line 5  waits 0 days, renewed? yes
             renewal  line 8  sends "Thank you"           <- 2
             renewal          ends

    Opt-outs: 1 send can reach a reader who has opted out.

    Line 8: renewal sends "Thank you" with no check since the wait on line 5.
      day 1  renewal  line 2  begins
             renewal  line 3  finds no opt-out
             renewal  line 4  sends "Time to renew"
             renewal  line 5  waits 0 days, renewed? yes
             renewal  line 8  sends "Thank you"
             renewal          ends

    """
  expect run_plan(plan) == failed(expected)
}

test "a reader leaves a wait by its jump or by the next step, and never both" {
  plan = """
    limit 1 message in 30 days
    campaign trial once
      wait 10 days or until bought a subscription goto thanks
      check opt-out
      send Your trial is over
      end
    thanks:
      check opt-out
      send Thank you
    """
  expected = """
    Limit certified: a reader can get at most 1 message in 30 days. The limit is 1.

    The most from each campaign alone:
      trial  1

    Opt-outs: every send is checked.

    """
  expect run_plan(plan) == passed(expected)
}

test "waiting until the reader opts out isn't a check" {
  plan = """
    limit 1 message in 7 days
    campaign win-back once
      wait 5 days or until opted-out goto end
      send We miss you
    """
  expected = """
    Limit certified: a reader can get at most 1 message in 7 days. The limit is 1.

    The most from each campaign alone:
      win-back  1

    Opt-outs: 1 send can reach a reader who has opted out.

    Line 4: win-back sends "We miss you" with no check since the wait on line 3.
      day 1  win-back  line 2  begins
             win-back  line 3  waits 5 days, opted-out? no
      day 6  win-back  line 4  sends "We miss you"
             win-back          ends

    """
  expect run_plan(plan) == failed(expected)
}

test "shows a wait that runs out as one row" {
  plan = """
    limit 1 message in 7 days
    campaign renewal once
      check opt-out
      send Time to renew
      wait 3 days or until renewed goto end
      check opt-out
      send Last chance
    """
  expected = """
    Limit broken: a reader can get 2 messages in 7 days. The limit is 1.

    The most from each campaign alone:
      renewal  2

    The busiest path, counting days 1 to 7:
      day 1  renewal  line 2  begins
             renewal  line 3  finds no opt-out
             renewal  line 4  sends "Time to renew"      <- 1
             renewal  line 5  waits 3 days, renewed? no
      day 4  renewal  line 6  finds no opt-out
             renewal  line 7  sends "Last chance"        <- 2
             renewal          ends

    Opt-outs: every send is checked.

    """
  expect run_plan(plan) == failed(expected)
}

test "shows a wait's quoted question like any other, in a plan with channels" {
  plan = """
    channels email text
    limit 2 messages in 2 days
    campaign card once
      send Your card failed by email as service
      wait 1 day or until "paid invoice #2, or asked us to wait" goto end  # one day's grace
      send Please pay today by text as service
    """
  expected = """
    Limit certified: a reader can get at most 2 messages in 2 days. The limit is 2.

    The most from each campaign alone:
      card  2

    The busiest path, counting days 1 to 2:
      day 1  card  line 3  begins
             card  line 4  sends "Your card failed" by email as service           <- 1
             card  line 5  waits 1 day, paid invoice #2, or asked us to wait? no
      day 2  card  line 6  sends "Please pay today" by text as service            <- 2
             card          ends

    Opt-outs: every marketing send is checked.

    """
  expect run_plan(plan, "--path") == passed(expected)
}

test "rejects a wait with a missing label, no jump or a second step" {
  start = "limit 1 message in 7 days\ncampaign renewal once\ncheck opt-out\nsend Time to renew"
  (ending, reason): (Text, Text) = each(
    ("goto thanks", "this campaign has no label `thanks`"),
    ("", "expected `wait N days or until QUESTION goto LABEL`"),
    ("then send Thanks goto end", "this question contains `send`, {own_line_or_quotes}"),
  )
  expect run_plan("{start}\nwait 14 days or until renewed {ending}\n")
    == rejected("line 5: {reason}")
}
