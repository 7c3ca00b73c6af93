// Sends that lack an opt-out check are flagged, and those that no reader can reach are listed.
import server/scenarios
import ../main { failed, passed, run_plan }

with scenarios

test "shows the path to each unchecked send, and exits with 1" {
  plan = """
    limit 9 messages in 7 days
    campaign a once
      send hello
      if opted-out goto bye
      wait 2 days
      send tips
      end
    bye:
      send sorry
    """
  expected = """
    Limit certified: a reader can get at most 2 messages in 7 days. The limit is 9.

    The most from each campaign alone:
      a  2

    Opt-outs: 3 sends can reach a reader who has opted out.

    Line 3: a sends "hello" before any opt-out check.
      day 1  a  line 2  begins
             a  line 3  sends "hello"

    Line 6: a sends "tips" with no check since the wait on line 5.
      day 1  a  line 2  begins
             a  line 3  sends "hello"
             a  line 4  finds no opt-out
             a  line 5  waits 2 days
      day 3  a  line 6  sends "tips"

    Line 9: a sends "sorry" after the check on line 4 finds an opt-out.
      day 1  a  line 2  begins
             a  line 3  sends "hello"
             a  line 4  finds an opt-out
             a  line 9  sends "sorry"
             a          ends

    """
  expect run_plan(plan) == failed(expected)
}

test "flags a send whose check is jumped over, in a plan whose lines end with CR LF" {
  plan = """
    limit 1 message in 7 days
    campaign offer once
      goto pitch
      check opt-out
    pitch:
      send Half price

    """
  expected = """
    Limit certified: a reader can get at most 1 message in 7 days. The limit is 1.

    The most from each campaign alone:
      offer  1

    Opt-outs: 1 send can reach a reader who has opted out.

    Line 6: offer sends "Half price" before any opt-out check.
      day 1  offer  line 2  begins
             offer  line 3  jumps
             offer  line 6  sends "Half price"
             offer          ends

    """
  expect run_plan(plan.replace("\n", "\r\n"), "-") == failed(expected)
}

test "flags a send after a wait that's shorter than a day" {
  plan = """
    limit 2 messages in 1 day
    campaign a once
      check opt-out
      send Welcome
      wait 0 days
      send Get the app
    """
  expected = """
    Limit certified: a reader can get at most 2 messages in 1 day. The limit is 2.

    The most from each campaign alone:
      a  2

    Opt-outs: 1 send can reach a reader who has opted out.

    Line 6: a sends "Get the app" with no check since the wait on line 5.
      day 1  a  line 2  begins
             a  line 3  finds no opt-out
             a  line 4  sends "Welcome"
             a  line 5  waits 0 days
             a  line 6  sends "Get the app"
             a          ends

    """
  expect run_plan(plan) == failed(expected)
}

test "flags each marketing send whose own channel is uncovered" {
  plan = """
    channels email text
    limit 9 messages in 7 days
    campaign a once
      check opt-out of email
      send Offer by text
      wait 1 day
      check opt-out of text
      send Tips by email
    campaign b once
      check opt-out
      if not opted-out of text goto end
      send Sorry by email
      send Come back by text
      end
      send Receipt by email as service
    """
  expected = """
    Limit certified: a reader can get at most 4 messages in 7 days. The limit is 9.

    The most from each campaign alone:
      a  2
      b  2

    Opt-outs: 3 sends can reach a reader who has opted out.

    Line 5: a sends "Offer" by text before any text check.
      day 1  a  line 3  begins
             a  line 4  finds no opt-out of email
             a  line 5  sends "Offer" by text

    Line 8: a sends "Tips" by email with no email check since the wait on line 6.
      day 1  a  line 3  begins
             a  line 4  finds no opt-out of email
             a  line 5  sends "Offer" by text
             a  line 6  waits 1 day
      day 2  a  line 7  finds no opt-out of text
             a  line 8  sends "Tips" by email
             a          ends

    Line 13: b sends "Come back" by text after the check on line 11 finds an opt-out.
      day 1  b  line 9   begins
             b  line 10  finds no opt-out
             b  line 11  finds an opt-out of text
             b  line 12  sends "Sorry" by email
             b  line 13  sends "Come back" by text

    Line 15: b sends "Receipt" by email as service, but no reader can get there.

    """
  expect run_plan(plan) == failed(expected)
}

test "lets a receipt reach a reader who has opted out" {
  plan = """
    limit 1 marketing message in 7 days
    limit 2 messages in 7 days
    limit 0 messages in 30 days by text
    campaign renewal once
      if opted-out of email goto bill
      send Time to renew by email
    bill:
      wait 6 days
      send Receipt by email as service
    channels email text
    """
  expected = """
    Limit certified: a reader can get at most 1 marketing message in 7 days. The limit is 1.

    The most from each campaign alone:
      renewal  1

    Limit certified: a reader can get at most 2 messages in 7 days. The limit is 2.

    The most from each campaign alone:
      renewal  2

    Limit certified: a reader can get at most 0 messages in 30 days by text. The limit is 0.

    The most from each campaign alone:
      renewal  0

    Opt-outs: every marketing send is checked.

    """
  expect run_plan(plan) == passed(expected)
}

test "lists each send that a forgotten jump hides, and exits with 1" {
  plan = """
    limit 1 message in 7 days
    campaign renewal once
      check opt-out
      send Time to renew
      wait 3 days
      end
    thanks:
      send Thank you
      wait 1 day
      send Your gift
    """
  expected = """
    Limit certified: a reader can get at most 1 message in 7 days. The limit is 1.

    The most from each campaign alone:
      renewal  1

    Opt-outs: every send is checked.

    Line 8: renewal sends "Thank you", but no reader can get there.
    Line 10: renewal sends "Your gift", but no reader can get there.

    """
  expect run_plan(plan) == failed(expected)
}
