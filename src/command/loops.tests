// A sending loop with no wait is rejected.
import server/scenarios
import ../main { one_message, rejected, run_plan }

with scenarios

test "rejects a sending loop with no wait" {
  expect run_plan(one_message + "top:\nsend again\ngoto top")
    == rejected("line 6: `a` has a sending loop with no wait, through lines 6 -> 7 -> 6")
}

test "rejects a sending loop that closes by entering the campaign again" {
  plan = """
    limit 7 messages in 7 days
    campaign alert again after 0 days
      check opt-out
      send Breaking news
    """
  expect run_plan(plan)
    == rejected("line 4: `alert` has a sending loop with no wait, through lines 4 -> 2 -> 3 -> 4")
}

test "rejects a loop of service messages, though no limit counts them" {
  plan = """
    channels email
    limit 4 marketing messages in 7 days
    campaign billing once
    top:
      send Payment failed by email as service
      if unpaid goto top
    """
  expect run_plan(plan)
    == rejected("line 5: `billing` has a sending loop with no wait, through lines 5 -> 6 -> 5")
}

test "rejects a sending loop whose only wait is of 0 days" {
  plan = """
    limit 2 messages in 7 days
    campaign a once
    top:
      check opt-out
      send Reminder
      wait 0 days
      if unpaid goto top
    """
  expect run_plan(plan) == rejected(
    "line 5: `a` has a sending loop with no wait, through lines 5 -> 6 -> 7 -> 4 -> 5"
      + "; the wait on line 6 can end on the day that it begins"
  )
}

test "says why a wait with a question doesn't break a sending loop" {
  plan = """
    limit 1 message in 7 days
    campaign nudge once
    top:
      check opt-out
      send Nudge
      wait 7 days or until opened goto top
    """
  expect run_plan(plan) == rejected(
    "line 5: `nudge` has a sending loop with no wait, through lines 5 -> 6 -> 4 -> 5"
      + "; the wait on line 6 can end on the day that it begins"
  )
}

test "names the first wait that's listed for a loop, and not the first in the plan" {
  expect run_plan(one_message + "top:\nwait 0 days\nsend a\nwait 0 days\ngoto top") == rejected(
    "line 7: `a` has a sending loop with no wait, through lines 7 -> 8 -> 9 -> 6 -> 7"
      + "; the wait on line 8 can end on the day that it begins"
  )
}
