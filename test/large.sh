#!/bin/sh
# Runs the built program, $PROGRAM, on plans that are large in each direction.
set -eu

# Reads a plan from standard input, and checks the bound that's reported for it.
expect_bound() {
  cat > plan
  "$PROGRAM" plan > out
  head -n 1 out | grep -qF "at most $1 messages" || { echo "expected $1: $(head -n 1 out)"; exit 1; }
}

# One campaign with 90,000 steps.
awk 'BEGIN {
  print "limit 7 messages in 7 days\ncampaign long once"
  for (i = 0; i < 30000; i++) print "check opt-out\nsend issue\nwait 1 day"
}' | expect_bound 7

# The same, with the longest waits, each of which the reader can end early.
awk 'BEGIN {
  print "limit 7 messages in 7 days\ncampaign long once"
  for (i = 0; i < 30000; i++) {
    print "check opt-out\nsend issue\nwait 36500 days or until \"paid #" i "\" goto thanks"
  }
  print "end\nthanks:\ncheck opt-out\nsend thanks"
}' | expect_bound 2

# 2,000 campaigns in exclusive pairs.
awk 'BEGIN {
  print "limit 1000 messages in 7 days"
  for (i = 0; i < 2000; i++) print "campaign c" i " once\ncheck opt-out\nsend hello"
  for (i = 0; i < 2000; i += 2) print "exclusive c" i " c" i + 1 " forever"
}' | expect_bound 1,000

# Two exclusive campaigns that take turns through the longest window.
expect_bound 36,500 <<PLAN
limit 36500 messages in 36500 days
exclusive a b
campaign a again after 1 day
  check opt-out
  send x
  wait 1 day
campaign b again after 1 day
  check opt-out
  send y
  wait 1 day
PLAN

# Four exclusive campaigns, each of which a reader can enter on every day of the longest window.
awk 'BEGIN {
  print "limit 146000 messages in 36500 days\nexclusive c0 c1 c2 c3"
  for (i = 0; i < 4; i++) print "campaign c" i " again after 1 day\ncheck opt-out\nsend offer"
}' | expect_bound 146,000

# 15 linked campaigns. Each sends on days 1, 3 and 5, so the 14 that can overlap send 42 messages by
# day 5 of the window, and the one that excludes them all then has time for 2.
awk 'BEGIN {
  print "limit 44 messages in 7 days"
  for (i = 0; i < 15; i++) {
    print "campaign c" i " once"
    for (j = 0; j < 3; j++) print (j ? "wait 2 days\n" : "") "check opt-out\nsend offer"
    if (i) print "exclusive c0 c" i
  }
}' | expect_bound 44

# Reads a plan from standard input, and checks the exit code and the last lines that are printed.
expect_ending() {
  code=0
  "$PROGRAM" > out 2>&1 || code=$?
  [ "$code" = "$1" ] || { echo "expected exit code $1, but got $code"; exit 1; }
  tail -n 6 out | tr -s ' \n' '  ' > ending
  grep -qF "$2" ending || { echo "expected '$2': $(tail -c 200 ending)"; exit 1; }
}

# 90,000 steps by 30 channels, each with a limit of its own. Only the last limit is broken.
awk 'BEGIN {
  printf "channels"
  for (i = 0; i < 30; i++) printf " c" i
  print "\ncampaign long once"
  for (i = 0; i < 30000; i++) {
    print "check opt-out of c" i % 30 "\nsend issue by c" i % 30 "\nwait 1 day"
  }
  for (i = 0; i < 30; i++) print "limit 1 marketing message in " (i < 29 ? 7 : 31) " days by c" i
}' | expect_ending 1 'sends "issue" by c29 <- 2 Opt-outs: every send is checked.'
[ "$(grep -c '^Limit certified' out)" = 29 ] || { echo "expected 29 certified limits"; exit 1; }

# A text after 90,000 steps that only check the email list.
awk 'BEGIN {
  print "channels email text\nlimit 7 messages in 7 days\ncampaign long once"
  for (i = 0; i < 30000; i++) print "wait 1 day\ncheck opt-out of email\nsend issue by email"
  print "send goodbye by text"
}' | expect_ending 1 'line 90004 sends "goodbye" by text'

# A sending loop of 90,000 steps.
awk 'BEGIN {
  print "limit 7 messages in 7 days\ncampaign long once\ntop:"
  for (i = 1; i < 90000; i++) print "send issue"
  print "goto top"
}' | expect_ending 2 '90002 -> 90003 -> 4'

# An unchecked send after 90,000 steps.
awk 'BEGIN {
  print "limit 7 messages in 7 days\ncampaign long once"
  for (i = 0; i < 30000; i++) print "check opt-out\nsend issue\nwait 1 day"
  print "send goodbye"
}' | expect_ending 1 'day 30001 long line 90003 sends "goodbye"'

# The same, all on one day.
awk 'BEGIN {
  print "limit 30001 messages in 7 days\ncampaign long once"
  for (i = 0; i < 30000; i++) print "check opt-out\nsend issue\nwait 0 days"
  print "send goodbye"
}' | expect_ending 1 'line 90002 waits 0 days long line 90003 sends "goodbye"'

# An unchecked send for a reader who ends 30,000 of the longest waits at once.
awk 'BEGIN {
  print "limit 7 messages in 7 days\ncampaign long once"
  for (i = 0; i < 30000; i++) {
    print "wait 36500 days or until paid goto s" i "\nend\ns" i ":"
  }
  print "send goodbye"
}' | expect_ending 1 'line 90000 waits 0 days, paid? yes long line 90003 sends "goodbye"'

# 90,000 sends that no reader can reach.
awk 'BEGIN {
  print "limit 7 messages in 7 days\ncampaign long once\nend"
  for (i = 0; i < 90000; i++) print "send \"Issue #" i "\""
}' | expect_ending 1 'Line 90003: long sends "Issue #89999", but no reader can get there.'

# A busiest path with the longest wait, and then a run on every day of the longest window.
last_day='day 73000 b line 8 begins b line 9 finds no opt-out b line 10 sends "y" <- 36501'
expect_ending 1 "$last_day" <<PLAN
limit 36500 messages in 36500 days
exclusive a b
cool-off forever from b to a
campaign a once
  wait 36500 days
  check opt-out
  send x
campaign b again after 1 day
  check opt-out
  send y
PLAN
