#!/bin/sh
# Runs the built program, $PROGRAM, on small plans with a year's limit, each of which has to be
# answered within 10 seconds. The program itself checks that a reader can reach the bound.
set -eu

# Draws two to four newsletters, and a win-back that excludes them all.
draw_plan() {
  awk -v seed="$1" '
    function draw(choices,  list, size) {
      size = split(choices, list, " ")
      seed = (seed * 16807 + 12345) % 2147483647
      return list[1 + int(seed / 64) % size]
    }
    BEGIN {
      send = "check opt-out\nsend offer"
      print "limit 9999 messages in 365 days"
      print "campaign win-back again after " draw("30 60 90 180") " days\n" send
      for (i = draw("1 1 2 3"); i > 0; i--) print "wait " draw("1 2 3 5 7") " days\n" send
      for (i = draw("2 3 3 4"); i > 0; i--) {
        print "campaign n" i " again after " draw("0 0 0 1 2 7") " days\ntop:\n" send
        print "wait " draw("1 1 2 3 5 7 10 14 28 30 45") " days"
        if (draw("0 1 1 1")) print "goto top"
        print "exclusive n" i " win-back"
        if (draw("0 0 0 1")) print "cool-off " draw("1 3 14") " days from n" i " to win-back"
        if (draw("0 0 0 1")) print "cool-off " draw("1 3 14") " days from win-back to n" i
      }
    }'
}

for seed in $(seq 40); do
  draw_plan "$seed" > plan
  timeout 10 "$PROGRAM" plan > out || { echo "exit code $? for plan $seed:"; cat plan; exit 1; }
done
