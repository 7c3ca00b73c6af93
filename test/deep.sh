#!/bin/sh
# Runs the built program, $PROGRAM, on plans whose reader enters campaigns far more often than the
# stack has room for calls. No campaign takes any time, so the reader can enter each one whenever
# its own pause allows, however they're linked.
set -eu

for seed in 1 2 3; do
  awk -v seed="$seed" '
    function draw(n) { seed = (seed * 75 + 74) % 65537; return seed % n }
    BEGIN {
      while (runs < 60000 + 80000 * '"$seed"') {
        pause = 1 + (draw(4) == 0)
        runs += 36500 / pause
        print "campaign c" size + 0 " again after " pause " days\ncheck opt-out\nsend offer"
        if (size) print "exclusive c" size " c" draw(size)
        size++
      }
      print "limit " runs " messages in 36500 days"
    }' > plan
  "$PROGRAM" plan > out
  head -n 1 out | grep -q 'at most \([0-9,]*\) messages .* The limit is \1\.$' \
    || { echo "expected the bound to be the limit: $(head -n 1 out)"; exit 1; }
done
