# Reviews

## 2027-01-07, at b72232e
**No bug found.**

### What was tried
- About 110,000 random plans, against a new model that plays out every state of a reader. They had
  channels, several limits, exclusions, cool-offs, waits of 0 days and `wait … or until`. Every
  rejection, campaign's figure, flagged or unreachable send and exit code agreed, and each busiest
  path held when followed line by line. The bounds agreed in all 58,000 reports on up to three
  campaigns. For four to eight, it was only checked that the path reaches the bound.
- About 60 odd lines, files and options: malformed and quoted `wait … or until`, keywords as names,
  `#` and quotes in wording, control characters, a byte order mark, UTF-16, the same plan twice,
  the edges of each number, a link, a full disk, and the report piped back in.
- About 40 plans for speed, with up to 20,000 campaigns, 120,000 steps or 36,500 days in a window.

### For the owner to decide
README.md or NOTES.md gives the rule behind each of these, but each could hurt a desk.

1. **A second step on a line can still pass unseen.** Under a limit of 1 and after a check,
   `send Tip #1; send Tip #2` gets exit 0, since `#1` begins a comment. A send after
   `send Tip #1, then wait 2 days` isn't flagged. `send Reminder, go to top`,
   `send A, then resend it`, `send A and pause 2 days` and `send "A; send B"` each pass as one
   message too. Should `go to`, or a `#` with no space after it, need quotes?
2. **An early exit that isn't written hides messages.** Two exclusive campaigns that each check,
   send and `wait 14 days` are certified at 1 message in 7 days. Add `or until renewed goto end` to
   one wait, and the bound is 2. If the mailing system takes readers out by itself, nothing warns of
   that. Should the certificate say what it assumes?
3. **A service send may be under no limit.** With only `limit 1 message in 7 days by email`, a daily
   `send Pay up by text as service` gets exit 0, and isn't in the report. Should it be listed?
4. **`wait … or until` makes the exponential cost easy to meet.** Take 26 `once` campaigns, all
   exclusive, and a window of 7 days. Each checks, sends, waits 7 to 14 days
   `or until renewed goto thanks`, and checks and sends once more either way. That takes under
   0.1 s. With a 14-day cool-off each way between the first two, it takes 230 s and 5.6 GB (54 s
   for 24 campaigns). Written with a `wait` and an `if`, it's under 0.1 s again. The owner accepted
   such costs before this step existed. Does that still stand?
5. **Two costs aren't in README.md.** Neither input is likely. A campaign of 90,000 steps takes
   14 s, not "about a second", if its stages are written last to first and joined by the jumps of
   `wait … or until`. And examples/desk.plan takes 0.7 s for a window of 3,650 days, but hadn't
   finished one of 36,500 after 7 minutes.
6. **Two alarms may puzzle a desk.** A limit can be broken by a path on which one campaign "finds an
   opt-out" and the next "finds no opt-out" on the same day. And a loop through
   `wait 7 days or until opened goto top` is rejected as having "no wait", with no word on why that
   wait doesn't count. Should the output explain these?
