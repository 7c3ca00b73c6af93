# Reviews
The owner has answered every point below. README.md and NOTES.md say what holds today.

## 2027-01-08, at 14b8de4
**One bug, of speed.** No wrong answer was found.

### Bug: three or four small campaigns take minutes for a year's limit
A daily and a weekly newsletter, which a reader can rejoin at once, and a win-back that excludes
both:

    limit 450 messages in 365 days
    campaign daily again after 0 days
    top:
      check opt-out
      send Today's news
      wait 1 day
      goto top
    campaign weekly again after 0 days
    top:
      check opt-out
      send This week
      wait 7 days
      goto top
    campaign win-back again after 90 days
      check opt-out
      send We miss you
      wait 2 days
      check opt-out
      send Half price
    exclusive daily win-back
    exclusive weekly win-back

**The right answer** is 419 messages and exit 0, within seconds. A plain Python model that plays out
every state of a reader, day by day, gets that in 2 s. The owner accepted "the costs that README.md
gives", and its row for a year's window is 16 s for six campaigns. It blames large groups, and this
one has three.

**The program** gives that answer after 105 s, in a release build. A fourth campaign, which is like
`weekly` but with `wait 30 days` and is also exclusive with `win-back`, makes it far worse:

| `--days` | Three campaigns | Four |
|-|-|-|
| 90 | 0.1 s | 7 s |
| 180 | 4 s | stopped after 200 s |
| 365 | 105 s and 280 MB | stopped after 17 minutes, at 4.8 GB. The model gets 432. |

It's as slow with `again after 1 day` for the newsletters, but takes 0.5 s with 7 days. Other plans
meet it too. In random plans of ordinary series, reminders and newsletters, linked by as few
exclusions as possible, a year's window took over 10 s for 34 of 73 with four campaigns, and for 55
of 76 with five.

### What was tried
The review below tried speed on very large plans, so this one tried small and ordinary ones.
- 900 such plans, of 2 to 15 linked campaigns, for windows of 7 to 365 days. A week's window never
  took more than a second.
- 6,600 random plans of four or five campaigns, against that model. Every bound agreed exactly.
- 10,000 random plans without `wait … or until`, against a build from before that step. Every
  report, error and exit code was the same, as the ticket asks.
- 14,500 random plans, of up to 12 campaigns or 90 days, with their rules and campaigns shuffled
  and with tabs, comments and CR LF added. No verdict changed, and nothing crashed.
- The earlier tickets, read against the code, and about 55 odd lines, options and streams: pasted
  spaces and quotes, closed, slow and non-blocking pipes, a limit on file size, and signals.

### For the owner to decide
1. **A send can be read as a label.** Only ASCII spaces part words, and any one word that ends with
   `:` is a label. So `send Reminder:` with a no-break or full-width space after `send` is neither
   counted nor flagged, and the plan can get exit 0. It takes both the odd space and the colon, so
   it's unlikely. Should a label with such a space in it be rejected?
2. **Pasted text gets puzzling errors.** `send “Don't wait”`, in curly quotes, is told to put the
   wording in quotes. A step that's indented with no-break spaces is told that `send` or another
   step was expected. Both are safely rejected. Should the error name the character?
3. **A month's limit is slow for about a dozen linked campaigns.** For 30 days, 16 of 54 of the
   ordinary plans with 11 to 15 campaigns took over 10 s, and none with 10 or fewer took over 1 s.
   That's the growth that README.md warns of, but its only row for 30 days has 20 campaigns.

## 2027-01-07, at b72232e
**No bug found.**

### What was tried
- About 110,000 random plans, against a new model that plays out every state of a reader. They had
  channels, several limits, exclusions, cool-offs, waits of 0 days and `wait … or until`. Every
  rejection, campaign's figure, flagged or unreachable send and exit code agreed, and each busiest
  path held when followed line by line. The bounds agreed in all 58,000 reports on up to three
  campaigns. For four to eight, it was only checked that the path reaches the bound.
- About 60 odd lines, files and options: malformed and quoted `wait … or until`, keywords as names,
  `#` and quotes in wording, control characters, a byte order mark, UTF-16, the same plan twice,
  the edges of each number, a link, a full disk, and the report piped back in.
- About 40 plans for speed, with up to 20,000 campaigns, 120,000 steps or 36,500 days in a window.

### For the owner to decide
README.md or NOTES.md gives the rule behind each of these, but each could hurt a desk.

1. **A second step on a line can still pass unseen.** Under a limit of 1 and after a check,
   `send Tip #1; send Tip #2` gets exit 0, since `#1` begins a comment. A send after
   `send Tip #1, then wait 2 days` isn't flagged. `send Reminder, go to top`,
   `send A, then resend it`, `send A and pause 2 days` and `send "A; send B"` each pass as one
   message too. Should `go to`, or a `#` with no space after it, need quotes?
2. **An early exit that isn't written hides messages.** Two exclusive campaigns that each check,
   send and `wait 14 days` are certified at 1 message in 7 days. Add `or until renewed goto end` to
   one wait, and the bound is 2. If the mailing system takes readers out by itself, nothing warns of
   that. Should the certificate say what it assumes?
3. **A service send may be under no limit.** With only `limit 1 message in 7 days by email`, a daily
   `send Pay up by text as service` gets exit 0, and isn't in the report. Should it be listed?
4. **`wait … or until` makes the exponential cost easy to meet.** Take 26 `once` campaigns, all
   exclusive, and a window of 7 days. Each checks, sends, waits 7 to 14 days
   `or until renewed goto thanks`, and checks and sends once more either way. That takes under
   0.1 s. With a 14-day cool-off each way between the first two, it takes 230 s and 5.6 GB (54 s
   for 24 campaigns). Written with a `wait` and an `if`, it's under 0.1 s again. The owner accepted
   such costs before this step existed. Does that still stand?
5. **Two costs aren't in README.md.** Neither input is likely. A campaign of 90,000 steps takes
   14 s, not "about a second", if its stages are written last to first and joined by the jumps of
   `wait … or until`. And examples/desk.plan takes 0.7 s for a window of 3,650 days, but hadn't
   finished one of 36,500 after 7 minutes.
6. **Two alarms may puzzle a desk.** A limit can be broken by a path on which one campaign "finds an
   opt-out" and the next "finds no opt-out" on the same day. And a loop through
   `wait 7 days or until opened goto top` is rejected as having "no wait", with no word on why that
   wait doesn't count. Should the output explain these?
