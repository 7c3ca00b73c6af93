# at-worst

Finds the most messages that a reader could get from a set of campaigns in any window of days. It
certifies the limit that you've promised, or shows a day-by-day path that breaks it. It also flags
each send that lacks an opt-out check or that no reader can reach, and rejects a sending loop with
no wait.

    stet release -o out/at-worst    # builds it
    out/at-worst examples/desk.plan
    out/at-worst examples/desk.plan --limit 20 --days 30 --path

`--limit` and `--days` replace the plan's numbers, and `--path` shows the busiest path even when it's
within the limit. With no file, the plan is read from standard input. The first run above prints:

```
Limit broken: a reader can get 5 messages in 7 days. The limit is 4.

The most from each campaign alone:
  welcome   2
  renewal   3
  win-back  2

The busiest path, counting days 1 to 7:
  day 1  welcome  line 3   begins
         welcome  line 4   finds no opt-out
         welcome  line 5   sends "Welcome"        <- 1
  ...
  day 7  renewal  line 16  renewed? yes
         renewal  line 20  sends "Thank you"      <- 5
         renewal           ends

Opt-outs: 1 send can reach a reader who has opted out.

Line 20: renewal sends "Thank you" with no check since the wait on line 15.
  ...
```

A send that no reader can reach usually means a forgotten jump. It's neither counted nor flagged for
opt-outs, and the report ends with a line for each:

    Line 8: renewal sends "Thank you", but no reader can get there.

It exits with 0 if the limit is certified and every send is checked and can be reached, 1 if not, 2
if the plan or an option is rejected, and 3 if the output couldn't be written. Any other code means
that it didn't finish.

## Writing a plan
[examples/desk.plan](examples/desk.plan) is a whole plan. Each line has one statement, indentation
doesn't matter, and a word that begins with `#` starts a comment, unless it's in quoted wording.
These can come in any order:

| Statement | Meaning |
|-|-|
| `limit 4 messages in 7 days` | The promise, for any 7 days in a row. |
| `campaign NAME once` | Begins a campaign that a reader enters at most once. Its steps follow. |
| `campaign NAME again after 90 days` | The same, but a reader can enter it again 90 days after leaving it. |
| `exclusive A B C` | A reader is in at most one of these at a time. One can begin on the day that another ends. |
| `exclusive A B C forever` | A reader is only ever in one of these. |
| `cool-off 14 days from A to B` | B can't begin until 14 days after A ends. The two have to be `exclusive`. |
| `cool-off forever from A to B` | B can never follow A. |

A reader may enter a campaign on any day that those rules allow, and then takes its steps in order:

| Step | Meaning |
|-|-|
| `send MESSAGE` | Sends one message. |
| `wait 3 days` | Moves on 3 days later. No other step takes any time. If a wait varies, write its shortest length, rounded down. |
| `wait 0 days` | A wait that can be shorter than a day. The reader stays on the same day, but needs a new check after it. |
| `check opt-out` | Ends the campaign if the reader has opted out. It covers each send until the next wait. |
| `if opted-out goto LABEL`, `if not opted-out goto LABEL` | The same check, but it jumps. |
| `if QUESTION goto LABEL` | A branch on anything else, in your own words. Either answer may come at any time. |
| `goto LABEL` | A jump. |
| `LABEL:` | Names the next step. Every campaign has the label `end`. |
| `end` | Ends the campaign, as does running out of steps. |

A message or a question is in your own words. If it has `send`, `wait` or `goto` in it, in any mix of
capitals and with no ASCII letter directly before or after, it's rejected as two steps on one line.
Give each step its own line, or put the wording in quotes:

    send "Offer #2: don't wait"  # a comment
    if "asked us to send less" goto end

Wording that begins with `"` runs to the next `"` on its line. It may have any words, but can't be
blank. Only a question's `goto LABEL` and a comment can follow it. A quoted question is never an
opt-out check, even `"opted-out"`.

This can't catch a second step that's in other words, or inside the quotes. `send A, then resend it`,
`send A and pause 2 days`, `send A; end` and `send "A; send B"` are each one message and nothing
more.

Write a wait of a few hours as `wait 0 days`, since writing it as 1 day could hide messages, and
leaving it out could hide an unchecked send. A sending loop whose only waits are of 0 days counts as
one with no wait, and is rejected.

A reader only leaves a campaign by its steps. If they can be taken out early, say when they renew,
write that as a branch, since leaving early can make room for another campaign's messages.

## What's proved and what's tested
The proofs begin with the plan as it was read, and stop before the report is put into words. They
use the meaning that src/histories.stet gives a plan, which includes the small definitions that it
takes from src/campaigns.stet and src/plans.stet. None of them says that the program finishes.

**Proved,** for every plan that gets a report:
- No reader can get more messages in any window than the bound, or more from one campaign alone than
  its figure.
- The limit is certified only if no reader can go over it.
- A possible path is laid out with each of its steps once, in order and on the right day. One
  campaign ends before an exclusive one begins, even on the same day.
- The days that the busiest path counts are those of the window, and its numbered messages are
  exactly the sends on those days.

**Checked on every run,** by checks that are proved to be enough. If one failed, the program would
crash and give no report.
- The search has found every step that a reader can reach. So every send that can be reached without
  an opt-out check since the last wait, however short, is flagged. The first two proofs above rely
  on this too.
- The busiest path could really happen, and has exactly as many messages as the bound. So the bound
  never counts exclusive campaigns as running together, or cuts a cooling-off period short.
- Some reader could get as many messages from each campaign alone as its figure says.
- The path to each flagged send could really happen, and gets there with no fresh opt-out check. So
  no other send is flagged.
- Some reader can really get to each step that the search has found. So every send is either one
  that some reader can get or is listed as unreachable, and never both. A plan that has a listed
  send doesn't pass.
- No campaign in the report has a sending loop with no wait of a day or more.
- A rejected loop is a real one: its steps lead from a send back to it with no such wait.

**Only tested:**
- Reading the plan and the options, and the exit codes.
- Putting the results into words. That includes the names, days and line numbers as they're printed,
  the cause that's given for an unchecked send, the order of the unreachable sends, and the list of
  a rejected loop's lines.
- That the program finishes, and that none of the checks above fails.
- That a wait which runs longer than it says can't raise the count.

Besides examples, the tests generate plans that use every statement. A slow model (src/model.tests)
plays out every reader of up to four campaigns, with waits of up to 30 days and windows of up to 60
for a single one. Some plans are also stretched over years. Each printed report or rejection is read
back (src/proofreader.tests), and its paths are followed through the model a line at a time. That's
done for plans of seven campaigns too, though not for the stretched ones.

## Speed
Thousands of campaigns, or a campaign with 90,000 steps, take about a second for a week's window.
But the bound is exact, so its cost grows exponentially with the number of campaigns that exclusions
link into one group. Deleting an exclusion can split a group, and never lowers the bound.

| Group | Window | Time | Memory |
|-|-|-|-|
| 45 mixed campaigns, with 14-day cool-offs | 7 days | 0.1 s | under 15 MB |
| 20 campaigns, of which one excludes each of the others | 7 days | 1 s | 30 MB |
| 25 of those | 7 days | 55 s | 1 GB |
| 30 one-day promotions, all exclusive | 7 days | 8 s | 400 MB |
| 40 of those | 7 days | 90 s | 3 GB |
| 20 mixed campaigns, all exclusive | 30 days | 140 s | 1.7 GB |
| 6 of those | 365 days | 16 s | 800 MB |

Two other costs grow with the square of a size:
- Each unchecked send is shown with its whole path. A campaign of 365 unchecked daily sends prints
  5 MB, and one of 2,000 prints 150 MB.
- One daily newsletter that can be entered again takes 180 MB for a window of 3,650 days, and 1.4 GB
  for 10,000.

The search runs out of stack, and says so, if one reader can enter campaigns well over 100,000 times
in one window.
