# at-worst

at-worst is a command for a subscriptions desk that promises its readers a limit on messages. It
reads a plan of the desk's campaigns, and finds the most messages that one reader could get in any
window of days. It then certifies the limit, or shows a day-by-day path that breaks it. It also
flags each marketing send that lacks an opt-out check, lists each send that no reader can reach, and
rejects a sending loop with no wait.

## A first run
The plan in [examples/welcome.plan](examples/welcome.plan) has a limit and two campaigns:

```
limit 2 messages in 7 days

campaign welcome once
  check opt-out
  send Welcome
  wait 3 days
  send Get the app

campaign offer once
  check opt-out
  send Half price
```

From the top of the project, build the program and give it that plan:

    stet release -o out/at-worst
    out/at-worst examples/welcome.plan

The second command prints this report, and exits with 1:

```
Limit broken: a reader can get 3 messages in 7 days. The limit is 2.

The most from each campaign alone:
  welcome  2
  offer    1

The busiest path, counting days 1 to 7:
  day 1  welcome  line 3   begins
         welcome  line 4   finds no opt-out
         welcome  line 5   sends "Welcome"      <- 1
         welcome  line 6   waits 3 days
         offer    line 9   begins
         offer    line 10  finds no opt-out
         offer    line 11  sends "Half price"   <- 2
         offer             ends
  day 4  welcome  line 7   sends "Get the app"  <- 3
         welcome           ends

Opt-outs: 1 send can reach a reader who has opted out.

Line 7: welcome sends "Get the app" with no check since the wait on line 6.
  day 1  welcome  line 3  begins
         welcome  line 4  finds no opt-out
         welcome  line 5  sends "Welcome"
         welcome  line 6  waits 3 days
  day 4  welcome  line 7  sends "Get the app"
         welcome          ends
```

Each campaign keeps to the limit by itself, but a reader can be in both at once, and the arrows
number the three messages that they then get. A reader could also opt out during the wait and still
be sent "Get the app". The plan passes if you put `check opt-out` before that send, and add the line
`exclusive welcome offer forever` at the end.

## Running it
    out/at-worst [FILE] [--limit N] [--days N] [--path]

With no file, or with `-`, the plan is read from standard input. `--limit` and `--days` replace the
numbers in the plan's first limit, and `--path` shows every limit's busiest path even when it's
within that limit. This tries a larger plan against a limit of 20 messages in 30 days:

    out/at-worst examples/desk.plan --limit 20 --days 30 --path

If there are several limits, each gets its own verdict, figures and path, in the plan's order. The
opt-outs follow once.

A send that no reader can reach usually means a forgotten jump. It's neither counted nor flagged for
opt-outs, and the report ends with a line for each:

    Line 8: renewal sends "Thank you", but no reader can get there.

The program exits with 0 if every limit is certified, every marketing send is checked and every send
can be reached, and with 1 if not. It exits with 2 if the plan or an option is rejected, and with 3
if the output couldn't be written. Any other code means that it didn't finish.

## Writing a plan
Each line of a plan has one statement. Indentation doesn't matter, and `#` begins a comment.
[examples/desk.plan](examples/desk.plan) is a plan with branches, exclusions and cool-offs.

### Statements and steps
These statements can come in any order:

| Statement | Meaning |
|-|-|
| `limit 4 messages in 7 days` | A promise, for any 7 days in a row. A plan has one or more. |
| `campaign NAME once` | Begins a campaign that a reader enters at most once. Its steps follow. |
| `campaign NAME again after 90 days` | The same, but a reader can enter it again 90 days after leaving it. |
| `exclusive A B C` | A reader is in at most one of these at a time. One can begin on the day that another ends. |
| `exclusive A B C forever` | A reader is only ever in one of these. |
| `cool-off 14 days from A to B` | B can't begin until 14 days after A ends. The plan is rejected unless the two are `exclusive`. |
| `cool-off forever from A to B` | B can never follow A. |

If several rules give a pause between the same two campaigns, the longest holds.

A reader may enter a campaign on any day that those rules allow, and then takes its steps in order:

| Step | Meaning |
|-|-|
| `send MESSAGE` | Sends one message. |
| `wait 3 days` | Moves on 3 days later. Only a wait takes any time. If a wait varies, write its shortest length, rounded down. |
| `wait 0 days` | A wait that can be shorter than a day. The reader stays on the same day, but needs a new check after it. |
| `wait 14 days or until QUESTION goto LABEL` | Jumps as soon as the answer turns to yes, which may be at any moment of the wait. If it never does, moves on 14 days later. |
| `check opt-out` | Ends the campaign if the reader has opted out. It covers each send until the next wait. |
| `if opted-out goto LABEL`, `if not opted-out goto LABEL` | The same check, but it jumps. |
| `if QUESTION goto LABEL` | A branch on anything else, in your own words. Either answer may come at any time. |
| `goto LABEL` | A jump. |
| `LABEL:` | Names the next step. Every campaign has the label `end`. |
| `end` | Ends the campaign, as does running out of steps. |

### Waits and loops
Write a wait of a few hours as `wait 0 days`, since writing it as 1 day could hide messages, and
leaving it out could hide an unchecked send. A sending loop whose only waits are of 0 days counts as
one with no wait, and is rejected. The error lists the loop's lines, and says of the first wait
among them that it can end on the day that it begins.

A reader only leaves a campaign by its steps, and nothing takes them out of a plain wait. If they
can be taken out early, say when they renew, write that as a branch or as
`wait 14 days or until renewed goto end`, since leaving early can make room for another campaign's
messages. A reader may also leave one campaign by opting out, and then opt back in and get the next
one's messages, so the count never assumes that an opt-out lasts.

The question of a `wait … or until` is never an opt-out check, even `opted-out`, and a send needs a
new check whichever way the reader leaves the wait. The jump can come at once, so it counts as a
wait of 0 days in a sending loop. A path shows the step on the day that it begins, as
`waits 14 days, renewed? no` or `waits 0 days, renewed? yes`. It always shows the soonest jump,
since a later one never brings more messages.

### Channels and service messages
Without a `channels` line, every send is marketing and none of this applies.
[examples/channels.plan](examples/channels.plan) has one.

| Line | Meaning |
|-|-|
| `channels email text push` | Declares the channels, once and anywhere in the plan. Each is a single word, and case matters. |
| `send MESSAGE by email` | A marketing message. Every send has to end with one channel. |
| `send MESSAGE by email as service` | A service message, such as a receipt. It needs no opt-out check. |
| `limit 4 messages in 7 days` | Counts every message, service ones too. |
| `limit 4 marketing messages in 7 days` | Leaves service messages out. |
| `limit 1 message in 3 days by text or push` | Either kind of limit may end with channels, and then counts only those. |
| `check opt-out of text`, `if opted-out of text goto LABEL`, `if not opted-out of text goto LABEL` | These ask about one channel. The plain forms ask about all at once. |

A check that finds no opt-out covers the channels that it asks about until the next wait, and one
that finds an opt-out ends their cover. Other channels stay as they were. A marketing send is
flagged if a reader can get to it while its own channel is uncovered.

A plan is rejected if a line names a channel twice or one that isn't declared, or if no limit counts
one of its marketing sends, even an unreachable one.

Exclusions and cool-offs bind for every limit, and a path shows the sends that its limit doesn't
count without numbers. A service send is still listed if it's unreachable, and can't be in a loop
with no wait.

### Comments, quotes and pasted spaces
These rules keep a slip of the keyboard from hiding a step.

**Comments.** A word that begins with `#` starts a comment, unless it's in quoted wording. On a
`send` line whose message isn't quoted, that `#` has to stand alone. So `send Tip #1` is rejected,
and you write `send "Tip #1"` or `send Tip # a comment`.

**Quotes.** A message or a question is in your own words. If it has `send`, `wait` or `goto` in it,
in any mix of capitals and with no ASCII letter directly before or after, it's rejected as two steps
on one line. In a plan with channels, a message can't have `by` either. Give each step its own line,
or put the wording in straight quotes:

    send "Offer #2: don't wait"  # a comment
    send "Renew by Friday" by text
    if "asked us to send less" goto end

Wording that begins with `"` runs to the next `"` on its line. It may have any words, but can't be
blank. Only a question's `goto LABEL`, a send's `by CHANNEL` and `as service`, and a comment can
follow it. A quoted question is never an opt-out check, even `"opted-out"`.

The program can't catch a second step that's in other words, or inside the quotes.
`send A, then resend it`, `send A and pause 2 days`, `send A; end` and `send "A; send B"` are each
one message and nothing more.

**Pasted spaces.** Pasted text may have no-break, full-width or other Unicode spaces, which don't
part words. So a `#` before one doesn't stand alone. They can be in wording and comments, but a line
is rejected if it's indented with one or has one in its first word, even a label. The error names
the character, as in `U+00A0`.

An invisible character that isn't white space, such as the zero-width space U+200B, is an ordinary
character and isn't caught. If one takes the place of the space in `send Reminder:`, that line is
read as a label, and its message isn't counted.

## What's proved and what's tested
The proofs begin with the plan as it was read, and stop before the report is put into words. They're
about the readers that the plan allows, as src/histories.stet defines them, with a few definitions
from src/campaigns.stet and src/plans.stet:
- A reader only leaves a campaign by its steps, and may take the jump of a `wait … or until` on any
  of its days.
- Any question or opt-out check may go either way, each time that it's asked. So a possible path,
  which is one that the plan allows, may have a reader opt out and back in on the same day.

**These are proved,** for every plan that gets a report:
- No reader can get more of a limit's messages in any of its windows than its bound, whatever other
  limits the plan has. A reader who is in just one campaign can't get more than its figure.
- A limit is certified only if no reader can go over it, and a plan only passes if that's so of
  every limit.
- Some limit counts each marketing send, even an unreachable one. A plan that's rejected for an
  uncounted send really has one, on the line that's named.
- A possible path is laid out with each of its steps once, in order and on the right day. One
  campaign ends before an exclusive one begins, even on the same day.
- The days that the busiest path counts are those of the window, and its numbered messages are
  exactly the sends that its limit counts on those days.

**These are checked on every run,** by checks that are proved to be enough. If one failed, the
program would crash and give no report.
- `exclusive` binds both ways. The type `Plan` requires that if A excludes B then B excludes A, and
  the proofs rely on that.
- No step that a reader can reach is missed. The proofs above about bounds and certified limits rely
  on this.
- Every marketing send that can be reached with its own channel uncovered is flagged. In a plan that
  passes, every marketing send follows a check that found no opt-out of its channel, with no wait
  since, however short.
- Each busiest path is possible, and has exactly as many of its limit's messages as the bound. So a
  bound never counts exclusive campaigns as running together, or cuts a cooling-off period short.
- Some reader could get as many messages from each campaign alone as its figure says.
- The path to each flagged send is possible, and gets to a marketing send with its channel
  uncovered. So no other send is flagged, and a service send never is.
- Every send is either one that some reader can get or is listed as unreachable, and never both. A
  plan that has a listed send doesn't pass.
- No campaign in the report has a sending loop that takes no days, and a loop that's rejected really
  is one.

**These are only tested:**
- Reading the plan and the options, and the exit codes. That includes what's taken for a comment or
  a label, which campaigns a rule is about, and the pause that it gives them. So it's only tested
  that `exclusive … forever` is forever in each direction, and that the longest pause holds.
- That a `wait … or until` is read as one step with two ways out, that neither is a check, and that
  its jump can come at once.
- Putting the results into words. That includes the names, days and line numbers as they're printed,
  what a verdict says is counted, the cause that's given for an unchecked send, the order of the
  flagged and unreachable sends, that no send is flagged twice, and the list of a rejected loop's
  lines, with the wait that it explains.
- That the program finishes, how long it takes, that it doesn't run out of stack, and that none of
  the checks above fails.
- That a wait which runs longer than it says can't raise the count.

Besides examples, the tests generate plans that use every statement. A slow model (src/model.tests)
plays out every reader of up to four campaigns, with waits of up to 30 days and windows of up to 60
for a single one. It covers up to three limits and three channels, for up to three campaigns. Some
plans are also stretched over years. Each printed report or rejection is read back
(src/proofreader.tests), and its paths are followed through the model a line at a time. That's done
for plans of seven campaigns too, though not for the stretched ones. Drawn plans of newsletters and
a win-back are compared with the model for windows of up to 40 days, and timed for a year.

## Speed
Thousands of campaigns, or a campaign with 90,000 steps, usually take under a second for a week's
window. But the bound is exact, so its cost grows exponentially with the number of campaigns that
exclusions link into one group, and most of all if they all exclude each other. Deleting an
exclusion can split a group, and never lowers the bound. No search is refused for its length.

Plans of one size differ widely, so a row for drawn plans has the middle one's time and the slowest
one's. Mixed campaigns are series, reminders and newsletters. Linked ones have just enough
exclusions to make one group, and some cool-offs.

| Group | Window | Time | Most memory |
|-|-|-|-|
| A daily, a weekly and a monthly newsletter, and a win-back that excludes them | 365 days | under 0.1 s | 2 MB |
| Two to four newsletters and a win-back, with other waits and pauses (500 drawn) | 365 days | under 0.1 s, up to 6 s | 160 MB |
| 5 mixed campaigns, linked (60 drawn) | 365 days | under 0.1 s, up to 17 s | 700 MB |
| 15 of those (60 drawn) | 30 days | under 0.1 s, up to 1 s | 35 MB |
| 45 of those (9 drawn) | 7 days | 0.4 s, up to 8 s | 330 MB |
| 100 short series, of which one excludes each of the others | 7 days | 1 s | 7 MB |
| 45 mixed campaigns, all exclusive, with 14-day cool-offs between all | 7 days | under 0.1 s | 2 MB |
| 15 mixed campaigns, all exclusive (9 drawn) | 30 days | 3 s, up to 56 s | 1.2 GB |
| 6 of those (9 drawn) | 365 days | 2 s at best, and most over 2 minutes | over 5 GB |
| 30 one-day promotions, all exclusive | 7 days | 13 s | 440 MB |
| 40 of those | 7 days | 140 s | 3.7 GB |
| 24 campaigns with `wait … or until`, all exclusive, with a 14-day cool-off each way between two | 7 days | 50 s | 1.5 GB |
| 26 of those | 7 days | 230 s | 6.2 GB |
| The same, with no cool-off | 7 days | under 0.1 s | 2 MB |
| 4 exclusive campaigns that a reader can each enter daily | 36,500 days | 0.5 s | 130 MB |
| examples/desk.plan | 3,650 days | under 0.1 s | 8 MB |
| The same | 36,500 days | over 5 minutes | over 200 MB |

Each limit has a search of its own, and each channel that a campaign sends marketing by takes
another pass over that campaign. One of 90,000 steps takes 0.2 s with three limits and three
channels, 4 s with 1,000 channels, and 40 s with 1,000 limits.

Two other costs grow with the square of a size:
- Each unchecked send is shown with its whole path. A campaign of 365 unchecked daily sends prints
  5 MB, and one of 2,000 prints 150 MB.
- A campaign of 90,000 steps takes 12 s if its stages are written last to first, and joined by the
  jumps of `wait … or until`.

## Finding your way in the code
A plan goes through the modules in src/ in this order:
1. parser.stet reads it, with its lines and steps in parser/. The result's types are in plans.stet
   and campaigns.stet.
2. analysis.stet runs every check. It asks loops.stet about sending loops, opt_outs.stet about
   unchecked sends, and reach.stet about unreachable ones.
3. For each limit, stretches.stet finds each campaign's busiest stretches, and search.stet combines
   them, with its parts in search/. histories.stet checks the path that they find.
4. timelines.stet lays out each path, and report.stet puts the results into words.

The longer proofs are in src/proofs/. A module's tests are beside it. Those of the whole command are
in src/main.tests and src/command/, and the scripts in test/ try the built program on large plans.
To check a change, run `stet prove --thorough` and then `stet test --thorough --scripts`.
