# Notes

## Open questions about the spec
None.

## Rules that must always hold
1. **Bounds.** A limit's bound is exactly the most of its messages that one reader can get in its
   window, whatever other limits the plan has. A campaign's own figure is the same for a reader who
   is in no other campaign. The search never stops early.
2. **Paths.** The path that's shown for a limit could really happen, and has exactly as many of that
   limit's messages as the bound.
3. **Exclusions.** Mutually exclusive campaigns are never counted as running together, and nor are
   two runs of one campaign. A cooling-off period is never cut short, whatever a limit counts.
4. **Loops.** A sending loop with no wait of a day or more is rejected, whatever it sends, even if
   nobody can reach it or it only closes by `again after 0 days`. The jump of a `wait … or until`
   can come at once, so it isn't such a wait. The lines that are named really form the loop. They
   begin at a send, and the campaign's heading stands for leaving it and entering it again. A loop
   that doesn't send is allowed.
5. **Cover.** A check that finds no opt-out covers the channels that it asks about. One that finds
   an opt-out ends their cover, and any wait, however short and however it ends, ends every
   channel's. A marketing send is flagged exactly when a reader can reach it with its own channel
   uncovered, and the path that's shown gets there uncovered. A service send is never flagged.
6. **Reach.** Every send in a plan that gets a report is either one that some reader can get or is
   listed as unreachable, and never both.
7. **Passing.** A limit is certified only if its bound is within it. A plan gets exit 0 only if
   every limit is certified, no send is flagged or listed as unreachable, and some limit counts each
   marketing send.
8. **Waits with a question.** A reader leaves a `wait … or until` one way only: by its jump, after
   anything from none to all of its days, or by the next step after all of them. Its question is
   never an opt-out check.
9. **Messages.** An unquoted message keeps every word up to a `#` that stands alone, or its line is
   rejected.
10. **First words.** A line's first word never holds white space of any kind, so no space can make a
    step into a label.

## Other rules
Reading a plan:
- A number of days is at most 36,500, which is a century. A window is at least 1 day.
- A line ends with LF or CR LF. Any other kind of line break between words is rejected, even in a
  comment, since editors disagree on whether it begins a new line.
- A `"` is an ordinary character anywhere but around a message or a question that begins with one. A
  closing quote needs no space before the `goto` or the comment after it.
- Quoted wording is blank if it has only spaces of any kind, such as no-break ones.
- Campaigns' names and labels are single words, and case matters. A campaign can't be named
  `forever`. A channel can have any name, even `by`, `or` or `service`.
- A `channels` line among a campaign's steps doesn't end that campaign.
- An unquoted question may have `by`, `or` and `until`. One that only resembles a check, such as
  `if opted-out of text or push goto end`, is an ordinary branch and covers nothing.

Judging it:
- Limits may overlap or repeat. A service send needs no limit.
- A sending loop is reported ahead of a marketing send that no limit counts. Of several such sends,
  the first is named.
- A send that only goes to a reader who has opted out can be reached. An unreachable step that isn't
  a send gets no line.

The report:
- Any service send, even an unreachable one, makes the summary say "every marketing send".
- Flagged sends are listed in the plan's order, whatever their channels.
- In a printed path, day 1 is the day on which the reader enters their first campaign.
- The busiest path stops following a campaign after its last counted send, unless the reader has to
  leave it for a later run.
