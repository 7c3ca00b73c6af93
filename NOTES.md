# Notes

## Open questions about the spec
None.

## Rules that must always hold
1. For each limit, the bound is exactly the most of its messages that one reader can get in its
   window, whatever other limits the plan has.
2. The path that's shown for a limit could really happen, and has exactly as many of that limit's
   messages as the bound.
3. Mutually exclusive campaigns are never counted as running together, and a cooling-off period is
   never cut short, whatever a limit counts.
4. A sending loop with no wait of a day or more is rejected, whatever it sends, and the lines that
   are named really form one. The jump of a `wait … or until` can come at once, so it isn't one.
5. A marketing send is flagged exactly when a reader can reach it with its own channel uncovered. A
   service send is never flagged. Any wait, however short and however it ends, ends every channel's
   cover. The path that's shown gets there uncovered. In a plan with no channels, every send is
   marketing.
6. A limit is certified only if its bound is within it. Exit 0 needs every limit certified.
7. A campaign's own figure for a limit is exactly the most of its messages that a reader who is in
   no other campaign can get.
8. Every send in a plan that gets a report is either one that some reader can get or is listed as
   unreachable, and never both. A plan with a listed send doesn't get exit 0.
9. A plan never passes with a marketing send that no limit counts.
10. A reader leaves a `wait … or until` one way only: by its jump, after anything from none to all
    of its days, or by the next step after all of them. Its question is never an opt-out check.
11. An unquoted message keeps every word up to a `#` that stands alone, or its line is rejected.
12. A line's first word never holds white space of any kind, so a step is never read as a label.

## Other rules
- `exclusive` means not at the same time, so a window can hold the end of one campaign and the start
  of the other. The handover can be on the same day, unless a cool-off forbids it.
- A reader may opt back in, so the count never assumes that an opt-out lasts. They may leave one
  campaign by opting out, and still get messages from the next.
- An opt-out check covers the channels that it asks about until the next wait, or until a later
  check that asks about them finds an opt-out. A plain check that finds one ends all cover.
- Each campaign says whether it repeats. A reader is never in the same campaign twice at once.
- An early exit is written as a branch or a `wait … or until`. Nothing takes a reader out in the
  middle of a plain wait.
- The bound is exact, at the costs that README.md gives. The search never stops early.
- Each unchecked send is shown with its whole path, however long.
- A number of days is at most 36,500, which is a century. A window is at least 1 day.
- If several rules give a pause between the same two campaigns, the longest holds.
- A cool-off between campaigns that aren't declared exclusive is rejected, and not assumed to make
  them so.
- A sending loop with no wait is rejected even if nobody can reach it, or if it only closes by
  `again after 0 days`. A loop that doesn't send is allowed. The wait that the error explains is the
  first in its list, which begins at a send, and may not be the first in the plan.
- An unreachable send is left out of every count and of the search for unchecked sends. One that
  only goes to a reader who has opted out can be reached. Other unreachable steps get no line.
- A line ends with LF or CR LF. Any other kind of line break between words is rejected, even in a
  comment, since editors disagree on whether it begins a new line.
- A `#` with only a no-break or other Unicode space after it doesn't stand alone, so on an unquoted
  `send` line it's rejected. An invisible character that isn't white space, such as U+200B, is an
  ordinary one.
- A `"` only begins quoted wording at the start of a message or a question, and is an ordinary
  character elsewhere. A closing quote needs no space before the `goto` or the comment after it.
- Quoted wording is blank if it has only spaces of any kind, such as no-break ones.
- Names and labels are single words, and case matters. A campaign can't be named `forever`. A
  channel can have any name, even `by`, `or` or `service`.
- The `channels` line may stand among a campaign's steps, and doesn't end that campaign.
- An unquoted question may have `by`, `or` and `until`. One that only resembles a check, such as
  `if opted-out of text or push goto end`, is an ordinary branch and covers nothing.
- Limits may overlap or repeat, and each gets its own verdict. A service send needs no limit.
- Any service send, even an unreachable one, makes the summary say "every marketing send".
- Flagged sends are listed in the plan's order, whatever their channels.
- A sending loop is reported ahead of a marketing send that no limit counts. Of several such sends,
  the first is named.
- In a printed path, day 1 is the day on which the reader enters their first campaign.
- The busiest path stops following a campaign after its last counted send, unless the reader has to
  leave it for a later run.
- Among a rejected loop's lines, the campaign's heading stands for leaving it and entering it again.
