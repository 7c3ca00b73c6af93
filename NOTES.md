# Notes

## Open questions about the spec
In the first five, the program takes the reading that gives the higher count, so that a certificate
is safe under either one.

- **Does "mutually exclusive" mean "not at the same time", or "never the same reader"?**
  `exclusive a b` means the first, so a week can hold the end of one and the start of the other.
  `exclusive a b forever` means the second.
- **Can a reader leave one campaign and enter an exclusive one on the same day?** Yes, unless a
  cooling-off period of a day or more forbids it.
- **Is an opt-out permanent, and does it cover every campaign?** The count assumes neither. A reader
  may leave one campaign by opting out, and still get messages from the next.
- **How long does an opt-out check last?** Until the next wait, since a reader can opt out during it.
- **Can a reader go through a campaign twice?** Each campaign has to say. A reader is never in the
  same campaign twice at once.

In these three, a plan that doesn't say what its author meant can still be certified:

- **Should messages and questions be in quotes?** They aren't, so `send A; send B` counts as one
  message, and `if unpaid send Reminder and goto end` as none. Only a stray `goto` is rejected,
  since `send` and `wait` are ordinary English. Quotes would catch them all, but change every
  plan.
- **Should a send that nobody can reach get a warning?** It gets none, so a forgotten jump takes its
  messages out of the count unnoticed.
- **Do campaigns wait for hours, or take readers out in the middle of a wait?** A plan can say
  neither directly, and README.md tells its author what to write. If they don't, an opt-out during a
  short wait isn't flagged, and the messages that an early exit makes room for aren't counted.

And these two are about large plans. README.md has the figures.

- **Does the bound have to be exact?** It is, so a group of 20 to 40 linked campaigns can take
  minutes and gigabytes, with no sign of progress. The spec would allow stopping early with a safe
  bound and the busiest path so far, but that could refuse to certify a plan that keeps its limit.
- **Does each unchecked send need its whole path?** It gets it, so a long campaign with no checks
  prints megabytes. The path could begin at the wait or the check that's to blame.

## Rules that must always hold
1. No reader can get more messages in any window than the bound says.
2. The path that's shown could really happen, and has exactly as many messages as the bound.
3. Mutually exclusive campaigns are never counted as running together, and a cooling-off period is
   never cut short.
4. A sending loop with no wait is rejected, and the lines that are named really form one.
5. Every send that a reader can reach without a fresh opt-out check is flagged, and no other is.
   The path that's shown for it gets there unchecked.
6. The limit is certified only if the bound is within it.
7. A campaign's own figure is exactly the most that a reader who is in no other campaign can get.

## Other rules
- A number of days is at most 36,500, which is a century. A wait or a window is at least 1 day.
- If several rules give a pause between the same two campaigns, the longest holds.
- A cool-off between campaigns that aren't declared exclusive is rejected, and not assumed to make
  them so.
- A sending loop with no wait is rejected even if nobody can reach it, or if it only closes by
  `again after 0 days`. A loop that doesn't send is allowed.
- A send that nobody can reach is neither counted nor flagged. No other send is exempt from either.
- A line ends with LF or CR LF. Any other kind of line break between words is rejected, even in a
  comment, since editors disagree on whether it begins a new line.
- Names and labels are single words, and case matters. A campaign can't be named `forever`.
- In a printed path, day 1 is the day on which the reader enters their first campaign.
- The busiest path stops following a campaign after its last counted send, unless the reader has to
  leave it for a later run.
- Among a rejected loop's lines, the campaign's heading stands for leaving it and entering it again.
