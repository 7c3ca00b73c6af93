# at-worst

Finds the most messages that a reader could get from a set of campaigns in any window of days, and
any send that ignores an opt-out.
