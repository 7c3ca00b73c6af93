// Rebuilds the busiest history from the moves that the search remembers.
part of search

// Returns a history with as many messages as `most_messages` says, in the order that its runs
// begin.
pub fn Search.busiest_history(edit self, slots: [Slot]) -> List<Run> {
  var history = List<Run>(), pending: List<List<Slot>> = [slots]
  while pending.pop() is some(rest) {
    if rest.is_empty() { continue }
    (group, others) = split_off_group(@plan, rest)
    pending.push(others)

    move = @best_first_move(group) else continue
    campaign = move.slot.campaign
    for (start, path) in @profiles[campaign].trace(move.slot.ready_day, move.stretch) {
      history.push(Run { campaign, start, path })
    }

    pending.push(slots_after(@plan, @limit, group, move))
  }

  // The sort is stable, so a handover within one day stays in order.
  history.sort_by(run => run.start)
  drop_needless_endings(@plan, @limit, edit history)
  history
}

// Returns none if the group can't send anything.
fn Search.best_first_move(edit self, group: [Slot]) -> Move? {
  // Only an exact answer's move can be followed. Asking for the number makes sure that one is
  // remembered, and costs little if it is already.
  _ = @most_messages(group)
  @answers_by_group[group].first_move
}

// The quickest way out of a campaign is often to opt out. That would only distract from the path,
// unless it makes room for a later run.
fn drop_needless_endings(plan: Plan, limit: Limit, edit history: [Run]) {
  for at in 0..history.size {
    campaign = history[at].campaign
    if history[at + 1..].any(later => plan.pause(campaign, later.campaign) is not none) { continue }
    edit path = history[at].path
    while path.last() is some(edge) and limit.messages(edge) == 0 { path.pop() }
  }
}
