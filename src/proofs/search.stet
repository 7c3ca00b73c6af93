// Why the search's answer is never too low.
part of search

// Whether `slots` never gives a reader more than `extra` messages beyond what `rest` gives them.
spec fn exceeds_by_at_most(
  plan: Plan,
  limit: Limit,
  slots: [Slot],
  rest: [Slot],
  extra: Int,
) -> Bool {
  every history: [Run] {
    if is_possible(plan, history) {
      messages_from(limit, slots, history) <= messages_from(limit, rest, history) + extra
    }
  }
}

// Whether the search can try the move in place of the run, and lose nothing.
spec fn stands_for(plan: Plan, limit: Limit, move: Move, run: Run) -> Bool {
  admits(move.slot, run)
    and run.campaign < plan.campaigns.size
    and beats(move.stretch, plan.campaigns[run.campaign], limit, run.start, run.path)
}

spec fn has_moves_for(plan: Plan, limit: Limit, slot: Slot, moves: [Move]) -> Bool {
  every run: Run {
    if is_run(plan, run) and admits(slot, run) and sent_in_window(limit, run.start, run.path) > 0 {
      any move in moves { stands_for(plan, limit, move, run) }
    }
  }
}

// Whether `rest` still counts each run that could come after the move.
spec fn leaves_room(plan: Plan, limit: Limit, slots: [Slot], move: Move, rest: [Slot]) -> Bool {
  every first: Run, later: Run {
    if stands_for(plan, limit, move, first) and may_follow(plan, first, later) {
      counted(limit, slots, later) <= counted(limit, rest, later)
    }
  }
}

// Like `is_bound`, for just the histories that begin with the move.
spec fn is_bound_after(plan: Plan, limit: Limit, slots: [Slot], move: Move, bound: Int) -> Bool {
  every history: [Run] {
    if is_possible(plan, history)
        and history.size > 0
        and stands_for(plan, limit, move, history[0]) {
      messages_from(limit, slots, history) <= bound
    }
  }
}

// This holds however the slots are split. Splitting them by groups is what keeps the bound exact.
proof fn split_bound(
  plan: Plan,
  limit: Limit,
  slots: [Slot],
  group: [Slot],
  others: [Slot],
  bound: Int,
) {
  require every slot in slots { group.has(slot) or others.has(slot) }
  require is_bound(plan, limit, group, bound)
  claim exceeds_by_at_most(plan, limit, slots, others, bound)
}

// Runs that add nothing are skipped, and some move stands for the first run that's left.
proof fn within_best_move(
  plan: Plan,
  limit: Limit,
  slots: [Slot],
  moves: [Move],
  bound: Int,
  history: [Run],
) {
  require every slot in slots { has_moves_for(plan, limit, slot, moves) }
  require every move in moves { is_bound_after(plan, limit, slots, move, bound) }
  require bound >= 0, is_possible(plan, history)
  claim messages_from(limit, slots, history) <= bound

  if history.size > 0 {
    within_best_move(plan, limit, slots, moves, bound, history[1..])
  }
}

proof fn best_move_bound(plan: Plan, limit: Limit, slots: [Slot], moves: [Move], bound: Int) {
  require every slot in slots { has_moves_for(plan, limit, slot, moves) }
  require every move in moves { is_bound_after(plan, limit, slots, move, bound) }
  require bound >= 0
  claim is_bound(plan, limit, slots, bound)

  prove every history: [Run] {
    if is_possible(plan, history) { messages_from(limit, slots, history) <= bound }
  } by {
    within_best_move(plan, limit, slots, moves, bound, history)
  }
}

pub proof fn counts_every_run(plan: Plan, limit: Limit, slots: [Slot], history: [Run]) {
  require is_possible(plan, history), slots.size == plan.campaigns.size
  require every at, slot in slots { slot.campaign == at and slot.ready_day == under_way }
  claim messages_from(limit, slots, history) == messages_received(limit, history)

  prove every run in history { admits(slots[run.campaign], run) }
}
