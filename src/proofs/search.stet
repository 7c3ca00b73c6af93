// Why the search's answer is never too low.
part of search

// Whether `slots` never gives a reader more than `extra` messages beyond what `rest` gives them.
spec fn exceeds_by_at_most(plan: Plan, slots: [Slot], rest: [Slot], extra: Int) -> Bool {
  every history: [Run] {
    if is_possible(plan, history) {
      messages_from(plan, slots, history) <= messages_from(plan, rest, history) + extra
    }
  }
}

// Whether the search can try the move in place of the run, and lose nothing.
spec fn stands_for(plan: Plan, move: Move, run: Run) -> Bool {
  admits(move.slot, run)
    and run.campaign < plan.campaigns.size
    and beats(move.stretch, plan.campaigns[run.campaign], plan.window, run.start, run.path)
}

spec fn has_moves_for(plan: Plan, slot: Slot, moves: [Move]) -> Bool {
  every run: Run {
    if is_run(plan, run)
        and admits(slot, run)
        and sent_in_window(plan.window, run.start, run.path) > 0 {
      any move in moves { stands_for(plan, move, run) }
    }
  }
}

// Whether `rest` still counts each run that could come after the move.
spec fn leaves_room(plan: Plan, slots: [Slot], move: Move, rest: [Slot]) -> Bool {
  every first: Run, later: Run {
    if stands_for(plan, move, first) and may_follow(plan, first, later) {
      counted(plan, slots, later) <= counted(plan, rest, later)
    }
  }
}

// Like `is_bound`, for just the histories that begin with the move.
spec fn is_bound_after(plan: Plan, slots: [Slot], move: Move, bound: Int) -> Bool {
  every history: [Run] {
    if is_possible(plan, history) and history.size > 0 and stands_for(plan, move, history[0]) {
      messages_from(plan, slots, history) <= bound
    }
  }
}

// This holds however the slots are split. Splitting them by groups is what keeps the bound exact.
proof fn split_bound(plan: Plan, slots: [Slot], group: [Slot], others: [Slot], bound: Int) {
  require every slot in slots { group.has(slot) or others.has(slot) }
  require is_bound(plan, group, bound)
  claim exceeds_by_at_most(plan, slots, others, bound)
}

// Runs that add nothing are skipped, and some move stands for the first run that's left.
proof fn within_best_move(plan: Plan, slots: [Slot], moves: [Move], bound: Int, history: [Run]) {
  require every slot in slots { has_moves_for(plan, slot, moves) }
  require every move in moves { is_bound_after(plan, slots, move, bound) }
  require bound >= 0, is_possible(plan, history)
  claim messages_from(plan, slots, history) <= bound

  if history.size > 0 { within_best_move(plan, slots, moves, bound, history[1..]) }
}

proof fn best_move_bound(plan: Plan, slots: [Slot], moves: [Move], bound: Int) {
  require every slot in slots { has_moves_for(plan, slot, moves) }
  require every move in moves { is_bound_after(plan, slots, move, bound) }
  require bound >= 0
  claim is_bound(plan, slots, bound)

  prove every history: [Run] {
    if is_possible(plan, history) { messages_from(plan, slots, history) <= bound }
  } by {
    within_best_move(plan, slots, moves, bound, history)
  }
}

pub proof fn counts_every_run(plan: Plan, slots: [Slot], history: [Run]) {
  require is_possible(plan, history), slots.size == plan.campaigns.size
  require every at, slot in slots { slot.campaign == at and slot.ready_day == under_way }
  claim messages_from(plan, slots, history) == messages_received(plan, history)

  prove every run in history { admits(slots[run.campaign], run) }
}
