// Why the search's answer is never too low.
//
// An answer for some slots is a bound for each history that fits them. Such a history either splits
// into one for each part of the slots, or begins with a spell that some move stands for, and then
// the rest of it fits the slots after that move.
part of search

// Whether no history that fits the slots has more than `bound` messages.
spec fn bounds_all_fitting(plan: Plan, limit: Limit, slots: [Slot], bound: Int) -> Bool {
  every history: [Run] {
    if fits(plan, limit, slots, history) { messages_received(limit, history) <= bound }
  }
}

// Whether the history is possible, and each of its runs sends in the window and is let in by a
// slot.
spec fn fits(plan: Plan, limit: Limit, slots: [Slot], history: [Run]) -> Bool {
  claim if result {
    every run in history {
      is_run(plan, run)
        and sent_in_window(limit, run.start, run.path) > 0
        and any slot in slots { admits(slot, run) }
    }
  }

  last = history.last() else return true
  before = history[..history.size - 1]
  fits(plan, limit, slots, before)
    and is_run(plan, last)
    and sent_in_window(limit, last.start, last.path) > 0
    and (every run in before { may_follow(plan, run, last) })
    and any slot in slots { lets_in(plan, slot, before, last) }
}

spec fn admits(slot: Slot, run: Run) -> Bool {
  slot.campaign == run.campaign and (slot.ready_day == under_way or run.start >= slot.ready_day)
}

spec fn lets_in(plan: Plan, slot: Slot, before: [Run], run: Run) -> Bool {
  admits(slot, run) and (not slot.is_held or has_rival(plan, before, slot.campaign))
}

// Whether the campaign would have to wait for one of the runs.
spec fn has_rival(plan: Plan, runs: [Run], campaign: Size) -> Bool {
  any run in runs { plan.pause(run.campaign, campaign) is not none }
}

// Opening slots: a possible history fits them, once the runs that add nothing are left out.

spec fn sending_runs(limit: Limit, history: [Run]) -> [Run] {
  claim result.size <= history.size and every run in result { history.has(run) }
  claim messages_received(limit, result) == messages_received(limit, history)

  last = history.last() else return []
  before = sending_runs(limit, history[..history.size - 1])
  if sent_in_window(limit, last.start, last.path) > 0 { before + [last] } else { before }
}

proof fn fits_opening(plan: Plan, limit: Limit, slots: [Slot], history: [Run]) {
  require is_possible(plan, history), keeps_to(slots, history)
  claim fits(plan, limit, slots, sending_runs(limit, history))

  if history.last() is some(last) {
    before = history[..history.size - 1]
    fits_opening(plan, limit, slots, before)
    prove lets_in(plan, opening_slot(last.campaign), sending_runs(limit, before), last)
  }
}

proof fn opening_bound(plan: Plan, limit: Limit, slots: [Slot], bound: Int) {
  require bounds_all_fitting(plan, limit, slots, bound)
  claim bounds_all_possible(plan, limit, slots, bound)

  prove every history: [Run] {
    if is_possible(plan, history) and keeps_to(slots, history) {
      messages_received(limit, history) <= bound
    }
  } by {
    fits_opening(plan, limit, slots, history)
  }
}

// Splitting: the bounds for two parts add up to one for the whole. This holds however the slots are
// split. Splitting them by groups is what keeps the bound exact.

// Whether `slots` never gives a reader more than `extra` messages beyond a bound for `rest`.
spec fn exceeds_by_at_most(
  plan: Plan,
  limit: Limit,
  slots: [Slot],
  rest: [Slot],
  extra: Int,
) -> Bool {
  every bound: Int {
    if bounds_all_fitting(plan, limit, rest, bound) {
      bounds_all_fitting(plan, limit, slots, extra + bound)
    }
  }
}

// Whether `apart` has each of the slots, and doesn't hold one that `others` could release.
spec fn is_apart(plan: Plan, slots: [Slot], others: [Slot], apart: [Slot]) -> Bool {
  every slot in slots {
    apart.has(Slot { ..slot, is_held: false })
      or (apart.has(slot)
        and every other in others { plan.pause(other.campaign, slot.campaign) is none })
  }
}

// Whether each slot that `member` excludes is marked as linked.
spec fn has_links_of(plan: Plan, slots: [Slot], is_linked: [Bool], member: Slot) -> Bool {
  every at, slot in slots {
    plan.pause(member.campaign, slot.campaign) is none or (at < is_linked.size and is_linked[at])
  }
}

spec fn is_admitted(slots: [Slot], run: Run) -> Bool {
  any slot in slots { admits(slot, run) }
}

// Returns the runs that the slots admit, or else those that they don't.
spec fn part_of(history: [Run], slots: [Slot], admitted: Bool) -> [Run] {
  claim result.size <= history.size and every run in result { history.has(run) }
  claim every run in history { result.has(run) or is_admitted(slots, run) != admitted }

  last = history.last() else return []
  before = part_of(history[..history.size - 1], slots, admitted)
  if is_admitted(slots, last) == admitted { before + [last] } else { before }
}

proof fn fits_parts(
  plan: Plan,
  limit: Limit,
  slots: [Slot],
  first: [Slot],
  second: [Slot],
  first_apart: [Slot],
  second_apart: [Slot],
  history: [Run],
) {
  require every slot in slots { first.has(slot) or second.has(slot) }
  require is_apart(plan, first, second, first_apart), is_apart(plan, second, first, second_apart)
  require fits(plan, limit, slots, history)
  claim fits(plan, limit, first_apart, part_of(history, first, true))
  claim fits(plan, limit, second_apart, part_of(history, first, false))
  claim messages_received(limit, history)
    == messages_received(limit, part_of(history, first, true))
      + messages_received(limit, part_of(history, first, false))

  if history.last() is some(last) {
    before = history[..history.size - 1]
    fits_parts(plan, limit, slots, first, second, first_apart, second_apart, before)
    if is_admitted(first, last) {
      prove any slot in first_apart { lets_in(plan, slot, part_of(before, first, true), last) }
    } else {
      prove any slot in second_apart { lets_in(plan, slot, part_of(before, first, false), last) }
    }
  }
}

proof fn split_bound(
  plan: Plan,
  limit: Limit,
  slots: [Slot],
  first: [Slot],
  second: [Slot],
  first_apart: [Slot],
  second_apart: [Slot],
  first_bound: Int,
  second_bound: Int,
) {
  require every slot in slots { first.has(slot) or second.has(slot) }
  require is_apart(plan, first, second, first_apart), is_apart(plan, second, first, second_apart)
  require bounds_all_fitting(plan, limit, first_apart, first_bound)
  require bounds_all_fitting(plan, limit, second_apart, second_bound)
  claim bounds_all_fitting(plan, limit, slots, first_bound + second_bound)

  prove every history: [Run] {
    if fits(plan, limit, slots, history) {
      messages_received(limit, history) <= first_bound + second_bound
    }
  } by {
    fits_parts(plan, limit, slots, first, second, first_apart, second_apart, history)
  }
}

spec fn released(slots: [Slot]) -> [Slot] { slots.map(slot => Slot { ..slot, is_held: false }) }

proof fn add_alone(plan: Plan, limit: Limit, slots: [Slot], total: Int, alone: Int) {
  require slots.size > 0, bounds_all_fitting(plan, limit, released(slots[..slots.size - 1]), total)
  require bounds_all_fitting(plan, limit, [Slot { ..slots[slots.size - 1], is_held: false }], alone)
  claim bounds_all_fitting(plan, limit, released(slots), total + alone)

  before = released(slots[..slots.size - 1])
  last = Slot { ..slots[slots.size - 1], is_held: false }
  split_bound(plan, limit, released(slots), before, [last], before, [last], total, alone)
}

proof fn released_bound(plan: Plan, limit: Limit, slots: [Slot], bound: Int) {
  require bounds_all_fitting(plan, limit, released(slots), bound)
  claim bounds_all_fitting(plan, limit, slots, bound)

  split_bound(plan, limit, slots, slots, [], released(slots), [], bound, 0)
}

// Turns: some slot has a run that waits for no other, and the search tries the first such slot.

spec fn opens(plan: Plan, slot: Slot, history: [Run]) -> Bool {
  last = history.last() else return false
  before = history[..history.size - 1]
  opens(plan, slot, before)
    or (not slot.is_held and admits(slot, last) and not has_rival(plan, before, slot.campaign))
}

spec fn goes_before(slot: Slot, other: Slot) -> Bool {
  slot.ready_day < other.ready_day
    or (slot.ready_day == other.ready_day and slot.campaign < other.campaign)
}

spec fn none_opens_before(plan: Plan, slots: [Slot], slot: Slot, history: [Run]) -> Bool {
  every other in slots {
    not goes_before(other, slot) or not opens(plan, other, history)
  }
}

spec fn opens_first(plan: Plan, slots: [Slot], slot: Slot, history: [Run]) -> Bool {
  not slot.is_held and opens(plan, slot, history) and none_opens_before(plan, slots, slot, history)
}

proof fn some_slot_opens(plan: Plan, limit: Limit, slots: [Slot], history: [Run]) {
  require fits(plan, limit, slots, history), history.size > 0
  claim any slot in slots { not slot.is_held and opens(plan, slot, history) }

  if history.size > 1 {
    some_slot_opens(plan, limit, slots, history[..history.size - 1])
  }
}

proof fn some_slot_opens_first(plan: Plan, slots: [Slot], history: [Run]) {
  claim (every slot in slots { not opens(plan, slot, history) })
    or any slot in slots { opens_first(plan, slots, slot, history) }

  if slots.last() is some(last) {
    some_slot_opens_first(plan, slots[..slots.size - 1], history)
  }
}

// No run begins before the ready day of the slot that opens first.
proof fn time_moves_on(plan: Plan, limit: Limit, slots: [Slot], slot: Slot, history: [Run]) {
  require fits(plan, limit, slots, history), none_opens_before(plan, slots, slot, history)
  claim every run in history { slot.ready_day == under_way or run.start >= slot.ready_day }

  if history.size > 0 {
    time_moves_on(plan, limit, slots, slot, history[..history.size - 1])
  }
}

// Spells: a move stands for the runs of its campaign that come before any exclusive one.

spec fn is_in_spell(plan: Plan, campaign: Size, rejoins: Bool, before: [Run]) -> Bool {
  every run in before {
    plan.pause(run.campaign, campaign) is none or (rejoins and run.campaign == campaign)
  }
}

spec fn spell_of(plan: Plan, campaign: Size, rejoins: Bool, history: [Run]) -> [Run] {
  claim result.size <= history.size
    and every run in result { history.has(run) and run.campaign == campaign }

  last = history.last() else return []
  before = history[..history.size - 1]
  spell = spell_of(plan, campaign, rejoins, before)
  if last.campaign == campaign and is_in_spell(plan, campaign, rejoins, before) {
    spell + [last]
  } else {
    spell
  }
}

spec fn without_spell(plan: Plan, campaign: Size, rejoins: Bool, history: [Run]) -> [Run] {
  claim result.size <= history.size and every run in result { history.has(run) }
  claim every run in history { run.campaign == campaign or result.has(run) }
  claim if is_in_spell(plan, campaign, rejoins, history) { not has_rival(plan, result, campaign) }

  last = history.last() else return []
  before = history[..history.size - 1]
  rest = without_spell(plan, campaign, rejoins, before)
  if last.campaign == campaign and is_in_spell(plan, campaign, rejoins, before) {
    rest
  } else {
    rest + [last]
  }
}

proof fn spell_adds_up(plan: Plan, limit: Limit, campaign: Size, rejoins: Bool, history: [Run]) {
  claim messages_received(limit, history)
    == messages_received(limit, spell_of(plan, campaign, rejoins, history))
      + messages_received(limit, without_spell(plan, campaign, rejoins, history))

  if history.size > 0 {
    spell_adds_up(plan, limit, campaign, rejoins, history[..history.size - 1])
  }
}

proof fn opens_with_spell(
  plan: Plan,
  limit: Limit,
  slots: [Slot],
  slot: Slot,
  rejoins: Bool,
  history: [Run],
) {
  require fits(plan, limit, slots, history), slot.campaign < plan.campaigns.size

  spec spell = spell_of(plan, slot.campaign, rejoins, history)
  claim spell.size == 0 or is_spell(plan.campaigns[slot.campaign], limit, rejoins, spell)
  claim if opens(plan, slot, history) { spell.size > 0 and admits(slot, spell[0]) }

  if history.last() is some(last) {
    before = history[..history.size - 1]
    opens_with_spell(plan, limit, slots, slot, rejoins, before)
  }
}

// Each other run that has to wait for the spell comes after the whole of it.
proof fn rivals_follow_spell(
  plan: Plan,
  limit: Limit,
  slots: [Slot],
  campaign: Size,
  rejoins: Bool,
  history: [Run],
) {
  require fits(plan, limit, slots, history)
  claim if spell_of(plan, campaign, rejoins, history).last() is some(end) {
    every run in without_spell(plan, campaign, rejoins, history) {
      plan.pause(campaign, run.campaign) is none or may_follow(plan, end, run)
    }
  }

  if history.size > 0 {
    rivals_follow_spell(plan, limit, slots, campaign, rejoins, history[..history.size - 1])
  }
}

// Moves: the rest of a history fits the slots after the move that stands for its spell.

// Whether the search can try the move in place of the history's first spell, and lose nothing.
spec fn stands_for(plan: Plan, limit: Limit, slots: [Slot], move: Move, history: [Run]) -> Bool {
  campaign = move.slot.campaign
  spell = spell_of(plan, campaign, move.stretch.rejoins, history)
  fits(plan, limit, slots, history)
    and opens_first(plan, slots, move.slot, history)
    and campaign < plan.campaigns.size
    and beats(move.stretch, plan.campaigns[campaign], limit, spell)
}

spec fn leaves_room(plan: Plan, limit: Limit, slots: [Slot], move: Move, rest: [Slot]) -> Bool {
  every history: [Run] {
    if stands_for(plan, limit, slots, move, history) {
      fits(
        plan,
        limit,
        rest,
        without_spell(plan, move.slot.campaign, move.stretch.rejoins, history),
      )
    }
  }
}

spec fn can_come_after(plan: Plan, move: Move, run: Run) -> Bool {
  (move.slot.ready_day == under_way or run.start >= move.slot.ready_day)
    and match plan.pause(move.slot.campaign, run.campaign) {
      none => true
      some(:forever) => false
      some(:days(days)) => move.stretch.last_day + days <= run.start
    }
}

spec fn may_be_held(plan: Plan, move: Move, slot: Slot) -> Bool {
  if plan.pause(move.slot.campaign, slot.campaign) is none {
    slot.is_held or goes_before(slot, move.slot)
  } else {
    move.stretch.rejoins and slot.campaign == move.slot.campaign
  }
}

// Whether `rest` has each of the slots, as far as the move allows.
spec fn is_carried(plan: Plan, limit: Limit, slots: [Slot], move: Move, rest: [Slot]) -> Bool {
  every slot in slots {
    every run: Run {
      if admits(slot, run) and can_come_after(plan, move, run) and run.start < limit.window {
        any next in rest {
          admits(next, run) and (not next.is_held or may_be_held(plan, move, slot))
        }
      }
    }
  }
}

proof fn fits_carried(
  plan: Plan,
  limit: Limit,
  slots: [Slot],
  move: Move,
  rest: [Slot],
  history: [Run],
) {
  require fits(plan, limit, slots, history), is_carried(plan, limit, slots, move, rest)
  require none_opens_before(plan, slots, move.slot, history)
  require every run in without_spell(plan, move.slot.campaign, move.stretch.rejoins, history) {
    can_come_after(plan, move, run)
  }

  claim fits(
    plan,
    limit,
    rest,
    without_spell(plan, move.slot.campaign, move.stretch.rejoins, history),
  )

  if history.last() is some(last) {
    before = history[..history.size - 1]
    campaign = move.slot.campaign
    fits_carried(plan, limit, slots, move, rest, before)
    if last.campaign != campaign or not is_in_spell(plan, campaign, move.stretch.rejoins, before) {
      kept = without_spell(plan, campaign, move.stretch.rejoins, before)
      prove can_come_after(plan, move, last) and last.start < limit.window
      prove every slot in slots {
        if lets_in(plan, slot, before, last) and may_be_held(plan, move, slot) {
          has_rival(plan, kept, last.campaign)
        }
      }

      prove any next in rest { lets_in(plan, next, kept, last) }
    }
  }
}

proof fn carried_leaves_room(plan: Plan, limit: Limit, slots: [Slot], move: Move, rest: [Slot]) {
  require is_carried(plan, limit, slots, move, rest)
  claim leaves_room(plan, limit, slots, move, rest)

  prove every history: [Run] {
    if stands_for(plan, limit, slots, move, history) {
      fits(
        plan,
        limit,
        rest,
        without_spell(plan, move.slot.campaign, move.stretch.rejoins, history),
      )
    }
  } by {
    time_moves_on(plan, limit, slots, move.slot, history)
    rivals_follow_spell(plan, limit, slots, move.slot.campaign, move.stretch.rejoins, history)
    fits_carried(plan, limit, slots, move, rest, history)
  }
}

// Whether the slot isn't held, or another could release it by the day.
spec fn can_be_released(plan: Plan, slots: [Slot], slot: Slot, day: Int) -> Bool {
  not slot.is_held or any other in slots {
    other != slot
      and plan.pause(other.campaign, slot.campaign) is some(:days(days))
      and max(other.ready_day, 0) + days <= day
  }
}

// The first run that a held slot has to wait for can't be its own.
proof fn released_by_another(
  plan: Plan,
  limit: Limit,
  slots: [Slot],
  slot: Slot,
  history: [Run],
  later: Run,
) {
  require fits(plan, limit, slots, history), has_rival(plan, history, slot.campaign)
  require later.campaign == slot.campaign, every run in history { may_follow(plan, run, later) }
  claim can_be_released(plan, slots, slot, later.start)

  before = history[..history.size - 1]
  if has_rival(plan, before, slot.campaign) {
    released_by_another(plan, limit, slots, slot, before, later)
  }
}

proof fn fits_delayed(plan: Plan, limit: Limit, slots: [Slot], later: [Slot], history: [Run]) {
  require fits(plan, limit, slots, history)
  require every slot in slots {
    every run: Run {
      if admits(slot, run)
          and can_be_released(plan, slots, slot, run.start)
          and run.start < limit.window {
        any next in later { admits(next, run) and next.is_held == slot.is_held }
      }
    }
  }

  claim fits(plan, limit, later, history)

  if history.last() is some(last) {
    before = history[..history.size - 1]
    fits_delayed(plan, limit, slots, later, before)

    // The prover can do without this step, but it's the reason that a delay loses no run.
    prove every slot in slots {
      if slot.is_held and lets_in(plan, slot, before, last) {
        can_be_released(plan, slots, slot, last.start)
      }
    } by {
      released_by_another(plan, limit, slots, slot, before, last)
    }
  }
}

// Like `bounds_all_fitting`, for just the histories that begin with the move.
spec fn bounds_when_move_first(
  plan: Plan,
  limit: Limit,
  slots: [Slot],
  move: Move,
  bound: Int,
) -> Bool {
  every history: [Run] {
    if stands_for(plan, limit, slots, move, history) { messages_received(limit, history) <= bound }
  }
}

// The same, for those in which the slot opens first.
spec fn bounds_when_slot_first(
  plan: Plan,
  limit: Limit,
  slots: [Slot],
  slot: Slot,
  bound: Int,
) -> Bool {
  every history: [Run] {
    if fits(plan, limit, slots, history) and opens_first(plan, slots, slot, history) {
      messages_received(limit, history) <= bound
    }
  }
}

proof fn move_bound(plan: Plan, limit: Limit, slots: [Slot], move: Move, rest: [Slot], bound: Int) {
  require leaves_room(plan, limit, slots, move, rest)
  require bounds_all_fitting(plan, limit, rest, bound - move.stretch.messages)
  claim bounds_when_move_first(plan, limit, slots, move, bound)

  prove every history: [Run] {
    if stands_for(plan, limit, slots, move, history) { messages_received(limit, history) <= bound }
  } by {
    spell_adds_up(plan, limit, move.slot.campaign, move.stretch.rejoins, history)
  }
}

proof fn best_stretch_bound(
  plan: Plan,
  limit: Limit,
  slots: [Slot],
  slot: Slot,
  stretches: [Stretch],
  bound: Int,
) {
  require slot.campaign < plan.campaigns.size, agree_on_rejoining(stretches)
  require beats_every_spell(stretches, plan.campaigns[slot.campaign], limit, slot.ready_day)
  require every stretch in stretches {
    bounds_when_move_first(plan, limit, slots, Move { slot, stretch }, bound)
  }

  claim bounds_when_slot_first(plan, limit, slots, slot, bound)

  prove every history: [Run] {
    if fits(plan, limit, slots, history) and opens_first(plan, slots, slot, history) {
      messages_received(limit, history) <= bound
    }
  } by {
    opens_with_spell(plan, limit, slots, slot, are_rejoining(stretches), history)
  }
}

proof fn best_slot_bound(plan: Plan, limit: Limit, slots: [Slot], bound: Int) {
  require bound >= 0,
    every slot in slots { bounds_when_slot_first(plan, limit, slots, slot, bound) }
  claim bounds_all_fitting(plan, limit, slots, bound)

  prove every history: [Run] {
    if fits(plan, limit, slots, history) and history.size > 0 {
      messages_received(limit, history) <= bound
    }
  } by {
    some_slot_opens(plan, limit, slots, history)
    some_slot_opens_first(plan, slots, history)
  }
}
