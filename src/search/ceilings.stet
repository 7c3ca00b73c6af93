// Quick bounds that are never too low. They let the search pass over whatever can't beat its
// number.
part of search

// Adds up what each campaign could send if there were no exclusions.
fn Search.ceiling(edit self, slots: [Slot]) -> Size {
  claim @is_about(old @plan, old @limit)
  claim if succeeds { bounds_all_fitting(@plan, @limit, slots, result) }

  var total: Size = 0
  for at, slot in slots {
    // The total holds even if no slot is held.
    invariant bounds_all_fitting(@plan, @limit, released(slots[..at]), total)

    alone = @slot_ceiling(slot)
    proof add_alone(@plan, @limit, slots[..=at], total, alone)
    total += alone
  }

  proof released_bound(@plan, @limit, slots, total)
  total
}

// Returns the most that the slot's campaign could send by itself. No other campaign could then
// release the slot, so this takes it as not held.
fn Search.slot_ceiling(edit self, slot: Slot) -> Size {
  claim @is_about(old @plan, old @limit)
  claim if succeeds {
    bounds_all_fitting(@plan, @limit, [Slot { ..slot, is_held: false }], result)
  }

  if @slot_ceilings[slot.campaign][slot.ready_day + 1] is some(known) { return known }

  most = @recall_or_search([Slot { ..slot, is_held: false }], want_exact)
  @slot_ceilings[slot.campaign][slot.ready_day + 1] = most
  most
}

// Returns an answer that doesn't beat the number, if it can find one cheaply. It's far quicker to
// search the group without its quietest campaign, and to add all that this could send.
fn Search.rule_out(edit self, group: [Slot], to_beat: Int) -> Size? {
  claim @is_about(old @plan, old @limit)
  claim if succeeds and result is some(most) { bounds_all_fitting(@plan, @limit, group, most) }

  if to_beat <= 0 { return none }

  quiet = try @quietest(group)
  alone = @slot_ceiling(quiet)
  others = group.filter(slot => slot != quiet)
  apart = apart_from(@plan, others, [quiet])
  without = @add_up_groups(apart, to_beat - alone)
  spec freed = Slot { ..quiet, is_held: false }
  proof split_bound(@plan, @limit, group, [quiet], others, [freed], apart, alone, without)
  if alone + without <= to_beat { alone + without } else { none }
}

// Returns the slot that could send the least. One that may exclude all the others is passed over,
// since it makes too much of a difference.
fn Search.quietest(edit self, group: [Slot]) -> Slot? {
  claim @is_about(old @plan, old @limit)

  var quietest: Slot? = none, least = Int.max_value()
  for slot in group {
    if @rival_counts[slot.campaign] >= group.size - 1 { continue }
    alone = @slot_ceiling(slot)
    if alone < least {
      least = alone
      quietest = slot
    }
  }

  quietest
}

// Bounds the readers who begin with the move, without searching what's left after it as a group.
fn Search.move_ceiling(edit self, group: [Slot], move: Move) -> Size {
  claim @is_about(old @plan, old @limit)
  claim if succeeds { bounds_when_move_first(@plan, @limit, group, move, result) }

  rest = slots_after(@plan, @limit, group, move)
  most_after = @answers_by_group.get(rest)?.messages else @ceiling(rest)
  messages = move.stretch.messages + most_after
  proof move_bound(@plan, @limit, group, move, rest, messages)
  messages
}

// Makes up a stretch that has as many messages as any of these, and is over as soon as any.
fn best_of_all(stretches: [Stretch]) -> Stretch {
  claim result.rejoins == stretches[0].rejoins
  claim every stretch in stretches {
    result.messages >= stretch.messages and result.last_day <= stretch.last_day
  }

  var ideal = stretches[0]
  for stretch in stretches {
    ideal.messages = max(ideal.messages, stretch.messages)
    ideal.last_day = min(ideal.last_day, stretch.last_day)
  }

  ideal
}
