// Combines the campaigns, to find the most of a limit's messages that one reader can get.
//
// The search decides which campaign the reader enters next, and which of its stretches they take.
// It's never better to enter later than necessary, so all that it has to remember is the day on
// which each campaign can next be entered. And if the reader passes up that day, the only reason is
// to let an exclusive campaign go first, so the campaign is held until one has. A newsletter's
// stretch covers each time that the reader rejoins it, so it's held after that too.
//
// Most calls are given a number `to_beat`. Their answer is exact if it's more than that. If it
// isn't, the exact number doesn't matter, and the answer may be anything from there up to
// `to_beat`.
part search/slots, search/groups, search/ceilings, search/stack, search/history, proofs/search

import ./histories { Run, is_possible, is_run, may_follow, messages_received, sent_in_window }
import ./plans { Limit, Plan }
import ./stretches {
  Profile, ReadyDay, Stretch, agree_on_rejoining, are_rejoining, beats, beats_every_spell, is_spell,
  under_way,
}

// Every answer beats this number, so passing it as `to_beat` asks for an exact one.
const want_exact = -1

// So few are quicker to try one by one.
const few_stretches = 3

// `messages` is never too low. If it's exact, then `first_move` leads to it, or is none for 0.
type Answer { messages: Size, is_exact: Bool, first_move: Move? }

// `rival_counts` has how many others each campaign excludes.
// `slot_ceilings[campaign][ready_day + 1]` repeats the answer for a group of one slot, which is
// wanted so often that a Map is too slow.
pub type Search {
  pub readonly plan: Plan,
  pub readonly limit: Limit,
  profiles: List<Profile>,
  rival_counts: List<Size>,
  slot_ceilings: List<List<Size?>>,
  answers_by_group: Map<List<Slot>, Answer> = Map(),
}
  claim @profiles.size == @plan.campaigns.size and every at, profile in @profiles {
    profile.campaign == @plan.campaigns[at] and profile.limit == @limit
  }
  claim every group, answer in @answers_by_group {
    bounds_all_fitting(@plan, @limit, group, answer.messages)
  }
  claim every campaign, row in @slot_ceilings {
    every at, known in row {
      if known is some(most) {
        bounds_all_fitting(@plan, @limit, [Slot { campaign, ready_day: at - 1 }], most)
      }
    }
  }

pub fn Search.new(plan: Plan, limit: Limit) -> Search {
  claim result.is_about(plan, limit)

  var rival_counts = List<Size>.filled(plan.campaigns.size, 0)
  for (campaign, _), _ in plan.exclusions { rival_counts[campaign] += 1 }
  profiles = plan.campaigns.map(campaign => Profile(campaign, limit))
  slot_ceilings = List.filled(plan.campaigns.size, List<Size?>.filled(limit.window + 1, none))
  Search { plan, limit, profiles, rival_counts, slot_ceilings }
}

pub spec fn Search.is_about(self, plan: Plan, limit: Limit) -> Bool {
  identical(@plan, plan) and @limit == limit
}

// Whether no reader who keeps to the campaigns of these opening slots can get more than `bound`
// messages in the window.
pub spec fn bounds_all_possible(plan: Plan, limit: Limit, slots: [Slot], bound: Int) -> Bool {
  every history: [Run] {
    if is_possible(plan, history) and keeps_to(slots, history) {
      messages_received(limit, history) <= bound
    }
  }
}

pub spec fn keeps_to(slots: [Slot], history: [Run]) -> Bool {
  every run in history { slots.has(opening_slot(run.campaign)) }
}

// Returns exactly the most messages that a reader can get from the slots. A search begins here.
pub fn Search.most_messages(edit self, slots: [Slot]) -> Size {
  claim @is_about(old @plan, old @limit) and bounds_all_possible(@plan, @limit, slots, result)

  most = @search_within_stack(slots)
  proof opening_bound(@plan, @limit, slots, most)
  most
}

// Splits the slots into groups, and adds up their answers.
fn Search.add_up_groups(edit self, slots: [Slot], to_beat: Int) -> Size {
  claim @is_about(old @plan, old @limit)
  claim if succeeds { bounds_all_fitting(@plan, @limit, slots, result) }

  var solved: Size = 0, rest = copy slots, ceiling = @ceiling(slots)
  while not rest.is_empty() and solved + ceiling > to_beat {
    // `solved` covers the groups that have been split off, and `ceiling` covers the rest.
    invariant @is_about(old @plan, old @limit) and bounds_all_fitting(@plan, @limit, rest, ceiling)
    invariant exceeds_by_at_most(@plan, @limit, slots, rest, solved)

    (group, others) = split_off_group(@plan, rest)
    ceiling = @ceiling(others)
    in_group = @recall_or_search(group, to_beat - solved - ceiling)
    prove every bound: Int {
      if bounds_all_fitting(@plan, @limit, others, bound) {
        bounds_all_fitting(@plan, @limit, rest, in_group + bound)
      }
    } by {
      split_bound(@plan, @limit, rest, group, others, group, others, in_group, bound)
    }

    solved += in_group
    rest = others
  }

  solved + ceiling
}

// Returns the group's remembered answer if that's good enough, and otherwise finds and remembers
// one.
fn Search.recall_or_search(edit self, group: [Slot], to_beat: Int) -> Size {
  claim @is_about(old @plan, old @limit)
  claim if succeeds { bounds_all_fitting(@plan, @limit, group, result) }

  if @answers_by_group.get(group) is some(known) and (known.is_exact or known.messages <= to_beat) {
    return known.messages
  }

  answer = @search_afresh(group, to_beat) catch TooDeep { fail Postponed { group, to_beat } }
  @answers_by_group[group] = answer
  answer.messages
}

// Every cycle of the recursion comes through here, so this is where its depth is limited.
fn Search.search_afresh(edit self, group: [Slot], to_beat: Int) -> Answer {
  max_depth 2000
  claim @is_about(old @plan, old @limit)
  claim if succeeds { bounds_all_fitting(@plan, @limit, group, result.messages) }

  if @rule_out(group, to_beat) is some(messages) {
    return Answer { messages, is_exact: false, first_move: none }
  }

  @try_slots(group, to_beat)
}

// Tries each slot as the one that the reader enters first.
fn Search.try_slots(edit self, group: [Slot], to_beat: Int) -> Answer {
  claim @is_about(old @plan, old @limit)
  claim if succeeds { bounds_all_fitting(@plan, @limit, group, result.messages) }

  // Early moves come first, since a good answer rules out more of the moves after it.
  var best = Answer { messages: 0, is_exact: to_beat < 0, first_move: none }
  in_turn = group.sorted_by(slot => slot.turn())
  for at, slot in in_turn {
    invariant every i in 0..at {
      bounds_when_slot_first(@plan, @limit, group, in_turn[i], best.messages)
    }

    if slot.is_held { continue }
    stretches = @profiles[slot.campaign].stretches(slot.ready_day)
    @try_stretches(group, slot, stretches, to_beat, edit best)
    proof best_stretch_bound(@plan, @limit, group, slot, stretches, best.messages)

    // No move can beat the ceiling. For a single slot, it's this search that finds that.
    if group.size > 1 and best.messages >= @ceiling(group) { return best }
  }

  proof best_slot_bound(@plan, @limit, group, best.messages)
  best
}

// Raises `best` to cover the readers who begin with one of the slot's stretches.
fn Search.try_stretches(
  edit self,
  group: [Slot],
  slot: Slot,
  stretches: [Stretch],
  to_beat: Int,
  edit best: Answer,
) {
  proved require agree_on_rejoining(stretches)
  claim @is_about(old @plan, old @limit) and best.messages >= old best.messages
  claim if succeeds {
    every stretch in stretches {
      bounds_when_move_first(@plan, @limit, group, Move { slot, stretch }, best.messages)
    }
  }

  if stretches.is_empty() { return }
  if stretches is [stretch] {
    return @try_move(group, Move { slot, stretch }, to_beat, edit best)
  }

  // A newsletter has hundreds of stretches in a year, and most can be ruled out together.
  if stretches.size > few_stretches {
    ceiling = @move_ceiling(group, Move { slot, stretch: best_of_all(stretches) })
    if ceiling <= max(best.messages, to_beat) {
      best.messages = max(best.messages, ceiling)
      return
    }
  }

  // Short stretches are mostly the densest, but a newsletter is seldom worth cutting short.
  (shorter, longer) = (stretches[..stretches.size / 2], stretches[stretches.size / 2..])
  (first, second) = if stretches[0].rejoins { (longer, shorter) } else { (shorter, longer) }
  @try_stretches(group, slot, first, to_beat, edit best)
  @try_stretches(group, slot, second, to_beat, edit best)
}

// Raises `best` to cover the readers who begin with the move, by searching what's left after it.
fn Search.try_move(edit self, group: [Slot], move: Move, to_beat: Int, edit best: Answer) {
  claim @is_about(old @plan, old @limit) and best.messages >= old best.messages
  claim if succeeds {
    bounds_when_move_first(@plan, @limit, group, move, best.messages)
  }

  rest = slots_after(@plan, @limit, group, move)
  sent = move.stretch.messages
  messages = sent + @add_up_groups(rest, max(best.messages, to_beat) - sent)
  proof move_bound(@plan, @limit, group, move, rest, messages)
  if messages > best.messages {
    best = Answer { messages, is_exact: messages > to_beat, first_move: move }
  }
}
