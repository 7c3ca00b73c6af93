// Combines the campaigns, to find the most of a limit's messages that one reader can get.
//
// The search decides which campaign the reader enters next, and which of its stretches they take.
// It's never better to enter later than necessary, so all that it has to remember is the day on
// which each campaign can next be entered. And if the reader passes up that day, the only reason is
// to let an exclusive campaign go first, so the campaign is held until one has. A newsletter's
// stretch covers each time that the reader rejoins it, so it's held after that too.
part proofs/search

import ./histories { Run, is_possible, is_run, may_follow, messages_received, sent_in_window }
import ./plans { Limit, Plan }
import ./stretches {
  Profile, ReadyDay, Stretch, agree_on_rejoining, are_rejoining, beats, beats_every_spell, is_spell,
  under_way,
}

// So few are quicker to try one by one.
const few_stretches = 3

// A campaign that can still be entered in the window, and the first day on which it can.
// If it's held, the reader has to be in a campaign that's exclusive with it first.
pub data Slot { campaign: Size, ready_day: ReadyDay, is_held: Bool = false }

// The reader enters the slot's campaign on its ready day, and takes the stretch.
type Move { slot: Slot, stretch: Stretch }

// `messages` is never too low. If it's exact, then `first_move` leads to it, or is none for 0.
type Answer { messages: Size, is_exact: Bool, first_move: Move? }

// A call of `solve_group` that was too deep in the recursion to be made there.
type Postponed { group: List<Slot>, to_beat: Int }

// A group is some slots that are linked by exclusions, directly or through each other.
// `rival_counts` has how many others each campaign excludes. `most_alone[campaign][ready_day + 1]`
// repeats the answer for a group of one slot, which is wanted so often that a Map is too slow.
pub type Search {
  pub readonly plan: Plan,
  pub readonly limit: Limit,
  profiles: List<Profile>,
  rival_counts: List<Size>,
  most_alone: List<List<Size?>>,
  answers_by_group: Map<List<Slot>, Answer> = Map(),
}
  claim @profiles.size == @plan.campaigns.size and every at, profile in @profiles {
    profile.campaign == @plan.campaigns[at] and profile.limit == @limit
  }
  claim every group, answer in @answers_by_group { is_bound(@plan, @limit, group, answer.messages) }
  claim every campaign, row in @most_alone {
    every at, known in row {
      if known is some(most) {
        is_bound(@plan, @limit, [Slot { campaign, ready_day: at - 1 }], most)
      }
    }
  }

pub fn Search.new(plan: Plan, limit: Limit) -> Search {
  claim result.is_about(plan, limit)

  var rival_counts = List<Size>.filled(plan.campaigns.size, 0)
  for (campaign, _), _ in plan.exclusions { rival_counts[campaign] += 1 }
  profiles = plan.campaigns.map(campaign => Profile(campaign, limit))
  most_alone = List.filled(plan.campaigns.size, List<Size?>.filled(limit.window + 1, none))
  Search { plan, limit, profiles, rival_counts, most_alone }
}

pub spec fn Search.is_about(self, plan: Plan, limit: Limit) -> Bool {
  identical(@plan, plan) and @limit == limit
}

// Before the window opens, a reader may be anywhere in any campaign.
pub fn opening_slot(campaign: Size) -> Slot { Slot { campaign, ready_day: under_way } }

// Whether no reader who keeps to the campaigns of these opening slots can get more than `bound`
// messages in the window.
pub spec fn is_bound_for(plan: Plan, limit: Limit, slots: [Slot], bound: Int) -> Bool {
  every history: [Run] {
    if is_possible(plan, history) and keeps_to(slots, history) {
      messages_received(limit, history) <= bound
    }
  }
}

pub spec fn keeps_to(slots: [Slot], history: [Run]) -> Bool {
  every run in history { slots.has(opening_slot(run.campaign)) }
}

pub fn Search.most_messages(edit self, slots: [Slot]) -> Size {
  claim @is_about(old @plan, old @limit) and is_bound_for(@plan, @limit, slots, result)

  // The search goes deeper with each run, and a window can hold more runs than the stack can. So a
  // call that's too deep is made from here, and the search that needed it starts again. That finds
  // the answer remembered, as it does those to all that it had finished.
  var pending = List<Postponed>()
  loop {
    {
      call = pending.last() else {
        most = @solve(slots, to_beat: -1)
        proof opening_bound(@plan, @limit, slots, most)
        return most
      }

      _ = @solve_group(call.group, call.to_beat)
      pending.pop()
    } catch deeper {
      pending.push(deeper)
    }
  }
}

// Returns the most messages that the slots allow, if that's more than `to_beat`. If it isn't, the
// exact number doesn't matter, and the result may be anything from there up to `to_beat`.
fn Search.solve(edit self, slots: [Slot], to_beat: Int) -> Size {
  claim @is_about(old @plan, old @limit)
  claim if succeeds { is_bound(@plan, @limit, slots, result) }

  var solved: Size = 0, rest = copy slots, ceiling = @ceiling(slots)
  while not rest.is_empty() and solved + ceiling > to_beat {
    // `solved` covers the groups that have been split off, and `ceiling` covers the rest.
    invariant @is_about(old @plan, old @limit) and is_bound(@plan, @limit, rest, ceiling)
    invariant exceeds_by_at_most(@plan, @limit, slots, rest, solved)

    (group, others) = split_off_group(@plan, rest)
    ceiling = @ceiling(others)
    in_group = @solve_group(group, to_beat - solved - ceiling)
    prove every bound: Int {
      if is_bound(@plan, @limit, others, bound) { is_bound(@plan, @limit, rest, in_group + bound) }
    } by {
      split_bound(@plan, @limit, rest, group, others, group, others, in_group, bound)
    }

    solved += in_group
    rest = others
  }

  solved + ceiling
}

// Adds up what each campaign could send if there were no exclusions.
fn Search.ceiling(edit self, slots: [Slot]) -> Size {
  claim @is_about(old @plan, old @limit)
  claim if succeeds { is_bound(@plan, @limit, slots, result) }

  var total: Size = 0
  for at, slot in slots {
    // The total holds even if no slot is held.
    invariant is_bound(@plan, @limit, released(slots[..at]), total)

    alone = @solve_alone(slot)
    proof add_alone(@plan, @limit, slots[..=at], total, alone)
    total += alone
  }

  proof released_bound(@plan, @limit, slots, total)
  total
}

// No other campaign could release the slot, so this takes it as not held.
fn Search.solve_alone(edit self, slot: Slot) -> Size {
  claim @is_about(old @plan, old @limit)
  claim if succeeds {
    is_bound(@plan, @limit, [Slot { ..slot, is_held: false }], result)
  }

  if @most_alone[slot.campaign][slot.ready_day + 1] is some(known) { return known }

  most = @solve_group([Slot { ..slot, is_held: false }], to_beat: -1)
  @most_alone[slot.campaign][slot.ready_day + 1] = most
  most
}

// Like `solve`, but it remembers the answer.
fn Search.solve_group(edit self, group: [Slot], to_beat: Int) -> Size {
  claim @is_about(old @plan, old @limit)
  claim if succeeds { is_bound(@plan, @limit, group, result) }

  if @answers_by_group.get(group) is some(known) and (known.is_exact or known.messages <= to_beat) {
    return known.messages
  }

  answer = @search_group(group, to_beat) catch TooDeep { fail Postponed { group, to_beat } }
  @answers_by_group[group] = answer
  answer.messages
}

fn Search.search_group(edit self, group: [Slot], to_beat: Int) -> Answer {
  max_depth 2000
  claim @is_about(old @plan, old @limit)
  claim if succeeds { is_bound(@plan, @limit, group, result.messages) }

  // It's far quicker to search the group without one campaign, and that may be enough to show that
  // it can't beat the number.
  if to_beat > 0 and @quietest(group) is some(quiet) {
    alone = @solve_alone(quiet)
    others = group.filter(slot => slot != quiet)
    apart = apart_from(@plan, others, [quiet])
    messages = alone + @solve(apart, to_beat - alone)
    proof split_bound(
      @plan,
      @limit,
      group,
      [quiet],
      others,
      [Slot { ..quiet, is_held: false }],
      apart,
      alone,
      messages - alone,
    )
    if messages <= to_beat {
      return Answer { messages, is_exact: false, first_move: none }
    }
  }

  // Early moves come first, since a good answer rules out more of the moves after it.
  var best = Answer { messages: 0, is_exact: to_beat < 0, first_move: none }
  in_turn = group.sorted_by(slot => slot.turn())
  for at, slot in in_turn {
    invariant every i in 0..at {
      is_bound_from(@plan, @limit, group, in_turn[i], best.messages)
    }

    if slot.is_held { continue }
    stretches = @profiles[slot.campaign].stretches(slot.ready_day)
    @try_stretches(group, slot, stretches, to_beat, edit best)
    proof best_stretch_bound(@plan, @limit, group, slot, stretches, best.messages)

    // No move can beat the ceiling. For a single slot, it's this search that finds that.
    if group.size > 1 and best.messages >= @ceiling(group) { return best }
  }

  proof best_slot_bound(@plan, @limit, group, best.messages)
  best
}

// Returns the slot that could send the least. One that may exclude all the others is passed over,
// since it makes too much of a difference.
fn Search.quietest(edit self, group: [Slot]) -> Slot? {
  claim @is_about(old @plan, old @limit)

  var quietest: Slot? = none, least = Int.max_value()
  for slot in group {
    if @rival_counts[slot.campaign] >= group.size - 1 { continue }
    alone = @solve_alone(slot)
    if alone < least {
      least = alone
      quietest = slot
    }
  }

  quietest
}

// Raises `best` to cover the readers who begin with one of the slot's stretches.
fn Search.try_stretches(
  edit self,
  group: [Slot],
  slot: Slot,
  stretches: [Stretch],
  to_beat: Int,
  edit best: Answer,
) {
  proved require agree_on_rejoining(stretches)
  claim @is_about(old @plan, old @limit) and best.messages >= old best.messages
  claim if succeeds {
    every stretch in stretches {
      is_bound_after(@plan, @limit, group, Move { slot, stretch }, best.messages)
    }
  }

  goal = max(best.messages, to_beat)
  if stretches is [stretch] {
    move = Move { slot, stretch }
    rest = slots_after(@plan, @limit, group, move)
    messages = stretch.messages + @solve(rest, goal - stretch.messages)
    proof move_bound(@plan, @limit, group, move, rest, messages)
    if messages > best.messages {
      best = Answer { messages, is_exact: messages > to_beat, first_move: move }
    }
  }

  if stretches.size <= 1 { return }

  // A newsletter has hundreds of stretches in a year, and most can be ruled out together.
  if stretches.size > few_stretches {
    ideal = Move { slot, stretch: best_of_all(stretches) }
    rest = slots_after(@plan, @limit, group, ideal)
    most_after = @answers_by_group.get(rest)?.messages else @ceiling(rest)
    messages = ideal.stretch.messages + most_after
    proof move_bound(@plan, @limit, group, ideal, rest, messages)
    if messages <= goal {
      best.messages = max(best.messages, messages)
      return
    }
  }

  // Short stretches are mostly the densest, but a newsletter is seldom worth cutting short.
  (shorter, longer) = (stretches[..stretches.size / 2], stretches[stretches.size / 2..])
  @try_stretches(
    group,
    slot,
    if stretches[0].rejoins { longer } else { shorter },
    to_beat,
    edit best,
  )
  @try_stretches(
    group,
    slot,
    if stretches[0].rejoins { shorter } else { longer },
    to_beat,
    edit best,
  )
}

// Makes up a stretch that has as many messages as any of these, and is over as soon as any.
fn best_of_all(stretches: [Stretch]) -> Stretch {
  claim result.rejoins == stretches[0].rejoins
  claim every stretch in stretches {
    result.messages >= stretch.messages and result.last_day <= stretch.last_day
  }

  var ideal = stretches[0]
  for stretch in stretches {
    ideal.messages = max(ideal.messages, stretch.messages)
    ideal.last_day = min(ideal.last_day, stretch.last_day)
  }

  ideal
}

fn slots_after(plan: Plan, limit: Limit, slots: [Slot], move: Move) -> List<Slot> {
  claim leaves_room(plan, limit, slots, move, result)

  rest = slots.filter_map(slot => slot_after(plan, limit, slot, move))
  proof carried_leaves_room(plan, limit, slots, move, rest)
  if rest.all(slot => not slot.is_held) { return rest }

  later = rest.filter_map(slot => delayed(plan, limit, slot, rest))
  prove every history: [Run] {
    if fits(plan, limit, rest, history) { fits(plan, limit, later, history) }
  } by {
    fits_delayed(plan, limit, rest, later, history)
  }

  later
}

// Returns none if the campaign can no longer be entered in the window.
fn slot_after(plan: Plan, limit: Limit, slot: Slot, move: Move) -> Slot? {
  claim every run: Run {
    if admits(slot, run) and can_come_after(plan, move, run) and run.start < limit.window {
      result is some(next) and admits(next, run)
    }
  }

  claim if result is some(next) and next.is_held { may_be_held(plan, move, slot) }

  // Campaigns are entered in the order of their days, so time has moved on for every slot.
  var ready_day = max(slot.ready_day, move.slot.ready_day)
  var is_held = move.stretch.rejoins and slot.campaign == move.slot.campaign
  match plan.pause(move.slot.campaign, slot.campaign) {
    some(:forever) => return none
    some(:days(days)) => ready_day = max(ready_day, move.stretch.last_day + days)
    none => is_held = slot.is_held or slot.turn() < move.slot.turn()
  }

  if ready_day < limit.window { Slot { ..slot, ready_day, is_held } } else { none }
}

// If campaigns don't exclude each other, it makes no difference which is entered first. So they
// take turns, and one that passes up its turn is held.
fn Slot.turn(self) -> (Int, Int) { (@ready_day, @campaign) }

// A held campaign can't be entered any sooner than one that could release it. Saying so lowers the
// ceiling, and makes many groups the same.
fn delayed(plan: Plan, limit: Limit, slot: Slot, slots: [Slot]) -> Slot? {
  claim every run: Run {
    if admits(slot, run)
        and can_be_released(plan, slots, slot, run.start)
        and run.start < limit.window {
      result is some(next) and admits(next, run) and next.is_held == slot.is_held
    }
  }

  if not slot.is_held { return slot }

  var soonest: Int = limit.window
  for other in slots {
    if other != slot and plan.pause(other.campaign, slot.campaign) is some(:days(days)) {
      soonest = min(soonest, max(other.ready_day, 0) + days)
    }
  }

  ready_day = max(slot.ready_day, soonest)
  if ready_day < limit.window { Slot { ..slot, ready_day } } else { none }
}

// Returns the slots as they are without `others`, which can no longer release any that are held.
fn apart_from(plan: Plan, slots: [Slot], others: [Slot]) -> List<Slot> {
  claim is_apart(plan, slots, others, result)

  slots.map(slot => Slot {
    ..slot,
    is_held: slot.is_held
      and others.all(other => plan.pause(other.campaign, slot.campaign) is none),
  })
}

// Returns the first slot's group and the other slots, which can't get in its way.
fn split_off_group(plan: Plan, slots: [Slot]) -> (List<Slot>, List<Slot>) {
  claim every slot in slots { result.0.has(slot) or result.1.has(slot) }
  claim every member in result.0 {
    every other in result.1 { plan.pause(member.campaign, other.campaign) is none }
  }

  var is_linked = List.filled(slots.size, false), pending: List<Size> = [0]
  is_linked[0] = true
  while pending.pop() is some(member) {
    invariant every i in 0..slots.size {
      if is_linked[i] {
        pending.has(i) or has_links_of(plan, slots, is_linked, slots[i])
      }
    }

    for at, slot in slots {
      invariant is_linked.size == slots.size
        and has_links_of(plan, slots[..at], is_linked, slots[member])
      invariant every i in 0..slots.size {
        if is_linked[i] and i != member {
          pending.has(i) or has_links_of(plan, slots, is_linked, slots[i])
        }
      }

      if not is_linked[at] and plan.pause(slots[member].campaign, slot.campaign) is not none {
        is_linked[at] = true
        pending.push(at)
      }
    }
  }

  var group = List<Slot>(), others = List<Slot>()
  for at, slot in slots {
    invariant every member in group { has_links_of(plan, slots, is_linked, member) }
    invariant every other in others {
      any i in 0..at { slots[i] == other and not is_linked[i] }
    }

    if is_linked[at] { group.push(slot) } else { others.push(slot) }
  }

  (group, others)
}

// Returns a history with as many messages as `most_messages` says, in the order that its runs
// begin.
pub fn Search.busiest_history(edit self, slots: [Slot]) -> List<Run> {
  var history = List<Run>(), pending: List<List<Slot>> = [slots]
  while pending.pop() is some(rest) {
    if rest.is_empty() { continue }
    (group, others) = split_off_group(@plan, rest)
    pending.push(others)

    _ = @most_messages(group)
    move = @answers_by_group[group].first_move else continue
    campaign = move.slot.campaign
    for (start, path) in @profiles[campaign].trace(move.slot.ready_day, move.stretch) {
      history.push(Run { campaign, start, path })
    }

    pending.push(slots_after(@plan, @limit, group, move))
  }

  // The sort is stable, so a handover within one day stays in order.
  history.sort_by(run => run.start)
  drop_needless_endings(@plan, @limit, edit history)
  history
}

// The quickest way out of a campaign is often to opt out. That would only distract from the path,
// unless it makes room for a later run.
fn drop_needless_endings(plan: Plan, limit: Limit, edit history: [Run]) {
  for at in 0..history.size {
    campaign = history[at].campaign
    if history[at + 1..].any(later => plan.pause(campaign, later.campaign) is not none) { continue }
    edit path = history[at].path
    while path.last() is some(edge) and limit.messages(edge) == 0 { path.pop() }
  }
}
