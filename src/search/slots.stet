// Which campaigns the reader can still enter, and how a move changes that.
part of search

// A campaign that can still be entered in the window, and the first day on which it can.
// If it's held, the reader has to be in a campaign that's exclusive with it first.
pub data Slot { campaign: Size, ready_day: ReadyDay, is_held: Bool = false }

// The reader enters the slot's campaign on its ready day, and takes the stretch.
type Move { slot: Slot, stretch: Stretch }

// Before the window opens, a reader may be anywhere in any campaign.
pub fn opening_slot(campaign: Size) -> Slot { Slot { campaign, ready_day: under_way } }

fn slots_after(plan: Plan, limit: Limit, slots: [Slot], move: Move) -> List<Slot> {
  claim leaves_room(plan, limit, slots, move, result)

  rest = slots.filter_map(slot => slot_after(plan, limit, slot, move))
  proof carried_leaves_room(plan, limit, slots, move, rest)
  if rest.all(slot => not slot.is_held) { return rest }

  later = rest.filter_map(slot => delayed(plan, limit, slot, rest))
  prove every history: [Run] {
    if fits(plan, limit, rest, history) { fits(plan, limit, later, history) }
  } by {
    fits_delayed(plan, limit, rest, later, history)
  }

  later
}

// Returns none if the campaign can no longer be entered in the window.
fn slot_after(plan: Plan, limit: Limit, slot: Slot, move: Move) -> Slot? {
  claim every run: Run {
    if admits(slot, run) and can_come_after(plan, move, run) and run.start < limit.window {
      result is some(next) and admits(next, run)
    }
  }

  claim if result is some(next) and next.is_held { may_be_held(plan, move, slot) }

  // Campaigns are entered in the order of their days, so time has moved on for every slot.
  var ready_day = max(slot.ready_day, move.slot.ready_day)
  var is_held = move.stretch.rejoins and slot.campaign == move.slot.campaign
  match plan.pause(move.slot.campaign, slot.campaign) {
    some(:forever) => return none
    some(:days(days)) => ready_day = max(ready_day, move.stretch.last_day + days)
    none => is_held = slot.is_held or slot.turn() < move.slot.turn()
  }

  if ready_day < limit.window { Slot { ..slot, ready_day, is_held } } else { none }
}

// If campaigns don't exclude each other, it makes no difference which is entered first. So they
// take turns, and one that passes up its turn is held.
fn Slot.turn(self) -> (Int, Int) { (@ready_day, @campaign) }

// A held campaign can't be entered any sooner than one that could release it. Saying so lowers the
// ceiling, and makes many groups the same.
fn delayed(plan: Plan, limit: Limit, slot: Slot, slots: [Slot]) -> Slot? {
  claim every run: Run {
    if admits(slot, run)
        and can_be_released(plan, slots, slot, run.start)
        and run.start < limit.window {
      result is some(next) and admits(next, run) and next.is_held == slot.is_held
    }
  }

  if not slot.is_held { return slot }

  var soonest: Int = limit.window
  for other in slots {
    if other != slot and plan.pause(other.campaign, slot.campaign) is some(:days(days)) {
      soonest = min(soonest, max(other.ready_day, 0) + days)
    }
  }

  ready_day = max(slot.ready_day, soonest)
  if ready_day < limit.window { Slot { ..slot, ready_day } } else { none }
}
