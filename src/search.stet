// Combines the campaigns, to find the most messages that one reader can get in the window.
//
// The search decides which campaign the reader enters next, and which of its stretches they take.
// It's never better to enter later than necessary, so all that it has to remember is the day on
// which each campaign can next be entered.
import ./histories { Run }
import ./plans { Plan }
import ./stretches { Profile, Stretch, under_way }

// A campaign that can still be entered in the window, and the first day on which it can.
pub data Slot { campaign: Size, ready_day: Int }

type Move { slot: Slot, stretch: Stretch }

// `first_move` is none if no message can be sent.
type Answer { messages: Size, first_move: Move? }

// A group is some slots that are linked by exclusions, directly or through each other.
pub type Search {
  plan: Plan,
  profiles: List<Profile>,
  answers_by_group: Map<List<Slot>, Answer> = Map(),
}

// There's a profile for each of the plan's campaigns.
pub fn Search.new(take plan: Plan, take profiles: List<Profile>) -> Search {
  Search { plan, profiles }
}

// Before the window opens, a reader may be anywhere in any campaign.
pub fn opening_slot(campaign: Size) -> Slot { Slot { campaign, ready_day: under_way } }

pub fn Search.most_messages(edit self, slots: [Slot]) -> Size {
  var total: Size = 0
  for group in split_into_groups(@plan, slots) { total += @solve_group(group) }
  total
}

fn Search.solve_group(edit self, group: List<Slot>) -> Size {
  if @answers_by_group.get(group) is some(known) { return known.messages }

  var best = Answer { messages: 0, first_move: none }
  for move in @moves(group) {
    messages = move.stretch.messages + @most_messages(slots_after(@plan, group, move))
    if messages > best.messages { best = Answer { messages, first_move: move } }
  }

  @answers_by_group[group] = best
  best.messages
}

fn Search.moves(self, slots: [Slot]) -> List<Move> {
  var moves = List<Move>()
  for slot in slots {
    for stretch in @profiles[slot.campaign].stretches(slot.ready_day) {
      moves.push(Move { slot, stretch })
    }
  }

  moves
}

fn slots_after(plan: Plan, slots: [Slot], move: Move) -> List<Slot> {
  slots.filter_map(slot => slot_after(plan, slot, move))
}

// Returns none if the campaign can no longer be entered in the window.
fn slot_after(plan: Plan, slot: Slot, move: Move) -> Slot? {
  // Campaigns are entered in the order of their days, so time has moved on for every slot.
  var ready_day = max(slot.ready_day, move.slot.ready_day)
  match plan.pause(move.slot.campaign, slot.campaign) {
    some(:forever) => return none
    some(:days(days)) => ready_day = max(ready_day, move.stretch.last_day + days)
    none => {}
  }

  if ready_day < plan.window { Slot { ..slot, ready_day } } else { none }
}

// Groups can't get in each other's way, so each is solved by itself.
fn split_into_groups(plan: Plan, slots: [Slot]) -> List<List<Slot>> {
  var groups = List<List<Slot>>(), rest = copy slots
  while not rest.is_empty() {
    linked = linked_campaigns(plan, rest, rest[0].campaign)
    groups.push(rest.filter(slot => linked.has(slot.campaign)))
    rest.retain(slot => not linked.has(slot.campaign))
  }

  groups
}

fn linked_campaigns(plan: Plan, slots: [Slot], first: Size) -> List<Size> {
  var linked: List<Size> = [first], visited = 0
  while visited < linked.size {
    campaign = linked[visited]
    for slot in slots {
      if plan.pause(campaign, slot.campaign) is not none { linked.push_unique(slot.campaign) }
    }

    visited += 1
  }

  linked
}

// Returns a history with as many messages as `most_messages` says, in the order that its runs
// begin.
pub fn Search.busiest_history(edit self, slots: [Slot]) -> List<Run> {
  var history = List<Run>(), pending = split_into_groups(@plan, slots).reversed()
  while pending.pop() is some(group) {
    _ = @solve_group(group)
    move = @answers_by_group[group].first_move else continue
    campaign = move.slot.campaign
    (start, path) =
      @profiles[campaign].trace(@plan.campaigns[campaign], move.slot.ready_day, move.stretch)
    history.push(Run { campaign, start, path })
    pending.append(split_into_groups(@plan, slots_after(@plan, group, move)).reversed())
  }

  // The sort is stable, so a handover within one day stays in order.
  history.sort_by(run => run.start)
  drop_needless_endings(@plan, edit history)
  history
}

// The quickest way out of a campaign is often to opt out. That would only distract from the path,
// unless it makes room for a later run.
fn drop_needless_endings(plan: Plan, edit history: [Run]) {
  for at in 0..history.size {
    campaign = history[at].campaign
    if history[at + 1..].any(later => plan.pause(campaign, later.campaign) is not none) { continue }
    edit path = history[at].path
    while path.last() is some(edge) and edge.messages() == 0 { path.pop() }
  }
}
