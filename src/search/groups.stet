// Splits slots into parts that can be searched separately. A group is some slots that are linked by
// exclusions, directly or through each other.
part of search

// Returns the first slot's group and the other slots, which can't get in its way.
fn split_off_group(plan: Plan, slots: [Slot]) -> (List<Slot>, List<Slot>) {
  claim every slot in slots { result.0.has(slot) or result.1.has(slot) }
  claim every member in result.0 {
    every other in result.1 { plan.pause(member.campaign, other.campaign) is none }
  }

  var is_linked = List.filled(slots.size, false), pending: List<Size> = [0]
  is_linked[0] = true
  while pending.pop() is some(member) {
    invariant every i in 0..slots.size {
      if is_linked[i] {
        pending.has(i) or has_links_of(plan, slots, is_linked, slots[i])
      }
    }

    for at, slot in slots {
      invariant is_linked.size == slots.size
        and has_links_of(plan, slots[..at], is_linked, slots[member])
      invariant every i in 0..slots.size {
        if is_linked[i] and i != member {
          pending.has(i) or has_links_of(plan, slots, is_linked, slots[i])
        }
      }

      if not is_linked[at] and plan.pause(slots[member].campaign, slot.campaign) is not none {
        is_linked[at] = true
        pending.push(at)
      }
    }
  }

  var group = List<Slot>(), others = List<Slot>()
  for at, slot in slots {
    invariant every member in group { has_links_of(plan, slots, is_linked, member) }
    invariant every other in others {
      any i in 0..at { slots[i] == other and not is_linked[i] }
    }

    if is_linked[at] { group.push(slot) } else { others.push(slot) }
  }

  (group, others)
}

// Returns the slots as they are without `others`, which can no longer release any that are held.
fn apart_from(plan: Plan, slots: [Slot], others: [Slot]) -> List<Slot> {
  claim is_apart(plan, slots, others, result)

  slots.map(slot => Slot {
    ..slot,
    is_held: slot.is_held
      and others.all(other => plan.pause(other.campaign, slot.campaign) is none),
  })
}
