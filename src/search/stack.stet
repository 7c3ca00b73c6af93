// The search goes deeper with each run, and a window can hold more runs than the stack can. So a
// call that's too deep is made from here, and the search that needed it starts again. That finds
// the answer remembered, as it does those to all that it had finished.
part of search

// A call of `recall_or_search` that was too deep in the recursion to be made there.
type Postponed { group: List<Slot>, to_beat: Int }

// Returns the exact answer for the slots, however deep their search goes.
fn Search.search_within_stack(edit self, slots: [Slot]) -> Size {
  claim @is_about(old @plan, old @limit) and bounds_all_fitting(@plan, @limit, slots, result)

  var pending = List<Postponed>()
  loop {
    {
      call = pending.last() else return @add_up_groups(slots, want_exact)
      _ = @recall_or_search(call.group, call.to_beat)
      pending.pop()
    } catch deeper {
      pending.push(deeper)
    }
  }
}
