// Collecting the whole space: marking what's live, and sliding it together.
//
// Sliding needs no second space, keeps objects in order, and never reads garbage.

part of space

// Says where a compaction put each object that survived it. It has no ranks if nothing moved.
pub type Forwarding { ranks: Ranks? }

// Nil stays nil, since no word is below it.
pub inline fn Forwarding.new_offset(self, object: Offset) -> Offset {
  if @ranks is some(ranks) { ranks.live_below(object) } else { object }
}

// Keeps all that the roots reach, and frees the rest. A root may be nil. The caller has to update
// the offsets that it holds.
pub fn Space.compact(edit self, take roots: List<Offset>) -> Forwarding {
  live = find_live(@memory[..@top], roots, @tuning.crowd)
  @large.retain((stub, number) => {
    if live.has(stub) { @memory.store_le64(stub, u64(number)) }
    live.has(stub)
  })

  @gaps.clear()
  if @can_leave_holes(live.size()) {
    @leave_holes(live)
    return Forwarding { ranks: none }
  }

  ranks = live.ranks()
  @large.edit_stubs_above(0, (edit stub) => { stub = ranks.live_below(stub) })
  @slide(live, ranks)
  Forwarding { ranks }
}

// Sliding rewrites every field, so it's put off until the holes outweigh what's live. The holes
// mustn't take room that the host has been promised, but large arrays leave their share unused.
fn Space.can_leave_holes(self, live_size: Size) -> Bool {
  @top - live_size <= min(live_size, @large.extra)
}

// Gives each object the address that sliding would have.
fn Space.leave_holes(edit self, live: LiveMap) {
  var from = 0, address = 0
  while live.next_run(from) is some((start, end)) {
    @gaps.shift_from(start, address - start)
    address += end - start
    from = end
  }

  @lower_top(from)
}

fn Space.slide(edit self, live: LiveMap, ranks: Ranks) {
  var from = 0, top = 0
  while live.next_run(from) is some((start, end)) {
    forward_fields(edit @memory, start, end, object => ranks.live_below(object))
    move_down(edit @memory, start, top, end - start)
    top += end - start
    from = end
  }

  @lower_top(top)
}
