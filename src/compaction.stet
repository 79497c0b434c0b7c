// Collecting the whole space: marking what's live, and sliding it together.
//
// Sliding needs no second space, keeps objects in order, and never reads garbage.

part of space

// Says where a compaction put each object that survived it.
pub type Forwarding { ranks: Ranks }

// Nil stays nil, since no word is below it.
pub inline fn Forwarding.new_offset(self, object: Offset) -> Offset { @ranks.live_below(object) }

// Keeps all that the roots reach, and frees the rest. A root may be nil. The caller has to update
// the offsets that it holds.
pub fn Space.compact(edit self, take roots: List<Offset>) -> Forwarding {
  live = find_live(@memory[..@top], roots, @tuning.crowd)
  forwarding = Forwarding { ranks: live.ranks() }
  @large.sweep((stub, number) => {
    if not live.has(stub) { return none }
    @memory.store_le64(stub, u64(number))
    forwarding.new_offset(stub)
  })

  @gaps.clear()
  @slide(live, forwarding)
  forwarding
}

fn Space.slide(edit self, live: LiveMap, forwarding: Forwarding) {
  var from = 0, top = 0
  while live.next_run(from) is some((start, end)) {
    forward_fields(edit @memory, start, end, object => forwarding.new_offset(object))
    if start != top { @memory.copy_items(start, top, end - start) }
    top += end - start
    from = end
  }

  @lower_top(top)
}
