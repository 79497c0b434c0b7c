// Collecting the whole space: marking what's live, and sliding it together.
//
// Sliding needs no second space, keeps objects in order, and never reads garbage.

part of space

// Says where a compaction put each object that survived it. It has no ranks if nothing moved.
pub type Forwarding { ranks: Ranks? }

// Nil stays nil, since no word is below it.
pub inline fn Forwarding.new_offset(self, object: Offset) -> Offset {
  if @ranks is some(ranks) { ranks.live_below(object) } else { object }
}

// Keeps all that the roots reach, and frees the rest. A root may be nil. The caller has to update
// the offsets that it holds.
pub fn Space.compact(edit self, take roots: List<Offset>) -> Forwarding {
  claim @used() <= (old self).used()

  used_before = @used()
  live = find_live(@memory, @top, roots, @tuning.crowd, @objects)
  @large.retain((stub, number) => {
    if live.has(stub) { @memory.store_le64(stub, u64(number)) }
    live.has(stub)
  })

  @gaps.clear()
  ranks = if can_leave_holes(@top, live.size(), @large.extra) { none } else { some(live.ranks()) }
  top = if ranks is some(moves) {
    @large.edit_stubs_above(0, (edit stub) => { stub = moves.live_below(stub) })
    proof slide_is_sound(@memory, @top, @objects, live.blocks, moves)
    slide(
      edit @memory,
      live,
      moves,
      proof_only(Slide.of(@memory, @top, @objects, live.blocks, moves)),
    )
  } else {
    end = leave_holes(edit @gaps, live)
    proof staying_is_safe(@memory, @top, @objects, live.blocks, end)
    end
  }

  // Marking isn't proved, so the space's claim on its capacity rests on this test.
  if top + @gaps.last_shift + @large.extra > used_before { panic("only what's in use can survive") }
  (@top, @cleared, @limit) = (top, top, top)
  @promote_nursery()
  Forwarding { ranks }
}

// Sliding rewrites every field, so it's put off until the holes outweigh what's live. The holes
// mustn't take room that the host has been promised, but large arrays leave their share unused.
fn can_leave_holes(top: Size, live_size: Size, unused: Size) -> Bool {
  top - live_size <= min(live_size, unused)
}

// Gives each object the address that sliding would have. Returns the new top.
fn leave_holes(edit gaps: Gaps, live: LiveMap) -> Size {
  proved require gaps.last_shift == 0
  claim result + gaps.last_shift >= 0 and ends_at(live.blocks, result)

  var from = 0, address = 0
  while live.next_run(from) is some((start, end)) {
    invariant address == from + gaps.last_shift and address >= 0
    invariant from % word == 0 and (from == 0 or is_marked(live.blocks, from - word))

    gaps.shift_from(start, address - start)
    address += end - start
    from = end
  }

  from
}

// Returns the new top.
fn slide(edit memory: [u8], live: LiveMap, ranks: Ranks, plan: ProofOnly<Slide>) -> Size {
  proved require plan.is_sound(),
    plan.memory == memory,
    plan.blocks == live.blocks,
    identical(plan.ranks, ranks)
  claim plan.moves.fit(old memory, plan.objects, result)
    and plan.moves.carry(old memory, memory)
    and result <= plan.top

  var from = 0, top = 0
  proof plan.begins()
  while live.next_run(from) is some((start, end)) {
    invariant plan.has_reached(memory, from, top)
    invariant from % word == 0

    spec was = memory
    proof plan.has_run(memory, from, top, start, end)
    forward_fields(
      edit memory,
      start,
      end,
      object => ranks.live_below(object),
      proof_only(plan.run(start, end)),
    )
    spec forwarded = memory
    move_down(edit memory, start, top, end - start)
    proof plan.advances(was, forwarded, memory, from, top, start, end)
    top += end - start
    from = end
  }

  proof plan.ends(memory, from, top)
  top
}
