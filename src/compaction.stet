// Collecting the whole space: marking what's live, and sliding it together.
//
// Sliding needs no second space, keeps objects in order, and never reads garbage.

part of space

// Says where a compaction put each object that survived it. It has no ranks if nothing moved.
pub type Forwarding { ranks: Ranks?, pub readonly moves: ProofOnly<Moves> }
  claim every object: Int {
    if @moves.spares(object) {
      @moves.of(object) == if @ranks is some(ranks) { ranks.below(object) } else { object }
    }
  }

// Nil stays nil, since no word is below it.
pub inline fn Forwarding.new_offset(self, object: Offset) -> Offset {
  claim if @moves.spares(object) { result == @moves.of(object) }

  if @ranks is some(ranks) { ranks.live_below(object) } else { object }
}

// Keeps all that the roots reach, and frees the rest. A root may be nil. The caller has to update
// the offsets that it holds.
pub fn Space.compact(edit self, take roots: List<Offset>) -> Forwarding {
  proved require @is_sound(), every root in roots { root == nil or @has(root) }
  claim @has_moved(old self, result.moves) and every root in roots { result.moves.spares(root) }
  claim @used() <= (old self).used()

  // Whatever came before, the large arrays and the spare buffers together fit in the capacity.
  claim @large.extra + @large.buffers.spare_bytes <= @capacity()

  spec outline = @outline()
  live = find_live(@memory, @top, roots, @tuning.crowd, @objects)
  @large.retain(live)
  (top, forwarding) = move_survivors(edit @memory, edit @gaps, live, @top, @large.extra, @objects)
  @large.limit_spares(@memory.size - top)
  spec kept = @large
  spec moved = @memory
  @large.forward(0, stub => forwarding.new_offset(stub), forwarding.moves)
  renumber(edit @memory, @large)
  proof stubs_follow(old @large, kept, @large, live.blocks, forwarding.moves)
  proof numbers_are_harmless(
    outline,
    old @memory,
    old @large,
    forwarding.moves,
    top,
    moved,
    @memory,
    @large,
  )
  proof all_move(outline, old @memory, old @large, forwarding.moves, top, @memory, @large)

  spec holes = if forwarding.ranks is none {
    Holes { end: top, live: live.blocks }
  } else {
    Holes {}
  }

  spec next = outline_after(forwarding.moves, top, @large.stubs)
  proof moves_avoid(old @memory, @memory, forwarding.moves, next, holes)
  proof survivors_were_in_use(outline, old @memory, live.blocks)
  (@top, @cleared, @limit, @nursery) = (top, top, top, top)
  @remembered.clear()
  @objects = proof_only(forwarding.moves.survivors())
  @headers = proof_only(@memory)
  @holes = proof_only(holes)
  forwarding
}

// Returns the new top, and where the survivors are. `unused` is the large arrays' share of the
// memory.
fn move_survivors(
  edit memory: [u8],
  edit gaps: Gaps,
  live: LiveMap,
  top: Size,
  unused: Size,
  objects: ProofOnly<Objects>,
) -> (Size, Forwarding) {
  proved require is_laid_out(memory, top, objects),
    is_closed(memory, objects, live.blocks),
    top < live.blocks.size * bytes_per_block
  claim result.1.moves.fit(old memory, objects, result.0)
    and result.1.moves.carry(old memory, memory)
  claim every object: Int {
    result.1.moves.keeps(object) == is_live(objects, live.blocks, object)
  }

  claim result.0 + gaps.last_shift == live_bytes(live.blocks, top)
  claim if result.1.ranks is none {
    live_bytes(live.blocks, result.0) == live_bytes(live.blocks, top)
  } else {
    gaps.last_shift == 0
  }

  gaps.clear()
  if can_leave_holes(top, live.size(), unused) {
    end = leave_holes(edit gaps, live)
    proof staying_is_safe(memory, top, objects, live.blocks, end)
    proof live_bytes_between(live.blocks, end, top)
    return (end, Forwarding { ranks: none, moves: proof_only(staying(top, objects, live.blocks)) })
  }

  ranks = live.ranks()
  spec plan = Slide.of(memory, top, objects, live.blocks, ranks)
  proof slide_is_sound(memory, top, objects, live.blocks, ranks)
  end = slide(edit memory, live, ranks, proof_only(plan))
  (end, Forwarding { ranks, moves: proof_only(plan.moves) })
}

fn renumber(edit memory: [u8], large: LargeArrays) {
  proved require every stub in large.stubs { stub.offset % word == 0 }
  claim are_numbered(memory, large.stubs) and same_but_stubs(old memory, memory, large.stubs)

  for number in 0..large.count() { store_word(edit memory, large.stub(number), u64(number)) }
}

// Sliding rewrites every field, so it's put off until the holes outweigh what's live. The holes
// mustn't take room that the host has been promised, but large arrays leave their share unused.
fn can_leave_holes(top: Size, live_size: Size, unused: Size) -> Bool {
  top - live_size <= min(live_size, unused)
}

// Gives each object the address that sliding would have. Returns the new top.
fn leave_holes(edit gaps: Gaps, live: LiveMap) -> Size {
  proved require gaps.last_shift == 0
  claim result + gaps.last_shift == live_bytes(live.blocks, result) and ends_at(live.blocks, result)

  var from = 0, address = 0
  while live.next_run(from) is some((start, end)) {
    invariant address == from + gaps.last_shift and address == live_bytes(live.blocks, from)

    proof {
      live_bytes_between(live.blocks, from, start)
      live_bytes_between(live.blocks, start, end)
    }

    gaps.shift_from(start, address - start)
    address += end - start
    from = end
  }

  from
}

// Returns the new top.
fn slide(edit memory: [u8], live: LiveMap, ranks: Ranks, plan: ProofOnly<Slide>) -> Size {
  proved require plan.is_sound(),
    plan.memory == memory,
    plan.blocks == live.blocks,
    identical(plan.ranks, ranks)
  claim plan.moves.fit(old memory, plan.objects, result)
    and plan.moves.carry(old memory, memory)
    and result == live_bytes(plan.blocks, plan.top)

  var from = 0, top = 0
  while live.next_run(from) is some((start, end)) {
    // The survivors below `from` have arrived, and nothing above it has been overwritten.
    invariant plan.has_reached(memory, from, top)

    spec was = memory
    proof plan.has_run(memory, from, top, start, end)
    forward_fields(
      edit memory,
      start,
      end,
      object => ranks.live_below(object),
      proof_only(plan.run(start, end)),
    )
    spec forwarded = memory
    move_down(edit memory, start, top, end - start)
    proof plan.advances(was, forwarded, memory, from, top, start, end)
    top += end - start
    from = end
  }

  proof plan.ends(memory, from, top)
  top
}
