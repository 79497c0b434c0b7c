// What's true partway through a compaction.

part of space

// A marked space, and where its survivors will go.
spec data Slide {
  memory: List<u8>,
  top: Size,
  objects: Objects,
  blocks: List<u64>,
  ranks: Ranks,
  moves: Moves,
}

spec fn is_live(objects: Objects, blocks: [u64], object: Int) -> Bool {
  objects.has(object) and is_marked(blocks, object - word)
}

spec fn Slide.of(memory: [u8], top: Size, objects: Objects, blocks: [u64], ranks: Ranks) -> Slide {
  offsets = range_list(0, top + 1).map(object => {
    if is_live(objects, blocks, object) { Size.of(ranks.below(object)) else 0 } else { 0 }
  })

  Slide { memory, top, objects, blocks, ranks, moves: Moves { offsets } }
}

spec fn Slide.is_sound(self) -> Bool {
  opaque

  is_laid_out(@memory, @top, @objects)
    and is_closed(@memory, @objects, @blocks)
    and @top < @blocks.size * bytes_per_block
    and @ranks.count(@blocks)
    and @ranks.below(0) == 0
    and (every at: Int {
      if is_marked(@blocks, at) { 0 <= at < @top }
    })
    and every object: Int {
      @moves.keeps(object) == is_live(@objects, @blocks, object)
        and if @moves.keeps(object) {
          @moves.of(object) == @ranks.below(object) == @ranks.below(object - word) + word
        }
    }
}

proof fn slide_is_sound(memory: [u8], top: Size, objects: Objects, blocks: [u64], ranks: Ranks) {
  require is_laid_out(memory, top, objects), is_closed(memory, objects, blocks)
  require top < blocks.size * bytes_per_block, ranks.count(blocks)
  claim Slide.of(memory, top, objects, blocks, ranks).is_sound()

  plan = Slide.of(memory, top, objects, blocks, ranks)
  ranks.start(blocks)
  prove every object: Int {
    if is_live(objects, blocks, object) {
      word <= ranks.below(object) <= object
        and ranks.below(object) == ranks.below(object - word) + word
    }
  } by {
    if is_live(objects, blocks, object) { ranks.between(blocks, 0, object - word) }
  }

  prove every object: Int {
    plan.moves.of(object) == if is_live(objects, blocks, object) { ranks.below(object) } else { 0 }
  }
}

spec fn Slide.run(self, start: Int, end: Int) -> Run {
  Run { memory: @memory, objects: @objects, moves: @moves, start, end }
}

// The survivors below `from` have arrived, and now end at `top`. What's above is as it was.
spec fn Slide.has_reached(self, memory: [u8], from: Int, top: Int) -> Bool {
  opaque

  0 <= top <= from <= @top
    and from % word == 0
    and top % word == 0
    and top == @ranks.below(from)
    and (from == 0 or not is_marked(@blocks, from))
    and same_words_outside(@memory, memory, 0, from)
    and (every object: Int {
      if @moves.keeps(object) and object <= from {
        end_of(@memory, object) <= from and @moves.new_end(@memory, object) <= top
      }
    })
    and every object: Int {
      every at: Int {
        if @moves.keeps(object) and object <= from and is_word_of(@memory, object, at) {
          @moves.carry_word(@memory, memory, object, at)
        }
      }
    }
}

spec fn Slide.is_next_run(self, from: Int, start: Int, end: Int) -> Bool {
  0 <= from <= start < end <= 1 << 56
    and start % word == 0
    and end % word == 0
    and is_all(@blocks, from, start, false)
    and is_all(@blocks, start, end, true)
    and not is_marked(@blocks, end)
}

// A live word whose neighbor below is dead, or ends another object, is a header.
proof fn Slide.is_header(self, at: Int) {
  require @is_sound(), is_marked(@blocks, at)
  require at == 0
    or not is_marked(@blocks, at - word)
    or any object: Int { @objects.has(object) and end_of(@memory, object) == at }
  claim @moves.keeps(at + word)
}

proof fn Slide.has_run(self, memory: [u8], from: Int, top: Int, start: Int, end: Int) {
  require @is_sound(), @has_reached(memory, from, top), @is_next_run(from, start, end)
  claim @run(start, end).is_tiled() and @run(start, end).is_untouched(memory, start)
  claim 0 <= top <= start and end <= @top <= memory.size
  claim every object: Int {
    if @moves.spares(object) { @moves.of(object) == @ranks.below(object) }
  }

  claim every object: Int {
    if @moves.keeps(object) and from < object <= end {
      start < object and end_of(@memory, object) <= end
    }
  }

  prove is_marked(@blocks, start) and is_marked(@blocks, end - word)

  @is_header(start)
  prove every object: Int {
    if @run(start, end).has(object) { @moves.keeps(object) and end_of(@memory, object) <= end }
  }

  prove every object: Int {
    if @run(start, end).has(object) and end_of(@memory, object) < end {
      @objects.has(end_of(@memory, object) + word)
    }
  } by {
    if @run(start, end).has(object) and end_of(@memory, object) < end {
      @is_header(end_of(@memory, object))
    }
  }
}

proof fn Slide.advances(
  self,
  was: [u8],
  forwarded: [u8],
  memory: [u8],
  from: Int,
  top: Int,
  start: Int,
  end: Int,
) {
  require @is_sound(), @has_reached(was, from, top), @is_next_run(from, start, end)
  require @run(start, end).is_forwarded(forwarded, end),
    same_words_outside(was, forwarded, start, end)
  require same_words_outside(forwarded, memory, top, end)
  require every at: Int {
    if start <= at <= end - word { word_at(memory, at - start + top) == word_at(forwarded, at) }
  }

  claim @has_reached(memory, end, top + end - start)

  @has_run(was, from, top, start, end)
  @ranks.between(@blocks, from, start)
  @ranks.between(@blocks, start, end)
  prove every object: Int {
    if @moves.keeps(object) and from < object <= end { @moves.of(object) == object - start + top }
  } by {
    if @moves.keeps(object) and from < object <= end { @ranks.between(@blocks, start, object) }
  }

  prove every object: Int {
    every at: Int {
      if @moves.keeps(object) and object <= from and is_word_of(@memory, object, at) {
        @moves.carry_word(@memory, memory, object, at)
      }
    }
  }
}

proof fn Slide.ends(self, memory: [u8], from: Int, top: Int) {
  require @is_sound(), @has_reached(memory, from, top)
  require every at: Int { at < from or not is_marked(@blocks, at) }
  claim @moves.fit(@memory, @objects, top)
    and @moves.carry(@memory, memory)
    and top == live_bytes(@blocks, @top)

  unfold @is_sound()
  @ranks.are_live_bytes(@blocks, from)
  live_bytes_between(@blocks, from, @top)
  prove every object: Int {
    if @moves.keeps(object) {
      object <= from and @moves.of(object) % word == 0 and word <= @moves.of(object)
    }
  } by {
    if @moves.keeps(object) { @ranks.between(@blocks, 0, object - word) }
  }

  prove every first: Int {
    every second: Int {
      if @moves.keeps(first) and @moves.keeps(second) and first < second {
        @moves.new_end(@memory, first) <= @moves.of(second) - word
      }
    }
  } by {
    if @moves.keeps(first) and @moves.keeps(second) and first < second {
      @ranks.between(@blocks, first - word, end_of(@memory, first))
      @ranks.between(@blocks, end_of(@memory, first), second - word)
    }
  }
}

// The moves of a collection that leaves every survivor where it is.
spec fn staying(top: Size, objects: Objects, blocks: [u64]) -> Moves {
  opaque

  Moves {
    offsets: range_list(0, top + 1)
      .map(object => if is_live(objects, blocks, object) { Size.of(object) else 0 } else { 0 }),
  }
}

proof fn staying_is_safe(memory: [u8], top: Size, objects: Objects, blocks: [u64], new_top: Size) {
  spec moves = staying(top, objects, blocks)

  require is_laid_out(memory, top, objects), is_closed(memory, objects, blocks)
  require ends_at(blocks, new_top)

  claim every object: Int {
    moves.of(object) == if is_live(objects, blocks, object) { object } else { 0 }
  }

  claim moves.fit(memory, objects, new_top) and moves.carry(memory, memory)

  unfold is_covered(memory, objects, new_top - word)
  prove new_top <= top
  prove every object: Int {
    if moves.keeps(object) { end_of(memory, object) <= new_top }
  } by {
    prove if moves.keeps(object) { is_word_of(memory, object, end_of(memory, object) - word) }
  }
}

// Whether the last live word ends here.
spec fn ends_at(blocks: [u64], top: Int) -> Bool {
  top % word == 0
    and (top == 0 or is_marked(blocks, top - word))
    and every at: Int { at < top or not is_marked(blocks, at) }
}

spec fn same_but_stubs(before: [u8], after: [u8], stubs: [Stub]) -> Bool {
  after.size == before.size and every at: Int {
    at % word != 0
      or word_at(after, at) == word_at(before, at)
      or any stub in stubs { stub.offset == at }
  }
}

proof fn stubs_follow(
  had: LargeArrays,
  kept: LargeArrays,
  large: LargeArrays,
  blocks: [u64],
  moves: Moves,
) {
  require kept.are_survivors_of(had, blocks), large.stubs.size == kept.stubs.size
  require every number in 0..large.stubs.size { large.has_moved(number, kept, number, moves) }
  require every stub in had.stubs {
    moves.keeps(stub.offset) == is_marked(blocks, stub.offset - word)
  }

  claim follow_stubs(large, had, moves)
}

// Renumbering the stubs overwrites no other word of any survivor.
proof fn numbers_are_harmless(
  outline: Outline,
  before: [u8],
  had: LargeArrays,
  moves: Moves,
  top: Int,
  moved: [u8],
  after: [u8],
  large: LargeArrays,
) {
  require outline.describes(before), outline.stubs == had.stubs, follow_stubs(large, had, moves)
  require moves.fit(before, outline.objects, top),
    moves.carry(before, moved),
    same_but_stubs(moved, after, large.stubs)
  claim moves.carry(before, after)

  outline.is_laid_out(before)
  prove every object: Int {
    every at: Int {
      every stub in had.stubs {
        if moves.keeps(object)
            and moves.keeps(stub.offset)
            and is_word_of(before, object, at)
            and moves.of(stub.offset) == at - object + moves.of(object) {
          object == stub.offset and at == object
        }
      }
    }
  }
}

proof fn all_move(
  outline: Outline,
  before: [u8],
  had: LargeArrays,
  moves: Moves,
  top: Int,
  after: [u8],
  large: LargeArrays,
) {
  require outline.is_moved(before, had, moves, top, after, large)
  claim outline_after(moves, top, large.stubs).describes(after)
  claim moves.carry_headers(before, after) and moves.keep_order()
  claim every object: Int {
    if moves.keeps(object) {
      was = object_in(before, had, object)
      outline.objects.has(object)
        and moves.survivors().has(moves.of(object))
        and object_in(after, large, moves.of(object)) == was.after(moves)
        and every target in was.fields { moves.spares(target) }
    }
  } by {
    if moves.keeps(object) {
      outline.moves_object(before, had, moves, top, after, large, object)
    }
  }

  claim every object: Int {
    if moves.survivors().has(object) { object <= top and moves.of(moves.source(object)) == object }
  }

  outline.survives_moves(before, had, moves, top, after, large)
}

// No hole is ever marked, so what survives is no more than what was in use.
proof fn survivors_were_in_use(outline: Outline, memory: [u8], blocks: [u64]) {
  spec holes = outline.holes

  require outline.top <= 1 << 56,
    outline.describes(memory),
    is_closed(memory, outline.objects, blocks)

  claim live_bytes(blocks, outline.top)
    <= live_bytes(holes.live, holes.end) + outline.top - holes.end

  fewer_live_bytes(blocks, holes.live, holes.end)
  live_bytes_between(blocks, holes.end, outline.top)
}
