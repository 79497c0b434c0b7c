// What's true partway through a sweep.

part of space

spec fn Survivors.spares(self, offset: Int) -> Bool { offset <= @base or @objects.has(offset) }

// The same as `new_offset`.
spec fn Survivors.destination(self, object: Int) -> Int {
  if object <= @base {
    object
  } else {
    @base + Int(@moved_to.get((object - @base) / word) else 0) * word
  }
}

// Whether what the first `count` survivors refer to survives too.
spec fn Survivors.have_scanned(self, memory: [u8], count: Int, has_links: Bool) -> Bool {
  count <= @objects.size and every i in 0..count {
    every at: Int {
      if is_field(memory, @objects[i], at) {
        word_at(memory, at) <= @base or (has_links and @objects.has(Int(word_at(memory, at))))
      }
    }
  }
}

// A space whose nursery's survivors have been `found`.
spec data Sweep { memory: List<u8>, outline: Outline, found: List<Int> }

spec fn Sweep.is_sound(self) -> Bool {
  @outline.describes(@memory)
    and @memory.size <= 1 << 56
    and (every object in @found { @outline.objects.has(object) and object > @outline.nursery })
    and every second in 0..@found.size {
      every first in 0..second { @found[first] < @found[second] }
    }
}

// The top once the first `count` survivors have moved.
spec fn Sweep.top_after(self, count: Int) -> Int {
  if not 0 < count <= @found.size { return @outline.nursery }
  @top_after(count - 1) + header_at(@memory, @found[count - 1]).span()
}

// Where the first `count` survivors ended before they moved.
spec fn Sweep.old_top_after(self, count: Int) -> Int {
  if 0 < count <= @found.size { end_of(@memory, @found[count - 1]) } else { @outline.nursery }
}

proof fn Sweep.slides_down(self, count: Int) {
  require @is_sound(), 0 <= count <= @found.size
  claim 0
    <= @outline.nursery
    <= @top_after(count)
    <= @old_top_after(count)
    <= @outline.top
    <= @memory.size
  claim @top_after(count) % word == 0
  claim if count < @found.size {
    @old_top_after(count) <= @found[count] - word and @found[count] % word == 0
  }

  claim every earlier in 0..=count { @top_after(earlier) <= @top_after(count) }

  if count > 0 { @slides_down(count - 1) }
}

// The first `count` survivors' words have been copied, though no field has been updated.
spec fn Sweep.has_copied(self, memory: [u8], count: Int) -> Bool {
  opaque

  count <= @found.size
    and same_words_outside(@memory, memory, @outline.nursery, @old_top_after(count))
    and every i in 0..count {
      every at: Int {
        if is_word_of(@memory, @found[i], at) {
          word_at(memory, at - @found[i] + word + @top_after(i)) == word_at(@memory, at)
        }
      }
    }
}

proof fn Sweep.copies(self, was: [u8], memory: [u8], count: Int, object: Int) {
  require @is_sound(), 0 <= count < @found.size, object == @found[count], @has_copied(was, count)
  require same_words_outside(was, memory, @top_after(count), end_of(@memory, object))
  require every at: Int {
    if is_word_of(@memory, object, at) {
      word_at(memory, at - object + word + @top_after(count)) == word_at(was, at)
    }
  }

  claim @has_copied(memory, count + 1)

  @slides_down(count)
  prove every i in 0..count {
    @top_after(i) + header_at(@memory, @found[i]).span() <= @top_after(count)
      and @top_after(i) % word == 0
  } by {
    @slides_down(i)
    prove @top_after(i + 1) <= @top_after(count)
  }

  prove every i in 0..count {
    @found[i] % word == 0 and header_at(@memory, @found[i]).span() % word == 0
  } by {
    @outline.locates(@memory, @found[i])
  }
}

// Where `object` is among the survivors.
spec fn Sweep.index(self, object: Int) -> Int {
  opaque

  claim -1 <= result < @found.size
    and if result >= 0 {
      @found[result] == object
    } else {
      every other in @found { other != object }
    }

  @found.find_where(other => other == object) else -1
}

spec fn Sweep.destination(self, object: Int) -> Int {
  if @outline.is_old(object) {
    object
  } else if @index(object) >= 0 {
    @top_after(@index(object)) + word
  } else {
    0
  }
}

spec fn Sweep.moves(self) -> Moves {
  opaque

  size = Size.of(@outline.top) else 0
  Moves { offsets: range_list(0, size + 1).map(object => Size.of(@destination(object)) else 0) }
}

spec fn Sweep.top(self) -> Int { @top_after(@found.size) }

proof fn Sweep.places(self, object: Int) {
  spec moves = @moves()

  require @is_sound()

  claim moves.of(object) == @destination(object)
    and moves.keeps(object) == (@outline.is_old(object) or @index(object) >= 0)
  claim if moves.keeps(object) {
    @outline.objects.has(object)
      and moves.of(object) % word == 0
      and word <= moves.of(object)
      and moves.new_end(@memory, object) <= @top()
  }

  claim if @outline.is_old(object) { end_of(@memory, object) <= @outline.nursery }
  claim if @index(object) >= 0 {
    @outline.nursery < moves.of(object)
      and moves.new_end(@memory, object) == @top_after(@index(object) + 1)
  }

  @slides_down(@found.size)
  if @index(object) >= 0 {
    @slides_down(@index(object))
    prove @top_after(@index(object) + 1) <= @top()
  }

  prove 0 <= @destination(object) <= @outline.top
}

proof fn Sweep.keeps_order(self, first: Int, second: Int) {
  require @is_sound()
  claim if @moves().keeps(first) and @moves().keeps(second) and first < second {
    @moves().new_end(@memory, first) <= @moves().of(second) - word
  }

  @places(first)
}

proof fn Sweep.fits(self) {
  spec moves = @moves()

  require @is_sound()

  claim moves.fit(@memory, @outline.objects, @top()) and moves.keep_order() and moves.of(nil) == nil
  claim every object: Int {
    if @outline.is_old(object) { moves.of(object) == object }
  }

  claim every i, object in @found {
    moves.of(object) == @top_after(i) + word and moves.keeps(object)
  } by {
    @places(object)
  }

  claim every object: Int {
    if moves.keeps(object) { @outline.is_old(object) or @found.has(object) }
  }

  @slides_down(@found.size)
  prove every object: Int {
    if moves.keeps(object) {
      @outline.objects.has(object)
        and moves.of(object) % word == 0
        and word <= moves.of(object)
        and moves.new_end(@memory, object) <= @top()
    }
  } by {
    @places(object)
  }

  prove every first: Int {
    every second: Int {
      if moves.keeps(first) and moves.keeps(second) and first < second {
        moves.new_end(@memory, first) <= moves.of(second) - word
      }
    }
  } by {
    @keeps_order(first, second)
  }
}

proof fn Sweep.copies_word(self, memory: [u8], object: Int, at: Int) {
  require @is_sound(), @has_copied(memory, @found.size)
  claim memory.size == @memory.size
  claim if @moves().keeps(object) and is_word_of(@memory, object, at) {
    word_at(memory, at - object + @moves().of(object)) == word_at(@memory, at)
  }
}

// The nursery's survivors refer only to what survives, and without `has_links`, only to old
// objects.
spec fn Sweep.is_closed(self, has_links: Bool) -> Bool {
  every object in @found {
    every at: Int {
      if is_field(@memory, object, at) {
        word_at(@memory, at) <= @outline.nursery
          or (has_links and @index(word_at(@memory, at)) >= 0)
      }
    }
  }
}

spec fn Sweep.run(self, copied: [u8]) -> Run {
  Run {
    memory: copied,
    objects: @moves().survivors(),
    moves: @moves(),
    start: @outline.nursery,
    end: @top(),
  }
}

proof fn Sweep.spares_target(self, object: Int, at: Int) {
  spec target = Int(word_at(@memory, at))

  require @is_sound(), @outline.objects.has(object), is_field(@memory, object, at)

  claim if target <= @outline.nursery { @moves().of(target) == target and @moves().spares(target) }
  claim if @index(target) >= 0 { @moves().spares(target) }

  @outline.is_laid_out(@memory)
  @places(target)
}

proof fn Sweep.has_run(self, copied: [u8], has_links: Bool) {
  spec (moves, run) = (@moves(), @run(copied))

  require @is_sound(), @is_closed(has_links), @has_copied(copied, @found.size)

  claim run.is_tiled() and moves.carry_headers(@memory, copied)

  @fits()
  @outline.is_laid_out(@memory)
  moves.have_survivors()
  prove every object: Int {
    if moves.keeps(object) {
      header_at(copied, moves.of(object)) == header_at(@memory, object)
    }
  }

  moves.keep_apart(@memory, @outline.objects, copied, @top())
  prove run.start == run.end or run.has(run.start + word) by {
    if @found.size > 0 { @places(@found[0]) }
  }

  prove every object: Int {
    if run.has(object) {
      end_of(copied, object) == run.end or run.has(end_of(copied, object) + word)
    }
  } by {
    @places(moves.source(object))
  }

  prove every object: Int {
    every at: Int {
      if run.has(object) and is_field(copied, object, at) { moves.spares(word_at(copied, at)) }
    }
  } by {
    if run.has(object) and is_field(copied, object, at) {
      (source, from) = (moves.source(object), at - object + moves.source(object))
      @places(source)
      @spares_target(source, from)
    }
  }
}

// The remembered fields before `count` have been updated, and no other word has changed.
spec fn Sweep.has_updated(self, before: [u8], after: [u8], count: Int) -> Bool {
  after.size == before.size and count <= @outline.remembered.size and every at: Int {
    if at % word == 0 {
      word_at(after, at)
        == if any i in 0..count { @outline.remembered[i] == at } {
          Int(@moves().of(word_at(@memory, at)))
        } else {
          Int(word_at(before, at))
        }
    }
  }
}

// A remembered field is below the nursery, and is no other object's word.
proof fn Sweep.has_remembered(self, at: Int, object: Int) {
  require @is_sound(), any field in @outline.remembered { field == at }
  claim 0 <= at < @outline.nursery
    and at % word == 0
    and is_nil_or_in(word_at(@memory, at), @outline.objects)
  claim if @outline.objects.has(object) and is_word_of(@memory, object, at) {
    is_field(@memory, object, at)
  }
}

spec fn Sweep.is_done(self, copied: [u8], forwarded: [u8], after: [u8], has_links: Bool) -> Bool {
  @is_sound()
    and @is_closed(has_links)
    and @has_copied(copied, @found.size)
    and (every at in @outline.remembered {
      word_at(@memory, at) <= @outline.nursery or @index(word_at(@memory, at)) >= 0
    })
    and (if has_links {
      @run(copied).is_forwarded(forwarded, @top())
        and same_words_outside(copied, forwarded, @outline.nursery, @top())
    } else {
      forwarded == copied
    })
    and @has_updated(forwarded, after, @outline.remembered.size)
}

proof fn Sweep.carries_word(
  self,
  copied: [u8],
  forwarded: [u8],
  after: [u8],
  has_links: Bool,
  object: Int,
  at: Int,
) {
  spec moves = @moves()

  require @is_done(copied, forwarded, after, has_links),
    moves.keeps(object),
    is_word_of(@memory, object, at)

  claim moves.carry_word(@memory, after, object, at)

  to = at - object + moves.of(object)
  @places(object)
  if is_field(@memory, object, at) { @spares_target(object, at) }
  if any field in @outline.remembered { field == to } { @has_remembered(to, object) }
  if not @outline.is_old(object) {
    @copies_word(copied, object, object - word)
    prove @run(copied).has(moves.of(object)) and is_word_of(copied, moves.of(object), to)
  }
}

proof fn Sweep.carries(
  self,
  copied: [u8],
  forwarded: [u8],
  after: [u8],
  has_links: Bool,
  had: LargeArrays,
  large: LargeArrays,
) {
  spec moves = @moves()

  require @is_done(copied, forwarded, after, has_links),
    @outline.stubs == had.stubs,
    large.stubs.size == had.stubs.size
  require every number, stub in had.stubs {
    moves.keeps(stub.offset) and large.has_moved(number, had, number, moves)
  }

  claim @outline.is_moved(@memory, had, moves, @top(), after, large)

  @fits()
  @copies_word(copied, 0, 0)
  prove every object: Int {
    every at: Int {
      if moves.keeps(object) and is_word_of(@memory, object, at) {
        moves.carry_word(@memory, after, object, at)
      }
    }
  } by {
    if moves.keeps(object) and is_word_of(@memory, object, at) {
      @carries_word(copied, forwarded, after, has_links, object, at)
    }
  }

  prove every number, stub in large.stubs { word_at(after, stub.offset) == number } by {
    was = had.stubs[number].offset
    unfold @outline.describes(@memory)
    prove is_word_of(@memory, was, was) and moves.carry_word(@memory, after, was, was)
  }
}

proof fn seeds_are_objects(outline: Outline, memory: [u8]) {
  require outline.describes(memory)
  claim are_sound(memory, outline.objects)
    and outline.nursery % word == 0
    and 0 <= outline.nursery <= outline.top
  claim every stub in outline.stubs { outline.objects.has(stub.offset) }
  claim every at in outline.remembered {
    at % word == 0 and is_nil_or_in(word_at(memory, at), outline.objects)
  }
}

// The holes are all below the nursery, where nothing has moved.
proof fn Sweep.avoids_holes(self, after: [u8], stubs: [Stub]) {
  spec (moves, holes) = (@moves(), @outline.holes)
  spec next = outline_after(moves, @top(), stubs)

  require @is_sound(), next.describes(after), moves.carry_headers(@memory, after)

  claim Outline { ..next, holes }.describes(after)

  unfold @outline.describes(@memory)
  prove every object: Int {
    if moves.keeps(object) {
      @outline.objects.has(object)
        and (moves.of(object) == object or moves.of(object) - word >= holes.end)
    }
  } by {
    @places(object)
  }

  moves_avoid(@memory, after, moves, next, holes)
}
