// What's true partway through marking.

part of marking

// Between rounds, an object has been found if it's marked or pending.
spec fn is_found(blocks: [u64], pending: [Int], object: Int) -> Bool {
  object == 0 or is_marked(blocks, object - word) or pending.has(object)
}

// All that's marked has been visited, and all that it refers to has been found.
spec fn is_between_rounds(memory: [u8], objects: Objects, blocks: [u64], pending: [Int]) -> Bool {
  (every object in pending { is_nil_or_in(object, objects) })
    and (every at: Int {
      if is_marked(blocks, at) { is_covered(memory, objects, at) }
    })
    and every object: Int {
      every at: Int {
        if objects.has(object) and is_word_of(memory, object, at) {
          if is_marked(blocks, object - word) {
            is_marked(blocks, at)
              and if is_field(memory, object, at) { is_found(blocks, pending, word_at(memory, at)) }
          } else {
            not is_marked(blocks, at) or pending.has(object)
          }
        }
      }
    }
}

// What one region started its round with. Its blocks count from `base`.
spec data Round { memory: List<u8>, objects: Objects, base: Int, before: List<u64> }

spec fn Round.is_sound(self) -> Bool {
  are_sound(@memory, @objects) and @base >= 0 and @base % bytes_per_block == 0
}

spec fn Round.marks(self, blocks: [u64], at: Int) -> Bool { is_marked(blocks, at - @base) }

spec fn Round.adds(self, blocks: [u64], at: Int) -> Bool {
  @marks(blocks, at) and not @marks(@before, at)
}

spec fn Round.has_found(self, blocks: [u64], left: [Int], object: Int) -> Bool {
  object == 0 or @marks(blocks, object - word) or left.has(object)
}

spec fn Round.limit(self) -> Int { @base + @before.size * bytes_per_block }

// What the object's fields before `end` refer to has been found.
spec fn Round.has_followed(self, blocks: [u64], left: [Int], object: Int, end: Int) -> Bool {
  every at: Int {
    if is_field(@memory, object, at) and at < end { @has_found(blocks, left, word_at(@memory, at)) }
  }
}

// No mark is lost, and each new one is a word of an object that has been found.
spec fn Round.marks_only_found(self, blocks: [u64], left: [Int]) -> Bool {
  blocks.size == @before.size
    and (every object in left { @objects.has(object) })
    and (every at: Int {
      if is_marked(@before, at) { is_marked(blocks, at) }
    })
    and (every at: Int {
      if @adds(blocks, at) { is_covered(@memory, @objects, at) }
    })
    and every object: Int {
      every at: Int {
        if @objects.has(object) and is_word_of(@memory, object, at) and @adds(blocks, at) {
          @marks(blocks, object - word)
        }
      }
    }
}

// The overhang is empty, or else it's the marked object that reaches the region's end.
spec fn Round.is_overhang(self, blocks: [u64], left: [Int], overhang: (Int, Int)) -> Bool {
  overhang == (0, 0)
    or (@objects.has(overhang.0 + word)
      and overhang.1 == end_of(@memory, overhang.0 + word)
      and overhang.0 < @limit() <= overhang.1
      and @marks(blocks, overhang.0)
      and @has_followed(blocks, left, overhang.0 + word, overhang.1))
}

// Each newly marked object that isn't `waiting` has been visited.
spec fn Round.has_visited(self, blocks: [u64], leftovers: Leftovers, waiting: [Int]) -> Bool {
  every object: Int {
    every at: Int {
      if @objects.has(object)
          and is_word_of(@memory, object, at)
          and @adds(blocks, object - word)
          and not waiting.has(object) {
        (@marks(blocks, at) or leftovers.overhang.0 <= at < leftovers.overhang.1)
          and if is_field(@memory, object, at) {
            @has_found(blocks, leftovers.objects, word_at(@memory, at))
          }
      }
    }
  }
}

spec fn Round.is_under_way(self, blocks: [u64], leftovers: Leftovers, waiting: [Int]) -> Bool {
  opaque

  @marks_only_found(blocks, leftovers.objects)
    and @is_overhang(blocks, leftovers.objects, leftovers.overhang)
    and @has_visited(blocks, leftovers, waiting)
    and every object in waiting { @objects.has(object) and @adds(blocks, object - word) }
}

// The objects that were still waiting have been unmarked, and are among the leftovers.
spec fn Round.is_finished(self, blocks: [u64], leftovers: Leftovers, roots: [Int]) -> Bool {
  opaque

  (left, (start, end)) = (leftovers.objects, leftovers.overhang)
  blocks.size == @before.size
    and (every object in left { @objects.has(object) })
    and (every at: Int {
      if is_marked(@before, at) { is_marked(blocks, at) }
    })
    and (every at: Int {
      if @adds(blocks, at) { is_covered(@memory, @objects, at) }
    })
    and (every object: Int {
      every at: Int {
        if @objects.has(object) and is_word_of(@memory, object, at) and @adds(blocks, at) {
          @has_found(blocks, left, object)
        }
      }
    })
    and ((start, end) == (0, 0)
      or (@objects.has(start + word)
        and end == end_of(@memory, start + word)
        and @limit() <= end
        and @has_followed(blocks, left, start + word, end)))
    and @has_visited(blocks, leftovers, [])
    and every root in roots {
      if @base <= root - word < @limit() { @has_found(blocks, left, root) }
    }
}

spec fn marks_more(blocks: [u64], before: [u64], start: Int, end: Int) -> Bool {
  blocks.size == before.size and every at: Int {
    is_marked(blocks, at) == (is_marked(before, at) or (start <= at < end and at % word == 0))
  }
}

// An object's header is marked, and it waits its turn.
proof fn Round.finds(
  self,
  was: [u64],
  blocks: [u64],
  leftovers: Leftovers,
  waited: [Int],
  waiting: [Int],
  object: Int,
) {
  require @is_sound(), @is_under_way(was, leftovers, waited), @objects.has(object)
  require blocks.size == was.size, @marks(blocks, object - word)
  require every at: Int {
    at == object - word - @base or is_marked(blocks, at) == is_marked(was, at)
  }

  require every other in waited { waiting.has(other) }
  require every other in waiting {
    waited.has(other) or (other == object and not @marks(was, object - word))
  }

  require @marks(was, object - word) or waiting.has(object)

  claim @is_under_way(blocks, leftovers, waiting)

  prove is_word_of(@memory, object, object - word)
  prove @marks_only_found(blocks, leftovers.objects)
  prove @has_visited(blocks, leftovers, waiting)
}

// The rest of a waiting object is marked.
proof fn Round.fills(
  self,
  was: [u64],
  blocks: [u64],
  leftovers: Leftovers,
  waiting: [Int],
  object: Int,
) {
  require @is_sound(), @is_under_way(was, leftovers, waiting), waiting.has(object)
  require marks_more(blocks, was, object - word - @base, end_of(@memory, object) - @base)
  claim @is_under_way(blocks, leftovers, waiting)

  unfold @is_under_way(was, leftovers, waiting)

  prove @has_visited(blocks, leftovers, waiting)
}

// Only one object can reach the region's end, so no other overhang is forgotten.
proof fn Round.overhangs(
  self,
  blocks: [u64],
  was: Leftovers,
  leftovers: Leftovers,
  waiting: [Int],
  object: Int,
) {
  require @is_sound(), @is_under_way(blocks, was, waiting), waiting.has(object)
  require leftovers.objects == was.objects
  require leftovers.overhang.0 == object - word, leftovers.overhang.1 == end_of(@memory, object)
  require leftovers.overhang.1 >= @limit()
  require @has_followed(blocks, leftovers.objects, object, end_of(@memory, object))
  claim @is_under_way(blocks, leftovers, waiting)

  unfold @is_under_way(blocks, was, waiting)
}

proof fn Round.hands_on(
  self,
  blocks: [u64],
  was: Leftovers,
  leftovers: Leftovers,
  waiting: [Int],
  object: Int,
) {
  require @is_under_way(blocks, was, waiting), @objects.has(object)
  require leftovers.objects == was.objects + [object], leftovers.overhang == was.overhang
  claim @is_under_way(blocks, leftovers, waiting)
}

// An object can stop waiting once it has been visited.
proof fn Round.finishes(
  self,
  blocks: [u64],
  leftovers: Leftovers,
  waited: [Int],
  waiting: [Int],
  object: Int,
) {
  require @is_under_way(blocks, leftovers, waited)
  require @has_followed(blocks, leftovers.objects, object, end_of(@memory, object))
  require every at: Int {
    if is_word_of(@memory, object, at) {
      @marks(blocks, at) or leftovers.overhang.0 <= at < leftovers.overhang.1
    }
  }

  require every other in waiting { waited.has(other) }
  require every other in waited { other == object or waiting.has(other) }
  claim @is_under_way(blocks, leftovers, waiting)
}

proof fn Round.reorders(self, blocks: [u64], leftovers: Leftovers, waited: [Int], waiting: [Int]) {
  require @is_under_way(blocks, leftovers, waited)
  require is_permutation(waited, waiting)
  claim @is_under_way(blocks, leftovers, waiting)
}

proof fn Round.ends(
  self,
  was: [u64],
  blocks: [u64],
  had: Leftovers,
  leftovers: Leftovers,
  waiting: [Int],
  roots: [Int],
) {
  require @is_sound(), @is_under_way(was, had, waiting)
  require leftovers.objects == had.objects + waiting, leftovers.overhang == had.overhang
  require every root in roots {
    if @base <= root - word < @limit() { @marks(was, root - word) }
  }

  require blocks.size == was.size
  require every at: Int {
    is_marked(blocks, at) == (is_marked(was, at) and not waiting.has(at + @base + word))
  }

  claim @is_finished(blocks, leftovers, roots)

  prove every object: Int {
    if @has_found(was, had.objects, object) { @has_found(blocks, leftovers.objects, object) }
  }

  prove @has_visited(blocks, leftovers, [])
}

proof fn Round.has_waiting(self, blocks: [u64], leftovers: Leftovers, waiting: [Int]) {
  require @is_under_way(blocks, leftovers, waiting)
  claim every object in waiting { @objects.has(object) }
}

spec fn is_queue(queue: [Int], first: Int, end: Int, queued: [Int]) -> Bool {
  queue.size == queue_size
    and 0 <= first
    and queued.size == end - first <= queue_size
    and every i in 0..queued.size { queue[(first + i) % queue_size] == queued[i] }
}

spec fn is_ready(memory: [u8], objects: Objects, blocks: [u64], pending: [Int]) -> Bool {
  are_sound(memory, objects)
    and are_below(memory, blocks.size * bytes_per_block - 1, objects)
    and is_between_rounds(memory, objects, blocks, pending)
}

spec fn has_advanced(
  memory: [u8],
  objects: Objects,
  before: [u64],
  roots: [Int],
  blocks: [u64],
  pending: [Int],
) -> Bool {
  blocks.size == before.size
    and is_between_rounds(memory, objects, blocks, pending)
    and every object: Int {
      if is_found(before, roots, object) { is_found(blocks, pending, object) }
    }
}

proof fn one_region_advances(
  memory: [u8],
  objects: Objects,
  before: [u64],
  roots: [Int],
  blocks: [u64],
  leftovers: Leftovers,
) {
  spec round = Round { memory, objects, base: 0, before }

  require is_ready(memory, objects, before, roots), round.is_finished(blocks, leftovers, roots)

  claim has_advanced(memory, objects, before, roots, blocks, leftovers.objects)

  unfold round.is_finished(blocks, leftovers, roots)
  prove leftovers.overhang == (0, 0)
  prove every object: Int {
    if is_found(before, roots, object) { is_found(blocks, leftovers.objects, object) }
  }
}

spec fn are_bounds(bounds: [Int], size: Int) -> Bool {
  bounds.size == regions + 1
    and bounds[0] == 0
    and bounds[regions] == size
    and every region in 0..regions { 0 <= bounds[region] <= bounds[region + 1] <= size }
}

// A round on all cores: the map `before` it, and as the regions left it.
spec data Rounds {
  memory: List<u8>,
  objects: Objects,
  roots: List<Int>,
  bounds: List<Int>,
  before: List<u64>,
  marked: List<u64>,
  leftovers: List<Leftovers>,
}

spec fn Rounds.round(self, start: Int, end: Int) -> Round {
  require 0 <= start <= end <= @before.size

  Round {
    memory: @memory,
    objects: @objects,
    base: start * bytes_per_block,
    before: @before[start..end],
  }
}

spec fn Rounds.have_finished(self) -> Bool {
  is_ready(@memory, @objects, @before, @roots)
    and are_bounds(@bounds, @before.size)
    and @marked.size == @before.size
    and @leftovers.size == regions
    and every region in 0..regions {
      (start, end) = (@bounds[region], @bounds[region + 1])
      @round(start, end).is_finished(@marked[start..end], @leftovers[region], @roots)
    }
}

spec fn overhangs(leftovers: Leftovers, at: Int) -> Bool {
  leftovers.overhang.0 <= at < leftovers.overhang.1 and at % word == 0
}

spec fn Rounds.have_merged(self, count: Int, blocks: [u64], pending: [Int]) -> Bool {
  require 0 <= count <= @leftovers.size

  blocks.size == @marked.size
    and (every object in pending {
      any i in 0..count { @leftovers[i].objects.has(object) }
    })
    and (every i in 0..count {
      every object in @leftovers[i].objects { pending.has(object) }
    })
    and every at: Int {
      is_marked(blocks, at)
        == (is_marked(@marked, at) or any i in 0..count { overhangs(@leftovers[i], at) })
    }
}

proof fn Rounds.overhang_whole_words(self) {
  require @have_finished()
  claim every leftovers in @leftovers {
    (start, end) = leftovers.overhang
    start % word == 0 and end % word == 0 and start <= end
  }
}

// If the word at `at` is newly marked, it belongs to an object that's been found. If it's that
// object's header, the object has been visited.
spec fn Rounds.explain(self, blocks: [u64], pending: [Int], at: Int) -> Bool {
  is_covered(@memory, @objects, at)
    and (every object: Int {
      if @objects.has(object) and is_word_of(@memory, object, at) {
        is_found(blocks, pending, object)
      }
    })
    and every other: Int {
      if @objects.has(at + word) and is_word_of(@memory, at + word, other) {
        is_marked(blocks, other)
          and if is_field(@memory, at + word, other) {
            is_found(blocks, pending, word_at(@memory, other))
          }
      }
    }
}

proof fn part_is_marked(blocks: [u64], start: Int, end: Int) {
  require 0 <= start <= end <= blocks.size
  claim every at: Int {
    is_marked(blocks[start..end], at - start * bytes_per_block)
      == (start * bytes_per_block <= at < end * bytes_per_block and is_marked(blocks, at))
  }
}

// What one region's round means for the whole map.
proof fn Rounds.region_advances(
  self,
  start: Int,
  end: Int,
  leftovers: Leftovers,
  blocks: [u64],
  pending: [Int],
  at: Int,
) {
  require are_sound(@memory, @objects), 0 <= start <= end <= @before.size == @marked.size
  require @round(start, end).is_finished(@marked[start..end], leftovers, @roots)
  require at <= Int.max_value(), every object in leftovers.objects { pending.has(object) }
  require every other: Int {
    if is_marked(@marked, other) or overhangs(leftovers, other) { is_marked(blocks, other) }
  }

  claim every object in leftovers.objects { @objects.has(object) }
  claim if overhangs(leftovers, at) { @explain(blocks, pending, at) }
  claim if start * bytes_per_block <= at < end * bytes_per_block {
    (if is_marked(@before, at) {
      is_marked(blocks, at)
    } else if is_marked(@marked, at) {
      @explain(blocks, pending, at)
    }) and if @roots.has(at + word) { is_found(blocks, pending, at + word) }
  }

  round = @round(start, end)
  part = @marked[start..end]
  unfold round.is_finished(part, leftovers, @roots)
  part_is_marked(@before, start, end)
  part_is_marked(@marked, start, end)
  prove every object: Int {
    if round.has_found(part, leftovers.objects, object) { is_found(blocks, pending, object) }
  }

  if overhangs(leftovers, at) {
    prove is_word_of(@memory, leftovers.overhang.0 + word, at)
    prove overhangs(leftovers, leftovers.overhang.0)
    prove @explain(blocks, pending, at)
  }

  if start * bytes_per_block <= at < end * bytes_per_block {
    prove round.marks(round.before, at) == is_marked(@before, at)
    prove round.marks(part, at) == is_marked(@marked, at)
    prove if round.adds(part, at) { @explain(blocks, pending, at) }
  }
}

spec fn region_of(bounds: [Int], at: Int, last: Int) -> Int {
  require 0 <= last < bounds.size - 1
  claim 0 <= result <= last
  claim if bounds[0] * bytes_per_block <= at < bounds[last + 1] * bytes_per_block {
    bounds[result] * bytes_per_block <= at < bounds[result + 1] * bytes_per_block
  }

  if last == 0 or at >= bounds[last] * bytes_per_block {
    last
  } else {
    region_of(bounds, at, last - 1)
  }
}

proof fn Rounds.word_advances(self, blocks: [u64], pending: [Int], at: Int) {
  require @have_finished(), @have_merged(regions, blocks, pending), at <= Int.max_value()
  claim if is_marked(@before, at) {
    is_marked(blocks, at)
  } else if is_marked(blocks, at) {
    @explain(blocks, pending, at)
  }

  claim if @roots.has(at + word) { is_found(blocks, pending, at + word) }

  region = region_of(@bounds, at, regions - 1)
  @region_advances(@bounds[region], @bounds[region + 1], @leftovers[region], blocks, pending, at)
  prove every i in 0..regions {
    if overhangs(@leftovers[i], at) { @explain(blocks, pending, at) }
  } by {
    @region_advances(@bounds[i], @bounds[i + 1], @leftovers[i], blocks, pending, at)
  }
}

proof fn Rounds.advance(self, blocks: [u64], pending: [Int]) {
  require @have_finished(), @have_merged(regions, blocks, pending)
  claim has_advanced(@memory, @objects, @before, @roots, blocks, pending)

  prove every object in pending { @objects.has(object) } by { prove pending.has(object) }
  prove every at: Int {
    if is_marked(blocks, at) { is_marked(@before, at) or @explain(blocks, pending, at) }
  } by {
    @word_advances(blocks, pending, at)
  }

  prove every at: Int {
    if is_marked(@before, at) { is_marked(blocks, at) }
  }

  prove every object: Int {
    if is_found(@before, @roots, object) { is_found(blocks, pending, object) }
  } by {
    @word_advances(blocks, pending, object - word)
  }
}
