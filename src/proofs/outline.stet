// Why an outline still holds after each kind of change.

part of outline

// Locks and the bytes of arrays are no part of the outline.
pub proof fn Outline.survives(self, before: [u8], after: [u8]) {
  require @describes(before), after.size == before.size
  require every object: Int {
    if @objects.has(object) { header_at(after, object).is_like(header_at(before, object)) }
  }

  require every object: Int {
    every at: Int {
      if @objects.has(object) and is_structure(before, object, at) {
        word_at(after, at) == word_at(before, at)
      }
    }
  }

  claim @describes(after)

  unfold @describes(before)

  prove is_laid_out(after, @top, @objects)
}

pub proof fn Outline.is_laid_out(self, memory: [u8]) {
  require @describes(memory)
  claim is_laid_out(memory, @top, @objects)
  claim every stub in @stubs {
    @objects.has(stub.offset)
      and header_at(memory, stub.offset).is_a_stub()
      and stub.offset % word == 0
      and stub.offset < @top
  }
}

// Where an object is, and for a stub, which array it stands for.
pub proof fn Outline.locates(self, memory: [u8], object: Int) {
  require @describes(memory), @objects.has(object)
  claim word <= object
    and object % word == 0
    and end_of(memory, object) <= @top <= memory.size
    and header_at(memory, object).is_valid()
  claim if header_at(memory, object).is_a_stub() {
    word_at(memory, object) < @stubs.size and @stubs[Int(word_at(memory, object))].offset == object
  }
}

// Whatever is written to a small array's bytes, no header changes and the outline still holds.
pub proof fn Outline.survives_pixels(self, before: [u8], after: [u8], start: Int, end: Int) {
  require @describes(before),
    @has_pixels(before, start, end),
    same_outside(before, after, start, end)

  claim @describes(after)
  claim every object: Int {
    if @objects.has(object) { header_at(after, object) == header_at(before, object) }
  }

  words_stay(before, after, start, end)

  @survives(before, after)
}

// The same, in the form that a host's proof needs. The prover finds this one without being told.
pub proof fn Outline.survives_host_write(
  self,
  before: [u8],
  after: [u8],
  start: Int,
  end: Int,
  headers: [u8],
) {
  about @has_pixels(headers, start, end), @has_headers(before, headers), @describes(after)

  require @has_pixels(headers, start, end),
    @describes(before),
    @has_headers(before, headers),
    same_outside(before, after, start, end)

  claim @describes(after) and @has_headers(after, headers)

  @survives_pixels(before, after, start, end)
}

pub proof fn same_bytes(before: [u8], from: Int, after: [u8], to: Int, size: Int, span: Int) {
  require from <= 1 << 56, size <= 1 << 56
  require 0 <= size <= span, span % word == 0, from % word == 0
  require 0 <= from <= before.size - span, 0 <= to <= after.size - span
  require every at: Int {
    if from <= at < from + span and at % word == 0 {
      word_at(after, at - from + to) == word_at(before, at)
    }
  }

  claim after[to..to + size] == before[from..from + size]

  prove every i in 0..size { after[to + i] == before[from + i] } by {
    same_word(after, to + i / word * word, before, from + i / word * word)
  }
}

// An object whose body is untouched is the same object.
pub proof fn Outline.keeps(
  self,
  before: [u8],
  had: LargeArrays,
  after: [u8],
  large: LargeArrays,
  object: Int,
) {
  spec first_word = header_at(before, object)

  require @describes(before), @objects.has(object), after.size == before.size
  require header_at(after, object).is_like(first_word)
  require every at: Int {
    if object <= at and is_word_of(before, object, at) { word_at(after, at) == word_at(before, at) }
  }

  require if first_word.is_a_stub() {
    large.has_same_buffer(word_at(before, object), had, word_at(before, object))
  }

  claim object_in(after, large, object) == object_in(before, had, object)

  @locates(before, object)
  if not first_word.holds_fields() {
    same_bytes(before, object, after, object, first_word.array_size(), first_word.span() - word)
  }
}

// A write to one object, or above the top, leaves all the other objects alone.
pub proof fn Outline.keeps_others(
  self,
  before: [u8],
  had: LargeArrays,
  after: [u8],
  large: LargeArrays,
  changed: Int,
  start: Int,
  end: Int,
) {
  require @describes(before), same_words_outside(before, after, start, end)
  require start >= @top
    or (@objects.has(changed) and changed - word <= start and end <= end_of(before, changed))
  require every number, stub in @stubs {
    stub.offset == changed or large.has_same_buffer(number, had, number)
  }

  claim every object: Int {
    if @objects.has(object) and object != changed {
      header_at(after, object) == header_at(before, object)
        and object_in(after, large, object) == object_in(before, had, object)
    }
  } by {
    if @objects.has(object) and object != changed { @keeps(before, had, after, large, object) }
  }
}

pub proof fn Outline.survives_above(
  self,
  before: [u8],
  after: [u8],
  large: LargeArrays,
  start: Int,
  end: Int,
) {
  require @describes(before), same_words_outside(before, after, start, end), start >= @top
  claim @describes(after)
  claim every object: Int {
    if @objects.has(object) {
      header_at(after, object) == header_at(before, object)
        and object_in(after, large, object) == object_in(before, large, object)
    }
  }

  @keeps_others(before, large, after, large, 0, start, end)
  @survives(before, after)
}

pub proof fn Outline.has_field(self, memory: [u8], large: LargeArrays, record: Int, index: Int) {
  require @describes(memory),
    @objects.has(record),
    0 <= index < object_in(memory, large, record).fields.size
  claim is_field(memory, record, record + index * word) and record + index * word + word <= @top
  claim object_in(memory, large, record).fields[index] == word_at(memory, record + index * word)
  claim is_nil_or_in(word_at(memory, record + index * word), @objects)
  claim is_flagged(@stubs, word_at(memory, record + index * word))

  unfold object_in(memory, large, record)
}

pub proof fn Outline.survives_link(
  self,
  before: [u8],
  after: [u8],
  record: Int,
  field: Int,
  target: Int,
) {
  require @describes(before), @objects.has(record), is_field(before, record, field)
  require is_nil_or_in(target, @objects), is_flagged(@stubs, target)
  require if record <= @nursery < target {
    any at in @remembered { at == field }
  }

  require same_words_outside(before, after, field, field + word), word_at(after, field) == target
  claim @describes(after)
  claim every object: Int {
    if @objects.has(object) { header_at(after, object) == header_at(before, object) }
  }

  prove every object: Int {
    if @objects.has(object) { header_at(after, object) == header_at(before, object) }
  }

  prove every object: Int {
    every at: Int {
      if @objects.has(object)
          and is_word_of(before, object, at)
          and (object != record or at != field) {
        word_at(after, at) == word_at(before, at)
      }
    }
  }

  prove is_laid_out(after, @top, @objects)

  prove @knows_links(after)
}

// A new object at the top, whose fields are nil.
pub proof fn Outline.survives_addition(self, before: [u8], after: [u8], next: Outline) {
  spec object = @top + word
  spec first_word = header_at(after, object)

  require @describes(before), same_words_outside(before, after, @top, next.top)
  require first_word.is_valid(),
    next.top == @top + first_word.span(),
    next.top <= after.size <= 1 << 56
  require next.objects == @objects.and_also(object),
    next.nursery == @nursery,
    next.remembered == @remembered,
    identical(next.holes, @holes)
  require every at: Int {
    if is_field(after, object, at) { word_at(after, at) == 0 }
  }

  require if first_word.is_a_stub() {
    word_at(after, object) == @stubs.size
      and next.stubs.size == @stubs.size + 1
      and next.stubs[..@stubs.size] == @stubs
      and next.stubs[@stubs.size].offset == object
  } else {
    next.stubs == @stubs
  }

  claim next.describes(after) and not @objects.has(object)
  claim every other: Int {
    next.objects.has(other) == (other == object or @objects.has(other))
  }

  prove every other: Int {
    next.objects.has(other) == (other == object or @objects.has(other))
  }

  prove every other: Int {
    if @objects.has(other) { header_at(after, other) == header_at(before, other) }
  }

  prove every other: Int {
    every at: Int {
      if @objects.has(other) and is_word_of(before, other, at) {
        word_at(after, at) == word_at(before, at)
      }
    }
  }

  prove is_laid_out(after, next.top, next.objects)
  prove every other: Int {
    if @objects.has(other) and header_at(before, other).is_a_stub() {
      word_at(after, other) == word_at(before, other)
    }
  }

  prove next.has_stubs(after)
  prove next.knows_links(after)
  prove every at in @remembered { next.is_old_field(after, at) }
}

pub proof fn Outline.survives_moves(
  self,
  before: [u8],
  had: LargeArrays,
  moves: Moves,
  top: Int,
  after: [u8],
  large: LargeArrays,
) {
  spec next = outline_after(moves, top, large.stubs)

  require @is_moved(before, had, moves, top, after, large)

  claim next.describes(after) and moves.carry_headers(before, after)

  moves.keep_layout(before, @objects, after, top)
  moves.have_survivors()

  prove every object: Int {
    if next.objects.has(object) and header_at(after, object).is_a_stub() {
      any stub in large.stubs { stub.offset == object }
    }
  } by {
    if next.objects.has(object) and header_at(after, object).is_a_stub() {
      was = Int(word_at(before, moves.source(object)))
      prove 0 <= was < had.stubs.size and had.stubs[was].offset == moves.source(object)
    }
  }

  prove next.has_stubs(after)
  prove every object: Int {
    every at: Int {
      if next.objects.has(object) and is_field(after, object, at) {
        is_flagged(large.stubs, word_at(after, at))
      }
    }
  } by {
    if next.objects.has(object) and is_field(after, object, at) {
      (source, from) = (moves.source(object), at - object + moves.source(object))
      prove is_field(before, source, from) and moves.carry_word(before, after, source, from)
      moves_keep_flags(had, large, moves, word_at(before, from))
    }
  }
}

proof fn moves_keep_flags(had: LargeArrays, large: LargeArrays, moves: Moves, target: Int) {
  require follow_stubs(large, had, moves), moves.keep_order(), is_flagged(had.stubs, target)
  claim is_flagged(large.stubs, moves.of(target))
}

pub proof fn Outline.moves_object(
  self,
  before: [u8],
  had: LargeArrays,
  moves: Moves,
  top: Int,
  after: [u8],
  large: LargeArrays,
  object: Int,
) {
  spec was = object_in(before, had, object)

  require @is_moved(before, had, moves, top, after, large), moves.keeps(object)

  claim object_in(after, large, moves.of(object)) == was.after(moves)
  claim every target in was.fields { moves.spares(target) }

  first_word = header_at(before, object)
  @locates(before, object)
  prove moves.carry_word(before, after, object, object - word)
  prove header_at(after, moves.of(object)) == first_word
  unfold object_in(after, large, moves.of(object))
  unfold object_in(before, had, object)
  if first_word.holds_fields() {
    prove every index in 0..first_word.span() / word - 1 {
      is_field(before, object, object + index * word)
        and moves.carry_word(before, after, object, object + index * word)
    }
  } else if not first_word.is_a_stub() {
    same_bytes(
      before,
      object,
      after,
      moves.of(object),
      first_word.array_size(),
      first_word.span() - word,
    )
  }
}

// Survivors stay out of holes if none of them moves into the stretch that has the holes.
pub proof fn moves_avoid(before: [u8], after: [u8], moves: Moves, next: Outline, holes: Holes) {
  require identical(next.objects, moves.survivors()),
    moves.carry_headers(before, after),
    holes.end <= next.nursery,
    holes.end % word == 0
  require every object: Int {
    if moves.keeps(object) and moves.of(object) - word < holes.end { moves.of(object) == object }
  }

  require every object: Int {
    every at: Int {
      if moves.keeps(object) and is_word_of(before, object, at) and at < holes.end {
        is_marked(holes.live, at)
      }
    }
  }

  claim next.avoids(after, holes)
}
