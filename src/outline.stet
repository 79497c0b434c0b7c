// All that the space knows about its memory, and what a script sees there. Only claims use this.

part proofs/outline

import ./header {
  Access, header_at, same_outside, same_word, same_words_outside, word, word_at, words_stay,
}
import ./large_arrays { LargeArrays, Stub, are_in_order }
import ./layout { Objects, are_below, end_of, is_field, is_laid_out, is_nil_or_in, is_word_of }
import ./live_map { is_marked }
import ./moves { Moves }

pub spec data Outline {
  objects: Objects,
  top: Int,
  nursery: Int,
  remembered: List<Size>,
  stubs: List<Stub>,
  holes: Holes,
}

// The holes that the last collection left: the words below `end` that it didn't mark.
pub spec data Holes { end: Size = 0, live: List<u64> = [] }

pub spec fn Outline.describes(self, memory: [u8]) -> Bool {
  opaque

  is_laid_out(memory, @top, @objects)
    and @has_stubs(memory)
    and @knows_links(memory)
    and @knows_nursery(memory)
    and @avoids(memory, @holes)
}

// No object lies in a hole.
pub spec fn Outline.avoids(self, memory: [u8], holes: Holes) -> Bool {
  holes.end <= @nursery and holes.end % word == 0 and every object: Int {
    every at: Int {
      if @objects.has(object) and is_word_of(memory, object, at) and at < holes.end {
        is_marked(holes.live, at)
      }
    }
  }
}

// Each large array has a stub that holds its number, and there are no other stubs.
pub spec fn Outline.has_stubs(self, memory: [u8]) -> Bool {
  (every number, stub in @stubs {
    @objects.has(stub.offset)
      and header_at(memory, stub.offset).is_a_stub()
      and word_at(memory, stub.offset) == number
  })
    and every object: Int {
      if @objects.has(object) and header_at(memory, object).is_a_stub() {
        word_at(memory, object) < @stubs.size
          and @stubs[Int(word_at(memory, object))].offset == object
      }
    }
}

// Any large array that a field refers to is flagged, so it won't be released early.
pub spec fn Outline.knows_links(self, memory: [u8]) -> Bool {
  every object: Int {
    every at: Int {
      if @objects.has(object) and is_field(memory, object, at) {
        is_flagged(@stubs, word_at(memory, at))
      }
    }
  }
}

pub spec fn is_flagged(stubs: [Stub], target: Int) -> Bool {
  every stub in stubs { stub.offset != target or stub.is_linked }
}

// No object straddles the nursery's start, and every older field that refers into it is remembered.
pub spec fn Outline.knows_nursery(self, memory: [u8]) -> Bool {
  0 <= @nursery <= @top
    and @nursery % word == 0
    and (every object: Int {
      if @is_old(object) { end_of(memory, object) <= @nursery }
    })
    and (every at in @remembered { @is_old_field(memory, at) })
    and every object: Int {
      every at: Int {
        if @is_old(object) and is_field(memory, object, at) and word_at(memory, at) > @nursery {
          any field in @remembered { field == at }
        }
      }
    }
}

pub spec fn Outline.is_old(self, object: Int) -> Bool {
  @objects.has(object) and object <= @nursery
}

pub spec fn Outline.is_old_field(self, memory: [u8], at: Int) -> Bool {
  opaque

  any object: Int { @is_old(object) and is_field(memory, object, at) }
}

// An object as a script sees it. `buffer` is the id of a large array's buffer, and 0 for the rest.
pub spec data Object {
  is_record: Bool = false,
  fields: List<Int> = [],
  bytes: List<u8> = [],
  buffer: Int = 0,
}

pub spec fn object_in(memory: [u8], large: LargeArrays, object: Int) -> Object {
  opaque

  first_word = header_at(memory, object)
  if first_word.holds_fields() {
    fields = range_list(0, first_word.span() / word - 1)
      .map(index => Int(word_at(memory, object + index * word)))
    Object { is_record: true, fields }
  } else if first_word.is_a_stub() {
    Object {
      bytes: large.contents(word_at(memory, object)),
      buffer: large.buffer_id(word_at(memory, object)),
    }
  } else if 0 <= object <= memory.size - first_word.array_size() {
    Object { bytes: memory[object..object + first_word.array_size()] }
  } else {
    Object {}
  }
}

// The same object, with each field referring to where its target has gone.
pub spec fn Object.after(self, moves: Moves) -> Object {
  Object { ..self, fields: @fields.map(target => Int(moves.of(target))) }
}

// Whether a word says something that the outline relies on: a field, or a stub's number.
spec fn is_structure(memory: [u8], object: Int, at: Int) -> Bool {
  is_field(memory, object, at) or (at == object and header_at(memory, object).is_a_stub())
}

// Whether a range is a small array's bytes.
pub spec fn Outline.has_pixels(self, headers: [u8], start: Int, end: Int) -> Bool {
  opaque

  first_word = header_at(headers, start)
  @objects.has(start)
    and not first_word.holds_fields()
    and not first_word.is_a_stub()
    and end == start + first_word.array_size()
}

// Whether each object has the header in `memory` that it has in `headers`.
pub spec fn Outline.has_headers(self, memory: [u8], headers: [u8]) -> Bool {
  opaque

  claim result == every object: Int {
    if @objects.has(object) { header_at(memory, object) == header_at(headers, object) }
  }

  every object: Int {
    if @objects.has(object) { header_at(memory, object) == header_at(headers, object) }
  }
}

// The outline after a collection or a sweep.
pub spec fn outline_after(moves: Moves, top: Int, stubs: [Stub]) -> Outline {
  Outline { objects: moves.survivors(), top, nursery: top, remembered: [], stubs, holes: Holes {} }
}

// The large arrays that are left are just those whose stubs survived, with the buffers they had.
pub spec fn follow_stubs(large: LargeArrays, had: LargeArrays, moves: Moves) -> Bool {
  (every was, stub in had.stubs {
    if moves.keeps(stub.offset) {
      any number in 0..large.stubs.size { large.has_moved(number, had, was, moves) }
    }
  })
    and every number in 0..large.stubs.size {
      any was in 0..had.stubs.size {
        moves.keeps(had.stubs[was].offset) and large.has_moved(number, had, was, moves)
      }
    }
}

pub spec fn are_numbered(memory: [u8], stubs: [Stub]) -> Bool {
  every number, stub in stubs { word_at(memory, stub.offset) == number }
}

pub spec fn Outline.is_moved(
  self,
  before: [u8],
  had: LargeArrays,
  moves: Moves,
  top: Int,
  after: [u8],
  large: LargeArrays,
) -> Bool {
  @describes(before)
    and @stubs == had.stubs
    and moves.fit(before, @objects, top)
    and moves.carry(before, after)
    and follow_stubs(large, had, moves)
    and are_numbered(after, large.stubs)
}
