// What it means to move objects without harming them. Only claims use this.

part proofs/moves

import ./header { header_at, word, word_at }
import ./layout {
  Objects, are_aligned, are_apart, are_below, are_linked, are_sound, end_of, is_field, is_laid_out,
  is_word_of,
}

// For each old offset, the new one of the object that was there, or 0 if none survived.
pub spec data Moves { offsets: List<Size> } where offsets.size <= 1 << 57

pub spec fn Moves.of(self, object: Int) -> Size {
  opaque

  if 0 <= object < @offsets.size { @offsets[object] } else { 0 }
}

pub spec fn Moves.keeps(self, object: Int) -> Bool { @of(object) != 0 }

// Whether an offset is safe to go on holding, once it's been updated.
pub spec fn Moves.spares(self, offset: Int) -> Bool { offset == 0 or @keeps(offset) }

// The new offsets of the survivors.
pub spec fn Moves.survivors(self) -> Objects {
  opaque

  Objects { offsets: SpecSet.of(@offsets.map(offset => Int(offset))) }
}

// Where a survivor came from.
pub spec fn Moves.source(self, object: Int) -> Int {
  opaque

  claim 0 <= result <= 1 << 57

  @offsets.find_where(offset => offset == object) else 0
}

// The survivors keep their order, and have room for all their words below `top`.
pub spec fn Moves.fit(self, before: [u8], objects: Objects, top: Int) -> Bool {
  0 <= top <= before.size
    and top % word == 0
    and (every object: Int {
      if @keeps(object) {
        objects.has(object)
          and @of(object) % word == 0
          and word <= @of(object)
          and @new_end(before, object) <= top
      }
    })
    and every first: Int {
      every second: Int {
        if @keeps(first) and @keeps(second) and first < second {
          @new_end(before, first) <= @of(second) - word
        }
      }
    }
}

pub spec fn Moves.new_end(self, before: [u8], object: Int) -> Int {
  end_of(before, object) - object + @of(object)
}

// Each of the survivors' words has arrived, and each field refers to where its target now is. This
// leaves out a stub's number, which may have to change.
pub spec fn Moves.carry(self, before: [u8], after: [u8]) -> Bool {
  after.size == before.size and every object: Int {
    every at: Int {
      if @keeps(object)
          and is_word_of(before, object, at)
          and not (at == object and header_at(before, object).is_a_stub()) {
        @carry_word(before, after, object, at)
      }
    }
  }
}

pub spec fn Moves.carry_word(self, before: [u8], after: [u8], object: Int, at: Int) -> Bool {
  (was, now) = (word_at(before, at), word_at(after, at - object + @of(object)))
  if is_field(before, object, at) { @spares(was) and now == @of(was) } else { now == was }
}

pub spec fn Moves.carry_headers(self, before: [u8], after: [u8]) -> Bool {
  every object: Int {
    if @keeps(object) { header_at(after, @of(object)) == header_at(before, object) }
  }
}

pub spec fn Moves.keep_order(self) -> Bool {
  every first: Int {
    every second: Int {
      if @keeps(first) and @keeps(second) and first < second { @of(first) < @of(second) }
    }
  }
}
