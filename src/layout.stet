// What it means for a block of memory to hold objects. Only claims use this.

import ./header { header_at, word, word_at }

// The offsets of all the objects that haven't been freed. The code has no such set.
pub spec data Objects { offsets: SpecSet<Int> = SpecSet() }

pub spec fn Objects.has(self, object: Int) -> Bool {
  opaque

  claim if result { 0 < object <= 1 << 56 }

  0 < object <= 1 << 56 and @offsets.has(object)
}

pub spec fn Objects.and_also(self, object: Int) -> Objects {
  opaque

  claim every other: Int {
    result.has(other) == (@has(other) or (other == object and 0 < object <= 1 << 56))
  }

  if 0 < object <= 1 << 56 { Objects { offsets: @offsets.with_key(object) } } else { self }
}

// The objects lie below `top` without overlapping, and every field is nil or refers to one of them.
pub spec fn is_laid_out(memory: [u8], top: Int, objects: Objects) -> Bool {
  0 <= top <= memory.size
    and top % word == 0
    and are_sound(memory, objects)
    and are_below(memory, top, objects)
}

pub spec fn are_sound(memory: [u8], objects: Objects) -> Bool {
  are_aligned(memory, objects) and are_apart(memory, objects) and are_linked(memory, objects)
}

pub spec fn are_below(memory: [u8], top: Int, objects: Objects) -> Bool {
  every object: Int {
    if objects.has(object) { end_of(memory, object) <= top }
  }
}

pub spec fn are_aligned(memory: [u8], objects: Objects) -> Bool {
  every object: Int {
    if objects.has(object) {
      object % word == 0 and word <= object and header_at(memory, object).is_valid()
    }
  }
}

pub spec fn are_apart(memory: [u8], objects: Objects) -> Bool {
  every first: Int {
    every second: Int {
      if objects.has(first) and objects.has(second) and first < second {
        end_of(memory, first) <= second - word
      }
    }
  }
}

pub spec fn are_linked(memory: [u8], objects: Objects) -> Bool {
  every object: Int {
    every at: Int {
      if objects.has(object) and is_field(memory, object, at) {
        is_nil_or_in(word_at(memory, at), objects)
      }
    }
  }
}

pub spec fn is_nil_or_in(offset: Int, objects: Objects) -> Bool {
  offset == 0 or objects.has(offset)
}

pub spec fn end_of(memory: [u8], object: Int) -> Int {
  object - word + header_at(memory, object).span()
}

// Whether `at` is the position of one of the object's words, counting its header.
pub spec fn is_word_of(memory: [u8], object: Int, at: Int) -> Bool {
  object - word <= at < end_of(memory, object) and at % word == 0
}

pub spec fn is_field(memory: [u8], object: Int, at: Int) -> Bool {
  header_at(memory, object).holds_fields() and object <= at and is_word_of(memory, object, at)
}

// Whether the word at `at` belongs to any of the objects.
pub spec fn is_covered(memory: [u8], objects: Objects, at: Int) -> Bool {
  opaque

  any object: Int { objects.has(object) and is_word_of(memory, object, at) }
}
