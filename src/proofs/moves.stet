// Why objects that have moved are still laid out as objects.

part of moves

pub proof fn Moves.have_survivors(self) {
  claim every object: Int {
    if @keeps(object) { @survivors().has(@of(object)) }
  }

  claim every object: Int {
    if @survivors().has(object) {
      object != 0 and @of(@source(object)) == object and 0 <= @source(object) < @offsets.size
    }
  }
}

pub proof fn Moves.keep_apart(self, before: [u8], objects: Objects, after: [u8], top: Int) {
  require are_aligned(before, objects), @fit(before, objects, top), @carry_headers(before, after)
  claim are_aligned(after, @survivors())
    and are_apart(after, @survivors())
    and are_below(after, top, @survivors())
}

pub proof fn Moves.keep_layout(self, before: [u8], objects: Objects, after: [u8], top: Int) {
  require are_aligned(before, objects), @fit(before, objects, top), @carry(before, after)
  claim @carry_headers(before, after) and is_laid_out(after, top, @survivors())

  @have_survivors()
  prove every object: Int {
    every at: Int {
      if @survivors().has(object) and is_field(after, object, at) {
        word_at(after, at) == 0 or @survivors().has(word_at(after, at))
      }
    }
  } by {
    prove if @survivors().has(object) and is_field(after, object, at) {
      is_field(before, @source(object), at - object + @source(object))
        and @carry_word(before, after, @source(object), at - object + @source(object))
    }
  }
}
