// What's true partway through updating fields, in a compaction or a sweep.

part of space

// Objects that lie end to end, and whose fields are about to be updated.
spec data Run { memory: List<u8>, objects: Objects, moves: Moves, start: Int, end: Int }

spec fn Run.has(self, object: Int) -> Bool { @objects.has(object) and @start < object <= @end }

spec fn Run.is_tiled(self) -> Bool {
  are_aligned(@memory, @objects)
    and are_apart(@memory, @objects)
    and 0 <= @start <= @end
    and (@start == @end or @has(@start + word))
    and (every object: Int {
      if @has(object) {
        end_of(@memory, object) == @end or @has(end_of(@memory, object) + word)
      }
    })
    and every object: Int {
      every at: Int {
        if @has(object) and is_field(@memory, object, at) { @moves.spares(word_at(@memory, at)) }
      }
    }
}

spec fn Run.is_untouched(self, memory: [u8], from: Int) -> Bool {
  every at: Int {
    if from <= at < @end and at % word == 0 { word_at(memory, at) == word_at(@memory, at) }
  }
}

spec fn Run.is_forwarded(self, memory: [u8], below: Int) -> Bool {
  every object: Int {
    every at: Int {
      if @has(object) and is_word_of(@memory, object, at) and at < below {
        word_at(memory, at)
          == if is_field(@memory, object, at) {
            Int(@moves.of(word_at(@memory, at)))
          } else {
            Int(word_at(@memory, at))
          }
      }
    }
  }
}
