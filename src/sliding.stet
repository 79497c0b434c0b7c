// The two steps of sliding objects together, which compaction and sweeping share.

part of space

// Slides live bytes over the garbage below them.
inline fn move_down(edit memory: [u8], from: Int, to: Int, size: Int) {
  proved require 0 <= to <= from, size >= 0, from + size <= memory.size
  claim same_words_outside(old memory, memory, to, from + size)
  claim every at: Int {
    if from <= at <= from + size - word {
      word_at(memory, at - from + to) == word_at(old memory, at)
    }
  }

  if size <= 32 and to + 32 <= from and from + 32 <= memory.size {
    memory.copy32(from, to)  // What it copies past their end lands on garbage.
  } else if from != to {
    memory.copy_items(from, to, size)
  }
}

// Updates the fields of the records that lie between two offsets.
inline fn forward_fields(
  edit memory: [u8],
  start: Size,
  end: Size,
  new_offset: fn(Offset) -> Offset,
  run: ProofOnly<Run>,
) {
  proved require run.start == start, run.end == end, run.is_tiled(), run.is_untouched(memory, start)
  proved require every target: Offset {
    if run.moves.spares(target) and new_offset(target) returns moved {
      moved == run.moves.of(target)
    }
  }

  claim run.is_forwarded(memory, end) and same_words_outside(old memory, memory, start, end)

  var object = start + word
  while object <= end {
    invariant object == end + word or (start < object <= end and run.objects.has(object))
    invariant run.is_forwarded(memory, object - word) and run.is_untouched(memory, object - word)

    first_word = Header.of(memory, object)
    for field in object..object + first_word.fields_size() by word {
      invariant run.is_forwarded(memory, field) and run.is_untouched(memory, field)

      prove is_field(run.memory, object, field)
      store_word(edit memory, field, u64(new_offset(load_offset(memory, field))))
    }

    object += first_word.footprint()
  }
}
