// A stretch of an array's bytes. Where a part is optional, none stands for the array as a whole.

import ./header { same_outside }

pub data Part { start: Size, end: Size } where start <= end

// Returns none unless these bytes lie inside an array of this size.
pub fn Part.inside(size: Size, start: Int, length: Int) -> Part? {
  claim (result is not none) == (start >= 0 and length >= 0 and start + length <= size)
  claim if result is some(part) { part.start == start and part.end == start + length }

  if length >= 0 and 0 <= start <= size - length {
    Part { start, end: start + length }
  } else {
    none
  }
}

pub fn Part.is_empty(self) -> Bool { @start == @end }

// A part's bytes, or all of them.
pub fn window(bytes: [u8], part: Part?) -> edit [u8] {
  if part is some(inside) { bytes[inside.start..inside.end] } else { bytes }
}

// Lets `filter` read a part of one array while it edits a part of another.
pub fn transform_between<E>(
  input: [u8],
  from: Part?,
  edit output: [u8],
  to: Part?,
  filter: fn([u8], edit [u8]) fails E,
) fails E {
  claim same_around(old output, output, to)

  filter(window(input, from), edit window(edit output, to))
}

// The same for two parts of one array, which mustn't overlap.
pub fn transform_within<E>(
  edit bytes: [u8],
  from: Part,
  to: Part,
  filter: fn([u8], edit [u8]) fails E,
) fails E {
  claim same_around(old bytes, bytes, to)

  // An empty part may lie in the middle of the other one, where the bytes can't be split.
  if from.is_empty() {
    filter([], edit bytes[to.start..to.end])
  } else if to.is_empty() {
    filter(bytes[from.start..][..from.end - from.start], edit bytes[..from.start][..0])
  } else if from.start < to.start {
    filter(bytes[..to.start][from.start..from.end], edit bytes[to.start..][..to.end - to.start])
  } else {
    filter(
      bytes[to.end..][from.start - to.end..from.end - to.end],
      edit bytes[..to.end][to.start..],
    )
  }
}

// Whether two parts share a byte.
pub spec fn Part.overlaps(self, other: Part) -> Bool {
  @start < @end and other.start < other.end and @start < other.end and other.start < @end
}

// The same, where an array as a whole touches everything, even an empty part.
pub spec fn are_touching(first: Part?, second: Part?) -> Bool {
  if first is some(one) and second is some(other) { one.overlaps(other) } else { true }
}

// The same as `window`.
pub spec fn bytes_in(bytes: [u8], part: Part?) -> [u8] {
  inside = part else return bytes
  if inside.end <= bytes.size { bytes[inside.start..inside.end] } else { [] }
}

// No byte outside a part has changed.
pub spec fn same_around(before: [u8], after: [u8], part: Part?) -> Bool {
  inside = part else return true
  same_outside(before, after, inside.start, inside.end)
}
