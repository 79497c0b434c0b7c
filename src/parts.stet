// A stretch of an array's bytes. Where a part is optional, none stands for the array as a whole.

pub data Part { start: Size, end: Size } where start <= end

// Returns none unless these bytes lie inside an array of this size.
pub fn Part.inside(size: Size, start: Int, length: Int) -> Part? {
  claim (result is not none) == (start >= 0 and length >= 0 and start + length <= size)
  claim if result is some(part) { part.start == start and part.end == start + length }

  if length >= 0 and 0 <= start <= size - length {
    Part { start, end: start + length }
  } else {
    none
  }
}

pub fn Part.is_empty(self) -> Bool { @start == @end }

// Whether two parts share a byte.
pub spec fn Part.overlaps(self, other: Part) -> Bool {
  @start < @end and other.start < other.end and @start < other.end and other.start < @end
}
