// The block of memory that holds the script's objects, their layout in it, and its compaction.
//
// An object is a header word and then a body, padded to a whole word. The header has the body's
// size in bytes, shifted left by one, and its low bit is set for a record. An array's body is raw
// bytes, and a record's is one address for each field.

import ./live_map { LiveMap, Ranks }

const word = 8

// The offset of an object's body. A header comes first, so no object is at `nil`.
pub type Address = Size

pub const nil: Address = 0

// What to allocate: an array of so many bytes, or a record of so many fields.
pub type Shape = array(Size) | record(Size)

fn Shape.body_size(self) -> Int {
  match self {
    :array(bytes) => bytes
    :record(fields) => fields * word
  }
}

// How many bytes of the heap an object of this shape takes, with its header and padding.
pub fn Shape.footprint(self) -> Int { padded_with_header(@body_size()) }

fn padded_with_header(body_size: Int) -> Int { (body_size + 2 * word - 1) & ~(word - 1) }

// Objects lie end to end in the first `used` bytes. The memory is never resized, since that could
// move a directly borrowed array.
pub type Space { memory: List<u8>, pub readonly used: Size } where used <= memory.size

pub fn Space.new(capacity: Size) -> Space {
  Space { memory: List.filled(capacity, u8(0)), used: 0 }
}

pub fn Space.capacity(self) -> Size { @memory.size }

// Adds an object whose bytes are 0, or whose fields are nil. Returns none if it doesn't fit.
pub fn Space.allocate(edit self, shape: Shape) -> Address? {
  start = @used
  end = start + shape.footprint()
  if end > @memory.size { return none }
  @memory.store_le64(start, u64(shape.body_size() * 2 + Int(shape is :record(_))))
  @memory[start + word..end].fill(0)
  @used = end
  start + word
}

fn Space.header(self, object: Address) -> u64 { @memory.load_le64(object - word) }

pub fn Space.is_record(self, object: Address) -> Bool { (@header(object) & 1) == 1 }

fn Space.body_size(self, object: Address) -> Size { Size(@header(object) >> 1) }

pub fn Space.field_count(self, record: Address) -> Size { @body_size(record) / word }

pub fn Space.shape(self, object: Address) -> Shape {
  if @is_record(object) { :record(@field_count(object)) } else { :array(@body_size(object)) }
}

pub fn Space.field(self, record: Address, index: Size) -> Address {
  Size(@memory.load_le64(record + index * word))
}

pub fn Space.set_field(edit self, record: Address, index: Size, target: Address) {
  @memory.store_le64(record + index * word, u64(target))
}

pub fn Space.bytes(self, array: Address) -> edit [u8] { @memory[array..array + @body_size(array)] }

// Lets `filter` read one array while it edits a different one.
pub fn Space.transform<E>(
  edit self,
  source: Address,
  target: Address,
  filter: fn([u8], edit [u8]) fails E,
) fails E {
  (source_size, target_size) = (@body_size(source), @body_size(target))
  if source < target {
    filter(@memory[..target][source..source + source_size], edit @memory[target..][..target_size])
  } else {
    filter(@memory[source..][..source_size], edit @memory[..source][target..target + target_size])
  }
}

// Says where a compaction put each object that survived it.
pub type Forwarding { ranks: Ranks }

// Nil stays nil, since no word is below it.
pub fn Forwarding.new_address(self, object: Address) -> Address {
  @ranks.live_below(object / word) * word
}

// Slides all that the roots reach to the bottom of the space, in order. A root may be nil. The
// caller has to update the addresses that it holds.
//
// Sliding needs no second space, and a long-lived photo sinks to the bottom and isn't copied again.
// Garbage is never read.
pub fn Space.compact(edit self, take roots: List<Address>) -> Forwarding {
  live = @mark(roots)
  forwarding = Forwarding { ranks: live.ranks() }
  var from = 0, used = 0
  while live.next_run(from) is some((first_word, end_word)) {
    (start, end) = (first_word * word, end_word * word)
    @forward_fields(start, end, forwarding)
    if start != used { @memory.copy_items(start, used, end - start) }
    used += end - start
    from = end_word
  }

  @used = used
  forwarding
}

// This keeps its own stack, since a script's list can be longer than recursion could follow.
fn Space.mark(self, take pending: List<Address>) -> LiveMap {
  var live = LiveMap(@used / word)
  while pending.pop() is some(object) {
    if object == nil { continue }
    start = object - word
    if live.has(start / word) { continue }
    live.mark(start / word, (start + @footprint(object)) / word)
    if @is_record(object) {
      for index in 0..@field_count(object) {
        target = @field(object, index)
        if target != nil { pending.push(target) }
      }
    }
  }

  live
}

// Updates the fields of the records that lie between two offsets.
fn Space.forward_fields(edit self, start: Size, end: Size, forwarding: Forwarding) {
  var object = start + word
  while object <= end {
    if @is_record(object) {
      for index in 0..@field_count(object) {
        @set_field(object, index, forwarding.new_address(@field(object, index)))
      }
    }

    object += @footprint(object)
  }
}

fn Space.footprint(self, object: Address) -> Int { padded_with_header(@body_size(object)) }
