// The block of memory that holds the script's objects, their layout in it, and its compaction.
//
// An object is a header word and then a body, padded to a whole word. A record's body is one offset
// for each field, and a small array's is its bytes. A large array has only a stub here, whose body
// is its number in `LargeArrays`.
//
// The host isn't shown that. It sees each object at the address that it would have if all of them
// lay end to end at their full size.

import ./large_arrays { LargeArrays }
import ./live_map { LiveMap, Ranks }
import ./tuning { Tuning, largest_small_array }

const word = 8

// A header has these two flags, and above them the size of the body in bytes.
const record_flag: u64 = 1
const large_flag: u64 = 2
const size_shift = 2

// An array's size is short, which leaves room in its header for who has borrowed it: a flag for a
// writer, and above that the number of readers.
const writer_flag: u64 = (largest_small_array + 1) << size_shift
const one_reader: u64 = writer_flag << 1

pub type Access = read_only | read_write

const stub_size = 2 * word

// Where an object's body is in the space. A header comes first, so no object is at `nil`.
pub type Offset = Size

pub const nil: Offset = 0

// What to allocate: an array of so many bytes, or a record of so many fields.
pub type Shape = array(Size) | record(Size)

fn Shape.body_size(self) -> Int {
  match self {
    :array(bytes) => bytes
    :record(fields) => fields * word
  }
}

// How many bytes of the heap an object of this shape takes, with its header and padding.
pub fn Shape.footprint(self) -> Int { padded_with_header(@body_size()) }

fn padded_with_header(body_size: Int) -> Int { (body_size + 2 * word - 1) & ~(word - 1) }

// Objects lie end to end below `top`. The memory is never resized, since that could move a directly
// borrowed array, and its pages cost nothing until they're touched.
pub type Space { memory: List<u8>, top: Size, large: LargeArrays, tuning: Tuning }

pub fn Space.new(capacity: Size, tuning: Tuning = Tuning {}) -> Space {
  Space { memory: List.filled(capacity, u8(0)), top: 0, large: LargeArrays(), tuning }
}

pub fn Space.capacity(self) -> Size { @memory.size }

pub fn Space.used(self) -> Size { @top + @large.extra }

// Where the host sees an object.
pub fn Space.address(self, object: Offset) -> Size { object + @large.extra_below(object) }

// Adds an object whose bytes are 0, or whose fields are nil. Returns none if it doesn't fit.
pub fn Space.allocate(edit self, shape: Shape) -> Offset? {
  if shape.footprint() > @capacity() - @used() { return none }
  match shape {
    :record(_) => @add(record_flag, shape.body_size())
    :array(size) if size < @tuning.large_array => @add(0, size)
    :array(size) => {
      stub = @add(large_flag, word)
      @memory.store_le64(stub, u64(@large.add(stub, size, shape.footprint() - stub_size)))
      @large.limit_spares(@capacity() - @used())
      stub
    }
  }
}

fn Space.add(edit self, flags: u64, body_size: Size) -> Offset {
  start = @top
  @top += padded_with_header(body_size)
  @memory.store_le64(start, (u64(body_size) << size_shift) | flags)
  @memory[start + word..@top].fill(0)
  start + word
}

fn Space.header(self, object: Offset) -> u64 { @memory.load_le64(object - word) }

pub fn Space.is_record(self, object: Offset) -> Bool { (@header(object) & record_flag) != 0 }

fn Space.is_large(self, array: Offset) -> Bool { (@header(array) & large_flag) != 0 }

fn Space.array_body_size(self, array: Offset) -> Size {
  Size((@header(array) >> size_shift) & largest_small_array)
}

fn Space.record_body_size(self, record: Offset) -> Size { Size(@header(record) >> size_shift) }

fn Space.number(self, stub: Offset) -> Size { Size(@memory.load_le64(stub)) }

pub fn Space.field_count(self, record: Offset) -> Size { @record_body_size(record) / word }

pub fn Space.shape(self, object: Offset) -> Shape {
  if @is_record(object) { :record(@field_count(object)) } else { :array(@bytes(object).size) }
}

pub fn Space.field(self, record: Offset, index: Size) -> Offset {
  Size(@memory.load_le64(record + index * word))
}

pub fn Space.set_field(edit self, record: Offset, index: Size, target: Offset) {
  @memory.store_le64(record + index * word, u64(target))
}

// Call `expect_writes` before you edit them.
pub fn Space.bytes(self, array: Offset) -> edit [u8] {
  if @is_large(array) {
    @large.bytes(@number(array))
  } else {
    @memory[array..array + @array_body_size(array)]
  }
}

pub fn Space.expect_writes(edit self, array: Offset) {
  if @is_large(array) { @large.expect_writes(@number(array)) }
}

// An array has any number of readers, or one writer. Otherwise writing a copy back would erase what
// someone else had written, and what a reader saw would depend on who had a copy.
pub fn Space.allows(self, array: Offset, access: Access) -> Bool {
  match access {
    :read_only => (@header(array) & writer_flag) == 0
    :read_write => @header(array) < writer_flag
  }
}

pub fn Space.lock(edit self, array: Offset, access: Access) {
  @memory.store_le64(array - word, @header(array) + access.weight())
}

pub fn Space.unlock(edit self, array: Offset, access: Access) {
  @memory.store_le64(array - word, @header(array) - access.weight())
}

fn Access.weight(self) -> u64 {
  if self == :read_write { writer_flag } else { one_reader }
}

pub fn Space.copy_out(edit self, array: Offset, edit buffer: List<u8>) {
  if @is_large(array) {
    buffer = @large.copy_of(@number(array))
  } else {
    buffer.clear()
    buffer.extend(@bytes(array))
  }
}

// Writes back a writer's copy. A small buffer is left with the caller, to be used again.
pub fn Space.return_copy(edit self, array: Offset, access: Access, edit buffer: List<u8>) {
  match (@is_large(array), access) {
    (true, :read_write) => @large.write_back(@number(array), buffer.take())
    (true, :read_only) => @large.discard_copy(@number(array), buffer.take())
    (false, :read_write) => @bytes(array).copy_from(buffer)
    (false, :read_only) => {}
  }
}

// Lets `filter` read one array while it edits a different one.
pub fn Space.transform<E>(
  edit self,
  source: Offset,
  target: Offset,
  filter: fn([u8], edit [u8]) fails E,
) fails E {
  (source_end, target_size) = (source + @array_body_size(source), @array_body_size(target))
  match (@is_large(source), @is_large(target)) {
    (true, true) => @large.transform(@number(source), @number(target), filter)
    (true, false) => filter(@large.bytes(@number(source)), edit @memory[target..][..target_size])
    (false, true) => filter(@memory[source..source_end], edit @large.bytes(@number(target)))
    (false, false) if source < target =>
      filter(@memory[..target][source..source_end], edit @memory[target..][..target_size])
    (false, false) => filter(
      @memory[source..][..source_end - source],
      edit @memory[..source][target..][..target_size],
    )
  }
}

// Says where a compaction put each object that survived it.
pub type Forwarding { ranks: Ranks }

// Nil stays nil, since no word is below it.
pub fn Forwarding.new_offset(self, object: Offset) -> Offset {
  @ranks.live_below(object / word) * word
}

// Slides all that the roots reach to the bottom of the space, in order. A root may be nil. The
// caller has to update the addresses that it holds.
//
// Sliding needs no second space, and garbage is never read.
pub fn Space.compact(edit self, take roots: List<Offset>) -> Forwarding {
  live = @mark(roots)
  forwarding = Forwarding { ranks: live.ranks() }
  @large.sweep((stub, number) => {
    if not live.has(stub / word) { return none }
    @memory.store_le64(stub, u64(number))
    forwarding.new_offset(stub)
  })

  var from = 0, top = 0
  while live.next_run(from) is some((first_word, end_word)) {
    (start, end) = (first_word * word, end_word * word)
    @forward_fields(start, end, forwarding)
    if start != top { @memory.copy_items(start, top, end - start) }
    top += end - start
    from = end_word
  }

  @top = top
  forwarding
}

// This keeps its own stack, since a script's list can be longer than recursion could follow.
fn Space.mark(self, take pending: List<Offset>) -> LiveMap {
  var live = LiveMap(@top / word)
  while pending.pop() is some(object) {
    if object == nil { continue }
    start = object - word
    if live.has(start / word) { continue }
    live.mark(start / word, (start + @footprint(object)) / word)
    if @is_record(object) {
      for index in 0..@field_count(object) {
        target = @field(object, index)
        if target != nil { pending.push(target) }
      }
    }
  }

  live
}

// Updates the fields of the records that lie between two offsets.
fn Space.forward_fields(edit self, start: Size, end: Size, forwarding: Forwarding) {
  var object = start + word
  while object <= end {
    if @is_record(object) {
      for index in 0..@field_count(object) {
        @set_field(object, index, forwarding.new_offset(@field(object, index)))
      }
    }

    object += @footprint(object)
  }
}

fn Space.footprint(self, object: Offset) -> Int {
  padded_with_header(
    if @is_record(object) { @record_body_size(object) } else { @array_body_size(object) }
  )
}
