// The block of memory that holds the script's objects, their layout in it, and its compaction.
//
// An object is a header word and then a body, padded to a whole word. A record's body is one offset
// for each field, and a small array's is its bytes. A large array has only a stub here, whose body
// is its number in `LargeArrays`.
//
// The newest objects are the nursery. It's swept of garbage often, and without looking at the older
// ones, so that short-lived objects keep reusing memory that's in the cache.
//
// The host is shown neither stubs nor sweeps. It sees each object at the address that it would have
// if all of them lay end to end at their full size, and only collections moved them.

part compaction

import ./gaps { Gaps }
import ./large_arrays { LargeArrays }
import ./live_map { LiveMap, Ranks }
import ./tuning { Tuning, largest_small_array }

const word = 8

// A header has these two flags, and above them the size of the body in bytes.
const record_flag: u64 = 1
const large_flag: u64 = 2
const size_shift = 2

// An array's size is short, which leaves room in its header for who has borrowed it: a flag for a
// writer, and above that the number of readers.
const writer_flag: u64 = (largest_small_array + 1) << size_shift
const one_reader: u64 = writer_flag << 1

pub type Access = read_only | read_write

const stub_size = 2 * word

// Where an object's body is in the space. A header comes first, so no object is at `nil`.
pub type Offset = Size

pub const nil: Offset = 0

// What to allocate: an array of so many bytes, or a record of so many fields.
pub type Shape = array(Size) | record(Size)

fn Shape.body_size(self) -> Int {
  match self {
    :array(bytes) => bytes
    :record(fields) => fields * word
  }
}

// How many bytes of the heap an object of this shape takes, with its header and padding.
pub fn Shape.footprint(self) -> Int { padded_with_header(@body_size()) }

fn padded_with_header(body_size: Int) -> Int { (body_size + 2 * word - 1) & ~(word - 1) }

// Objects lie end to end below `top`. The memory is never resized, since that could move a directly
// borrowed array, and its pages cost nothing until they're touched.
pub type Space {
  memory: List<u8>,
  top: Size = 0,
  cleared: Size = 0,            // The bytes from `top` up to here are zero.
  limit: Size = 0,              // The same, and they also fit in the heap's capacity.
  nursery: Size = 0,            // Where it starts.
  remembered: List<Size> = [],  // The fields below the nursery that may refer into it.
  gaps: Gaps = Gaps(),
  large: LargeArrays = LargeArrays(),
  tuning: Tuning,
}

pub fn Space.new(capacity: Size, tuning: Tuning = Tuning {}) -> Space {
  Space { memory: List.filled(capacity, u8(0)), tuning }
}

pub fn Space.capacity(self) -> Size { @memory.size }

pub fn Space.used(self) -> Size { @top + @gaps.last_shift + @large.extra }

// Where the host sees an object.
pub fn Space.address(self, object: Offset) -> Size {
  object + @gaps.shift_at(object - word) + @large.extra_below(object)
}

// Adds an object whose bytes are 0, or whose fields are nil. Returns none if it doesn't fit.
pub fn Space.allocate(edit self, shape: Shape) -> Offset? {
  if shape.footprint() > @capacity() - @used() { return none }
  if shape is :array(size) and size >= @tuning.large_array {
    @make_room(stub_size)
    stub = @add(large_flag, word)
    @memory.store_le64(stub, u64(@large.add(stub, size, shape.footprint() - stub_size)))
    @make_room(0)
    @large.limit_spares(@capacity() - @top - @large.extra)
    return stub
  }

  @make_room(shape.footprint())
  @allocate_quickly(shape)
}

// The same, for a small object that fits in what's already been cleared. Otherwise returns none.
pub inline fn Space.allocate_quickly(edit self, shape: Shape) -> Offset? {
  if shape.footprint() > @limit - @top { return none }
  match shape {
    :record(_) => @add(record_flag, shape.body_size())
    :array(size) => if size < @tuning.large_array { @add(0, size) } else { none }
  }
}

inline fn Space.add(edit self, flags: u64, body_size: Size) -> Offset {
  start = @top
  @top += padded_with_header(body_size)
  @memory.store_le64(start, (u64(body_size) << size_shift) | flags)
  start + word
}

// Clears the next bytes, which have to fit, and a few more. This sets `limit`, so it's also needed
// whenever a large array has taken some of the capacity.
fn Space.make_room(edit self, bytes: Size) {
  full = @top + @capacity() - @used()
  if @cleared < @top + bytes {
    end = min(@top + bytes + @tuning.clear_ahead, full)
    @memory[@cleared..end].fill(0)
    @cleared = end
  }

  @limit = min(@cleared, full)
}

fn Space.header(self, object: Offset) -> u64 { @memory.load_le64(object - word) }

pub fn Space.is_record(self, object: Offset) -> Bool { (@header(object) & record_flag) != 0 }

fn Space.is_large(self, array: Offset) -> Bool { (@header(array) & large_flag) != 0 }

fn Space.array_body_size(self, array: Offset) -> Size {
  Size((@header(array) >> size_shift) & largest_small_array)
}

fn Space.record_body_size(self, record: Offset) -> Size { Size(@header(record) >> size_shift) }

fn Space.number(self, stub: Offset) -> Size { Size(@memory.load_le64(stub)) }

pub fn Space.field_count(self, record: Offset) -> Size { @record_body_size(record) / word }

pub fn Space.shape(self, object: Offset) -> Shape {
  if @is_record(object) { :record(@field_count(object)) } else { :array(@bytes(object).size) }
}

pub fn Space.field(self, record: Offset, index: Size) -> Offset {
  Size(@memory.load_le64(record + index * word))
}

pub fn Space.set_field(edit self, record: Offset, index: Size, target: Offset) {
  field = record + index * word
  if record <= @nursery < target { @remember(field) }
  @memory.store_le64(field, u64(target))
}

fn Space.remember(edit self, field: Size) {
  @remembered.push(field)

  // A host can set fields for ever without allocating, and no sweep would empty the list.
  if @remembered.size > @tuning.nursery / word { @promote_nursery() }
}

// Counts all that's in the nursery as old.
fn Space.promote_nursery(edit self) {
  @nursery = @top
  @remembered.clear()
}

// Call `expect_writes` before you edit them.
pub fn Space.bytes(self, array: Offset) -> edit [u8] {
  if @is_large(array) {
    @large.bytes(@number(array))
  } else {
    @memory[array..array + @array_body_size(array)]
  }
}

pub fn Space.expect_writes(edit self, array: Offset) {
  if @is_large(array) { @large.expect_writes(@number(array)) }
}

// An array has any number of readers, or one writer. Otherwise writing a copy back would erase what
// someone else had written, and what a reader saw would depend on who had a copy.
pub fn Space.allows(self, array: Offset, access: Access) -> Bool {
  match access {
    :read_only => (@header(array) & writer_flag) == 0
    :read_write => @header(array) < writer_flag
  }
}

pub fn Space.lock(edit self, array: Offset, access: Access) {
  @memory.store_le64(array - word, @header(array) + access.weight())
}

pub fn Space.unlock(edit self, array: Offset, access: Access) {
  @memory.store_le64(array - word, @header(array) - access.weight())
}

fn Access.weight(self) -> u64 {
  if self == :read_write { writer_flag } else { one_reader }
}

pub fn Space.copy_out(edit self, array: Offset, edit buffer: List<u8>) {
  if @is_large(array) {
    buffer = @large.copy_of(@number(array))
  } else {
    buffer.clear()
    buffer.extend(@bytes(array))
  }
}

// Writes back a writer's copy. A small buffer is left with the caller, to be used again.
pub fn Space.return_copy(edit self, array: Offset, access: Access, edit buffer: List<u8>) {
  match (@is_large(array), access) {
    (true, :read_write) => @large.write_back(@number(array), buffer.take())
    (true, :read_only) => @large.discard_copy(@number(array), buffer.take())
    (false, :read_write) => @bytes(array).copy_from(buffer)
    (false, :read_only) => {}
  }
}

// Lets `filter` read one array while it edits a different one.
pub fn Space.transform<E>(
  edit self,
  source: Offset,
  target: Offset,
  filter: fn([u8], edit [u8]) fails E,
) fails E {
  (source_end, target_size) = (source + @array_body_size(source), @array_body_size(target))
  match (@is_large(source), @is_large(target)) {
    (true, true) => @large.transform(@number(source), @number(target), filter)
    (true, false) => filter(@large.bytes(@number(source)), edit @memory[target..][..target_size])
    (false, true) => filter(@memory[source..source_end], edit @large.bytes(@number(target)))
    (false, false) if source < target =>
      filter(@memory[..target][source..source_end], edit @memory[target..][..target_size])
    (false, false) => filter(
      @memory[source..][..source_end - source],
      edit @memory[..source][target..][..target_size],
    )
  }
}

fn Space.footprint(self, object: Offset) -> Int {
  padded_with_header(
    if @is_record(object) { @record_body_size(object) } else { @array_body_size(object) }
  )
}
