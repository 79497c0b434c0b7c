// The block of memory that holds the script's objects.
//
// An object is a header word and then a body, padded to a whole word. A record's body is one offset
// for each field, and a small array's is its bytes. A large array has only a stub here, whose body
// is its number in `LargeArrays`.
//
// The newest objects are the nursery. It's swept of garbage often, and without looking at the older
// ones, so that short-lived objects keep reusing memory that's in the cache.
//
// The host is shown neither stubs nor sweeps. It sees each object at the address that it would have
// if all of them lay end to end at their full size, and only collections moved them.

part compaction, nursery, proofs/compaction

import ./buffers { Buffer }
import ./gaps { Gaps }
import ./header {
  Access, Header, header_at, padded_with_header, same_outside, same_word, same_words_outside,
  store_word, word, word_at, words_stay,
}
import ./large_arrays { LargeArrays }
import ./layout {
  Objects, are_aligned, are_apart, end_of, is_covered, is_field, is_laid_out, is_nil_or_in,
  is_word_of,
}
import ./live_map { LiveMap, Ranks, bytes_per_block, is_all, is_marked }
import ./marking { find_live, is_closed }
import ./moves { Moves }
import ./tuning { Tuning }

const stub_size = 2 * word
const fields_ahead = 4

// Where an object's body is in the space. A header comes first, so no object is at `nil`.
pub type Offset = Int

pub const nil: Offset = 0

// What to allocate: an array of so many bytes, or a record of so many fields.
pub type Shape = array(Size) | record(Size)

fn Shape.body_size(self) -> Int {
  match self {
    :array(bytes) => bytes
    :record(fields) => fields * word
  }
}

// How many bytes of the heap an object of this shape takes, with its header and padding.
pub fn Shape.footprint(self) -> Int { padded_with_header(@body_size()) }

// Objects lie end to end below `top`. The memory is never resized, since that could move a directly
// borrowed array, and its pages cost nothing until they're touched.
pub type Space {
  memory: List<u8>,
  top: Size = 0,
  cleared: Size = 0,            // The bytes from `top` up to here are zero.
  limit: Size = 0,              // The same, and they also fit in the heap's capacity.
  nursery: Size = 0,            // Where it starts.
  remembered: List<Size> = [],  // The fields below the nursery that may refer into it.
  survivors: Survivors = Survivors {},
  sweeps_to_skip: Size = 0,
  gaps: Gaps = Gaps(),
  large: LargeArrays = LargeArrays(),
  tuning: Tuning,
  objects: ProofOnly<Objects> = proof_only(Objects {}),
}
  // The bytes in use never exceed the capacity, even once quick allocations have reached `limit`.
  claim @top <= @limit and @limit + @gaps.last_shift + @large.extra <= @memory.size
  claim @top + @gaps.last_shift >= 0
  claim every pub method except [writable] { @memory.size == old @memory.size }

pub fn Space.new(capacity: Size, tuning: Tuning = Tuning {}) -> Space {
  Space { memory: List.filled(capacity, u8(0)), tuning }
}

pub fn Space.capacity(self) -> Size { @memory.size }

pub fn Space.used(self) -> Size {
  claim result <= @capacity()

  @top + @gaps.last_shift + @large.extra
}

// Where the host sees an object.
pub fn Space.address(self, object: Offset) -> Size {
  object + @gaps.shift_at(object - word) + @large.extra_below(object)
}

// Adds an object whose bytes are 0, or whose fields are nil. Returns none if it doesn't fit.
pub fn Space.allocate(edit self, shape: Shape) -> Offset? {
  claim (result is not none) == (shape.footprint() <= @capacity() - (old self).used())
  claim @used() == (old self).used() + if result is none { 0 } else { shape.footprint() }

  if shape.footprint() > @capacity() - @used() { return none }
  if shape is :array(size) and size >= @tuning.large_array {
    @make_room(stub_size)
    stub = @add(Header.stub(), stub_size)
    @memory.store_le64(stub, u64(@large.add(stub, size, shape.footprint() - stub_size)))
    @limit = @top
    @make_room(0)
    @large.limit_spares(max(@capacity() - @top - @large.extra, 0))
    return stub
  }

  @make_room(shape.footprint())
  @allocate_quickly(shape)
}

// The same, for a small object that fits in what's already been cleared. Otherwise returns none.
pub inline fn Space.allocate_quickly(edit self, shape: Shape) -> Offset? {
  size = shape.footprint()
  if size > @limit - @top { return none }
  match shape {
    :record(fields) => @add(Header.record(fields * word), size)
    :array(bytes) if bytes < @tuning.large_array => @add(Header.small_array(bytes), size)
    :array(_) => none
  }
}

inline fn Space.add(edit self, first_word: Header, size: Size) -> Offset {
  proved require size <= @limit - @top

  object = @top + word
  @top += size
  first_word.store(edit @memory, object)
  object
}

// Clears the next bytes, which have to fit, and a few more. This sets `limit`, so it's also needed
// whenever a large array has taken some of the capacity.
fn Space.make_room(edit self, bytes: Size) {
  full = @top + @capacity() - @used()
  if @cleared < @top + bytes {
    end = min(@top + bytes + @tuning.nursery, full)
    @memory[@cleared..end].fill(0)
    @cleared = end
  }

  @limit = min(@cleared, full)
}

// Whether to call `release_unheld` before allocating this shape.
pub fn Space.is_release_due(self, shape: Shape, root_count: Size) -> Bool {
  shape is :array(size)
    and size >= @tuning.large_array
    and @large.is_release_due(size, root_count, @tuning.bytes_per_visit)
}

// Frees the bytes of the large arrays that are plainly garbage. Nothing moves.
pub fn Space.release_unheld(edit self, roots: [Offset]) {
  held = roots.filter(root => root != nil and @is_large(root)).map(stub => @number(stub))
  @large.release_all_but(held)
}

inline fn Space.header(self, object: Offset) -> Header { Header.of(@memory, object) }

pub inline fn Space.is_record(self, object: Offset) -> Bool { @header(object).is_record() }

inline fn Space.is_large(self, array: Offset) -> Bool { @header(array).is_stub() }

fn Space.number(self, stub: Offset) -> Size { Size(@memory.load_le64(stub)) }

pub inline fn Space.field_count(self, record: Offset) -> Int { @header(record).fields_size() >> 3 }

pub fn Space.shape(self, object: Offset) -> Shape {
  if @is_record(object) { :record(@field_count(object)) } else { :array(@bytes(object).size) }
}

inline fn load_offset(memory: [u8], field: Int) -> Offset {
  claim result == word_at(memory, field)

  Int(memory.load_le64(field))
}

pub inline fn Space.field(self, record: Offset, index: Size) -> Offset {
  // A wide record is a script's list, which is often read in order.
  if index + fields_ahead < @field_count(record) {
    ahead = load_offset(@memory, record + (index + fields_ahead) * word)
    @memory.prefetch(ahead - word)
    @memory.prefetch(ahead)
  }

  load_offset(@memory, record + index * word)
}

pub inline fn Space.set_field(edit self, record: Offset, index: Size, target: Offset) {
  field = record + index * word
  @memory.store_le64(field, u64(target))
  if record <= @nursery < target { @remember(field) }
  if target != nil and @is_large(target) { @large.note_link(@number(target)) }
}

// Slides live bytes over the garbage below them.
inline fn move_down(edit memory: [u8], from: Int, to: Int, size: Int) {
  proved require 0 <= to <= from, size >= 0, from + size <= memory.size
  claim same_words_outside(old memory, memory, to, from + size)
  claim every at: Int {
    if from <= at <= from + size - word {
      word_at(memory, at - from + to) == word_at(old memory, at)
    }
  }

  if size <= 32 and to + 32 <= from and from + 32 <= memory.size {
    memory.copy32(from, to)  // What it copies past their end lands on garbage.
  } else if from != to {
    memory.copy_items(from, to, size)
  }

  proof words_stay(old memory, memory, to, from + size)
  prove every at: Int {
    if from <= at <= from + size - word {
      word_at(memory, at - from + to) == word_at(old memory, at)
    }
  } by {
    if from <= at <= from + size - word { same_word(memory, at - from + to, old memory, at) }
  }
}

// Updates the fields of the records that lie between two offsets.
inline fn forward_fields(
  edit memory: [u8],
  start: Size,
  end: Size,
  new_offset: fn(Offset) -> Offset,
  run: ProofOnly<Run>,
) {
  proved require run.start == start, run.end == end, run.is_tiled(), run.is_untouched(memory, start)
  proved require every target: Offset {
    if run.moves.spares(target) and new_offset(target) returns moved {
      moved == run.moves.of(target)
    }
  }

  claim run.is_forwarded(memory, end) and same_words_outside(old memory, memory, start, end)

  var object = start + word
  while object <= end {
    invariant object == end + word or (start < object <= end and run.objects.has(object))
    invariant run.is_forwarded(memory, object - word) and run.is_untouched(memory, object - word)
    invariant same_words_outside(old memory, memory, start, end)

    first_word = Header.of(memory, object)
    for field in object..object + first_word.fields_size() by word {
      invariant run.is_forwarded(memory, field) and run.is_untouched(memory, field)
      invariant same_words_outside(old memory, memory, start, end)

      prove is_field(run.memory, object, field)
      store_word(edit memory, field, u64(new_offset(load_offset(memory, field))))
    }

    object += first_word.footprint()
  }
}

pub inline fn Space.bytes(self, array: Offset) -> [u8] {
  if @is_large(array) {
    @large.bytes(@number(array))
  } else {
    @memory[array..array + @header(array).bytes_size()]
  }
}

// Call `expect_writes` first.
pub fn Space.writable(self, array: Offset) -> edit [u8] {
  if @is_large(array) {
    @large.writable(@number(array))
  } else {
    @memory[array..array + @header(array).bytes_size()]
  }
}

pub fn Space.expect_writes(edit self, array: Offset) {
  if @is_large(array) { @large.expect_writes(@number(array)) }
}

pub inline fn Space.allows(self, array: Offset, access: Access) -> Bool {
  @header(array).allows(access)
}

pub inline fn Space.lock(edit self, array: Offset, access: Access) {
  @header(array).locked(access).store(edit @memory, array)
}

pub inline fn Space.unlock(edit self, array: Offset, access: Access) {
  @header(array).unlocked(access).store(edit @memory, array)
}

pub fn Space.copy_out(edit self, array: Offset, edit buffer: Buffer) {
  claim buffer.bytes() == (old self).bytes(array)

  if @is_large(array) {
    buffer = @large.copy_of(@number(array))
  } else {
    buffer.refill(@bytes(array))
  }
}

// Writes back a writer's copy. A small buffer is left with the caller, to be used again.
pub fn Space.return_copy(edit self, array: Offset, access: Access, edit buffer: Buffer) {
  match (@is_large(array), access) {
    (true, :read_write) => @large.write_back(@number(array), replace(edit buffer, Buffer.empty()))
    (true, :read_only) => @large.discard_copy(replace(edit buffer, Buffer.empty()))
    (false, :read_write) => @writable(array).copy_from(buffer.bytes())
    (false, :read_only) => {}
  }
}

// Lets `filter` read one array while it edits a different one.
pub fn Space.transform<E>(
  edit self,
  source: Offset,
  target: Offset,
  filter: fn([u8], edit [u8]) fails E,
) fails E {
  (source_end, target_size) = (source + @header(source).bytes_size(), @header(target).bytes_size())
  match (@is_large(source), @is_large(target)) {
    (true, true) => @large.transform(@number(source), @number(target), filter)
    (true, false) => filter(@large.bytes(@number(source)), edit @memory[target..][..target_size])
    (false, true) => filter(@memory[source..source_end], edit @large.writable(@number(target)))
    (false, false) if source < target =>
      filter(@memory[..target][source..source_end], edit @memory[target..][..target_size])
    (false, false) => filter(
      @memory[source..][..source_end - source],
      edit @memory[..source][target..][..target_size],
    )
  }
}
