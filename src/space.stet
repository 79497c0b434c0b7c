// The block of memory that holds the script's objects.
//
// An object is a header word and then a body, padded to a whole word. A record's body is one offset
// for each field, and a small array's is its bytes. A large array has only a stub here, whose body
// is its number in `LargeArrays`.
//
// The newest objects are the nursery. It's swept of garbage often, and without looking at the older
// ones, so that short-lived objects keep reusing memory that's in the cache.
//
// The host is shown neither stubs nor sweeps. It sees each object at the address that it would have
// if all of them lay end to end at their full size, and only collections moved them.

part compaction, nursery, sliding, space_terms
part proofs/compaction, proofs/nursery, proofs/sliding, proofs/space

import ./buffers { Buffer, is_zero }
import ./gaps { Gaps }
import ./header {
  Access, Header, header_at, padded_with_header, same_outside, same_word, same_words_outside,
  store_word, word, word_at, words_stay,
}
import ./large_arrays { LargeArrays, Stub }
import ./layout {
  Objects, are_aligned, are_apart, are_sound, end_of, is_covered, is_field, is_laid_out,
  is_nil_or_in, is_word_of,
}
import ./live_map {
  LiveMap, Ranks, bytes_per_block, fewer_live_bytes, is_all, is_marked, live_bytes,
  live_bytes_between,
}
import ./marking { find_live, is_closed }
import ./moves { Moves }
import ./outline {
  Holes, Object, Outline, are_numbered, follow_stubs, is_flagged, moves_avoid, object_in,
  outline_after,
}
import ./parts { Part, bytes_in, same_around, transform_between, transform_within, window }
import ./tuning { Tuning }

const stub_size = 2 * word
const fields_ahead = 4

// Where an object's body is in the space. A header comes first, so no object is at `nil`.
pub type Offset = Int

pub const nil: Offset = 0

// What to allocate: an array of so many bytes, or a record of so many fields.
pub type Shape = array(Size) | record(Size)

fn Shape.body_size(self) -> Int {
  match self {
    :array(bytes) => bytes
    :record(fields) => fields * word
  }
}

// How many bytes of the heap an object of this shape takes, with its header and padding.
pub fn Shape.footprint(self) -> Int { padded_with_header(@body_size()) }

// Objects lie end to end below `top`. The memory is never resized, since that could move a directly
// borrowed array, and its pages cost nothing until they're touched.
pub type Space {
  memory: List<u8>,
  top: Size = 0,
  cleared: Size = 0,            // The bytes from `top` up to here are zero.
  limit: Size = 0,              // The same, and they also fit in the heap's capacity.
  nursery: Size = 0,            // Where it starts.
  remembered: List<Size> = [],  // The fields below the nursery that may refer into it.
  survivors: Survivors = Survivors {},
  sweeps_to_skip: Size = 0,
  gaps: Gaps = Gaps(),
  large: LargeArrays = LargeArrays(),
  tuning: Tuning,
  objects: ProofOnly<Objects> = proof_only(Objects {}),
  holes: ProofOnly<Holes> = proof_only(Holes {}),

  // The memory as it was when a header last changed. The heap's claims read their headers here, so
  // that a host's write to an array leaves less to prove.
  headers: ProofOnly<List<u8>> = proof_only([]),
}
  // The bytes in use never exceed the capacity, even once quick allocations have reached `limit`.
  claim @top <= @limit and @limit + @gaps.last_shift + @large.extra <= @memory.size
  claim @top + @gaps.last_shift >= 0
  claim @limit <= @cleared <= @memory.size

  // Only the holes that a collection left are taken off the bytes in use.
  claim @holes.end + @gaps.last_shift >= live_bytes(@holes.live, @holes.end)

  // This can't be claimed of every space, since `writable` can't prove that it was given an array.
  claim every method except [writable] { @is_sound() }
  claim every pub method except [writable] { @memory.size == old @memory.size }

  // Only a collection or a sweep frees an object or moves it.
  claim every pub method except [compact, sweep, writable] { @is_unmoved_from(old self) }

  // The methods that are left out of these say what they change.
  claim every pub method except [compact, sweep, writable, lock, unlock] {
    @has_same_locks(old self)
  }
  claim every pub method except [
    compact,
    sweep,
    writable,
    release_unheld,
    set_field,
    write,
    write_back,
    write_back_and_keep,
    paint,
    transform,
  ] { @has_same_objects(old self) }

pub fn Space.new(capacity: Size, tuning: Tuning = Tuning {}) -> Space {
  claim result.is_sound() and result.capacity() == capacity and result.used() == 0
  claim every object: Int { not result.has(object) }

  Space { memory: List.filled(capacity, u8(0)), tuning }
}

pub fn Space.capacity(self) -> Size { @memory.size }

pub fn Space.used(self) -> Size {
  claim result <= @capacity()

  @top + @gaps.last_shift + @large.extra
}

// Where the host sees an object.
pub fn Space.address(self, object: Offset) -> Size {
  object + @gaps.shift_at(object - word) + @large.extra_below(object)
}

// Adds an object whose bytes are 0, or whose fields are nil. Returns none if it doesn't fit.
pub fn Space.allocate(edit self, shape: Shape) -> Offset? {
  proved require @is_sound()
  claim (result is not none) == (shape.footprint() <= @capacity() - (old self).used())
  claim @used() == (old self).used() + if result is none { 0 } else { shape.footprint() }
  claim if result is some(object) { @has_added(object, shape, old self) }

  if shape.footprint() > @capacity() - @used() { return none }
  if shape is :array(size) and size >= @tuning.large_array {
    @make_room(stub_size)
    stub = @add_large(size)
    @make_room(0)
    @large.limit_spares(@capacity() - @top)
    return stub
  }

  @make_room(shape.footprint())
  @allocate_quickly(shape)
}

// The same, for a small object that fits in what's already been cleared. Otherwise returns none.
pub inline fn Space.allocate_quickly(edit self, shape: Shape) -> Offset? {
  proved require @is_sound()
  claim @used() == (old self).used() + if result is none { 0 } else { shape.footprint() }
  claim if result is some(object) { @has_added(object, shape, old self) }

  size = shape.footprint()
  if size > @limit - @top { return none }
  match shape {
    :record(fields) => @add(Header.record(fields * word), size)
    :array(bytes) if bytes < @tuning.large_array => @add(Header.small_array(bytes), size)
    :array(_) => none
  }
}

inline fn Space.add(edit self, first_word: Header, size: Size) -> Offset {
  proved require @is_sound(),
    size <= @limit - @top,
    first_word.is_new(size),
    not first_word.is_a_stub()
  claim @is_unmoved_from(old self) and @has_same_locks(old self) and @has_same_objects(old self)
  claim @has(result) and not (old self).has(result) and @used() == (old self).used() + size
  claim is_blank(
    @object(result),
    if first_word.holds_fields() {
      :record(Size(size / word - 1))
    } else {
      :array(Size(first_word.array_size()))
    },
  )

  object = @top + word
  @top += size
  first_word.store(edit @memory, object)
  @objects = proof_only(@objects.and_also(object))
  @headers = proof_only(@memory)
  proof adds_small((old self).outline(), old @memory, @memory, @large, @top)
  object
}

// Adds a large array and its stub. This leaves no room for quick allocations.
fn Space.add_large(edit self, size: Size) -> Offset {
  spec footprint = Shape.array(size).footprint()

  proved require @is_sound(),
    size > 0,
    stub_size <= @limit - @top,
    footprint <= @capacity() - @used()
  claim @is_unmoved_from(old self) and @has_same_locks(old self) and @has_same_objects(old self)
  claim @has_added(result, :array(size), old self) and @used() == (old self).used() + footprint

  stub = @top + word
  proof { (old self).outline().is_laid_out(@memory) }
  Header.stub().store(edit @memory, stub)
  store_word(edit @memory, stub, u64(@large.add(stub, size, padded_with_header(size) - stub_size)))
  @top += stub_size
  @limit = @top
  @objects = proof_only(@objects.and_also(stub))
  @headers = proof_only(@memory)
  proof adds_large((old self).outline(), old @memory, old @large, @memory, @large)
  stub
}

// Clears the next bytes, which have to fit, and a few more. This sets `limit`, so it's also needed
// whenever a large array has taken some of the capacity.
fn Space.make_room(edit self, bytes: Size) {
  proved require @is_sound(), bytes <= @capacity() - @used()
  claim @limit - @top >= bytes and @used() == (old self).used()
  claim @is_unmoved_from(old self) and @has_same_locks(old self) and @has_same_objects(old self)
  claim identical(@objects, old @objects)

  full = @top + @capacity() - @used()
  if @cleared < @top + bytes {
    end = min(@top + bytes + @tuning.nursery, full)
    @memory[@cleared..end].fill(0)
    proof {
      (old self).outline().survives_above(old @memory, @memory, @large, @cleared, end)
    }

    @cleared = end
  }

  @limit = min(@cleared, full)
}

// Whether to call `release_unheld` before allocating this shape.
pub fn Space.is_release_due(self, shape: Shape, root_count: Size) -> Bool {
  shape is :array(size)
    and size >= @tuning.large_array
    and @large.is_release_due(size, root_count, @tuning.bytes_per_visit)
}

// Frees the bytes of the large arrays that are plainly garbage. Nothing moves.
pub fn Space.release_unheld(edit self, roots: [Offset]) {
  proved require @is_sound()
  claim every object: Int {
    if (old self).has(object) and (roots.has(object) or (old self).is_linked(object)) {
      @object(object) == (old self).object(object)
    }
  }

  held = roots.filter(root => root != nil and @is_large(root)).map(stub => @number(stub))
  @large.release_all_but(held)
  proof releases((old self).outline(), @memory, old @large, @large, roots)
}

inline fn Space.header(self, object: Offset) -> Header { Header.of(@memory, object) }

pub inline fn Space.is_record(self, object: Offset) -> Bool {
  claim object != nil and if @is_sound() and @has(object) { result == not @has_array(object) }

  @header(object).is_record()
}

inline fn Space.is_large(self, array: Offset) -> Bool { @header(array).is_stub() }

inline fn number_in(memory: [u8], stub: Offset) -> Size { Size(load_offset(memory, stub)) }

inline fn Space.number(self, stub: Offset) -> Size { number_in(@memory, stub) }

pub inline fn Space.field_count(self, record: Offset) -> Int {
  claim result == @object(record).fields.size

  @header(record).fields_size() >> 3
}

pub fn Space.shape(self, object: Offset) -> Shape {
  if @is_record(object) { :record(@field_count(object)) } else { :array(@bytes(object).size) }
}

inline fn load_offset(memory: [u8], field: Int) -> Offset {
  claim result == word_at(memory, field)

  Int(memory.load_le64(field))
}

pub inline fn Space.field(self, record: Offset, index: Size) -> Offset {
  proved require @is_sound(), @has(record), index < @object(record).fields.size
  claim result == @object(record).fields[index] and (result == nil or @has(result))

  proof { @outline().has_field(@memory, @large, record, index) }

  // A wide record is a script's list, which is often read in order.
  if index + fields_ahead < @field_count(record) {
    ahead = load_offset(@memory, record + (index + fields_ahead) * word)
    @memory.prefetch(ahead - word)
    @memory.prefetch(ahead)
  }

  load_offset(@memory, record + index * word)
}

pub inline fn Space.set_field(edit self, record: Offset, index: Size, target: Offset) {
  proved require @is_sound(),
    @has(record),
    index < @object(record).fields.size,
    target == nil or @has(target)
  claim @object(record).fields == (old self).object(record).fields.with_item_at(index, target)
  claim @object(record).is_record and @has_same_objects_but(old self, record)

  field = record + index * word
  proof { @outline().has_field(@memory, @large, record, index) }
  if record <= @nursery < target { @remember(field, proof_only(record)) }
  @note_link(target)
  spec (outline, was) = (@outline(), @memory)
  store_word(edit @memory, field, u64(target))
  proof links(outline, was, @memory, @large, record, index, target)
}

inline fn Space.note_link(edit self, target: Offset) {
  proved require @is_sound(), target == nil or @has(target)
  claim is_flagged(@large.stubs, target) and identical(self, Space { ..old self, large: @large })
  claim @is_unmoved_from(old self) and @has_same_objects(old self)

  if target != nil and @is_large(target) {
    @large.note_link(@number(target))
    proof flags((old self).outline(), @memory, old @large, @large)
  }
}

pub inline fn Space.bytes(self, array: Offset) -> [u8] {
  claim if @is_sound() and @has_array(array) { result == @object(array).bytes }

  if @is_large(array) {
    @large.bytes(@number(array))
  } else {
    @memory[array..array + @header(array).bytes_size()]
  }
}

// A part, or else all of an array. It goes field by field, since a plain `part else …` loses the
// proof of a host's loop in bench/main.stet.
pub inline fn Space.extent(self, array: Offset, part: Part?) -> Part {
  Part { start: part?.start else 0, end: part?.end else @bytes(array).size }
}

// Call `expect_writes` first.
pub fn Space.writable(self, array: Offset) -> edit [u8] {
  if @is_large(array) {
    @large.writable(@number(array))
  } else {
    @memory[array..@end_of_small(array)]
  }
}

// Whoever writes through `writable` has to show that the space's claims still hold, even in a
// host's code. This claim gives that proof all that it needs. It reads `headers`, which no such
// write changes, so that it's still known after any number of passes through a loop.
inline fn Space.end_of_small(self, array: Offset) -> Int {
  claim if @is_sound() and @has_array(array) and not header_at(@memory, array).is_a_stub() {
    result == array + header_at(@memory, array).array_size()
      and result <= @top
      and @outline().has_pixels(@headers, array, result)
  }

  array + @header(array).bytes_size()
}

pub fn Space.expect_writes(edit self, array: Offset) {
  proved require @is_sound()

  if @is_large(array) { @large.expect_writes(@number(array)) }
}

// Overwrites part of an array. The bytes have to fit.
pub inline fn Space.write(edit self, array: Offset, at: Size, bytes: [u8]) {
  spec was = (old self).object(array)

  proved require @is_sound(), @has_array(array), at + bytes.size <= was.bytes.size
  claim @object(array)
    == Object { ..was, bytes: was.bytes[..at] + bytes + was.bytes[at + bytes.size..] }
  claim @has_same_objects_but(old self, array)

  @expect_writes(array)
  spec before = self
  @writable(array)[at..at + bytes.size].copy_from(bytes)
  proof paints(before.outline(), before.memory, before.large, @memory, @large, array)
}

pub inline fn Space.allows(self, array: Offset, access: Access) -> Bool {
  claim if @is_sound() and @has_array(array) {
    result
      == (@locks(array, :read_write) == 0
        and (access == :read_only or @locks(array, :read_only) == 0))
  }

  @header(array).allows(access)
}

// Whether just one borrower has the whole array for reading.
pub fn Space.has_one_reader(self, array: Offset) -> Bool {
  claim if @is_sound() and @has_array(array) { result == (@locks(array, :read_only) == 1) }

  @header(array).has_one_reader()
}

pub inline fn Space.lock(edit self, array: Offset, access: Access) {
  proved require @is_sound(), @has_array(array), @locks(array, :read_write) == 0
  claim @has_more_locks(old self, array, access, 1)

  @header(array).locked(access).store(edit @memory, array)
  @headers = proof_only(@memory)
  proof relocks((old self).outline(), old @memory, @memory, @large, array)
}

pub inline fn Space.unlock(edit self, array: Offset, access: Access) {
  proved require @is_sound(), @locks(array, access) > 0
  claim @has_more_locks(old self, array, access, -1)

  @header(array).unlocked(access).store(edit @memory, array)
  @headers = proof_only(@memory)
  proof relocks((old self).outline(), old @memory, @memory, @large, array)
}

pub fn Space.copy_out(edit self, array: Offset, part: Part?, edit buffer: Buffer) {
  proved require @is_sound()
  claim if (old self).has_array(array) {
    buffer.bytes() == bytes_in((old self).object(array).bytes, part)
  }

  if @is_large(array) and window(@bytes(array), part).size >= @tuning.large_array {
    buffer = @large.copy_of(@number(array), part)
  } else {
    buffer.refill(window(@bytes(array), part))
  }
}

// Puts a writer's copy in its array or part. A large array takes a whole copy's buffer in place of
// its own, which leaves the borrower with none.
pub inline fn Space.write_back(edit self, array: Offset, part: Part?, edit buffer: Buffer) {
  proved require @is_sound(), @has_array(array)
  claim @has_array(array) and bytes_in(@object(array).bytes, part) == (old buffer).bytes()
  claim @has_same_objects_but(old self, array)
  claim part is none or @has_painted(old self, array, part)

  // Others may be using the rest of a part's array, so that keeps its buffer.
  if part is some(inside) {
    if window(@bytes(array), part).size != buffer.bytes().size { panic("a copy can't be resized") }
    @write(array, inside.start, buffer.bytes())
    return
  }

  if @is_large(array) {
    @large.write_back(@number(array), replace(edit buffer, Buffer.empty()))
  } else {
    @writable(array).copy_from(buffer.bytes())
  }

  proof paints((old self).outline(), old @memory, old @large, @memory, @large, array)
}

// The same, for a borrower that goes on using its copy.
pub fn Space.write_back_and_keep(edit self, array: Offset, part: Part?, edit buffer: Buffer) {
  proved require @is_sound(), @has_array(array)
  claim buffer.bytes() == (old buffer).bytes() and @has_same_objects_but(old self, array)
  claim bytes_in(@object(array).bytes, part) == buffer.bytes()
  claim part is none or @has_painted(old self, array, part)

  @write_back(array, part, edit buffer)

  // A large array took the buffer. Copying out again uses all cores, and skips pages of zeros.
  if part is none and @is_large(array) { @copy_out(array, none, edit buffer) }
}

// Takes back the memory of a copy whose loan is ending. A small buffer is left with the caller, to
// be used again.
pub inline fn Space.discard_copy(edit self, edit buffer: Buffer) {
  proved require @is_sound()

  if buffer.bytes().size >= @tuning.large_array {
    @large.discard_copy(replace(edit buffer, Buffer.empty()))
  }
}

// Lets `filter` edit an array, or a part of it.
pub fn Space.paint<E>(edit self, array: Offset, part: Part?, filter: fn(edit [u8]) fails E)
    fails E {
  proved require @is_sound(), @has_array(array)
  claim @has_painted(old self, array, part)

  filter(edit window(edit @writable(array), part)) catch failure {
    proof paints((old self).outline(), old @memory, old @large, @memory, @large, array)
    fail failure
  }

  proof paints((old self).outline(), old @memory, old @large, @memory, @large, array)
}

// Lets `filter` read one array or part while it edits another, which mustn't overlap it.
pub fn Space.transform<E>(
  edit self,
  source: Offset,
  from: Part?,
  target: Offset,
  to: Part?,
  filter: fn([u8], edit [u8]) fails E,
) fails E {
  proved require @is_sound(), @has_array(target)
  claim @has_painted(old self, target, to)

  run_filter(edit @memory, edit @large, source, from, target, to, filter) catch failure {
    proof paints((old self).outline(), old @memory, old @large, @memory, @large, target)
    fail failure
  }

  proof paints((old self).outline(), old @memory, old @large, @memory, @large, target)
}

inline fn run_filter<E>(
  edit memory: [u8],
  edit large: LargeArrays,
  source: Offset,
  from: Part?,
  target: Offset,
  to: Part?,
  filter: fn([u8], edit [u8]) fails E,
) fails E {
  claim is_painted(old memory, old large, memory, large, target) and large.count_the_same(old large)
  claim is_painted_inside(old memory, old large, memory, large, target, to)
  claim every number: Int {
    large.buffer_id(number) == (old large).buffer_id(number)
      and large.contents(number).size == (old large).contents(number).size
  }

  (input, output) = (Header.of(memory, source), Header.of(memory, target))
  (source_end, target_size) = (source + input.bytes_size(), output.bytes_size())
  if source == target {
    (some(first), some(second)) = (from, to) else panic("a writer only shares its array by parts")
    if output.is_stub() {
      transform_within(edit large.writable(number_in(memory, target)), first, second, filter)
    } else {
      transform_within(edit memory[target..][..target_size], first, second, filter)
    }

    return
  }

  match (input.is_stub(), output.is_stub()) {
    (true, true) =>
      large.transform(number_in(memory, source), from, number_in(memory, target), to, filter)
    (true, false) => transform_between(
      large.bytes(number_in(memory, source)),
      from,
      edit memory[target..][..target_size],
      to,
      filter,
    )
    (false, true) => transform_between(
      memory[source..source_end],
      from,
      edit large.writable(number_in(memory, target)),
      to,
      filter,
    )
    (false, false) if source < target => transform_between(
      memory[..target][source..source_end],
      from,
      edit memory[target..][..target_size],
      to,
      filter,
    )
    (false, false) => transform_between(
      memory[source..][..source_end - source],
      from,
      edit memory[..source][target..][..target_size],
      to,
      filter,
    )
  }
}
