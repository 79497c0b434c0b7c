// The bytes of large arrays, which are kept outside the space so that compaction needn't copy them.
//
// Each has a small stub in the space, which is marked and moved like any other object.

import ./buffers { Buffer, Buffers, is_zero }
import ./header { word }
import ./live_map { LiveMap, is_marked }
import ./moves { Moves }
import ./parts { Part, transform_between, window }

type LargeArray {
  buffer: Buffer,
  is_linked: Bool = false,  // It has been stored in a field.
  stub: Size,
  extra: Size,         // What it counts for in the heap, beyond its stub.
  extra_before: Size,  // The same, for all the arrays before it.
}

// The arrays are in the order of their stubs, and each stub has its array's number.
pub type LargeArrays {
  arrays: List<LargeArray> = [],
  pub readonly buffers: Buffers = Buffers(),
  pub readonly extra: Size = 0,
  added_since_release: Int = 0,  // In bytes.
  pub readonly stubs: ProofOnly<List<Stub>> = proof_only([]),
}
  claim @stubs.size == @arrays.size
    and every number, array in @arrays { @stubs[number] == array.as_stub() }
  claim are_in_order(@stubs)
  claim @extra == @arrays.sum(array => array.extra)
  claim every pub method except [add, forward, retain, writable] { @count_the_same(old self) }

// What the space's own claims say about a large array, which leaves out its bytes.
pub spec data Stub { offset: Size, is_linked: Bool }

spec fn LargeArray.as_stub(self) -> Stub { Stub { offset: @stub, is_linked: @is_linked } }

spec fn LargeArray.summary(self) -> (Stub, Int, [u8]) { (@as_stub(), @buffer.id, @buffer.bytes()) }

pub spec fn are_in_order(stubs: [Stub]) -> Bool {
  every second in 0..stubs.size {
    every first in 0..second { stubs[first].offset < stubs[second].offset }
  }
}

pub fn LargeArrays.new() -> LargeArrays { LargeArrays {} }

// Adds an array of zeros, and returns its number.
pub fn LargeArrays.add(edit self, stub: Size, size: Size, extra: Size) -> Size {
  proved require every other in @stubs { other.offset < stub }
  claim result == old @stubs.size
    and @stubs == old @stubs + [Stub { offset: stub, is_linked: false }]
  claim @contents(result).size == size
    and is_zero(@contents(result))
    and @extra == old @extra + extra
  claim every number in 0..result { @has_same_buffer(number, old self, number) }
  claim every offset in 0..=stub { @extra_under(offset) == (old self).extra_under(offset) }

  buffer = @buffers.zeros(size)
  @arrays.push(LargeArray { buffer, stub, extra, extra_before: @extra })
  @stubs = proof_only(@stubs + [Stub { offset: stub, is_linked: false }])
  @extra += extra
  @added_since_release += size
  @arrays.size - 1
}

pub fn LargeArrays.bytes(self, number: Size) -> [u8] { @arrays[number].buffer.bytes() }

// Call `expect_writes` first.
pub fn LargeArrays.writable(self, number: Size) -> edit [u8] { @arrays[number].buffer.writable() }

pub fn LargeArrays.expect_writes(edit self, number: Size) { @arrays[number].buffer.expect_writes() }

// Lets `filter` read one array while it edits a different one.
pub fn LargeArrays.transform<E>(
  edit self,
  source: Size,
  from: Part?,
  target: Size,
  to: Part?,
  filter: fn([u8], edit [u8]) fails E,
) fails E {
  @arrays.edit_two(
    source,
    target,
    (input, output) => transform_between(
      input.buffer.bytes(),
      from,
      edit output.buffer.writable(),
      to,
      filter,
    ),
  )
}

pub fn LargeArrays.copy_of(edit self, number: Size, part: Part?) -> Buffer {
  if part is none { return @buffers.copy_of(@arrays[number].buffer) }
  @buffers.filled_from(window(@arrays[number].buffer.bytes(), part))
}

// The copy's buffer becomes the array's, so its bytes aren't copied a second time.
pub fn LargeArrays.write_back(edit self, number: Size, take changed: Buffer) {
  @buffers.give_back(replace(edit @arrays[number].buffer, changed))
}

// Takes back a reader's copy, or a part's.
pub fn LargeArrays.discard_copy(edit self, take spent: Buffer) { @buffers.give_back(spent) }

// What the arrays whose stubs are below an offset count for, beyond those stubs.
pub fn LargeArrays.extra_below(self, offset: Size) -> Size {
  claim result == @extra_under(offset)

  @arrays.get(@arrays.partition_point(array => array.stub < offset))?.extra_before else @extra
}

pub fn LargeArrays.count(self) -> Size { @arrays.size }

pub fn LargeArrays.stub(self, number: Size) -> Size { @arrays[number].stub }

// The arrays from this number on have their stubs above the offset.
pub fn LargeArrays.first_above(self, offset: Size) -> Size {
  claim result <= @stubs.size
    and every number, stub in @stubs { (stub.offset > offset) == (number >= result) }

  (@arrays.find_last_where(array => array.stub <= offset) else -1) + 1
}

pub fn LargeArrays.stubs_from(self, first: Size) -> List<Int> {
  claim result == @stubs[first..].map(stub => Int(stub.offset))

  @arrays[first..].map(array => Int(array.stub))
}

// Updates the stubs from number `first` on. Those before it haven't moved.
pub fn LargeArrays.forward(
  edit self,
  first: Size,
  new_offset: fn(Int) -> Int,
  moves: ProofOnly<Moves>,
) {
  proved require moves.keep_order()
  proved require every number, stub in @stubs {
    moves.keeps(stub.offset) and (number >= first or moves.of(stub.offset) == stub.offset)
  }

  proved require every offset: Int {
    if moves.keeps(offset) and new_offset(offset) returns moved { moved == moves.of(offset) }
  }

  claim @stubs.size == old @stubs.size and @extra == old @extra
  claim every number in 0..@stubs.size { @has_moved(number, old self, number, moves) }

  for edit array in @arrays[first..] { array.stub = new_offset(array.stub) }
  @stubs = proof_only(@arrays.map(array => array.as_stub()))
}

pub fn LargeArrays.note_link(edit self, number: Size) {
  @arrays[number].is_linked = true
  @stubs = proof_only(@stubs.with_item_at(number, Stub { ..@stubs[number], is_linked: true }))
}

// A release visits every root and array, so enough has to have been allocated to pay for it.
pub fn LargeArrays.is_release_due(self, size: Size, roots: Size, bytes_per_visit: Size) -> Bool {
  not @buffers.has_spare(size)
    and @added_since_release + size >= (roots + @arrays.size) * bytes_per_visit
}

// An array that was never in a field is garbage once no root holds it, so its buffer can be reused
// without waiting for a collection. It counts toward the heap until then, all the same.
pub fn LargeArrays.release_all_but(edit self, held: [Size]) {
  claim @stubs == old @stubs
  claim every number, stub in @stubs {
    if stub.is_linked or held.has(number) { @has_same_buffer(number, old self, number) }
  }

  var is_held = List.filled(@arrays.size, false)
  for number in held { is_held[number] = true }
  for number, edit array in @arrays {
    if not array.is_linked and not is_held[number] {
      @buffers.give_back(replace(edit array.buffer, Buffer.empty()))
    }
  }

  @added_since_release = 0
}

// Frees the arrays whose stubs aren't live. The caller has to renumber the rest.
pub fn LargeArrays.retain(edit self, live: LiveMap) {
  proved require every stub in @stubs { stub.offset % word == 0 }
  claim @are_survivors_of(old self, live.blocks) and @extra <= old @extra

  @extra = 0
  var kept = List<LargeArray>()
  spec arrays = @arrays
  for done, array in take @arrays.take() {
    invariant @extra == kept.sum(each => each.extra)
      and @extra <= arrays[..done].sum(each => each.extra)
    invariant kept.map(each => each.summary()) == arrays[..done]
      .map(each => each.summary())
      .filter(each => is_marked(live.blocks, each.0.offset - word))
    invariant every second in 0..kept.size {
      every first in 0..second { kept[first].stub < kept[second].stub }
    }

    invariant every each in kept {
      every later in done..arrays.size { each.stub < arrays[later].stub }
    }

    if live.has(array.stub - word) {
      extra_before = @extra
      @extra += array.extra
      kept.push(LargeArray { ..array, extra_before })
    } else {
      @buffers.give_back(take array.buffer)
    }
  }

  @arrays = kept
  @stubs = proof_only(@arrays.map(array => array.as_stub()))
}

// Frees the spare buffers that don't fit in `room` beside the arrays.
pub fn LargeArrays.limit_spares(edit self, room: Size) {
  @buffers.keep_at_most(max(room - @extra, 0))
}

pub spec fn LargeArrays.contents(self, number: Int) -> [u8] {
  if 0 <= number < @arrays.size { @arrays[number].buffer.bytes() } else { [] }
}

pub spec fn LargeArrays.buffer_id(self, number: Int) -> Int {
  if 0 <= number < @arrays.size { @arrays[number].buffer.id } else { 0 }
}

// Whether an array has the buffer, and the bytes, that the one numbered `was` had.
pub spec fn LargeArrays.has_same_buffer(self, number: Int, before: LargeArrays, was: Int) -> Bool {
  @contents(number) == before.contents(was) and @buffer_id(number) == before.buffer_id(was)
}

pub spec fn LargeArrays.has_moved(
  self,
  number: Int,
  before: LargeArrays,
  was: Int,
  moves: Moves,
) -> Bool {
  0 <= number < @stubs.size
    and 0 <= was < before.stubs.size
    and @has_same_buffer(number, before, was)
    and @stubs[number] == Stub { ..before.stubs[was], offset: moves.of(before.stubs[was].offset) }
}

pub spec fn LargeArrays.are_survivors_of(self, before: LargeArrays, blocks: [u64]) -> Bool {
  (every stub in @stubs {
    is_marked(blocks, stub.offset - word) and before.stubs.has(stub)
  })
    and every was, stub in before.stubs {
      if is_marked(blocks, stub.offset - word) {
        any number in 0..@stubs.size {
          @stubs[number] == stub and @has_same_buffer(number, before, was)
        }
      }
    }
}

// The same as `extra_below`.
pub spec fn LargeArrays.extra_under(self, offset: Int) -> Int {
  opaque

  @arrays.first_where(array => array.stub >= offset)?.extra_before else @extra
}

pub spec fn LargeArrays.count_the_same(self, before: LargeArrays) -> Bool {
  @extra == before.extra
    and every offset: Int { @extra_under(offset) == before.extra_under(offset) }
}
