// The bytes of large arrays, which are kept outside the space so that compaction needn't copy them.
//
// Each has a small stub in the space, which is marked and moved like any other object.

import ./buffers { Buffer, Buffers }

type LargeArray {
  buffer: Buffer,
  is_linked: Bool = false,  // It has been stored in a field.
  stub: Size,
  extra: Size,         // What it counts for in the heap, beyond its stub.
  extra_before: Size,  // The same, for all the arrays before it.
}

// The arrays are in the order of their stubs, and each stub has its array's number.
pub type LargeArrays {
  arrays: List<LargeArray> = [],
  buffers: Buffers = Buffers(),
  pub readonly extra: Size = 0,
  added_since_release: Int = 0,  // In bytes.
}

pub fn LargeArrays.new() -> LargeArrays { LargeArrays {} }

// Adds an array of zeros, and returns its number.
pub fn LargeArrays.add(edit self, stub: Size, size: Size, extra: Size) -> Size {
  buffer = @buffers.zeros(size)
  @arrays.push(LargeArray { buffer, stub, extra, extra_before: @extra })
  @extra += extra
  @added_since_release += size
  @arrays.size - 1
}

pub fn LargeArrays.bytes(self, number: Size) -> [u8] { @arrays[number].buffer.bytes() }

// Call `expect_writes` first.
pub fn LargeArrays.writable(self, number: Size) -> edit [u8] { @arrays[number].buffer.writable() }

pub fn LargeArrays.expect_writes(edit self, number: Size) { @arrays[number].buffer.expect_writes() }

// Lets `filter` read one array while it edits a different one.
pub fn LargeArrays.transform<E>(
  edit self,
  source: Size,
  target: Size,
  filter: fn([u8], edit [u8]) fails E,
) fails E {
  @arrays.edit_two(
    source,
    target,
    (from, to) => filter(from.buffer.bytes(), edit to.buffer.writable()),
  )
}

pub fn LargeArrays.copy_of(edit self, number: Size) -> Buffer {
  @buffers.copy_of(@arrays[number].buffer)
}

// The copy's buffer becomes the array's, so its bytes aren't copied a second time.
pub fn LargeArrays.write_back(edit self, number: Size, take changed: Buffer) {
  @buffers.give_back(replace(edit @arrays[number].buffer, changed))
}

// Takes back a reader's copy.
pub fn LargeArrays.discard_copy(edit self, take unchanged: Buffer) { @buffers.give_back(unchanged) }

// What the arrays whose stubs are below an offset count for, beyond those stubs.
pub fn LargeArrays.extra_below(self, offset: Size) -> Size {
  @arrays.get(@arrays.partition_point(array => array.stub < offset))?.extra_before else @extra
}

pub fn LargeArrays.edit_stubs_above(edit self, offset: Size, visit: fn(edit Size)) {
  for edit array in reverse @arrays {
    if array.stub < offset { break }
    visit(edit array.stub)
  }
}

pub fn LargeArrays.note_link(edit self, number: Size) { @arrays[number].is_linked = true }

// A release visits every root and array, so enough has to have been allocated to pay for it.
pub fn LargeArrays.is_release_due(self, size: Size, roots: Size, bytes_per_visit: Size) -> Bool {
  not @buffers.has_spare(size)
    and @added_since_release + size >= (roots + @arrays.size) * bytes_per_visit
}

// An array that was never in a field is garbage once no root holds it, so its buffer can be reused
// without waiting for a collection. It counts toward the heap until then, all the same.
pub fn LargeArrays.release_all_but(edit self, held: [Size]) {
  var is_held = List.filled(@arrays.size, false)
  for number in held { is_held[number] = true }
  for number, edit array in @arrays {
    if not array.is_linked and not is_held[number] {
      @buffers.give_back(replace(edit array.buffer, Buffer.empty()))
    }
  }

  @added_since_release = 0
}

// Frees the arrays that aren't live. `renumber` is given each one's stub and the number that it
// would now have, and says whether it's live.
pub fn LargeArrays.retain(edit self, renumber: fn(Size, Size) -> Bool) {
  @extra = 0
  for array in take @arrays.take() {
    if renumber(array.stub, @arrays.size) {
      extra_before = @extra
      @extra += array.extra
      @arrays.push(LargeArray { ..array, extra_before })
    } else {
      @buffers.give_back(take array.buffer)
    }
  }
}

pub fn LargeArrays.limit_spares(edit self, bytes: Size) { @buffers.keep_at_most(bytes) }
