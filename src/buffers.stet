// The buffers that hold large arrays and their copies.
//
// The allocator gives a huge list fresh pages, which cost nothing until they're touched. It clears
// a smaller one on a single core, so those are kept when they're given back, and cleared in
// batches.

const largest_kept = 4 << 20
const batch_size = 16 << 20

// Work on fewer bytes than this isn't worth waking another core for.
const share_size = 2 << 20

const page_size = 4096

// Bytes that are known to be zeros until someone is about to write to them.
//
// A buffer can't be copied, and is only lent as a slice, which can't be resized. So for as long as
// it keeps its id, its bytes are in the same place in memory.
pub unique type Buffer {
  contents: List<u8> = [],
  pub readonly is_blank: Bool = false,
  pub readonly id: Int = 0,  // It's 0 for an empty buffer, or a small copy.
}
  claim if @is_blank { is_zero(@contents) }

pub fn Buffer.empty() -> Buffer { Buffer {} }

pub fn Buffer.bytes(self) -> [u8] { @contents }

pub fn Buffer.expect_writes(edit self) { @is_blank = false }

pub fn Buffer.writable(self) -> edit [u8] {
  if @is_blank { panic("`expect_writes` comes before any write") }
  @contents
}

// Makes this a copy of a small array or part, reusing its memory.
pub inline fn Buffer.refill(edit self, contents: [u8]) {
  (@is_blank, @id) = (false, 0)
  @contents.clear()
  @contents.extend(contents)
}

// The spare buffers of one size.
type Bin { cleared: List<List<u8>> = [], dirty: List<List<u8>> = [] }
  claim every spare in @cleared { is_zero(spare) }

spec fn Bin.has_size(self, size: Int) -> Bool {
  (every spare in @cleared { spare.size == size }) and every spare in @dirty { spare.size == size }
}

pub type Buffers {
  bins: Map<Size, Bin> = Map(),
  pub readonly spare_bytes: Size = 0,
  last_id: Int = 0,
}
  claim every size, bin in @bins { bin.has_size(size) }

pub fn Buffers.new() -> Buffers { Buffers {} }

pub fn Buffers.has_spare(self, size: Size) -> Bool {
  @bins.get(size) is some(bin) and bin.cleared.size + bin.dirty.size > 0
}

pub fn Buffers.zeros(edit self, size: Size) -> Buffer {
  claim result.bytes().size == size and is_zero(result.bytes())

  @last_id += 1
  if edit @bins.get(size) is some(bin) {
    if bin.cleared.is_empty() { bin.clear_batch(size) }
    if bin.cleared.pop() is some(contents) {
      @spare_bytes -= size
      return Buffer { contents, is_blank: true, id: @last_id }
    }
  }

  @make_way_for(size)
  Buffer { contents: List.filled(size, u8(0)), is_blank: true, id: @last_id }
}

fn Bin.clear_batch(edit self, size: Size) {
  claim if (old self).has_size(size) { @has_size(size) }

  @cleared = @dirty.split_off(max(@dirty.size - batch_size / size, 0))
  if @cleared.size * size < share_size {
    for edit buffer in @cleared { buffer.fill(0) }
  } else {
    @cleared.parallel_each((_, edit buffer) => buffer.fill(0))
  }
}

pub fn Buffers.copy_of(edit self, original: Buffer) -> Buffer {
  claim result.bytes() == original.bytes()

  if original.is_blank { return @zeros(original.contents.size) }
  @filled_from(original.contents)
}

pub fn Buffers.filled_from(edit self, bytes: [u8]) -> Buffer {
  claim result.bytes() == bytes

  contents = @copy_bytes(bytes)
  @last_id += 1
  Buffer { contents, id: @last_id }
}

fn Buffers.copy_bytes(edit self, contents: [u8]) -> List<u8> {
  claim result == contents

  if contents.size > largest_kept { return sparse_copy(contents) }
  if edit @bins.get(contents.size) is some(bin) and bin.pop() is some(spare) {
    var buffer = spare
    @spare_bytes -= buffer.size
    buffer.copy_from(contents)
    return buffer
  }

  @make_way_for(contents.size)
  copy contents
}

fn Bin.pop(edit self) -> List<u8>? { @dirty.pop() else @cleared.pop() }

// Copies on all cores, and doesn't touch the pages that would only be given zeros.
fn sparse_copy(contents: [u8]) -> List<u8> {
  claim result == contents

  var buffer = List.filled(contents.size, u8(0))
  buffer.parallel_chunks(share_size, (start, edit share) => {
    copy_nonzero_pages(contents[start..start + share.size], edit share)
  })

  buffer
}

simd fn copy_nonzero_pages(from: [u8], edit to: [u8]) {
  require from.size == to.size
  claim if is_zero(old to) { to == from }

  for start in 0..from.size by page_size {
    end = min(start + page_size, from.size)
    var bits: u8 = 0
    for at, byte in from[start..end] {
      invariant if bits == 0 {
        every i in start..start + at { from[i] == 0 }
      }

      bits |= byte
    }

    if bits != 0 { to[start..end].copy_from(from[start..end]) }
  }
}

pub fn Buffers.give_back(edit self, take buffer: Buffer) {
  Buffer { contents, is_blank, .. } = take buffer
  if not 0 < contents.size <= largest_kept { return }
  @spare_bytes += contents.size
  edit bin = @bins.get_or_insert(contents.size, Bin {})
  if is_blank { bin.cleared.push(contents) } else { bin.dirty.push(contents) }
}

// Lets the allocator reuse spares of other sizes, so that sizes which never recur don't pile up.
fn Buffers.make_way_for(edit self, size: Size) {
  if size <= largest_kept { @keep_at_most(max(@spare_bytes - size, 0)) }
}

pub fn Buffers.keep_at_most(edit self, bytes: Size) {
  claim @spare_bytes <= bytes

  while @spare_bytes > bytes {
    var emptied = 0
    for size, edit bin in @bins {
      while @spare_bytes > bytes and bin.pop() is not none { @spare_bytes -= size }
      emptied = size
      break
    }

    if @spare_bytes > bytes { @bins.swap_remove(emptied) }
  }
}

pub spec fn is_zero(bytes: [u8]) -> Bool {
  every byte in bytes { byte == 0 }
}
