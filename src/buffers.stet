// The buffers that hold large arrays and their copies.
//
// The allocator gives a huge list fresh pages, which cost nothing until they're touched. It clears
// a smaller one on a single core, so those are kept when they're given back, and cleared in
// batches.

const largest_kept = 4 << 20
const batch_size = 16 << 20

// Work on fewer bytes than this isn't worth waking another core for.
const share_size = 2 << 20

const page_size = 4096

// The spare buffers of one size.
type Bin { cleared: List<List<u8>> = [], dirty: List<List<u8>> = [] }

pub type Buffers { bins: Map<Size, Bin> = Map(), spare_bytes: Size = 0 }

pub fn Buffers.new() -> Buffers { Buffers {} }

pub fn Buffers.has_spare(self, size: Size) -> Bool {
  @bins.get(size) is some(bin) and bin.cleared.size + bin.dirty.size > 0
}

pub fn Buffers.zeros(edit self, size: Size) -> List<u8> {
  if edit @bins.get(size) is some(bin) {
    if bin.cleared.is_empty() { bin.clear_batch(size) }
    if bin.cleared.pop() is some(buffer) {
      @spare_bytes -= size
      return buffer
    }
  }

  @make_way_for(size)
  List.filled(size, u8(0))
}

fn Bin.clear_batch(edit self, size: Size) {
  @cleared = @dirty.split_off(max(@dirty.size - batch_size / size, 0))
  if @cleared.size * size < share_size {
    for edit buffer in @cleared { buffer.fill(0) }
  } else {
    @cleared.parallel_each((_, edit buffer) => buffer.fill(0))
  }
}

pub fn Buffers.copy_of(edit self, contents: [u8]) -> List<u8> {
  claim result == contents

  if contents.size > largest_kept { return sparse_copy(contents) }
  if edit @bins.get(contents.size) is some(bin) and bin.pop() is some(spare) {
    var buffer = spare
    @spare_bytes -= buffer.size
    buffer.copy_from(contents)
    return buffer
  }

  @make_way_for(contents.size)
  copy contents
}

fn Bin.pop(edit self) -> List<u8>? { @dirty.pop() else @cleared.pop() }

// Copies on all cores, and doesn't touch the pages that would only be given zeros.
fn sparse_copy(contents: [u8]) -> List<u8> {
  claim result == contents

  var buffer = List.filled(contents.size, u8(0))
  buffer.parallel_chunks(share_size, (start, edit share) => {
    invariant every i in 0..buffer.size {
      buffer[i] == if i < start { contents[i] } else { 0 }
    }

    copy_nonzero_pages(contents[start..start + share.size], edit share)
  })

  buffer
}

simd fn copy_nonzero_pages(from: [u8], edit to: [u8]) {
  require from.size == to.size
  claim if is_zero(old to) { to == from }

  for start in 0..from.size by page_size {
    invariant if is_zero(old to) {
      every i in 0..to.size {
        to[i] == if i < start { from[i] } else { 0 }
      }
    }

    end = min(start + page_size, from.size)
    var bits: u8 = 0
    for at, byte in from[start..end] {
      invariant if bits == 0 {
        every i in start..start + at { from[i] == 0 }
      }

      bits |= byte
    }

    if bits != 0 { to[start..end].copy_from(from[start..end]) }
  }
}

// `is_blank` promises that the buffer holds only zeros.
pub fn Buffers.give_back(edit self, take buffer: List<u8>, is_blank: Bool) {
  if not 0 < buffer.size <= largest_kept { return }
  @spare_bytes += buffer.size
  edit bin = @bins.get_or_insert(buffer.size, Bin {})
  if is_blank { bin.cleared.push(buffer) } else { bin.dirty.push(buffer) }
}

// Lets the allocator reuse spares of other sizes, so that sizes which never recur don't pile up.
fn Buffers.make_way_for(edit self, size: Size) {
  if size <= largest_kept { @keep_at_most(max(@spare_bytes - size, 0)) }
}

pub fn Buffers.keep_at_most(edit self, bytes: Size) {
  while @spare_bytes > bytes {
    var emptied = 0
    for size, edit bin in @bins {
      while @spare_bytes > bytes and bin.pop() is not none { @spare_bytes -= size }
      emptied = size
      break
    }

    if @spare_bytes > bytes { @bins.swap_remove(emptied) }
  }
}

pub spec fn is_zero(bytes: [u8]) -> Bool {
  every byte in bytes { byte == 0 }
}
