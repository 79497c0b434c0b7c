// A bit for each word of the heap that survives a collection.
//
// Compaction keeps words in order, so a word's new position is the number of live words below it.
// That takes two reads and a bit count, and objects need no room for a forwarding address.

const all_bits: u64 = 0xffff_ffff_ffff_ffff

pub type LiveMap { blocks: List<u64> }

// There's always at least one spare bit, which is never marked, so every run of live words ends.
pub fn LiveMap.new(words: Size) -> LiveMap {
  LiveMap { blocks: List.filled(words / 64 + 1, u64(0)) }
}

// Selects a word's bit in its block, and all the bits above it.
fn bits_from(position: Size) -> u64 { all_bits <<% (position % 64) }

pub fn LiveMap.has(self, position: Size) -> Bool {
  ((@blocks[position / 64] >> (position % 64)) & 1) == 1
}

// Marks the words in `start..end`.
pub fn LiveMap.mark(edit self, start: Size, end: Size) {
  (first, last) = (start / 64, end / 64)
  if first == last {
    @blocks[first] |= bits_from(start) & ~bits_from(end)
  } else {
    @blocks[first] |= bits_from(start)
    @blocks[first + 1..last].fill(all_bits)
    @blocks[last] |= ~bits_from(end)
  }
}

// Returns the start and the end of the first run of live words at or after `from`.
pub fn LiveMap.next_run(self, from: Size) -> (Size, Size)? {
  start = try @find(from, is_live: true)
  end = @find(start, is_live: false) else panic("the spare bit is never marked")
  (start, end)
}

fn LiveMap.find(self, from: Size, is_live: Bool) -> Size? {
  flip: u64 = if is_live { 0 } else { all_bits }
  var wanted = bits_from(from)
  for index in from / 64..@blocks.size {
    found = (@blocks[index] ^ flip) & wanted
    if found != 0 { return index * 64 + found.trailing_zeros() }
    wanted = all_bits
  }

  none
}

// A finished map. Each block's count is beside its bits, so a lookup touches one cache line.
pub type Ranks { blocks: List<RankedBlock> }
type RankedBlock { bits: u64, live_below: Size }

pub fn LiveMap.ranks(self) -> Ranks {
  var blocks = List<RankedBlock>(), live_below = 0
  blocks.reserve(@blocks.size)
  for bits in @blocks {
    blocks.push(RankedBlock { bits, live_below })
    live_below += bits.count_ones()
  }

  Ranks { blocks }
}

pub fn Ranks.live_below(self, position: Size) -> Size {
  block = @blocks[position / 64]
  block.live_below + (block.bits & ~bits_from(position)).count_ones()
}
