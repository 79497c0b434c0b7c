// A bit for each word of the space that survives a collection. Positions are in bytes.
//
// Compaction keeps words in order, so a word's new position is the number of live bytes below it.
// That takes two reads and a bit count, and objects need no room for a forwarding address.

import ./header { word }

const all_bits: u64 = 0xffff_ffff_ffff_ffff

pub const bytes_per_block = 64 * word

pub type LiveMap { pub blocks: List<u64> }

// There's always at least one spare bit, which is never marked, so every run of live words ends.
pub fn LiveMap.new(size: Size) -> LiveMap {
  LiveMap { blocks: List.filled(size / bytes_per_block + 1, u64(0)) }
}

inline fn block_of(position: Int) -> Int { position >> 9 }

inline fn bit_of(position: Int) -> u64 { u64(1) << ((position >> 3) & 63) }

// Selects a word's bit in its block, and all the bits above it.
inline fn bits_from(position: Int) -> u64 { all_bits <<% ((position >> 3) & 63) }

pub fn LiveMap.has(self, position: Int) -> Bool {
  (@blocks[block_of(position)] & bit_of(position)) != 0
}

// How many bytes are live.
pub fn LiveMap.size(self) -> Size { @blocks.sum(bits => bits.count_ones() * word) }

// Returns false if the word was already marked. This and the next two take blocks, so that cores
// can each work on a part of one map.
pub inline fn mark_one(edit blocks: [u64], position: Int) -> Bool {
  edit block = blocks[block_of(position)]
  if (block & bit_of(position)) != 0 { return false }
  block |= bit_of(position)
  true
}

pub fn unmark_one(edit blocks: [u64], position: Int) {
  blocks[block_of(position)] &= ~bit_of(position)
}

// Marks the words in `start..end`.
pub inline fn mark(edit blocks: [u64], start: Int, end: Int) {
  (first, last) = (block_of(start), block_of(end))
  if first == last {
    blocks[first] |= bits_from(start) & ~bits_from(end)
  } else {
    blocks[first] |= bits_from(start)
    if first + 1 < last { blocks[first + 1..last].fill(all_bits) }
    blocks[last] |= ~bits_from(end)
  }
}

// Returns the start and the end of the first run of live words at or after `from`.
pub fn LiveMap.next_run(self, from: Size) -> (Size, Size)? {
  claim if result is some((start, end)) { start <= end }

  start = try @find(from, is_live: true)
  end = @find(start, is_live: false) else panic("the spare bit is never marked")
  (start, end)
}

fn LiveMap.find(self, from: Size, is_live: Bool) -> Size? {
  claim if result is some(found) { found % word == 0 and found >= from - from % word }

  flip: u64 = if is_live { 0 } else { all_bits }
  var wanted = bits_from(from)
  for index in block_of(from)..@blocks.size {
    invariant index > block_of(from) or wanted == bits_from(from)

    found = (@blocks[index] ^ flip) & wanted
    if found != 0 {
      return index * bytes_per_block + found.trailing_zeros() * word
    }

    wanted = all_bits
  }

  none
}

// A finished map. Each block's count is beside its bits, so a lookup touches one cache line.
pub type Ranks { blocks: List<RankedBlock> }
type RankedBlock { bits: u64, live_below: Size }

pub fn LiveMap.ranks(self) -> Ranks {
  var blocks = List<RankedBlock>(), live_below = 0
  blocks.reserve(@blocks.size)
  for bits in @blocks {
    blocks.push(RankedBlock { bits, live_below })
    live_below += bits.count_ones() * word
  }

  Ranks { blocks }
}

pub inline fn Ranks.live_below(self, position: Int) -> Int {
  block = @blocks[block_of(position)]
  block.live_below + (block.bits & ~bits_from(position)).count_ones() * word
}
