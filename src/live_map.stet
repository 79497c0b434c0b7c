// A bit for each word of the space that survives a collection. Positions are in bytes.
//
// Compaction keeps words in order, so a word's new position is the number of live bytes below it.
// That takes two reads and a bit count, and objects need no room for a forwarding address.

part proofs/live_map

import ./header { word }

const all_bits: u64 = 0xffff_ffff_ffff_ffff

pub const bytes_per_block = 64 * word

pub type LiveMap { pub blocks: List<u64> }

// There's always at least one spare bit, which is never marked, so every run of live words ends.
pub fn LiveMap.new(size: Size) -> LiveMap {
  claim size < result.blocks.size * bytes_per_block
  claim every at: Int { not is_marked(result.blocks, at) }

  LiveMap { blocks: List.filled(size / bytes_per_block + 1, u64(0)) }
}

inline fn block_of(position: Int) -> Int { position >> 9 }

inline fn bit_of(position: Int) -> u64 { u64(1) << ((position >> 3) & 63) }

// Selects a word's bit in its block, and all the bits above it.
inline fn bits_from(position: Int) -> u64 { all_bits <<% ((position >> 3) & 63) }

pub fn LiveMap.has(self, position: Int) -> Bool {
  claim if position % word == 0 { result == is_marked(@blocks, position) }

  (@blocks[block_of(position)] & bit_of(position)) != 0
}

// How many bytes are live.
pub fn LiveMap.size(self) -> Size { @blocks.sum(bits => bits.count_ones() * word) }

// Returns false if the word was already marked. This and the next two take blocks, so that cores
// can each work on a part of one map.
pub inline fn mark_one(edit blocks: [u64], position: Int) -> Bool {
  proved require position % word == 0
  claim result == not is_marked(old blocks, position)
  claim every at: Int {
    is_marked(blocks, at) == (is_marked(old blocks, at) or at == position)
  }

  edit block = blocks[block_of(position)]
  if (block & bit_of(position)) != 0 { return false }
  block |= bit_of(position)
  true
}

pub fn unmark_one(edit blocks: [u64], position: Int) {
  proved require position % word == 0
  claim every at: Int {
    is_marked(blocks, at) == (is_marked(old blocks, at) and at != position)
  }

  blocks[block_of(position)] &= ~bit_of(position)
}

// Marks the words in `start..end`.
pub inline fn mark(edit blocks: [u64], start: Int, end: Int) {
  proved require start % word == 0, end % word == 0, start <= end
  claim every at: Int {
    is_marked(blocks, at) == (is_marked(old blocks, at) or (start <= at < end and at % word == 0))
  }

  (first, last) = (block_of(start), block_of(end))
  if first == last {
    blocks[first] |= bits_from(start) & ~bits_from(end)
  } else {
    blocks[first] |= bits_from(start)
    if first + 1 < last { blocks[first + 1..last].fill(all_bits) }
    blocks[last] |= ~bits_from(end)
  }
}

// Returns the start and the end of the first run of live words at or after `from`.
pub fn LiveMap.next_run(self, from: Size) -> (Size, Size)? {
  claim if from % word == 0 {
    match result {
      some((start, end)) => from <= start < end
        and start % word == 0
        and end % word == 0
        and is_all(@blocks, from, start, false)
        and is_all(@blocks, start, end, true)
        and not is_marked(@blocks, end)
      none => every at: Int { at < from or not is_marked(@blocks, at) }
    }
  }

  start = try @find(from, is_live: true)
  end = @find(start, is_live: false) else panic("the spare bit is never marked")
  (start, end)
}

fn LiveMap.find(self, from: Size, is_live: Bool) -> Size? {
  claim if from % word == 0 {
    is_all(@blocks, from, result else @blocks.size * bytes_per_block, not is_live)
  }

  claim if from % word == 0 and result is some(found) {
    found % word == 0 and from <= found and is_marked(@blocks, found) == is_live
  }

  flip: u64 = if is_live { 0 } else { all_bits }
  var wanted = bits_from(from)
  for index in block_of(from)..@blocks.size {
    invariant wanted == if index == block_of(from) { bits_from(from) } else { all_bits }
    invariant if from % word == 0 { is_all(@blocks, from, index * bytes_per_block, not is_live) }

    found = (@blocks[index] ^ flip) & wanted
    if found != 0 {
      return index * bytes_per_block + found.trailing_zeros() * word
    }

    wanted = all_bits
  }

  none
}

// A finished map. Each block's count is beside its bits, so a lookup touches one cache line.
pub type Ranks { blocks: List<RankedBlock> }
type RankedBlock { bits: u64, live_below: Size }

pub fn LiveMap.ranks(self) -> Ranks {
  claim result.count(@blocks)

  var blocks = List<RankedBlock>(), live_below = 0
  blocks.reserve(@blocks.size)
  for done, bits in @blocks {
    invariant live_below
      == if done == 0 {
        0
      } else {
        blocks[done - 1].live_below + @blocks[done - 1].count_ones() * word
      }

    blocks.push(RankedBlock { bits, live_below })
    live_below += bits.count_ones() * word
  }

  Ranks { blocks }
}

pub inline fn Ranks.live_below(self, position: Int) -> Int {
  claim result == @below(position)

  block = @blocks[block_of(position)]
  block.live_below + (block.bits & ~bits_from(position)).count_ones() * word
}

pub spec fn is_marked(blocks: [u64], position: Int) -> Bool {
  opaque

  0 <= position < blocks.size * bytes_per_block
    and position % word == 0
    and has_bit(blocks[position / bytes_per_block], position / word % 64)
}

spec fn has_bit(bits: u64, bit: Int) -> Bool { 0 <= bit < 64 and (bits >> bit) & 1 == 1 }

// Whether the words in `start..end` are all live, or all dead.
pub spec fn is_all(blocks: [u64], start: Int, end: Int, is_live: Bool) -> Bool {
  every at: Int {
    if start <= at < end and at % word == 0 { is_marked(blocks, at) == is_live }
  }
}

// The same as `live_below`.
pub spec fn Ranks.below(self, position: Int) -> Int {
  opaque

  if not 0 <= position < @blocks.size * bytes_per_block { return 0 }
  block = @blocks[position / bytes_per_block]
  block.live_below + ones_below(block.bits, position / word % 64) * word
}

spec fn ones_below(bits: u64, bit: Int) -> Int {
  require 0 <= bit < 64

  (bits & ~(all_bits <<% bit)).count_ones()
}

// Each live word adds its size to the positions of those above it.
pub spec fn Ranks.count(self, blocks: [u64]) -> Bool {
  opaque

  @blocks.size == blocks.size and every index in 0..blocks.size {
    @blocks[index].bits == blocks[index]
      and @blocks[index].live_below
        == if index == 0 {
          0
        } else {
          @blocks[index - 1].live_below + blocks[index - 1].count_ones() * word
        }
  }
}

// How many bytes are live below a position.
pub spec fn live_bytes(blocks: [u64], end: Int) -> Int {
  claim 0 <= result and (end < 0 or result <= end)

  if end < word {
    0
  } else {
    live_bytes(blocks, end - word) + if is_marked(blocks, end - word) { word } else { 0 }
  }
}
