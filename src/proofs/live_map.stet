// How ranks and counts of live bytes follow the marks.

part of live_map

proof fn next_bit(bits: u64, bit: Int) {
  require 0 <= bit < 64
  claim ones_below(bits, 0) == 0
  claim ones_below(bits, bit) + Int(has_bit(bits, bit))
      == if bit == 63 { bits.count_ones() } else { ones_below(bits, bit + 1) } by {
    cases bit
  }
}

proof fn Ranks.step(self, blocks: [u64], at: Int) {
  require @count(blocks), 0 <= at, at + word < blocks.size * bytes_per_block, at % word == 0
  claim @below(at + word) == @below(at) + if is_marked(blocks, at) { word } else { 0 }

  next_bit(blocks[at / bytes_per_block], at / word % 64)
}

pub proof fn Ranks.start(self, blocks: [u64]) {
  require @count(blocks)
  claim @below(0) == 0
}

pub proof fn Ranks.between(self, blocks: [u64], start: Int, end: Int) {
  require @count(blocks),
    0 <= start <= end < blocks.size * bytes_per_block,
    start % word == 0,
    end % word == 0
  decreases end - start
  claim 0 <= @below(end) - @below(start) <= end - start
    and (@below(end) - @below(start)) % word == 0
  claim if is_all(blocks, start, end, true) { @below(end) - @below(start) == end - start }
  claim if is_all(blocks, start, end, false) { @below(end) == @below(start) }

  if start < end {
    @between(blocks, start, end - word)
    @step(blocks, end - word)
  }
}

pub proof fn live_bytes_between(blocks: [u64], start: Int, end: Int) {
  require 0 <= start <= end <= 1 << 56, start % word == 0, end % word == 0
  decreases end - start
  claim 0 <= live_bytes(blocks, end) - live_bytes(blocks, start) <= end - start
  claim if is_all(blocks, start, end, true) {
    live_bytes(blocks, end) - live_bytes(blocks, start) == end - start
  }

  claim if is_all(blocks, start, end, false) {
    live_bytes(blocks, end) == live_bytes(blocks, start)
  }

  if start < end { live_bytes_between(blocks, start, end - word) }
}

pub proof fn fewer_live_bytes(blocks: [u64], more: [u64], end: Int) {
  require every at: Int {
    if at < end and is_marked(blocks, at) { is_marked(more, at) }
  }

  require end <= 1 << 56
  decreases max(end, 0)
  claim live_bytes(blocks, end) <= live_bytes(more, end)

  if end >= word { fewer_live_bytes(blocks, more, end - word) }
}

pub proof fn Ranks.are_live_bytes(self, blocks: [u64], end: Int) {
  require @count(blocks), 0 <= end < blocks.size * bytes_per_block, end % word == 0
  decreases end
  claim @below(end) == live_bytes(blocks, end)

  if end > 0 {
    @are_live_bytes(blocks, end - word)
    @step(blocks, end - word)
  }
}
