// Positions in an array, which may repeat. It can quickly count those that are below any limit.
//
// They're kept in short sorted lists, which are the leaves of a tree. A leaf that gets too long is
// split in the middle of the stretch of the array that it stands for. So the tree's depth depends
// on how many bits a position has, and not on the order that they come in, and it never has to be
// rebalanced.

// Adding to a leaf shifts its later positions, which is quick for this many.
const longest_leaf = 512

// A position is a Size, and this is the largest. The root stands for all the positions up to it.
const last_position = 1 << 56

// A cache line has 64 bytes, and a position takes 8.
const positions_per_cache_line = 8

// Positions in ascending order.
type Leaf { positions: List<Size> = [] }
  claim every second in 0..@positions.size {
    every first in 0..second { @positions[first] <= @positions[second] }
  }

fn Leaf.count_below(self, limit: Int) -> Size {
  claim result == @below(limit)
  claim every i, position in @positions { (position < limit) == (i < result) }

  @positions.partition_point(position => position < limit)
}

// A leaf of equal positions can't be split, so this and `remove` work at the far end of those.
fn Leaf.add(edit self, position: Size) {
  claim every limit: Int {
    @below(limit) == (old self).below(limit) + Int(position < limit)
  }

  @positions.insert(@count_below(position + 1), position)
}

fn Leaf.remove(edit self, position: Size) {
  proved require @below(position + 1) > @below(position)
  claim every limit: Int {
    @below(limit) == (old self).below(limit) - Int(position < limit)
  }

  @positions.remove(@count_below(position + 1) - 1)
}

fn Leaf.split(take self, middle: Size) -> Fork {
  claim every limit: Int {
    result.low.below(limit) + result.high.below(limit) == @below(limit)
  }

  low_size = @count_below(middle)
  var low = take @positions
  high = low.split_off(low_size)
  Fork {
    middle,
    low_size,
    low: :leaf(Leaf { positions: low }),
    high: :leaf(Leaf { positions: high }),
  }
}

spec fn Leaf.below(self, limit: Int) -> Int { @positions.count(position => position < limit) }

type Node = leaf(Leaf) | fork(Fork)

// `low` has the positions that are below `middle`, and `high` has the rest.
type Fork { middle: Size, low_size: Size, low: Node, high: Node }
  claim every limit: Int { limit < @middle or @low.below(limit) == @low_size }
  claim every limit: Int { limit > @middle or @high.below(limit) == 0 }

// The node stands for the stretch `from..to`.
fn Node.add(edit self, position: Size, from: Size, to: Size) {
  claim every limit: Int {
    @below(limit) == (old self).below(limit) + Int(position < limit)
  }

  match edit self {
    :leaf(leaf) => {
      leaf.add(position)
      if leaf.positions.size > longest_leaf and to - from > 1 {
        // The array's size isn't known here, so the last stretch is far longer than it.
        middle = min((from + to) / 2, 2 * leaf.positions[leaf.positions.size - 1] + 1)
        self = :fork(replace(edit leaf, Leaf {}).split(middle))
      }
    }
    :fork(fork) => if position < fork.middle {
      fork.low.add(position, from, fork.middle)
      fork.low_size += 1
    } else {
      fork.high.add(position, fork.middle, to)
    }
  }
}

// Short leaves are joined again, so positions that have gone leave nothing to search.
fn Node.remove(edit self, position: Size) {
  proved require @below(position + 1) > @below(position)
  claim every limit: Int {
    @below(limit) == (old self).below(limit) - Int(position < limit)
  }

  match edit self {
    :leaf(leaf) => leaf.remove(position)
    :fork(fork) => {
      if position < fork.middle {
        fork.low.remove(position)
        fork.low_size -= 1
      } else {
        fork.high.remove(position)
      }

      if fork.joined() is some(leaf) { self = :leaf(leaf) }
    }
  }
}

// Returns none unless it has just two leaves, which would make one with plenty of room.
fn Fork.joined(self) -> Leaf? {
  claim if result is some(leaf) {
    every limit: Int { leaf.below(limit) == @low.below(limit) + @high.below(limit) }
  }

  :leaf(low) = @low else return none
  :leaf(high) = @high else return none
  if low.positions.size + high.positions.size > longest_leaf / 2 { return none }

  // All of `low` is below the middle and none of `high` is, so together they're in order.
  prove @low.below(@middle) == @low.below(last_position + 1) and @high.below(@middle) == 0
  Leaf { positions: low.positions + high.positions }
}

spec fn Node.below(self, limit: Int) -> Int {
  match self {
    :leaf(leaf) => leaf.below(limit)
    :fork(fork) => fork.low.below(limit) + fork.high.below(limit)
  }
}

pub type Edges { root: Node = :leaf(Leaf {}) }

pub fn Edges.new() -> Edges {
  claim every limit: Int { result.below(limit) == 0 }

  Edges {}
}

// The leaf that a limit falls in, and how many positions come before that leaf.
inline fn Edges.leaf_at(self, limit: Int) -> (read Leaf, Size) {
  claim result.1 + result.0.below(limit) == @below(limit)

  var node: read Node = @root, passed = 0
  loop {
    // Each fork that's left behind is wholly below the limit, or wholly above it.
    invariant passed + node.below(limit) == @below(limit)

    match node {
      :leaf(leaf) => return (leaf, passed)
      :fork(fork) => if limit <= fork.middle {
        node = fork.low
      } else {
        passed += fork.low_size
        node = fork.high
      }
    }
  }
}

pub inline fn Edges.count_below(self, limit: Int) -> Size {
  claim result == @below(limit)

  (leaf, passed) = @leaf_at(limit)
  passed + leaf.count_below(limit)
}

// Asks for all of a position's leaf at once, since a binary search would wait for each cache line
// in turn.
pub fn Edges.prefetch(self, position: Size) {
  (leaf, _) = @leaf_at(position + 1)
  for at in 0..min(leaf.positions.size, longest_leaf) by positions_per_cache_line {
    leaf.positions.prefetch(at)
  }
}

pub fn Edges.add(edit self, position: Size) {
  claim every limit: Int {
    @below(limit) == (old self).below(limit) + Int(position < limit)
  }

  @root.add(position, 0, last_position)
}

pub fn Edges.remove(edit self, position: Size) {
  proved require @below(position + 1) > @below(position)
  claim every limit: Int {
    @below(limit) == (old self).below(limit) - Int(position < limit)
  }

  @root.remove(position)
}

pub spec fn Edges.below(self, limit: Int) -> Int { @root.below(limit) }
