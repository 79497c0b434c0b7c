// Positions in an array, which may repeat. It can quickly count those that are below any limit.
//
// They're kept in short sorted runs, which are the leaves of a tree. A run that gets too long is
// split in the middle of the stretch of the array that it stands for. So the tree's depth depends
// on how many bits a position has, and not on the order that they come in, and it never has to be
// rebalanced.

// Adding to a run shifts its later positions, which is quick for this many.
const longest_run = 512

// Positions in ascending order.
type Run { positions: List<Size> = [] }
  claim every second in 0..@positions.size {
    every first in 0..second { @positions[first] <= @positions[second] }
  }

fn Run.count_below(self, limit: Int) -> Size {
  claim result == @below(limit)
  claim every i, position in @positions { (position < limit) == (i < result) }

  @positions.partition_point(position => position < limit)
}

// A run of equal positions can't be split, so this and `remove` work at the far end of those.
fn Run.add(edit self, position: Size) {
  claim every limit: Int {
    @below(limit) == (old self).below(limit) + Int(position < limit)
  }

  @positions.insert(@count_below(position + 1), position)
}

fn Run.remove(edit self, position: Size) {
  proved require @below(position + 1) > @below(position)
  claim every limit: Int {
    @below(limit) == (old self).below(limit) - Int(position < limit)
  }

  @positions.remove(@count_below(position + 1) - 1)
}

fn Run.split(take self, middle: Size) -> Fork {
  claim every limit: Int {
    result.low.below(limit) + result.high.below(limit) == @below(limit)
  }

  low_size = @count_below(middle)
  var low = take @positions
  high = low.split_off(low_size)
  Fork { middle, low_size, low: :run(Run { positions: low }), high: :run(Run { positions: high }) }
}

spec fn Run.below(self, limit: Int) -> Int { @positions.count(position => position < limit) }

type Node = run(Run) | fork(Fork)

// `low` has the positions that are below `middle`, and `high` has the rest.
type Fork { middle: Size, low_size: Size, low: Node, high: Node }
  claim every limit: Int { limit < @middle or @low.below(limit) == @low_size }
  claim every limit: Int { limit > @middle or @high.below(limit) == 0 }

// The node stands for the stretch `from..to`.
fn Node.add(edit self, position: Size, from: Size, to: Size) {
  claim every limit: Int {
    @below(limit) == (old self).below(limit) + Int(position < limit)
  }

  match edit self {
    :run(run) => {
      run.add(position)
      if run.positions.size > longest_run and to - from > 1 {
        // The array's size isn't known here, so the last stretch is far longer than it.
        middle = min((from + to) / 2, 2 * run.positions[run.positions.size - 1] + 1)
        self = :fork(replace(edit run, Run {}).split(middle))
      }
    }
    :fork(fork) => if position < fork.middle {
      fork.low.add(position, from, fork.middle)
      fork.low_size += 1
    } else {
      fork.high.add(position, fork.middle, to)
    }
  }
}

// Short runs are joined again, so positions that have gone leave nothing to search.
fn Node.remove(edit self, position: Size) {
  proved require @below(position + 1) > @below(position)
  claim every limit: Int {
    @below(limit) == (old self).below(limit) - Int(position < limit)
  }

  match edit self {
    :run(run) => run.remove(position)
    :fork(fork) => {
      if position < fork.middle {
        fork.low.remove(position)
        fork.low_size -= 1
      } else {
        fork.high.remove(position)
      }

      if fork.joined() is some(run) { self = :run(run) }
    }
  }
}

// Returns none unless it has just two runs, which would make one with plenty of room.
fn Fork.joined(self) -> Run? {
  claim if result is some(run) {
    every limit: Int { run.below(limit) == @low.below(limit) + @high.below(limit) }
  }

  :run(low) = @low else return none
  :run(high) = @high else return none
  if low.positions.size + high.positions.size > longest_run / 2 { return none }

  // All of `low` is below the middle and none of `high` is, so together they're in order.
  prove @low.below(@middle) == @low.below(1 << 57) and @high.below(@middle) == 0
  Run { positions: low.positions + high.positions }
}

spec fn Node.below(self, limit: Int) -> Int {
  match self {
    :run(run) => run.below(limit)
    :fork(fork) => fork.low.below(limit) + fork.high.below(limit)
  }
}

pub type Edges { root: Node = :run(Run {}) }

pub fn Edges.new() -> Edges {
  claim every limit: Int { result.below(limit) == 0 }

  Edges {}
}

// The run that a limit falls in, and how many positions come before that run.
inline fn Edges.run_at(self, limit: Int) -> (read Run, Size) {
  claim result.1 + result.0.below(limit) == @below(limit)

  var node: read Node = @root, passed = 0
  loop {
    // Each fork that's left behind is wholly below the limit, or wholly above it.
    invariant passed + node.below(limit) == @below(limit)

    match node {
      :run(run) => return (run, passed)
      :fork(fork) => if limit <= fork.middle {
        node = fork.low
      } else {
        passed += fork.low_size
        node = fork.high
      }
    }
  }
}

pub inline fn Edges.count_below(self, limit: Int) -> Size {
  claim result == @below(limit)

  (run, passed) = @run_at(limit)
  passed + run.count_below(limit)
}

// Asks for all of a position's run at once, since a binary search would wait for each cache line in
// turn.
pub fn Edges.prefetch(self, position: Size) {
  (run, _) = @run_at(position + 1)
  for at in 0..min(run.positions.size, longest_run) by 8 { run.positions.prefetch(at) }
}

pub fn Edges.add(edit self, position: Size) {
  claim every limit: Int {
    @below(limit) == (old self).below(limit) + Int(position < limit)
  }

  @root.add(position, 0, 1 << 56)
}

pub fn Edges.remove(edit self, position: Size) {
  proved require @below(position + 1) > @below(position)
  claim every limit: Int {
    @below(limit) == (old self).below(limit) - Int(position < limit)
  }

  @root.remove(position)
}

pub spec fn Edges.below(self, limit: Int) -> Int { @root.below(limit) }
