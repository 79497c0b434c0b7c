import random

fn Node.depth(self) -> Int {
  match self {
    :leaf(_) => 0
    :fork(fork) => 1 + max(fork.low.depth(), fork.high.depth())
  }
}

// The narrowest spread makes every position equal, and the widest reaches the largest.
test "it counts what a plain list does, as it grows and shrinks" (seed: u32) {
  var rng = random.new(seed), edges = Edges(), plain = List<Size>()
  spread = 1 << try rng.choice([0, 1, 3, 10, 27, 56])
  lowest = rng.below((1 << 56) - spread + 1) >> rng.below(57)
  for step in 0..6 * longest_leaf {
    is_growing = step < 4 * longest_leaf
    if plain.is_empty() or (rng.below(8) > 0) == is_growing {
      plain.push(lowest + rng.below(spread))
      edges.add(plain[plain.size - 1])
    } else {
      edges.remove(plain.swap_remove(rng.below(plain.size)))
    }

    if step % 64 == 0 and rng.choice(plain) is some(near) {
      for limit in near - 1..=near + 1 {
        expect edges.count_below(limit) == plain.count(position => position < limit)
      }
    }
  }

  for position in plain { edges.remove(position) }
  expect edges.count_below(Int.max_value()) == 0 and edges.root.depth() == 0
}

test "positions that come in order don't make the tree deep" {
  var edges = Edges()
  count = 64 * longest_leaf
  is_rising = each(true, false)
  for at in 0..count {
    edges.add(if is_rising { at } else { count - at })
  }

  expect edges.count_below(count + 1) == count and edges.root.depth() <= 14
}

test "the first and last positions that an array can have are counted" {
  var edges = Edges()
  for _ in 0..2 * longest_leaf {
    for position in [0, 1 << 56] { edges.add(position) }
  }

  expect edges.count_below(0) == 0 and edges.count_below(1) == 2 * longest_leaf
  expect edges.count_below(1 << 56) == 2 * longest_leaf
  expect edges.count_below((1 << 56) + 1) == 4 * longest_leaf
}
