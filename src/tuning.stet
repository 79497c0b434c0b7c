// Sizes that affect only speed and memory. Tests shrink them, to reach every path in a tiny heap.

pub const largest_small_array = 0xffff  // A header has 16 bits for the size.

pub data Tuning {
  // An array of at least this many bytes is kept outside the space.
  large_array: Int where 1 <= it <= largest_small_array + 1 = 32 * 1024,
}
