// Sizes that affect only speed and memory. Tests shrink them, to reach every path in a tiny heap.

pub const largest_small_array = 0xffff  // A header has 16 bits for the size.

pub data Tuning {
  // An array of at least this many bytes is kept outside the space.
  large_array: Int where 1 <= it <= largest_small_array + 1 = 32 * 1024,

  // The nursery is swept once it has this many bytes, which should fit in a core's own cache.
  nursery: Size = 256 * 1024,

  // How many bytes are cleared at a time, ahead of the objects that will take them.
  clear_ahead: Size = 8 * 1024,
}
