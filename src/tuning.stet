// Sizes that affect only speed and memory. Tests shrink them, to reach every path in a tiny heap.

import ./header { largest_small_array }

pub data Tuning {
  // An array of at least this many bytes is kept outside the space.
  large_array: Int where 1 <= it <= largest_small_array + 1 = 32 * 1024,

  // How many bytes are cleared at a time for new objects. It should fit in a core's fastest cache.
  nursery: Size = 24 * 1024,

  // After a sweep that frees little, this many nurseries are promoted unswept.
  sweeps_skipped: Size = 16,

  // Large arrays are released early once this many bytes of them have been allocated for each root
  // and array that there is to visit.
  bytes_per_visit: Size = 1024,

  // Marking goes to all cores once this many objects are waiting for it.
  crowd: Size where it > 0 = 4096,
}
