// Finds the words of the space that the roots reach.
//
// While there's plenty to visit, the space is divided into regions, which are marked on separate
// cores. Each owns its part of the map, and hands on what it finds in the others for the next
// round.

import parallel
import ./header { Header, word }
import ./live_map { LiveMap, bytes_per_block, mark, mark_one, unmark_one }

const regions = 8

// An object waits in a queue this long while it's fetched, so that many cache misses overlap.
const queue_size = 32

// How many of the objects that a region has handed on are remembered, so as not to repeat them.
const memo_size = 256

const batch_size = 128

// An object belongs to the region that has its header.
type Region { base: Size, size: Size }

inline fn Region.position(self, object: Int) -> Int { object - (word + @base) }

inline fn Region.has(self, object: Int) -> Bool {
  (object >= word + @base) & (object < word + @base + @size)
}

// What a region couldn't finish.
type Leftovers {
  objects: List<Int> = [],        // None of these has been marked by it.
  overhang: (Int, Int) = (0, 0),  // The bytes of an object that runs on into the next region.
}

// A root may be 0, for nil. It takes `crowd` objects to be worth waking the other cores.
pub fn find_live(memory: [u8], take roots: List<Int>, crowd: Size) -> LiveMap {
  var live = LiveMap(memory.size), pending = roots
  while not pending.is_empty() {
    pending = if pending.size < crowd {
      mark_region(memory, 0, edit live.blocks, pending, stop_at: crowd).objects
    } else {
      mark_all_regions(memory, edit live, pending)
    }
  }

  live
}

fn mark_all_regions(memory: [u8], edit live: LiveMap, pending: [Int]) -> List<Int> {
  bounds = List.filled_by(regions + 1, region => live.blocks.size * region / regions)
  leftovers = parallel.map_parts(edit live.blocks, bounds, (region, edit blocks) => {
    mark_region(memory, bounds[region] * bytes_per_block, edit blocks, pending)
  })

  var handed_on = List<Int>()
  for leftover in leftovers {
    mark(edit live.blocks, leftover.overhang.0, leftover.overhang.1)
    handed_on.extend(leftover.objects)
  }

  handed_on
}

// Marks from those of the roots that are in the region which starts at `base`.
fn mark_region(
  memory: [u8],
  base: Size,
  edit blocks: [u64],
  roots: [Int],
  stop_at: Int = Int.max_value(),
) -> Leftovers {
  region = Region { base, size: blocks.size * bytes_per_block }
  var leftovers = Leftovers {}, stack = List<Int>()
  for batch in roots.chunks(batch_size) {
    // Which region a root is in is hard to predict, so this has no branch.
    var inside = [0; batch_size], count = 0
    for root in batch {
      inside[count] = root
      count += Int(region.has(root))
    }

    for root in inside[..count] {
      if mark_one(edit blocks, region.position(root)) { stack.push(root) }
    }

    stack = scan(memory, region, edit blocks, stack, stop_at, edit leftovers)
  }

  for object in stack { unmark_one(edit blocks, region.position(object)) }
  leftovers.objects.append(stack)
  leftovers
}

// The stack has objects of which only the header is marked. This marks the rest of them, and all
// that they reach in the region. It stops early if the stack grows to `stop_at`, and returns it.
fn scan(
  memory: [u8],
  region: Region,
  edit blocks: [u64],
  take stack: List<Int>,
  stop_at: Int,
  edit leftovers: Leftovers,
) -> List<Int> {
  var queue = [0; queue_size], first = 0, end = 0, handed_on = [0; memo_size]
  loop {
    while end - first < queue_size and stack.size < stop_at and stack.pop() is some(object) {
      memory.prefetch(object - word)
      memory.prefetch(object + word)
      queue[end & (queue_size - 1)] = object
      end += 1
    }

    if first == end { return stack }
    object = queue[first & (queue_size - 1)]
    first += 1
    first_word = Header.of(memory, object)
    start = region.position(object)
    stop = start + first_word.footprint()
    if stop < region.size {
      mark(edit blocks, start, stop)
    } else {
      leftovers.overhang = (region.base + start, region.base + stop)
    }

    for field in object..object + first_word.fields_size() by word {
      target = Int(memory.load_le64(field))
      if region.has(target) {
        if mark_one(edit blocks, region.position(target)) { stack.push(target) }
      } else if target != 0 and handed_on[(target >> 3) & (memo_size - 1)] != target {
        handed_on[(target >> 3) & (memo_size - 1)] = target
        leftovers.objects.push(target)
      }
    }
  }
}
