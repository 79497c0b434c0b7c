// Finds the words of the space that the roots reach.
//
// While there's plenty to visit, the space is divided into regions, which are marked on separate
// cores. Each owns its part of the map, and hands on what it finds in the others for the next
// round.

part proofs/marking

import parallel
import ./header { Header, word, word_at }
import ./layout {
  Objects, are_below, are_sound, end_of, is_covered, is_field, is_laid_out, is_nil_or_in,
  is_word_of,
}
import ./live_map { LiveMap, bytes_per_block, is_marked, mark, mark_one, unmark_one }

const regions = 8

// An object waits in a queue this long while it's fetched, so that many cache misses overlap.
const queue_size = 32

// How many of the objects that a region has handed on are remembered, so as not to repeat them.
const memo_size = 256

const batch_size = 128

// An object belongs to the region that has its header.
type Region { base: Size, size: Size }

inline fn Region.position(self, object: Int) -> Int { object - (word + @base) }

inline fn Region.has(self, object: Int) -> Bool {
  (object >= word + @base) & (object < word + @base + @size)
}

// What a region couldn't finish.
type Leftovers {
  objects: List<Int> = [],        // None of these has been marked by it.
  overhang: (Int, Int) = (0, 0),  // The bytes of an object that runs on into the next region.
}

// A root may be 0, for nil. It takes `crowd` objects to be worth waking the other cores.
pub fn find_live(
  memory: [u8],
  top: Size,
  take roots: List<Int>,
  crowd: Size,
  objects: ProofOnly<Objects>,
) -> LiveMap {
  proved require is_laid_out(memory, top, objects),
    every root in roots { is_nil_or_in(root, objects) }
  claim top < result.blocks.size * bytes_per_block
  claim every root in roots { root == 0 or is_marked(result.blocks, root - word) }
  claim is_closed(memory, objects, result.blocks)

  var live = LiveMap(top), pending = roots
  while not pending.is_empty() {
    // Once nothing is pending, this says that all that's reachable is marked.
    invariant is_between_rounds(memory, objects, live.blocks, pending)
    invariant every root in old roots { is_found(live.blocks, pending, root) }

    pending = if pending.size < crowd {
      mark_as_one_region(memory, edit live, pending, crowd, objects)
    } else {
      mark_all_regions(memory, edit live, pending, objects)
    }
  }

  live
}

// Whole objects are marked and nothing else is, and no marked object refers to an unmarked one.
pub spec fn is_closed(memory: [u8], objects: Objects, blocks: [u64]) -> Bool {
  (every at: Int {
    if is_marked(blocks, at) { is_covered(memory, objects, at) }
  })
    and every object: Int {
      every at: Int {
        if objects.has(object) and is_word_of(memory, object, at) {
          is_marked(blocks, at) == is_marked(blocks, object - word)
            and if is_marked(blocks, at) and is_field(memory, object, at) {
              word_at(memory, at) == 0 or is_marked(blocks, Int(word_at(memory, at)) - word)
            }
        }
      }
    }
}

fn mark_as_one_region(
  memory: [u8],
  edit live: LiveMap,
  pending: [Int],
  crowd: Size,
  objects: ProofOnly<Objects>,
) -> List<Int> {
  proved require is_ready(memory, objects, live.blocks, pending)
  claim has_advanced(memory, objects, old live.blocks, pending, live.blocks, result)

  leftovers = mark_region(memory, 0, edit live.blocks, pending, objects, stop_at: crowd)
  proof one_region_advances(memory, objects, old live.blocks, pending, live.blocks, leftovers)
  leftovers.objects
}

fn mark_all_regions(
  memory: [u8],
  edit live: LiveMap,
  pending: [Int],
  objects: ProofOnly<Objects>,
) -> List<Int> {
  proved require is_ready(memory, objects, live.blocks, pending)
  claim has_advanced(memory, objects, old live.blocks, pending, live.blocks, result)

  bounds = List.filled_by(regions + 1, region => live.blocks.size * region / regions)
  leftovers = parallel.map_parts(edit live.blocks, bounds, (region, edit blocks) => {
    mark_region(memory, bounds[region] * bytes_per_block, edit blocks, pending, objects)
  })

  var handed_on = List<Int>()
  spec rounds = Rounds {
    memory,
    objects,
    roots: pending,
    bounds,
    before: old live.blocks,
    marked: live.blocks,
    leftovers,
  }

  proof rounds.overhang_whole_words()
  for done, leftover in leftovers {
    invariant rounds.have_merged(done, live.blocks, handed_on)

    mark(edit live.blocks, leftover.overhang.0, leftover.overhang.1)
    handed_on.extend(leftover.objects)
  }

  proof rounds.advance(live.blocks, handed_on)
  handed_on
}

// Marks from those of the roots that are in the region which starts at `base`.
fn mark_region(
  memory: [u8],
  base: Size,
  edit blocks: [u64],
  roots: [Int],
  objects: ProofOnly<Objects>,
  stop_at: Int = Int.max_value(),
) -> Leftovers {
  spec round = Round { memory, objects, base, before: old blocks }

  proved require round.is_sound(), every root in roots { is_nil_or_in(root, objects) }
  claim round.is_finished(blocks, result, roots)

  region = Region { base, size: blocks.size * bytes_per_block }
  var leftovers = Leftovers {}, stack = List<Int>()
  for from in 0..roots.size by batch_size {
    // Which region a root is in is hard to predict, so this has no branch.
    var inside = [0; batch_size], count = 0
    batch = roots[from..min(from + batch_size, roots.size)]
    for done, root in batch {
      invariant inside[..count] == batch[..done].filter(each => region.has(each))

      inside[count] = root
      count += Int(region.has(root))
    }

    for done, root in inside[..count] {
      invariant every i in 0..from {
        if region.has(roots[i]) { round.marks(blocks, roots[i] - word) }
      }

      invariant every i in 0..done { round.marks(blocks, inside[i] - word) }

      find(
        region,
        edit blocks,
        edit stack,
        root,
        proof_only(round),
        proof_only(leftovers),
        proof_only([]),
      )
    }

    stack = scan(memory, region, edit blocks, stack, stop_at, edit leftovers, proof_only(round))
  }

  spec (was, had, waiting) = (blocks, leftovers, stack)
  for object in stack { unmark_one(edit blocks, region.position(object)) }

  leftovers.objects.append(stack)
  proof round.ends(was, blocks, had, leftovers, waiting, roots)
  leftovers
}

// Marks an object's header, and puts it on the stack if it's new.
inline fn find(
  region: Region,
  edit blocks: [u64],
  edit stack: List<Int>,
  object: Int,
  round: ProofOnly<Round>,
  leftovers: ProofOnly<Leftovers>,
  queued: ProofOnly<List<Int>>,
) {
  proved require round.is_sound(), round.base == region.base, round.objects.has(object)
  proved require round.is_under_way(blocks, leftovers, stack + queued)
  claim round.is_under_way(blocks, leftovers, stack + queued)
  claim round.marks(blocks, object - word)
  claim every at: Int {
    if is_marked(old blocks, at) { is_marked(blocks, at) }
  }

  if mark_one(edit blocks, region.position(object)) { stack.push(object) }
  proof round.finds(old blocks, blocks, leftovers, old stack + queued, stack + queued, object)
}

// The stack has objects of which only the header is marked. This marks the rest of them, and all
// that they reach in the region. It stops early if the stack grows to `stop_at`, and returns it.
fn scan(
  memory: [u8],
  region: Region,
  edit blocks: [u64],
  take stack: List<Int>,
  stop_at: Int,
  edit leftovers: Leftovers,
  round: ProofOnly<Round>,
) -> List<Int> {
  proved require round.is_sound(), round.memory == memory
  proved require round.base == region.base, round.limit() == region.base + region.size
  proved require round.is_under_way(blocks, leftovers, stack)
  claim round.is_under_way(blocks, leftovers, result)
  claim every at: Int {
    if is_marked(old blocks, at) { is_marked(blocks, at) }
  }

  var queue = [0; queue_size], first = 0, end = 0, handed_on = [0; memo_size]
  spec var queued: List<Int> = []
  loop {
    // Each newly marked object has been visited, or is on the stack or in the queue.
    invariant round.is_under_way(blocks, leftovers, stack + queued)
    invariant is_queue(queue, first, end, queued)

    spec waited = stack + queued
    while end - first < queue_size and stack.size < stop_at and stack.pop() is some(object) {
      invariant is_permutation(waited, stack + queued)

      memory.prefetch(object - word)
      memory.prefetch(object + word)
      queue[end & (queue_size - 1)] = object
      end += 1
      spec queued = queued + [object]
    }

    proof round.reorders(blocks, leftovers, waited, stack + queued)
    if first == end { return stack }
    object = queue[first & (queue_size - 1)]
    first += 1
    prove object == queued[0] and (stack + queued).has(object)
    proof round.has_waiting(blocks, leftovers, stack + queued)
    first_word = Header.of(memory, object)
    for field in object..object + first_word.fields_size() by word {
      invariant round.is_under_way(blocks, leftovers, stack + queued)
      invariant round.has_followed(blocks, leftovers.objects, object, field)
      invariant every memo in handed_on { memo == 0 or leftovers.objects.has(memo) }

      target = Int(memory.load_le64(field))
      prove is_field(memory, object, field) and target == word_at(memory, field)
      spec earlier = leftovers
      if region.has(target) {
        find(
          region,
          edit blocks,
          edit stack,
          target,
          round,
          proof_only(leftovers),
          proof_only(queued),
        )
      } else if target != 0 and handed_on[(target >> 3) & (memo_size - 1)] != target {
        handed_on[(target >> 3) & (memo_size - 1)] = target
        leftovers.objects.push(target)
        proof round.hands_on(blocks, earlier, leftovers, stack + queued, target)
      }
    }

    spec (was, had) = (blocks, leftovers)
    start = region.position(object)
    stop = start + first_word.footprint()
    if stop < region.size {
      mark(edit blocks, start, stop)
      proof round.fills(was, blocks, leftovers, stack + queued, object)
    } else {
      leftovers.overhang = (region.base + start, region.base + stop)
      proof round.overhangs(blocks, had, leftovers, stack + queued, object)
    }

    proof round.finishes(blocks, leftovers, stack + queued, stack + queued[1..], object)
    spec queued = queued[1..]
  }
}
