// Sweeping the nursery: sliding its few survivors together, without looking at older objects.
//
// This changes nothing that the host can see. The work is in proportion to the survivors.

part of space

// A nursery that has outgrown this isn't swept, so that a position in it fits in 16 bits.
const largest_swept = 256 * 1024

// What a sweep found. The lists are kept from one sweep to the next.
type Survivors {
  base: Size = 0,  // Where the nursery started.
  objects: List<Offset> = [],

  // For each survivor's old position, its new one, in words from `base`. The rest are 0.
  moved_to: List<u16> = [],
}

fn Survivors.reset(edit self, base: Size, size: Size) {
  for object in @objects { @moved_to[@position(object)] = 0 }
  @objects.clear()
  @moved_to.grow_to(size / word + 1, 0)
  @base = base
}

inline fn Survivors.position(self, object: Offset) -> Int { (object - @base) >> 3 }

inline fn Survivors.add(edit self, object: Offset) {
  if object <= @base { return }
  edit moved_to = @moved_to[@position(object)]
  if moved_to != 0 { return }
  moved_to = 1  // Its real position isn't known until all have been found.
  @objects.push(object)
}

inline fn Survivors.new_offset(self, object: Offset) -> Offset {
  if object <= @base { object } else { @base + Int(@moved_to[@position(object)]) * word }
}

// Returns true if a sweep is due and worth its cost, which includes a visit to `other_roots`. Then
// call `keep` with each root that may be in the nursery, and `finish_sweep`.
pub fn Space.begin_sweep(edit self, other_roots: Size) -> Bool {
  size = @top - @nursery
  if size < @tuning.nursery / 2 { return false }
  if @sweeps_to_skip > 0 or size > largest_swept or other_roots > @tuning.nursery / word {
    if @sweeps_to_skip > 0 { @sweeps_to_skip -= 1 }
    @promote_nursery()
    return false
  }

  @survivors.reset(@nursery, size)
  true
}

pub inline fn Space.keep(edit self, root: Offset) { @survivors.add(root) }

// Where the last sweep put an object that survived it.
pub inline fn Space.after_sweep(self, object: Offset) -> Offset { @survivors.new_offset(object) }

// Large arrays are left for a collection to free.
pub fn Space.finish_sweep(edit self) {
  claim @used() == (old self).used()

  // A field may be listed twice, so all are read before any is changed.
  fields = @remembered.map(field => (field, load_offset(@memory, field)))
  for (_, target) in fields { @survivors.add(target) }
  @large.edit_stubs_above(@nursery, (edit stub) => @survivors.add(stub))

  has_links = find_survivors(@memory, edit @survivors)
  top = slide_survivors(edit @memory, edit @survivors, edit @gaps, @top)
  if has_links {
    forward_fields(
      edit @memory,
      @nursery,
      top,
      object => @survivors.new_offset(object),
      proof_only(
        Run { memory: @memory, objects: @objects, moves: Moves { offsets: [] }, start: 0, end: 0 }
      ),
    )
  }

  for (field, target) in fields {
    @memory.store_le64(field, u64(@survivors.new_offset(target)))
  }

  @large.edit_stubs_above(@nursery, (edit stub) => { stub = @survivors.new_offset(stub) })
  if top - @nursery > (@top - @nursery) / 2 { @sweeps_to_skip = @tuning.sweeps_skipped }
  (@top, @cleared, @limit) = (top, top, top)
  @promote_nursery()
}

// Adds all that the survivors reach, and sorts them. Returns true if one refers to another.
fn find_survivors(memory: [u8], edit survivors: Survivors) -> Bool {
  var has_links = false, scanned = 0
  while survivors.objects.get(scanned) is some(found) {
    object = copy found
    scanned += 1
    for field in object..object + Header.of(memory, object).fields_size() by word {
      target = load_offset(memory, field)
      if target > survivors.base {
        has_links = true
        survivors.add(target)
      }
    }
  }

  if not survivors.objects.is_sorted() { survivors.objects.sort() }
  has_links
}

// Returns the new top.
fn slide_survivors(
  edit memory: [u8],
  edit survivors: Survivors,
  edit gaps: Gaps,
  old_top: Size,
) -> Size {
  (base, shift) = (survivors.base, gaps.last_shift)
  var top = base
  for object in survivors.objects {
    (start, size) = (object - word, Header.of(memory, object).footprint())
    survivors.moved_to[(object - base) >> 3] = u16(((top - base) >> 3) + 1)
    gaps.shift_from(top, shift + start - top)
    move_down(edit memory, start, top, size)
    top += size
  }

  gaps.shift_from(top, shift + old_top - top)
  top
}

// Records a field of an old object that now refers into the nursery.
fn Space.remember(edit self, field: Size) {
  @remembered.push(field)

  // A host can set fields for ever without allocating, and no sweep would empty the list.
  if @remembered.size > @tuning.nursery / word { @promote_nursery() }
}

// Counts all that's in the nursery as old.
fn Space.promote_nursery(edit self) {
  @nursery = @top
  @remembered.clear()
}
