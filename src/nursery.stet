// Sweeping the nursery: sliding its few survivors together, without looking at older objects.
//
// This changes nothing that the host can see. The work is in proportion to the survivors.

part of space

// A nursery that has outgrown this isn't swept, so that a position in it fits in 16 bits.
const largest_swept = 256 * 1024

// What a sweep found. The lists are kept from one sweep to the next.
type Survivors {
  base: Size = 0,  // Where the nursery started.
  objects: List<Offset> = [],

  // For each survivor's old position, its new one, in words from `base`. The rest are 0.
  moved_to: List<u16> = [],
}
  claim every object in @objects {
    object > @base
      and (object - @base) % word == 0
      and (@moved_to.get((object - @base) / word) else 0) != 0
  }
  claim every position, to in @moved_to { to == 0 or @objects.has(@base + position * word) }
  claim every second in 0..@objects.size {
    every first in 0..second { @objects[first] != @objects[second] }
  }

fn Survivors.reset(edit self, base: Size, size: Size) {
  claim @base == base and @objects.is_empty()

  for object in @objects { @moved_to[(object - @base) >> 3] = 0 }
  @objects.clear()
  @moved_to.grow_to(size / word + 1, 0)
  @base = base
}

inline fn Survivors.position(self, object: Offset) -> Int { (object - @base) >> 3 }

inline fn Survivors.add(edit self, object: Offset) {
  proved require object <= @base or (object - @base) % word == 0
  claim @base == old @base
    and @objects == if (old self).spares(object) { old @objects } else { old @objects + [object] }

  if object <= @base { return }
  edit moved_to = @moved_to[@position(object)]
  if moved_to != 0 { return }
  moved_to = 1  // Its real position isn't known until all have been found.
  @objects.push(object)
}

inline fn Survivors.new_offset(self, object: Offset) -> Offset {
  claim result == @destination(object)

  if object <= @base { object } else { @base + Int(@moved_to[@position(object)]) * word }
}

pub fn Space.is_sweep_due(self) -> Bool { @top - @nursery >= @tuning.nursery / 2 }

// Whether a sweep is worth its cost, which includes a visit to `other_roots`.
pub fn Space.is_worth_sweeping(self, other_roots: Size) -> Bool {
  @sweeps_to_skip == 0
    and @top - @nursery <= largest_swept
    and other_roots <= @tuning.nursery / word
}

// Promotes the nursery unswept, and counts that toward the sweeps that were to be skipped.
pub fn Space.skip_sweep(edit self) {
  proved require @is_sound()
  claim @used() == (old self).used() and @is_all_old()

  if @sweeps_to_skip > 0 { @sweeps_to_skip -= 1 }
  @promote_nursery()
}

// Where the last sweep put an object that survived it.
pub inline fn Space.after_sweep(self, object: Offset) -> Offset {
  claim result == @swept_to(object)

  @survivors.new_offset(object)
}

pub spec fn Space.swept_to(self, object: Int) -> Int { @survivors.destination(object) }

// Keeps the older objects, and all that they or the roots reach. Large arrays are left for a
// collection to free. The caller has to update its offsets by `after_sweep`.
pub fn Space.sweep(edit self, take roots: List<Offset>) -> ProofOnly<Moves> {
  proved require @is_sound(), every root in roots { root == nil or @has(root) }
  claim @has_moved(old self, result) and every root in roots { result.spares(root) }
  claim every object: Int {
    if (old self).has(object) and (old self).is_old(object) { result.of(object) == object }
  }

  claim every object: Int {
    if result.spares(object) { @swept_to(object) == result.of(object) }
  }

  claim @used() == (old self).used()

  // A field may be listed twice, so all are read before any is changed.
  targets = @remembered.map(field => load_offset(@memory, field))
  first_stub = @large.first_above(@nursery)
  spec outline = @outline()
  proof seeds_are_objects(outline, @memory)
  roots.extend(targets)
  roots.append(@large.stubs_from(first_stub))
  @survivors.reset(@nursery, @top - @nursery)
  has_links = find_survivors(@memory, edit @survivors, roots, @objects)

  spec plan = Sweep { memory: @memory, outline, found: @survivors.objects }
  proof plan.fits()
  top = slide_survivors(edit @memory, edit @survivors, edit @gaps, @top, proof_only(plan))
  spec copied = @memory
  if has_links {
    proof plan.has_run(copied, has_links)
    forward_fields(
      edit @memory,
      @nursery,
      top,
      object => @survivors.new_offset(object),
      proof_only(plan.run(copied)),
    )
  }

  spec forwarded = @memory
  forward_remembered(edit @memory, @remembered, targets, @survivors, proof_only(plan))
  @large.forward(first_stub, stub => @survivors.new_offset(stub), proof_only(plan.moves()))
  proof plan.carries(copied, forwarded, @memory, has_links, old @large, @large)
  proof all_move(outline, old @memory, old @large, plan.moves(), top, @memory, @large)
  proof plan.slides_down(plan.found.size)
  proof plan.avoids_holes(@memory, @large.stubs)

  if top - @nursery > (@top - @nursery) / 2 { @sweeps_to_skip = @tuning.sweeps_skipped }
  (@top, @cleared, @limit, @nursery) = (top, top, top, top)
  @remembered.clear()
  @objects = proof_only(plan.moves().survivors())
  @headers = proof_only(@memory)
  proof_only(plan.moves())
}

// Adds the roots and all that they reach, and sorts them. Returns true if one refers to another.
fn find_survivors(
  memory: [u8],
  edit survivors: Survivors,
  roots: [Offset],
  objects: ProofOnly<Objects>,
) -> Bool {
  proved require are_sound(memory, objects),
    survivors.base % word == 0,
    survivors.objects.is_empty()
  proved require every root in roots { is_nil_or_in(root, objects) }
  claim survivors.base == old survivors.base and survivors.objects.is_sorted()
  claim (every root in roots { survivors.spares(root) })
    and every object in survivors.objects { objects.has(object) }
  claim survivors.have_scanned(memory, survivors.objects.size, result)

  for root in roots {
    invariant survivors.base == old survivors.base

    survivors.add(root)
  }

  var has_links = false, scanned = 0
  while survivors.objects.get(scanned) is some(found) {
    invariant survivors.base == old survivors.base
      and scanned >= 0
      and survivors.have_scanned(memory, scanned, has_links)
    invariant (every root in roots { survivors.spares(root) })
      and every each in survivors.objects { objects.has(each) }

    object = copy found
    for field in object..object + Header.of(memory, object).fields_size() by word {
      invariant every at: Int {
        if is_field(memory, object, at) and at < field {
          word_at(memory, at) <= survivors.base
            or (has_links and survivors.objects.has(Int(word_at(memory, at))))
        }
      }

      target = load_offset(memory, field)
      prove is_field(memory, object, field)
      if target > survivors.base {
        has_links = true
        survivors.add(target)
      }
    }

    scanned += 1
  }

  if not survivors.objects.is_sorted() { survivors.objects.sort() }
  has_links
}

// Returns the new top.
fn slide_survivors(
  edit memory: [u8],
  edit survivors: Survivors,
  edit gaps: Gaps,
  old_top: Size,
  plan: ProofOnly<Sweep>,
) -> Size {
  proved require plan.is_sound(),
    plan.memory == memory,
    plan.found == survivors.objects,
    plan.outline.nursery == survivors.base
  claim result == plan.top() and plan.has_copied(memory, plan.found.size)
  claim survivors.base == old survivors.base
    and every i, object in plan.found { survivors.destination(object) == plan.top_after(i) + word }
  claim result + gaps.last_shift == old_top + old gaps.last_shift

  (base, shift) = (survivors.base, gaps.last_shift)
  var top = base
  for done, object in survivors.objects {
    invariant top == plan.top_after(done) and plan.has_copied(memory, done)

    invariant every i in 0..done {
      base + Int(survivors.moved_to[(plan.found[i] - base) / word]) * word
        == plan.top_after(i) + word
    }

    proof {
      plan.slides_down(done)
      plan.slides_down(done + 1)
    }

    spec was = memory
    (start, size) = (object - word, Header.of(memory, object).footprint())
    survivors.moved_to[(object - base) >> 3] = u16(((top - base) >> 3) + 1)
    gaps.shift_from(top, shift + start - top)
    move_down(edit memory, start, top, size)
    proof { plan.copies(was, memory, done, object) }

    top += size
  }

  gaps.shift_from(top, shift + old_top - top)
  top
}

// `targets` is what each of the fields referred to before the sweep.
fn forward_remembered(
  edit memory: [u8],
  fields: [Size],
  targets: [Offset],
  survivors: Survivors,
  plan: ProofOnly<Sweep>,
) {
  proved require plan.outline.remembered == fields, targets.size == fields.size
  proved require every i, field in fields {
    field % word == 0
      and targets[i] == word_at(plan.memory, field)
      and survivors.destination(targets[i]) == plan.moves().of(targets[i])
  }

  claim plan.has_updated(old memory, memory, fields.size)

  for done, field in fields {
    store_word(edit memory, field, u64(survivors.new_offset(targets[done])))
  }
}

// Records a field of an old object that now refers into the nursery.
fn Space.remember(edit self, field: Size, record: ProofOnly<Offset>) {
  proved require @is_sound(), @outline().is_old(record), is_field(@memory, record, field)
  claim @remembered.has(field) or @nursery == @top
  claim identical(self, Space { ..old self, nursery: @nursery, remembered: @remembered })
    and @nursery >= old @nursery

  @remembered.push(field)

  // A host can set fields for ever without allocating, and no sweep would empty the list.
  if @remembered.size > @tuning.nursery / word { @promote_nursery() }
}

// Counts all that's in the nursery as old.
pub fn Space.promote_nursery(edit self) {
  proved require @is_sound()
  claim @is_all_old()
  claim identical(self, Space { ..old self, nursery: @top, remembered: [] })
    and @nursery >= old @nursery

  @nursery = @top
  @remembered.clear()
}
