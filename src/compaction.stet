// Sliding live objects together, in the whole space or just in its nursery.
//
// Sliding needs no second space, keeps objects in order, and never reads garbage.

part of space

pub type Extent = nursery | everything

// Says where a compaction put each object that survived it. Those up to `start` didn't move.
pub type Forwarding { start: Size, ranks: Ranks }

pub inline fn Forwarding.new_offset(self, object: Offset) -> Offset {
  if object <= @start { return object }
  @start + @ranks.live_below((object - @start) / word) * word
}

// Keeps all that the roots reach, and frees the rest. A root may be nil. The caller has to update
// the offsets that it holds.
pub fn Space.compact(edit self, take roots: List<Offset>) -> Forwarding {
  live = @mark(0, roots)
  forwarding = Forwarding { start: 0, ranks: live.ranks() }
  @large.sweep((stub, number) => {
    if not live.has(stub / word) { return none }
    @memory.store_le64(stub, u64(number))
    forwarding.new_offset(stub)
  })

  @gaps.clear()
  @slide(live, forwarding, keeps_addresses: false)
  forwarding
}

// Each sweep visits all the roots that aren't handles, so it waits longer if there are many.
pub fn Space.is_sweep_due(self, other_roots: Size) -> Bool {
  @top - @nursery >= @tuning.nursery + other_roots * 8 * word
}

// Compacts just the nursery, which changes nothing that the host can see. `roots` needs only those
// that are in the nursery. Large arrays are left for a collection to free.
pub fn Space.sweep_nursery(edit self, take roots: List<Offset>) -> Forwarding {
  // A field may be listed twice, so all are read before any is changed.
  fields = @remembered.map(field => (field, Size(@memory.load_le64(field))))
  for (_, target) in fields { roots.push(target) }
  roots.append(@large.stubs_above(@nursery))

  live = @mark(@nursery, roots)
  forwarding = Forwarding { start: @nursery, ranks: live.ranks() }
  for (field, target) in fields {
    @memory.store_le64(field, u64(forwarding.new_offset(target)))
  }

  @large.move_stubs_above(@nursery, stub => forwarding.new_offset(stub))
  @slide(live, forwarding, keeps_addresses: true)
  forwarding
}

// Marks what the roots reach above `base`, whose word is the map's first. This keeps its own stack,
// since a script's list can be longer than recursion could follow.
fn Space.mark(self, base: Size, take pending: List<Offset>) -> LiveMap {
  var live = LiveMap((@top - base) / word)
  while pending.pop() is some(object) {
    if object <= base { continue }
    start = object - word - base
    if live.has(start / word) { continue }
    live.mark(start / word, (start + @footprint(object)) / word)
    if @is_record(object) {
      for index in 0..@field_count(object) {
        target = @field(object, index)
        if target > base { pending.push(target) }
      }
    }
  }

  live
}

fn Space.slide(edit self, live: LiveMap, forwarding: Forwarding, keeps_addresses: Bool) {
  (base, shift) = (forwarding.start, @gaps.last_shift)
  var from = 0, top = base
  while live.next_run(from) is some((first_word, end_word)) {
    (start, end) = (base + first_word * word, base + end_word * word)
    @forward_fields(start, end, forwarding)
    if start != top { @memory.copy_items(start, top, end - start) }
    if keeps_addresses { @gaps.shift_from(top, shift + start - top) }
    top += end - start
    from = end_word
  }

  if keeps_addresses { @gaps.shift_from(top, shift + @top - top) }
  (@top, @cleared, @limit) = (top, top, top)
  @promote_nursery()
}

// Updates the fields of the records that lie between two offsets.
fn Space.forward_fields(edit self, start: Size, end: Size, forwarding: Forwarding) {
  var object = start + word
  while object <= end {
    if @is_record(object) {
      for field in object..object + @record_body_size(object) by word {
        @memory.store_le64(field, u64(forwarding.new_offset(Size(@memory.load_le64(field)))))
      }
    }

    object += @footprint(object)
  }
}
