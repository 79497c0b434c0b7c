// Handles, and the nested scopes that release them together.
//
// Both are slots on one stack. Opening a scope pushes a marker, and closing it cuts the stack back
// to that marker, without visiting the handles above it. Each slot has a stamp that's never used
// again, so a released handle can't be mistaken for a later one in the same position.

import ./heap_id { HeapId }
import ./moves { Moves }
import ./refusal { Refusal }
import ./space { Offset, Space, nil }

pub type Handle { heap: HeapId, index: Size, stamp: Int }
pub type Scope { heap: HeapId, index: Size, stamp: Int }

// A scope's marker has nil as its object.
type Slot { stamp: Int, object: Offset }

// The slots whose stamps are below `swept_below` can't refer into the nursery.
pub type Scopes { pub readonly heap: HeapId, slots: List<Slot>, next_stamp: Int, swept_below: Int }
  claim every slot in @slots { slot.stamp < @next_stamp }
  claim every i in 0..@slots.size {
    every j in 0..i { @slots[j].stamp < @slots[i].stamp }
  }
  claim @swept_below <= @next_stamp
  claim every pub method { @revives_nothing_from(old self) }

pub fn Scopes.new(heap: HeapId) -> Scopes {
  Scopes { heap, slots: [], next_stamp: 0, swept_below: 0 }
}

pub inline fn Scopes.open(edit self) -> Scope {
  claim @is_open(result)
  claim every handle: Handle {
    if (old self).get(handle) is not none { not handle.is_newer_than(result) }
  }

  (index, stamp) = @push(nil)
  Scope { heap: @heap, index, stamp }
}

// Makes a handle in the innermost scope.
pub inline fn Scopes.hold(edit self, object: Offset) -> Handle {
  claim @get(result) == object
  claim every scope: Scope {
    if (old self).is_open(scope) { result.is_newer_than(scope) }
  }

  (index, stamp) = @push(object)
  Handle { heap: @heap, index, stamp }
}

inline fn Scopes.push(edit self, object: Offset) -> (Size, Int) {
  (index, stamp) = (@slots.size, @next_stamp)
  @next_stamp += 1
  @slots.push(Slot { stamp, object })
  (index, stamp)
}

// Returns none if the handle's scope has closed, or it's another heap's.
pub fn Scopes.get(self, handle: Handle) -> Offset? {
  slot = try @slots.get(handle.index)
  if slot.stamp == handle.stamp and handle.heap == @heap { slot.object } else { none }
}

pub fn Scopes.is_open(self, scope: Scope) -> Bool {
  @slots.get(scope.index) is some(slot) and slot.stamp == scope.stamp and scope.heap == @heap
}

pub fn Scopes.why_not_live(self, handle: Handle) -> Refusal {
  if handle.heap == @heap { :released_handle } else { :wrong_heap }
}

pub fn Scopes.why_not_open(self, scope: Scope) -> Refusal {
  if scope.heap == @heap { :closed_scope } else { :wrong_heap }
}

// Closes a scope and those inside it. Returns false if it isn't open here.
pub fn Scopes.close(edit self, scope: Scope) -> Bool {
  claim result == (old self).is_open(scope) and not @is_open(scope)
  claim if result { @released_exactly(scope, old self) } else { identical(self, old self) }
  claim never allocates

  if not @is_open(scope) { return false }
  @slots.truncate(scope.index)
  true
}

pub fn Scopes.slot_count(self) -> Size { @slots.size }

pub fn Scopes.roots_from(self, first: Size) -> List<Offset> {
  @slots[first..].map(slot => slot.object)
}

// The slots from this one on were filled since objects last moved.
pub fn Scopes.first_recent(self) -> Size {
  claim result <= @slots.size and every i in 0..result { @slots[i].stamp < @swept_below }

  (@slots.find_last_where(slot => slot.stamp < @swept_below) else -1) + 1
}

pub fn Scopes.forward(
  edit self,
  first: Size,
  new_offset: fn(Offset) -> Offset,
  moves: ProofOnly<Moves>,
) {
  proved require every i, slot in @slots {
    moves.spares(slot.object) and (i >= first or moves.of(slot.object) == slot.object)
  }

  proved require every object: Int {
    if moves.spares(object) and new_offset(object) returns moved { moved == moves.of(object) }
  }

  claim @follow(old self, moves)

  for edit slot in @slots[first..] { slot.object = new_offset(slot.object) }
  @swept_below = @next_stamp
}

pub spec fn Scopes.made_handle(self, handle: Handle) -> Bool { handle.heap == @heap }

pub spec fn Scopes.made_scope(self, scope: Scope) -> Bool { scope.heap == @heap }

// Whether the handle has been given out, and is now refused.
pub spec fn Scopes.has_released(self, handle: Handle) -> Bool {
  handle.stamp < @next_stamp and @get(handle) is none
}

pub spec fn Scopes.revives_nothing_from(self, before: Scopes) -> Bool {
  @heap == before.heap and @next_stamp >= before.next_stamp and every handle: Handle {
    if before.has_released(handle) { @has_released(handle) }
  }
}

pub spec fn Handle.is_newer_than(self, scope: Scope) -> Bool { @stamp >= scope.stamp }

// The handles that were made since the scope opened are released, and the rest are as they were.
pub spec fn Scopes.released_exactly(self, scope: Scope, before: Scopes) -> Bool {
  every handle: Handle {
    if before.get(handle) is some(object) {
      if handle.is_newer_than(scope) { @has_released(handle) } else { @get(handle) == object }
    }
  }
}

// Every handle refers to an object, and a sweep can skip those that aren't recent.
pub spec fn Scopes.are_in(self, space: Space) -> Bool {
  every slot in @slots {
    (slot.object == nil or space.has(slot.object))
      and (slot.stamp >= @swept_below or space.is_old(slot.object))
  }
}

// Every handle's object has survived, and the handle has followed it.
pub spec fn Scopes.follow(self, before: Scopes, moves: Moves) -> Bool {
  @heap == before.heap
    and @next_stamp == before.next_stamp
    and @slots.size == before.slots.size
    and every i, slot in before.slots {
      moves.spares(slot.object)
        and @slots[i].stamp == slot.stamp
        and @slots[i].object == moves.of(slot.object)
    }
}
