// The borrows that haven't ended, and the copies that they were given.
//
// Each has a slot in a table. A vacant slot keeps its name's and its copy's memory for the next
// loan, so a small borrow doesn't allocate. A burst of borrows leaves the table long, so nothing
// walks all of it.

import ./buffers { Buffer }
import ./header { Access }
import ./heap_id { HeapId }
import ./moves { Moves }
import ./part_locks { Lock, PartLocks }
import ./parts { Part, are_touching }
import ./refusal { Refusal }
import ./slot_set { SlotSet }
import ./space { Offset, Space, nil }

// A direct borrow works on the array where it lies, and postpones collection until it ends. A
// copied one works on a copy, which is written back when it ends.
pub type Mode = direct | copied

// Stands for one borrow. Its id is never used again.
pub type Loan { heap: HeapId, slot: Size, id: Int, pub readonly mode: Mode }

pub type Terms {
  id: Int = 0,
  is_open: Bool = false,
  pub readonly array: Offset = nil,
  pub readonly part: Part? = none,
  pub readonly mode: Mode = :copied,
  pub readonly access: Access = :read_only,
  pub readonly borrower: Text = "",
}

// A whole loan has none, since it's counted in its array's header.
inline fn Terms.lock(self) -> Lock? { Lock { array: @array, access: @access, part: try @part } }

pub type Loans {
  pub readonly heap: HeapId,
  slots: List<Terms> = [],
  // One for each slot, kept apart so that a write can't disturb the claims.
  copies: List<Buffer> = [],
  direct: SlotSet = SlotSet(),
  copied: SlotSet = SlotSet(),
  // The slots that a copied loan has begun in since the nursery was last emptied. No other copied
  // loan's array is in the nursery, so a sweep only visits these.
  recent: SlotSet = SlotSet(),
  parts: PartLocks = PartLocks(),
  vacant: List<Size> = [],
  emptied: List<Size> = [],  // The vacant slots whose memory has been freed.
  next_id: Int = 0,
}
  claim @copies.size == @slots.size
  claim every terms in @slots { not terms.is_open or terms.id < @next_id }
  claim @direct.members.size == @slots.count(terms => terms.is_open and terms.mode == :direct)
  claim lists_open(@direct, @slots, :direct) and lists_open(@copied, @slots, :copied)
  claim counts_parts(@parts, @slots)

  // Loans that touch are all for reading.
  claim every second in 0..@slots.size {
    every first in 0..second {
      not (@slots[second].is_open
        and @slots[first].conflicts(
          @slots[second].array,
          @slots[second].part,
          @slots[second].access,
        ))
    }
  }

pub fn Loans.new(heap: HeapId) -> Loans { Loans { heap } }

// The caller fills in a copied loan's buffer.
pub inline fn Loans.begin(
  edit self,
  array: Offset,
  part: Part?,
  borrower: Str,
  mode: Mode,
  access: Access,
) -> Loan {
  proved require not @conflict(array, part, access)
  claim every other: Int {
    every kind: Access {
      @count(other, kind)
        == (old self).count(other, kind) + Int(part is none and other == array and kind == access)
    }
  }

  claim every name: Text {
    mode == :direct or @direct_borrows_by(name) == (old self).direct_borrows_by(name)
  }

  slot = @vacant.pop() else @emptied.pop() else @add_slot()
  id = @next_id
  @next_id += 1
  edit terms = @slots[slot]
  if terms.is_open { panic("only an ended loan's slot is vacant") }
  (terms.id, terms.is_open, terms.array, terms.mode, terms.access) = (id, true, array, mode, access)
  terms.part = part
  terms.borrower.clear()
  terms.borrower.add(borrower)
  if terms.lock() is some(lock) { @parts.add(lock) }
  if mode == :direct {
    @direct.add(slot)
  } else {
    @copied.add(slot)
    if not @recent.has(slot) { @recent.add(slot) }
  }

  Loan { heap: @heap, slot, id, mode }
}

fn Loans.add_slot(edit self) -> Size {
  @slots.push(Terms {})
  @copies.push(Buffer.empty())
  @slots.size - 1
}

pub inline fn Loans.end(edit self, loan: Loan) {
  require @terms(loan) is not none
  claim every name: Text {
    @direct_borrows_by(name) + Int(
      (old self).is_direct(loan) and (old self).terms(loan) is some(was) and was.borrower == name
    ) == (old self).direct_borrows_by(name) and @direct_borrows_by(name) <= @direct_count()
  }

  edit terms = @slots[loan.slot]
  terms.is_open = false
  if terms.lock() is some(lock) { @parts.remove(lock) }
  if terms.mode == :direct { @direct.remove(loan.slot) } else { @copied.remove(loan.slot) }
  @vacant.push(loan.slot)
}

// The loan keeps its slot and its id, and so its place among the direct borrowers.
pub fn Loans.change_access(edit self, loan: Loan, access: Access) {
  proved require @terms(loan) is not none, access == :read_only or @is_alone(loan)
  claim @have_new_access(old self, loan, access)

  edit terms = @slots[loan.slot]
  if terms.lock() is some(lock) { @parts.remove(lock) }
  terms.access = access
  if terms.lock() is some(lock) { @parts.add(lock) }
}

// Returns none if the loan has ended, or is another heap's.
pub fn Loans.terms(self, loan: Loan) -> read Terms? {
  terms = try @slots.get(loan.slot)
  if terms.is_open and terms.id == loan.id and loan.heap == @heap { terms } else { none }
}

pub fn Loans.why_not_open(self, loan: Loan) -> Refusal {
  if loan.heap == @heap { :ended_loan } else { :wrong_heap }
}

// Whether the loans of parts leave an array, or a part of it, free for this access.
pub inline fn Loans.parts_allow(self, array: Offset, part: Part?, access: Access) -> Bool {
  claim result == every terms in @slots {
    terms.part is none or not terms.conflicts(array, part, access)
  }

  proof lists_locks(@parts, @slots)
  @parts.allow(array, part, access)
}

// Whether an open loan is of a part that shares a byte with another that has the same access.
pub fn Loans.shares_part(self, loan: Loan) -> Bool {
  proved require @terms(loan) is not none
  claim result
    == (@slots[loan.slot].part is some(own) and any slot, terms in @slots {
      slot != loan.slot
        and terms.is_open
        and terms.array == @slots[loan.slot].array
        and terms.access == @slots[loan.slot].access
        and terms.part is some(part)
        and part.overlaps(own)
    })

  @slots[loan.slot].lock() is some(lock) and @parts.is_shared(lock)
}

// For this and the next, the loan has to be open.
pub inline fn Loans.part(self, loan: Loan) -> Part? { @slots[loan.slot].part }

pub fn Loans.buffer(self, loan: Loan) -> edit Buffer { @copies[loan.slot] }

// Lets `filter` read one open loan's copy while it edits another's.
pub fn Loans.transform<E>(
  edit self,
  source: Loan,
  target: Loan,
  filter: fn([u8], edit [u8]) fails E,
) fails E {
  @copies.edit_two(source.slot, target.slot, (from, to) => filter(from.bytes(), edit to.writable()))
}

// Who has each direct borrow, oldest first.
pub fn Loans.direct_borrowers(self) -> List<Text> {
  claim every name: Text {
    result.count(borrower => borrower == name) == @direct_borrows_by(name)
  }

  prove every name: Text {
    @direct.members.count(slot => @is_named(slot, name)) == @direct_borrows_by(name)
  } by {
    @counts_direct(name, @slots.size)
  }

  @direct.members.sorted_by(slot => @slots[slot].id).map(slot => copy @slots[slot].borrower)
}

// A borrower's open loans, oldest first.
pub fn Loans.held_by(self, borrower: Str) -> List<Loan> {
  claim @are_held_by(result, borrower)

  (@direct.members + @copied.members)
    .filter(slot => @slots[slot].borrower == borrower)
    .map(slot => Loan { heap: @heap, slot, id: @slots[slot].id, mode: @slots[slot].mode })
    .sorted_by(loan => loan.id)
}

pub fn Loans.direct_count(self) -> Size { @direct.members.size }

pub fn Loans.open_count(self) -> Size { @direct.members.size + @copied.members.size }

// A loan keeps its array alive, even after the scope that it was made in has closed.
pub fn Loans.roots(self) -> List<Offset> {
  (@direct.members + @copied.members).map(slot => @slots[slot].array)
}

// Objects only move when every loan is a copied one.
pub fn Loans.forward(edit self, new_offset: fn(Offset) -> Offset, moves: ProofOnly<Moves>) {
  proved require @direct_count() == 0,
    moves.keep_order(),
    every terms in @slots { not terms.is_open or moves.keeps(terms.array) }
  proved require every object: Int {
    if moves.spares(object) and new_offset(object) returns moved { moved == moves.of(object) }
  }

  claim @direct_count() == (old self).direct_count() and @follow(old self, moves)

  for done, slot in @copied.members {
    invariant @slots.size == old @slots.size and every i, was in old @slots {
      if @copied.members[..done].has(i) {
        @slots[i].follows(was, moves)
      } else {
        identical(@slots[i], was)
      }
    }

    @slots[slot].array = new_offset(@slots[slot].array)
  }

  @parts.forward(new_offset, moves)
  proof locks_follow(old @parts, old @slots, moves, @parts, @slots)
}

pub fn Loans.recent_count(self) -> Size { @recent.members.size }

pub fn Loans.recent_roots(self) -> List<Offset> {
  claim every root in result {
    root == nil or any terms in @slots { terms.is_open and terms.array == root }
  }

  claim every slot, terms in @slots {
    not (terms.is_open and @recent.has(slot)) or result.has(terms.array)
  }

  @recent.members.map(slot => if @slots[slot].is_open { @slots[slot].array } else { nil })
}

// The same as `forward`, for a sweep. It moves the locks one by one, and leaves the rest alone.
pub fn Loans.forward_recent(edit self, new_offset: fn(Offset) -> Offset, moves: ProofOnly<Moves>) {
  proved require moves.keep_order(),
    every slot, terms in @slots {
      not terms.is_open
        or (moves.keeps(terms.array)
          and (@recent.has(slot) or moves.of(terms.array) == terms.array))
    }

  proved require every object: Int {
    if moves.spares(object) and new_offset(object) returns moved { moved == moves.of(object) }
  }

  claim @direct_count() == (old self).direct_count() and @follow(old self, moves)

  for done, slot in @recent.members {
    invariant counts_parts(@parts, @slots)
    invariant @slots.size == old @slots.size and every i, was in old @slots {
      if @recent.members[..done].has(i) {
        @slots[i].follows(was, moves)
      } else {
        identical(@slots[i], was)
      }
    }

    edit terms = @slots[slot]
    if not terms.is_open { continue }
    array = new_offset(terms.array)
    if array == terms.array { continue }
    if terms.lock() is some(lock) { @parts.remove(lock) }
    terms.array = array
    if terms.lock() is some(lock) { @parts.add(lock) }
  }
}

// Call this when the nursery is empty.
pub fn Loans.forget_recent(edit self) {
  claim identical(self, Loans { ..old self, recent: @recent })

  @recent.clear()
}

// Frees what a burst of borrows has left behind.
pub fn Loans.shrink(edit self) {
  claim every slot, terms in @slots {
    not terms.is_open or identical((old @slots).get(slot), terms)
  }

  claim @direct_count() == (old self).direct_count()
    and @next_id == old @next_id
    and @heap == old @heap
  claim every loan: Loan { identical(@terms(loan), (old self).terms(loan)) }
  claim every loan: Loan {
    @terms(loan) is none or @copied_bytes(loan) == (old self).copied_bytes(loan)
  }

  claim every array: Int {
    every access: Access { @count(array, access) == (old self).count(array, access) }
  }

  if @open_count() == 0 { self = Loans { heap: @heap, next_id: @next_id } }
  while @vacant.pop() is some(slot) {
    if @slots[slot].is_open { panic("only an ended loan's slot is vacant") }
    (@slots[slot], @copies[slot]) = (Terms {}, Buffer.empty())
    @emptied.push(slot)
  }
}

// Whether a set has exactly the slots of the open loans of one mode.
spec fn lists_open(set: SlotSet, slots: [Terms], mode: Mode) -> Bool {
  opaque

  every slot: Int {
    set.has(slot) == (slots.get(slot) is some(terms) and terms.is_open and terms.mode == mode)
  }
}

// Whether the locks are exactly those of the open loans of parts.
spec fn counts_parts(locks: PartLocks, slots: [Terms]) -> Bool {
  opaque

  every lock: Lock { locks.count(lock) == slots.count(terms => terms.holds(lock)) }
}

proof fn lists_locks(locks: PartLocks, slots: [Terms]) {
  require counts_parts(locks, slots)
  claim every terms in slots {
    if terms.is_open and terms.part is some(part) {
      locks.count(Lock { array: terms.array, access: terms.access, part }) > 0
    }
  }

  claim every lock: Lock {
    locks.count(lock) == 0 or any terms in slots { terms.holds(lock) }
  }
}

proof fn locks_follow(
  had: PartLocks,
  was: [Terms],
  moves: Moves,
  locks: PartLocks,
  slots: [Terms],
) {
  require counts_parts(had, was), moves.keep_order(), locks.follow(had, moves)
  require slots.size == was.size, every i, terms in was { slots[i].follows(terms, moves) }
  claim counts_parts(locks, slots)

  prove every lock: Lock { locks.count(lock) == slots.count(terms => terms.holds(lock)) } by {
    source = Lock { ..lock, array: moves.source(lock.array) }
    if moves.keeps(source.array) and moves.of(source.array) == lock.array {
      prove every i in 0..slots.size { slots[i].holds(lock) == was[i].holds(source) }
    } else {
      prove every terms in slots { not terms.holds(lock) }
    }
  }
}

spec fn Terms.holds(self, lock: Lock) -> Bool {
  @is_open and @array == lock.array and @access == lock.access and @part == lock.part
}

pub spec fn Loans.copied_bytes(self, loan: Loan) -> [u8] {
  if loan.slot < @copies.size { @copies[loan.slot].bytes() } else { [] }
}

pub spec fn Loans.is_direct(self, loan: Loan) -> Bool {
  @terms(loan) is some(terms) and terms.mode == :direct
}

spec fn Terms.conflicts(self, array: Int, part: Part?, access: Access) -> Bool {
  @is_open
    and @array == array
    and (@access == :read_write or access == :read_write)
    and are_touching(@part, part)
}

// Whether a new borrower would share bytes with a writer, or would write under a reader.
pub spec fn Loans.conflict(self, array: Int, part: Part?, access: Access) -> Bool {
  any terms in @slots { terms.conflicts(array, part, access) }
}

// Whether a loan is open, and no other stands in the way of its writing.
pub spec fn Loans.is_alone(self, loan: Loan) -> Bool {
  @terms(loan) is some(own) and every slot, terms in @slots {
    slot == loan.slot or not terms.conflicts(own.array, own.part, :read_write)
  }
}

pub spec fn Loans.direct_borrows_by(self, name: Text) -> Int {
  @slots.count(terms => terms.is_open and terms.mode == :direct and terms.borrower == name)
}

// Whether a list has each of a borrower's open loans once, oldest first, and nothing else.
pub spec fn Loans.are_held_by(self, loans: [Loan], borrower: Str) -> Bool {
  (every loan in loans {
    @terms(loan) is some(terms) and terms.borrower == borrower and terms.mode == loan.mode
  })
    and (every loan: Loan {
      if @terms(loan) is some(terms) and terms.borrower == borrower {
        loans.has(Loan { ..loan, mode: terms.mode })
      }
    })
    and every second in 0..loans.size {
      every first in 0..second {
        not loans[first].is_same_as(loans[second]) and not loans[second].is_older_than(loans[first])
      }
    }
}

// Each loan that's still open has the name that it had.
pub spec fn Loans.keep_borrowers(self, before: Loans) -> Bool {
  every loan: Loan {
    if before.terms(loan) is some(was) and @terms(loan) is some(now) {
      now.borrower == was.borrower
    }
  }
}

spec fn Loans.is_named(self, slot: Int, name: Text) -> Bool {
  @slots.get(slot) is some(terms) and terms.borrower == name
}

// Counting through `direct` gives what counting the table does, for the slots below any `end`.
proof fn Loans.counts_direct(self, name: Text, end: Int) {
  require 0 <= end <= @slots.size
  claim @direct.members.count(slot => slot < end and @is_named(slot, name)) == @slots[..end].count(
    terms => terms.is_open and terms.mode == :direct and terms.borrower == name
  )

  if end > 0 { @counts_direct(name, end - 1) }
}

pub proof fn Loans.has_direct_loan(self) {
  claim if @direct_count() > 0 {
    any loan: Loan { @is_direct(loan) }
  }

  if @direct.members.first() is some(slot) {
    prove @is_direct(Loan { heap: @heap, slot, id: @slots[slot].id, mode: :direct })
  }
}

// How many open loans of one kind have an array as a whole.
pub spec fn Loans.count(self, array: Int, access: Access) -> Int {
  @slots.count(
    terms => terms.is_open
      and terms.part is none
      and terms.array == array
      and terms.access == access
  )
}

// A whole loan that's counted is in the way of a writer, and of a reader too if it writes.
pub proof fn Loans.counts_conflicts(self, array: Int, access: Access) {
  claim if @count(array, :read_write) > 0 { @conflict(array, none, access) }
  claim if @count(array, :read_only) > 0 { @conflict(array, none, :read_write) }
}

// Every open loan has an array, and a sweep can skip the copied ones that aren't recent.
pub spec fn Loans.are_in(self, space: Space) -> Bool {
  every slot, terms in @slots {
    not terms.is_open
      or (space.has_array(terms.array)
        and (terms.mode == :direct or @recent.has(slot) or space.is_old(terms.array)))
  }
}

// Each header's locks count exactly the open loans of its whole array.
pub spec fn Loans.match_locks(self, space: Space) -> Bool {
  every array: Int {
    every access: Access { space.locks(array, access) == @count(array, access) }
  }
}

// Every loan's array has survived, and the loan has followed it.
pub spec fn Loans.follow(self, before: Loans, moves: Moves) -> Bool {
  @heap == before.heap
    and @next_id == before.next_id
    and identical(@copies, before.copies)
    and @slots.size == before.slots.size
    and every i, was in before.slots { @slots[i].follows(was, moves) }
}

spec fn Terms.follows(self, was: Terms, moves: Moves) -> Bool {
  @id == was.id
    and @is_open == was.is_open
    and @part == was.part
    and @mode == was.mode
    and @access == was.access
    and @borrower == was.borrower
    and (not was.is_open or (moves.keeps(was.array) and @array == moves.of(was.array)))
}

pub proof fn Loans.keep_locks(self, before: Loans, moves: Moves, space: Space, was: Space) {
  require @follow(before, moves), space.has_moved(was, moves), before.match_locks(was)
  claim @match_locks(space)

  prove every array: Int {
    every access: Access { space.locks(array, access) == @count(array, access) }
  } by {
    if space.has(array) {
      source = moves.source(array)
      prove every i in 0..@slots.size {
        not @slots[i].is_open or (@slots[i].array == array) == (before.slots[i].array == source)
      }

      prove @count(array, access) == before.count(source, access)
    } else {
      prove every terms in @slots { not terms.is_open or terms.array != array }
    }
  }
}

pub spec fn Loan.is_same_as(self, other: Loan) -> Bool {
  @heap == other.heap and @slot == other.slot and @id == other.id
}

spec fn Loan.is_older_than(self, other: Loan) -> Bool { @id < other.id }

// Every open loan's id is below `next_id`. Saying this with an `every` loses the proof of a host's
// write in bench/desk.stet, which slow/importer.sh shows.
pub spec fn Loans.are_older_than(self, loan: Loan) -> Bool { @next_id <= loan.id }

pub spec fn Loans.made(self, loan: Loan) -> Bool { loan.heap == @heap }

// Whether the loan has been given out, and is now refused.
pub spec fn Loans.has_ended(self, loan: Loan) -> Bool {
  loan.id < @next_id and @terms(loan) is none
}

pub spec fn Loans.revives_nothing_from(self, before: Loans) -> Bool {
  @heap == before.heap and @next_id >= before.next_id and every loan: Loan {
    if before.has_ended(loan) { @has_ended(loan) }
  }
}

// One loan has this access. Nothing else about it has changed, nor about any other.
pub spec fn Loans.have_new_access(self, before: Loans, loan: Loan, access: Access) -> Bool {
  before.terms(loan) is some(was)
    and identical(@slots, before.slots.with_item_at(loan.slot, Terms { ..was, access }))
}

pub spec fn Loans.have_same_terms(self, before: Loans) -> Bool { identical(@slots, before.slots) }
