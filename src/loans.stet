// The borrows that haven't ended, and the copies that they were given.
//
// Each has a slot in a table. A vacant slot keeps its name's and its copy's memory for the next
// loan, so a small borrow doesn't allocate. A burst of borrows leaves the table long, so nothing
// walks all of it.

part locks, loans_terms, proofs/loans

import ./buffers { Buffer }
import ./header { Access }
import ./heap_id { HeapId }
import ./moves { Moves }
import ./part_locks { Lock, PartLocks }
import ./parts { Part, are_touching }
import ./refusal { Refusal }
import ./slot_set { SlotSet }
import ./space { Offset, Space, nil }

// A direct borrow works on the array where it lies, and postpones collection until it ends. A
// copied one works on a copy, which is written back when it ends.
pub type Mode = direct | copied

// Stands for one borrow. Its id is never used again.
pub type Loan { heap: HeapId, slot: Size, id: Int, pub readonly mode: Mode }

pub type Terms {
  id: Int = 0,
  is_open: Bool = false,
  pub readonly array: Offset = nil,
  pub readonly part: Part? = none,
  pub readonly mode: Mode = :copied,
  pub readonly access: Access = :read_only,
  pub readonly borrower: Text = "",
}

pub type Loans {
  pub readonly heap: HeapId,
  slots: List<Terms> = [],
  // One for each slot, kept apart so that a write can't disturb the claims.
  copies: List<Buffer> = [],
  direct: SlotSet = SlotSet(),
  copied: SlotSet = SlotSet(),
  // The slots that a copied loan has begun in since the nursery was last emptied. No other copied
  // loan's array is in the nursery, so a sweep only visits these.
  recent: SlotSet = SlotSet(),
  parts: PartLocks = PartLocks(),
  vacant: List<Size> = [],
  emptied: List<Size> = [],  // The vacant slots whose memory has been freed.
  next_id: Int = 0,
}
  claim @copies.size == @slots.size
  claim every terms in @slots { not terms.is_open or terms.id < @next_id }
  claim @direct.members.size == @slots.count(terms => terms.is_open and terms.mode == :direct)
  claim lists_open(@direct, @slots, :direct) and lists_open(@copied, @slots, :copied)
  claim counts_parts(@parts, @slots)

  // Loans that touch are all for reading.
  claim every second in 0..@slots.size {
    every first in 0..second {
      not (@slots[second].is_open
        and @slots[first].conflicts(
          @slots[second].array,
          @slots[second].part,
          @slots[second].access,
        ))
    }
  }

pub fn Loans.new(heap: HeapId) -> Loans { Loans { heap } }

// Locks the bytes for a new loan. The caller fills in a copied loan's buffer.
pub inline fn Loans.begin(
  edit self,
  edit space: Space,
  array: Offset,
  part: Part?,
  borrower: Str,
  mode: Mode,
  access: Access,
) -> Loan {
  proved require space.is_sound(), @match_locks(space), space.has_array(array)
  proved require not @conflict(array, part, access)
  claim @match_locks(space)
  claim every other: Int {
    every kind: Access {
      @count(other, kind)
        == (old self).count(other, kind) + Int(part is none and other == array and kind == access)
    }
  }

  claim every name: Text {
    mode == :direct or @direct_borrows_by(name) == (old self).direct_borrows_by(name)
  }

  slot = @vacant.pop() else @emptied.pop() else @add_slot()
  id = @next_id
  @next_id += 1
  edit terms = @slots[slot]
  if terms.is_open { panic("only an ended loan's slot is vacant") }
  (terms.id, terms.is_open, terms.array, terms.mode, terms.access) = (id, true, array, mode, access)
  terms.part = part
  terms.borrower.clear()
  terms.borrower.add(borrower)
  terms.lock(edit space, edit @parts)
  if mode == :direct {
    @direct.add(slot)
  } else {
    @copied.add(slot)
    if not @recent.has(slot) { @recent.add(slot) }
  }

  Loan { heap: @heap, slot, id, mode }
}

fn Loans.add_slot(edit self) -> Size {
  @slots.push(Terms {})
  @copies.push(Buffer.empty())
  @slots.size - 1
}

pub inline fn Loans.end(edit self, edit space: Space, loan: Loan) {
  proved require space.is_sound(), @match_locks(space)
  require @terms(loan) is not none
  claim @match_locks(space)
  claim every name: Text {
    @direct_borrows_by(name) + Int(
      (old self).is_direct(loan) and (old self).terms(loan) is some(was) and was.borrower == name
    ) == (old self).direct_borrows_by(name) and @direct_borrows_by(name) <= @direct_count()
  }

  edit terms = @slots[loan.slot]
  terms.is_open = false
  terms.unlock(edit space, edit @parts)
  if terms.mode == :direct { @direct.remove(loan.slot) } else { @copied.remove(loan.slot) }
  @vacant.push(loan.slot)
}

// The loan keeps its slot and its id, and so its place among the direct borrowers.
pub fn Loans.change_access(edit self, edit space: Space, loan: Loan, access: Access) {
  proved require space.is_sound(), @are_in(space), @match_locks(space)
  proved require @terms(loan) is not none, access == :read_only or @is_alone(loan)
  claim @have_new_access(old self, loan, access) and @match_locks(space)

  edit terms = @slots[loan.slot]
  terms.unlock(edit space, edit @parts)
  terms.access = access
  terms.lock(edit space, edit @parts)
}

// Returns none if the loan has ended, or is another heap's.
pub fn Loans.terms(self, loan: Loan) -> read Terms? {
  terms = try @slots.get(loan.slot)
  if terms.is_open and terms.id == loan.id and loan.heap == @heap { terms } else { none }
}

pub fn Loans.why_not_open(self, loan: Loan) -> Refusal {
  if loan.heap == @heap { :ended_loan } else { :wrong_heap }
}

// For this and the next two, the loan has to be open.
pub inline fn Loans.open_terms(self, loan: Loan) -> read Terms { @slots[loan.slot] }

pub inline fn Loans.part(self, loan: Loan) -> Part? { @slots[loan.slot].part }

pub fn Loans.buffer(self, loan: Loan) -> edit Buffer { @copies[loan.slot] }

// Lets `filter` read one open loan's copy while it edits another's.
pub fn Loans.transform<E>(
  edit self,
  source: Loan,
  target: Loan,
  filter: fn([u8], edit [u8]) fails E,
) fails E {
  @copies.edit_two(source.slot, target.slot, (from, to) => filter(from.bytes(), edit to.writable()))
}

// Who has each direct borrow, oldest first.
pub fn Loans.direct_borrowers(self) -> List<Text> {
  claim every name: Text {
    result.count(borrower => borrower == name) == @direct_borrows_by(name)
  }

  prove every name: Text {
    @direct.members.count(slot => @is_named(slot, name)) == @direct_borrows_by(name)
  } by {
    @counts_direct(name, @slots.size)
  }

  @direct.members.sorted_by(slot => @slots[slot].id).map(slot => copy @slots[slot].borrower)
}

// A borrower's open loans, oldest first.
pub fn Loans.held_by(self, borrower: Str) -> List<Loan> {
  claim @are_held_by(result, borrower)

  (@direct.members + @copied.members)
    .filter(slot => @slots[slot].borrower == borrower)
    .map(slot => Loan { heap: @heap, slot, id: @slots[slot].id, mode: @slots[slot].mode })
    .sorted_by(loan => loan.id)
}

pub fn Loans.direct_count(self) -> Size { @direct.members.size }

pub fn Loans.open_count(self) -> Size { @direct.members.size + @copied.members.size }

// A loan keeps its array alive, even after the scope that it was made in has closed.
pub fn Loans.roots(self) -> List<Offset> {
  (@direct.members + @copied.members).map(slot => @slots[slot].array)
}

// Follows a collection, which only runs when every loan is a copied one. Any array may have moved,
// so this builds the parts' map again, and moves all of an array's locks at once. Taking them one
// by one, as `forward_recent` does, would take seconds for a photo that's lent in a million parts.
pub fn Loans.forward(edit self, new_offset: fn(Offset) -> Offset, moves: ProofOnly<Moves>) {
  proved require @direct_count() == 0,
    moves.keep_order(),
    every terms in @slots { not terms.is_open or moves.keeps(terms.array) }
  proved require every object: Int {
    if moves.spares(object) and new_offset(object) returns moved { moved == moves.of(object) }
  }

  claim @direct_count() == (old self).direct_count() and @follow(old self, moves)

  for done, slot in @copied.members {
    invariant @slots.size == old @slots.size and every i, was in old @slots {
      if @copied.members[..done].has(i) {
        @slots[i].follows(was, moves)
      } else {
        identical(@slots[i], was)
      }
    }

    @slots[slot].array = new_offset(@slots[slot].array)
  }

  @parts.forward(new_offset, moves)
  proof locks_follow(old @parts, old @slots, moves, @parts, @slots)
}

pub fn Loans.recent_count(self) -> Size { @recent.members.size }

pub fn Loans.recent_roots(self) -> List<Offset> {
  claim every root in result {
    root == nil or any terms in @slots { terms.is_open and terms.array == root }
  }

  claim every slot, terms in @slots {
    not (terms.is_open and @recent.has(slot)) or result.has(terms.array)
  }

  @recent.members.map(slot => if @slots[slot].is_open { @slots[slot].array } else { nil })
}

// Follows a sweep. Those come too often to visit every loan or to build the parts' map again, as
// `forward` does. But only the few recent loans can have moved, so this takes their locks one by
// one.
pub fn Loans.forward_recent(edit self, new_offset: fn(Offset) -> Offset, moves: ProofOnly<Moves>) {
  proved require moves.keep_order(),
    every slot, terms in @slots {
      not terms.is_open
        or (moves.keeps(terms.array)
          and (@recent.has(slot) or moves.of(terms.array) == terms.array))
    }

  proved require every object: Int {
    if moves.spares(object) and new_offset(object) returns moved { moved == moves.of(object) }
  }

  claim @direct_count() == (old self).direct_count() and @follow(old self, moves)

  for done, slot in @recent.members {
    invariant counts_parts(@parts, @slots)
    invariant @slots.size == old @slots.size and every i, was in old @slots {
      if @recent.members[..done].has(i) {
        @slots[i].follows(was, moves)
      } else {
        identical(@slots[i], was)
      }
    }

    edit terms = @slots[slot]
    if not terms.is_open { continue }
    array = new_offset(terms.array)
    if array == terms.array { continue }
    if terms.part_lock() is some(lock) { @parts.remove(lock) }
    terms.array = array
    if terms.part_lock() is some(lock) { @parts.add(lock) }
  }
}

// Once the nursery has been swept or promoted, no loan's array is in it.
pub fn Loans.forget_recent(edit self, space: ProofOnly<Space>) {
  proved require space.is_all_old()
  claim identical(self, Loans { ..old self, recent: @recent })

  @recent.clear()
}

// Frees what a burst of borrows has left behind.
pub fn Loans.shrink(edit self) {
  claim every slot, terms in @slots {
    not terms.is_open or identical((old @slots).get(slot), terms)
  }

  claim @direct_count() == (old self).direct_count()
    and @next_id == old @next_id
    and @heap == old @heap
  claim every loan: Loan { identical(@terms(loan), (old self).terms(loan)) }
  claim every loan: Loan {
    @terms(loan) is none or @copied_bytes(loan) == (old self).copied_bytes(loan)
  }

  claim every array: Int {
    every access: Access { @count(array, access) == (old self).count(array, access) }
  }

  if @open_count() == 0 { self = Loans { heap: @heap, next_id: @next_id } }
  while @vacant.pop() is some(slot) {
    if @slots[slot].is_open { panic("only an ended loan's slot is vacant") }
    (@slots[slot], @copies[slot]) = (Terms {}, Buffer.empty())
    @emptied.push(slot)
  }
}
