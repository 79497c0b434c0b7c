// The terms that the loans' claims use.

part of loans

// Whether a set has exactly the slots of the open loans of one mode.
spec fn lists_open(set: SlotSet, slots: [Terms], mode: Mode) -> Bool {
  opaque

  every slot: Int {
    set.has(slot) == (slots.get(slot) is some(terms) and terms.is_open and terms.mode == mode)
  }
}

// Whether the locks are exactly those of the open loans of parts.
spec fn counts_parts(locks: PartLocks, slots: [Terms]) -> Bool {
  opaque

  every lock: Lock { locks.count(lock) == slots.count(terms => terms.holds(lock)) }
}

spec fn Terms.holds(self, lock: Lock) -> Bool {
  @is_open and @array == lock.array and @access == lock.access and @part == lock.part
}

pub spec fn Loans.copied_bytes(self, loan: Loan) -> [u8] {
  if loan.slot < @copies.size { @copies[loan.slot].bytes() } else { [] }
}

pub spec fn Loans.is_direct(self, loan: Loan) -> Bool {
  @terms(loan) is some(terms) and terms.mode == :direct
}

spec fn Terms.conflicts(self, array: Int, part: Part?, access: Access) -> Bool {
  @is_open
    and @array == array
    and (@access == :read_write or access == :read_write)
    and are_touching(@part, part)
}

// Whether a new borrower would share bytes with a writer, or would write under a reader.
pub spec fn Loans.conflict(self, array: Int, part: Part?, access: Access) -> Bool {
  any terms in @slots { terms.conflicts(array, part, access) }
}

// Whether a part is inside its array, and no loan stands in the way of this access to it.
pub spec fn Loans.leave_free(
  self,
  space: Space,
  array: Offset,
  start: Int,
  length: Int,
  access: Access,
) -> Bool {
  0 <= start <= start + length <= space.object(array).bytes.size
    and not @conflict(array, Part { start, end: start + length }, access)
}

// Whether a loan is open, and no other stands in the way of its writing.
pub spec fn Loans.is_alone(self, loan: Loan) -> Bool {
  @terms(loan) is some(own) and every slot, terms in @slots {
    slot == loan.slot or not terms.conflicts(own.array, own.part, :read_write)
  }
}

pub spec fn Loans.direct_borrows_by(self, name: Text) -> Int {
  @slots.count(terms => terms.is_open and terms.mode == :direct and terms.borrower == name)
}

// Whether a list has each of a borrower's open loans once, oldest first, and nothing else.
pub spec fn Loans.are_held_by(self, loans: [Loan], borrower: Str) -> Bool {
  (every loan in loans {
    @terms(loan) is some(terms) and terms.borrower == borrower and terms.mode == loan.mode
  })
    and (every loan: Loan {
      if @terms(loan) is some(terms) and terms.borrower == borrower {
        loans.has(Loan { ..loan, mode: terms.mode })
      }
    })
    and every second in 0..loans.size {
      every first in 0..second {
        not loans[first].is_same_as(loans[second]) and not loans[second].is_older_than(loans[first])
      }
    }
}

// Each loan that's still open has the name that it had.
pub spec fn Loans.keep_borrowers(self, before: Loans) -> Bool {
  every loan: Loan {
    if before.terms(loan) is some(was) and @terms(loan) is some(now) {
      now.borrower == was.borrower
    }
  }
}

// How many open loans of one kind have an array as a whole.
pub spec fn Loans.count(self, array: Int, access: Access) -> Int {
  @slots.count(
    terms => terms.is_open
      and terms.part is none
      and terms.array == array
      and terms.access == access
  )
}

// Every open loan has an array, and a sweep can skip the copied ones that aren't recent.
pub spec fn Loans.are_in(self, space: Space) -> Bool {
  every slot, terms in @slots {
    not terms.is_open
      or (space.has_array(terms.array)
        and (terms.mode == :direct or @recent.has(slot) or space.is_old(terms.array)))
  }
}

// Each header's locks count exactly the open loans of its whole array.
pub spec fn Loans.match_locks(self, space: Space) -> Bool {
  every array: Int {
    every access: Access { space.locks(array, access) == @count(array, access) }
  }
}

// Every loan's array has survived, and the loan has followed it.
pub spec fn Loans.follow(self, before: Loans, moves: Moves) -> Bool {
  @heap == before.heap
    and @next_id == before.next_id
    and identical(@copies, before.copies)
    and @slots.size == before.slots.size
    and every i, was in before.slots { @slots[i].follows(was, moves) }
}

spec fn Terms.follows(self, was: Terms, moves: Moves) -> Bool {
  @id == was.id
    and @is_open == was.is_open
    and @part == was.part
    and @mode == was.mode
    and @access == was.access
    and @borrower == was.borrower
    and (not was.is_open or (moves.keeps(was.array) and @array == moves.of(was.array)))
}

pub spec fn Loan.is_same_as(self, other: Loan) -> Bool {
  @heap == other.heap and @slot == other.slot and @id == other.id
}

spec fn Loan.is_older_than(self, other: Loan) -> Bool { @id < other.id }

// Every open loan's id is below `next_id`. Saying this with an `every` loses the proof of a host's
// write in bench/desk.stet, which slow/importer.sh shows.
pub spec fn Loans.are_older_than(self, loan: Loan) -> Bool { @next_id <= loan.id }

pub spec fn Loans.made(self, loan: Loan) -> Bool { loan.heap == @heap }

// Whether the loan has been given out, and is now refused.
pub spec fn Loans.has_ended(self, loan: Loan) -> Bool {
  loan.id < @next_id and @terms(loan) is none
}

pub spec fn Loans.revives_nothing_from(self, before: Loans) -> Bool {
  @heap == before.heap and @next_id >= before.next_id and every loan: Loan {
    if before.has_ended(loan) { @has_ended(loan) }
  }
}

// One loan has this access. Nothing else about it has changed, nor about any other.
pub spec fn Loans.have_new_access(self, before: Loans, loan: Loan, access: Access) -> Bool {
  before.terms(loan) is some(was)
    and identical(@slots, before.slots.with_item_at(loan.slot, Terms { ..was, access }))
}

pub spec fn Loans.have_same_terms(self, before: Loans) -> Bool { identical(@slots, before.slots) }
