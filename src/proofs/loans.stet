// Why the loans' locks and lists agree with their table.

part of loans

proof fn lists_locks(locks: PartLocks, slots: [Terms]) {
  require counts_parts(locks, slots)
  claim every terms in slots {
    if terms.is_open and terms.part is some(part) {
      locks.count(Lock { array: terms.array, access: terms.access, part }) > 0
    }
  }

  claim every lock: Lock {
    locks.count(lock) == 0 or any terms in slots { terms.holds(lock) }
  }
}

proof fn locks_follow(
  had: PartLocks,
  was: [Terms],
  moves: Moves,
  locks: PartLocks,
  slots: [Terms],
) {
  require counts_parts(had, was), moves.keep_order(), locks.follow(had, moves)
  require slots.size == was.size, every i, terms in was { slots[i].follows(terms, moves) }
  claim counts_parts(locks, slots)

  prove every lock: Lock { locks.count(lock) == slots.count(terms => terms.holds(lock)) } by {
    source = Lock { ..lock, array: moves.source(lock.array) }
    if moves.keeps(source.array) and moves.of(source.array) == lock.array {
      // The loans that hold this lock are those that held the one that it came from.
      prove every i in 0..slots.size { slots[i].holds(lock) == was[i].holds(source) }
    } else {
      prove every terms in slots { not terms.holds(lock) }
    }
  }
}

spec fn Loans.is_named(self, slot: Int, name: Text) -> Bool {
  @slots.get(slot) is some(terms) and terms.borrower == name
}

// Counting through `direct` gives what counting the table does, for the slots below any `end`.
proof fn Loans.counts_direct(self, name: Text, end: Int) {
  require 0 <= end <= @slots.size
  claim @direct.members.count(slot => slot < end and @is_named(slot, name)) == @slots[..end].count(
    terms => terms.is_open and terms.mode == :direct and terms.borrower == name
  )

  if end > 0 { @counts_direct(name, end - 1) }
}

pub proof fn Loans.has_direct_loan(self) {
  claim if @direct_count() > 0 {
    any loan: Loan { @is_direct(loan) }
  }

  if @direct.members.first() is some(slot) {
    prove @is_direct(Loan { heap: @heap, slot, id: @slots[slot].id, mode: :direct })
  }
}

// A whole loan that's counted is in the way of a writer, and of a reader too if it writes.
proof fn Loans.counts_conflicts(self, array: Int, access: Access) {
  claim if @count(array, :read_write) > 0 { @conflict(array, none, access) }
  claim if @count(array, :read_only) > 0 { @conflict(array, none, :read_write) }
}

pub proof fn Loans.keep_locks(self, before: Loans, moves: Moves, space: Space, was: Space) {
  require @follow(before, moves), space.has_moved(was, moves), before.match_locks(was)
  claim @match_locks(space)

  prove every array: Int {
    every access: Access { space.locks(array, access) == @count(array, access) }
  } by {
    if space.has(array) {
      source = moves.source(array)
      prove every i in 0..@slots.size {
        not @slots[i].is_open or (@slots[i].array == array) == (before.slots[i].array == source)
      }

      prove @count(array, access) == before.count(source, access)
    } else {
      prove every terms in @slots { not terms.is_open or terms.array != array }
    }
  }
}
