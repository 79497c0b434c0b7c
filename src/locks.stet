// Each open loan locks its bytes, so that they have many readers or one writer.
//
// Locks are kept in two places. A whole loan is just counted in its array's header, which is quick,
// and moves with the array. A header has no room for a part's start and end, so parts are kept in
// `PartLocks`, which takes a search, and has to be told when an array moves. A new reader or writer
// has to get past both.

part of loans

// A whole loan has none.
inline fn Terms.part_lock(self) -> Lock? {
  Lock { array: @array, access: @access, part: try @part }
}

inline fn Terms.lock(self, edit space: Space, edit parts: PartLocks) {
  proved require space.is_sound(), space.has_array(@array), space.locks(@array, :read_write) == 0

  if @part_lock() is some(lock) { parts.add(lock) } else { space.lock(@array, @access) }
}

inline fn Terms.unlock(self, edit space: Space, edit parts: PartLocks) {
  proved require space.is_sound(),
    if @part_lock() is some(lock) {
      parts.count(lock) > 0
    } else {
      space.locks(@array, @access) > 0
    }

  if @part_lock() is some(lock) { parts.remove(lock) } else { space.unlock(@array, @access) }
}

pub inline fn Loans.allow_whole(self, space: Space, array: Offset, access: Access) -> Bool {
  proved require space.is_sound(), @match_locks(space), space.has_array(array)
  claim result == not @conflict(array, none, access)

  // An importer's proof needs this to get from the header's counts to a loan.
  proof @counts_conflicts(array, access)
  space.allows(array, access) and @parts_allow(array, none, access)
}

// Refuses a part that isn't inside its array, or that conflicts with a loan.
pub inline fn Loans.available_part(
  self,
  space: Space,
  array: Offset,
  start: Int,
  length: Int,
  access: Access,
) -> Part fails Refusal {
  proved require space.is_sound(), @match_locks(space), space.has_array(array)
  claim succeeds == @leave_free(space, array, start, length, access)
  claim if succeeds { result.start == start and result.end == start + length }

  if not space.allows(array, access) { fail :already_borrowed }
  wanted = Part.inside(space.bytes(array).size, start, length) else fail :out_of_bounds
  if not @parts_allow(array, wanted, access) { fail :already_borrowed }
  wanted
}

// No writer has a reader's bytes, so only other readers can be in its way.
pub fn Loans.is_only_reader(self, space: Space, loan: Loan) -> Bool {
  proved require space.is_sound(), @are_in(space), @match_locks(space)
  proved require @terms(loan)?.access == :read_only
  claim result == @is_alone(loan)

  terms = @slots[loan.slot]
  if terms.part is none {
    space.has_one_reader(terms.array) and @parts_allow(terms.array, none, :read_write)
  } else {
    space.allows(terms.array, :read_write) and not @shares_part(loan)
  }
}

// Whether the loans of parts leave an array, or a part of it, free for this access.
inline fn Loans.parts_allow(self, array: Offset, part: Part?, access: Access) -> Bool {
  claim result == every terms in @slots {
    terms.part is none or not terms.conflicts(array, part, access)
  }

  proof lists_locks(@parts, @slots)
  @parts.allow(array, part, access)
}

// Whether an open loan is of a part that shares a byte with another that has the same access.
fn Loans.shares_part(self, loan: Loan) -> Bool {
  proved require @terms(loan) is not none
  claim result
    == (@slots[loan.slot].part is some(own) and any slot, terms in @slots {
      slot != loan.slot
        and terms.is_open
        and terms.array == @slots[loan.slot].array
        and terms.access == @slots[loan.slot].access
        and terms.part is some(part)
        and part.overlaps(own)
    })

  @slots[loan.slot].part_lock() is some(lock) and @parts.is_shared(lock)
}
