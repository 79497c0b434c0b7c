// The terms that the heap's claims use.

part of mooring

// SPEC.md's three rules.
internal spec fn ScriptHeap.keeps_rules(self, before: ScriptHeap) -> Bool {
  @revives_nothing_from(before) and @keeps_direct_borrows(before) and @goes_on_waiting(before)
}

// Those, and that nothing reachable, lent or queued is lost or changed.
internal spec fn ScriptHeap.keeps_everything(self, before: ScriptHeap) -> Bool {
  @keeps_rules(before)
    and @looks_like(before)
    and @keeps_all_bytes(before)
    and @keeps_tickets(before)
}

spec fn ScriptHeap.revives_nothing_from(self, before: ScriptHeap) -> Bool {
  @scopes.revives_nothing_from(before.scopes) and @loans.revives_nothing_from(before.loans)
}

// Each direct borrow that's still open has the same array, in the same place and the same buffer.
spec fn ScriptHeap.keeps_direct_borrows(self, before: ScriptHeap) -> Bool {
  every loan: Loan {
    if before.loans.is_direct(loan)
        and before.loans.terms(loan) is some(was)
        and @loans.terms(loan) is some(now) {
      @is_unmoved_from(before)
        and now.mode == :direct
        and now.array == was.array
        and @space.object(now.array).buffer == before.space.object(was.array).buffer
    }
  }
}

// No collection or sweep has run, and every object is where it was.
spec fn ScriptHeap.is_unmoved_from(self, before: ScriptHeap) -> Bool {
  @collections == before.collections
    and @space.is_unmoved_from(before.space)
    and every handle: Handle {
      if before.is_live(handle) and @is_live(handle) {
        @scopes.get(handle) == before.scopes.get(handle)
      }
    }
}

spec fn ScriptHeap.goes_on_waiting(self, before: ScriptHeap) -> Bool {
  @collections >= before.collections
    and if before.is_collection_waiting and @collections == before.collections {
      @is_collection_waiting
        and @loans.direct_count() <= before.loans.direct_count()
        and every loan: Loan { not @is_direct(loan) or before.is_direct(loan) }
    }
}

// Each handle that's still live leads to what it did, along every path of fields.
spec fn ScriptHeap.looks_like(self, before: ScriptHeap) -> Bool {
  every handle: Handle {
    if before.scopes.get(handle) is some(was) and @scopes.get(handle) is some(now) {
      every path: List<Size> { @space.sight(now, path) == before.space.sight(was, path) }
    }
  }
}

// Whether an object needs a collection, and a direct borrow is in the way.
spec fn ScriptHeap.has_to_wait(self, shape: Shape) -> Bool {
  @loans.direct_count() > 0
    and @used() + shape.footprint() > @capacity()
    and shape.footprint() <= @capacity()
}

// An object is larger than the whole heap, or doesn't fit even though a collection has just run.
spec fn ScriptHeap.has_no_room_for(self, shape: Shape, before: ScriptHeap) -> Bool {
  shape.footprint() > @capacity()
    or (@collections > before.collections and @used() + shape.footprint() > @capacity())
}

// How many of the borrows that held up a queued allocation had this name.
spec fn ScriptHeap.holdups_by(self, ticket: Ticket, name: Text) -> Int {
  @tickets.ended_names(ticket).count(borrower => borrower == name) + @open_holdups_by(ticket, name)
}

spec fn ScriptHeap.open_holdups_by(self, ticket: Ticket, name: Text) -> Int {
  if @tickets.is_waiting(ticket) { @loans.direct_borrows_by(name) } else { 0 }
}

// A ticket that isn't spent names the borrowers that it did. It keeps its answer if it has one, and
// otherwise its place in line, until a collection has run.
spec fn ScriptHeap.keeps_ticket(self, before: ScriptHeap, ticket: Ticket) -> Bool {
  (every name: Text { @holdups_by(ticket, name) == before.holdups_by(ticket, name) })
    and match (before.tickets.progress(ticket), @tickets.progress(ticket)) {
      (some(:waiting), some(:waiting)) => @collections == before.collections
        and @tickets.shape_awaited(ticket) == before.tickets.shape_awaited(ticket)
        and @tickets.place_in_line(ticket) == before.tickets.place_in_line(ticket)
      (some(:waiting), some(_)) => @collections > before.collections
      (some(:granted(_)), some(:granted(_))) | (some(:no_room), some(:no_room)) => true
      else => false
    }
}

internal spec fn ScriptHeap.keeps_tickets(self, before: ScriptHeap) -> Bool {
  every ticket: Ticket {
    before.tickets.progress(ticket) is none or @keeps_ticket(before, ticket)
  }
}

spec fn ScriptHeap.keeps_tickets_but(self, before: ScriptHeap, spent: Ticket) -> Bool {
  every ticket: Ticket {
    ticket == spent or before.tickets.progress(ticket) is none or @keeps_ticket(before, ticket)
  }
}

internal spec fn ScriptHeap.lent(self, loan: Loan) -> [u8]? { lent(@space, @loans, loan) }

internal spec fn ScriptHeap.is_up_to_date(self, loan: Loan) -> Bool {
  is_up_to_date(@space, @loans, loan)
}

// No reader's copy has come to differ from its array or part.
internal spec fn ScriptHeap.keeps_readers_up_to_date(self, before: ScriptHeap) -> Bool {
  every loan: Loan { not before.is_up_to_date(loan) or @is_up_to_date(loan) }
}

spec fn ScriptHeap.keeps_bytes(self, before: ScriptHeap, loan: Loan) -> Bool {
  before.lent(loan) is none or @lent(loan) is none or @lent(loan) == before.lent(loan)
}

internal spec fn ScriptHeap.keeps_all_bytes(self, before: ScriptHeap) -> Bool {
  every loan: Loan { @keeps_bytes(before, loan) }
}

// No other borrower's bytes have changed, and no object has but a direct borrower's array or part.
internal spec fn ScriptHeap.has_only_painted(self, before: ScriptHeap, loan: Loan) -> Bool {
  array = if before.is_direct(loan) and before.loans.terms(loan) is some(terms) {
    terms.array
  } else {
    nil
  }

  @is_unmoved_from(before)
    and @space.has_same_objects_but(before.space, array)
    and @keeps_the_rest(before, loan)
    and identical(@scopes, before.scopes)
    and @is_collection_waiting == before.is_collection_waiting
    and @loans.have_same_terms(before.loans)
    and every other: Loan { other.is_same_as(loan) or @keeps_bytes(before, other) }
}

// If a loan has a part, no other byte of its array has changed.
spec fn ScriptHeap.keeps_the_rest(self, before: ScriptHeap, loan: Loan) -> Bool {
  terms = before.loans.terms(loan) else return true
  same_around(before.space.object(terms.array).bytes, @space.object(terms.array).bytes, terms.part)
}

// A new loan has the terms that were asked for, except that it's a copy if a collection is waiting.
// It's the newest of the open loans.
internal spec fn ScriptHeap.has_lent(
  self,
  before: ScriptHeap,
  loan: Loan,
  array: Offset,
  part: Part?,
  borrower: Str,
  prefer: Mode,
  access: Access,
) -> Bool {
  loan.mode == (if before.is_collection_waiting { :copied } else { prefer })
    and @loans.terms(loan) is some(terms)
    and terms.mode == loan.mode
    and terms.array == array
    and terms.part == part
    and terms.access == access
    and terms.borrower == borrower
    and before.loans.are_older_than(loan)
}

// If a collection has run, the allocations that were queued have been answered in order.
spec fn ScriptHeap.answers_queue(self, before: ScriptHeap) -> Bool {
  if @collections > before.collections {
    any survived: Size {
      @tickets.answer(before.tickets.line(), before.tickets.first_id(), survived, @space)
    }
  } else {
    true
  }
}

// This loan is over, and the others are open just if they were.
spec fn ScriptHeap.has_ended_only(self, before: ScriptHeap, loan: Loan) -> Bool {
  every other: Loan {
    (@lent(other) is none) == (other.is_same_as(loan) or before.lent(other) is none)
  }
}

// That, and the rules that ending any loan keeps, whether it was direct or a copy.
spec fn ScriptHeap.has_ended_safely(self, before: ScriptHeap, loan: Loan) -> Bool {
  @has_ended_only(before, loan)
    and @has_returned(before, loan)
    and @keeps_rules(before)
    and @keeps_all_bytes(before)
    and @keeps_readers_up_to_date(before)
    and @keeps_tickets(before)
    and @answers_queue(before)
}

// What a writer left in its copy is what its array or part now holds. Nothing else has changed.
internal spec fn ScriptHeap.has_returned(self, before: ScriptHeap, loan: Loan) -> Bool {
  if before.loans.terms(loan) is some(terms)
      and terms.mode == :copied
      and terms.access == :read_write {
    bytes_in(@space.object(terms.array).bytes, terms.part) == before.lent(loan)
      and @keeps_the_rest(before, loan)
      and @is_unmoved_from(before)
      and @space.has_same_objects_but(before.space, terms.array)
  } else {
    @looks_like(before)
  }
}

// Whether two heaps drew different ids, which is as good as certain.
internal spec fn ScriptHeap.is_apart_from(self, other: ScriptHeap) -> Bool {
  @scopes.heap != other.scopes.heap
}

internal spec fn ScriptHeap.made_handle(self, handle: Handle) -> Bool {
  @scopes.made_handle(handle)
}

internal spec fn ScriptHeap.made_scope(self, scope: Scope) -> Bool { @scopes.made_scope(scope) }

internal spec fn ScriptHeap.made_loan(self, loan: Loan) -> Bool { @loans.made(loan) }

internal spec fn ScriptHeap.made_ticket(self, ticket: Ticket) -> Bool { @tickets.made(ticket) }

internal spec fn ScriptHeap.is_unspent(self, ticket: Ticket) -> Bool {
  @tickets.progress(ticket) is not none
}

internal spec fn ScriptHeap.is_open(self, scope: Scope) -> Bool { @scopes.is_open(scope) }

internal spec fn ScriptHeap.is_direct(self, loan: Loan) -> Bool { @loans.is_direct(loan) }

// Whether a loan is open, under this name.
internal spec fn ScriptHeap.is_lent_to(self, loan: Loan, borrower: Str) -> Bool {
  @loans.terms(loan) is some(terms) and terms.borrower == borrower
}

internal spec fn ScriptHeap.is_writer(self, loan: Loan) -> Bool {
  @loans.terms(loan)?.access == :read_write
}

internal spec fn ScriptHeap.is_alone(self, loan: Loan) -> Bool { @loans.is_alone(loan) }

// Whether an open loan has the byte at this position in an array.
internal spec fn ScriptHeap.has_byte(self, loan: Loan, array: Handle, at: Int) -> Bool {
  @loans.terms(loan) is some(terms)
    and @scopes.get(array) == terms.array
    and if terms.part is some(part) { part.start <= at < part.end }
}

// What an array holds, even if it can't be read just now.
internal spec fn ScriptHeap.contents(self, array: Handle) -> [u8] { @object(array).bytes }

// Whether a handle is to an array that no open loan stops anyone from reading, or from writing.
internal spec fn ScriptHeap.is_available(self, array: Handle, access: Access) -> Bool {
  @scopes.get(array) is some(object)
    and @space.has_array(object)
    and not @loans.conflict(object, none, access)
}

// The same for a part, which also has to be inside the array.
internal spec fn ScriptHeap.is_part_available(
  self,
  array: Handle,
  start: Int,
  length: Int,
  access: Access,
) -> Bool {
  @scopes.get(array) is some(object)
    and @space.has_array(object)
    and @loans.leave_free(@space, object, start, length, access)
}

internal spec fn ScriptHeap.offset_of(self, handle: Handle) -> Offset {
  @scopes.get(handle) else nil
}

spec fn ScriptHeap.object(self, handle: Handle) -> Object { @space.object(@offset_of(handle)) }

spec fn are_tied(objects: Space, handles: Scopes, borrows: Loans, queue: Tickets) -> Bool {
  objects.is_sound()
    and handles.are_in(objects)
    and borrows.are_in(objects)
    and queue.are_in(objects)
    and borrows.match_locks(objects)
}

// The same handles are live, and each leads to what it did, along every path of fields.
spec fn keeps_handles(was: Space, had: Scopes, objects: Space, handles: Scopes) -> Bool {
  handles.revives_nothing_from(had) and every handle: Handle {
    if had.get(handle) is some(before) {
      handles.get(handle) is some(object)
        and every path: List<Size> { objects.sight(object, path) == was.sight(before, path) }
    }
  }
}

// Each granted ticket's object leads to what it did, and each refusal stands.
spec fn keeps_answers(was: Space, had: Tickets, objects: Space, queue: Tickets) -> Bool {
  every ticket: Ticket {
    queue.ended_names(ticket) == had.ended_names(ticket) and match had.progress(ticket) {
      some(:granted(before)) => queue.progress(ticket) is some(:granted(object))
        and every path: List<Size> { objects.sight(object, path) == was.sight(before, path) }
      some(:waiting) => queue.progress(ticket) is not none
      other => queue.progress(ticket) == other
    }
  }
}

// The same loans are open, and each shows the bytes that it did, which are no less up to date.
spec fn keeps_loans(was: Space, had: Loans, objects: Space, borrows: Loans) -> Bool {
  borrows.revives_nothing_from(had)
    and borrows.keep_borrowers(had)
    and (every loan: Loan { lent(objects, borrows, loan) == lent(was, had, loan) })
    and every loan: Loan {
      not is_up_to_date(was, had, loan) or is_up_to_date(objects, borrows, loan)
    }
}

// If a loan is open for reading, it shows what its array or part holds.
spec fn is_up_to_date(objects: Space, borrows: Loans, loan: Loan) -> Bool {
  terms = borrows.terms(loan) else return true
  terms.access == :read_write
    or lent(objects, borrows, loan) == bytes_in(objects.object(terms.array).bytes, terms.part)
}

// The bytes that a borrower sees, or none if the loan has ended.
spec fn lent(objects: Space, borrows: Loans, loan: Loan) -> [u8]? {
  terms = try borrows.terms(loan)
  if terms.mode == :direct {
    bytes_in(objects.object(terms.array).bytes, terms.part)
  } else {
    borrows.copied_bytes(loan)
  }
}
