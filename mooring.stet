// The boundary between host code and a script's moving heap.
//
// The host holds objects through handles, which follow them as they move. Handles are grouped in
// nested scopes, and released together. It borrows an array, or a part of one, either directly,
// which postpones collection, or as a copy that's written back. An allocation that needs a
// postponed collection is queued, and says which borrowers held it up.

pub module

part terms, proofs/heap

import ./src/header
import ./src/heap_id
import ./src/loans { Loans }
import ./src/moves { Moves }
import ./src/outline { Object }
import ./src/parts { Part, bytes_in, same_around, window }
import ./src/refusal
import ./src/scopes { Scopes }
import ./src/space { Offset, Space, is_blank, nil }
import ./src/tickets { Tickets }
import ./src/tuning { Tuning }

pub type Access = header.Access
pub type Handle = scopes.Handle
pub type Holdup = tickets.Holdup
pub type Loan = loans.Loan
pub type Mode = loans.Mode
pub type Refusal = refusal.Refusal
pub type Scope = scopes.Scope
pub type Shape = space.Shape
pub type Ticket = tickets.Ticket

pub type Allocation = ready(Handle) | queued(Ticket)
pub type Collection = ran | waiting

pub unique type ScriptHeap {
  space: Space,
  scopes: Scopes,
  loans: Loans,
  tickets: Tickets,
  pub readonly is_collection_waiting: Bool = false,
  pub readonly collections: Int = 0,  // How many have run.
}
  // Its parts all have the same id.
  claim @loans.heap == @scopes.heap and @tickets.heap == @scopes.heap

  // An allocation only ever waits for a collection, and a collection for a direct borrow.
  claim if @tickets.has_waiting() { @is_collection_waiting }
  claim if @is_collection_waiting { @loans.direct_count() > 0 }

  // The space is laid out as objects, and every handle, loan and ticket refers to one. The locks in
  // each array's header count exactly its whole loans. Together these are `are_tied`. They're kept
  // apart because a host that writes through `writable` proves them again, and that's quicker so.
  claim @space.is_sound()
  claim @scopes.are_in(@space)
    and @loans.are_in(@space)
    and @tickets.are_in(@space)
    and @loans.match_locks(@space)

  // A claim on every method has to leave out `writable`, and those that hand the heap to a closure.
  // laws.stet covers them.

  // A handle that's been released is refused for good, and so is a loan that has ended.
  claim every pub method except [in_scope, with_borrow, with_borrow_part, writable] {
    @revives_nothing_from(old self)
  }

  // Only closing a scope releases a handle, and only `end_borrow` ends a loan.
  claim every pub method except [
    in_scope,
    with_borrow,
    with_borrow_part,
    writable,
    close_scope,
    close_scope_passing,
    close_scope_passing_all,
  ] {
    every handle: Handle {
      if (old self).is_live(handle) { @is_live(handle) }
    }
  }
  claim every pub method except [in_scope, with_borrow, with_borrow_part, writable, end_borrow] {
    every loan: Loan { (old self).lent(loan) is none or @lent(loan) is not none }
  }

  // A loan keeps the name that it was borrowed under.
  claim every pub method except [in_scope, with_borrow, with_borrow_part, writable] {
    @loans.keep_borrowers(old @loans)
  }

  // Nothing moves during a direct borrow.
  claim every pub method except [in_scope, with_borrow, with_borrow_part, writable] {
    @keeps_direct_borrows(old self)
  }

  // Until a waiting collection has run, it goes on waiting, and gains no borrows to wait for.
  claim every pub method except [in_scope, with_borrow, with_borrow_part, writable] {
    @goes_on_waiting(old self)
  }

  // Nothing that a handle leads to is lost or changed, except by a call that writes to it.
  claim every pub method except [
    in_scope,
    with_borrow,
    with_borrow_part,
    writable,
    transform,
    change_access,
    end_borrow,
    write,
    set_field,
  ] { @looks_like(old self) }

  // The bytes that a borrower sees only change when that borrower writes to them.
  claim every pub method except [in_scope, with_borrow, with_borrow_part, writable, transform] {
    @keeps_all_bytes(old self)
  }

  // A queued allocation is never forgotten, and goes on naming the borrowers that held it up.
  claim every pub method except [
    in_scope,
    with_borrow,
    with_borrow_part,
    writable,
    redeem,
    cancel,
  ] { @keeps_tickets(old self) }

// Makes a heap of a fixed number of bytes. `Shape.footprint` says how many an object takes. It
// draws a random id, by which the heap knows its own handles, scopes, loans and tickets.
pub fn ScriptHeap.new(capacity: Size) -> ScriptHeap uses Random.bytes {
  ScriptHeap.tuned(capacity, Tuning {})
}

fn ScriptHeap.tuned(capacity: Size, sizes: Tuning) -> ScriptHeap {
  id = heap_id.draw()
  ScriptHeap {
    space: Space(capacity, sizes),
    scopes: Scopes(id),
    loans: Loans(id),
    tickets: Tickets(id),
  }
}

pub fn ScriptHeap.capacity(self) -> Size { @space.capacity() }

// The bytes that objects take, including garbage that hasn't been collected.
pub fn ScriptHeap.used(self) -> Size {
  claim result <= @capacity()

  @space.used()
}

// Scopes

// A new handle belongs to the innermost open scope. If none is open, it lasts as long as the heap.
pub inline fn ScriptHeap.open_scope(edit self) -> Scope { @scopes.open() }

// Closes a scope and any that are still open inside it, and releases their handles.
pub fn ScriptHeap.close_scope(edit self, scope: Scope) fails Refusal {
  claim succeeds == (old @scopes).is_open(scope)
  claim if succeeds { @scopes.released_exactly(scope, old @scopes) }
  claim never allocates
  claim never frees

  if not @scopes.close(scope) { fail @scopes.why_not_open(scope) }
}

// Closes a scope, and passes one handle outward. Use the result in place of the old handle.
pub fn ScriptHeap.close_scope_passing(edit self, scope: Scope, handle: Handle) -> Handle
    fails Refusal {
  claim succeeds == ((old @scopes).is_open(scope) and (old self).is_live(handle))
  claim if succeeds { @scopes.get(result) == (old @scopes).get(handle) }
  claim if succeeds { @scopes.released_exactly(scope, old @scopes) }

  object = @offset(handle)
  @close_scope(scope)
  @scopes.hold(object)
}

// Closes a scope, and passes several handles outward. Returns their replacements, in order.
pub fn ScriptHeap.close_scope_passing_all(
  edit self,
  scope: Scope,
  handles: [Handle],
) -> List<Handle> fails Refusal {
  claim succeeds
    == ((old @scopes).is_open(scope) and every handle in handles { (old self).is_live(handle) })
  claim if succeeds { @scopes.released_exactly(scope, old @scopes) }
  claim if succeeds {
    result.size == handles.size
      and every i, handle in handles { @scopes.get(result[i]) == (old @scopes).get(handle) }
  }

  objects = handles.map(handle => @offset(handle))
  @close_scope(scope)
  var passed = List<Handle>()
  for done, object in objects {
    invariant passed.size == done
      and every i, handle in passed { @scopes.get(handle) == objects[i] }

    passed.push(@scopes.hold(object))
  }

  passed
}

// Runs `work` in a new scope, which is closed afterward even if it fails. To return a handle,
// end `work` with `close_scope_passing`.
pub fn ScriptHeap.in_scope<R: Owned, E>(
  edit self,
  work: fn(edit ScriptHeap, Scope) -> R fails E,
) -> R fails E {
  scope = @open_scope()
  outcome = work(edit self, scope) catch failure {
    _ = @scopes.close(scope)
    fail failure
  }

  _ = @scopes.close(scope)
  outcome
}

// Objects

pub fn ScriptHeap.is_live(self, handle: Handle) -> Bool { @scopes.get(handle) is not none }

// Where an object is now. Two handles refer to the same object if their addresses are equal.
pub fn ScriptHeap.address(self, handle: Handle) -> Size fails Refusal {
  claim succeeds == @is_live(handle)

  @space.address(@offset(handle))
}

fn ScriptHeap.offset(self, handle: Handle) -> Offset fails Refusal {
  claim succeeds == @is_live(handle)

  @scopes.get(handle) else fail @scopes.why_not_live(handle)
}

pub fn ScriptHeap.shape(self, handle: Handle) -> Shape fails Refusal {
  claim succeeds == @is_live(handle)
  claim if succeeds {
    object = @object(handle)
    match result {
      :array(size) => not object.is_record and size == object.bytes.size
      :record(size) => object.is_record and size == object.fields.size
    }
  }

  @space.shape(@offset(handle))
}

// Returns a new handle to what a field refers to, or none if it's empty.
pub inline fn ScriptHeap.field(edit self, record: Handle, index: Int) -> Handle? fails Refusal {
  claim if succeeds { (old self).is_live(record) }
  claim if succeeds and result is some(handle) { @is_live(handle) }
  claim if succeeds {
    (old self).object(record).fields.get(index)
      == if result is some(handle) { @offset_of(handle) } else { nil }
  }

  target = @space.field(@record_with_field(record, index), index)
  if target == nil { none } else { @scopes.hold(target) }
}

pub inline fn ScriptHeap.set_field(edit self, record: Handle, index: Int, target: Handle?)
    fails Refusal {
  claim if succeeds { (old self).is_live(record) }
  claim if succeeds and target is some(handle) { (old self).is_live(handle) }
  claim if succeeds {
    was = (old self).object(record).fields
    0 <= index < was.size
      and @object(record).fields
        == was.with_item_at(index, if target is some(handle) { @offset_of(handle) } else { nil })
  }

  claim @space.has_same_objects_but(old @space, if succeeds { @offset_of(record) } else { nil })

  object = @record_with_field(record, index)
  target_object = if target is some(handle) { @offset(handle) } else { nil }
  @space.set_field(object, index, target_object)
}

// An array's bytes, for the script to read. They have to be copied to be kept across a change.
pub fn ScriptHeap.read(self, array: Handle) -> [u8] fails Refusal {
  claim succeeds == @is_available(array, :read_only)
  claim if succeeds { result == @object(array).bytes }

  object = @array_offset(array)
  if not @loans.allow_whole(@space, object, :read_only) { fail :already_borrowed }
  @space.bytes(object)
}

// The same for `length` bytes from `start`, which only a writer of those or of the whole prevents.
pub fn ScriptHeap.read_part(self, array: Handle, start: Int, length: Int) -> [u8] fails Refusal {
  claim succeeds == @is_part_available(array, start, length, :read_only)
  claim if succeeds { result == @object(array).bytes[start..start + length] }

  object = @array_offset(array)
  part = @loans.available_part(@space, object, start, length, :read_only)
  window(@space.bytes(object), part)
}

// Overwrites part of an array, for the script.
pub fn ScriptHeap.write(edit self, array: Handle, at: Int, bytes: [u8]) fails Refusal {
  spec was = (old self).object(array).bytes

  claim succeeds == (old self).is_part_available(array, at, bytes.size, :read_write)
  claim if fails { identical(self, old self) }
  claim if succeeds {
    @object(array).bytes == was[..at] + bytes + was[at + bytes.size..]
  }

  claim @space.has_same_objects_but(old @space, if succeeds { @offset_of(array) } else { nil })

  object = @array_offset(array)
  replaced = @loans.available_part(@space, object, at, bytes.size, :read_write)
  @space.write(object, replaced.start, bytes)
}

fn ScriptHeap.array_offset(self, handle: Handle) -> Offset fails Refusal {
  claim succeeds == (@scopes.get(handle) is some(object) and @space.has_array(object))
  claim if succeeds { @scopes.get(handle) == result }

  object = @offset(handle)
  if @space.is_record(object) { fail :not_an_array }
  object
}

fn ScriptHeap.record_with_field(self, handle: Handle, index: Int) -> Offset fails Refusal {
  claim if succeeds {
    @scopes.get(handle) == result
      and @space.has(result)
      and not @space.has_array(result)
      and 0 <= index < @space.object(result).fields.size
  }

  object = @offset(handle)
  if not @space.is_record(object) { fail :not_a_record }
  if not 0 <= index < @space.field_count(object) { fail :out_of_bounds }
  object
}

// Borrowing

// Lends an array until `end_borrow`. While a collection is waiting, the borrower gets a copy
// whatever it prefers, and the loan's `mode` says so. `holdups` and `loans_of` go by `borrower`.
pub inline fn ScriptHeap.borrow(
  edit self,
  array: Handle,
  borrower: Str,
  prefer: Mode,
  access: Access = :read_write,
) -> Loan fails Refusal {
  claim succeeds == (old self).is_available(array, access)
  claim if succeeds {
    @has_lent(old self, result, @offset_of(array), none, borrower, prefer, access)
  }

  // The borrower sees the array's bytes, whether or not it has a copy.
  claim if succeeds { @lent(result) == (old self).object(array).bytes }

  object = @array_offset(array)
  if not @loans.allow_whole(@space, object, access) { fail :already_borrowed }
  @lend(object, none, borrower, prefer, access)
}

// The same for `length` bytes from `start`. The loan has only those, numbered from 0, and others
// may use the rest of the array meanwhile.
pub fn ScriptHeap.borrow_part(
  edit self,
  array: Handle,
  start: Int,
  length: Int,
  borrower: Str,
  prefer: Mode,
  access: Access = :read_write,
) -> Loan fails Refusal {
  claim succeeds == (old self).is_part_available(array, start, length, access)
  claim @contents(array) == (old self).contents(array)
  claim if succeeds {
    @has_lent(
      old self,
      result,
      @offset_of(array),
      Part { start, end: start + length },
      borrower,
      prefer,
      access,
    )
  }

  claim if fails { identical(self, old self) }
  claim if succeeds {
    @lent(result) == (old self).object(array).bytes[start..start + length]
  }

  object = @array_offset(array)
  part = @loans.available_part(@space, object, start, length, access)
  @lend(object, part, borrower, prefer, access)
}

inline fn ScriptHeap.lend(
  edit self,
  object: Offset,
  part: Part?,
  borrower: Str,
  prefer: Mode,
  access: Access,
) -> Loan {
  proved require @space.has_array(object), not @loans.conflict(object, part, access)

  mode = if @is_collection_waiting { Mode.copied } else { prefer }
  loan = @loans.begin(edit @space, object, part, borrower, mode, access)
  prove @loans.are_in(@space) and @loans.match_locks(@space)
  if mode == :copied {
    @space.copy_out(object, part, edit @loans.buffer(loan))
    if access == :read_write { @loans.buffer(loan).expect_writes() }
  } else if access == :read_write {
    @space.expect_writes(object)
  }

  loan
}

// The borrowed bytes, to read.
pub fn ScriptHeap.readable(self, loan: Loan) -> [u8] fails Refusal {
  claim if succeeds { result == @lent(loan) } else { @lent(loan) is none }

  if @readable_offset(loan) is some(array) {
    window(@space.bytes(array), @loans.part(loan))
  } else {
    @loans.buffer(loan).bytes()
  }
}

// The borrowed bytes, to change in place, as in `sharpen(edit heap.writable(loan))`.
pub fn ScriptHeap.writable(self, loan: Loan) -> edit [u8] fails Refusal {
  if @writable_offset(loan) is some(array) {
    // With a branch for parts and another for whole arrays, a host's loops ran 80 times slower.
    part = @space.extent(array, @loans.part(loan))
    @space.writable(array)[part.start..part.end]
  } else {
    @loans.buffer(loan).writable()
  }
}

// Lets `filter` read one loan's bytes while it edits another's, without copying either.
pub fn ScriptHeap.transform<E>(
  edit self,
  source: Loan,
  target: Loan,
  filter: fn([u8], edit [u8]) fails E,
) fails Refusal | E {
  claim @has_only_painted(old self, target)

  (from, to) = (@readable_offset(source), @writable_offset(target))
  if source == target { fail :already_borrowed }
  (source_part, target_part) = (@loans.part(source), @loans.part(target))
  match (from, to) {
    (some(input), some(output)) => @space.transform(input, source_part, output, target_part, filter)
    (some(input), none) =>
      filter(window(@space.bytes(input), source_part), edit @loans.buffer(target).writable())
    (none, some(output)) => @space.paint(
      output,
      target_part,
      (edit bytes) => filter(@loans.buffer(source).bytes(), edit bytes),
    )
    (none, none) => @loans.transform(source, target, filter)
  }
}

// Where a loan's bytes are in the space, or none if it has a copy.
inline fn ScriptHeap.readable_offset(self, loan: Loan) -> Offset? fails Refusal {
  terms = @loans.terms(loan) else fail @loans.why_not_open(loan)
  if terms.mode == :direct { terms.array } else { none }
}

inline fn ScriptHeap.writable_offset(self, loan: Loan) -> Offset? fails Refusal {
  claim if succeeds and result is some(array) { @space.has_array(array) }

  if @loans.terms(loan)?.access == :read_only { fail :read_only_loan }
  @readable_offset(loan)
}

// Changes an open loan between reading and writing. A reader can't become a writer while another
// loan has any of its bytes. A writer's copy is written back as it becomes a reader's.
pub fn ScriptHeap.change_access(edit self, loan: Loan, access: Access) fails Refusal {
  spec was = (old @loans).terms(loan)

  claim succeeds == (was is not none and (access == :read_only or (old self).is_alone(loan)))
  claim if fails or was?.access == access { identical(self, old self) }
  claim if succeeds { @loans.have_new_access(old @loans, loan, access) }
  claim @is_unmoved_from(old self)

  // No object changes, except that a copy is written back as it would be if the loan had ended.
  claim if access == :read_only and (old self).is_writer(loan) and not (old self).is_direct(loan) {
    @has_returned(old self, loan)
  } else {
    @space.has_same_objects(old @space)
  }

  terms = @loans.terms(loan) else fail @loans.why_not_open(loan)
  (array, part, mode) = (terms.array, terms.part, terms.mode)
  if access == terms.access { return }
  if access == :read_write and not @loans.is_only_reader(@space, loan) { fail :already_borrowed }

  @loans.change_access(edit @space, loan, access)
  match (mode, access) {
    (:direct, :read_write) => @space.expect_writes(array)
    (:copied, :read_write) => @loans.buffer(loan).expect_writes()
    (:direct, :read_only) => {}
    (:copied, :read_only) => @space.write_back_and_keep(array, part, edit @loans.buffer(loan))
  }
}

// Ends a borrow, and writes a writer's copy back to wherever the array is now. If a collection was
// waiting for just this borrow, it runs now, and the queued allocations are answered.
pub inline fn ScriptHeap.end_borrow(edit self, loan: Loan) fails Refusal {
  claim succeeds == ((old @loans).terms(loan) is not none)
  claim @has_ended_only(old self, loan) and @loans.terms(loan) is none
  claim if old @is_collection_waiting and @loans.direct_count() == 0 { run_collection called }
  claim @answers_queue(old self)
  claim @collections
    == old @collections + Int(old @is_collection_waiting and @loans.direct_count() == 0)
  claim @has_returned(old self, loan)
  claim @keeps_readers_up_to_date(old self)

  // Once a writer has finished, anyone may use what it had.
  claim if (old @loans).terms(loan) is some(terms)
      and terms.access == :read_write
      and @collections == old @collections {
    @is_unmoved_from(old self)
      and not @loans.conflict(terms.array, terms.part, :read_write)
      and bytes_in(@space.object(terms.array).bytes, terms.part) == (old self).lent(loan)
      and @keeps_the_rest(old self, loan)
  }

  terms = @loans.terms(loan) else fail @loans.why_not_open(loan)
  match terms.mode {
    :copied => @end_copied_borrow(loan)
    :direct => @end_direct_borrow(loan)
  }
}

inline fn ScriptHeap.end_copied_borrow(edit self, loan: Loan) {
  proved require @loans.terms(loan)?.mode == :copied
  claim @has_ended_safely(old self, loan)

  terms = @loans.open_terms(loan)
  (array, part, access) = (terms.array, terms.part, terms.access)
  if access == :read_write { @space.write_back(array, part, edit @loans.buffer(loan)) }
  @space.discard_copy(edit @loans.buffer(loan))
  prove @space.is_unmoved_from(old @space) and @loans.are_in(@space)
  @loans.end(edit @space, loan)
}

inline fn ScriptHeap.end_direct_borrow(edit self, loan: Loan) {
  proved require @is_direct(loan)
  claim @has_ended_safely(old self, loan)

  if @is_collection_waiting { @tickets.note_finished(@loans.open_terms(loan).borrower) }
  @loans.end(edit @space, loan)
  prove every other: Loan {
    not (old self).is_up_to_date(other) or is_up_to_date(@space, @loans, other)
  }

  prove every ticket: Ticket {
    every name: Text {
      @tickets.ended_names(ticket).count(borrower => borrower == name)
          + (if @tickets.is_waiting(ticket) { @loans.direct_borrows_by(name) } else { 0 })
        == (old self).holdups_by(ticket, name)
    }
  }

  if @is_collection_waiting and @loans.direct_count() == 0 {
    run_collection(edit @space, edit @scopes, edit @loans, edit @tickets, edit @collections)
    @is_collection_waiting = false
  }
}

// The open loans whose borrower has exactly this name, oldest first. They're the ones that it was
// given, so a host can end them for a filter that has crashed.
pub fn ScriptHeap.loans_of(self, borrower: Str) -> List<Loan> {
  claim @loans.are_held_by(result, borrower)

  @loans.held_by(borrower)
}

// Runs `work` with a loan, which is ended afterward even if it fails. Prefer this to `borrow`
// where it fits, since a direct borrow that's never ended holds up collection for good.
pub fn ScriptHeap.with_borrow<R: Owned, E>(
  edit self,
  array: Handle,
  borrower: Str,
  prefer: Mode,
  access: Access = :read_write,
  work: fn(edit ScriptHeap, Loan) -> R fails E,
) -> R fails Refusal | E {
  loan = @borrow(array, borrower, prefer, access)
  @work_and_end(loan, work)
}

// The same for `borrow_part`.
pub fn ScriptHeap.with_borrow_part<R: Owned, E>(
  edit self,
  array: Handle,
  start: Int,
  length: Int,
  borrower: Str,
  prefer: Mode,
  access: Access = :read_write,
  work: fn(edit ScriptHeap, Loan) -> R fails E,
) -> R fails Refusal | E {
  loan = @borrow_part(array, start, length, borrower, prefer, access)
  @work_and_end(loan, work)
}

inline fn ScriptHeap.work_and_end<R: Owned, E>(
  edit self,
  loan: Loan,
  work: fn(edit ScriptHeap, Loan) -> R fails E,
) -> R fails Refusal | E {
  outcome = work(edit self, loan) catch failure {
    @end_borrow_if_open(loan)
    fail failure
  }

  @end_borrow_if_open(loan)
  outcome
}

fn ScriptHeap.end_borrow_if_open(edit self, loan: Loan) fails Refusal {
  claim succeeds and @keeps_rules(old self) and @keeps_readers_up_to_date(old self)

  if @loans.terms(loan) is not none { @end_borrow(loan) }
}

// Allocation and collection

// Makes an array of zeros or a record of empty fields, collecting first if it doesn't fit. If a
// direct borrow prevents that, the collection waits, and the allocation is queued.
pub inline fn ScriptHeap.allocate(edit self, shape: Shape) -> Allocation fails Refusal {
  claim (succeeds and result is :queued(_)) == (old self).has_to_wait(shape)
  claim if fails { @has_no_room_for(shape, old self) }
  claim if succeeds and result is :queued(ticket) {
    @tickets.is_waiting(ticket)
      and @tickets.line() == (old @tickets).line() + [some(shape)]
      and @tickets.place_in_line(ticket) == (old @tickets).line().size
      and every name: Text {
        @holdups_by(ticket, name) == (old @loans).direct_borrows_by(name)
      }
  }

  claim if succeeds and result is :ready(handle) {
    @is_live(handle) and is_blank(@object(handle), shape)
  }

  if @space.allocate_quickly(shape) is some(object) { return :ready(@scopes.hold(object)) }
  if @needs_collection(shape) and @collect() == :waiting { return :queued(@tickets.queue(shape)) }
  :ready(@scopes.hold(@place(shape)))
}

// Like `allocate`, for a caller that can't wait. Where that would queue, this asks for the
// collection and fails with `must_wait`. It leaves no ticket, and reserves no room.
pub inline fn ScriptHeap.allocate_now(edit self, shape: Shape) -> Handle fails Refusal {
  claim (fails :must_wait) == (old self).has_to_wait(shape)
  claim if fails :must_wait { @is_collection_waiting }
  claim if fails {
    (old self).has_to_wait(shape) or @has_no_room_for(shape, old self)
  }

  claim if succeeds { @is_live(result) and is_blank(@object(result), shape) }
  claim if succeeds and @collections == old @collections {
    @used() == (old self).used() + shape.footprint()
  }

  @scopes.hold(@space.allocate_quickly(shape) else @collect_and_place(shape))
}

fn ScriptHeap.collect_and_place(edit self, shape: Shape) -> Offset fails Refusal {
  if @needs_collection(shape) and @collect() == :waiting { fail :must_wait }
  @place(shape)
}

fn ScriptHeap.place(edit self, shape: Shape) -> Offset fails Refusal {
  claim if succeeds {
    @space.has(result) and is_blank(@space.object(result), shape)
  }

  claim succeeds == (shape.footprint() <= @capacity() - (old self).used())
  claim @used() == (old self).used() + if succeeds { shape.footprint() } else { 0 }
  claim keeps_handles(old @space, old @scopes, @space, @scopes)
    and keeps_loans(old @space, old @loans, @space, @loans)
  claim keeps_answers(old @space, old @tickets, @space, @tickets) and @keeps_tickets(old self)
  claim @keeps_direct_borrows(old self) and @loans.direct_count() == (old @loans).direct_count()
  claim @collections == old @collections and @is_collection_waiting == old @is_collection_waiting

  if @space.is_release_due(shape, @scopes.slot_count() + @loans.open_count() + @tickets.count()) {
    release_unheld(edit @space, @scopes, @loans, @tickets)
  }

  // A sweep moves objects too, so a direct borrow puts it off, and the nursery grows meanwhile.
  if @loans.direct_count() == 0 and @space.is_sweep_due() {
    if @space.is_worth_sweeping(@loans.recent_count()) {
      sweep(edit @space, edit @scopes, edit @loans, @tickets)
    } else {
      @space.skip_sweep()
    }

    @loans.forget_recent(proof_only(@space))
  }

  @space.allocate(shape) else fail :out_of_memory
}

// No collection could help an object that's larger than the whole heap.
fn ScriptHeap.needs_collection(self, shape: Shape) -> Bool {
  @capacity() - @used() < shape.footprint() <= @capacity()
}

// The borrows that held up a queued allocation. Those that have ended come first, in the order that
// they did, so once it's answered, the last is the one that it waited longest for. Ask before you
// redeem the ticket.
pub fn ScriptHeap.holdups(self, ticket: Ticket) -> List<Holdup> fails Refusal {
  claim succeeds == (@tickets.progress(ticket) is not none)
  claim if succeeds {
    every name: Text {
      result.count(holdup => holdup.borrower == name) == @holdups_by(ticket, name)
        and result.count(holdup => holdup.borrower == name and not holdup.has_ended)
          == @open_holdups_by(ticket, name)
    }
  }

  ended = @tickets.ended_holdups(ticket) else fail @tickets.why_not_found(ticket)
  if @tickets.progress(ticket) != :waiting { return ended }
  ended + @loans.direct_borrowers().map(borrower => Holdup { borrower, has_ended: false })
}

// Returns none while the allocation is still waiting. After that it spends the ticket, and either
// returns a handle in the innermost scope or fails with `out_of_memory`.
pub fn ScriptHeap.redeem(edit self, ticket: Ticket) -> Handle? fails Refusal {
  claim if succeeds and result is none { @loans.direct_count() > 0 }
  claim @keeps_tickets_but(old self, ticket)
  claim match (old @tickets).progress(ticket) {
    some(:waiting) => succeeds and result is none and @keeps_ticket(old self, ticket)
    some(:granted(object)) => succeeds and result is some(handle) and @scopes.get(handle) == object
    some(:no_room) => fails :out_of_memory
    none => if @tickets.made(ticket) { fails :spent_ticket } else { fails :wrong_heap }
  }

  progress = @tickets.progress(ticket) else fail @tickets.why_not_found(ticket)
  if progress == :waiting { return none }
  _ = @tickets.remove(ticket)
  :granted(object) = progress else fail :out_of_memory
  @scopes.hold(object)
}

// Gives up a ticket, and its object if it has one. A waiting collection will still run.
pub fn ScriptHeap.cancel(edit self, ticket: Ticket) fails Refusal {
  claim succeeds == ((old @tickets).progress(ticket) is not none)
  claim @tickets.progress(ticket) is none and @keeps_tickets_but(old self, ticket)

  if not @tickets.remove(ticket) { fail @tickets.why_not_found(ticket) }
}

// Collects now, or else as soon as the existing direct borrows have ended.
pub fn ScriptHeap.collect(edit self) -> ignorable Collection {
  claim (result == :waiting) == ((old @loans).direct_count() > 0)
  claim if result == :waiting {
    @is_collection_waiting
  } else {
    @collections == old @collections + 1
  }

  if @loans.direct_count() > 0 {
    @is_collection_waiting = true
    return :waiting
  }

  run_collection(edit @space, edit @scopes, edit @loans, edit @tickets, edit @collections)
  :ran
}

// Compacts the space, answers the queue and counts the collection. This and the next two take the
// heap's parts, since the last direct borrow's end collects before the heap's claims hold again.
fn run_collection(
  edit objects: Space,
  edit handles: Scopes,
  edit borrows: Loans,
  edit queue: Tickets,
  edit collections: Int,
) {
  proved require borrows.direct_count() == 0, are_tied(objects, handles, borrows, queue)
  claim collections == old collections + 1
  claim keeps_answers(old objects, old queue, objects, queue)
  claim any survived: Size {
    queue.answer((old queue).line(), (old queue).first_id(), survived, objects)
  }

  claim are_tied(objects, handles, borrows, queue)
    and borrows.direct_count() == 0
    and not queue.has_waiting()
  claim keeps_handles(old objects, old handles, objects, handles)
    and keeps_loans(old objects, old borrows, objects, borrows)

  forwarding = objects.compact(all_roots(handles, borrows, queue))
  handles.forward(0, object => forwarding.new_offset(object), forwarding.moves)
  borrows.forward(object => forwarding.new_offset(object), forwarding.moves)
  queue.forward(object => forwarding.new_offset(object), forwarding.moves)
  proof all_follow(
    old objects,
    old handles,
    old borrows,
    old queue,
    forwarding.moves,
    objects,
    handles,
    borrows,
    queue,
  )
  borrows.shrink()
  queue.answer_all(edit objects)
  collections += 1
}

// This visits only the handles and loans that may refer into the nursery, and no ticket does.
fn sweep(edit objects: Space, edit handles: Scopes, edit borrows: Loans, queue: Tickets) {
  proved require borrows.direct_count() == 0, are_tied(objects, handles, borrows, queue)
  claim are_tied(objects, handles, borrows, queue) and borrows.direct_count() == 0
  claim keeps_handles(old objects, old handles, objects, handles)
    and keeps_loans(old objects, old borrows, objects, borrows)
  claim objects.used() == (old objects).used() and objects.is_all_old()
  claim keeps_answers(old objects, queue, objects, queue)

  recent = handles.first_recent()
  moves = objects.sweep(handles.roots_from(recent) + borrows.recent_roots())
  handles.forward(recent, object => objects.after_sweep(object), moves)
  borrows.forward_recent(object => objects.after_sweep(object), moves)
  proof all_follow(
    old objects,
    old handles,
    old borrows,
    queue,
    moves,
    objects,
    handles,
    borrows,
    queue,
  )
}

fn release_unheld(edit objects: Space, handles: Scopes, borrows: Loans, queue: Tickets) {
  proved require are_tied(objects, handles, borrows, queue)
  claim are_tied(objects, handles, borrows, queue) and objects.is_unmoved_from(old objects)
  claim objects.used() == (old objects).used()
  claim keeps_handles(old objects, handles, objects, handles)
    and keeps_answers(old objects, queue, objects, queue)
  claim every loan: Loan {
    if borrows.terms(loan) is some(terms) {
      objects.object(terms.array) == (old objects).object(terms.array)
    }
  }

  objects.release_unheld(all_roots(handles, borrows, queue))
  proof keeps_all_reached(old objects, objects, handles, queue)
}

fn all_roots(handles: Scopes, borrows: Loans, queue: Tickets) -> List<Offset> {
  handles.roots_from(0) + borrows.roots() + queue.roots()
}
