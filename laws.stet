// Laws about several calls, and about the four methods that a claim on every method can't cover.
// This file is only here for its proofs, and the package's users can't import it.

import ./mooring { Access, Handle, Loan, Mode, Refusal, Scope, ScriptHeap, Shape, Ticket }
import ./src/header { same_outside }
import ./src/parts { Part }

// Every call that can change a heap. Its handles, loans and tickets may be any at all.
pub type Call =
  | open_scope
  | close_scope(Scope)
  | close_scope_passing(Scope, Handle)
  | close_scope_passing_all(Scope, List<Handle>)
  | in_scope(List<Call>)
  | field(Handle, Int)
  | set_field(Handle, Int, Handle?)
  | write(Handle, Int, List<u8>)
  | borrow(Handle, Text, Mode, Access)
  | borrow_part(Handle, Int, Int, Text, Mode, Access)
  | writable(Loan, List<u8>)
  | transform(Loan, Loan, List<u8>)
  | change_access(Loan, Access)
  | end_borrow(Loan)
  | with_borrow(Handle, Text, Mode, Access, List<Call>)
  | with_borrow_part(Handle, Int, Int, Text, Mode, Access, List<Call>)
  | allocate(Shape)
  | allocate_now(Shape)
  | redeem(Ticket)
  | cancel(Ticket)
  | collect

// Whether the heap made each handle, scope, loan and ticket that a call is given.
spec fn Call.belongs_to(self, heap: ScriptHeap) -> Bool {
  match self {
    :close_scope(scope) => heap.made_scope(scope)
    :close_scope_passing(scope, handle) => heap.made_scope(scope) and heap.made_handle(handle)
    :close_scope_passing_all(scope, handles) => heap.made_scope(scope)
      and every handle in handles { heap.made_handle(handle) }
    :field(handle, _) | :set_field(handle, _, none) | :write(handle, _, _) =>
      heap.made_handle(handle)
    :set_field(record, _, some(target)) => heap.made_handle(record) and heap.made_handle(target)
    :borrow(array, _, _, _) | :with_borrow(array, _, _, _, _) => heap.made_handle(array)
    :borrow_part(array, _, _, _, _, _) | :with_borrow_part(array, _, _, _, _, _, _) =>
      heap.made_handle(array)
    :writable(loan, _) | :change_access(loan, _) | :end_borrow(loan) => heap.made_loan(loan)
    :transform(source, target, _) => heap.made_loan(source) and heap.made_loan(target)
    :redeem(ticket) | :cancel(ticket) => heap.made_ticket(ticket)
    :open_scope | :in_scope(_) | :allocate(_) | :allocate_now(_) | :collect => true
  }
}

// All of an array, or a start and a length. It's the one difference between `with_borrow` and
// `with_borrow_part`, so their laws are stated once.
pub type Extent = whole | part(Int, Int)

spec fn Extent.is_available(self, heap: ScriptHeap, array: Handle, access: Access) -> Bool {
  match self {
    :whole => heap.is_available(array, access)
    :part(start, length) => heap.is_part_available(array, start, length, access)
  }
}

spec fn Extent.as_part(self) -> Part? {
  match self {
    :whole => none
    :part(start, length) => Part { start, end: start + length }
  }
}

inline fn with_loan(
  edit heap: ScriptHeap,
  array: Handle,
  extent: Extent,
  name: Str,
  mode: Mode,
  access: Access,
  work: fn(edit ScriptHeap, Loan) fails Refusal,
) fails Refusal {
  match extent {
    :whole => heap.with_borrow(array, name, mode, access, work)
    :part(start, length) => heap.with_borrow_part(array, start, length, name, mode, access, work)
  }
}

// Whatever calls are made during a direct borrow, the host is shown the same address for its array,
// and for every other object.
pub fn address_after(
  edit heap: ScriptHeap,
  loan: Loan,
  handle: Handle,
  calls: [Call],
) -> (Size, Size) fails Refusal {
  claim if succeeds and (old heap).is_direct(loan) and heap.lent(loan) is not none {
    result.0 == result.1
  }

  before = heap.address(handle)
  make_calls(edit heap, calls)
  (before, heap.address(handle))
}

// After `must_wait`, a collection has run by the time that the direct borrows which were then open
// have ended, whatever else is borrowed meanwhile. Returns whether the caller was told to wait.
pub fn wait_for_room(edit heap: ScriptHeap, shape: Shape, calls: [Call]) -> Bool fails Refusal {
  claim if succeeds and result {
    heap.collections > old heap.collections
      or any loan: Loan { (old heap).is_direct(loan) and heap.is_direct(loan) }
  }

  _ = heap.allocate_now(shape) catch :must_wait {
    make_calls(edit heap, calls)
    proof heap.waits_for_a_loan()
    return true
  }

  false
}

// SPEC.md's three rules hold across any calls, however they're nested, and whichever are refused.
pub fn make_calls(edit heap: ScriptHeap, calls: [Call]) fails Refusal {
  claim succeeds and heap.keeps_rules(old heap)

  // A reader's copy never falls behind its array, so changing it to writing can't undo anyone's
  // work.
  claim heap.keeps_readers_up_to_date(old heap)

  for call in calls {
    // Each call keeps the rules, and so do two stretches of calls in a row.
    invariant heap.keeps_rules(old heap)

    spec before = heap
    make_call(edit heap, call) catch _ {}
    proof heap.keeps_rules_across(before, old heap)
  }
}

fn make_call(edit heap: ScriptHeap, call: Call) fails Refusal {
  claim heap.keeps_rules(old heap)
  claim heap.keeps_readers_up_to_date(old heap)

  // A call is refused if any of its arguments is another heap's, and it changes nothing.
  claim if not call.belongs_to(old heap) { fails and identical(heap, old heap) }

  match call {
    :open_scope => _ = heap.open_scope()
    :close_scope(scope) => heap.close_scope(scope)
    :close_scope_passing(scope, handle) => _ = heap.close_scope_passing(scope, handle)
    :close_scope_passing_all(scope, handles) => _ = heap.close_scope_passing_all(scope, handles)
    :in_scope(calls) => heap.in_scope((edit inside, _) => make_calls(edit inside, calls))
    :field(record, index) => _ = heap.field(record, index)
    :set_field(record, index, target) => heap.set_field(record, index, target)
    :write(array, at, bytes) => heap.write(array, at, bytes)
    :borrow(array, name, mode, access) => _ = heap.borrow(array, name, mode, access)
    :borrow_part(array, start, length, name, mode, access) =>
      _ = heap.borrow_part(array, start, length, name, mode, access)
    :writable(loan, bytes) => overwrite(edit heap, loan, bytes)
    :transform(source, target, bytes) =>
      heap.transform(source, target, (_, edit output) => output.copy_from(bytes))
    :change_access(loan, access) => heap.change_access(loan, access)
    :end_borrow(loan) => heap.end_borrow(loan)
    :with_borrow(array, name, mode, access, calls) =>
      make_calls_with_loan(edit heap, array, :whole, name, mode, access, calls)
    :with_borrow_part(array, start, length, name, mode, access, calls) =>
      make_calls_with_loan(edit heap, array, :part(start, length), name, mode, access, calls)
    :allocate(shape) => _ = heap.allocate(shape)
    :allocate_now(shape) => _ = heap.allocate_now(shape)
    :redeem(ticket) => _ = heap.redeem(ticket)
    :cancel(ticket) => heap.cancel(ticket)
    :collect => heap.collect()
  }
}

// Two cases of `make_call`, whose proof would be too long with them.
fn make_calls_with_loan(
  edit heap: ScriptHeap,
  array: Handle,
  extent: Extent,
  name: Str,
  mode: Mode,
  access: Access,
  calls: [Call],
) fails Refusal {
  claim heap.keeps_rules(old heap)
  claim heap.keeps_readers_up_to_date(old heap)
  claim if not (old heap).made_handle(array) { fails and identical(heap, old heap) }

  spec var left = heap
  with_loan(edit heap, array, extent, name, mode, access, (edit inside, _) => {
    spec found = inside
    make_calls(edit inside, calls)
    proof inside.keeps_rules_across(found, old heap)
    prove inside.keeps_readers_up_to_date(old heap)
    spec left = inside
  })

  proof heap.keeps_rules_across(left, old heap)
}

// The calls that only read show nothing for what another heap made. Returns whether any did.
pub fn shows_any(
  heap: ScriptHeap,
  handle: Handle,
  start: Int,
  length: Int,
  loan: Loan,
  ticket: Ticket,
  borrower: Str,
) -> Bool {
  claim if result {
    heap.made_handle(handle) or heap.made_loan(loan) or heap.made_ticket(ticket)
  }

  heap.is_live(handle)
    or is_accepted(() => { _ = heap.address(handle) })
    or is_accepted(() => { _ = heap.shape(handle) })
    or is_accepted(() => { _ = heap.read(handle) })
    or is_accepted(() => { _ = heap.read_part(handle, start, length) })
    or is_accepted(() => { _ = heap.readable(loan) })
    or heap.loans_of(borrower).has(loan)
    or is_accepted(() => { _ = heap.holdups(ticket) })
}

fn is_accepted(call: fn() fails Refusal) -> Bool {
  call() catch _ { return false }
  true
}

// A heap never comes to think that it made what another one has given out, whatever calls it gets.
pub fn stay_apart(edit heap: ScriptHeap, other: ScriptHeap, calls: [Call]) fails Refusal {
  claim if (old heap).is_apart_from(other) {
    heap.is_apart_from(other)
      and (every handle: Handle { not (other.is_live(handle) and heap.made_handle(handle)) })
      and (every scope: Scope { not (other.is_open(scope) and heap.made_scope(scope)) })
      and (every loan: Loan { other.lent(loan) is none or not heap.made_loan(loan) })
      and (every ticket: Ticket { not (other.is_unspent(ticket) and heap.made_ticket(ticket)) })
  }

  make_calls(edit heap, calls)
}

// A write through `writable`, of any bytes, changes that loan's bytes and nothing else.
pub fn overwrite(edit heap: ScriptHeap, loan: Loan, bytes: [u8]) fails Refusal {
  claim succeeds == (old heap).is_writer(loan)
  claim if succeeds { heap.lent(loan) == bytes }
  claim heap.keeps_rules(old heap)
    and heap.keeps_tickets(old heap)
    and heap.has_only_painted(old heap, loan)

  heap.writable(loan).copy_from(bytes)
  proof heap.paints(old heap, loan)
  prove heap.has_only_painted(old heap, loan)
}

// What a filter writes is what the script then reads, whether or not the filter had a copy.
pub fn filter_and_read(edit heap: ScriptHeap, array: Handle, mode: Mode, bytes: [u8]) -> List<u8>
    fails Refusal {
  claim succeeds == (old heap).is_available(array, :read_write)
  claim if succeeds { result == bytes }

  loan = heap.borrow(array, "filter", mode)
  overwrite(edit heap, loan, bytes)
  heap.end_borrow(loan)
  prove heap.collections == old heap.collections
  heap.read(array)
}

// The same for a part, whatever else is lent out. Every other byte of the array stays as it was.
pub fn filter_part_and_read(
  edit heap: ScriptHeap,
  array: Handle,
  start: Int,
  mode: Mode,
  bytes: [u8],
) -> List<u8> fails Refusal {
  spec was = (old heap).contents(array)

  claim succeeds == (old heap).is_part_available(array, start, bytes.size, :read_write)
  claim if succeeds { result == bytes }
  claim heap.contents(array).size == was.size and every at, byte in was {
    start <= at < start + bytes.size or heap.contents(array)[at] == byte
  }

  loan = heap.borrow_part(array, start, bytes.size, "filter", mode)
  overwrite(edit heap, loan, bytes)
  spec painted = heap.contents(array)
  prove same_outside(was, painted, start, start + bytes.size)
  heap.end_borrow(loan)
  prove heap.collections == old heap.collections
  prove same_outside(painted, heap.contents(array), start, start + bytes.size)
  heap.read_part(array, start, bytes.size)
}

// A filter that begins by reading may write just when it could have borrowed for writing, and the
// script then reads what it wrote.
pub fn look_and_filter(edit heap: ScriptHeap, array: Handle, mode: Mode, bytes: [u8]) -> List<u8>
    fails Refusal {
  claim succeeds == (old heap).is_available(array, :read_write)
  claim if succeeds { result == bytes }

  loan = heap.borrow(array, "filter", mode, :read_only)
  prove if heap.is_alone(loan) { (old heap).is_available(array, :read_write) }
  heap.change_access(loan, :read_write)
  overwrite(edit heap, loan, bytes)
  heap.end_borrow(loan)
  prove heap.collections == old heap.collections
  heap.read(array)
}

// Once a writer has changed to reading, both it and the script read what it wrote.
pub fn filter_and_show(
  edit heap: ScriptHeap,
  array: Handle,
  mode: Mode,
  bytes: [u8],
) -> (List<u8>, List<u8>) fails Refusal {
  claim succeeds == (old heap).is_available(array, :read_write)
  claim if succeeds { result.0 == bytes and result.1 == bytes }

  loan = heap.borrow(array, "filter", mode)
  overwrite(edit heap, loan, bytes)
  heap.change_access(loan, :read_only)
  (heap.readable(loan), heap.read(array))
}

// A byte that one loan may write is in no other loan, and the script can't read it. The script
// can't write a byte that's in any loan.
pub proof fn has_one_writer(heap: ScriptHeap, loan: Loan, array: Handle, at: Int) {
  require heap.has_byte(loan, array, at)
  claim every other: Loan {
    if heap.is_writer(loan) and heap.has_byte(other, array, at) { other.is_same_as(loan) }
  }

  claim every access: Access {
    if heap.is_writer(loan) or access == :read_write {
      not heap.is_available(array, access) and every start: Int {
        every length: Int {
          not (start <= at < start + length
            and heap.is_part_available(array, start, length, access))
        }
      }
    }
  }
}

// A host can always end the loans that `loans_of` lists. That leaves the borrower with none, to
// lock any bytes or to hold up a collection, and everyone else with those that they had.
pub fn clean_up_after(edit heap: ScriptHeap, borrower: Str) fails Refusal {
  claim succeeds
  claim every loan: Loan {
    (heap.lent(loan) is none)
      == ((old heap).lent(loan) is none or (old heap).is_lent_to(loan, borrower))
  }

  claim if heap.is_collection_waiting {
    any loan: Loan { heap.is_direct(loan) and not heap.is_lent_to(loan, borrower) }
  }

  loans = heap.loans_of(borrower)
  for done, loan in loans {
    invariant every other: Loan {
      (heap.lent(other) is none)
        == ((old heap).lent(other) is none or any i in 0..done { other.is_same_as(loans[i]) })
    }

    invariant every other: Loan {
      not heap.is_lent_to(other, borrower) or (old heap).is_lent_to(other, borrower)
    }

    heap.end_borrow(loan)
  }

  proof heap.waits_for_a_loan()
}

// The heap as some work found it, and as that work left it.
pub type Watch { found: ProofOnly<ScriptHeap>, left: ProofOnly<ScriptHeap> }

fn Watch.run(edit self, edit heap: ScriptHeap, work: fn(edit ScriptHeap) fails Refusal)
    fails Refusal {
  claim identical(@found, old heap) and identical(@left, heap)

  @found = proof_only(heap)
  work(edit heap) catch failure {
    @left = proof_only(heap)
    fail failure
  }

  @left = proof_only(heap)
}

// Before and after any work, `in_scope` keeps every rule. Its scope ends up closed, even on a
// failure. If the work replaces the heap, the new one is left as it is.
pub fn work_in_scope(
  edit heap: ScriptHeap,
  edit watch: Watch,
  work: fn(edit ScriptHeap) fails Refusal,
) -> Scope? {
  claim watch.found.keeps_everything(old heap) and heap.keeps_everything(watch.left)
  claim result is some(scope) and watch.found.is_open(scope) and not heap.is_open(scope)
  claim if watch.left.is_apart_from(old heap) { identical(watch.left, heap) }

  var opened: Scope? = none
  heap.in_scope((edit inside, scope) => {
    opened = scope
    watch.run(edit inside, work)
  }) catch _ {}

  opened
}

// The same for `with_borrow` and `with_borrow_part`. The work gets the loan that was asked for,
// under the name that was given. That loan ends up over, with any copy written back.
pub fn work_with_borrow(
  edit heap: ScriptHeap,
  edit watch: Watch,
  array: Handle,
  extent: Extent,
  borrower: Str,
  mode: Mode,
  access: Access,
  work: fn(edit ScriptHeap) fails Refusal,
) -> Loan? {
  claim (result is not none) == extent.is_available(old heap, array, access)
  claim if result is some(loan) {
    part = extent.as_part()
    watch.found.has_lent(old heap, loan, (old heap).offset_of(array), part, borrower, mode, access)
  }

  claim if result is some(loan) {
    watch.found.keeps_everything(old heap)
      and heap.keeps_rules(watch.left)
      and heap.keeps_tickets(watch.left)
      and heap.keeps_all_bytes(watch.left)
      and heap.has_returned(watch.left, loan)
      and heap.lent(loan) is none
  } else {
    heap.keeps_everything(old heap)
  }

  claim if result is not none and watch.left.is_apart_from(old heap) { identical(watch.left, heap) }

  var opened: Loan? = none
  with_loan(edit heap, array, extent, borrower, mode, access, (edit inside, loan) => {
    opened = loan
    watch.run(edit inside, work)
  }) catch _ {}

  opened
}
