// Laws about several calls, and about the three methods that a claim on every method can't cover.
// This file is only here for its proofs, and the package's users can't import it.

import ./mooring { Access, Handle, Loan, Mode, Refusal, Scope, ScriptHeap, Shape, Ticket }

// Every call that can change a heap. Its handles, loans and tickets may be any at all.
pub type Call =
  | open_scope
  | close_scope(Scope)
  | close_scope_passing(Scope, Handle)
  | close_scope_passing_all(Scope, List<Handle>)
  | in_scope(List<Call>)
  | field(Handle, Int)
  | set_field(Handle, Int, Handle?)
  | write(Handle, Int, List<u8>)
  | borrow(Handle, Text, Mode, Access)
  | writable(Loan, List<u8>)
  | transform(Loan, Loan, List<u8>)
  | end_borrow(Loan)
  | with_borrow(Handle, Text, Mode, Access, List<Call>)
  | allocate(Shape)
  | allocate_now(Shape)
  | redeem(Ticket)
  | cancel(Ticket)
  | collect

// Whatever calls are made during a direct borrow, the host is shown the same address for its array,
// and for every other object.
pub fn address_after(
  edit heap: ScriptHeap,
  loan: Loan,
  handle: Handle,
  calls: [Call],
) -> (Size, Size) fails Refusal {
  claim if succeeds and (old heap).is_direct(loan) and heap.lent(loan) is not none {
    result.0 == result.1
  }

  before = heap.address(handle)
  make_calls(edit heap, calls)
  (before, heap.address(handle))
}

// SPEC.md's three rules hold across any calls, however they're nested, and whichever are refused.
pub fn make_calls(edit heap: ScriptHeap, calls: [Call]) fails Refusal {
  claim heap.keeps_rules(old heap)

  for call in calls {
    // Each call keeps the rules, and so do two stretches of calls in a row.
    invariant heap.keeps_rules(old heap)

    spec before = heap
    make_call(edit heap, call) catch _ {}
    proof heap.keeps_rules_across(before, old heap)
  }
}

fn make_call(edit heap: ScriptHeap, call: Call) fails Refusal {
  claim heap.keeps_rules(old heap)

  match call {
    :open_scope => _ = heap.open_scope()
    :close_scope(scope) => heap.close_scope(scope)
    :close_scope_passing(scope, handle) => _ = heap.close_scope_passing(scope, handle)
    :close_scope_passing_all(scope, handles) => _ = heap.close_scope_passing_all(scope, handles)
    :in_scope(calls) => heap.in_scope((edit inside, _) => make_calls(edit inside, calls))
    :field(record, index) => _ = heap.field(record, index)
    :set_field(record, index, target) => heap.set_field(record, index, target)
    :write(array, at, bytes) => heap.write(array, at, bytes)
    :borrow(array, name, mode, access) => _ = heap.borrow(array, name, mode, access)
    :writable(loan, bytes) => overwrite(edit heap, loan, bytes)
    :transform(source, target, bytes) =>
      heap.transform(source, target, (_, edit output) => output.copy_from(bytes))
    :end_borrow(loan) => heap.end_borrow(loan)
    :with_borrow(array, name, mode, access, calls) => heap.with_borrow(
      array,
      name,
      mode,
      access,
      (edit inside, _) => make_calls(edit inside, calls),
    )
    :allocate(shape) => _ = heap.allocate(shape)
    :allocate_now(shape) => _ = heap.allocate_now(shape)
    :redeem(ticket) => _ = heap.redeem(ticket)
    :cancel(ticket) => heap.cancel(ticket)
    :collect => heap.collect()
  }
}

// A write through `writable`, of any bytes, changes that loan's bytes and nothing else.
pub fn overwrite(edit heap: ScriptHeap, loan: Loan, bytes: [u8]) fails Refusal {
  claim succeeds == (old heap).is_writer(loan)
  claim if succeeds { heap.lent(loan) == bytes }
  claim heap.keeps_rules(old heap)
    and heap.keeps_tickets(old heap)
    and heap.has_only_painted(old heap, loan)

  heap.writable(loan).copy_from(bytes)
  proof heap.paints(old heap, loan)
  prove heap.has_only_painted(old heap, loan)
}

// What a filter writes is what the script then reads, whether or not the filter had a copy.
pub fn filter_and_read(edit heap: ScriptHeap, array: Handle, mode: Mode, bytes: [u8]) -> List<u8>
    fails Refusal {
  claim succeeds == (old heap).is_available(array, :read_write)
  claim if succeeds { result == bytes }

  loan = heap.borrow(array, "filter", mode)
  overwrite(edit heap, loan, bytes)
  heap.end_borrow(loan)
  prove heap.collections == old heap.collections
  heap.read(array)
}

// The heap as some work found it, and as that work left it.
pub type Watch { found: ProofOnly<ScriptHeap>, left: ProofOnly<ScriptHeap> }

fn Watch.run(edit self, edit heap: ScriptHeap, work: fn(edit ScriptHeap) fails Refusal)
    fails Refusal {
  claim identical(@found, old heap) and identical(@left, heap)

  @found = proof_only(heap)
  work(edit heap) catch failure {
    @left = proof_only(heap)
    fail failure
  }

  @left = proof_only(heap)
}

// Before and after any work, `in_scope` keeps every rule. Its scope ends up closed, even on a
// failure.
pub fn work_in_scope(
  edit heap: ScriptHeap,
  edit watch: Watch,
  work: fn(edit ScriptHeap) fails Refusal,
) -> Scope? {
  claim watch.found.keeps_everything(old heap) and heap.keeps_everything(watch.left)
  claim result is some(scope) and watch.found.is_open(scope) and not heap.is_open(scope)

  var opened: Scope? = none
  heap.in_scope((edit inside, scope) => {
    opened = scope
    watch.run(edit inside, work)
  }) catch _ {}

  opened
}

// The same for `with_borrow`, whose loan ends up over, with any copy written back.
pub fn work_with_borrow(
  edit heap: ScriptHeap,
  edit watch: Watch,
  array: Handle,
  mode: Mode,
  access: Access,
  work: fn(edit ScriptHeap) fails Refusal,
) -> Loan? {
  claim (result is not none) == (old heap).is_available(array, access)
  claim if result is some(loan) {
    watch.found.keeps_everything(old heap)
      and heap.keeps_rules(watch.left)
      and heap.keeps_tickets(watch.left)
      and heap.keeps_all_bytes(watch.left)
      and heap.has_returned(watch.left, loan)
      and heap.lent(loan) is none
  } else {
    heap.keeps_everything(old heap)
  }

  var opened: Loan? = none
  heap.with_borrow(array, "filter", mode, access, (edit inside, loan) => {
    opened = loan
    watch.run(edit inside, work)
  }) catch _ {}

  opened
}
