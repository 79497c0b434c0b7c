// Two heaps that have had the same calls number their handles, scopes, loans and tickets alike.

import mooring { Access, Handle, Loan, ScriptHeap, Ticket }
import ./helpers { FilterBroke, paint, photo_after_garbage, queue }

fn small_array(edit heap: ScriptHeap) -> Handle { heap.allocate_now(:array(4)) }

fn borrow_small_array(edit heap: ScriptHeap) -> Loan {
  array = small_array(edit heap)
  heap.borrow(array, "sharpen", :direct)
}

test "a handle from a closed scope is refused by every heap" {
  var a = ScriptHeap(1024), b = ScriptHeap(1024)
  (a_scope, _) = (a.open_scope(), b.open_scope())
  (a_array, b_array) = (small_array(edit a), small_array(edit b))
  a.close_scope(a_scope)

  expect b.write(a_array, 0, [9]) fails :wrong_heap
  expect b.read(a_array) fails :wrong_heap
  expect b.shape(a_array) fails :wrong_heap
  expect b.address(a_array) fails :wrong_heap
  expect b.borrow(a_array, "sharpen", :direct) fails :wrong_heap
  expect b.with_borrow(a_array, "sharpen", :direct, (edit _, _) => {}) fails :wrong_heap
  expect b.read_part(a_array, 0, 1) fails :wrong_heap
  expect b.borrow_part(a_array, 0, 1, "dab", :direct) fails :wrong_heap
  expect b.with_borrow_part(a_array, 0, 1, "dab", :direct, (edit _, _) => {}) fails :wrong_heap
  expect not b.is_live(a_array) and b.read(b_array) == [0, 0, 0, 0]
  expect a.read(a_array) fails :released_handle
}

test "another heap's scopes and live handles are refused, as any argument" {
  var a = ScriptHeap(1024), b = ScriptHeap(1024)
  (a_scope, b_scope) = (a.open_scope(), b.open_scope())
  (a_array, b_array) = (small_array(edit a), small_array(edit b))
  (a_record, b_record) = (a.allocate_now(:record(1)), b.allocate_now(:record(1)))

  expect b.close_scope(a_scope) fails :wrong_heap
  expect b.close_scope_passing(b_scope, a_array) fails :wrong_heap
  expect b.close_scope_passing_all(b_scope, [b_array, a_array]) fails :wrong_heap
  expect b.set_field(b_record, 0, a_array) fails :wrong_heap
  expect b.field(a_record, 0) fails :wrong_heap
  expect a.is_live(a_array) and a.is_live(a_record) and b.is_live(b_array) and b.is_live(b_record)
  expect b.field(b_record, 0) is none
}

test "a fault that's found before another heap's handle or scope is the one that's reported" {
  var heap = ScriptHeap(1024), other = ScriptHeap(1024)
  photo = photo_after_garbage(edit heap)
  record = heap.allocate_now(:record(1))
  released = heap.in_scope((edit inside, _) => small_array(edit inside))
  (foreign, foreign_scope) = (small_array(edit other), other.open_scope())

  expect heap.set_field(photo, 0, foreign) fails :not_a_record
  expect heap.set_field(record, 1, foreign) fails :out_of_bounds
  expect heap.set_field(record, 0, foreign) fails :wrong_heap
  expect heap.close_scope_passing(foreign_scope, released) fails :released_handle
}

test "another heap's handle isn't mistaken for a scope" {
  var a = ScriptHeap(1024), b = ScriptHeap(1024)
  array = small_array(edit a)
  _ = b.open_scope()
  expect b.read(array) fails :wrong_heap
}

test "another heap's loan can't be used, or let a collection run under a filter" {
  var a = ScriptHeap(1024), b = ScriptHeap(1024)
  (a_loan, b_loan) = (borrow_small_array(edit a), borrow_small_array(edit b))
  expect b.collect() == :waiting

  expect b.readable(a_loan) fails :wrong_heap
  expect paint(edit b, a_loan, 9) fails :wrong_heap
  expect b.change_access(a_loan, each(Access.all)) fails :wrong_heap
  expect b.end_borrow(a_loan) fails :wrong_heap
  expect b.transform(a_loan, b_loan, (_, edit output) => output.fill(9)) fails :wrong_heap
  expect b.transform(b_loan, a_loan, (_, edit output) => output.fill(9)) fails :wrong_heap
  expect b.collections == 0 and b.is_collection_waiting and b.readable(b_loan) == [0, 0, 0, 0]

  b.end_borrow(b_loan)
  expect b.collections == 1 and a.readable(a_loan) == [0, 0, 0, 0]
}

fn queue_behind_borrow(edit heap: ScriptHeap) -> (Loan, Ticket) {
  photo = photo_after_garbage(edit heap)
  loan = heap.borrow(photo, "sharpen", :direct)
  (loan, queue(edit heap, :array(600)))
}

fn finish_and_redeem(edit heap: ScriptHeap, loan: Loan, ticket: Ticket) -> List<u8>? {
  heap.end_borrow(loan)
  array = try heap.redeem(ticket)
  copy heap.read(array)
}

test "another heap's ticket is refused" {
  var a = ScriptHeap(1024), b = ScriptHeap(1024)
  (a_loan, a_ticket) = queue_behind_borrow(edit a)
  (b_loan, b_ticket) = queue_behind_borrow(edit b)

  expect b.holdups(a_ticket) fails :wrong_heap
  expect b.redeem(a_ticket) fails :wrong_heap
  expect b.cancel(a_ticket) fails :wrong_heap
  expect finish_and_redeem(edit a, a_loan, a_ticket) == List.filled(600, u8(0))
  expect finish_and_redeem(edit b, b_loan, b_ticket) == List.filled(600, u8(0))
}

test "with_borrow leaves alone a heap that its work put in the first one's place" {
  var heap = ScriptHeap(1024)
  array = small_array(edit heap)
  loan = heap.with_borrow(array, "reset", :direct, (edit inside, _) => {
    inside = ScriptHeap(1024)
    borrow_small_array(edit inside)
  })

  expect heap.readable(loan) == [0, 0, 0, 0]
  expect heap.read(array) fails :wrong_heap
}

fn replace_and_allocate(edit heap: ScriptHeap) -> Handle {
  heap = ScriptHeap(1024)
  _ = heap.open_scope()
  small_array(edit heap)
}

test "in_scope leaves alone a heap that its work put in the first one's place" {
  var heap = ScriptHeap(1024)
  array = heap.in_scope((edit inside, _) => replace_and_allocate(edit inside))
  expect heap.is_live(array)
}

test "work that replaces the heap and then fails is reported as usual" {
  var heap = ScriptHeap(1024), made: Handle? = none, lent: Loan? = none
  expect heap.in_scope((edit inside, _) => {
    made = replace_and_allocate(edit inside)
    fail FilterBroke {}
  }) fails FilterBroke {}

  array = try made
  expect heap.is_live(array)
  expect heap.with_borrow(array, "reset", :direct, (edit inside, _) => {
    inside = ScriptHeap(1024)
    lent = borrow_small_array(edit inside)
    fail FilterBroke {}
  }) fails FilterBroke {}

  expect heap.readable(try lent) == [0, 0, 0, 0]
}
