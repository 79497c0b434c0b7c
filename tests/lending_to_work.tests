// `with_borrow` and `with_borrow_part` lend on the terms that they're given, and always end the
// loan.

import mooring { Access, Handle, Holdup, Loan, Mode, ScriptHeap }
import ./helpers { FilterBroke, new_array, new_photo, paint, photo_after_garbage, queue }

// Runs the work under each of the two calls in turn.
fn sharpen<E>(
  edit heap: ScriptHeap,
  photo: Handle,
  mode: Mode,
  access: Access,
  work: fn(edit ScriptHeap, Loan) fails E,
) {
  if each(true, false) {
    heap.with_borrow(photo, "sharpen", mode, access, work)
  } else {
    heap.with_borrow_part(photo, 2, 3, "sharpen", mode, access, work)
  }
}

test "work that asks for a direct loan holds up an allocation, under its own name" {
  var heap = ScriptHeap(1024)
  photo = photo_after_garbage(edit heap)
  sharpen(edit heap, photo, :direct, each(Access.all), (edit inside, loan) => {
    expect loan.mode == :direct and inside.loans_of("sharpen") == [loan]
    ticket = queue(edit inside, :array(600))
    expect inside.holdups(ticket) == [Holdup { borrower: "sharpen", has_ended: false }]
  })

  expect heap.collections == 1 and heap.loans_of("sharpen").is_empty()
}

test "work that asks for a copy has it under its own name, and holds up nothing" {
  var heap = ScriptHeap(1024)
  photo = photo_after_garbage(edit heap)
  sharpen(edit heap, photo, :copied, each(Access.all), (edit inside, loan) => {
    expect loan.mode == :copied and inside.loans_of("sharpen") == [loan]
    expect inside.allocate(:array(600)) is :ready(_)
  })

  expect heap.collections == 1 and heap.loans_of("sharpen").is_empty()
}

test "work that asks to read can't write" {
  var heap = ScriptHeap(1024)
  photo = photo_after_garbage(edit heap)
  expect sharpen(
    edit heap,
    photo,
    each(Mode.all),
    :read_only,
    (edit inside, loan) => paint(edit inside, loan, 9),
  ) fails :read_only_loan
}

test "with_borrow_part lends as it's asked to, and returns its work's result" {
  var heap = ScriptHeap(1024)
  photo = new_photo(edit heap)
  mode = each(Mode.all)
  total = heap.with_borrow_part(photo, 1, 2, "total", mode, :read_only, (edit inside, loan) => {
    expect loan.mode == mode
    expect paint(edit inside, loan, 0) fails :read_only_loan
    inside.readable(loan).sum()
  })

  expect total == 5 and heap.collect() == :ran
  heap.write(photo, 1, [0, 0])
}

test "with_borrow ends its loan even if the filter fails" {
  var heap = ScriptHeap(64)
  array = new_array(edit heap, [1])
  mode = each(Mode.all)
  heap.with_borrow(array, "sound", mode, (edit inside, loan) => paint(edit inside, loan, 2))
  expect heap.read(array) == [2]

  ends_it_itself = each(false, true)
  expect heap.with_borrow(array, "faulty", mode, (edit inside, loan) => {
    paint(edit inside, loan, 3)
    inside.collect()
    if ends_it_itself { inside.end_borrow(loan) }
    fail FilterBroke {}
  }) fails FilterBroke {}

  expect heap.read(array) == [3] and heap.collections == 1
}

test "with_borrow_part writes its copy back even if the filter fails" {
  var heap = ScriptHeap(1024)
  photo = new_photo(edit heap)
  expect heap.with_borrow_part(photo, 1, 2, "faulty", :copied, (edit inside, loan) => {
    paint(edit inside, loan, 0)
    fail FilterBroke {}
  }) fails FilterBroke {}

  expect heap.read(photo) == [1, 0, 0, 4, 5, 6, 7, 8]
  whole = heap.borrow(photo, "whole", :direct)
  expect heap.readable(whole).size == 8
}

test "with_borrow ends a loan as its work left it, even if that work fails" {
  var heap = ScriptHeap(1024)
  photo = new_photo(edit heap)
  expect heap.with_borrow(photo, "faulty", :copied, :read_only, (edit inside, loan) => {
    inside.change_access(loan, :read_write)
    paint(edit inside, loan, 0)
    fail FilterBroke {}
  }) fails FilterBroke {}

  expect heap.read(photo) == [0; 8]
  whole = heap.borrow(photo, "whole", :direct)
  expect heap.readable(whole).size == 8
}

test "with_borrow_part keeps what its work wrote before it changed to reading" {
  var heap = ScriptHeap(1024)
  photo = new_photo(edit heap)
  heap.with_borrow_part(photo, 1, 2, "levels", each(Mode.all), (edit inside, loan) => {
    paint(edit inside, loan, 0)
    inside.write(photo, 3, [9])
    inside.change_access(loan, :read_only)
  })

  expect heap.read(photo) == [1, 0, 0, 9, 5, 6, 7, 8]
}

test "work gets a copy after a ticket is canceled, and may let the collection run" {
  var heap = ScriptHeap(1024)
  photo = photo_after_garbage(edit heap)
  exporter = heap.borrow_part(photo, 0, 4, "export", :direct)
  ticket = queue(edit heap, :array(600))
  heap.cancel(ticket)
  expect heap.is_collection_waiting

  heap.with_borrow_part(photo, 4, 4, "fill", :direct, (edit inside, loan) => {
    expect loan.mode == :copied
    paint(edit inside, loan, 9)
    inside.end_borrow(exporter)
  })

  expect heap.collections == 1 and heap.used() == 16 and heap.address(photo) == 8
  expect heap.read(photo) == [1, 2, 3, 4, 9, 9, 9, 9]
}

test "a loan that the work begins in place of its own stays open" {
  var heap = ScriptHeap(1024)
  photo = photo_after_garbage(edit heap)
  second = heap.with_borrow(photo, "a", :direct, (edit inside, loan) => {
    inside.end_borrow(loan)
    inside.borrow(photo, "a", :direct, :read_write)
  })

  expect heap.loans_of("a") == [second]
  expect heap.read(photo) fails :already_borrowed
  expect heap.collect() == :waiting
}
