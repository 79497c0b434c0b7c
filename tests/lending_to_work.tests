// `with_borrow` and `with_borrow_part` lend on the terms that they're given.

import mooring { Access, Handle, Holdup, Loan, Mode, ScriptHeap }
import ./helpers { paint, photo_after_garbage, queue }

// Runs the work under each of the two calls in turn.
fn sharpen<E>(
  edit heap: ScriptHeap,
  photo: Handle,
  mode: Mode,
  access: Access,
  work: fn(edit ScriptHeap, Loan) fails E,
) {
  if each(true, false) {
    heap.with_borrow(photo, "sharpen", mode, access, work)
  } else {
    heap.with_borrow_part(photo, 2, 3, "sharpen", mode, access, work)
  }
}

test "work that asks for a direct loan holds up an allocation, under its own name" {
  var heap = ScriptHeap(1024)
  photo = photo_after_garbage(edit heap)
  sharpen(edit heap, photo, :direct, each(Access.all), (edit inside, loan) => {
    expect loan.mode == :direct and inside.loans_of("sharpen") == [loan]
    ticket = queue(edit inside, :array(600))
    expect inside.holdups(ticket) == [Holdup { borrower: "sharpen", has_ended: false }]
  })

  expect heap.collections == 1 and heap.loans_of("sharpen").is_empty()
}

test "work that asks for a copy has it under its own name, and holds up nothing" {
  var heap = ScriptHeap(1024)
  photo = photo_after_garbage(edit heap)
  sharpen(edit heap, photo, :copied, each(Access.all), (edit inside, loan) => {
    expect loan.mode == :copied and inside.loans_of("sharpen") == [loan]
    expect inside.allocate(:array(600)) is :ready(_)
  })

  expect heap.collections == 1 and heap.loans_of("sharpen").is_empty()
}

test "work that asks to read can't write" {
  var heap = ScriptHeap(1024)
  photo = photo_after_garbage(edit heap)
  expect sharpen(
    edit heap,
    photo,
    each(Mode.all),
    :read_only,
    (edit inside, loan) => paint(edit inside, loan, 9),
  ) fails :read_only_loan
}
