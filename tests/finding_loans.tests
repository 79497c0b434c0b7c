import mooring { Access, Mode, ScriptHeap }
import ./helpers { paint, photo_after_garbage, queue }

test "`loans_of` gives just one borrower's open loans, oldest first" {
  var heap = ScriptHeap(1024)
  photo = photo_after_garbage(edit heap)
  ended = heap.borrow_part(photo, 6, 2, "a", :copied)
  writer = heap.borrow_part(photo, 0, 2, "a", :copied, :read_write)
  paint(edit heap, writer, 0)
  heap.end_borrow(ended)
  expect heap.collect() == :ran
  other = heap.borrow_part(photo, 2, 2, "b", :direct)
  expect heap.collect() == :waiting
  reader = heap.borrow_part(photo, 4, 2, "a", :direct, :read_only)
  expect reader.mode == :copied

  found = heap.loans_of("a")
  expect found == [writer, reader]
  expect heap.readable(found[0]) == [0, 0] and heap.readable(found[1]) == [5, 6]
  expect heap.loans_of("A").is_empty() and heap.loans_of("").is_empty()

  for loan in found { heap.end_borrow(loan) }
  expect heap.loans_of("a").is_empty() and heap.is_collection_waiting
  for loan in found { expect heap.end_borrow(loan) fails :ended_loan }
  heap.end_borrow(other)
  expect heap.read(photo) == [0, 0, 3, 4, 5, 6, 7, 8]
}

test "a loan isn't listed under the name of one that ended before it" {
  var heap = ScriptHeap(1024)
  photo = photo_after_garbage(edit heap)
  heap.end_borrow(heap.borrow(photo, "earlier", each(Mode.all)))
  loan = heap.borrow(photo, "later", each(Mode.all), each(Access.all))
  expect heap.loans_of("earlier").is_empty() and heap.loans_of("later") == [loan]
}

test "a loan that's left in a heap that was swapped out can be found there, and ended" {
  var heap = ScriptHeap(1024), spare = ScriptHeap(1024)
  photo = photo_after_garbage(edit heap)
  heap.with_borrow(photo, "reset", :direct, (edit inside, _) => swap(edit inside, edit spare))
  expect heap.loans_of("reset").is_empty()

  found = spare.loans_of("reset")
  expect found.size == 1
  spare.end_borrow(found[0])
  expect spare.collect() == :ran
}

test "`loans_of` lists a borrower's copy too, while `holdups` names it for each direct loan" {
  var heap = ScriptHeap(1024)
  photo = photo_after_garbage(edit heap)
  copied = heap.borrow_part(photo, 0, 2, "a", :copied, :read_only)
  for start in [2, 4] { _ = heap.borrow_part(photo, start, 2, "a", :direct) }
  heap.change_access(copied, :read_write)
  ticket = queue(edit heap, :array(600))

  expect heap.loans_of("a").map(loan => heap.readable(loan)[0]) == [1, 3, 5]
  expect heap.holdups(ticket).map(holdup => holdup.borrower) == ["a", "a"]
}
