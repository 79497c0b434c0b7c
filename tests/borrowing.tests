import mooring { Access, Mode, ScriptHeap }
import ./helpers { litter, new_array, paint }

test "a directly borrowed array stays put until the borrow ends" {
  var heap = ScriptHeap(64)
  litter(edit heap, 32)
  array = new_array(edit heap, [1, 2])
  before = heap.address(array)
  loan = heap.borrow(array, "sharpen", :direct)
  expect heap.allocate_now(:array(24)) fails :must_wait
  expect heap.is_collection_waiting
  expect heap.collect() == :waiting
  heap.writable(loan)[0] = 9
  expect heap.address(array) == before and heap.collections == 0

  heap.end_borrow(loan)
  expect heap.address(array) == before - 32 and heap.read(array) == [9, 2]
}

test "a copy is written back to where its array has moved" {
  var heap = ScriptHeap(64)
  litter(edit heap, 16)
  array = new_array(edit heap, [1, 2])
  neighbor = new_array(edit heap, [3, 4])
  loan = heap.borrow(array, "sharpen", :copied)
  heap.writable(loan)[1] = 9
  expect heap.collect() == :ran
  expect heap.read(array) fails :already_borrowed
  heap.end_borrow(loan)
  expect heap.read(array) == [1, 9] and heap.read(neighbor) == [3, 4]
}

test "new borrows can't put off a waiting collection" {
  var heap = ScriptHeap(64)
  array = new_array(edit heap, [1])
  first = heap.borrow(array, "first", :direct, :read_only)
  second = heap.borrow(array, "second", :direct, :read_only)
  heap.collect()
  heap.end_borrow(first)
  late = heap.borrow(array, "late", :direct, :read_only)
  expect late.mode == :copied and heap.collections == 0

  heap.end_borrow(second)
  expect heap.collections == 1 and heap.readable(late) == [1]
  expect heap.borrow(array, "after", :direct, :read_only).mode == :direct
}

test "a loan keeps its array after the handle's scope has closed" {
  var heap = ScriptHeap(64)
  scope = heap.open_scope()
  array = new_array(edit heap, [5])
  loan = heap.borrow(array, "export", each(Mode.all))
  heap.close_scope(scope)
  heap.collect()
  other = new_array(edit heap, [6])
  expect heap.borrow(array, "late", :direct) fails :released_handle
  expect heap.readable(loan) == [5]

  heap.end_borrow(loan)
  heap.collect()
  expect heap.read(other) == [6] and heap.used() == 16
}

test "a writer has its array to itself" {
  var heap = ScriptHeap(64)
  array = new_array(edit heap, [1])
  _ = heap.borrow(array, "sharpen", each(Mode.all))
  expect heap.borrow(array, "blur", each(Mode.all), each(Access.all)) fails :already_borrowed
  expect heap.read(array) fails :already_borrowed
  expect heap.write(array, 0, [2]) fails :already_borrowed
}

test "nobody writes to an array that has a reader" {
  var heap = ScriptHeap(64)
  array = new_array(edit heap, [1])
  loan = heap.borrow(array, "histogram", each(Mode.all), :read_only)
  expect paint(edit heap, loan, 2) fails :read_only_loan
  expect heap.borrow(array, "blur", each(Mode.all)) fails :already_borrowed
  expect heap.write(array, 0, [2]) fails :already_borrowed
  expect heap.read(array) == [1]
}

test "a loan that has ended is refused" {
  var heap = ScriptHeap(64)
  array = new_array(edit heap, [1])
  ended = heap.borrow(array, "sharpen", each(Mode.all))
  heap.end_borrow(ended)
  _ = heap.borrow(array, "sharpen", ended.mode)
  expect heap.readable(ended) fails :ended_loan
  expect paint(edit heap, ended, 2) fails :ended_loan
  expect heap.end_borrow(ended) fails :ended_loan
}

test "a filter reads one array while it writes another, whichever are copies" {
  var heap = ScriptHeap(64)
  arrays = [new_array(edit heap, [1, 2]), new_array(edit heap, [3, 4, 5])]
  from = each(0, 1)
  source = heap.borrow(arrays[from], "total", each(Mode.all), :read_only)
  target = heap.borrow(arrays[1 - from], "total", each(Mode.all))
  expect heap.transform(target, source, fill_with_total) fails :read_only_loan
  expect heap.transform(target, target, fill_with_total) fails :already_borrowed
  heap.transform(source, target, fill_with_total)
  heap.end_borrow(source)
  expect heap.transform(source, target, fill_with_total) fails :ended_loan
  heap.end_borrow(target)

  expected: List<List<u8>> = if from == 0 { [[1, 2], [3, 3, 3]] } else { [[12, 12], [3, 4, 5]] }
  expect heap.read(arrays[0]) == expected[0] and heap.read(arrays[1]) == expected[1]
}

fn fill_with_total(input: [u8], edit output: [u8]) { output.fill(u8(input.sum())) }
