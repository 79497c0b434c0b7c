// Enough garbage is made here for the nursery to be swept many times, which the host mustn't
// notice.

import mooring { Handle, ScriptHeap }
import random
import ./helpers { litter, new_array, queue }

test "a copy is written back to its array after sweeps" {
  var heap = ScriptHeap(1 << 20)
  litter(edit heap, 1000)
  array = new_array(edit heap, [1, 2])
  loan = heap.borrow(array, "sharpen", :copied)
  heap.writable(loan)[1] = 9
  for _ in 0..100 { litter(edit heap, 1000) }
  heap.end_borrow(loan)
  expect heap.read(array) == [1, 9] and heap.address(array) == 1008 and heap.collections == 0
}

test "a loan alone keeps its array through sweeps" {
  var heap = ScriptHeap(1 << 20)
  loan = heap.in_scope((edit inside, _) => {
    array = new_array(edit inside, [1, 2])
    inside.borrow(array, "sharpen", :copied)
  })

  neighbor = new_array(edit heap, [3, 4])
  for _ in 0..100 { litter(edit heap, 1000) }
  heap.collect()
  expect heap.used() == 32
  heap.end_borrow(loan)
  expect heap.read(neighbor) == [3, 4]
}

test "copied parts keep their locks through sweeps, whenever they began" {
  var heap = ScriptHeap(1 << 20), arrays = List<Handle>()
  between = each(0, 1, 10, 100)
  for number in 0..8 {
    litter(edit heap, 16)  // So an array slides to where its neighbor was.
    arrays.push(new_array(edit heap, List.filled(8, u8(0))))
    loan = heap.borrow_part(arrays[number], number, 1, "dab", :copied)
    heap.writable(loan)[0] = 9
    for _ in 0..between { litter(edit heap, 1000) }
  }

  for _ in 0..100 { litter(edit heap, 1000) }
  for number, array in arrays {
    expect heap.read_part(array, number, 1) fails :already_borrowed
    expect heap.read_part(array, 0, number).size
        + heap.read_part(array, number + 1, 7 - number).size
      == 7
  }

  for loan in heap.loans_of("dab") { heap.end_borrow(loan) }
  for number, array in arrays {
    expect heap.read(array) == List.filled_by(8, at => u8(if at == number { 9 } else { 0 }))
  }
}

test "a ticket alone keeps its array through sweeps" {
  var heap = ScriptHeap(1 << 20)
  loan = heap.borrow(new_array(edit heap, [1]), "export", :direct)
  litter(edit heap, (1 << 20) - 16)
  ticket = queue(edit heap, :array(4))
  heap.end_borrow(loan)
  neighbor = new_array(edit heap, [3, 4])
  for _ in 0..100 { litter(edit heap, 1000) }
  array = try heap.redeem(ticket)
  expect heap.read(array) == [0, 0, 0, 0] and heap.address(array) == 24
  expect heap.read(neighbor) == [3, 4] and heap.collections == 1
}

// Only the chain from `first` keeps most of the records.
test "links between new records, and from old ones, survive sweeps" (seed: u32) {
  var rng = random.new(seed), heap = ScriptHeap(1 << 20)
  first = heap.allocate_now(:record(2))
  cursor = heap.allocate_now(:record(1))
  heap.set_field(cursor, 0, first)
  var addresses: List<Int> = [8]
  for _ in 0..200 {
    litter(edit heap, 8 + 8 * rng.below(200))
    addresses.push(heap.used() + 8)
    scope = heap.open_scope()
    previous = try heap.field(cursor, 0)
    next = heap.allocate_now(:record(2))
    heap.set_field(previous, 0, next)
    heap.set_field(next, 1, previous)
    heap.set_field(cursor, 0, next)
    heap.close_scope(scope)
  }

  last = try heap.field(cursor, 0)
  expect walk(edit heap, first, 0) == addresses
  expect walk(edit heap, last, 1) == addresses.reversed() and heap.collections == 0
}

fn walk(edit heap: ScriptHeap, start: Handle, index: Int) -> List<Int> {
  var addresses = List<Int>(), at = some(start)
  while at is some(record) {
    addresses.push(heap.address(record))
    at = heap.field(record, index)
  }

  addresses
}
