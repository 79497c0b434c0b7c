import mooring { Holdup, ScriptHeap }
import ./helpers { litter, new_array, photo_after_garbage, queue }

fn ended(borrower: Str) -> Holdup { Holdup { borrower, has_ended: true } }
fn ongoing(borrower: Str) -> Holdup { Holdup { borrower, has_ended: false } }

test "each allocation names the direct borrowers that it waited for" {
  var heap = ScriptHeap(128)
  array = new_array(edit heap, [1])
  litter(edit heap, 112)
  slow = heap.borrow(array, "slow", :direct, :read_only)
  quick = heap.borrow(array, "quick", :direct, :read_only)
  _ = heap.borrow(array, "has a copy", :copied, :read_only)
  early = queue(edit heap, :array(8))
  expect heap.holdups(early) == [ongoing("slow"), ongoing("quick")]

  heap.end_borrow(quick)
  late = queue(edit heap, :record(2))
  _ = heap.borrow(array, "came later", :direct, :read_only)
  expect heap.redeem(early) is none
  expect heap.holdups(early) == [ended("quick"), ongoing("slow")]

  heap.end_borrow(slow)
  _ = heap.borrow(array, "came afterward", :direct, :read_only)
  expect heap.holdups(early) == [ended("quick"), ended("slow")]
  expect heap.holdups(late) == [ended("slow")]
  record = try heap.redeem(late)
  expect heap.shape(record) == :record(2) and heap.collections == 1
  expect heap.redeem(late) fails :spent_ticket
}

test "the oldest request gets the room, and one that doesn't fit holds nobody up" {
  var heap = ScriptHeap(128)
  array = new_array(edit heap, [1])
  litter(edit heap, 112)
  loan = heap.borrow(array, "sharpen", :direct)
  tickets = [64, 64, 32].map(size => queue(edit heap, :array(size)))
  heap.end_borrow(loan)
  expect heap.redeem(tickets[1]) fails :out_of_memory
  expect heap.redeem(tickets[2]) is not none
  expect heap.redeem(tickets[0]) is not none
}

test "only an allocation that a collection could help is queued" {
  var heap = ScriptHeap(128)
  array = new_array(edit heap, [1])
  _ = heap.borrow(array, "sharpen", :direct)
  expect heap.allocate(:array(121)) fails :out_of_memory
  expect not heap.is_collection_waiting
  _ = queue(edit heap, :array(120))
  expect heap.allocate(:array(8)) is :ready(_)
}

test "a ticket keeps its object through later collections, unless it's canceled" {
  var heap = ScriptHeap(128)
  scope = heap.open_scope()
  array = heap.allocate_now(:array(120))
  loan = heap.borrow(array, "sharpen", :direct)
  heap.close_scope(scope)
  tickets = [1, 2, 3].map(size => queue(edit heap, :array(size)))
  heap.cancel(tickets[0])
  heap.end_borrow(loan)
  expect heap.used() == 32

  heap.cancel(tickets[1])
  heap.collect()
  _ = new_array(edit heap, [9])
  kept = try heap.redeem(tickets[2])
  expect heap.read(kept) == [0, 0, 0] and heap.used() == 32
  expect heap.cancel(tickets[0]) fails :spent_ticket
  expect heap.holdups(tickets[1]) fails :spent_ticket
}

test "previews that always overlap don't starve a caller that can't wait" {
  var heap = ScriptHeap(1024)
  photo = photo_after_garbage(edit heap)
  expect heap.used() == 624
  first = heap.borrow(photo, "first", :direct, :read_only)
  expect heap.allocate_now(:array(600)) fails :must_wait
  expect heap.is_collection_waiting

  second = heap.borrow(photo, "second", :direct, :read_only)
  expect second.mode == :copied
  heap.end_borrow(first)
  expect heap.collections == 1 and heap.used() == 16
  expect heap.allocate_now(:array(600)) succeeds
  expect heap.used() == 624 and heap.readable(second) == [1, 2, 3, 4, 5, 6, 7, 8]
}

test "allocate_now asks for no collection if the object fits, or never could" {
  var heap = ScriptHeap(1024)
  photo = heap.allocate_now(:array(4))
  _ = heap.borrow(photo, "sharpen", :direct)
  expect heap.allocate_now(:array(2000)) fails :out_of_memory
  expect not heap.is_collection_waiting
  array = heap.allocate_now(:array(100))
  expect not heap.is_collection_waiting
  expect heap.borrow(array, "blur", :direct).mode == :direct
}

test "an allocation that fits at once can take a queued one's room" {
  var heap = ScriptHeap(1024)
  photo = photo_after_garbage(edit heap)
  loan = heap.borrow(photo, "export", :direct)
  ticket = queue(edit heap, :array(800))
  expect heap.allocate(:array(300)) is :ready(_)
  expect heap.used() == 936

  heap.end_borrow(loan)
  expect heap.used() == 328 and heap.holdups(ticket) == [ended("export")]
  expect heap.redeem(ticket) fails :out_of_memory
  expect heap.redeem(ticket) fails :spent_ticket
}
