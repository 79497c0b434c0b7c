import mooring { Handle, Loan, ScriptHeap, Shape, Ticket }

// What a test's filter or other work fails with.
pub data FilterBroke {}

pub fn new_array(edit heap: ScriptHeap, contents: [u8]) -> Handle {
  array = heap.allocate_now(:array(contents.size))
  heap.write(array, 0, contents)
  array
}

pub fn new_photo(edit heap: ScriptHeap) -> Handle { new_array(edit heap, [1, 2, 3, 4, 5, 6, 7, 8]) }

// Leaves garbage of this footprint, so that a collection moves whatever is allocated next.
pub fn litter(edit heap: ScriptHeap, footprint: Size) {
  scope = heap.open_scope()
  _ = heap.allocate_now(:array(footprint - 8))
  heap.close_scope(scope)
}

// In a new heap of 1,024 bytes, this is at 616, and another array of 600 needs a collection.
pub fn photo_after_garbage(edit heap: ScriptHeap) -> Handle {
  litter(edit heap, 608)
  new_photo(edit heap)
}

pub fn paint(edit heap: ScriptHeap, loan: Loan, value: u8) { heap.writable(loan).fill(value) }

// Allocates an object that has to wait for a collection.
pub fn queue(edit heap: ScriptHeap, shape: Shape) -> Ticket {
  :queued(ticket) = heap.allocate(shape) else panic("it should have been queued")
  ticket
}
