import mooring { Handle, Loan, ScriptHeap }

pub fn new_array(edit heap: ScriptHeap, contents: [u8]) -> Handle {
  array = heap.allocate_now(:array(contents.size))
  heap.write(array, 0, contents)
  array
}

// Leaves garbage of this footprint, so that a collection moves whatever is allocated next.
pub fn litter(edit heap: ScriptHeap, footprint: Size) {
  scope = heap.open_scope()
  _ = heap.allocate_now(:array(footprint - 8))
  heap.close_scope(scope)
}

pub fn paint(edit heap: ScriptHeap, loan: Loan, value: u8) { heap.writable(loan).fill(value) }
