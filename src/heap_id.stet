// Tells heaps apart. Each handle, scope, loan and ticket carries the id of the heap that made it.

pub type HeapId { bits: u64 }

// `Random.below` draws ahead of time, so a forked process would repeat its parent's ids.
pub fn draw() -> HeapId {
  HeapId { bits: Random.bytes(8).le64(0) else panic("eight bytes were drawn") }
}
