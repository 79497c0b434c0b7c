// Fails if anything that a host keeps open slows down the allocation of short-lived arrays that it
// has nothing to do with. Direct loans are left out, since they're meant to put off sweeps.
import mooring { ScriptHeap }
import ./harness { best_of, check, time }

type Crowd = parts_of_many | whole_copies | parts_of_one | tickets | handles | ended_copies

// A previewing job keeps a copied part of a new array open while it makes the next ones.
type Job = allocating | previewing

fn crowded_heap(crowd: Crowd, count: Size) -> ScriptHeap {
  var heap = ScriptHeap(100_000_000)
  arrays = List.filled_by(count, _ => heap.allocate_now(:array(64)))
  match crowd {
    :parts_of_many => for array in arrays { _ = heap.borrow_part(array, 0, 8, "preview", :copied) }
    :whole_copies => for array in arrays { _ = heap.borrow(array, "preview", :copied) }
    :parts_of_one => {
      photo = heap.allocate_now(:array(8 * count))
      for at in 0..count { _ = heap.borrow_part(photo, 8 * at, 8, "preview", :copied) }
    }
    :tickets => leave_tickets(edit heap, count)
    :handles => {}
    :ended_copies => {
      for array in arrays { _ = heap.borrow_part(array, 0, 8, "preview", :copied) }
      for loan in heap.loans_of("preview") { heap.end_borrow(loan) }
    }
  }

  heap
}

// Each is granted an array, and none is redeemed.
fn leave_tickets(edit heap: ScriptHeap, count: Size) {
  scope = heap.open_scope()
  _ = heap.allocate_now(:array(heap.capacity() - heap.used() - 16))
  pinned = heap.allocate_now(:array(0))
  loan = heap.borrow(pinned, "export", :direct)
  heap.close_scope(scope)
  for _ in 0..count {
    :queued(_) = heap.allocate(:array(64)) else panic("the heap is full")
  }

  heap.end_borrow(loan)
}

inline fn make_garbage(edit heap: ScriptHeap, count: Size) {
  for _ in 0..count {
    scope = heap.open_scope()
    _ = heap.allocate_now(:array(200))
    heap.close_scope(scope)
  }
}

fn Job.run(self, edit heap: ScriptHeap) {
  match self {
    :allocating => make_garbage(edit heap, 10_000_000)
    :previewing => for _ in 0..50_000 {
      scope = heap.open_scope()
      array = heap.allocate_now(:array(200))
      loan = heap.borrow_part(array, 0, 8, "thumbnail", :copied)
      make_garbage(edit heap, 50)
      heap.end_borrow(loan)
      heap.close_scope(scope)
    }
  }
}

fn Job.time(self, crowd: Crowd, count: Size) -> Duration {
  best_of(3, () => {
    var heap = crowded_heap(crowd, count)
    time(() => @run(edit heap))
  })
}

fn main() {
  for job in Job.all {
    for crowd in Crowd.all {
      limit = job.time(crowd, 0) * 5
      for count in [100, 300, 1000, 3000, 3100, 10_000] {
        check("{job.name} among {count} {crowd.name}", job.time(crowd, count), limit)
      }
    }
  }
}
