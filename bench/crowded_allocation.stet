// Fails if open copies slow down the allocation of short-lived arrays that they have nothing to do
// with.
import mooring { ScriptHeap }

const rounds = 10_000_000

fn crowded_heap(count: Size) -> ScriptHeap {
  var heap = ScriptHeap(100_000_000)
  for _ in 0..count {
    array = heap.allocate_now(:array(64))
    _ = heap.borrow_part(array, 0, 8, "preview", :copied)
  }

  heap
}

// It's the best of several tries, so that a busy machine doesn't matter.
fn time_job(take heap: ScriptHeap) -> Duration {
  var best = 1h
  for _ in 0..3 {
    start = Clock.monotonic()
    for _ in 0..rounds {
      scope = heap.open_scope()
      _ = heap.allocate_now(:array(200))
      heap.close_scope(scope)
    }

    best = min(best, Clock.monotonic() - start)
  }

  best
}

data TooSlow { job: Text, took: Duration, limit: Duration }

fn main() {
  limit = time_job(crowded_heap(0)) * 5
  for count in [100, 300, 1000, 3000, 3100, 10_000] {
    took = time_job(crowded_heap(count))
    if took > limit {
      fail TooSlow { job: "among {count} copied parts", took, limit }
    }
  }
}
