// Fails if a call stays slow after a burst of borrows is over.
//
// Each time is the best of several, so that a busy machine doesn't matter. Work in proportion to
// the burst would go over each limit many times.
import mooring { ScriptHeap }

const burst_size = 200_000
const tries = 20

type TooSlow { job: Text, took: Duration, limit: Duration }

TooSlow is Shown {
  fn text(self) -> Text { "{@job} took {@took}, and the limit is {@limit}" }
}

fn time_collections(borrows: Size) -> Duration {
  var heap = ScriptHeap(1024)
  photo = heap.allocate_now(:array(8))
  _ = heap.borrow(photo, "preview", :copied, :read_only)
  loans = List.filled_by(borrows, _ => heap.borrow(photo, "tile", :direct, :read_only))
  for loan in loans { heap.end_borrow(loan) }
  var best = 1h
  for _ in 0..tries {
    start = Clock.monotonic()
    heap.collect()
    best = min(best, Clock.monotonic() - start)
  }

  best
}

fn main() {
  (took, limit) = (time_collections(burst_size), time_collections(0) * 10 + 20us)
  if took > limit { fail TooSlow { job: "collecting", took, limit } }
}
