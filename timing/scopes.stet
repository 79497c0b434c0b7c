// Fails if opening or closing a scope takes longer in a crowded heap (rule 7 in NOTES.md). Work in
// proportion to the crowd would go over each limit many times.
import mooring { Handle, ScriptHeap }
import ./harness { best_of, best_time, check, time }

const crowd = 200_000
const tries = 20

// Uses scopes in every way that there is, and leaves the heap as it was.
fn time_scopes(edit heap: ScriptHeap, handle: Handle) -> Duration {
  best_time(tries, () => {
    for _ in 0..200 {
      outer = heap.open_scope()
      middle = heap.open_scope()
      inner = heap.open_scope()
      passed = heap.close_scope_passing(inner, handle)
      _ = heap.close_scope_passing_all(middle, [passed, handle])
      heap.in_scope((edit _, _) => {})
      heap.close_scope(outer)
    }
  })
}

fn check_crowded_heap() {
  var heap = ScriptHeap(16 * crowd + 16)
  array = heap.allocate_now(:array(8))
  alone = time_scopes(edit heap, array)
  for _ in 0..crowd {
    _ = heap.open_scope()
    _ = heap.allocate_now(:record(1))
    _ = heap.borrow(array, "preview", :direct, :read_only)
  }

  for _ in 0..crowd { _ = heap.allocate(:record(1)) }
  check(
    "using scopes among many scopes, handles, loans and tickets",
    time_scopes(edit heap, array),
    alone * 10 + 20us,
  )
}

type Closing = plainly | passing_one | passing_all

fn check_crowded_scope(closing: Closing) {
  var heap = ScriptHeap(16)
  record = heap.allocate_now(:record(1))
  heap.set_field(record, 0, record)
  took = best_of(tries, () => {
    scope = heap.open_scope()
    for _ in 0..5 * crowd {
      _ = heap.field(record, 0)
      _ = heap.open_scope()
    }

    time(() => match closing {
      :plainly => heap.close_scope(scope)
      :passing_one => _ = heap.close_scope_passing(scope, record)
      :passing_all => _ = heap.close_scope_passing_all(scope, [record])
    })
  })

  check("closing a scope of a million handles, {closing.name}", took, 50us)
}

// The stack has to grow now and then, which should cost about what it does for a list of pairs.
fn check_deep_nesting() {
  depth = 50_000
  nesting = best_of(tries, () => {
    var heap = ScriptHeap(0)
    time(() => {
      for _ in 0..depth { _ = heap.open_scope() }
    })
  })

  pushing = best_of(tries, () => {
    var pairs = List<(Int, Int)>()
    time(() => {
      for number in 0..depth { pairs.push((number, number)) }
    })
  })

  check("opening {depth} nested scopes", nesting, pushing * 20 + 5ms)
}

fn main() {
  check_crowded_heap()
  for closing in Closing.all { check_crowded_scope(closing) }
  check_deep_nesting()
}
