// Fails if beginning, changing or ending parts is slow when a photo is lent in very many.
import mooring { Handle, Loan, Refusal, ScriptHeap }
import random

const photo_size = 96_000_000

type Order = from_the_top | from_the_bottom | shuffled

// The numbers below `count`, in this order. Each seed gives another shuffle.
fn Order.numbers(self, count: Size, seed: Int) -> List<Int> {
  var numbers = List.filled_by(count, number => number), rng = random.new(seed)
  match self {
    :from_the_top => {}
    :from_the_bottom => numbers.reverse()
    :shuffled => rng.shuffle(edit numbers)
  }

  numbers
}

data TooSlow { job: Text, took: Duration, limit: Duration }

fn check<E>(job: Str, limit: Duration, work: fn() fails E) {
  start = Clock.monotonic()
  work()
  took = Clock.monotonic() - start
  Console.print("{job}: {took}")
  if took > limit { fail TooSlow { job, took, limit } }
}

fn is_readable(heap: ScriptHeap, photo: Handle, start: Int, length: Int) -> Bool {
  _ = heap.read_part(photo, start, length) catch :already_borrowed { return false }
  true
}

fn check_whole_photo(count: Size, order: Order, limit: Duration) {
  var heap = ScriptHeap(200_000_000), loans: List<Loan?> = List.filled(count, none)
  photo = heap.allocate_now(:array(photo_size))
  (length, label) = (photo_size / count, "{count} parts, {order.name}")
  passes = List.filled_by(3, seed => order.numbers(count, seed))
  check("beginning {label}", limit, () => {
    for number in passes[0] {
      loans[number] = heap.borrow_part(photo, number * length, length, "tile", :direct, :read_only)
    }
  })

  if not is_readable(heap, photo, 255, 2) { panic("the parts only have readers") }
  check("changing {label}", limit, () => {
    for number in passes[1] {
      heap.change_access(loans[number] else panic("each part was lent"), :read_write)
    }
  })

  if is_readable(heap, photo, 255, 2) { panic("each part has a writer") }
  check("ending {label}", limit, () => {
    for number in passes[2] {
      heap.end_borrow(loans[number] else panic("each part was lent"))
    }
  })

  _ = heap.borrow(photo, "export", :direct, :read_write)
}

fn main() {
  for order in Order.all {
    check_whole_photo(375_000, order, 2s)
    check_whole_photo(1_000_000, order, 5s)
  }
}
