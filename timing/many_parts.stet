// Fails if beginning, changing or ending parts is slow when a photo is lent in very many, or if a
// part costs much more among many than among few, however they lie.
import mooring { Handle, Loan, Mode, ScriptHeap }
import random { Rng }
import ./harness { best_time, check, time }

const photo_size = 96_000_000

type Order = from_the_top | from_the_bottom | shuffled

// The numbers below `count`, in this order. Each seed gives another shuffle.
fn Order.numbers(self, count: Size, seed: Int) -> List<Int> {
  var numbers = List.filled_by(count, number => number), rng = random.new(seed)
  match self {
    :from_the_top => {}
    :from_the_bottom => numbers.reverse()
    :shuffled => rng.shuffle(edit numbers)
  }

  numbers
}

fn is_readable(heap: ScriptHeap, photo: Handle, start: Int, length: Int) -> Bool {
  _ = heap.read_part(photo, start, length) catch :already_borrowed { return false }
  true
}

fn check_whole_photo(count: Size, order: Order, limit: Duration) {
  var heap = ScriptHeap(200_000_000), loans: List<Loan?> = List.filled(count, none)
  photo = heap.allocate_now(:array(photo_size))
  (length, label) = (photo_size / count, "{count} parts, {order.name}")
  passes = List.filled_by(3, seed => order.numbers(count, seed))
  beginning = time(() => {
    for number in passes[0] {
      loans[number] = heap.borrow_part(photo, number * length, length, "tile", :direct, :read_only)
    }
  })

  check("beginning {label}", beginning, limit)
  if not is_readable(heap, photo, 255, 2) { panic("the parts only have readers") }
  changing = time(() => {
    for number in passes[1] {
      heap.change_access(loans[number] else panic("each part was lent"), :read_write)
    }
  })

  check("changing {label}", changing, limit)
  if is_readable(heap, photo, 255, 2) { panic("each part has a writer") }
  ending = time(() => {
    for number in passes[2] {
      heap.end_borrow(loans[number] else panic("each part was lent"))
    }
  })

  check("ending {label}", ending, limit)
  _ = heap.borrow(photo, "export", :direct, :read_write)
}

type Layout = side_by_side | spread_out | equal | nested | staggered | clustered | scattered

// The start and length of one of `count` parts.
fn Layout.part(self, number: Int, count: Int, edit rng: Rng) -> (Int, Int) {
  match self {
    :side_by_side => (number, 1)
    :spread_out => (number * (photo_size / count), 64)
    :equal => (photo_size / 3, 64)
    :nested => (number, 2 * (count - number))
    :staggered => (number, 64)
    :clustered => (photo_size >> (1 + number % 24), 1 + number)
    :scattered => (rng.below(photo_size - 1000), rng.below(1000))
  }
}

// What it takes to begin, change and end `count` parts.
fn time_parts(count: Size, layout: Layout, order: Order, mode: Mode) -> Duration {
  var heap = ScriptHeap(200_000_000), rng = random.new(0)
  photo = heap.allocate_now(:array(photo_size))
  parts = order.numbers(count, 0).map(number => layout.part(number, count, edit rng))
  best_time(3, () => {
    loans = parts.map(
      ((start, length)) => heap.borrow_part(photo, start, length, "tile", mode, :read_only)
    )
    for loan in loans {
      heap.change_access(loan, :read_write) catch :already_borrowed {}
    }

    for loan in loans { heap.end_borrow(loan) }
  })
}

// A part may cost ten times as much among a hundred times as many, since they outgrow the cache.
fn check_growth(layout: Layout, order: Order, mode: Mode) {
  (few, many) = (2000, 200_000)
  limit = time_parts(few, layout, order, mode) * (many / few) * 10
  took = time_parts(many, layout, order, mode)
  check("{many} {mode.name} parts, {layout.name}, {order.name}", took, limit)
}

fn main() {
  for order in Order.all {
    for layout in Layout.all { check_growth(layout, order, :direct) }
    check_growth(:spread_out, order, :copied)
  }

  for order in Order.all {
    check_whole_photo(375_000, order, 2s)
    check_whole_photo(1_000_000, order, 5s)
  }
}
