// Times scopes, borrows, the queue and collection, at the sizes that a photo desk would see.
import mooring { Handle, Mode, ScriptHeap, Ticket }

// 50 megapixels, of four bytes each.
const photo_size = 200_000_000

// The photo that's lent in parts has 24 megapixels.
const rows = 4000
const row_size = 24_000

fn time<E>(label: Str, count: Int, work: fn() fails E) fails E {
  start = Clock.monotonic()
  work()
  seconds = (Clock.monotonic() - start).float_seconds() / F64(count)
  shown = if seconds < 1e-4 {
    "{(seconds * 1e9).to_fixed(1)} ns"
  } else {
    "{(seconds * 1e3).to_fixed(1)} ms"
  }

  Console.print("{shown.pad_start(10)}  {label}")
}

fn time_scopes() {
  rounds = 50_000_000
  var heap = ScriptHeap(64)
  record = heap.allocate_now(:record(1))
  heap.set_field(record, 0, record)
  for handles in [0, 4] {
    time("open a scope, make {handles} handles and close it", rounds, () => {
      for _ in 0..rounds {
        scope = heap.open_scope()
        for _ in 0..handles { _ = heap.field(record, 0) }
        heap.close_scope(scope)
      }
    })
  }

  crowded = heap.open_scope()
  for _ in 0..10_000_000 { _ = heap.field(record, 0) }
  time(
    "close a scope of 10 million handles (the clock counts microseconds)",
    1,
    () => heap.close_scope(crowded),
  )
}

fn time_borrows(size: Size, mode: Mode, rounds: Int) {
  var heap = ScriptHeap(size + 8)
  array = heap.allocate_now(:array(size))

  // An array of zeros would be quicker to copy than real pixels are.
  heap.with_borrow(array, "decode", :direct, (edit inside, loan) => inside.writable(loan).fill(128))
  time("begin and end a {mode.name} borrow of {size.with_commas()} bytes", rounds, () => {
    for _ in 0..rounds {
      loan = heap.borrow(array, "sharpen", mode)
      heap.writable(loan)[0] ^= 1
      heap.end_borrow(loan)
    }
  })
}

fn decoded_photo(edit heap: ScriptHeap) -> Handle {
  photo = heap.allocate_now(:array(rows * row_size))
  heap.with_borrow(photo, "decode", :direct, (edit inside, loan) => inside.writable(loan).fill(128))
  photo
}

fn hold_up_collection(edit heap: ScriptHeap) {
  exported = heap.allocate_now(:array(8))
  _ = heap.borrow(exported, "export", :direct)
  heap.collect()
}

fn time_dabs(is_waiting: Bool) {
  var heap = ScriptHeap(2 * rows * row_size)
  photo = decoded_photo(edit heap)
  if is_waiting { hold_up_collection(edit heap) }
  time("200 dabs of 64 rows{if is_waiting { ", while a collection waits" } else { "" }}", 1, () => {
    for dab in 0..200 {
      top = dab * 7919 % (rows - 64)
      loan = heap.borrow_part(photo, top * row_size, 64 * row_size, "brush", :direct)
      for edit pixel in heap.writable(loan) { pixel +%= 1 }
      heap.end_borrow(loan)
    }
  })
}

fn time_whole_reads_in_wait() {
  rounds = 50
  var heap = ScriptHeap(2 * rows * row_size)
  photo = decoded_photo(edit heap)
  hold_up_collection(edit heap)
  time("borrow a whole 96 MB photo for reading, while a collection waits", rounds, () => {
    for _ in 0..rounds {
      heap.end_borrow(heap.borrow(photo, "preview", :direct, :read_only))
    }
  })
}

// The top row is the slowest, since its neighbors' edges are shifted to make way for its own.
fn time_top_row(mode: Mode, open_rows: Int) {
  rounds = 100_000
  var heap = ScriptHeap(2 * rows * row_size)
  photo = decoded_photo(edit heap)
  for row in 1..open_rows {
    _ = heap.borrow_part(photo, row * row_size, row_size, "row", mode)
  }

  time("begin and end a {mode.name} borrow of a row, with {open_rows} open", rounds, () => {
    for _ in 0..rounds {
      heap.end_borrow(heap.borrow_part(photo, 0, row_size, "row", mode))
    }
  })
}

fn time_changes(mode: Mode, rounds: Int) {
  var heap = ScriptHeap(photo_size + 8)
  photo = heap.allocate_now(:array(photo_size))
  loan = heap.borrow(photo, "levels", mode)
  heap.writable(loan).fill(128)
  time("change a {mode.name} loan of a photo to reading and back", rounds, () => {
    for _ in 0..rounds {
      heap.change_access(loan, :read_only)
      heap.change_access(loan, :read_write)
    }
  })
}

fn time_listing() {
  count = 1_000_000
  var heap = ScriptHeap(2 * rows * row_size)
  photo = heap.allocate_now(:array(rows * row_size))
  for number in 0..count {
    _ = heap.borrow_part(photo, 96 * number, 96, "tile", :direct)
  }

  time("list a borrower's million loans", 1, () => {
    if heap.loans_of("tile").size != count { panic("they're all open") }
  })
}

fn time_collecting_among_parts() {
  rounds = 100
  var heap = ScriptHeap(100_000_000)
  for _ in 0..10_000 {
    array = heap.allocate_now(:array(64))
    _ = heap.borrow_part(array, 0, 8, "preview", :copied)
  }

  time("collect among copied parts of 10,000 arrays", rounds, () => {
    for _ in 0..rounds { heap.collect() }
  })
}

fn discard(edit heap: ScriptHeap, size: Size) {
  _ = heap.in_scope((edit inside, _) => inside.allocate_now(:array(size)))
}

fn time_photos() {
  var heap = ScriptHeap(10 * (photo_size + 8))
  for _ in 0..5 {
    discard(edit heap, photo_size)
    _ = heap.allocate_now(:array(photo_size))
  }

  time("collect 10 photos, of which 5 survive and move", 1, () => { heap.collect() })
  time("collect again, when none has to move", 1, () => { heap.collect() })
}

fn prepend(edit heap: ScriptHeap, list: Handle) {
  heap.in_scope((edit inside, _) => {
    link = inside.allocate_now(:record(1))
    rest = inside.field(list, 0)
    inside.set_field(link, 0, rest)
    inside.set_field(list, 0, link)
  })
}

fn time_small_objects() {
  links = 5_000_000
  var heap = ScriptHeap(16 + 32 * links)
  list = heap.allocate_now(:record(1))
  time("allocate a small object, in its own scope", 2 * links, () => {
    for _ in 0..links {
      discard(edit heap, 8)
      prepend(edit heap, list)
    }
  })

  time("collect 10 million small objects, of which half survive", 1, () => { heap.collect() })
}

fn time_odd_sizes() {
  count = 20_000
  var heap = ScriptHeap(1 << 28)
  time("allocate and fill an array of 1 KB to 1 MB, no two alike", count, () => {
    for number in 0..count {
      scope = heap.open_scope()
      array = heap.allocate_now(:array(1024 + number * 7919 % 1_000_000))
      heap.with_borrow(array, "fill", :direct, (edit inside, loan) => inside.writable(loan).fill(1))
      heap.close_scope(scope)
    }
  })
}

fn time_addresses() {
  count = 1_000_000
  var heap = ScriptHeap(1 << 28), total = 0
  kept = List.filled_by(count, _ => {
    discard(edit heap, 100)
    heap.allocate_now(:record(1))
  })

  time("find the address of one of a million scattered objects", count, () => {
    for number in 0..count { total += heap.address(kept[number * 7919 % count]) }
  })

  if total == 0 { panic("no object is at 0") }
}

fn time_tiny_heaps() {
  count = 1_000_000
  time("make a heap of 256 bytes, borrow an array in it and collect it", count, () => {
    for _ in 0..count {
      var heap = ScriptHeap(256)
      array = heap.allocate_now(:array(16))
      heap.end_borrow(heap.borrow(array, "sharpen", :copied))
      heap.collect()
    }
  })
}

fn time_queue() {
  count = 1_000_000
  var heap = ScriptHeap(16 + 16 * count), tickets = List<Ticket>()
  array = heap.allocate_now(:array(8))
  discard(edit heap, 16 * count - 8)
  time("queue and redeem one of a million allocations, behind as many borrows", count, () => {
    loans = List.filled_by(count, _ => heap.borrow(array, "preview", :direct, :read_only))
    for _ in 0..count {
      :queued(ticket) = heap.allocate(:array(8)) else panic("the heap is full")
      tickets.push(ticket)
    }

    for loan in loans { heap.end_borrow(loan) }
    for ticket in tickets { _ = heap.redeem(ticket) else panic("the collection has run") }
  })
}

fn main() {
  time_scopes()
  time_borrows(photo_size, :direct, 10_000_000)
  time_borrows(4096, :copied, 1_000_000)
  time_borrows(photo_size, :copied, 10)
  for is_waiting in [false, true] { time_dabs(is_waiting) }
  time_whole_reads_in_wait()
  time_top_row(:direct, 1)
  for mode in Mode.all { time_top_row(mode, rows) }
  time_changes(:direct, 10_000_000)
  time_changes(:copied, 10)
  time_listing()
  time_collecting_among_parts()
  time_photos()
  time_small_objects()
  time_odd_sizes()
  time_addresses()
  time_tiny_heaps()
  time_queue()
}
