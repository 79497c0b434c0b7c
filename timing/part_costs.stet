// Fails if a part's cost depends on its array's size, or much on the other parts that are open or
// have ended. It also fails if a loop through `writable` is much slower than one over a plain list,
// or if changing a huge loan to writing is slow.
import mooring { Access, Handle, Loan, Mode, ScriptHeap }
import ./harness { best_of, best_time, check, time }

const rows = 4000
const row_size = 24_000
const crowd = 200_000

type Desk { heap: ScriptHeap, photo: Handle }

fn Desk.new(size: Size) -> Desk {
  var heap = ScriptHeap(2 * rows * row_size)
  photo = heap.allocate_now(:array(size))
  heap.write(photo, 0, [1])  // A blank photo would cost nothing to copy.
  Desk { heap, photo }
}

fn time_thousand<E>(work: fn() fails E) -> Duration fails E {
  best_time(20, () => {
    for _ in 0..1000 { work() }
  })
}

fn Desk.time_borrows(edit self, start: Int, length: Int, mode: Mode, access: Access) -> Duration {
  time_thousand(() => {
    loan = @heap.borrow_part(@photo, start, length, "dab", mode, access)
    @heap.end_borrow(loan)
  })
}

fn Desk.time_reads(self, length: Int) -> Duration {
  time_thousand(() => {
    if @heap.read_part(@photo, 0, length).size != length { panic("it has the wrong size") }
  })
}

fn Desk.lend_to_crowd(edit self, array: Handle) -> List<Loan> {
  List.filled_by(crowd, at => @heap.borrow_part(array, at, 1, "speck", :direct))
}

fn check_sizes() {
  var tiny = Desk(100), huge = Desk(rows * row_size)
  copying = tiny.time_borrows(0, 100, :copied, :read_write)
  check("a small copy", huge.time_borrows(0, 100, :copied, :read_write), copying * 5)
  check(
    "a huge direct part",
    huge.time_borrows(0, rows * row_size, :direct, :read_write),
    copying * 5,
  )
  check("a huge read", huge.time_reads(rows * row_size), copying * 5)
}

// Each writer has one row. Each reader has all the rest of the photo too, so they all overlap.
fn check_rows(access: Access, alone: Duration) {
  for timed in [0, rows / 2, rows - 1] {
    var desk = Desk(rows * row_size)
    for row in 0..rows {
      if row == timed { continue }
      length = if access == :read_write { row_size } else { (rows - row) * row_size }
      _ = desk.heap.borrow_part(desk.photo, row * row_size, length, "row", :direct, access)
    }

    // The limit is 2 µs to begin and 2 to end, unless the machine is a slow one.
    took = desk.time_borrows(timed * row_size, row_size, :direct, access)
    check("row {timed}, {access.name}", took, max(4ms, alone * 40))
  }
}

fn check_crowds(alone: Duration) {
  var desk = Desk(rows * row_size)
  _ = desk.heap.borrow_part(desk.photo, crowd, 1, "keeper", :direct)
  loans = desk.lend_to_crowd(desk.photo)
  for loan in reverse loans { desk.heap.end_borrow(loan) }
  check("after many parts", desk.time_borrows(0, row_size, :direct, :read_write), alone * 5)

  other = desk.heap.allocate_now(:array(crowd))
  _ = desk.lend_to_crowd(other)
  check("beside another array's", desk.time_borrows(0, row_size, :direct, :read_write), alone * 5)
}

fn check_loop(mode: Mode, is_whole: Bool) {
  var desk = Desk(2 * row_size), plain = List.filled(2 * row_size, u8(0))
  loan = if is_whole {
    desk.heap.borrow(desk.photo, "brighten", mode)
  } else {
    desk.heap.borrow_part(desk.photo, 0, plain.size, "brighten", mode)
  }

  took = time_thousand(() => {
    for edit pixel in desk.heap.writable(loan) { pixel +%= 1 }
  })

  expected = time_thousand(() => {
    for edit pixel in plain { pixel +%= 1 }
  })

  if desk.heap.readable(loan)[1..] != plain[1..] { panic("both had the same edits") }
  check("a loop over a {mode.name} loan", took, expected * 10)
}

// Copying or clearing the photo would take milliseconds.
fn check_change_to_writing(mode: Mode, is_whole: Bool) {
  var desk = Desk(rows * row_size)
  best = best_of(5, () => {
    loan = if is_whole {
      desk.heap.borrow(desk.photo, "red-eye", mode, :read_only)
    } else {
      desk.heap.borrow_part(desk.photo, 0, rows * row_size, "red-eye", mode, :read_only)
    }

    took = time(() => desk.heap.change_access(loan, :read_write))
    desk.heap.end_borrow(loan)
    took
  })

  check("changing a {mode.name} loan to writing", best, 100us)
}

fn main() {
  var quiet = Desk(rows * row_size)
  alone = quiet.time_borrows(0, row_size, :direct, :read_write)
  check_sizes()
  for access in Access.all { check_rows(access, alone) }
  check_crowds(alone)
  for mode in Mode.all {
    for is_whole in [false, true] {
      check_loop(mode, is_whole)
      check_change_to_writing(mode, is_whole)
    }
  }
}
