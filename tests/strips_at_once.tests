// Filters that run as tasks work on overlapping strips of one photo, while the script shows the
// rows that are free and asks for collections.

import mooring { Access, Handle, Loan, Mode, Refusal, ScriptHeap }
import tasks
import ./helpers { litter }

const rows = 4
const passes = 5

shared port Desk = Workbench {
  begin,
  try_change,
  first_pixel,
  brighten,
  finish,
  shown_row,
  collect,
}

type Workbench { heap: ScriptHeap, photo: Handle, width: Size }

fn Workbench.new(width: Size) -> Workbench {
  var heap = ScriptHeap(1 << 20)
  litter(edit heap, 80)
  photo = heap.allocate_now(:array(rows * width))
  Workbench { heap, photo, width }
}

// Lends two rows, and says where the photo is. Returns none if another filter has either row.
fn Workbench.begin(edit self, top: Int, mode: Mode, access: Access) -> (Loan, Int)? fails Refusal {
  loan = @heap.borrow_part(
    @photo,
    top * @width,
    2 * @width,
    "filter",
    mode,
    access,
  ) catch :already_borrowed {
    return none
  }

  (loan, @heap.address(@photo))
}

// Returns false if another filter is in the way.
fn Workbench.try_change(edit self, loan: Loan, access: Access) -> Bool fails Refusal {
  @heap.change_access(loan, access) catch :already_borrowed { return false }
  true
}

fn Workbench.first_pixel(self, loan: Loan) -> u8 fails Refusal { @heap.readable(loan)[0] }

fn Workbench.brighten(edit self, loan: Loan, column: Int) fails Refusal {
  for row in 0..2 { @heap.writable(loan)[row * @width + column] += 1 }
}

// Returns where the photo was as the borrow ended.
fn Workbench.finish(edit self, loan: Loan) -> Int fails Refusal {
  address = @heap.address(@photo)
  @heap.end_borrow(loan)
  address
}

fn Workbench.shown_row(self, row: Int) -> (u8, u8)? fails Refusal {
  pixels = @heap.read_part(@photo, row * @width, @width) catch :already_borrowed { return none }
  (pixels[0], pixels[1])
}

fn Workbench.collect(edit self) { @heap.collect() }

fn mode_for(turn: Int) -> Mode {
  if turn % 3 == 0 { :copied } else { :direct }
}

fn run_filter(top: Int) {
  var done = 0
  while done < passes {
    _ = tasks.sleep(3m)
    (loan, address) = Desk.begin(top, mode_for(top + done), :read_write) else continue
    for column in 0..2 {
      Desk.brighten(loan, column)
      _ = tasks.sleep(2m + 1m * top)
    }

    final_address = Desk.finish(loan)
    if loan.mode == :direct { expect final_address == address }
    done += 1
  }
}

// Reads before and after it writes. If it can't write, it lets go, so that a neighbor can.
fn run_changing_filter(top: Int) {
  var done = 0
  while done < passes {
    _ = tasks.sleep(3m + 2m * top)
    (loan, address) = Desk.begin(top, mode_for(top + done), :read_only) else continue
    seen = Desk.first_pixel(loan)
    _ = tasks.sleep(2m)
    if Desk.try_change(loan, :read_write) {
      for column in 0..2 {
        Desk.brighten(loan, column)
        _ = tasks.sleep(2m + 1m * top)
      }

      expect Desk.try_change(loan, :read_only)
      _ = tasks.sleep(4m)
      expect Desk.first_pixel(loan) == seen + 1 and Desk.shown_row(top) == (seen + 1, seen + 1)
      done += 1
    }

    final_address = Desk.finish(loan)
    if loan.mode == :direct { expect final_address == address }
  }
}

fn run_script() {
  for turn in 0..40 {
    _ = tasks.sleep(4m)
    if Desk.shown_row(turn % rows) is some((left, right)) { expect left == right }
    if turn % 3 == 0 { Desk.collect() }
  }
}

// The two middle rows are each in two strips.
fn expect_all_passes() {
  for row, strips in [1, 2, 2, 1] {
    expect Desk.shown_row(row) == (u8(strips * passes), u8(strips * passes))
  }
}

test "filters that share a photo lose no work, and no half-done row is shown"
    with Desk = Workbench(each(2, 20_000)) {
  simulate(only: [], () => {
    _ = tasks.map_index(4, task => if task == 3 { run_script() } else { run_filter(task) })
  })

  expect_all_passes()
}

test "the same holds for filters that change between reading and writing"
    with Desk = Workbench(each(2, 20_000)) {
  simulate(only: [], () => {
    _ = tasks.map_index(4, task => if task == 3 { run_script() } else { run_changing_filter(task) })
  })

  expect_all_passes()
}
