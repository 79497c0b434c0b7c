// Filters that run as tasks share the heap through a port, and hold their loans across waits.

import mooring { Handle, Loan, Refusal, ScriptHeap, Ticket }
import tasks
import ./helpers { litter, new_array }

shared port Desk = Workbench {
  begin,
  brighten,
  finish,
  needs_scratch,
  try_scratch,
  has_scratch_now,
  pixels,
}

type Workbench { heap: ScriptHeap, photos: List<Handle> }

fn Workbench.new() -> Workbench {
  var heap = ScriptHeap(128), photos = List<Handle>()
  litter(edit heap, 80)
  for photo in 0..3 { photos.push(new_array(edit heap, [u8(100 * photo)])) }
  Workbench { heap, photos }
}

fn Workbench.begin(edit self, photo: Int) -> (Loan, Int) fails Refusal {
  (@heap.borrow(@photos[photo], "filter {photo}", :direct), @heap.address(@photos[photo]))
}

fn Workbench.brighten(edit self, loan: Loan) fails Refusal { @heap.writable(loan)[0] += 1 }

// Returns where the photo was as its borrow ended.
fn Workbench.finish(edit self, photo: Int, loan: Loan) -> Int fails Refusal {
  address = @heap.address(@photos[photo])
  @heap.end_borrow(loan)
  address
}

// Allocates garbage, and returns a ticket if that had to wait.
fn Workbench.needs_scratch(edit self) -> Ticket? fails Refusal {
  allocation = @heap.in_scope((edit heap, _) => heap.allocate(:array(64)))
  if allocation is :queued(ticket) { ticket } else { none }
}

fn Workbench.try_scratch(edit self, ticket: Ticket) -> Bool fails Refusal {
  @heap.in_scope((edit heap, _) => heap.redeem(ticket) is not none)
}

// Allocates garbage, and returns false if that would have to wait.
fn Workbench.has_scratch_now(edit self) -> Bool fails Refusal {
  _ = @heap.in_scope((edit heap, _) => heap.allocate_now(:array(64))) catch :must_wait {
    return false
  }

  true
}

fn Workbench.pixels(self) -> List<u8> fails Refusal { @photos.map(photo => @heap.read(photo)[0]) }

// Each borrow begins as the last one ends, so there's never a moment without one.
fn run_filter(photo: Int) {
  for _ in 0..8 {
    (loan, address) = Desk.begin(photo)
    _ = tasks.sleep(10m + 1m * photo)
    Desk.brighten(loan)
    final_address = Desk.finish(photo, loan)
    if loan.mode == :direct { expect final_address == address }
  }
}

fn run_script() {
  for _ in 0..4 {
    _ = tasks.sleep(3m)
    ticket = Desk.needs_scratch() else continue
    _ = tasks.sleep(13m)  // The longest borrow takes 12.
    expect Desk.try_scratch(ticket)
  }
}

fn run_script_without_tickets() {
  for _ in 0..4 {
    _ = tasks.sleep(3m)
    if Desk.has_scratch_now() { continue }
    _ = tasks.sleep(13m)
    expect Desk.has_scratch_now()
  }
}

test "filters that always overlap lose no work, and don't starve the script"
    with Desk = Workbench() {
  simulate(only: [], () => {
    _ = tasks.map_index(4, task => if task == 3 { run_script() } else { run_filter(task) })
  })

  expect Desk.pixels() == [8, 108, 208]
}

test "filters that always overlap don't starve a script that can't wait" with Desk = Workbench() {
  simulate(only: [], () => {
    _ = tasks.map_index(4, task => if task == 3 {
      run_script_without_tickets()
    } else {
      run_filter(task)
    })
  })

  expect Desk.pixels() == [8, 108, 208]
}
