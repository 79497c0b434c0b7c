// Filters run as isolated tasks and panic while they hold loans, which the host then ends.

import mooring { Handle, Loan, Mode, Refusal, ScriptHeap, Ticket }
import sim
import tasks
import ./helpers { paint, photo_after_garbage, queue }

shared port Desk = Workbench { begin, fill, finish, end_loans_of, queue_scratch }

type Workbench { heap: ScriptHeap, photo: Handle }

fn Workbench.new() -> Workbench {
  var heap = ScriptHeap(1024)
  photo = photo_after_garbage(edit heap)
  Workbench { heap, photo }
}

fn Workbench.begin(edit self, start: Int, length: Int, name: Str, mode: Mode) -> Loan
    fails Refusal {
  @heap.borrow_part(@photo, start, length, name, mode)
}

fn Workbench.fill(edit self, loan: Loan, value: u8) fails Refusal { paint(edit @heap, loan, value) }

fn Workbench.finish(edit self, loan: Loan) fails Refusal { @heap.end_borrow(loan) }

fn Workbench.end_loans_of(edit self, name: Str) fails Refusal {
  for loan in @heap.loans_of(name) { @heap.end_borrow(loan) }
}

fn Workbench.queue_scratch(edit self) -> Ticket fails Refusal { queue(edit @heap, :array(600)) }

test "ending a crashed filter's loan keeps its work, and lets the collection run"
    with Desk = Workbench() {
  sim.allow_panics(1)
  expect tasks.isolated(() => {
    Desk.fill(Desk.begin(0, 4, "plugin", :direct), 9)
    panic("the plugin has a bug")
  }) fails tasks.StopReport { .. }

  ticket = Desk.queue_scratch()
  expect Desk.heap.holdups(ticket).map(holdup => holdup.borrower) == ["plugin"]
  found = Desk.heap.loans_of("plugin")
  expect found.size == 1
  Desk.finish(found[0])

  expect Desk.heap.collections == 1 and Desk.heap.address(Desk.photo) == 8
  expect Desk.heap.read(Desk.photo) == [9, 9, 9, 9, 5, 6, 7, 8]
  scratch = try Desk.heap.redeem(ticket)
  expect Desk.heap.read(scratch) == List.filled(600, u8(0))
  _ = Desk.begin(0, 4, "retry", :direct)
}

// It has two bytes, each under a loan of its own. The odd filters crash after filling the copy.
fn run_filter(number: Int) {
  name = "filter {number}"
  tasks.isolated(() => {
    first = Desk.begin(2 * number, 1, name, :direct)
    second = Desk.begin(2 * number + 1, 1, name, :copied)
    _ = tasks.sleep(10m)
    Desk.fill(second, u8(10 + number))
    if number % 2 == 1 { panic("the filter has a bug") }
    _ = tasks.sleep(1m * number)
    Desk.fill(first, u8(10 + number))
    for loan in [first, second] { Desk.finish(loan) }
  }) catch tasks.StopReport(_) {
    Desk.end_loans_of(name)
  }
}

test "cleaning up after some filters leaves those that are still running alone"
    with Desk = Workbench() {
  sim.allow_panics(2)
  simulate(only: [], () => {
    _ = tasks.map_index(5, task => if task == 4 {
      _ = tasks.sleep(5m)
      _ = Desk.queue_scratch()
    } else {
      run_filter(task)
    })
  })

  expect Desk.heap.collections == 1 and not Desk.heap.is_collection_waiting
  expect Desk.heap.read(Desk.photo) == [10, 10, 3, 11, 12, 12, 7, 13]
}
