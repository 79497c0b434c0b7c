// Fails if a call stays slow after a burst of work is over, or if `holdups` pays for borrows that
// it doesn't name. Work in proportion to the burst would go over each limit many times.
import mooring { Handle, Mode, ScriptHeap, Ticket }
import ./harness { best_time, check }

const burst_size = 200_000
const capacity = 1 << 20
const tries = 20

type Burst = direct_borrows | copied_borrows | handles | tickets
type Job = collecting | allocating_tiles | asking_for_holdups | listing_loans

type Desk { heap: ScriptHeap, photo: Handle }

fn Desk.new() -> Desk {
  var heap = ScriptHeap(capacity)
  photo = heap.allocate_now(:array(8))
  Desk { heap, photo }
}

// Starts a copied borrow that's never ended.
fn Desk.preview(edit self) { _ = @heap.borrow(@photo, "preview", :copied, :read_only) }

// There has to be a direct borrow.
fn Desk.queue(edit self) -> Ticket {
  :queued(ticket) = @heap.allocate(:array(capacity - 8)) else panic("the photo is in its way")
  ticket
}

fn Desk.borrow_many(edit self, mode: Mode) {
  loans = List.filled_by(burst_size, _ => @heap.borrow(@photo, "tile", mode, :read_only))
  @preview()
  for loan in loans { @heap.end_borrow(loan) }
}

// Nothing is left of a burst but a borrow from before it, and perhaps one from its height.
fn Desk.go_through(edit self, burst: Burst) {
  @preview()
  match burst {
    :direct_borrows => @borrow_many(:direct)
    :copied_borrows => @borrow_many(:copied)
    :handles => @heap.in_scope((edit heap, _) => {
      record = heap.allocate_now(:record(1))
      heap.set_field(record, 0, record)
      for _ in 0..burst_size { _ = heap.field(record, 0) }
    })
    :tickets => {
      loan = @heap.borrow(@photo, "export", :direct, :read_only)
      tickets = List.filled_by(burst_size, _ => @queue())
      @heap.end_borrow(loan)
      for ticket in tickets { @heap.cancel(ticket) }
    }
  }
}

fn Desk.time(edit self, job: Job) -> Duration {
  match job {
    :collecting => best_time(tries, () => { @heap.collect() })
    :allocating_tiles => best_time(tries, () => {
      for _ in 0..20 {
        _ = @heap.in_scope((edit heap, _) => heap.allocate_now(:array(100_000)))
      }
    })
    :asking_for_holdups => {
      _ = @heap.borrow(@photo, "export", :direct, :read_only)
      ticket = @queue()
      best_time(tries, () => {
        for _ in 0..10 {
          if @heap.holdups(ticket).size != 1 { panic("only the export is direct") }
        }
      })
    }
    :listing_loans => best_time(tries, () => {
      for _ in 0..10 {
        if not @heap.loans_of("tile").is_empty() { panic("the tiles' loans have ended") }
      }
    })
  }
}

fn compare_with_quiet(label: Str, edit desk: Desk, job: Job) {
  var quiet = Desk()
  check("{job.name} {label}", desk.time(job), quiet.time(job) * 10 + 20us)
}

fn main() {
  for burst in Burst.all {
    for job in Job.all {
      var desk = Desk()
      desk.go_through(burst)
      compare_with_quiet("after a burst of {burst.name}", edit desk, job)
    }
  }

  var busy = Desk()
  for _ in 0..burst_size { busy.preview() }
  compare_with_quiet("among many open copies", edit busy, :asking_for_holdups)
}
