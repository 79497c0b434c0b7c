// A host's filters, written in the usual ways. A host has to prove the heap's claims again after it
// writes through `writable`, and can't see enough of the heap to help. So `stet prove` has to pass
// on this file with no steps or invariants. slow/importer.sh also tries it in a project of its own.
import mooring { Handle, Loan, Mode, ScriptHeap }

const width = 16

fn shade_by_position(edit heap: ScriptHeap, loan: Loan) {
  edit pixels = heap.writable(loan)
  for y in 0..pixels.size / width {
    for x in 0..width { pixels[y * width + x] +%= u8.wrap(x ^ y) }
  }
}

fn invert(edit heap: ScriptHeap, loan: Loan) {
  for edit pixel in heap.writable(loan) { pixel = 255 - pixel }
}

fn swap_red_and_blue(edit heap: ScriptHeap, loan: Loan) {
  edit pixels = heap.writable(loan)
  for at in 0..pixels.size by 4 { pixels.swap(at, at + 2) }
}

fn mirror(edit heap: ScriptHeap, loan: Loan) {
  edit pixels = heap.writable(loan)
  for start in 0..pixels.size by width { pixels[start..][..width].reverse() }
}

fn smear(edit row: [u8]) {
  for x in 1..row.size { row[x] +%= row[x - 1] }
}

fn smear_rows(edit heap: ScriptHeap, loan: Loan) {
  edit pixels = heap.writable(loan)
  for y in 0..pixels.size / width { smear(edit pixels[y * width..(y + 1) * width]) }
}

fn flip_channels(edit heap: ScriptHeap, loan: Loan) {
  edit pixels = heap.writable(loan)
  for y in 0..pixels.size / width {
    edit row = pixels[y * width..][..width]
    for x in 0..width by 4 {
      for channel in 0..3 { row[x + channel] ^= 128 }
    }
  }
}

fn flood(edit heap: ScriptHeap, loan: Loan) {
  edit pixels = heap.writable(loan)
  var pending: List<Int> = [0]
  while pending.pop() is some(at) {
    if at >= pixels.size or pixels[at] == 7 { continue }
    if pixels[at] == 8 { return }
    pixels[at] = 7
    pending.extend([at + 1, at + width])
  }
}

data Clipped { at: Int }

fn brighten(edit heap: ScriptHeap, loan: Loan) {
  edit pixels = heap.writable(loan)
  for _ in 0..3 {
    for at in 0..pixels.size {
      if pixels[at] == 255 { fail Clipped { at } }
      pixels[at] += 1
    }
  }
}

fn blur_rows(edit heap: ScriptHeap, loan: Loan) {
  for y in 1..heap.readable(loan).size / width {
    for x in 0..width {
      above = heap.readable(loan)[(y - 1) * width + x]
      heap.writable(loan)[y * width + x] +%= above
    }
  }
}

fn smear_on_all_cores(edit heap: ScriptHeap, loan: Loan) {
  heap.writable(loan).parallel_chunks(width, (_, edit row) => smear(edit row))
}

fn shuffle_both(edit heap: ScriptHeap, loan: Loan, other: Loan) {
  for y in 0..4 {
    edit pixels = heap.writable(loan)
    for x in 0..width { pixels.swap(x, y * width + x) }
    edit others = heap.writable(other)
    for x in 0..width by 2 { others.swap(x, x + 1) }
  }
}

fn lift_shadows(edit heap: ScriptHeap, loan: Loan) {
  heap.change_access(loan, :read_only)
  if heap.readable(loan).any(pixel => pixel < 16) {
    heap.change_access(loan, :read_write)
    for edit pixel in heap.writable(loan) { pixel = max(pixel, 16) }
    heap.change_access(loan, :read_only)
  }
}

type Desk { heap: ScriptHeap, photos: List<Handle> }

fn Desk.shade_all(edit self, mode: Mode) {
  for photo in copy @photos {
    @heap.with_borrow(photo, "shade", mode, (edit heap, loan) => {
      edit pixels = heap.writable(loan)
      for y in 0..pixels.size / width {
        for x in 0..width { pixels[y * width + x] +%= u8.wrap(x * y) }
      }
    })
  }
}

fn Desk.shade_strips(edit self, top: Int, rows: Int, mode: Mode) {
  for photo in copy @photos {
    @heap.with_borrow_part(photo, top * width, rows * width, "shade", mode, (edit heap, loan) => {
      edit pixels = heap.writable(loan)
      for y in 0..rows {
        for x in 0..width { pixels[y * width + x] +%= u8.wrap(x * y) }
      }
    })
  }
}

fn dab_rows(edit heap: ScriptHeap, photo: Handle, top: Int, mode: Mode) {
  for y in top..top + 4 {
    loan = heap.borrow_part(photo, y * width, width, "dab", mode)
    for edit pixel in heap.writable(loan) { pixel +%= 3 }
    heap.end_borrow(loan)
  }
}

fn run_filters(edit heap: ScriptHeap, loan: Loan, other: Loan) {
  shade_by_position(edit heap, loan)
  invert(edit heap, loan)
  swap_red_and_blue(edit heap, loan)
  mirror(edit heap, loan)
  smear_rows(edit heap, loan)
  flip_channels(edit heap, loan)
  flood(edit heap, other)
  brighten(edit heap, loan) catch Clipped { .. } {}
  blur_rows(edit heap, loan)
  smear_on_all_cores(edit heap, loan)
  shuffle_both(edit heap, loan, other)
  lift_shadows(edit heap, other)
}

fn filtered(size: Size, mode: Mode) -> List<List<u8>> {
  var desk = Desk { heap: ScriptHeap(1 << 20), photos: [] }
  for _ in 0..2 { desk.photos.push(desk.heap.allocate_now(:array(size))) }
  desk.shade_all(mode)
  dab_rows(edit desk.heap, desk.photos[0], 0, mode)
  loans = desk.photos.map(photo => desk.heap.borrow(photo, "filters", mode))
  run_filters(edit desk.heap, loans[0], loans[1])
  for loan in loans { desk.heap.end_borrow(loan) }
  desk.photos.map(photo => copy desk.heap.read(photo))
}

// The same, in a strip of each photo that has one more row above it and one below.
fn filtered_in_strips(size: Size, mode: Mode) -> List<List<u8>> {
  var desk = Desk { heap: ScriptHeap(1 << 20), photos: [] }
  for _ in 0..2 {
    desk.photos.push(desk.heap.allocate_now(:array(size + 2 * width)))
  }

  desk.shade_strips(1, size / width, mode)
  dab_rows(edit desk.heap, desk.photos[0], 1, mode)
  loans = desk.photos.map(photo => desk.heap.borrow_part(photo, width, size, "filters", mode))
  run_filters(edit desk.heap, loans[0], loans[1])
  for loan in loans { desk.heap.end_borrow(loan) }
  desk.photos.map(photo => copy desk.heap.read(photo))
}

data CopyDiffers { size: Size }
data StripDiffers { size: Size, mode: Mode }

// Running it checks rule 5 in NOTES.md, for a small array and a large one. A copy has to make no
// difference, and a strip has to come out as a whole array does, with the rows around it untouched.
fn main() {
  for size in [4 * width, 4096 * width] {
    if filtered(size, :direct) != filtered(size, :copied) { fail CopyDiffers { size } }
    margin = List.filled(width, u8(0))
    framed = filtered(size, :direct).map(photo => margin + photo + margin)
    for mode in Mode.all {
      if filtered_in_strips(size, mode) != framed { fail StripDiffers { size, mode } }
    }
  }
}
