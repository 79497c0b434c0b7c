// A host's filters, written in the usual ways. A host has to prove the heap's claims again after it
// writes through `writable`, and can't see enough of the heap to help. So `stet prove` has to pass
// on this file with no steps or invariants. slow/importer.sh also tries it in a project of its own.
import mooring { Loan, Mode, ScriptHeap }

const width = 16

fn shade_by_position(edit heap: ScriptHeap, loan: Loan) {
  edit pixels = heap.writable(loan)
  for y in 0..pixels.size / width {
    for x in 0..width { pixels[y * width + x] +%= u8.wrap(x ^ y) }
  }
}

fn filtered(size: Size, mode: Mode) -> List<u8> {
  var heap = ScriptHeap(1 << 20)
  photo = heap.allocate_now(:array(size))
  loan = heap.borrow(photo, "filters", mode)
  shade_by_position(edit heap, loan)
  heap.end_borrow(loan)
  heap.read(photo)
}

data CopyDiffers { size: Size }

// Running it checks that a copy makes no difference (rule 5), for a small array and a large one.
fn main() {
  for size in [4 * width, 4096 * width] {
    if filtered(size, :direct) != filtered(size, :copied) { fail CopyDiffers { size } }
  }
}
