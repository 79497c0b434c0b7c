// A photo desk. An export has borrowed the photo directly when the script runs out of room.
import mooring { Handle, ScriptHeap, Ticket }

const width = 24

// A native filter only ever sees bytes.
fn blur(input: [u8], edit output: [u8]) {
  for x, edit pixel in output {
    nearby = input[max(x - 2, 0)..min(x + 3, input.size)]
    pixel = u8(nearby.sum() / nearby.size)
  }
}

// Returns a blurred photo. Its draft is released with the scope, and only the result gets out.
fn blur_twice(edit heap: ScriptHeap, photo: Handle) -> Handle {
  heap.in_scope((edit inside, scope) => {
    draft = blur_once(edit inside, photo)
    finished = blur_once(edit inside, draft)
    inside.close_scope_passing(scope, finished)
  })
}

fn blur_once(edit heap: ScriptHeap, photo: Handle) -> Handle {
  blurred = heap.allocate_now(heap.shape(photo))
  heap.with_borrow(photo, "blur", :direct, :read_only, (edit reading, source) => {
    reading.with_borrow(blurred, "blur", :direct, (edit writing, target) => {
      writing.transform(source, target, blur)
    })
  })

  blurred
}

fn show(label: Str, pixels: [u8]) {
  var row = ""
  for pixel in pixels { row.push(" .:-=+*#%@"[Int(pixel) * 10 / 256]) }
  Console.print("{label.pad_end(9)}|{row}|")
}

fn culprits(heap: ScriptHeap, ticket: Ticket) -> Text {
  heap.holdups(ticket).map(holdup => holdup.borrower).join(", ")
}

fn main() {
  var heap = ScriptHeap(120)
  photo = heap.allocate_now(:array(width))
  heap.write(photo, 8, [u8(255); 8])
  blurred = blur_twice(edit heap, photo)
  show("photo", heap.read(photo))
  show("blurred", heap.read(blurred))

  exporting = heap.borrow(blurred, "export", :direct, :read_only)
  Console.print("export borrows the blurred photo in place, at address {heap.address(blurred)}")

  :queued(ticket) = heap.allocate(:array(width)) else panic("a fourth photo doesn't fit")
  Console.print("the script's next allocation is queued behind: {culprits(heap, ticket)}")

  inverting = heap.borrow(photo, "invert", :direct)
  Console.print("invert asks for a direct borrow, and gets one that's {inverting.mode.name}")
  for edit pixel in heap.writable(inverting) { pixel = 255 - pixel }

  heap.end_borrow(exporting)
  Console.print("export ends, and the collection moves its photo to {heap.address(blurred)}")
  if heap.redeem(ticket) is some(array) {
    Console.print("the script has its {heap.read(array).size} bytes")
  }

  heap.end_borrow(inverting)
  show("inverted", heap.read(photo))
}
