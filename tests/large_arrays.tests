// Arrays of real sizes, on both sides of the one from which they're kept outside the space.

import mooring { Access, Mode, ScriptHeap }
import ./helpers { litter, new_array, paint }

const small = 32 * 1024 - 1
const large = 32 * 1024
const huge = 5 << 20

test "a filter reads one array and writes another, whatever their sizes" {
  var heap = ScriptHeap(1 << 20)
  arrays = [each(small, large), each(small, large)].map(size => heap.allocate_now(:array(size)))
  from = each(0, 1)
  heap.write(arrays[from], small - 1, [7])
  source = heap.borrow(arrays[from], "echo", each(Mode.all), :read_only)
  target = heap.borrow(arrays[1 - from], "echo", each(Mode.all))
  heap.transform(source, target, (input, edit output) => { output[0] = input[small - 1] })
  heap.end_borrow(target)
  expect heap.read(arrays[1 - from])[0] == 7 and heap.readable(source)[0] == 0
}

test "a large array takes its full size, and moves" {
  size = each(large + 1, huge)
  var heap = ScriptHeap(3 * size)
  litter(edit heap, large + 8)
  photo = heap.allocate_now(:array(size))
  neighbor = new_array(edit heap, [1])
  loan = heap.borrow(photo, "sharpen", :copied)
  heap.writable(loan)[size - 1] = 9
  expect heap.address(photo) == large + 16

  heap.collect()
  heap.end_borrow(loan)
  expect heap.address(photo) == 8 and heap.address(neighbor) == size.round_up(8) + 16
  expect heap.used() == size.round_up(8) + 24 and heap.read(photo)[size - 1] == 9
}

test "a new array is zero, whoever had its buffer before" {
  var heap = ScriptHeap(1 << 20)
  (mode, access) = (each(Mode.all), each(Access.all))
  heap.in_scope((edit inside, _) => {
    tile = inside.allocate_now(:array(large))
    if access == :read_only { inside.write(tile, 5, [1]) }
    loan = inside.borrow(tile, "tile", mode, access)
    if access == :read_write { paint(edit inside, loan, 255) }
    inside.end_borrow(loan)
  })

  heap.collect()
  for _ in 0..3 {
    fresh = heap.allocate_now(:array(large))
    expect heap.read(fresh) == List.filled(large, u8(0))
  }
}

test "an array that only a field or a loan holds keeps its bytes while others come and go" {
  var heap = ScriptHeap(4 << 20)
  album = heap.allocate_now(:record(1))
  scope = heap.open_scope()
  linked = new_array(edit heap, List.filled(large, u8(1)))
  heap.set_field(album, 0, linked)
  lent = new_array(edit heap, List.filled(large, u8(2)))
  loan = heap.borrow(lent, "export", :direct, :read_only)
  heap.close_scope(scope)

  for _ in 0..20 { litter(edit heap, large + 8) }
  found = try heap.field(album, 0)
  expect heap.read(found) == List.filled(large, u8(1))
  expect heap.readable(loan) == List.filled(large, u8(2))
  expect heap.used() == 16 + 22 * (large + 8) and heap.collections == 0
}
