import mooring { Refusal, ScriptHeap }
import ./helpers { litter, new_array }

test "every call refuses a handle from a closed scope" {
  var heap = ScriptHeap(256)
  record = heap.allocate_now(:record(1))
  closed = heap.open_scope()
  stale = heap.allocate_now(each(:array(1), :record(1)))
  heap.close_scope(closed)
  scope = heap.open_scope()
  fresh = new_array(edit heap, [7])

  expect not heap.is_live(stale)
  expect heap.address(stale) fails :released_handle
  expect heap.shape(stale) fails :released_handle
  expect heap.read(stale) fails :released_handle
  expect heap.write(stale, 0, [1]) fails :released_handle
  expect heap.field(stale, 0) fails :released_handle
  expect heap.set_field(stale, 0, none) fails :released_handle
  expect heap.set_field(record, 0, stale) fails :released_handle
  expect heap.close_scope_passing(scope, stale) fails :released_handle
  expect heap.close_scope_passing_all(scope, [fresh, stale]) fails :released_handle
  expect heap.close_scope(closed) fails :closed_scope
  expect heap.read(fresh) == [7]
}

test "handles that are passed outward last until the enclosing scope closes" {
  var heap = ScriptHeap(256)
  outer = heap.open_scope()
  inner = heap.open_scope()
  scratch = new_array(edit heap, [0])
  red = new_array(edit heap, [1])
  green = new_array(edit heap, [2])
  passed = heap.close_scope_passing_all(inner, [green, red])
  heap.collect()
  expect not heap.is_live(scratch) and heap.used() == 32
  expect heap.read(passed[0]) == [2] and heap.read(passed[1]) == [1]

  heap.close_scope(outer)
  heap.collect()
  expect not passed.any(handle => heap.is_live(handle)) and heap.used() == 0
}

test "in_scope releases all but what's passed outward, even on a failure" {
  var heap = ScriptHeap(256)
  leaked = heap.in_scope((edit inside, _) => new_array(edit inside, [1]))
  passed = heap.in_scope((edit inside, scope) => {
    array = new_array(edit inside, [2])
    inside.close_scope_passing(scope, array)
  })

  expect heap.in_scope((edit inside, _) => {
    array = new_array(edit inside, [3])
    _ = inside.open_scope()
    inside.write(array, 1, [4])
  }) fails :out_of_bounds

  heap.collect()
  expect not heap.is_live(leaked) and heap.read(passed) == [2] and heap.used() == 16
}

test "a full heap is collected, and handles and fields follow their objects" {
  var heap = ScriptHeap(128)
  litter(edit heap, 64)
  photo = heap.allocate_now(:record(2))
  heap.in_scope((edit inside, _) => {
    pixels = new_array(edit inside, [1, 2, 3])
    inside.set_field(photo, 1, pixels)
  })

  before = heap.address(photo)
  _ = heap.allocate_now(:array(64))
  expect heap.collections == 1 and heap.address(photo) == before - 64
  expect heap.field(photo, 0) is none
  found = try heap.field(photo, 1)
  expect heap.read(found) == [1, 2, 3]
}

test "running out of memory is reported, after a collection if one might help" {
  var heap = ScriptHeap(32)
  _ = heap.allocate_now(:array(16))
  expect heap.allocate_now(:record(1 << 56)) fails :out_of_memory
  expect heap.collections == 0
  expect heap.allocate_now(:array(1)) fails :out_of_memory
  expect heap.collections == 1
}

test "an empty array doesn't fit in a heap of no bytes" {
  var heap = ScriptHeap(0)
  expect heap.allocate(:array(0)) fails :out_of_memory
  expect heap.allocate_now(:array(0)) fails :out_of_memory
  expect heap.collections == 0
  expect "{Refusal.out_of_memory}"
    == "the heap has no room for the object, even without its garbage"
}

test "an empty array fills a heap of 8 bytes" {
  var heap = ScriptHeap(8)
  array = heap.allocate_now(:array(0))
  expect heap.used() == 8 and heap.address(array) == 8 and heap.read(array).is_empty()
}

test "the wrong kind of object, or a position outside it, is refused" {
  var heap = ScriptHeap(64)
  array = new_array(edit heap, [1, 2])
  record = heap.allocate_now(:record(2))
  outside = each(-1, 2, Int.min_value(), Int.max_value())
  expect heap.write(array, outside, [9]) fails :out_of_bounds
  expect heap.field(record, outside) fails :out_of_bounds
  expect heap.set_field(record, outside, array) fails :out_of_bounds
  expect heap.write(record, 0, [9]) fails :not_an_array
  expect heap.field(array, 0) fails :not_a_record
}
