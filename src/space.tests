import random

expect Shape.array(0).footprint() == 8
expect Shape.array(1).footprint() == 16
expect Shape.array(8).footprint() == 16
expect Shape.record(3).footprint() == 32

test "objects keep their shapes and contents apart" {
  var space = Space(64)
  array = try space.allocate(:array(3))
  record = try space.allocate(:record(2))
  space.writable(array).fill(255)
  space.set_field(record, 1, array)
  expect space.shape(array) == :array(3) and space.shape(record) == :record(2)
  expect space.bytes(array) == [255, 255, 255]
  expect space.field(record, 0) == nil and space.field(record, 1) == array
}

test "the space can be filled to its last byte, and no further" {
  var space = Space(32)
  expect space.allocate(:array(25)) is none and space.allocate(:record(1 << 56)) is none
  expect space.allocate(:array(16)) == 8
  empty = try space.allocate(:array(0))
  expect space.bytes(empty).is_empty() and space.used() == space.capacity()
  expect space.allocate(:array(0)) is none
}

test "compaction keeps a reachable cycle and drops an unreachable one" {
  var space = Space(256)
  garbage = try space.allocate(:record(1))
  space.set_field(garbage, 0, garbage)
  pixels = try space.allocate(:array(3))
  space.writable(pixels).copy_from([1, 2, 3])
  photo = try space.allocate(:record(3))
  space.set_field(photo, 0, pixels)
  space.set_field(photo, 1, photo)

  moved = space.compact([nil, photo, photo]).new_offset(photo)
  expect moved == photo - 16 and space.used() == 48
  expect space.bytes(space.field(moved, 0)) == [1, 2, 3]
  expect space.field(moved, 1) == moved and space.field(moved, 2) == nil
}

test "reused memory is cleared" {
  var space = Space(24)
  stale = try space.allocate(:array(16))
  space.writable(stale).fill(255)
  _ = space.compact([])
  record = try space.allocate(:record(2))
  expect space.field(record, 0) == nil and space.field(record, 1) == nil
}

test "an empty array at the very end survives" {
  var space = Space(512)
  _ = try space.allocate(:array(496))
  empty = try space.allocate(:array(0))
  expect space.compact([empty]).new_offset(empty) == 8
  expect space.shape(8) == :array(0) and space.used() == 8
}

test "exactly the kept arrays survive, with their bytes" (arrays: List<(u8, Bool)>) {
  var space = Space(arrays.size * 2048), kept = List<(Offset, List<u8>)>()
  for number, (size, is_kept) in arrays {
    contents = List.filled_by(Int(size) * 7, at => u8.wrap(at + number))
    array = try space.allocate(:array(contents.size))
    space.writable(array).copy_from(contents)
    if is_kept { kept.push((array, contents)) }
  }

  forwarding = space.compact(kept.map(((array, _)) => array))
  expect space.used() == kept.sum(((_, contents)) => 8 + contents.size.round_up(8))
  for (array, contents) in kept { expect space.bytes(forwarding.new_offset(array)) == contents }
}

test "a very long list survives" {
  var space = Space(200_000 * 24), head = nil
  for _ in 0..200_000 {
    _ = try space.allocate(:array(0))
    link = try space.allocate(:record(1))
    space.set_field(link, 0, head)
    head = link
  }

  head = space.compact([head]).new_offset(head)
  for _ in 0..200_000 { head = space.field(head, 0) }
  expect head == nil and space.used() == 200_000 * 16
}

test "marking by regions finds what a plain search does" (seed: u32) {
  var rng = random.new(seed), space = Space(100_000), objects = List<Offset>()
  for _ in 0..1 + rng.below(200) {
    size = rng.below(if rng.below(30) == 0 { 300 } else { 4 })
    shape = if rng.below(3) == 0 { Shape.array(size * 7) } else { Shape.record(size) }
    if space.allocate(shape) is some(object) { objects.push(object) }
  }

  for object in objects {
    for index in 0..space.field_count(object) {
      if rng.below(3) > 0 { space.set_field(object, index, try rng.choice(objects)) }
    }
  }

  roots = rng.sample(objects, min(rng.below(6), objects.size)) + [nil]
  var reached = Set<Offset>(), pending = copy roots
  while pending.pop() is some(object) {
    if object != nil and reached.add(object) {
      for index in 0..space.field_count(object) { pending.push(space.field(object, index)) }
    }
  }

  live = find_live(space.memory, space.top, roots, 1 + rng.below(40), space.objects)
  for object in objects {
    for position in object - word..object - word + space.shape(object).footprint() by word {
      expect live.has(position) == reached.has(object)
    }
  }
}

test "holes that a collection leaves take none of the host's room" {
  var space = Space(200, Tuning { large_array: 32 })
  photo = try space.allocate(:array(64))
  _ = try space.allocate(:array(8))
  record = try space.allocate(:record(3))
  expect space.compact([photo, record]).new_offset(record) == record
  expect space.address(record) == 80 and space.used() == 104

  last = try space.allocate(:record(11))
  expect space.address(last) == 112 and space.used() == 200
}

test "a collection frees the copies that a burst of readers gave back" {
  var space = Space(100_000)
  photo = try space.allocate(:array(40_000))
  var copies = List.filled_by(50, _ => Buffer.empty())
  for edit buffer in copies { space.copy_out(photo, none, edit buffer) }
  for edit buffer in copies { space.discard_copy(edit buffer) }
  _ = space.compact([photo])

  // One still fits in the heap's free room, and is kept for the next copy.
  expect space.large.buffers.spare_bytes == 40_000
}

test "a part's copy holds just that part, and only that is written back" {
  var space = Space(64, Tuning { large_array: each(2, 3, 5) }), buffer = Buffer.empty()
  array = try space.allocate(:array(4))
  space.write(array, 0, [1, 2, 3, 4])
  middle = Part { start: 1, end: 3 }
  space.copy_out(array, middle, edit buffer)
  expect buffer.bytes() == [2, 3]

  buffer.writable().fill(9)
  space.write(array, 3, [7])
  space.write_back(array, middle, edit buffer)
  expect space.bytes(array) == [1, 9, 9, 7]
}
