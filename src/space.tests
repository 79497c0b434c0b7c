expect Shape.array(0).footprint() == 8
expect Shape.array(1).footprint() == 16
expect Shape.array(8).footprint() == 16
expect Shape.record(3).footprint() == 32

test "objects keep their shapes and contents apart" {
  var space = Space(64)
  array = try space.allocate(:array(3))
  record = try space.allocate(:record(2))
  space.bytes(array).fill(255)
  space.set_field(record, 1, array)
  expect space.shape(array) == :array(3) and space.shape(record) == :record(2)
  expect space.bytes(array) == [255, 255, 255]
  expect space.field(record, 0) == nil and space.field(record, 1) == array
}

test "the space can be filled to its last byte, and no further" {
  var space = Space(32)
  expect space.allocate(:array(25)) is none and space.allocate(:record(1 << 56)) is none
  expect space.allocate(:array(16)) == 8
  empty = try space.allocate(:array(0))
  expect space.bytes(empty).is_empty() and space.used == space.capacity()
  expect space.allocate(:array(0)) is none
}
