expect Part.inside(8, 2, 3) == Part { start: 2, end: 5 }
expect Part.inside(8, 8, 0) == Part { start: 8, end: 8 }

test "a part has to be inside its array, however large the numbers" {
  numbers = [Int.min_value(), -1, 0, 1, 7, 8, 9, Int.max_value()]
  (start, length) = (each(numbers), each(numbers))
  fits = start >= 0 and length >= 0 and i128(start) + length <= 8
  expect (Part.inside(8, start, length) is not none) == fits
}

test "a filter gets any two parts that don't overlap" {
  from = Part.inside(4, each(0..=4), each(0..=4)) else return
  to = Part.inside(4, each(0..=4), each(0..=4)) else return
  if max(from.start, to.start) < min(from.end, to.end) { return }
  var bytes: List<u8> = [0, 1, 2, 3]
  transform_within(edit bytes, from, to, (input, edit output) => {
    expect input == List.filled_by(from.end - from.start, i => u8(from.start + i))
    for edit byte in output { byte += 10 }
  })

  for i, byte in bytes {
    expect byte == i + if to.start <= i < to.end { 10 } else { 0 }
  }
}
