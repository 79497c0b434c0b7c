expect Part.inside(8, 2, 3) == Part { start: 2, end: 5 }
expect Part.inside(8, 8, 0) == Part { start: 8, end: 8 }

test "a part has to be inside its array, however large the numbers" {
  numbers = [Int.min_value(), -1, 0, 1, 7, 8, 9, Int.max_value()]
  (start, length) = (each(numbers), each(numbers))
  fits = start >= 0 and length >= 0 and i128(start) + length <= 8
  expect (Part.inside(8, start, length) is not none) == fits
}
