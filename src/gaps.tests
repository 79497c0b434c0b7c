test "an offset has the shift that was last set at or before it" (steps: List<(u8, i8)>) {
  var gaps = Gaps(), set = List<(Int, Int)>(), start = 0
  for (distance, shift) in steps {
    start += if distance < 32 { 0 } else if distance < 224 { Int(distance) } else { page_size * 2 }
    gaps.shift_from(start, shift)
    set.push((start, Int(shift)))
  }

  for near in set.map(((at, _)) => at) + [0, start + page_size] {
    for offset in [max(near - 1, 0), near, near + 1, near.round_up(page_size)] {
      expect gaps.shift_at(offset) == (set.last_where(((at, _)) => at <= offset)?.1 else 0)
    }
  }
}
