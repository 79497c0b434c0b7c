test "it agrees with a list of flags" (spans: List<(u8, u8)>, spare: u8) {
  words = (spans.map(((start, size)) => Int(start) + size).max() else 0) + spare
  var live = LiveMap(words * word), flags = List.filled(words, false)
  for (start, size) in spans {
    mark(edit live.blocks, Int(start) * word, (Int(start) + size) * word)
    flags[start..Int(start) + size].fill(true)
  }

  ranks = live.ranks()
  var count = 0
  for position, flag in flags {
    expect live.has(position * word) == flag and ranks.live_below(position * word) == count * word
    count += Int(flag)
  }

  var in_runs = List.filled(words, false), from = 0
  while live.next_run(from) is some((start, end)) {
    in_runs[start / word..end / word].fill(true)
    from = end
  }

  expect in_runs == flags
}

test "a run can end with the map" {
  words = each(1, 63, 64, 65, 128)
  var live = LiveMap(words * word)
  mark(edit live.blocks, 0, words * word)
  expect live.next_run(0) == (0, words * word) and live.next_run(words * word) is none
}
