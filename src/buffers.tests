test "a reused buffer is cleared, or holds just the new copy" {
  size = each(9, 5000, share_size)
  var buffers = Buffers()
  for _ in 0..3 {
    buffers.give_back(Buffer { contents: List.filled(size, u8(7)) })
  }

  expect buffers.zeros(size).bytes() == List.filled(size, u8(0))
  expect buffers.copy_bytes(List.filled(size, u8(1))) == List.filled(size, u8(1))
  expect buffers.spare_bytes == size
}

test "a sparse copy has every byte, wherever it is in its page" {
  var contents = List.filled(share_size + page_size + 5, u8(0))
  contents[each(0, page_size - 1, page_size, share_size - 1, share_size, contents.size - 1)] = 1
  expect sparse_copy(contents) == contents
}

test "spares of other sizes make way for a new one" {
  var buffers = Buffers()
  for size in [100, 100, 200, 300] {
    buffers.give_back(Buffer { contents: List.filled(size, u8(0)), is_blank: true })
  }

  expect buffers.zeros(250).bytes().size == 250 and buffers.spare_bytes <= 450
  buffers.keep_at_most(0)
  expect buffers.spare_bytes == 0 and buffers.zeros(100).bytes().size == 100
}

type Use = take_zeros(u8) | take_copy(u8) | give_back(Bool) | keep_at_most(u8)

test "`spare_bytes` counts all that's kept" (steps: List<Use>) {
  var buffers = Buffers(), lent = List<Buffer>()
  for step in steps {
    match step {
      :take_zeros(size) => lent.push(buffers.zeros(1 + size % 4))
      :take_copy(size) =>
        lent.push(buffers.copy_of(Buffer { contents: List.filled(1 + size % 4, size) }))
      :give_back(is_all) => while lent.pop() is some(buffer) {
        buffers.give_back(buffer)
        if not is_all { break }
      }
      :keep_at_most(bytes) => buffers.keep_at_most(bytes % 16)
    }

    kept = buffers.bins.map((_, bin) => (bin.cleared + bin.dirty).sum(spare => spare.size))
    expect buffers.spare_bytes == kept.sum()
  }
}
