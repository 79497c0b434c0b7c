import mooring { Access, Loan, Mode, ScriptHeap }
import random
import ./helpers { new_photo, paint, photo_after_garbage, queue }

test "a filter sees and changes only its part" {
  var heap = ScriptHeap(1024)
  photo = new_photo(edit heap)
  loan = heap.borrow_part(photo, 2, 3, "brighten", each(Mode.all))
  expect heap.readable(loan) == [3, 4, 5]
  for edit pixel in heap.writable(loan) { pixel += 10 }
  heap.end_borrow(loan)
  expect heap.read(photo) == [1, 2, 13, 14, 15, 6, 7, 8]
}

test "two filters and the script work side by side" {
  var heap = ScriptHeap(1024)
  photo = new_photo(edit heap)
  left = heap.borrow_part(photo, 0, 3, "left", :copied)
  paint(edit heap, left, 9)
  right = heap.borrow_part(photo, 3, 3, "right", :direct)
  paint(edit heap, right, 7)
  heap.write(photo, 6, [0, 0])
  expect heap.read_part(photo, 6, 2) == [0, 0]

  mode = each(Mode.all)
  expect heap.read(photo) fails :already_borrowed
  expect heap.read_part(photo, 5, 2) fails :already_borrowed
  expect heap.write(photo, 5, [1]) fails :already_borrowed
  expect heap.borrow(photo, "late", mode, :read_only) fails :already_borrowed
  expect heap.borrow_part(photo, 2, 2, "late", mode, :read_only) fails :already_borrowed

  heap.end_borrow(right)
  heap.end_borrow(left)
  expect heap.read(photo) == [9, 9, 9, 7, 7, 7, 0, 0]
}

test "readers may overlap, and each keeps writers off its own bytes" {
  var heap = ScriptHeap(1024)
  photo = new_photo(edit heap)
  mode = each(Mode.all)
  first = heap.borrow_part(photo, 0, 5, "first", mode, :read_only)
  _ = heap.borrow_part(photo, 3, 5, "second", mode, :read_only)
  expect heap.read(photo) == [1, 2, 3, 4, 5, 6, 7, 8]
  expect heap.borrow_part(photo, 4, 1, "dab", mode) fails :already_borrowed

  heap.end_borrow(first)
  expect heap.borrow_part(photo, 4, 1, "dab", mode) fails :already_borrowed
  dab = heap.borrow_part(photo, 0, 3, "dab", mode)
  expect heap.readable(dab) == [1, 2, 3]
}

test "a part that isn't inside its array is refused" {
  var heap = ScriptHeap(1024)
  photo = new_photo(edit heap)
  (start, length) = each((-1, 1), (0, -1), (8, 1), (9, 0), (1, Int.max_value()))
  expect heap.borrow_part(photo, start, length, "dab", each(Mode.all)) fails :out_of_bounds
  expect heap.read_part(photo, start, length) fails :out_of_bounds
  expect heap.read_part(photo, 8, 0).is_empty()
}

test "an empty part conflicts only with the whole, and bounds come between the two conflicts" {
  var heap = ScriptHeap(1024)
  photo = new_photo(edit heap)
  mode = each(Mode.all)
  full = heap.borrow_part(photo, 0, 8, "full", mode)
  expect heap.borrow_part(photo, 7, 2, "dab", mode) fails :out_of_bounds
  expect heap.write(photo, 7, [0, 0]) fails :out_of_bounds
  heap.write(photo, 4, [])
  empty = heap.borrow_part(photo, 4, 0, "empty", mode)
  heap.end_borrow(full)
  expect heap.read(photo) fails :already_borrowed
  expect heap.read_part(photo, 0, 8) == [1, 2, 3, 4, 5, 6, 7, 8]

  heap.end_borrow(empty)
  _ = heap.borrow(photo, "whole", mode)
  expect heap.borrow_part(photo, 4, 0, "empty", mode) fails :already_borrowed
  expect heap.borrow_part(photo, 7, 2, "dab", mode) fails :already_borrowed
  expect heap.write(photo, 4, []) fails :already_borrowed
}

fn add_source(input: [u8], edit output: [u8]) {
  for at, edit byte in output { byte += input[at] }
}

test "a filter reads one part of an array while it writes another" {
  var heap = ScriptHeap(1024)
  photo = new_photo(edit heap)
  from = each(0, 4)
  source = heap.borrow_part(photo, from, 4, "add", each(Mode.all), :read_only)
  target = heap.borrow_part(photo, 4 - from, 4, "add", each(Mode.all))
  heap.transform(source, target, add_source)
  heap.end_borrow(source)
  heap.end_borrow(target)

  expected: [u8; 8] = if from == 0 {
    [1, 2, 3, 4, 6, 8, 10, 12]
  } else {
    [6, 8, 10, 12, 5, 6, 7, 8]
  }

  expect heap.read(photo) == expected
}

test "direct parts hold up a collection, and a copied one follows its array" {
  var heap = ScriptHeap(1024)
  photo = photo_after_garbage(edit heap)
  expect heap.address(photo) == 616
  top = heap.borrow_part(photo, 0, 2, "top", :direct)
  middle = heap.borrow_part(photo, 2, 2, "middle", :direct)
  ticket = queue(edit heap, :array(600))
  bottom = heap.borrow_part(photo, 4, 4, "bottom", :direct)
  expect bottom.mode == :copied
  paint(edit heap, bottom, 9)
  expect heap.holdups(ticket).map(holdup => holdup.borrower) == ["top", "middle"]

  heap.end_borrow(top)
  expect heap.collections == 0 and heap.address(photo) == 616
  heap.end_borrow(middle)
  expect heap.collections == 1 and heap.address(photo) == 8
  expect heap.read_part(photo, 3, 2) fails :already_borrowed
  fresh = try heap.redeem(ticket)
  expect heap.read(fresh) == List.filled(600, u8(0))

  heap.end_borrow(bottom)
  expect heap.read(photo) == [1, 2, 3, 4, 9, 9, 9, 9]
  expect heap.read(fresh) == List.filled(600, u8(0))
}

test "a large copy is written back beside a direct part" {
  var heap = ScriptHeap(1_000_000)
  photo = heap.allocate_now(:array(100_000))
  upper = heap.borrow_part(photo, 0, 50_000, "upper", :direct)
  lower = heap.borrow_part(photo, 50_000, 50_000, "lower", :copied)
  heap.writable(upper)[0] = 1
  heap.writable(lower)[0] = 2
  heap.end_borrow(lower)
  heap.writable(upper)[49_999] = 3
  heap.end_borrow(upper)

  var expected = List.filled(100_000, u8(0))
  (expected[0], expected[49_999], expected[50_000]) = (1, 3, 2)
  expect heap.read(photo) == expected
  whole = heap.borrow(photo, "export", :copied, each(Access.all))
  expect heap.readable(whole) == expected
}

test "a new array's first write may be through a part of any size" {
  var heap = ScriptHeap(8 << 20)
  photo = heap.allocate_now(:array(6 << 20))
  dab = heap.borrow_part(photo, 5, each(1, 50_000, 5 << 20), "dab", each(Mode.all))
  heap.writable(dab)[0] = 1
  heap.end_borrow(dab)
  whole = heap.borrow(photo, "export", :copied, :read_only)
  expect heap.readable(whole)[4..7] == [0, 1, 0]
}

test "a part keeps its whole array alive" {
  var heap = ScriptHeap(1024)
  scope = heap.open_scope()
  photo = heap.allocate_now(:array(600))
  loan = heap.borrow_part(photo, 4, each(0, 1), "dab", :copied)
  heap.close_scope(scope)
  heap.collect()
  expect heap.used() == 608

  heap.end_borrow(loan)
  heap.collect()
  expect heap.used() == 0
}

data Lent { loan: Loan, start: Int, end: Int }

// Whether each byte is free for this access, given how many loans have it and whether one writes.
fn are_free(users: [(Int, Access)], access: Access) -> Bool {
  users.all(((count, held)) => count == 0 or (held == :read_only and access == :read_only))
}

test "each byte has many readers or one writer, among thousands of parts" {
  var heap = ScriptHeap(1 << 16), rng = random.new(each(0..4)), open = List<Lent>()
  photo = heap.allocate_now(:array(20_000))
  var users = List.filled(20_000, (0, Access.read_only))
  for step in 0..24_000 {
    access = try rng.choice(Access.all)
    if open.is_empty() or (rng.below(8) > 0) == (step < 12_000) {
      start = rng.below(users.size - 8)
      end = start + rng.below(8)
      is_free = are_free(users[start..end], access)
      loan = heap.borrow_part(photo, start, end - start, "tile", :direct, access) catch why {
        expect why == :already_borrowed and not is_free
        continue
      }

      expect is_free
      for edit user in users[start..end] { user = (user.0 + 1, access) }
      open.push(Lent { loan, start, end })
    } else {
      lent = open.swap_remove(rng.below(open.size))
      if users[lent.start..lent.end].all(((count, _)) => count == 1) {
        heap.change_access(lent.loan, access)
      } else {
        expect heap.change_access(lent.loan, :read_write) fails :already_borrowed
      }

      heap.end_borrow(lent.loan)
      for edit user in users[lent.start..lent.end] { user.0 -= 1 }
    }

    if step == 12_000 { expect open.size > 3000 }
  }
}
