import mooring { Access, Handle, Loan, Mode, ScriptHeap }
import ./helpers { new_photo, paint, photo_after_garbage, queue }

// Borrows a (start, length), or else the whole photo.
fn lend(
  edit heap: ScriptHeap,
  photo: Handle,
  part: (Int, Int)?,
  mode: Mode,
  access: Access,
) -> Loan {
  (start, length) = part else return heap.borrow(photo, "filter", mode, access)
  heap.borrow_part(photo, start, length, "filter", mode, access)
}

test "a reader changes to writing" {
  var heap = ScriptHeap(1024)
  photo = new_photo(edit heap)
  loan = heap.borrow(photo, "red-eye", each(Mode.all), :read_only)
  expect paint(edit heap, loan, 0) fails :read_only_loan

  heap.change_access(loan, :read_write)
  expect heap.readable(loan) == [1, 2, 3, 4, 5, 6, 7, 8]
  for edit pixel in heap.writable(loan) { pixel += 10 }
  heap.end_borrow(loan)
  expect heap.read(photo) == [11, 12, 13, 14, 15, 16, 17, 18]
}

test "a writer changes to reading, and the script sees what it wrote" {
  var heap = ScriptHeap(1024)
  photo = new_photo(edit heap)
  loan = heap.borrow(photo, "levels", each(Mode.all))
  paint(edit heap, loan, 9)
  expect heap.read(photo) fails :already_borrowed

  heap.change_access(loan, :read_only)
  expect heap.read(photo) == [9; 8] and heap.readable(loan) == [9; 8]
  expect paint(edit heap, loan, 0) fails :read_only_loan
  expect heap.write(photo, 0, [1]) fails :already_borrowed

  heap.end_borrow(loan)
  heap.write(photo, 0, [1])
  expect heap.read(photo) == [1, 9, 9, 9, 9, 9, 9, 9]
}

test "a part changes to writing, and can't be changed once it has ended" {
  var heap = ScriptHeap(1024)
  photo = new_photo(edit heap)
  loan = heap.borrow_part(photo, 2, 3, "red-eye", each(Mode.all), :read_only)
  for _ in 0..2 { heap.change_access(loan, :read_write) }
  expect heap.read_part(photo, 0, 2) == [1, 2]
  expect heap.read_part(photo, 4, 1) fails :already_borrowed

  paint(edit heap, loan, 0)
  heap.end_borrow(loan)
  expect heap.read(photo) == [1, 2, 0, 0, 0, 6, 7, 8]
  expect heap.change_access(loan, each(Access.all)) fails :ended_loan
}

test "a changed loan stays direct, and keeps its place among the holdups" {
  var heap = ScriptHeap(1024)
  photo = photo_after_garbage(edit heap)
  expect heap.address(photo) == 616
  red_eye = heap.borrow_part(photo, 0, 4, "red-eye", :direct, :read_only)
  exporter = heap.borrow_part(photo, 4, 4, "export", :direct, :read_only)
  ticket = queue(edit heap, :array(600))
  heap.change_access(red_eye, :read_write)
  paint(edit heap, red_eye, 9)
  expect heap.holdups(ticket).map(holdup => holdup.borrower) == ["red-eye", "export"]
  expect heap.holdups(ticket).all(holdup => not holdup.has_ended)

  heap.end_borrow(exporter)
  expect heap.collections == 0 and heap.address(photo) == 616
  heap.end_borrow(red_eye)
  expect heap.collections == 1 and heap.address(photo) == 8
  expect heap.read(photo) == [9, 9, 9, 9, 5, 6, 7, 8]
}

test "a loan of a new, large array changes to writing after its handle's scope has closed" {
  var heap = ScriptHeap(1_000_000)
  photo = heap.allocate_now(:array(100_000))
  album = heap.allocate_now(:record(1))
  heap.set_field(album, 0, photo)
  scope = heap.open_scope()
  second = try heap.field(album, 0)
  loan = heap.borrow(second, "red-eye", each(Mode.all), :read_only)
  heap.close_scope(scope)
  heap.collect()

  heap.change_access(loan, :read_write)
  heap.writable(loan)[99_999] = 5
  expect heap.collections == Int(loan.mode == :copied)
  heap.end_borrow(loan)
  expect heap.collections == 1 and heap.read(photo) == List.filled(99_999, u8(0)) + [5]
}

test "a reader can't change to writing until the others have left its bytes" {
  var heap = ScriptHeap(1024)
  photo = new_photo(edit heap)
  rivals: List<((Int, Int)?, (Int, Int)?)> = [
    (none, none),
    (none, (2, 3)),
    (none, (4, 0)),
    ((2, 3), (2, 3)),
    ((2, 3), (4, 4)),
  ]
  (a, b) = each(rivals)
  (own, others) = each((a, b), (b, a))
  loan = lend(edit heap, photo, own, each(Mode.all), :read_only)
  other = lend(edit heap, photo, others, each(Mode.all), :read_only)
  expect heap.change_access(loan, :read_write) fails :already_borrowed
  expect paint(edit heap, loan, 0) fails :read_only_loan
  expect heap.read(photo) == [1, 2, 3, 4, 5, 6, 7, 8]
  heap.change_access(loan, :read_only)

  heap.end_borrow(other)
  heap.change_access(loan, :read_write)
  expect heap.read(photo) fails :already_borrowed
}

test "an empty part and another part aren't in each other's way" {
  var heap = ScriptHeap(1024)
  photo = new_photo(edit heap)
  loans =
    [8, 0, 0].map(length => lend(edit heap, photo, (4 - length / 2, length), :direct, :read_only))
  for loan in loans { heap.change_access(loan, :read_write) }
  expect heap.read_part(photo, 4, 1) fails :already_borrowed
}

test "a copy goes back and forth, and each reader in between sees its latest work" {
  var heap = ScriptHeap(16 << 20)
  size = each(8, 100_000, 5 << 20)
  photo = heap.allocate_now(:array(size))
  loan =
    lend(edit heap, photo, if each(false, true) { (0, size) } else { none }, :copied, :read_only)
  var expected = List.filled(size, u8(0))
  for pass in 1..4 {
    heap.change_access(loan, :read_write)
    (heap.writable(loan)[size - pass], expected[size - pass]) = (u8(pass), u8(pass))
    heap.change_access(loan, :read_only)
    viewer = heap.borrow(photo, "viewer", if pass == 2 { :direct } else { :copied }, :read_only)
    expect heap.readable(viewer) == expected and heap.readable(loan) == expected
    heap.end_borrow(viewer)
  }

  heap.end_borrow(loan)
  expect heap.read(photo) == expected
}
