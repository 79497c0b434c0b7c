const top = Part { start: 0, end: 4 }
const bottom = Part { start: 4, end: 8 }

test "a lock only stands in the way of its own bytes, and of its array as a whole" {
  var locks = PartLocks()
  (held, wanted) = (each(Access.all), each(Access.all))
  both_read = held == :read_only and wanted == :read_only
  lock = Lock { array: 8, access: held, part: top }
  locks.add(lock)
  expect locks.allow(8, top, wanted) == both_read and locks.allow(8, none, wanted) == both_read
  expect locks.allow(8, bottom, wanted) and locks.allow(24, none, wanted)

  locks.remove(lock)
  expect locks.bags.is_empty()
}

test "a lock is only shared with another on the same bytes of the same array" {
  var locks = PartLocks()
  lock = Lock { array: 8, access: :read_only, part: top }
  for held in [lock, Lock { ..lock, part: bottom }, Lock { ..lock, array: 24 }] { locks.add(held) }
  expect not locks.is_shared(lock)

  locks.add(Lock { ..lock, part: each(top, Part { start: 3, end: 5 }) })
  expect locks.is_shared(lock)
}

test "locks follow their arrays, even to where another one was" {
  var locks = PartLocks()
  locks.add(Lock { array: 40, access: :read_write, part: top })
  locks.add(Lock { array: 24, access: :read_write, part: bottom })
  locks.forward(array => array - 16, proof_only(Moves { offsets: [] }))
  expect locks.allow(40, none, :read_write)
  expect locks.allow(24, bottom, :read_write) and not locks.allow(24, top, :read_only)
  expect locks.allow(8, top, :read_write) and not locks.allow(8, bottom, :read_only)
}
