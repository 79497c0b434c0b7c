// The parts that are lent out, for each array. locks.stet says why whole loans aren't here.

import ./header { Access }
import ./moves { Moves }
import ./part_bag { PartBag }
import ./parts { Part, are_touching }
import ./space { Offset }

pub data Lock { array: Offset, access: Access, part: Part }

// A bag is dropped when it empties, so parts that have ended leave nothing to search.
pub type PartLocks { bags: Map<(Offset, Access), PartBag> = Map() }
  claim every _, bag in @bags { not bag.is_empty() }

pub fn PartLocks.new() -> PartLocks {
  claim every lock: Lock { result.count(lock) == 0 }

  PartLocks {}
}

pub fn PartLocks.add(edit self, lock: Lock) {
  claim every other: Lock {
    @count(other) == (old self).count(other) + Int(other == lock)
  }

  @bags.get_or_insert((lock.array, lock.access), PartBag()).add(lock.part)
}

pub fn PartLocks.remove(edit self, lock: Lock) {
  proved require @count(lock) > 0
  claim every other: Lock {
    @count(other) == (old self).count(other) - Int(other == lock)
  }

  edit bag = @bags[(lock.array, lock.access)]
  bag.remove(lock.part)
  if bag.is_empty() { @bags.swap_remove((lock.array, lock.access)) }
}

// Whether the parts that are lent out leave an array, or a part of it, free for this access.
pub inline fn PartLocks.allow(self, array: Offset, part: Part?, access: Access) -> Bool {
  claim result == every lock: Lock { @count(lock) == 0 or not lock.blocks(array, part, access) }

  @bags.is_empty()
    or not (@touch(array, part, :read_write)
      or (access == :read_write and @touch(array, part, :read_only)))
}

fn PartLocks.touch(self, array: Offset, part: Part?, lent_for: Access) -> Bool {
  claim result == any lock: Lock {
    @count(lock) > 0
      and lock.array == array
      and lock.access == lent_for
      and are_touching(lock.part, part)
  }

  bag = @bags.get((array, lent_for)) else return false
  prove every other: Part {
    bag.count(other) == @count(Lock { array, access: lent_for, part: other })
  }

  bag.overlaps(part else return true)
}

// Whether a lock's part shares a byte with another that's lent for the same access.
pub fn PartLocks.is_shared(self, lock: Lock) -> Bool {
  proved require @count(lock) > 0
  claim result == any part: Part {
    @count(Lock { ..lock, part }) > Int(part == lock.part) and part.overlaps(lock.part)
  }

  @bags[(lock.array, lock.access)].is_shared(lock.part)
}

pub fn PartLocks.forward(edit self, new_offset: fn(Offset) -> Offset, moves: ProofOnly<Moves>) {
  proved require moves.keep_order(),
    every lock: Lock { @count(lock) == 0 or moves.keeps(lock.array) }
  proved require every object: Int {
    if moves.spares(object) and new_offset(object) returns moved { moved == moves.of(object) }
  }

  claim @follow(old self, moves)

  prove every key, bag in @bags { moves.keeps(key.0) } by {
    prove every part: Part {
      bag.count(part) == @count(Lock { array: key.0, access: key.1, part })
    }
  }

  entries = replace(edit @bags, Map()).into_list()
  spec was = entries
  for done, ((array, access), bag) in take entries {
    invariant every i in 0..done {
      identical(@bags.get((moves.of(was[i].0.0), was[i].0.1)), was[i].1)
    }

    invariant every key, _ in @bags {
      any i in 0..done { key.0 == moves.of(was[i].0.0) and key.1 == was[i].0.1 }
    }

    @bags[(new_offset(array), access)] = bag
  }
}

// How many loans hold this very lock.
pub spec fn PartLocks.count(self, lock: Lock) -> Int {
  opaque

  claim result >= 0

  @bags.get((lock.array, lock.access))?.count(lock.part) else 0
}

pub spec fn Lock.blocks(self, array: Int, part: Part?, access: Access) -> Bool {
  @array == array
    and (@access == :read_write or access == :read_write)
    and are_touching(@part, part)
}

// Each lock has followed its array, and there are no others.
pub spec fn PartLocks.follow(self, before: PartLocks, moves: Moves) -> Bool {
  every lock: Lock {
    source = moves.source(lock.array)
    @count(lock)
      == if moves.keeps(source) and moves.of(source) == lock.array {
        before.count(Lock { ..lock, array: source })
      } else {
        0
      }
  }
}
