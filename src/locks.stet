// Gives each borrowed array any number of readers, or one writer. Otherwise writing a copy back
// would erase what someone else had written, and what a reader saw would depend on who had a copy.

import ./space { Offset, Forwarding }

pub type Access = read_only | read_write

type Lock { access: Access, holders: Size }

pub type Locks { by_array: Map<Offset, Lock> }

pub fn Locks.new() -> Locks { Locks { by_array: Map() } }

pub fn Locks.allow(self, array: Offset, access: Access) -> Bool {
  lock = @by_array.get(array) else return true
  lock.access == :read_only and access == :read_only
}

// Returns false if that would conflict with the array's borrowers.
pub fn Locks.acquire(edit self, array: Offset, access: Access) -> Bool {
  if not @allow(array, access) { return false }
  @by_array.get_or_insert(array, Lock { access, holders: 0 }).holders += 1
  true
}

pub fn Locks.release(edit self, array: Offset) {
  edit lock = @by_array.get(array) else panic("every loan holds a lock")
  lock.holders -= 1
  if lock.holders == 0 { @by_array.swap_remove(array) }
}

pub fn Locks.forward(edit self, forwarding: Forwarding) {
  var moved = Map<Offset, Lock>()
  for array, lock in @by_array { moved[forwarding.new_offset(array)] = lock }
  @by_array = moved
}
