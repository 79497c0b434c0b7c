// Gives each borrowed array any number of readers, or one writer. Otherwise writing a copy back
// would erase what someone else had written, and what a reader saw would depend on who had a copy.

import ./space { Address, Forwarding }

pub type Access = read_only | read_write

type Lock { access: Access, holders: Size }

pub type Locks { by_array: Map<Address, Lock> }

pub fn Locks.new() -> Locks { Locks { by_array: Map() } }

pub fn Locks.allow(self, array: Address, access: Access) -> Bool {
  lock = @by_array.get(array) else return true
  lock.access == :read_only and access == :read_only
}

// Returns false if that would conflict with the array's borrowers.
pub fn Locks.acquire(edit self, array: Address, access: Access) -> Bool {
  if not @allow(array, access) { return false }
  @by_array.get_or_insert(array, Lock { access, holders: 0 }).holders += 1
  true
}

pub fn Locks.release(edit self, array: Address) {
  edit lock = @by_array.get(array) else panic("every loan holds a lock")
  lock.holders -= 1
  if lock.holders == 0 { @by_array.swap_remove(array) }
}

pub fn Locks.forward(edit self, forwarding: Forwarding) {
  var moved = Map<Address, Lock>()
  for array, lock in @by_array { moved[forwarding.new_address(array)] = lock }
  @by_array = moved
}
