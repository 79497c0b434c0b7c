// The borrows that haven't ended, and the copies that they were given.

import ./locks { Access, Locks }
import ./space { Offset, Forwarding }

// A direct borrow works on the array where it lies, and postpones collection until it ends. A
// copied one works on a copy, which is written back when it ends.
pub type Mode = direct | copied

// Stands for one borrow. Its id is never used again.
pub type Loan { id: Int, pub readonly mode: Mode }

pub type Terms {
  pub readonly array: Offset,
  pub readonly borrower: Text,
  pub readonly mode: Mode,
  pub readonly access: Access,
  pub buffer: List<u8>,  // The copy. It's empty for a direct borrow.
}

pub type Loans {
  open: Map<Int, Terms>,
  locks: Locks,
  next_id: Int = 0,
  pub readonly direct_count: Size = 0,
}
  claim every id, _ in @open { id < @next_id }
  claim @direct_count == @open.values().count(terms => terms.mode == :direct)

pub fn Loans.new() -> Loans { Loans { open: Map(), locks: Locks() } }

// The borrow mustn't conflict with another of the same array.
pub fn Loans.begin(
  edit self,
  array: Offset,
  take buffer: List<u8>,
  borrower: Str,
  mode: Mode,
  access: Access,
) -> Loan {
  if not @locks.acquire(array, access) { panic("the caller has asked `allow`") }
  id = @next_id
  @next_id += 1
  @open[id] = Terms { array, borrower, mode, access, buffer }
  if mode == :direct { @direct_count += 1 }
  Loan { id, mode }
}

// Returns none if the loan had already ended.
pub fn Loans.end(edit self, loan: Loan) -> Terms? {
  terms = try @open.swap_remove(loan.id)
  if terms.mode == :direct { @direct_count -= 1 }
  @locks.release(terms.array)
  terms
}

pub fn Loans.terms(self, loan: Loan) -> read Terms? { @open.get(loan.id) }

// The loan has to be open.
pub fn Loans.buffer(self, loan: Loan) -> edit [u8] { @open[loan.id].buffer }

// Lets `filter` read one open loan's copy while it edits another's.
pub fn Loans.transform<E>(
  edit self,
  source: Loan,
  target: Loan,
  filter: fn([u8], edit [u8]) fails E,
) fails E {
  @open.edit_two(source.id, target.id, (from, to) => filter(from.buffer, edit to.buffer))
}

pub fn Loans.allow(self, array: Offset, access: Access) -> Bool { @locks.allow(array, access) }

// Who has each direct borrow, oldest first.
pub fn Loans.direct_borrowers(self) -> List<Text> {
  ids = @open.filter_map((id, terms) => if terms.mode == :direct { id } else { none })
  ids.sorted().map(id => @open[id].borrower)
}

// A loan keeps its array alive, even after the scope that it was made in has closed.
pub fn Loans.roots(self) -> List<Offset> { @open.map((_, terms) => terms.array) }

pub fn Loans.forward(edit self, forwarding: Forwarding) {
  claim @direct_count == old @direct_count

  for _, edit terms in @open { terms.array = forwarding.new_offset(terms.array) }
  @locks.forward(forwarding)
}

pub spec fn Loans.is_direct(self, loan: Loan) -> Bool {
  @terms(loan) is some(terms) and terms.mode == :direct
}
