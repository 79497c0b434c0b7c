// The borrows that haven't ended, and the copies that they were given.
//
// Each has a slot in a table. A vacant slot keeps its name's and its copy's memory for the next
// loan, so a small borrow doesn't allocate.

import ./buffers { Buffer }
import ./header { Access }
import ./space { Offset, nil }

// A direct borrow works on the array where it lies, and postpones collection until it ends. A
// copied one works on a copy, which is written back when it ends.
pub type Mode = direct | copied

// Stands for one borrow. Its id is never used again.
pub type Loan { slot: Size, id: Int, pub readonly mode: Mode }

pub type Terms {
  id: Int = 0,
  is_open: Bool = false,
  pub readonly array: Offset = nil,
  pub readonly mode: Mode = :copied,
  pub readonly access: Access = :read_only,
  pub readonly borrower: Text = "",  // Only a direct borrow's is kept, since only those are named.
  buffer: Buffer = Buffer.empty(),   // A copied borrow's copy.
}

pub type Loans {
  slots: List<Terms> = [],
  vacant: List<Size> = [],
  next_id: Int = 0,
  pub readonly direct_count: Size = 0,
}
  claim every terms in @slots { not terms.is_open or terms.id < @next_id }
  claim @direct_count == @slots.count(terms => terms.is_open and terms.mode == :direct)

pub fn Loans.new() -> Loans { Loans {} }

// The caller fills in a copied loan's buffer.
pub inline fn Loans.begin(
  edit self,
  array: Offset,
  borrower: Str,
  mode: Mode,
  access: Access,
) -> Loan {
  slot = @vacant.pop() else @add_slot()
  id = @next_id
  @next_id += 1
  edit terms = @slots[slot]
  if terms.is_open { panic("only an ended loan's slot is vacant") }
  (terms.id, terms.is_open, terms.array, terms.mode, terms.access) = (id, true, array, mode, access)
  if mode == :direct {
    terms.borrower.clear()
    terms.borrower.add(borrower)
    @direct_count += 1
  }

  Loan { slot, id, mode }
}

fn Loans.add_slot(edit self) -> Size {
  @slots.push(Terms {})
  @slots.size - 1
}

pub inline fn Loans.end(edit self, loan: Loan) {
  require @terms(loan) is not none

  edit terms = @slots[loan.slot]
  terms.is_open = false
  if terms.mode == :direct { @direct_count -= 1 }
  @vacant.push(loan.slot)
}

// Returns none if the loan has ended.
pub fn Loans.terms(self, loan: Loan) -> read Terms? {
  terms = try @slots.get(loan.slot)
  if terms.is_open and terms.id == loan.id { terms } else { none }
}

// The loan has to be open.
pub fn Loans.buffer(self, loan: Loan) -> edit Buffer { @slots[loan.slot].buffer }

// Lets `filter` read one open loan's copy while it edits another's.
pub fn Loans.transform<E>(
  edit self,
  source: Loan,
  target: Loan,
  filter: fn([u8], edit [u8]) fails E,
) fails E {
  @slots.edit_two(
    source.slot,
    target.slot,
    (from, to) => filter(from.buffer.bytes(), edit to.buffer.writable()),
  )
}

// Who has each direct borrow, oldest first.
pub fn Loans.direct_borrowers(self) -> List<Text> {
  direct = @slots.filter_map(terms => if terms.is_open and terms.mode == :direct {
    (terms.id, terms.borrower[..])
  } else {
    none
  })

  direct.sorted().map(((_, borrower)) => copy borrower)
}

pub fn Loans.slot_count(self) -> Size { @slots.size }

// A loan keeps its array alive, even after the scope that it was made in has closed.
pub fn Loans.roots(self) -> List<Offset> {
  @slots.filter_map(terms => if terms.is_open { terms.array } else { none })
}

pub fn Loans.forward(edit self, new_offset: fn(Offset) -> Offset) {
  claim @direct_count == old @direct_count

  for edit terms in @slots {
    if terms.is_open { terms.array = new_offset(terms.array) }
  }
}

// Frees what a burst of borrows has left behind.
pub fn Loans.shrink(edit self) {
  if @direct_count == 0 and @slots.all(terms => not terms.is_open) { (@slots, @vacant) = ([], []) }

  for edit terms in @slots {
    if not terms.is_open { terms = Terms {} }
  }
}

pub spec fn Loans.is_direct(self, loan: Loan) -> Bool {
  @terms(loan) is some(terms) and terms.mode == :direct
}
