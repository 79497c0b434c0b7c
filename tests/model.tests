// A plain version of the heap, which calls none of its code. Nothing moves, nothing is reused, and
// a borrower always writes in place. Each thing is known by its number, in order of creation.
// A negative number is something that another heap made.

import mooring { Access, Holdup, Mode, Refusal, Shape }

pub data Object { is_record: Bool, bytes: List<u8>, fields: List<Int?>, is_collected: Bool = false }
pub data Held { object: Int, scope: Int? }
pub data Stretch { start: Int, length: Int }
pub data Borrow { object: Int, part: Stretch?, name: Text, mode: Mode, access: Access }
pub data Request { shape: Shape, blockers: List<Int>, state: State = :waiting }
pub type State = waiting | granted(Int) | no_room | spent

pub data Model {
  capacity: Int,
  objects: List<Object> = [],
  handles: List<Held> = [],
  scope_count: Int = 0,
  open_scopes: List<Int> = [],
  loans: List<Borrow> = [],
  open_loans: List<Int> = [],
  ended_loans: List<Int> = [],
  requests: List<Request> = [],
  is_waiting: Bool = false,
  collections: Int = 0,
}

fn blank(shape: Shape) -> Object {
  match shape {
    :array(size) => Object { is_record: false, bytes: List.filled(size, u8(0)), fields: [] }
    :record(size) => Object { is_record: true, bytes: [], fields: List.filled(size, none) }
  }
}

fn refuse_foreign(number: Int) fails Refusal {
  if number < 0 { fail :wrong_heap }
}

fn Object.size(self) -> Int { 8 + @bytes.size.round_up(8) + 8 * @fields.size }

pub fn Model.used(self) -> Int {
  @objects.sum(object => if object.is_collected { 0 } else { object.size() })
}

// Objects lie end to end in the order that they were made, and an address is that of the contents.
pub fn Model.addresses(self) -> List<Int> {
  var used = 0
  @objects.map(object => {
    address = used + 8
    if not object.is_collected { used += object.size() }
    address
  })
}

pub fn Model.shape(self, handle: Int) -> Shape {
  object = @objects[@handles[handle].object]
  if object.is_record { :record(object.fields.size) } else { :array(object.bytes.size) }
}

pub fn Model.is_live(self, handle: Int) -> Bool {
  @open_scopes.has(@handles[handle].scope else return true)
}

fn Model.object(self, handle: Int) -> Int fails Refusal {
  refuse_foreign(handle)
  if not @is_live(handle) { fail :released_handle }
  @handles[handle].object
}

fn Model.hold(edit self, object: Int) { @handles.push(Held { object, scope: @open_scopes.last() }) }

pub fn Model.open(edit self) {
  @open_scopes.push(@scope_count)
  @scope_count += 1
}

pub fn Model.close(edit self, scope: Int, passing: [Int]) fails Refusal {
  objects = passing.map(handle => @object(handle))
  refuse_foreign(scope)
  @open_scopes.truncate(@open_scopes.find(scope) else fail :closed_scope)
  for object in objects { @hold(object) }
}

fn Model.record(self, handle: Int, index: Int) -> Int fails Refusal {
  object = @object(handle)
  if not @objects[object].is_record { fail :not_a_record }
  if index < 0 or index >= @objects[object].fields.size { fail :out_of_bounds }
  object
}

pub fn Model.follow(edit self, handle: Int, index: Int) {
  if @objects[@record(handle, index)].fields[index] is some(target) { @hold(target) }
}

pub fn Model.link(edit self, handle: Int, index: Int, target: Int?) {
  record = @record(handle, index)
  @objects[record].fields[index] = target.map(other => @object(other))
}

// Finds an array, in order to use a part of it, or else the whole.
fn Model.array(self, handle: Int, part: Stretch?, access: Access) -> Int fails Refusal {
  object = @object(handle)
  if @objects[object].is_record { fail :not_an_array }
  if not @whole_loans_allow(object, access) { fail :already_borrowed }
  if part is some(Stretch { start, length }) {
    if start < 0 or length < 0 or i128(start) + length > @objects[object].bytes.size {
      fail :out_of_bounds
    }
  }

  for rival in @rivals(object, access) {
    wanted = part else fail :already_borrowed
    if @positions(rival).any(at => wanted.positions().has(at)) { fail :already_borrowed }
  }

  object
}

fn Stretch.positions(self) -> List<Int> { List.filled_by(@length, i => @start + i) }

// Where in its array each of a loan's bytes is.
pub fn Model.positions(self, loan: Borrow) -> List<Int> {
  (loan.part else Stretch { start: 0, length: @objects[loan.object].bytes.size }).positions()
}

pub fn Model.bytes_of(self, loan: Borrow) -> List<u8> {
  @positions(loan).map(at => @objects[loan.object].bytes[at])
}

pub fn Model.loans_on(self, object: Int) -> List<Borrow> {
  @open_loans.map(loan => @loans[loan]).filter(loan => loan.object == object)
}

fn Model.rivals(self, object: Int, access: Access) -> List<Borrow> {
  @loans_on(object).filter(loan => access == :read_write or loan.access == :read_write)
}

pub fn Model.whole_loans_allow(self, object: Int, access: Access) -> Bool {
  @rivals(object, access).all(loan => loan.part is not none)
}

pub fn Model.read(self, handle: Int) -> List<u8> {
  @objects[@array(handle, none, :read_only)].bytes
}

pub fn Model.read_part(self, handle: Int, part: Stretch) -> List<u8> {
  array = @array(handle, part, :read_only)
  part.positions().map(at => @objects[array].bytes[at])
}

pub fn Model.write(edit self, handle: Int, at: Int, bytes: [u8]) fails Refusal {
  array = @array(handle, Stretch { start: at, length: bytes.size }, :read_write)
  for i, byte in bytes { @objects[array].bytes[at + i] = byte }
}

pub fn Model.borrow(
  edit self,
  handle: Int,
  part: Stretch?,
  name: Str,
  prefer: Mode,
  access: Access,
) {
  object = @array(handle, part, access)
  @open_loans.push(@loans.size)
  mode = if @is_waiting { Mode.copied } else { prefer }
  @loans.push(Borrow { object, part, name, mode, access })
}

pub fn Model.loans_of(self, name: Str) -> List<Int> {
  @open_loans.filter(loan => @loans[loan].name == name)
}

fn Model.lent(self, loan: Int, access: Access) -> Borrow fails Refusal {
  refuse_foreign(loan)
  if not @open_loans.has(loan) { fail :ended_loan }
  if access == :read_write and @loans[loan].access == :read_only { fail :read_only_loan }
  @loans[loan]
}

// A writer has to be the only borrower of its bytes, and a whole loan meets every part.
pub fn Model.change_access(edit self, loan: Int, access: Access) fails Refusal {
  own = @lent(loan, :read_only)
  for number in @open_loans {
    other = @loans[number]
    if access == :read_only or number == loan or other.object != own.object { continue }
    if own.part is none or other.part is none { fail :already_borrowed }
    if @positions(other).any(at => @positions(own).has(at)) { fail :already_borrowed }
  }

  @loans[loan].access = access
}

pub fn Model.paint(edit self, loan: Int, filter: fn(edit [u8]) fails Refusal) fails Refusal {
  Borrow { object, part, .. } = @lent(loan, :read_write)
  edit bytes = @objects[object].bytes
  if part is some(Stretch { start, length }) {
    filter(edit bytes[start..][..length])
  } else {
    filter(edit bytes)
  }
}

pub fn Model.transform(
  edit self,
  source: Int,
  target: Int,
  filter: fn([u8], edit [u8]) fails Refusal,
) fails Refusal {
  input = @bytes_of(@lent(source, :read_only))
  _ = @lent(target, :read_write)
  if source == target { fail :already_borrowed }
  @paint(target, (edit output) => filter(input, edit output))
}

pub fn Model.end(edit self, loan: Int) fails Refusal {
  refuse_foreign(loan)
  @open_loans.remove(@open_loans.find(loan) else fail :ended_loan)
  @ended_loans.push(loan)
  if @is_waiting { @collect() }
}

pub fn Model.direct_loans(self) -> List<Int> {
  @open_loans.filter(loan => @loans[loan].mode == :direct)
}

pub fn Model.collect(edit self) {
  @is_waiting = not @direct_loans().is_empty()
  if @is_waiting { return }
  @collections += 1
  reached = @reachable()
  for number, edit object in @objects { object.is_collected = not reached.has(number) }
  for ticket in 0..@requests.size {
    if @requests[ticket].state != :waiting { continue }
    placed = @place(@requests[ticket].shape)
    @requests[ticket].state = if placed is some(object) { :granted(object) } else { :no_room }
  }
}

fn Model.reachable(self) -> Set<Int> {
  var pending = @open_loans.map(loan => @loans[loan].object), reached = Set<Int>()
  for handle, held in @handles {
    if @is_live(handle) { pending.push(held.object) }
  }

  for request in @requests {
    if request.state is :granted(object) { pending.push(object) }
  }

  while pending.pop() is some(object) {
    if reached.add(object) {
      pending.append(@objects[object].fields.filter_map(field => field))
    }
  }

  reached
}

fn Model.place(edit self, shape: Shape) -> Int? {
  if @used() + blank(shape).size() > @capacity { return none }
  @objects.push(blank(shape))
  @objects.size - 1
}

pub fn Model.allocate(edit self, shape: Shape, can_wait: Bool) fails Refusal {
  if blank(shape).size() > @capacity { fail :out_of_memory }
  if @used() + blank(shape).size() > @capacity {
    @collect()
    if @is_waiting and not can_wait { fail :must_wait }
    if @is_waiting {
      @requests.push(Request { shape, blockers: @direct_loans() })
      return
    }
  }

  @hold(@place(shape) else fail :out_of_memory)
}

pub fn Model.redeem(edit self, ticket: Int) fails Refusal {
  refuse_foreign(ticket)
  state = @requests[ticket].state
  if state == :waiting { return }
  @cancel(ticket)
  :granted(object) = state else fail :out_of_memory
  @hold(object)
}

pub fn Model.cancel(edit self, ticket: Int) fails Refusal {
  refuse_foreign(ticket)
  if @requests[ticket].state == :spent { fail :spent_ticket }
  @requests[ticket].state = :spent
}

pub fn Model.holdups(self, ticket: Int) -> List<Holdup> {
  blockers = (@ended_loans + @open_loans).filter(loan => @requests[ticket].blockers.has(loan))
  blockers.map(loan => Holdup { borrower: @loans[loan].name, has_ended: @ended_loans.has(loan) })
}
