// A plain version of the heap, which calls none of its code. Nothing moves, nothing is reused, and
// a borrower always writes in place. Each thing is known by its number, in order of creation.
// A negative number is something that another heap made.

import mooring { Access, Holdup, Mode, Refusal, Shape }

pub data Object { is_record: Bool, bytes: List<u8>, fields: List<Int?>, is_collected: Bool = false }
pub data Held { object: Int, scope: Int? }
pub data Borrow { object: Int, mode: Mode, access: Access }
pub data Request { shape: Shape, blockers: List<Int>, state: State = :waiting }
pub type State = waiting | granted(Int) | no_room | spent

pub data Model {
  capacity: Int,
  objects: List<Object> = [],
  handles: List<Held> = [],
  scope_count: Int = 0,
  open_scopes: List<Int> = [],
  loans: List<Borrow> = [],
  open_loans: List<Int> = [],
  ended_loans: List<Int> = [],
  requests: List<Request> = [],
  is_waiting: Bool = false,
  collections: Int = 0,
}

fn blank(shape: Shape) -> Object {
  match shape {
    :array(size) => Object { is_record: false, bytes: List.filled(size, u8(0)), fields: [] }
    :record(size) => Object { is_record: true, bytes: [], fields: List.filled(size, none) }
  }
}

fn refuse_foreign(number: Int) fails Refusal {
  if number < 0 { fail :wrong_heap }
}

fn Object.size(self) -> Int { 8 + @bytes.size.round_up(8) + 8 * @fields.size }

pub fn Model.used(self) -> Int {
  @objects.sum(object => if object.is_collected { 0 } else { object.size() })
}

// Objects lie end to end in the order that they were made, and an address is that of the contents.
pub fn Model.addresses(self) -> List<Int> {
  var used = 0
  @objects.map(object => {
    address = used + 8
    if not object.is_collected { used += object.size() }
    address
  })
}

pub fn Model.shape(self, handle: Int) -> Shape {
  object = @objects[@handles[handle].object]
  if object.is_record { :record(object.fields.size) } else { :array(object.bytes.size) }
}

pub fn Model.is_live(self, handle: Int) -> Bool {
  @open_scopes.has(@handles[handle].scope else return true)
}

fn Model.object(self, handle: Int) -> Int fails Refusal {
  refuse_foreign(handle)
  if not @is_live(handle) { fail :released_handle }
  @handles[handle].object
}

fn Model.hold(edit self, object: Int) { @handles.push(Held { object, scope: @open_scopes.last() }) }

pub fn Model.open(edit self) {
  @open_scopes.push(@scope_count)
  @scope_count += 1
}

pub fn Model.close(edit self, scope: Int, passing: [Int]) fails Refusal {
  objects = passing.map(handle => @object(handle))
  refuse_foreign(scope)
  @open_scopes.truncate(@open_scopes.find(scope) else fail :closed_scope)
  for object in objects { @hold(object) }
}

fn Model.record(self, handle: Int, index: Int) -> Int fails Refusal {
  object = @object(handle)
  if not @objects[object].is_record { fail :not_a_record }
  if index < 0 or index >= @objects[object].fields.size { fail :out_of_bounds }
  object
}

pub fn Model.follow(edit self, handle: Int, index: Int) {
  if @objects[@record(handle, index)].fields[index] is some(target) { @hold(target) }
}

pub fn Model.link(edit self, handle: Int, index: Int, target: Int?) {
  record = @record(handle, index)
  @objects[record].fields[index] = target.map(other => @object(other))
}

fn Model.array(self, handle: Int, access: Access) -> Int fails Refusal {
  object = @object(handle)
  if @objects[object].is_record { fail :not_an_array }
  if not @allows(object, access) { fail :already_borrowed }
  object
}

pub fn Model.loans_of(self, object: Int) -> List<Borrow> {
  @open_loans.map(loan => @loans[loan]).filter(loan => loan.object == object)
}

pub fn Model.allows(self, object: Int, access: Access) -> Bool {
  @loans_of(object).all(loan => access == :read_only and loan.access == :read_only)
}

pub fn Model.read(self, handle: Int) -> List<u8> { @objects[@array(handle, :read_only)].bytes }

pub fn Model.write(edit self, handle: Int, at: Int, bytes: [u8]) fails Refusal {
  array = @array(handle, :read_write)
  if at < 0 or i128(at) + bytes.size > @objects[array].bytes.size { fail :out_of_bounds }
  for i, byte in bytes { @objects[array].bytes[at + i] = byte }
}

pub fn Model.borrow(edit self, handle: Int, prefer: Mode, access: Access) {
  object = @array(handle, access)
  @open_loans.push(@loans.size)
  @loans.push(Borrow { object, mode: if @is_waiting { :copied } else { prefer }, access })
}

fn Model.lent(self, loan: Int, access: Access) -> Int fails Refusal {
  refuse_foreign(loan)
  if not @open_loans.has(loan) { fail :ended_loan }
  if access == :read_write and @loans[loan].access == :read_only { fail :read_only_loan }
  @loans[loan].object
}

pub fn Model.paint(edit self, loan: Int, filter: fn(edit [u8])) fails Refusal {
  array = @lent(loan, :read_write)
  filter(edit @objects[array].bytes)
}

pub fn Model.transform(
  edit self,
  source: Int,
  target: Int,
  filter: fn([u8], edit [u8]) fails Refusal,
) fails Refusal {
  input = copy @objects[@lent(source, :read_only)].bytes
  array = @lent(target, :read_write)
  if source == target { fail :already_borrowed }
  filter(input, edit @objects[array].bytes)
}

pub fn Model.end(edit self, loan: Int) fails Refusal {
  refuse_foreign(loan)
  @open_loans.remove(@open_loans.find(loan) else fail :ended_loan)
  @ended_loans.push(loan)
  if @is_waiting { @collect() }
}

pub fn Model.direct_loans(self) -> List<Int> {
  @open_loans.filter(loan => @loans[loan].mode == :direct)
}

pub fn Model.collect(edit self) {
  @is_waiting = not @direct_loans().is_empty()
  if @is_waiting { return }
  @collections += 1
  reached = @reachable()
  for number, edit object in @objects { object.is_collected = not reached.has(number) }
  for ticket in 0..@requests.size {
    if @requests[ticket].state != :waiting { continue }
    placed = @place(@requests[ticket].shape)
    @requests[ticket].state = if placed is some(object) { :granted(object) } else { :no_room }
  }
}

fn Model.reachable(self) -> Set<Int> {
  var pending = @open_loans.map(loan => @loans[loan].object), reached = Set<Int>()
  for handle, held in @handles {
    if @is_live(handle) { pending.push(held.object) }
  }

  for request in @requests {
    if request.state is :granted(object) { pending.push(object) }
  }

  while pending.pop() is some(object) {
    if reached.add(object) {
      pending.append(@objects[object].fields.filter_map(field => field))
    }
  }

  reached
}

fn Model.place(edit self, shape: Shape) -> Int? {
  if @used() + blank(shape).size() > @capacity { return none }
  @objects.push(blank(shape))
  @objects.size - 1
}

pub fn Model.allocate(edit self, shape: Shape, can_wait: Bool) fails Refusal {
  if blank(shape).size() > @capacity { fail :out_of_memory }
  if @used() + blank(shape).size() > @capacity {
    @collect()
    if @is_waiting and not can_wait { fail :must_wait }
    if @is_waiting {
      @requests.push(Request { shape, blockers: @direct_loans() })
      return
    }
  }

  @hold(@place(shape) else fail :out_of_memory)
}

pub fn Model.redeem(edit self, ticket: Int) fails Refusal {
  refuse_foreign(ticket)
  state = @requests[ticket].state
  if state == :waiting { return }
  @cancel(ticket)
  :granted(object) = state else fail :out_of_memory
  @hold(object)
}

pub fn Model.cancel(edit self, ticket: Int) fails Refusal {
  refuse_foreign(ticket)
  if @requests[ticket].state == :spent { fail :spent_ticket }
  @requests[ticket].state = :spent
}

pub fn Model.holdups(self, ticket: Int) -> List<Holdup> {
  blockers = (@ended_loans + @open_loans).filter(loan => @requests[ticket].blockers.has(loan))
  blockers.map(loan => Holdup { borrower: "filter {loan}", has_ended: @ended_loans.has(loan) })
}
