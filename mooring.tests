// Makes the same random calls on the heap and its model, and compares all that a host can see.
// A twin heap gets the same calls, and each is now and then given something that the other made.
// This is beside mooring.stet so that it can tune the heap.

import random { Rng }
import ./tests/model { Model, Stretch }

// Handles, scopes, loans and tickets go by their numbers in the model. The twin's 0 is -1, its 1 is
// -2, and so on.
type Step =
  | open
  | close(Int, List<Int>)
  | allocate(Shape)
  | allocate_now(Shape)
  | link(Int, Int, Int?)
  | follow(Int, Int)
  | write(Int, Int, List<u8>)
  | borrow(Int, Text, Mode, Access)
  | borrow_part(Int, Stretch, Text, Mode, Access)
  | change_access(Int, Access)
  | paint(Int, u8)
  | transform(Int, Int, u8)
  | end(Int)
  | redeem(Int)
  | cancel(Int)
  | collect

const shared_names: List<Text> = ["", "filter", "Filter", "filter "]

type Host {
  heap: ScriptHeap,
  handles: List<Handle> = [],
  scopes: List<Scope> = [],
  loans: List<Loan> = [],
  tickets: List<Ticket> = [],
}

test "the heap agrees with its model" (seed: u32, extra_room: u8) {
  compare(seed, extra_room, random_step)
}

test "the heap agrees with its model when a few arrays are lent in many parts" (
  seed: u32,
  extra_room: u8,
) {
  compare(seed, extra_room, random_step_with_parts)
}

fn compare(seed: u32, extra_room: u8, next_step: fn(edit Rng, Model) -> Step?) {
  capacity = 200 + 4 * Int(extra_room)
  var rng = random.new(seed), plain = Model { capacity }
  var host = Host { heap: ScriptHeap.tuned(capacity, random_tuning(edit rng)) }
  var twin = Host { heap: ScriptHeap.tuned(capacity, Tuning {}) }

  // With a head start, the twin's handles look like the host's scopes, or like its later handles.
  for _ in 0..rng.below(2) { _ = twin.heap.open_scope() }
  for _ in 0..500 {
    step = next_step(edit rng, plain) else continue
    pinned = pinned_addresses(host, plain)
    refusal = refusal_of(() => host.run(step, twin))
    expected = refusal_of(() => run_model(edit plain, step))
    expect refusal == expected
    expect refusal_of(() => twin.run(step, host)) == expected
    expect_same_state(host, plain)
    expect_same_objects(host, plain)
    expect_same_part(edit rng, host, plain)
    for loan, address in pinned_addresses(host, plain) {
      if pinned.get(loan) is some(before) { expect address == before }
    }
  }

  expect_same_state(twin, plain)
  expect_nothing_shown(host.heap, twin)
  expect_nothing_shown(twin.heap, host)
}

fn random_tuning(edit rng: Rng) -> Tuning {
  if rng.below(8) == 0 { return Tuning {} }
  Tuning {
    large_array: 1 + rng.below(40),
    nursery: rng.below(100),
    sweeps_skipped: rng.below(2),
    bytes_per_visit: rng.below(4),
    crowd: 1 + rng.below(20),
  }
}

// Where each direct loan's array is, if a handle can still tell us.
fn pinned_addresses(host: Host, plain: Model) -> Map<Int, Int> {
  var addresses = Map<Int, Int>()
  for loan in plain.direct_loans() {
    for number, held in plain.handles {
      if held.object == plain.loans[loan].object and plain.is_live(number) {
        addresses[loan] = host.heap.address(host.handles[number])
      }
    }
  }

  addresses
}

fn expect_same_state(host: Host, plain: Model) {
  heap = host.heap
  expect heap.used() == plain.used() and heap.collections == plain.collections
  expect heap.is_collection_waiting == plain.is_waiting
  expect host.handles.size == plain.handles.size and host.tickets.size == plain.requests.size
  addresses = plain.addresses()
  for number, handle in host.handles {
    expect heap.is_live(handle) == plain.is_live(number)
    if plain.is_live(number) {
      expect heap.address(handle) == addresses[plain.handles[number].object]
      expect heap.shape(handle) == plain.shape(number)
      expect reading(() => copy heap.read(handle)) == reading(() => plain.read(number))
    }
  }

  for number in plain.open_loans {
    expect host.loans[number].mode == plain.loans[number].mode
    expect heap.readable(host.loans[number]) == plain.bytes_of(plain.loans[number])
  }

  for name in shared_names + plain.loans.last_items(4).map(loan => loan.name) {
    expect heap.loans_of(name) == plain.loans_of(name).map(number => host.loans[number])
  }

  for number, ticket in host.tickets {
    if plain.requests[number].state != :spent {
      expect heap.holdups(ticket) == plain.holdups(number)
    } else {
      expect heap.holdups(ticket) fails :spent_ticket
    }
  }
}

fn expect_same_part(edit rng: Rng, host: Host, plain: Model) {
  number = pick(edit rng, live_handles(plain), plain.handles.size) else return
  if number < 0 { return }
  part = random_part(edit rng, plain, number)
  expect reading(() => copy host.heap.read_part(host.handles[number], part.start, part.length))
    == reading(() => plain.read_part(number, part))
}

// The calls that only read, on all that another heap has made, live or not.
fn expect_nothing_shown(heap: ScriptHeap, other: Host) {
  for handle in other.handles {
    expect not heap.is_live(handle)
    expect heap.address(handle) fails :wrong_heap
    expect heap.shape(handle) fails :wrong_heap
    expect heap.read(handle) fails :wrong_heap
    expect heap.read_part(handle, 0, 0) fails :wrong_heap
  }

  for loan in other.loans { expect heap.readable(loan) fails :wrong_heap }
  for ticket in other.tickets { expect heap.holdups(ticket) fails :wrong_heap }
}

// Looks inside the heap at all that's reachable, since random calls seldom follow a long path.
fn expect_same_objects(host: Host, plain: Model) {
  space = host.heap.space
  addresses = plain.addresses()
  var offsets = Map<Int, Offset>(), pending = roots(host, plain)
  while pending.pop() is some((number, offset)) {
    if offsets.put(number, offset) is some(earlier) {
      expect offset == earlier
      continue
    }

    object = plain.objects[number]
    expect space.address(offset) == addresses[number]
    if object.is_record {
      expect space.shape(offset) == :record(object.fields.size)
      for index, field in object.fields {
        expect (space.field(offset, index) == nil) == (field is none)
        if field is some(target) { pending.push((target, space.field(offset, index))) }
      }
    } else {
      expect space.shape(offset) == :array(object.bytes.size)
      for access in Access.all {
        expect space.allows(offset, access) == plain.whole_loans_allow(number, access)
      }

      // The model already has the writes that are still in a copy.
      var expected = copy object.bytes
      for loan in plain.loans_on(number) {
        if loan.mode == :copied and loan.access == :read_write {
          for at in plain.positions(loan) { expected[at] = space.bytes(offset)[at] }
        }
      }

      expect space.bytes(offset) == expected
    }
  }
}

// Each object that a handle, a loan or a ticket holds: its number in the model, and its offset.
fn roots(host: Host, plain: Model) -> List<(Int, Offset)> {
  var found = List<(Int, Offset)>()
  for number, handle in host.handles {
    if host.heap.scopes.get(handle) is some(offset) {
      found.push((plain.handles[number].object, offset))
    }
  }

  for number, loan in host.loans {
    terms = host.heap.loans.terms(loan)
    expect (terms is not none) == plain.open_loans.has(number)
    if terms is some(open) { found.push((plain.loans[number].object, open.array)) }
  }

  for number, request in plain.requests {
    match (host.heap.tickets.progress(host.tickets[number]), request.state) {
      (some(:granted(offset)), :granted(object)) => found.push((object, offset))
      (some(:waiting), :waiting) | (some(:no_room), :no_room) | (none, :spent) => {}
      else => panic("ticket {number} isn't at the same stage as the model's")
    }
  }

  found
}

fn refusal_of(attempt: fn() fails Refusal) -> Refusal? {
  attempt() catch why { return why }
  none
}

type Reading = bytes(List<u8>) | refused(Refusal)

fn reading(attempt: fn() -> List<u8> fails Refusal) -> Reading {
  Reading.bytes(attempt()) catch why { Reading.refused(why) }
}

fn numbered<T: Copy>(number: Int, own: [T], twins: [T]) -> T {
  if number >= 0 { own[number] } else { twins[-1 - number] }
}

fn Host.handle(self, number: Int, twin: Host) -> Handle { numbered(number, @handles, twin.handles) }
fn Host.scope(self, number: Int, twin: Host) -> Scope { numbered(number, @scopes, twin.scopes) }
fn Host.loan(self, number: Int, twin: Host) -> Loan { numbered(number, @loans, twin.loans) }
fn Host.ticket(self, number: Int, twin: Host) -> Ticket { numbered(number, @tickets, twin.tickets) }

fn Host.run(edit self, step: Step, twin: Host) fails Refusal {
  match step {
    :open => @scopes.push(@heap.open_scope())
    :close(scope, passing) => match passing.map(handle => @handle(handle, twin)) {
      [] => @heap.close_scope(@scope(scope, twin))
      [handle] => @handles.push(@heap.close_scope_passing(@scope(scope, twin), handle))
      several => @handles.append(@heap.close_scope_passing_all(@scope(scope, twin), several))
    }
    :allocate(shape) => match @heap.allocate(shape) {
      :ready(handle) => @handles.push(handle)
      :queued(ticket) => @tickets.push(ticket)
    }
    :allocate_now(shape) => @handles.push(@heap.allocate_now(shape))
    :link(record, index, target) =>
      @heap.set_field(@handle(record, twin), index, target.map(handle => @handle(handle, twin)))
    :follow(record, index) => if @heap.field(@handle(record, twin), index) is some(handle) {
      @handles.push(handle)
    }
    :write(array, at, bytes) => @heap.write(@handle(array, twin), at, bytes)
    :borrow(array, name, mode, access) =>
      @loans.push(@heap.borrow(@handle(array, twin), name, mode, access))
    :borrow_part(array, Stretch { start, length }, name, mode, access) =>
      @loans.push(@heap.borrow_part(@handle(array, twin), start, length, name, mode, access))
    :change_access(loan, access) => @heap.change_access(@loan(loan, twin), access)
    :paint(loan, value) => speckle(edit @heap.writable(@loan(loan, twin)), value)
    :transform(source, target, value) => @heap.transform(
      @loan(source, twin),
      @loan(target, twin),
      (input, edit output) => blend(input, edit output, value),
    )
    :end(loan) => @heap.end_borrow(@loan(loan, twin))
    :redeem(ticket) => if @heap.redeem(@ticket(ticket, twin)) is some(handle) {
      @handles.push(handle)
    }
    :cancel(ticket) => @heap.cancel(@ticket(ticket, twin))
    :collect => @heap.collect()
  }
}

fn run_model(edit plain: Model, step: Step) fails Refusal {
  match step {
    :open => plain.open()
    :close(scope, passing) => plain.close(scope, passing)
    :allocate(shape) => plain.allocate(shape, can_wait: true)
    :allocate_now(shape) => plain.allocate(shape, can_wait: false)
    :link(record, index, target) => plain.link(record, index, target)
    :follow(record, index) => plain.follow(record, index)
    :write(array, at, bytes) => plain.write(array, at, bytes)
    :borrow(array, name, mode, access) => plain.borrow(array, none, name, mode, access)
    :borrow_part(array, part, name, mode, access) => plain.borrow(array, part, name, mode, access)
    :change_access(loan, access) => plain.change_access(loan, access)
    :paint(loan, value) => plain.paint(loan, (edit bytes) => speckle(edit bytes, value))
    :transform(source, target, value) =>
      plain.transform(source, target, (input, edit output) => blend(input, edit output, value))
    :end(loan) => plain.end(loan)
    :redeem(ticket) => plain.redeem(ticket)
    :cancel(ticket) => plain.cancel(ticket)
    :collect => plain.collect()
  }
}

// Changes only some bytes, each by a different amount, so that a lost or shifted byte shows.
fn speckle(edit bytes: [u8], value: u8) {
  for at in value % 3..bytes.size by 1 + value % 4 { bytes[at] +%= value +% u8.wrap(at) }
}

// Depends on every byte of the input and on its size. It sometimes fails after it has written.
fn blend(input: [u8], edit output: [u8], value: u8) fails Refusal {
  speckle(edit output, value +% u8.wrap(input.size))
  if output.is_empty() { return }
  for at, byte in input { output[at % output.size] +%= byte }
  if value < 32 { fail :out_of_bounds }
}

fn live_handles(plain: Model) -> List<Int> {
  List.filled_by(plain.handles.size, number => number).filter(number => plain.is_live(number))
}

// Returns none if the step that it chose has nothing to work on yet.
fn random_step(edit rng: Rng, plain: Model) -> Step? {
  live = live_handles(plain)
  handle = pick(edit rng, live, plain.handles.size)
  other = pick(edit rng, live, plain.handles.size)
  scope = pick(edit rng, plain.open_scopes, plain.scope_count)
  loan = pick(edit rng, plain.open_loans, plain.loans.size)
  other_loan = pick(edit rng, plain.open_loans.filter(open => open != loan), plain.loans.size)
  ticket = pick(edit rng, [], plain.requests.size)
  (index, value) = (random_index(edit rng), u8(rng.below(256)))
  name = random_name(edit rng, plain)

  // A handle outside every scope is never released, and too many would fill the heap for good.
  if plain.open_scopes.is_empty() and rng.below(8) > 0 { return :open }
  match rng.below(39) {
    0..=2 => :open
    3..=4 => :close(try scope, copy [try handle, try other, try handle][..rng.below(4)])
    5..=10 => :allocate(random_shape(edit rng, plain.capacity))
    11 => :allocate_now(random_shape(edit rng, plain.capacity))
    12..=15 => :link(try handle, index, if value < 32 { none } else { other })
    16..=17 => :follow(try handle, index)
    18 | 31 => :write(try handle, index, List.filled_by(rng.below(10), _ => u8(rng.below(256))))
    19..=22 => :borrow(
      try handle,
      name,
      if value < 64 { :copied } else { :direct },
      try rng.choice(Access.all),
    )
    23..=24 => :paint(try loan, value)
    25..=26 => :end(try loan)
    27..=29 => :redeem(try ticket)
    30 => :cancel(try ticket)
    32..=34 => :transform(try other_loan, try loan, value)
    35..=37 => :change_access(try loan, try rng.choice(Access.all))
    else => :collect
  }
}

// Half of its steps are about parts, mostly of the two newest arrays, so that those often meet.
fn random_step_with_parts(edit rng: Rng, plain: Model) -> Step? {
  if rng.below(2) == 0 { return random_step(edit rng, plain) }
  arrays = live_handles(plain).filter(number => plain.shape(number) is :array(_))
  array = try pick(edit rng, arrays.last_items(2), plain.handles.size)
  loan = pick(edit rng, plain.open_loans, plain.loans.size)
  other_loan = pick(edit rng, plain.open_loans.filter(open => open != loan), plain.loans.size)
  (part, value) = (random_part(edit rng, plain, array), u8(rng.below(256)))
  name = random_name(edit rng, plain)
  match rng.below(19) {
    0..=6 => :borrow_part(array, part, name, try rng.choice(Mode.all), try rng.choice(Access.all))
    7 => :write(array, part.start, List.filled(rng.below(4), value))
    8..=9 => :paint(try loan, value)
    10..=11 => :transform(try other_loan, try loan, value)
    12..=14 => :change_access(try loan, try rng.choice(Access.all))
    else => :end(try loan)
  }
}

// Half of the loans have a name of their own, and the rest share a few that look alike.
fn random_name(edit rng: Rng, plain: Model) -> Text {
  if rng.below(2) == 0 {
    "filter {plain.loans.size}"
  } else {
    shared_names[rng.below(shared_names.size)]
  }
}

// It's usually inside the array, and may be empty or cover all of it.
fn random_part(edit rng: Rng, plain: Model, handle: Int) -> Stretch {
  if handle >= 0 and plain.shape(handle) is :array(size) and rng.below(8) > 0 {
    if rng.below(16) == 0 { return Stretch { start: 0, length: size } }
    start = rng.below(size + 1)
    return Stretch { start, length: rng.below(size - start + 2) }
  }

  Stretch { start: random_index(edit rng), length: random_index(edit rng) }
}

fn random_index(edit rng: Rng) -> Int {
  match rng.below(32) {
    0 => Int.min_value()
    1 => Int.max_value()
    2..=4 => -1 - rng.below(9)
    5..=8 => rng.below(24)
    else => rng.below(3)
  }
}

// Usually picks one of the likely numbers, and sometimes any that's below `count`. Now and then
// it takes the twin's thing of that number.
fn pick(edit rng: Rng, likely: [Int], count: Int) -> Int? {
  if count == 0 { return none }
  is_any = likely.is_empty() or rng.below(8) == 0
  number = if is_any { rng.below(count) } else { try rng.choice(likely) }
  if rng.below(16) == 0 { -1 - number } else { number }
}

fn random_shape(edit rng: Rng, capacity: Int) -> Shape {
  match rng.below(8) {
    0..=2 => :record(rng.below(5))
    3..=5 => :array(rng.below(20))
    6 => :array(rng.below(capacity / 3))
    else => :array(rng.below(capacity))
  }
}
