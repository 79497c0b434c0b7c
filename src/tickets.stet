// The allocations that had to wait for a collection, and who held them up.

import ./heap_id { HeapId }
import ./moves { Moves }
import ./refusal { Refusal }
import ./space { Offset, Shape, Space, is_blank }

// Stands for one queued allocation. Its id is never used again.
pub type Ticket { heap: HeapId, id: Int }

// A direct borrow that was open when an allocation was queued.
pub data Holdup { borrower: Text, has_ended: Bool }

// No direct borrow begins while a collection waits. So all who wait for it can share one list of
// the borrowers that have finished, and each only notes how many had finished before it came.
type Request { finished_before: Size, state: State }

// An answer has no object if there wasn't room.
type State = waiting(Shape) | answered(Offset?, Frozen<List<Text>>)

pub type Progress = waiting | granted(Offset) | no_room

pub type Tickets {
  pub readonly heap: HeapId,
  requests: Map<Int, Request> = Map(),
  finished: List<Text> = [],  // The direct borrowers that have finished during the current wait.
  first_waiting_id: Int = 0,
  next_id: Int = 0,
}
  claim @first_waiting_id <= @next_id
  claim every id, request in @requests {
    id < @next_id and (request.state is :waiting(_)) == (id >= @first_waiting_id)
  }
  claim every _, request in @requests {
    request.state is not :waiting(_) or request.finished_before <= @finished.size
  }

pub fn Tickets.new(heap: HeapId) -> Tickets { Tickets { heap } }

pub fn Tickets.queue(edit self, shape: Shape) -> Ticket {
  claim @is_waiting(result) and (old self).progress(result) is none and @ended_names(result) == []
  claim @line() == (old self).line() + [some(shape)]
    and @place_in_line(result) == (old self).line().size

  id = @next_id
  @next_id += 1
  @requests[id] = Request { finished_before: @finished.size, state: :waiting(shape) }
  Ticket { heap: @heap, id }
}

// Records the end of a direct borrow that a collection was waiting for.
pub fn Tickets.note_finished(edit self, take borrower: Text) {
  claim every ticket: Ticket {
    @ended_names(ticket)
      == (old self).ended_names(ticket) + if @is_waiting(ticket) { [borrower] } else { [] }
  }

  @finished.push(borrower)
}

// Answers the waiting requests, oldest first. One that doesn't fit doesn't stop those behind it.
pub fn Tickets.answer_all(edit self, edit space: Space) {
  proved require space.is_sound(), @are_in(space)
  claim space.is_sound() and not @has_waiting() and @are_in(space)
  claim @answer((old self).line(), old @first_waiting_id, (old space).used(), space)
  claim every ticket: Ticket { @ended_names(ticket) == (old self).ended_names(ticket) }
  claim every ticket: Ticket {
    (old self).is_waiting(ticket) or @progress(ticket) == (old self).progress(ticket)
  }

  claim space.is_unmoved_from(old space)
    and space.has_same_objects(old space)
    and space.has_same_locks(old space)

  finished = Frozen.of(replace(edit @finished, []))
  spec line = (old self).line()
  for id in @first_waiting_id..@next_id {
    invariant space.is_sound() and space.capacity() == (old space).capacity()
    invariant space.used()
      == used_after(line, id - @first_waiting_id, (old space).used(), space.capacity())
    invariant every other: Int {
      if (old @requests).get(other) is some(was) and was.state is :waiting(shape) and other < id {
        @requests.get(other) is some(now)
          and now.finished_before == was.finished_before
          and now.state is :answered(object, names)
          and names.value == old @finished
          and is_answer(
            object,
            shape,
            used_after(line, other - @first_waiting_id, (old space).used(), space.capacity()),
            space,
          )
      } else {
        identical(@requests.get(other), (old @requests).get(other))
      }
    }

    invariant every other, request in @requests {
      other < @next_id and (request.state is :waiting(_)) == (other >= id)
    }

    invariant space.is_unmoved_from(old space)
      and space.has_same_objects(old space)
      and space.has_same_locks(old space)

    // A canceled request leaves a gap in the ids.
    if edit @requests.get(id) is some(request) and request.state is :waiting(shape) {
      request.state = :answered(space.allocate(shape), finished)
    }
  }

  @first_waiting_id = @next_id

  // No sweep moves an old object, so sweeps needn't visit the tickets.
  space.promote_nursery()
}

// Returns none if the ticket has been removed, or is another heap's.
fn Tickets.request(self, ticket: Ticket) -> read Request? {
  if ticket.heap == @heap { @requests.get(ticket.id) } else { none }
}

pub fn Tickets.progress(self, ticket: Ticket) -> Progress? {
  match (try @request(ticket)).state {
    :waiting(_) => :waiting
    :answered(some(object), _) => :granted(object)
    :answered(none, _) => :no_room
  }
}

pub fn Tickets.why_not_found(self, ticket: Ticket) -> Refusal {
  if ticket.heap == @heap { :spent_ticket } else { :wrong_heap }
}

// The borrows that held up a request and have since ended, in the order that they ended.
pub fn Tickets.ended_holdups(self, ticket: Ticket) -> List<Holdup>? {
  claim (result is none) == (@progress(ticket) is none)
  claim if result is some(holdups) {
    holdups == @ended_names(ticket).map(borrower => Holdup { borrower, has_ended: true })
  }

  request = try @request(ticket)
  finished = if request.state is :answered(_, all) { all.value[..] } else { @finished[..] }
  finished[request.finished_before..].map(borrower => Holdup { borrower, has_ended: true })
}

// Returns false if it had already been removed, or is another heap's.
pub fn Tickets.remove(edit self, ticket: Ticket) -> Bool {
  ticket.heap == @heap and @requests.swap_remove(ticket.id) is not none
}

pub fn Tickets.count(self) -> Size { @requests.size }

// A granted object has no handle until its ticket is redeemed, so the ticket keeps it alive.
pub fn Tickets.roots(self) -> List<Offset> {
  @requests.filter_map((_, request) => if request.state is :answered(object, _) {
    object
  } else {
    none
  })
}

pub fn Tickets.forward(edit self, new_offset: fn(Offset) -> Offset, moves: ProofOnly<Moves>) {
  proved require every _, request in @requests {
    if request.state is :answered(some(object), _) { moves.keeps(object) }
  }

  proved require every object: Int {
    if moves.spares(object) and new_offset(object) returns moved { moved == moves.of(object) }
  }

  claim @follow(old self, moves) and @line() == (old self).line()

  for _, edit request in @requests {
    if edit request.state is :answered(some(object), _) { object = new_offset(object) }
  }
}

pub spec fn Tickets.made(self, ticket: Ticket) -> Bool { ticket.heap == @heap }

pub spec fn Tickets.is_waiting(self, ticket: Ticket) -> Bool { @progress(ticket) == :waiting }

// This counts a request that was canceled during the current wait.
pub spec fn Tickets.has_waiting(self) -> Bool { @first_waiting_id < @next_id }

// Every granted object exists, and a sweep can skip it.
pub spec fn Tickets.are_in(self, space: Space) -> Bool {
  every _, request in @requests {
    if request.state is :answered(some(object), _) { space.has(object) and space.is_old(object) }
  }
}

// Every granted object has survived, and its ticket has followed it.
pub spec fn Tickets.follow(self, before: Tickets, moves: Moves) -> Bool {
  identical(self, Tickets { ..before, requests: @requests })
    and (every id, _ in @requests { before.requests.has(id) })
    and every id, was in before.requests {
      @requests.get(id) is some(now)
        and now.finished_before == was.finished_before
        and match was.state {
          :answered(some(object), names) =>
            moves.keeps(object) and now.state == :answered(moves.of(object), names)
          else => now.state == was.state
        }
    }
}

// What each waiting request asks for, oldest first. One that was canceled leaves a gap.
pub spec fn Tickets.line(self) -> [Shape?] {
  range_list(@first_waiting_id, @next_id).map(id => @awaited(id))
}

spec fn Tickets.awaited(self, id: Int) -> Shape? {
  if @requests.get(id) is some(request) and request.state is :waiting(shape) { shape } else { none }
}

pub spec fn Tickets.place_in_line(self, ticket: Ticket) -> Int { ticket.id - @first_waiting_id }

pub spec fn Tickets.shape_awaited(self, ticket: Ticket) -> Shape? { @awaited(ticket.id) }

// The bytes in use once each of the first `count` requests has been given room, if there was any.
pub spec fn used_after(line: [Shape?], count: Int, used: Int, capacity: Int) -> Int {
  if not 0 < count <= line.size { return used }
  before = used_after(line, count - 1, used, capacity)
  if line[count - 1] is some(shape) and before + shape.footprint() <= capacity {
    before + shape.footprint()
  } else {
    before
  }
}

// A request gets a blank object of its shape, unless that doesn't fit beside the `used` bytes.
pub spec fn is_answer(object: Offset?, shape: Shape, used: Int, space: Space) -> Bool {
  if object is some(granted) {
    used + shape.footprint() <= space.capacity()
      and space.has(granted)
      and is_blank(space.object(granted), shape)
  } else {
    used + shape.footprint() > space.capacity()
  }
}

// Whether a line has been answered in order, starting with `used` bytes in use.
pub spec fn Tickets.answer(self, line: [Shape?], first_id: Int, used: Int, space: Space) -> Bool {
  space.used() == used_after(line, line.size, used, space.capacity())
    and every place, wanted in line {
      if wanted is some(shape) {
        @requests.get(first_id + place) is some(request)
          and request.state is :answered(object, _)
          and is_answer(object, shape, used_after(line, place, used, space.capacity()), space)
      }
    }
}

pub spec fn Tickets.first_id(self) -> Int { @first_waiting_id }

// The borrowers that held a request up and have since finished, in the order that they did.
pub spec fn Tickets.ended_names(self, ticket: Ticket) -> [Text] {
  request = @request(ticket) else return []
  finished = if request.state is :answered(_, all) { all.value } else { @finished }
  if request.finished_before <= finished.size { finished[request.finished_before..] } else { [] }
}
