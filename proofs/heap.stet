// Why the heap's parts stay tied together.

part of mooring

proof fn all_follow(
  was: Space,
  had: Scopes,
  owed: Loans,
  queued: Tickets,
  moves: Moves,
  objects: Space,
  handles: Scopes,
  borrows: Loans,
  queue: Tickets,
) {
  require are_tied(was, had, owed, queued), objects.is_sound(), objects.has_moved(was, moves)
  require handles.follow(had, moves), borrows.follow(owed, moves), queue.follow(queued, moves)
  claim are_tied(objects, handles, borrows, queue) and keeps_answers(was, queued, objects, queue)
  claim keeps_handles(was, had, objects, handles) and keeps_loans(was, owed, objects, borrows)

  prove every ticket: Ticket {
    every path: List<Size> {
      if queued.progress(ticket) is some(:granted(object)) {
        objects.sight(moves.of(object), path) == was.sight(object, path)
      }
    }
  } by {
    if queued.progress(ticket) is some(:granted(object)) {
      space.looks_unmoved(was, objects, moves, object, path)
    }
  }

  borrows.keep_locks(owed, moves, objects, was)
  prove every handle: Handle {
    every path: List<Size> {
      if had.get(handle) is some(object) {
        objects.sight(moves.of(object), path) == was.sight(object, path)
      }
    }
  } by {
    if had.get(handle) is some(object) { space.looks_unmoved(was, objects, moves, object, path) }
  }
}

internal proof fn ScriptHeap.keeps_rules_across(self, middle: ScriptHeap, first: ScriptHeap) {
  require @keeps_rules(middle), middle.keeps_rules(first)
  claim @keeps_rules(first)
}

internal proof fn ScriptHeap.waits_for_a_loan(self) {
  claim if @is_collection_waiting {
    any loan: Loan { @is_direct(loan) }
  }

  @loans.has_direct_loan()
}

internal proof fn ScriptHeap.paints(self, before: ScriptHeap, loan: Loan) {
  claim if before.loans.terms(loan) is some(terms)
      and @space.differs_in(before.space, terms.array) {
    @space.has_same_objects_but(before.space, terms.array)
      and @space.object(terms.array).buffer == before.space.object(terms.array).buffer
  }

  if before.loans.terms(loan) is some(terms) and @space.differs_in(before.space, terms.array) {
    space.keeps_unpainted(before.space, @space, terms.array)
  }
}

// A script can't tell that an array was released, if no root or field refers to it.
proof fn keeps_all_reached(was: Space, objects: Space, handles: Scopes, queue: Tickets) {
  require was.is_sound(), handles.are_in(was), queue.are_in(was), objects.is_unmoved_from(was)
  require every object: Int {
    if was.has(object) and was.is_linked(object) { objects.object(object) == was.object(object) }
  }

  require every handle: Handle {
    if handles.get(handle) is some(object) and object != nil {
      objects.object(object) == was.object(object)
    }
  }

  require every ticket: Ticket {
    if queue.progress(ticket) is some(:granted(object)) {
      objects.object(object) == was.object(object)
    }
  }

  claim keeps_handles(was, handles, objects, handles) and keeps_answers(was, queue, objects, queue)

  prove every handle: Handle {
    every path: List<Size> {
      if handles.get(handle) is some(object) {
        objects.sight(object, path) == was.sight(object, path)
      }
    }
  } by {
    if handles.get(handle) is some(object) { space.looks_alike(was, objects, object, path) }
  }
}
