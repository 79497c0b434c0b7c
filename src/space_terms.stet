// The terms that the space's claims use.

part of space

// The memory holds the objects that it should, and what's been cleared above them is zero.
pub spec fn Space.is_sound(self) -> Bool {
  @outline().describes(@memory)
    and @outline().has_headers(@memory, @headers)
    and @cleared <= @memory.size
    and every at in @top..@cleared { @memory[at] == 0 }
}

spec fn Space.outline(self) -> Outline {
  Outline {
    objects: @objects,
    top: @top,
    nursery: @nursery,
    remembered: @remembered,
    stubs: @large.stubs,
    holes: @holes,
  }
}

pub spec fn Space.has(self, object: Int) -> Bool { @objects.has(object) }

pub spec fn Space.has_array(self, object: Int) -> Bool {
  @has(object) and not header_at(@headers, object).holds_fields()
}

pub spec fn Space.object(self, object: Int) -> Object { object_in(@memory, @large, object) }

// How many borrowers of one kind an object's header counts.
pub spec fn Space.locks(self, object: Int, access: Access) -> Int {
  if @has(object) { header_at(@headers, object).locks(access) } else { 0 }
}

// Whether an offset is nil or below the nursery, so that a sweep won't change it.
pub spec fn Space.is_old(self, offset: Int) -> Bool { offset <= @nursery }

pub spec fn Space.is_all_old(self) -> Bool {
  every object: Int { not @has(object) or @is_old(object) }
}

// Whether any field refers to an object.
pub spec fn Space.is_linked(self, target: Int) -> Bool {
  any record: Int {
    @has(record) and any field in @object(record).fields { field == target }
  }
}

pub spec fn Space.has_added(self, object: Int, shape: Shape, before: Space) -> Bool {
  @has(object) and not before.has(object) and is_blank(@object(object), shape)
}

// Whether an object is of this shape, and holds only zeros or nil.
pub spec fn is_blank(object: Object, shape: Shape) -> Bool {
  match shape {
    :array(size) => not object.is_record and object.bytes.size == size and is_zero(object.bytes)
    :record(size) => object.is_record
      and object.fields.size == size
      and every field in object.fields { field == nil }
  }
}

// Each object is still there, and all that `address` reads to place it is the same.
pub spec fn Space.is_unmoved_from(self, before: Space) -> Bool {
  identical(@gaps, before.gaps) and @nursery >= before.nursery and every object: Int {
    if before.has(object) {
      @has(object)
        and @has_array(object) == before.has_array(object)
        and @large.extra_under(object) == before.large.extra_under(object)
    }
  }
}

pub spec fn Space.has_same_objects(self, before: Space) -> Bool {
  @has_same_objects_but(before, nil)
}

pub spec fn Space.has_same_objects_but(self, before: Space, changed: Int) -> Bool {
  every object: Int {
    if before.has(object) and object != changed { @object(object) == before.object(object) }
  }
}

// Only the bytes of one array or part have changed, and they're in the same buffer.
pub spec fn Space.has_painted(self, before: Space, array: Int, part: Part?) -> Bool {
  (was, now) = (before.object(array), @object(array))
  @has_same_objects_but(before, array)
    and now.buffer == was.buffer
    and now.bytes.size == was.bytes.size
    and same_around(was.bytes, now.bytes, part)
}

pub spec fn Space.has_same_locks(self, before: Space) -> Bool {
  every object: Int {
    every access: Access { @locks(object, access) == before.locks(object, access) }
  }
}

pub spec fn Space.has_more_locks(
  self,
  before: Space,
  array: Int,
  access: Access,
  added: Int,
) -> Bool {
  every object: Int {
    every kind: Access {
      @locks(object, kind)
        == before.locks(object, kind) + if object == array and kind == access { added } else { 0 }
    }
  }
}

// Each survivor is the object that it was, with the same locks, and all that it refers to has
// survived too. No two have merged.
pub spec fn Space.keeps_survivors(self, before: Space, moves: Moves) -> Bool {
  moves.keep_order() and moves.of(nil) == nil and every object: Int {
    if moves.keeps(object) {
      (was, now) = (before.object(object), moves.of(object))
      before.has(object)
        and @has(now)
        and @object(now) == was.after(moves)
        and @has_array(now) == before.has_array(object)
        and (every target in was.fields { moves.spares(target) })
        and every access: Access { @locks(now, access) == before.locks(object, access) }
    }
  }
}

// What a collection or a sweep does: it keeps the survivors, and nothing else is left.
pub spec fn Space.has_moved(self, before: Space, moves: Moves) -> Bool {
  @keeps_survivors(before, moves) and every object: Int {
    if @has(object) { @is_old(object) and moves.of(moves.source(object)) == object }
  }
}

// What a script can see of an object, without following its fields.
pub spec data Sight { is_record: Bool, field_count: Int, bytes: List<u8> }

// What a script finds by starting at an object, and following the fields with these indexes.
pub spec fn Space.sight(self, object: Int, path: [Size]) -> Sight? {
  opaque

  if not @has(object) { return none }
  found = @object(object)
  if path.size == 0 {
    return Sight { is_record: found.is_record, field_count: found.fields.size, bytes: found.bytes }
  }

  if path[0] < found.fields.size { @sight(found.fields[path[0]], path[1..]) } else { none }
}
