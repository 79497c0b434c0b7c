// A set of a table's slots, which can be visited without looking at the rest of the table.

// A member's position says where it is in `members`. Any other slot's means nothing.
pub type SlotSet { pub readonly members: List<Size> = [], positions: List<Size> = [] }
  claim every position, slot in @members { @positions.get(slot) == position }

pub fn SlotSet.new() -> SlotSet { SlotSet {} }

pub inline fn SlotSet.add(edit self, slot: Size) {
  proved require not @has(slot)
  claim @members.size == old @members.size + 1
  claim every other: Int { @has(other) == (other == slot or (old self).has(other)) }

  if slot >= @positions.size { @positions.grow_to(slot + 1, 0) }
  @positions[slot] = @members.size
  @members.push(slot)
}

pub inline fn SlotSet.remove(edit self, slot: Size) {
  proved require @has(slot)
  claim @members.size == old @members.size - 1
  claim every other: Int { @has(other) == (other != slot and (old self).has(other)) }

  position = @positions[slot]
  @positions[@members[@members.size - 1]] = position
  _ = @members.swap_remove(position)
}

pub fn SlotSet.clear(edit self) {
  claim every slot: Int { not @has(slot) }

  @members.clear()
}

pub inline fn SlotSet.has(self, slot: Int) -> Bool {
  @positions.get(slot) is some(position) and @members.get(position) == slot
}
