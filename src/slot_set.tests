test "its members are the slots that were added and not removed" (toggles: List<u8>) {
  var slots = SlotSet(), plain = Set<Size>()
  for toggle in toggles {
    slot = Size(toggle % 8)
    expect slots.has(slot) == plain.has(slot)
    if toggle == 255 {
      slots.clear()
      plain.clear()
    } else if plain.add(slot) {
      slots.add(slot)
    } else {
      _ = plain.swap_remove(slot)
      slots.remove(slot)
    }

    expect slots.members.sorted() == plain.keys().sorted()
  }
}
