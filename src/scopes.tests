import ./heap_id

test "a released handle isn't mistaken for the one that takes its slot" {
  var scopes = Scopes(heap_id.draw())
  first = scopes.open()
  stale = scopes.hold(8)
  expect scopes.close(first)
  second = scopes.open()
  fresh = scopes.hold(16)
  expect fresh.index == stale.index
  expect scopes.get(stale) is none and scopes.get(fresh) == 16
  expect not scopes.close(first)
  expect scopes.is_open(second)
}

test "closing a scope closes those inside it, and no others" {
  var scopes = Scopes(heap_id.draw())
  outer = scopes.open()
  kept = scopes.hold(8)
  middle = scopes.open()
  inner = scopes.open()
  released = scopes.hold(16)
  expect scopes.close(middle)
  expect scopes.is_open(outer) and scopes.get(kept) == 8
  expect not scopes.is_open(inner) and scopes.get(released) is none
}
