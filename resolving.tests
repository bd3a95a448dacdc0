with Store = new_store()

test "resolve fills in what's known, and leaves the rest" {
  [x, y, z, w] = unknowns(4) else panic("there are four")
  bind_directly(x, pair(y, z))
  bind_directly(y, :atom("int"))
  bind_directly(z, w)
  expect resolve(pair(x, z)) == pair(pair(:atom("int"), w), w)
  expect not resolve(x).is_ground()

  bind_directly(w, :number(1))
  expect resolve(x) == pair(:atom("int"), :number(1))
  expect resolve(x).is_ground() and not x.is_ground()
}

test "a very deep term is resolved" {
  x = unknowns(1)[0]
  bind_directly(x, :number(1))
  expect resolve(deep(x)) == deep(:number(1))
}

test "a term that shares its parts is resolved without unfolding it" {
  x = unknowns(1)[0]
  bind_directly(x, :number(1))
  expect resolve(doubled(x)) == doubled(:number(1))
}
