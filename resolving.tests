with Store = new_store()

test "resolve fills in what's known, and leaves the rest" {
  [x, y, z, w] = unknowns(4) else panic("there are four")
  bind_directly(x, pair(y, z))
  bind_directly(y, :atom("int"))
  bind_directly(z, w)
  expect resolve(pair(x, z)) == pair(pair(:atom("int"), w), w)
  expect not resolve(x).is_ground()

  bind_directly(w, :number(1))
  expect resolve(x) == pair(:atom("int"), :number(1))
  expect resolve(x).is_ground() and not x.is_ground()
}

test "a very deep term is resolved" {
  x = unknowns(1)[0]
  bind_directly(x, :number(1))
  expect resolve(deep(x)) == deep(:number(1))
}

test "a term that shares its parts is resolved without unfolding it" {
  x = unknowns(1)[0]
  bind_directly(x, :number(1))
  expect resolve(doubled(x)) == doubled(:number(1))
}

test "a small term is resolved without a draft, even over several pages" {
  [x, y, z, w] = unknowns_in(each(Layout.all), 4) else panic("there are four")
  unify(x, pair(y, w))
  unify(y, list_of(z))
  unify(z, :number(1))
  before = Store.read.calls.size
  expect resolve(x) == pair(list_of(:number(1)), w)
  expect Store.read.calls.size == before
}

test "a term that's spread over many pages is resolved" {
  links = unknowns_in(:apart, 20)
  var expected = copy links[0]
  for at in 1..links.size {
    unify(links[at], list_of(links[at - 1]))
    expected = list_of(expected)
  }

  expect resolve(links[19]) == expected
}
