with Store = new_store()

test "peek follows variables to the top of a value, and no further" {
  [x, y, z] = unknowns(3) else panic("there are three")
  bind_directly(x, y)
  bind_directly(y, list_of(z))
  bind_directly(z, :number(1))
  expect peek(x) == list_of(z)
}
