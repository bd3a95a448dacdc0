with Store = new_store()

test "the longest atom that isn't boxed, and the shortest that is, come back as they were given" {
  name = "a".repeat(each(4095, 4096))
  expect is_long(name) == (name.size == 4096)
  atom = Term.atom(name)
  [x, stream, owed] = unknowns(3) else panic("there are three")
  unify(x, atom)
  expect wait(x) == atom and wait_resolved(x) == atom

  var writer = Writer(stream), reader = Reader(stream)
  for item in [atom, x] {
    writer.send(item)
    expect reader.next() == atom
  }

  expect Team().enroll("a", owed, atom).run(_ => unify(:number(1), :number(2))) fails Clash { .. }
  expect wait(owed) == atom

  namesake = node(name, [:atom("int")])
  expect clash_of(x, namesake) == Clash { reason: :mismatch, path: [], left: atom, right: namesake }
}
