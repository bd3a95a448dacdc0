import sim

with Store = new_store()

test "a small unification in one page is one operation" {
  [x, y, z, w] = unknowns(4) else panic("there are four")
  expect needs_no_draft(() => {
    unify(pair(x, list_of(x)), pair(pair(y, :number(1)), z))
    unify(z, list_of(pair(w, :number(1))))
  })

  expect Store.try_unify.calls.size == 2
  expect resolve(pair(z, w)) == pair(list_of(pair(y, :number(1))), y)
}

test "so is a clash, wherever its sides are stored" {
  [x, y, z] = unknowns(3) else panic("there are three")
  (left, right) = (pair(z, list_of(pair(z, z))), pair(:number(1), list_of(:atom("int"))))
  unify(pair(x, y), pair(left, right))
  expected = Clash {
    reason: :mismatch,
    path: [1, 0],
    left: pair(:number(1), :number(1)),
    right: :atom("int"),
  }

  expect needs_no_draft(() => { expect clash_of(each(x, left), each(y, right)) == expected })
  expect peek(z) == z
}

test "a cycle is found through an older value, whose unknown the same call has bound or joined" {
  [x, y, z] = unknowns(3) else panic("there are three")
  unify(z, each(list_of(y), wide(y)))
  expect unify(pair(y, x), pair(each(list_of(x), x), list_of(z))) fails Clash { reason: :cycle, .. }
  expect resolve(pair(x, y)) == pair(x, y)
}

test "a cycle is found through a value and a join that the same call has made" {
  [a, b, x] = unknowns(3) else panic("there are three")
  (y, z) = each((a, b), (b, a))
  expect clash_of(node("f", [x, y, z]), node("f", [list_of(y), z, list_of(x)]))?.reason == :cycle
}

test "a trial that's undone leaves nothing for a later one to reuse" {
  [x, y, z] = unknowns(3) else panic("there are three")
  value = each(wide(:atom("a")), node("row", List.filled(20, y)))
  expect unify(pair(x, :number(1)), pair(value, :number(2))) fails Clash { .. }
  unify(z, each(wide(:atom("b")), pair(:atom("c"), :atom("d"))))
  unify(x, value)
  expect peek(x) == value
  expect clash_of(y, list_of(x))?.reason == if value.is_ground() { none } else { :cycle }
}

test "a record that many variables are bound to is only looked at once" {
  (fields, names) = (unknowns(each(20, 500)), unknowns(100))
  record = node("record", fields)
  unify(names[0], record)
  expect needs_no_draft(() => for name in names[1..] { unify(name, record) })
  expect names.all(name => peek(name) == record)
  expect unify(fields[7], list_of(names[99])) fails Clash { reason: :cycle, .. }
}

test "a trial leaves a held unknown alone" {
  [x, y] = unknowns(2) else panic("there are two")
  (attempt, planned) = hold_for(x, list_of(y))
  expect attempt.decide(planned)
  expect unify(y, list_of(x)) fails Clash { reason: :cycle, .. }
}

test "a commit doesn't undo a mark that a trial needed on one of its unknowns" {
  far = unknowns(1)[0]
  [x, y, z, other] = unknowns(4) else panic("there are four")
  unify(z, list_of(far))
  mentions_first = each(true, false)
  if mentions_first {
    unify(far, list_of(x))
    unify(other, list_of(y))
  }

  {
    (attempt, planned) = hold_for(pair(y, unknowns(1)[0]), pair(y, :number(1)))
    unify(x, if mentions_first { other } else { list_of(y) })
    _ = attempt.decide(planned)
  }

  expect clash_of(y, list_of(if mentions_first { far } else { x }))?.reason == :cycle
}

test "unifying a variable from another store panics" {
  stranger = with Store = new_store() { unknowns(1)[0] }
  x = unknowns(1)[0]
  (left, right) = each((x, stranger), (stranger, x), (x, list_of(stranger)), (x, wide(stranger)))
  sim.allow_panics(1)
  expect tasks.isolated(() => unify(left, right)) fails tasks.StopReport { .. }
  expect peek(x) == x
}
