with Store = new_store()

test "a draft's bindings aren't seen until it's committed" {
  x = unknowns(1)[0]
  var draft = Draft {}
  expect draft.unify(x, :number(1)) is none
  expect peek(x) == x
  expect draft.commit()
  expect peek(x) == :number(1)
}

test "a draft isn't committed once one of its variables has been bound" {
  [x, y] = spaced_unknowns(2, each(1, block_size)) else panic("there are two")
  var draft = Draft {}
  expect draft.unify(pair(x, y), pair(:number(1), :number(1))) is none
  unify(y, :number(2))
  expect not draft.commit()
  expect resolve(pair(x, y)) == pair(x, :number(2))
}

test "a draft isn't committed if it would now close a loop" {
  [x, y] = spaced_unknowns(2, each(1, block_size)) else panic("there are two")
  var draft = Draft {}
  expect draft.unify(x, list_of(y)) is none
  unify(y, list_of(x))
  expect not draft.commit()
}

test "a stale draft that holds a loop still comes to an end" {
  [x, y] = spaced_unknowns(2, each(1, block_size)) else panic("there are two")
  var draft = Draft {}
  expect draft.peek(x) == x
  unify(pair(x, y), pair(:number(1), list_of(x)))

  // The occurs check skips y, which is complete, and so x becomes list(list(x)) in the draft.
  expect draft.unify(pair(x, x), pair(list_of(y), :number(2))) is not none
  expect not draft.commit()
}

test "a transaction that runs locked takes more locks as it finds more variables" {
  [stream, x] = unknowns(2) else panic("there are two")
  var writer = Writer(stream), first = ShardSet {}
  for n in 0..100 { writer.send(:number(n)) }
  first.add(variable_of(x))

  expect transact_locked(Resolution { term: stream }, first) == resolve(stream)
  expect transact_locked(Unification { left: writer.tail, right: stream }, first)?.reason == :cycle
  expect transact_locked(Unification { left: x, right: stream }, first) is none
  writer.close()
  expect resolve(x) == resolve(stream) and resolve(x).is_ground()
}

test "a draft involves only the shards of its own variables" {
  all = unknowns(5 * block_size)
  (x, y, z) = (all[0], all[2 * block_size], all[4 * block_size])
  unify(y, list_of(z))
  var draft = Draft {}
  expect draft.unify(x, list_of(y)) is none
  expect draft.involved.keys() == [0, 2, 4]
}
