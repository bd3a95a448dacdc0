import sim

with Store = new_store()

test "a small unification in one page is one operation" {
  [x, y, z, w] = unknowns(4) else panic("there are four")
  expect needs_no_draft(() => {
    unify(pair(x, list_of(x)), pair(pair(y, :number(1)), z))
    unify(z, list_of(pair(w, :number(1))))
  })

  expect Store.try_unify.calls.size == 2
  expect resolve(pair(z, w)) == pair(list_of(pair(y, :number(1))), y)
}

test "so is a clash, wherever its sides are stored" {
  [x, y, z] = unknowns(3) else panic("there are three")
  (left, right) = (pair(z, list_of(pair(z, z))), pair(:number(1), list_of(:atom("int"))))
  unify(pair(x, y), pair(left, right))
  expected = Clash {
    reason: :mismatch,
    path: [1, 0],
    left: pair(:number(1), :number(1)),
    right: :atom("int"),
  }

  expect needs_no_draft(() => { expect clash_of(each(x, left), each(y, right)) == expected })
  expect peek(z) == z
}

test "a cycle is found through an older value, whose unknown the same call has bound or joined" {
  [x, y, z] = unknowns(3) else panic("there are three")
  unify(z, each(list_of(y), wide(y)))
  expect unify(pair(y, x), pair(each(list_of(x), x), list_of(z))) fails Clash { reason: :cycle, .. }
  expect resolve(pair(x, y)) == pair(x, y)
}

test "a cycle is found through a value and a join that the same call has made" {
  [a, b, x] = unknowns(3) else panic("there are three")
  (y, z) = each((a, b), (b, a))
  expect clash_of(node("f", [x, y, z]), node("f", [list_of(y), z, list_of(x)]))?.reason == :cycle
}

test "a trial that's undone leaves nothing for a later one to reuse" {
  [x, y, z] = unknowns(3) else panic("there are three")
  value = each(wide(:atom("a")), node("row", List.filled(20, y)))
  expect unify(pair(x, :number(1)), pair(value, :number(2))) fails Clash { .. }
  unify(z, each(wide(:atom("b")), pair(:atom("c"), :atom("d"))))
  unify(x, value)
  expect peek(x) == value
  expect clash_of(y, list_of(x))?.reason == if value.is_ground() { none } else { :cycle }
}

test "a record that many variables are bound to is only looked at once" {
  (fields, names) = (unknowns(each(20, 500)), unknowns(100))
  record = node("record", fields)
  unify(names[0], record)
  expect needs_no_draft(() => for name in names[1..] { unify(name, record) })
  expect names.all(name => peek(name) == record)
  expect unify(fields[7], list_of(names[99])) fails Clash { reason: :cycle, .. }
}

test "a trial leaves a held unknown alone" {
  [x, y] = unknowns(2) else panic("there are two")
  (attempt, planned) = hold_for(x, list_of(y))
  expect attempt.decide(planned)
  expect unify(y, list_of(x)) fails Clash { reason: :cycle, .. }
}

test "a commit doesn't undo a mark that a trial needed on one of its unknowns" {
  far = unknowns(1)[0]
  [x, y, z, other] = unknowns(4) else panic("there are four")
  unify(z, list_of(far))
  mentions_first = each(true, false)
  if mentions_first {
    unify(far, list_of(x))
    unify(other, list_of(y))
  }

  {
    (attempt, planned) = hold_for(pair(y, unknowns(1)[0]), pair(y, :number(1)))
    unify(x, if mentions_first { other } else { list_of(y) })
    _ = attempt.decide(planned)
  }

  expect clash_of(y, list_of(if mentions_first { far } else { x }))?.reason == :cycle
}

test "unifying a variable from another store panics" {
  stranger = with Store = new_store() { unknowns(1)[0] }
  x = unknowns(1)[0]
  (left, right) = each((x, stranger), (stranger, x), (x, list_of(stranger)), (x, wide(stranger)))
  sim.allow_panics(1)
  expect tasks.isolated(() => unify(left, right)) fails tasks.StopReport { .. }
  expect peek(x) == x
}

const long_name_size = 5000

// Where a term may have a long name. Each call makes a new one, so that none is known by its id.
fn draw_long_term(unknown: Term) -> Term {
  name = "n".repeat(long_name_size) + sim.one_of(["a", "b"])
  core = sim.one_of([Term.atom(name), node(name, [unknown]), node(name, [:number(0)])])
  sim.one_of([core, list_of(core), pair(unknown, core)])
}

fn is_long_atom(term: Term) -> Bool { term is :atom(name) and name.size >= long_name_size }

fn has_long_atom(cell: Cell?) -> Bool { cell is :bound(binding) and is_long_atom(binding.value) }

// Returns whether `made` has a long name that isn't in one of the nodes that were `given`.
fn has_copied_name(made: Term, given: Set<NodeId>) -> Bool {
  :node(inner) = made else return is_long_atom(made)
  not given.has(inner.id)
    and (inner.name.size >= long_name_size or inner.args.any(arg => has_copied_name(arg, given)))
}

fn node_ids(term: Term) -> List<NodeId> {
  :node(inner) = term else return []
  [inner.id] + inner.args.flat_map(arg => node_ids(arg))
}

test "no operation of the store copies or compares a long name" (_seed: sim.Seed) {
  [x, y, u] = unknowns_in(sim.one_of(Layout.all), 3) else panic("there are three")
  (left, right) = (draw_long_term(u), draw_long_term(u))
  if Sim.below(3) == 0 { _ = Team().enroll("a", x, left) } else { unify(x, left) }
  unify(y, right)
  (a, b) = (sim.one_of([x, left]), sim.one_of([y, right, list_of(y), :number(0)]))
  trials = Store.try_unify.calls.size
  _ = clash_of(pair(u, a), pair(u, b))
  expect peek(x) == left and resolve(pair(x, y)) == resolve(pair(left, right))

  given = Set.of(node_ids(left) + node_ids(right))
  for at, call in Store.try_unify.calls {
    expect not is_long_atom(call.args.left) and not is_long_atom(call.args.right)

    // Two long names can only be found to agree by comparing them.
    if at >= trials { expect call.result is not :agreed(_) }
    if call.result is :clashed(clash) {
      expect not has_copied_name(clash.left, given) and not has_copied_name(clash.right, given)
    }
  }

  expect not Store.read.calls.any(call => has_long_atom(call.result))
  expect not Store.export.calls.any(call => has_long_atom(call.result))
  expect not Store.commit.calls.any(
    call => call.args.unknowns.any((_, entry) => has_long_atom(entry.cell))
  )
  expect not Store.fallback_of.calls.any(
    call => call.result is some(some(fallback)) and is_long_atom(fallback.value)
  )
  expect not Store.fill_in.calls.any(
    call => call.result is some(some(filled)) and has_copied_name(filled.term, given)
  )
}
