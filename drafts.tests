import sim

with Store = new_store()

test "a draft's bindings aren't seen until it's committed" {
  x = unknowns(1)[0]
  var draft = Draft {}
  expect draft.unify(x, :number(1)) is none
  expect peek(x) == x
  expect draft.commit()
  expect peek(x) == :number(1)
}

test "a draft isn't committed once one of its variables has been bound" {
  [x, y] = unknowns_in(each(Layout.all), 2) else panic("there are two")
  var draft = Draft {}
  expect draft.unify(pair(x, y), pair(:number(1), :number(1))) is none
  unify(y, :number(2))
  expect not draft.commit()
  expect resolve(pair(x, y)) == pair(x, :number(2))
}

test "a draft isn't committed if it would now close a loop" {
  [x, y] = unknowns_in(each(Layout.all), 2) else panic("there are two")
  var draft = Draft {}
  expect draft.unify(x, list_of(y)) is none
  unify(y, list_of(x))
  expect not draft.commit()
}

test "a stale draft that holds a loop still comes to an end" {
  [x, y] = unknowns_in(each(Layout.all), 2) else panic("there are two")
  var draft = Draft {}
  expect draft.peek(x) == x
  unify(pair(x, y), pair(:number(1), list_of(x)))

  // The occurs check skips y, which is complete, and so x becomes list(list(x)) in the draft.
  expect draft.unify(pair(x, x), pair(list_of(y), :number(2))) is not none
  expect not draft.commit()
}

test "so does one whose loop is closed below a value that it didn't search" {
  [x, y, z] = unknowns_in(each(Layout.all), 3) else panic("there are three")
  unify(y, list_of(z))
  var draft = Draft {}
  expect draft.unify(x, list_of(y)) is none
  unify(z, list_of(x))
  expect draft.unify(x, :number(1)) is not none
  expect not draft.commit()
}

test "a draft searches other values only for an unknown that's mentioned" {
  links = unknowns_in(:apart, 200)
  for at in 1..links.size { expect commit_draft(links[at], list_of(links[at - 1])) <= 2 }
  expect unify(links[0], list_of(links[199])) fails Clash { reason: :cycle, .. }
}

// Returns a term that's deep if `width` is small, and wide if it's large.
fn chain_of(leaves: [Term], width: Size) -> Term {
  var term = Term.atom("nil")
  for chunk in leaves.chunks(width) { term = node("link", [term] + chunk) }
  term
}

test "bindings don't keep walking a large term, however they share it" (_seed: sim.Seed) {
  (size, steps) = (1000, 100)
  leaves = unknowns_in(sim.one_of(Layout.all), size)
  to_fill = if Sim.below(2) == 0 { copy leaves } else { leaves.reversed() }
  var supply = Supply(), term = chain_of(leaves, sim.one_of([1, 3, size]))
  for step in 0..steps {
    variable = supply.fresh()
    (left, right) = match Sim.below(3) {
      // The variable is bound to a piece of the term.
      0 if term is :node(top) and top.args.size < size =>
        (copy term, node(top.name, [variable] + top.args[1..]))
      1 => (variable, pair(term, supply.fresh()))
      else => (variable, list_of(term))
    }

    expect unify_by(draw_route(), left, right, variable_of(variable))
    if Sim.below(2) == 0 { term = peek(variable) }
    if Sim.below(2) == 0 { unify(to_fill[step], :number(0)) }
  }

  expect Store.read.calls.size < 5 * size + 20 * steps
}

test "nor do they as it's filled in from either end" {
  size = 400
  leaves = unknowns_in(each(Layout.all), size)
  term = chain_of(leaves, each(1, size))
  var supply = Supply()
  for leaf in each(leaves, leaves.reversed()) {
    unify(supply.fresh(), list_of(term))
    unify(leaf, :number(0))
  }

  // A walk for each binding would take size² reads.
  expect Store.read.calls.size < size * size / 8
}

test "a large term that's bound again is seen to be complete as soon as it is" (_seed: sim.Seed) {
  var open = unknowns_in(sim.one_of(Layout.all), 4)
  terms = List.filled_by(3, _ => pair(wide(sim.one_of(open)), wide(list_of(sim.one_of(open)))))
  for _ in 0..12 {
    (variable, value) = (unknowns(1)[0], pair(sim.one_of(terms), sim.one_of(terms)))
    expect unify_by(draw_route(), variable, value, variable_of(variable))
    expect variable_of(variable).read() is :bound(binding)
      and binding.is_complete == resolve(value).is_ground()
    if Sim.below(2) == 0 and open.pop() is some(unknown) { unify(unknown, :number(0)) }
  }
}

// Returns a term of `size` leaves and the bindings that make it fully known. Some of its nodes are
// written in place, and the others are the values of variables.
fn draw_type(size: Size, width: Size, edit supply: Supply, edit steps: List<(Term, Term)>) -> Term {
  var parts = List.filled_by(size, _ => supply.fresh())
  for part in parts { steps.push((part, :atom("int"))) }
  is_chain = Sim.below(2) == 0
  named_one_in = sim.one_of([1, 2, 1000])
  while parts.size > 1 {
    args = parts.split_off(max(0, parts.size - width))
    var whole = node("record", args)
    if Sim.below(named_one_in) == 0 {
      name = supply.fresh()
      steps.push((name, replace(edit whole, name)))
    }

    parts.insert(if is_chain { parts.size } else { 0 }, whole)
  }

  parts[0]
}

test "a type isn't searched again once it's known, whatever its shape or order" (_seed: sim.Seed) {
  (size, uses) = (600, 20)
  var supply = Supply(), steps = List<(Term, Term)>()
  known = draw_type(size, sim.one_of([2, 10, size]), edit supply, edit steps)
  match Sim.below(3) {
    0 => {}
    1 => steps.reverse()
    else => for at in 1..steps.size { steps.swap(at, Sim.below(at + 1)) }
  }

  for (variable, value) in steps { unify(variable, value) }
  if Sim.below(2) == 0 { supply = Supply() }
  var before = 0
  for use in 0..uses {
    // The first use may search it all.
    if use == 1 { before = Store.read.calls.size }
    (own, p, r) = (supply.fresh(), supply.fresh(), supply.fresh())
    unify(own, node("fn", [p, r]))
    value = if use % 2 == 0 { list_of(known) } else { pair(known, r) }
    expect unify_by(draw_route(), p, value, variable_of(p))
  }

  // Each use may still read a top that's written in place, if that's small enough to pack.
  expect Store.read.calls.size - before < uses * (max_packed_weight + 10)
}

test "a value is marked as complete by the call that binds it, fills it in and then searches it" {
  [x, alias, u, p, own] = unknowns_in(each(Layout.all), 5) else panic("there are five")
  unify(own, list_of(p))
  left = node("f", [x, alias, u, p])
  right = node("f", [alias, list_of(u), :number(1), list_of(each(x, alias))])
  expect unify_by(each(Route.draft, Route.locked_draft), left, right, variable_of(x))
  expect find_end(variable_of(x)) is :bound(binding) and binding.is_complete
}

test "a known type that's in another page needs no more drafts" {
  [module, field] = unknowns(2) else panic("there are two")
  unify(module, wide(field))
  unify(field, :atom("int"))
  var writer = Writer(unknowns(1)[0])
  for _ in 0..2 { writer.send(list_of(module)) }
  expect needs_no_draft(() => for _ in 0..10 { writer.send(list_of(module)) })
}

// Returns how many variables the draft read.
fn commit_draft(left: Term, right: Term) -> Size {
  var draft = Draft {}
  expect draft.unify(left, right) is none
  reads = draft.reads
  expect draft.commit()
  reads
}

test "a transaction that runs locked gives the same answers" {
  [stream, x] = unknowns_in(each(Layout.all), 2) else panic("there are two")
  var writer = Writer(stream)
  for n in 0..100 { writer.send(:number(n)) }
  home = variable_of(x)

  expect transact_locked(Resolution { term: stream }, home, Patience(1)) == resolve(stream)
  expect transact_locked(
    Unification { left: writer.tail, right: stream },
    home,
    Patience(1),
  )?.reason == :cycle
  expect transact_locked(Unification { left: x, right: stream }, home, Patience(1)) is none
  writer.close()
  expect resolve(x) == resolve(stream) and resolve(x).is_ground()
}

test "a commit holds only the unknowns that it met" {
  [x, w, y, _, z] = unknowns_in(:apart, 5) else panic("there are five")
  unify(y, list_of(z))
  unify(w, list_of(x))
  before = Store.hold.calls.size
  _ = commit_draft(x, list_of(y))
  expect Store.hold.calls[before..].map(call => Term.unknown(call.args.variable)) == [x, z]
}
