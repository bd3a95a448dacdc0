// The occurs check trusts the marks in each unknown's Standing, and each binding's `is_complete`. A
// wrong one does no harm until some later call closes a loop through it, which few runs would. So
// these tests work out afresh what the marks should be, after every call.

import cores
import sim
import ./tests/plain
import ./tests/plain { Model, Tree, draw_tree, variable_count }
import ./tests/variables { Variables }

with Store = new_store()

// Returns the unknowns that `term` leads to, and expects no variable to lead back to itself. `path`
// has those that led here.
fn unknowns_under(term: Term, path: List<Variable> = []) -> Set<Variable> {
  var found = Set<Variable>()
  match term {
    :unknown(variable) => {
      expect not path.has(variable)
      match variable.read() {
        :unknown(_) | :held(_, _) => _ = found.add(variable)
        :joined(heir) => found = unknowns_under(:unknown(heir), path + [variable])
        :bound(binding) => found = unknowns_under(binding.value, path + [variable])
      }
    }
    :node(inner) => for arg in inner.args { found.add_all(unknowns_under(arg, path)) }
    :number(_) | :atom(_) => {}
  }

  found
}

fn standing_of(unknown: Variable) -> Standing {
  :unknown(standing) = unknown.read() else panic("it was just found to be unknown")
  standing
}

// Remembers the marks that each variable has had, since they're gone once it's bound or joined.
type Audit {
  variables: List<Variable>,
  mentioned: Set<Variable> = Set(),
  exported: Set<Variable> = Set(),
}

fn Audit.of(variables: Variables) -> Audit {
  Audit { variables: variables.terms.map(term => variable_of(term)) }
}

fn Audit.check(edit self) {
  for variable in copy @variables {
    under = unknowns_under(:unknown(variable))
    match variable.read() {
      :unknown(standing) | :held(standing, _) => {
        if standing.is_mentioned or standing.is_exported { @mentioned.add(variable) }
        if standing.is_exported { @exported.add(variable) }
      }
      :joined(heir) => if heir.page() != variable.page() { @mentioned.add(variable) }
      :bound(binding) => {
        expect under.is_empty() or not binding.is_complete
        @mentioned.add(variable)
      }
    }

    if Store.export(variable: variable) returned :unknown(_) { @exported.add(variable) }
    for unknown in under {
      if @mentioned.has(variable) { expect standing_of(unknown).is_mentioned }
      if @exported.has(variable) { expect standing_of(unknown).is_exported }
    }
  }
}

// Most of these bind or join one or two variables, and few have a constant that would end a chain.
fn draw_equation() -> (Tree, Tree) {
  [a, b, c, d] =
    List.filled_by(4, _ => Tree.hole(Sim.below(variable_count))) else panic("there are four")
  match Sim.below(8) {
    0 => (a, b)
    1 | 2 => (a, plain.list_of(b))
    3 => (plain.option_of(b), a)
    4 => (a, draw_tree(2, variable_count))
    // This binds d to a piece of the value that's stored for a.
    5 => (
      plain.pair(a, a),
      plain.pair(plain.pair(draw_tree(1, variable_count), b), plain.pair(d, c)),
    )
    6 => (plain.pair(a, c), plain.pair(plain.list_of(b), d))
    else => (plain.pair(a, c), plain.pair(draw_tree(1, variable_count), plain.list_of(d)))
  }
}

test "every call keeps the marks, whichever way it's run" (_seed: sim.Seed) {
  for _ in 0..3 {
    variables = Variables()
    var model = Model {}, audit = Audit.of(variables)
    for _ in 0..12 {
      if Sim.below(6) == 0 { _ = export(sim.one_of(audit.variables)) }
      (left, right) = draw_equation()
      expect unify_by(draw_route(), variables.term(left), variables.term(right), audit.variables[0])
        == (model.unify(left, right) is none)
      audit.check()
    }
  }
}

test "a draft that's committed after other calls keeps the marks, or is refused" (_seed: sim.Seed) {
  variables = Variables()
  var model = Model {}, audit = Audit.of(variables)
  for _ in 0..6 {
    (left, right) = draw_equation()
    var draft = Draft {}
    if draft.unify(variables.term(left), variables.term(right)) is not none { continue }

    if Sim.below(3) == 0 { _ = export(sim.one_of(audit.variables)) }
    (a, b) = draw_equation()
    expect (clash_of(variables.term(a), variables.term(b)) is none) == (model.unify(a, b) is none)
    audit.check()

    if draft.commit() { expect model.unify(left, right) is none }
    audit.check()
  }
}

test "a commit that holds its unknowns during another call keeps the marks" (_seed: sim.Seed) {
  for _ in 0..3 {
    variables = Variables()
    var model = Model {}, audit = Audit.of(variables)
    for _ in 0..6 {
      (left, right) = draw_equation()
      {
        attempt = Attempt.begin(audit.variables[0], Patience(1))
        var draft = Draft { view: :holding(attempt.owner) }
        agrees = draft.unify(variables.term(left), variables.term(right)) is none
        (a, b) = draw_equation()
        expect (clash_of(variables.term(a), variables.term(b)) is none)
          == (model.unify(a, b) is none)
        if agrees and attempt.decide(draft.unknowns) { expect model.unify(left, right) is none }
      }

      audit.check()
    }
  }
}

test "a race between threads keeps the marks" (_seed: sim.Seed) {
  variables = Variables()
  var audit = Audit.of(variables)
  home = audit.variables[0]
  plans = List.filled_by(3, _ => List.filled_by(3, _ => (draw_route(), draw_equation())))
  simulate(
    only: [],
    () => cores.each(
      plans.size,
      core => for (route, (left, right)) in plans[core] {
        _ = unify_by(route, variables.term(left), variables.term(right), home)
      },
    ),
  )

  audit.check()
}

// A tree, and one term for it that many calls use.
type Shared { tree: Tree, term: Term }

// Returns some variables, and a few terms over them that are too large to pack. Some are inside
// others.
fn draw_shared() -> (Variables, List<Shared>) {
  variables = Variables { ..Variables(), padding: List.filled(max_packed_weight, Term.number(7)) }
  var all = List<Shared>()
  for _ in 0..4 {
    tree = plain.option_of(draw_tree(1, variable_count))
    large = Shared { tree, term: variables.term(tree) }
    all.push(
      if all.is_empty() or Sim.below(2) == 0 { large } else { large.beside(sim.one_of(all)) }
    )
  }

  (variables, all)
}

fn Shared.beside(self, other: Shared) -> Shared {
  Shared { tree: plain.pair(@tree, other.tree), term: pair(@term, other.term) }
}

// Most of these bind a variable to a shared term. Some go on to clash, and leave it unmarked.
fn draw_shared_equation(variables: Variables, all: [Shared]) -> (Shared, Shared) {
  (a, b) = draw_equation()
  [left, right, hole, zero, one] = [
    a,
    b,
    :hole(Sim.below(variable_count)),
    :number(0),
    :number(1),
  ].map(tree => Shared { tree, term: variables.term(tree) }) else panic("there are five")
  match Sim.below(4) {
    0 => (left, right)
    1 => (hole, sim.one_of(all))
    2 => (hole.beside(left), sim.one_of(all).beside(right))
    else => (hole.beside(zero), sim.one_of(all).beside(one))
  }
}

test "calls that share large terms keep the marks" (_seed: sim.Seed) {
  (variables, all) = draw_shared()
  var model = Model {}, audit = Audit.of(variables)
  for _ in 0..12 {
    (left, right) = draw_shared_equation(variables, all)
    expect unify_by(draw_route(), left.term, right.term, audit.variables[0])
      == (model.unify(left.tree, right.tree) is none)
    audit.check()
  }
}

test "so do threads that race to bind them" (_seed: sim.Seed) {
  (variables, all) = draw_shared()
  var audit = Audit.of(variables)
  home = audit.variables[0]
  plans = List.filled_by(
    3,
    _ => List.filled_by(3, _ => (draw_route(), draw_shared_equation(variables, all))),
  )
  simulate(
    only: [],
    () => cores.each(
      plans.size,
      core => for (route, (left, right)) in plans[core] {
        _ = unify_by(route, left.term, right.term, home)
      },
    ),
  )

  audit.check()
}

test "a trial doesn't mark an unknown that's held, since the holder's plan would drop the mark" {
  [x, y, middle, top] = unknowns(4) else panic("there are four")
  unify(top, list_of(x))
  is_inside = each(false, true)
  if is_inside {
    unify(middle, list_of(y))
    _ = export(variable_of(x))
  }

  {
    (attempt, planned) = hold_for(y, y)
    unify(if is_inside { x } else { middle }, list_of(if is_inside { middle } else { y }))
    _ = attempt.decide(planned)
  }

  expect standing_of(variable_of(y)) == Standing { is_mentioned: true, is_exported: is_inside }
}

test "a cycle is found under any one of more values than a trial remembers searching" {
  all = unknowns(100)
  (leaves, values) = (all[..50], all[50..])
  for at, leaf in leaves { unify(values[at], list_of(leaf)) }
  row = node("row", copy values)
  for leaf in leaves { expect clash_of(leaf, row)?.reason == :cycle }
}

// The search has begun to record its visits by the time that it meets z's value, first by itself
// and then inside y's. Skipping it the second time mustn't make y's value seem complete.
test "a cycle is found through a value whose only unknown is under a node that was visited" {
  var supply = Supply()
  [u, z, y, p, own] = List.filled_by(5, _ => supply.fresh()) else panic("there are five")
  unify(z, list_of(u))
  unify(y, node("option", [z]))
  unify(own, list_of(p))
  unify(p, node("row", List.filled_by(100, _ => list_of(supply.fresh())) + [z, y]))

  expect clash_of(u, list_of(y))?.reason == :cycle
  expect peek(u) == u
  unify(u, :atom("int"))
  expect resolve(y) == node("option", [list_of(:atom("int"))])
}
