with Store = new_store()

test "unknowns on both sides are filled in" {
  [x, y, z] = unknowns(3) else panic("there are three")
  unify(pair(x, list_of(:number(1))), pair(list_of(y), z))
  expect resolve(pair(x, z)) == pair(list_of(y), list_of(:number(1)))
  unify(x, z)
  expect resolve(y) == :number(1)
}

test "a bound variable accepts its own value again, and no other" {
  x = unknowns(1)[0]
  unify(x, x)
  expect peek(x) == x
  unify(x, :number(1))
  unify(:number(1), x)
  expect clash_of(x, :number(2)) is some(clash) and "{clash}" == "1 doesn't match 2"
  expect peek(x) == :number(1)
}

test "values of different kinds, names or sizes don't match" {
  x = unknowns(1)[0]
  terms: List<Term> = [
    :number(1),
    :atom("1"),
    :atom("list"),
    list_of(x),
    node("set", [x]),
    node("list", [x, x]),
  ]
  for i, left in terms {
    for j, right in terms {
      expect clash_of(left, right)
        == if i == j { none } else { Clash { reason: :mismatch, path: [], left, right } }
    }
  }
}

// Where a unification finds a value. Each has its own code to compare it.
type Source = written | stored | drafted | other_page

// Returns a term that stands for `value`, and uses the unknown `near` if that takes a variable.
fn stand_in(source: Source, value: Term, near: Term) -> Term {
  if source == :written { return value }
  variable = if source == :other_page { unknowns(1)[0] } else { near }
  if source == :drafted { unify_on_draft(variable, value) } else { unify(variable, value) }
  variable
}

// No two of these agree.
fn close_values() -> List<Term> {
  (one, two) = (Term.number(1), Term.number(2))
  [
    one,
    :number(1 + (1 << 48)),
    :atom("f"),
    :atom("g"),
    node("f", [one]),
    node("f", [one, two]),
    node("f", [one, two, one]),
    node("g", [one, two]),
    node("f", List.filled(max_packed_weight, one)),
    node("f", List.filled(max_packed_weight + 1, one)),
  ]
}

test "nor do they match once they're stored, at the top of a value or inside one" {
  (left_source, right_source) = (each(Source.all), each(Source.all))
  is_inside = each(false, true)
  path: List<Size> = if is_inside { [0] } else { [] }
  var supply = Supply()
  for i, left in close_values() {
    for j, right in close_values() {
      (a, b) = if is_inside { (list_of(left), list_of(right)) } else { (left, right) }
      expect clash_of(
        stand_in(left_source, a, supply.fresh()),
        stand_in(right_source, b, supply.fresh()),
      ) == if i == j { none } else { Clash { reason: :mismatch, path, left, right } }
    }
  }
}

test "a clash says where it is, and leaves no bindings" {
  [x, y, z] = unknowns(3) else panic("there are three")
  left = node("fn", [x, y, pair(:number(0), list_of(x))])
  right = node("fn", [:atom("int"), z, pair(:number(0), :atom("bool"))])
  expect clash_of(left, right) is some(clash)
    and "{clash}" == "list(int) doesn't match bool at [2, 1]"
  expect resolve(left) == left and resolve(right) == right
}

fn message_of(left: Term, right: Term) -> Text {
  "{clash_of(left, right) else panic("they clash")}"
}

test "a clash's message has its whole path" {
  var left = Term.atom("int"), right = Term.atom("text")
  for _ in 0..1000 { (left, right) = (list_of(left), list_of(right)) }
  expect clash_of(left, right)?.path == List.filled(1000, Size(0))
  message = message_of(left, right)
  expect message == "int doesn't match text at [0{", 0".repeat(999)}]" and message.size == 3026
}

test "a clash tells an atom from a number that prints the same" {
  expect message_of(:atom("1"), :number(1)) == "the atom 1 doesn't match the number 1"
  expect message_of(node("f", [:atom("a"), :number(-7)]), node("f", [:atom("a"), :atom("-7")]))
    == "the number -7 doesn't match the atom -7 at [1]"
  expect message_of(:atom("1"), :number(2)) == "1 doesn't match 2"
}

test "an atom and a number read differently in any clash, and are named only then" (n: Int) {
  spelling = each("{n}", "+{n}", "0{n}", "{n} ", "{n}0", "")
  (atom, number) = (Term.atom(spelling), Term.number(n))
  (left, right) = each((atom, number), (number, atom))
  (first, second) = message_of(left, right).cut_text(" doesn't match ")
  expect second is not none and first != second
  expect (first == "{left}" and second == "{right}") == (spelling != "{n}")
}

test "a variable can't contain itself, directly or through others" {
  [x, y, z] = unknowns(3) else panic("there are three")
  expect clash_of(x, list_of(x)) is some(clash)
    and "{clash}" == "_0 can't equal list(_0), as it would contain itself"
  expect clash_of(pair(x, list_of(x)), pair(list_of(y), y))
    == Clash { reason: :cycle, path: [1], left: list_of(list_of(y)), right: y }

  unify(x, list_of(y))
  unify(y, z)
  expect unify(z, pair(:number(1), x)) fails Clash { reason: :cycle, .. }
}

test "very deep terms are unified, and searched for a cycle" {
  [x, y] = unknowns(2) else panic("there are two")
  expect unify(x, deep(x)) fails Clash { reason: :cycle, .. }
  unify(deep(x), deep(:number(1)))
  expect peek(x) == :number(1)
  expect clash_of(deep(x), deep(list_of(y)))?.path.size == 100_000
}

test "terms that share their parts are unified without unfolding them" {
  [x, y, z] = unknowns(3) else panic("there are three")
  unify(z, doubled(x))
  unify(z, doubled(y))
  expect peek(x) == peek(y)
  expect clash_of(x, z) is some(clash) and clash.reason == :cycle and "{clash}".size < 300
}

test "a long list that's built from its end is only searched once" {
  links = unknowns(1000)
  unify(links[0], :atom("nil"))
  for at in 1..links.size { unify(links[at], pair(:number(at), links[at - 1])) }
  expect Store.read.calls.size < 5 * links.size
}

fn reads_to_peek(term: Term) -> Int {
  before = Store.read.calls.size
  _ = peek(term)
  Store.read.calls.size - before
}

test "joining many unknowns in order doesn't make a long chain" {
  all = if each(true, false) { unknowns(1000) } else { unknowns(1000).reversed() }
  for at in 1..all.size { unify(all[at - 1], all[at]) }
  expect all.all(unknown => peek(unknown) == peek(all[0]) and reads_to_peek(unknown) <= 2)
}

test "joining groups of equal size adds one link each time" {
  all = unknowns(256)
  for round in 0..8 {
    for at in 0..all.size by 2 << round { unify(all[at + (1 << round)], all[at]) }
  }

  expect all.all(unknown => peek(unknown) == all[0] and reads_to_peek(unknown) <= 9)
}
