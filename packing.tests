import sim

with Store = new_store()

fn draw_term(leaves: [Term], depth: Int) -> Term {
  if depth == 0 or Sim.below(4) == 0 { return leaves[Sim.below(leaves.size)] }
  name = sim.one_of(["f", "list", "é", "", "a name that's more than sixteen bytes long"])
  node(name, List.filled_by(Sim.below(5), _ => draw_term(leaves, depth - 1)))
}

test "a value comes back as it was written" (number: Int, name: Text) {
  [near, neighbor] = unknowns(2) else panic("there are two")
  leaves: List<Term> = [
    neighbor,
    unknowns(1)[0],
    :number(number),
    :number(Int.min_value()),
    :number(Int.max_value()),
    :number(-1),
    :atom(name),
    :atom("f"),
  ]
  value = node("top", [draw_term(leaves, 5)])
  unify(near, value)
  unify(neighbor, :number(1))
  expect peek(near) == value
}

test "a value comes back whether it's just small enough to pack, or just too large" {
  x = unknowns(1)[0]
  value = node("row", List.filled_by(max_packed_weight + each(-2..2), n => Term.number(n)))
  unify(x, value)
  expect peek(x) == value
}

test "a page that has run out of room for names keeps its values whole" {
  all = unknowns(symbols.max_symbols / 100 + 5)
  values =
    List.filled_by(all.size, i => node("row", List.filled_by(100, j => Term.atom("{i} {j}"))))
  for at, value in values { unify(all[at], value) }
  for at, value in values { expect peek(all[at]) == value }
}

test "values that share their parts through variables aren't unfolded" {
  layout = each(Layout.all)
  (xs, ys, z) = (unknowns_in(layout, 60), unknowns_in(layout, 60), unknowns(1)[0])
  unify(ys[0], pair(xs[0], xs[0]))
  for chain in [xs, ys] {
    for at in 1..chain.size {
      half = pair(chain[at - 1], chain[at - 1])
      unify(chain[at], pair(half, half))
    }
  }

  // The two chains' variables are at different levels.
  unify(pair(xs[59], xs[59]), ys[59])
  expect clash_of(xs[0], xs[59]) is some(clash) and clash.reason == :cycle
  unify(z, ys[59])
  unify(xs[0], :number(1))
  expect wait_resolved(z) == resolve(pair(xs[59], xs[59]))
}

test "values that start too far along for a cell are still read, compared and searched" {
  all = unknowns(400)
  rows = List.filled_by(all.size, n => node("row", List.filled(20, Term.number(n))))
  for at in 0..399 {
    if at % 2 == 0 {
      unify(all[at], pair(rows[at], all[at + 1]))
    } else {
      unify_on_draft(all[at], pair(rows[at], all[at + 1]))
    }
  }

  for at in 0..399 { expect peek(all[at]) == pair(rows[at], all[at + 1]) }
  expect resolve(all[397]) == pair(rows[397], pair(rows[398], all[399]))
  expect clash_of(all[397], all[398])?.path == [0, 0]
  expect clash_of(all[399], list_of(all[396]))?.reason == :cycle
}
