test "a term prints as it would be written" {
  term = node("fn", [pair(:number(-1), :atom("int")), list_of(:atom("é"))])
  expect "{term}" == "fn(pair(-1, int), list(é))"
  expect term.abridged(27) == "fn(pair(-1, int), list(é))"
  expect term.abridged(26) == "fn(pair(-1, int), list(é)…"
  expect term.abridged(24) == "fn(pair(-1, int), list(…"
}

test "a node with no arguments is an atom" { expect node("int", []) == :atom("int") }

test "terms are equal if they're written the same" {
  term = pair(list_of(:number(1)), :atom("a"))
  expect term == pair(list_of(:number(1)), :atom("a"))
  expect term != pair(list_of(:number(2)), :atom("a"))
  expect term != pair(list_of(:number(1)), :atom("b"))
  expect term != pair(:number(1), :atom("a"))
  expect term != node("both", [list_of(:number(1)), :atom("a")])
  expect term != node("pair", [list_of(:number(1))])
}

test "a very deep term is compared and printed" {
  term = deep(:number(1))
  expect term == deep(:number(1)) and term != deep(:number(2))
  expect "{term}" == "list(".repeat(100_000) + "1" + ")".repeat(100_000)
}

test "a term that shares its parts is compared and abridged without unfolding it" {
  term = doubled(:number(1))
  expect term == doubled(:number(1)) and term != doubled(:number(2))
  expect term.abridged(10) == "pair(pair(…"
}
