test "symbols are numbered as they'd be in a list" (steps: List<(u8, Bool, Bool)>) {
  var symbols = Symbols(), plain = List<(Text, Int)>()
  for (n, has_argument, truncates) in steps {
    if truncates and n % 4 == 0 {
      symbols.truncate(n)
      plain.truncate(n)
    }

    // Some names differ only after their first eight bytes, or only by a zero byte at the end.
    name = "{["", "a long name "][n % 2]}{n / 4}{["", "\0"][n / 2 % 2]}"
    plain.push_unique((name, Int(has_argument)))
    expect symbols.add(name, Int(has_argument)) == plain.find((name, Int(has_argument)))
    expect symbols.all.map(symbol => (copy symbol.name, Int(symbol.arity))) == plain
  }
}

test "a full table still finds what it has, and has room again once it's truncated" {
  var symbols = Symbols()
  for n in 0..max_symbols { expect symbols.add("{n}", 0) == n }
  expect symbols.add("new", 0) is none and symbols.add("7", 0) == 7
  symbols.truncate(100)
  for n in 0..100 { expect symbols.add("{n}", 0) == n }
  expect symbols.add("5000", 0) == 100
}
