// Numbers the names that a page uses, so that it stores each of them once.

// An atom's name has an arity of 0.
internal data Symbol { name: Text, arity: Size }

internal const max_symbols = 1 << 14

// `table` is a hash table with linear probing. An entry is 0, or 1 more than a position in `all`.
// Unlike a Map, it can look up a name and an arity without copying the name.
internal type Symbols { internal readonly all: List<Symbol> = [], table: List<u16> = [] }

internal fn Symbols.new() -> Symbols { Symbols {} }

// Returns the symbol's position in `all`, and adds it if it's new. Returns none if it's new and
// there's no room.
internal fn Symbols.add(edit self, name: Str, arity: Size) -> Size? {
  if 2 * @all.size >= @table.size { @grow() }
  at = @place_of(name, arity)
  if @table[at] == 0 {
    if @all.size == max_symbols { return none }
    @all.push(Symbol { name, arity })
    @table[at] = u16(@all.size)
  }

  Size(@table[at] - 1)
}

// Forgets all but the first `count`. The newest goes first, as no other's probe has passed over it.
internal fn Symbols.truncate(edit self, count: Size) {
  while @all.size > count {
    newest = @all[@all.size - 1]
    @table[@place_of(newest.name, newest.arity)] = 0
    _ = @all.pop()
  }
}

// Returns where the symbol is in `table`, or else the empty place where it would go.
fn Symbols.place_of(self, name: Str, arity: Size) -> Size {
  mask = @table.size - 1
  var at = hash(name, arity) & mask
  while @table[at] != 0 {
    symbol = @all[@table[at] - 1]
    if symbol.arity == arity and symbol.name == name { break }
    at = (at + 1) & mask
  }

  at
}

fn Symbols.grow(edit self) {
  @table = List.filled(max(64, 2 * @table.size), 0)
  for position, symbol in @all {
    @table[@place_of(symbol.name, symbol.arity)] = u16(position + 1)
  }
}

fn hash(name: Str, arity: Size) -> Size {
  var state = u64(arity)
  for byte in name.bytes {
    state = (state.rotate_left(23) ^ u64(byte)) *% 0x9e37_79b9_7f4a_7c15
  }

  Size(state >> 40)
}
