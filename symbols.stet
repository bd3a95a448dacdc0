// Numbers the names that a page uses, so that it stores each of them once.

// An atom's name has an arity of 0. `head` is the name's first eight bytes.
internal data Symbol { name: Text, arity: Size, head: u64 }

internal const max_symbols = 1 << 14

// `table` is a hash table with linear probing. An entry is 0, or 1 more than a position in `all`.
// Unlike a Map, it can look up a name and an arity without copying the name.
internal type Symbols { internal readonly all: List<Symbol> = [], table: List<u16> = [] }
  claim every symbol in @all {
    symbol.head == little_endian(symbol.name.bytes[..min(symbol.name.size, 8)])
  }

internal fn Symbols.new() -> Symbols { Symbols {} }

internal spec fn Symbols.has_at(self, position: Int, name: Str, arity: Int) -> Bool {
  @all.get(position) is some(symbol) and symbol.name == name and symbol.arity == arity
}

// Returns the symbol's position in `all`, and adds it if it's new. Returns none if it's new and
// there's no room.
internal inline fn Symbols.add(edit self, name: Str, arity: Size) -> Size? {
  claim if result is some(position) { @has_at(position, name, arity) }

  if not @table.is_empty() {
    entry = @table[@place_of(name, arity)]
    if entry > 0 { return Size(entry - 1) }
  }

  @add_new(name, arity)
}

fn Symbols.add_new(edit self, name: Str, arity: Size) -> Size? {
  if @all.size == max_symbols { return none }
  if 2 * @all.size >= @table.size { @grow() }
  at = @place_of(name, arity)
  @all.push(Symbol { name, arity, head: name.bytes.load_le64_padded() })
  @table[at] = u16(@all.size)
  @all.size - 1
}

// Forgets all but the first `count`. The newest goes first, as no other's probe has passed over it.
internal fn Symbols.truncate(edit self, count: Size) {
  claim identical(@all, (old @all)[..min(count, old @all.size)])

  while @all.size > count {
    newest = @all[@all.size - 1]
    @table[@place_of(newest.name, newest.arity)] = 0
    _ = @all.pop()
  }
}

// Returns where the symbol is in `table`, or else the empty place where it would go.
inline fn Symbols.place_of(self, name: Str, arity: Size) -> Size {
  claim result < @table.size and (@table[result] == 0 or @has_at(@table[result] - 1, name, arity))

  head = name.bytes.load_le64_padded()
  var hash = mix(u64(arity), head)
  for start in 8..name.size by 8 { hash = mix(hash, name.bytes[start..].load_le64_padded()) }

  mask = @table.size - 1
  var at = Int(hash >> 48) & mask
  while @table[at] != 0 {
    symbol = @all[@table[at] - 1]
    if symbol.head == head
        and symbol.arity == arity
        and symbol.name.size == name.size
        and (name.size <= 8 or symbol.name == name) {
      proof if name.size <= 8 { little_endian_same(symbol.name.bytes, name.bytes) }
      break
    }

    at = (at + 1) & mask
  }

  at
}

fn Symbols.grow(edit self) {
  @table = List.filled(max(64, 2 * @table.size), 0)
  for position, symbol in @all {
    @table[@place_of(symbol.name, symbol.arity)] = u16(position + 1)
  }
}

fn mix(hash: u64, bytes: u64) -> u64 { (hash.rotate_left(23) ^ bytes) *% 0x9e37_79b9_7f4a_7c15 }
