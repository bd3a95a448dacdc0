// What terms and stored words stand for. Only claims use these, so they're slow and plain.

part of dataflow

// A term as it's written, with nothing cached and no ids. An atom is a name with no arguments.
spec type Shape = variable(StoreId, Int) | number(Int) | named(List<u8>, List<Shape>)

spec fn Term.shape(self) -> Shape {
  match self {
    :unknown(variable) => variable.shape()
    :number(number) => :number(number)
    :atom(name) => :named(name, [])
    :node(inner) => inner.shape()
  }
}

// They're the same number, or have the same name and the same number of arguments.
spec fn has_same_top(left: Shape, right: Shape) -> Bool {
  match (left, right) {
    (:number(a), :number(b)) => a == b
    (:named(f, xs), :named(g, ys)) => f == g and xs.size == ys.size
    else => false
  }
}

spec fn Variable.shape(self) -> Shape { :variable(@store, @number) }

// Returns the variable in `slot`.
spec fn Page.shape_in(self, slot: Int) -> Shape { :variable(@first.store, @first.number + slot) }

spec fn Node.shape(self) -> Shape { :named(@name, @args.map(arg => arg.shape())) }

// Returns what the cell's variable is bound or joined to, or none if it's an unknown.
spec fn Cell.binding(self) -> Shape? {
  match self {
    :unknown(_) | :held(_, _) => none
    :joined(heir) => heir.shape()
    :bound(binding) => binding.value.shape()
  }
}

// A draft only joins variables that it has read, and reading one from another store panics.
spec fn Cell.is_for(self, store: StoreId) -> Bool {
  if self is :joined(heir) { heir.store == store } else { true }
}

// The parts of a page that its words can point into.
spec data Contents {
  first: Variable,
  parts: List<Part>,
  symbols: List<Symbol>,
  far_heirs: List<Size>,
  wide: List<Word>,
  kept: List<Term>,
}

spec fn Page.contents(self) -> Contents {
  Contents {
    first: @first,
    parts: @parts,
    symbols: @symbols.all,
    far_heirs: @far_heirs,
    wide: @wide,
    kept: @kept,
  }
}

// Each list has only been added to.
spec fn Contents.grows_to(self, later: Contents) -> Bool {
  later.first == @first
    and begins_with(later.parts, @parts)
    and begins_with(later.symbols, @symbols)
    and begins_with(later.far_heirs, @far_heirs)
    and begins_with(later.wide, @wide)
    and begins_with(later.kept, @kept)
}

spec fn begins_with<T>(all: [T], start: [T]) -> Bool {
  start.size <= all.size and every at in 0..start.size { identical(all[at], start[at]) }
}

// Returns what a variable with this word is bound or joined to. That's none for an unknown, and for
// a word that points at something which isn't there.
spec fn Contents.binding(self, word: Word) -> Shape? {
  if word.is_open() { return none }
  if word.is_joined() {
    return :variable(@first.store, @first.number + word.position())
  }

  if word.is_far() {
    return :variable(@first.store, try @far_heirs.get(word.position()))
  }

  @value(if word.is_packed() { word } else { try @wide.get(word.position()) })
}

// Returns the value of a word that's packed or kept. A value is never just a variable.
spec fn Contents.value(self, word: Word) -> Shape? {
  if word.is_packed() and not @has_terms(word.start(), 1) { return none }
  shape = if word.is_packed() {
    @shape_at(word.start())
  } else {
    (try @kept.get(word.position())).shape()
  }

  if shape is :variable(_, _) { none } else { shape }
}

spec fn Contents.has_terms(self, at: Int, count: Int) -> Bool {
  0 <= at and @skip(at, count) <= @parts.size
}

// Returns where the `count` packed terms that start at `at` end. If they aren't all there, that's
// past the end of the parts.
spec fn Contents.skip(self, at: Int, count: Int) -> Int {
  decreases max(@parts.size - at, 0)
  claim result >= at and (count <= 0 or result > at)

  if count <= 0 { return at }
  part = @parts.get(at) else return max(at, @parts.size) + 1
  if part < page_size { return @skip(at + 1, count - 1) }
  if part < first_symbol { return @skip(at + marked_size, count - 1) }
  symbol = @symbols.get(part - first_symbol) else return @parts.size + 1
  @skip(at + 1, count - 1 + symbol.arity)
}

// Returns the packed term that starts at `at`. It only means something if `has_terms(at, 1)`.
spec fn Contents.shape_at(self, at: Int) -> Shape {
  decreases (max(@parts.size - at, 0), 0)

  part = @parts.get(at) else return :number(0)
  if part < page_size { return :variable(@first.store, @first.number + part) }
  if part == number_marker { return :number(@number_at(at)) }
  if part == far_marker { return :variable(@first.store, @number_at(at)) }
  symbol = @symbols.get(part - first_symbol) else return :number(0)
  :named(symbol.name, @shapes_at(at + 1, symbol.arity))
}

spec fn Contents.shapes_at(self, at: Int, count: Int) -> List<Shape> {
  decreases (max(@parts.size - at, 0), max(count, 0))
  claim result.size == max(count, 0)
  claim every n in 0..count { result[n] == @shape_at(@skip(at, n)) }

  if count <= 0 {
    []
  } else {
    @shapes_at(at, count - 1) + [@shape_at(@skip(at, count - 1))]
  }
}

// Returns the signed number in the four parts that follow the marker at `at`, lowest first.
spec fn Contents.number_at(self, at: Int) -> Int {
  if at < 0 or at + marked_size > @parts.size { return 0 }
  bits = Int(@parts[at + 1])
    + Int(@parts[at + 2]) * (1 << 16)
    + Int(@parts[at + 3]) * (1 << 32)
    + Int(@parts[at + 4]) * (1 << 48)
  if bits < 1 << 63 { bits } else { bits - (1 << 64) }
}
