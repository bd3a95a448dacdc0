// A page stores a small value as a run of 16-bit parts, with each node before its arguments. That
// takes about a thirtieth of a Term's memory, and needs no allocation. A large value is kept as it
// is, since unpacking it would be slow and would unfold the parts that it shares.
//
// Packed values are small, so these functions may recurse.

part of dataflow

// The largest `Node.weight` that's packed.
const max_packed_weight = 128

// A part below `page_size` is the slot of one of the page's variables. Each of the two markers is
// followed by 64 bits, which are a number or the number of a variable in another page.
type Part = u16

const number_marker = page_size
const far_marker = page_size + 1
const first_symbol = page_size + 2
const marked_size = 5

// A page's parts begin with its first few symbols, so the usual atoms take no room of their own.
const listed_symbols = 32
const first_parts: List<Part> = List.filled_by(listed_symbols, n => u16(first_symbol + n))

spec fn has_first_parts(parts: [Part]) -> Bool {
  listed_symbols <= parts.size and every n in 0..listed_symbols { parts[n] == first_symbol + n }
}

// It has only added parts and symbols.
spec fn only_packs(before: Page, after: Page) -> Bool {
  only_stores(before, after)
    and identical(after.recent, before.recent)
    and after.far_heirs == before.far_heirs
    and after.wide == before.wide
    and identical(after.kept, before.kept)
}

// The parts from `start` to the end are exactly `term`.
spec fn Contents.ends_with(self, start: Int, term: Shape) -> Bool {
  0 <= start and @skip(start, 1) == @parts.size and @shape_at(start) == term
}

// Packs `term` and returns where it starts. Returns none, and changes nothing, if it's too large,
// has too many new names or has a variable from another store.
inline fn Page.pack(edit self, term: Term) -> Size? {
  claim only_packs(old self, self)
  claim if result is some(start) {
    @contents().has_terms(start, 1) and @contents().shape_at(start) == term.shape()
  }

  claim if result is some(start) {
    start == old @parts.size or (term is :atom(_) and start < listed_symbols)
  }

  if term.weight() > max_packed_weight { return none }
  if term is :atom(name) and @symbols.add(name, 0) is some(position) and position < listed_symbols {
    return position
  }

  (start, symbol_count) = (@parts.size, @symbols.all.size)
  if @push_term(term) { return start }
  @parts.truncate(start)
  @symbols.truncate(symbol_count)
  none
}

inline fn Page.push_term(edit self, term: Term) -> Bool {
  claim only_packs(old self, self)
  claim if result { @contents().ends_with(old @parts.size, term.shape()) }

  match term {
    :unknown(variable) => if @has(variable) {
      @parts.push(u16(variable.slot()))
    } else if variable.store == @first.store {
      @push_marked(far_marker, variable.number)
    } else {
      return false
    }
    :node(inner) => return @push_node(inner)
    :atom(name) => return @push_symbol(name, 0)
    :number(number) => @push_marked(number_marker, number)
  }

  true
}

fn Page.push_node(edit self, inner: Node) -> Bool {
  claim only_packs(old self, self)
  claim if result { @contents().ends_with(old @parts.size, inner.shape()) }

  if not @push_symbol(inner.name, inner.args.size) { return false }
  spec first = @parts.size
  for n, arg in inner.args {
    invariant @contents().skip(first, n) == @parts.size
    invariant every i in 0..n { @contents().shapes_at(first, n)[i] == inner.args[i].shape() }

    spec before = @contents()
    if not @push_term(arg) { return false }
    proof {
      terms_stay(before, @contents(), first, n)
      skips_add_up(@contents(), first, n, 1)
    }
  }

  true
}

inline fn Page.push_symbol(edit self, name: Str, arity: Size) -> Bool {
  position = @symbols.add(name, arity) else return false
  @parts.push(u16(first_symbol + position))
  true
}

fn Page.push_marked(edit self, marker: Part, number: Int) {
  claim only_packs(old self, self) and @parts.size == old @parts.size + marked_size
  claim @parts[old @parts.size] == marker and @contents().number_at(old @parts.size) == number

  @parts.push(marker)
  for shift in 0..64 by 16 { @parts.push(u16.wrap(number >> shift)) }
}

// Returns the number that follows the marker at `at`.
fn Page.number_at(self, at: Size) -> Int {
  claim at + marked_size <= @parts.size and result == @contents().number_at(at)

  var number = 0
  for n in reverse 1..marked_size { number = (number <<% 16) | Int(@parts[at + n]) }
  number
}

fn Page.far(self, number: Size) -> Variable { Variable { ..@first, number } }

fn Page.far_at(self, at: Size) -> Variable { @far(@number_at(at)) }

fn Page.symbol(self, part: Part) -> read Symbol { @symbols.all[part - first_symbol] }

// Returns how far it is from `part` to the next one that isn't a marker's bits.
fn size_of(part: Part) -> Size {
  if part == number_marker or part == far_marker { marked_size } else { 1 }
}

fn Page.arity(self, part: Part) -> Size {
  if part < first_symbol { 0 } else { @symbol(part).arity }
}

// Returns where the term that starts at `start` ends.
fn Page.end_of(self, start: Size) -> Size {
  claim result == @contents().skip(start, 1)

  var at = start, parts_left = 1
  while parts_left > 0 {
    parts_left += @arity(@parts[at]) - 1
    at += size_of(@parts[at])
  }

  at
}

// Returns whether the value at `at` has the same top as `term`, which isn't a variable.
fn Page.starts_like(self, at: Size, term: Term) -> Bool {
  // A node or an atom only matches one with the same name and the same number of arguments.
  claim if @contents().has_terms(at, 1) {
    result == has_same_top(@contents().shape_at(at), term.shape())
  }

  part = @parts[at]
  if part == number_marker { return term is :number(number) and number == @number_at(at) }
  symbol = @symbol(part)
  match term {
    :atom(name) => symbol.arity == 0 and symbol.name == name
    :node(inner) => symbol.arity == inner.args.size and symbol.name == inner.name
    :unknown(_) | :number(_) => false
  }
}

fn Page.unpack(self, start: Size) -> Term {
  var at = start
  @unpack_next(edit at)
}

fn Page.unpack_next(self, edit at: Size) -> Term {
  claim @contents().has_terms(old at, 1) and at == @contents().skip(old at, 1)
  claim result.shape() == @contents().shape_at(old at)

  (start, part) = (at, @parts[at])
  at += size_of(part)
  if part < page_size { return :unknown(@variable(part)) }
  if part == number_marker { return :number(@number_at(start)) }
  if part == far_marker { return :unknown(@far_at(start)) }

  symbol = @symbol(part)
  var args = List<Term>()
  args.reserve_exact(symbol.arity)

  // allow(may-not-terminate): `at` moves on each time, through a value of bounded weight.
  for n in 0..symbol.arity {
    invariant at <= @parts.size and at == @contents().skip(start + 1, n) and args.size == n
    invariant every i in 0..n {
      args[i].shape() == @contents().shape_at(@contents().skip(start + 1, i))
    }

    proof skips_add_up(@contents(), start + 1, n, 1)
    args.push(@unpack_next(edit at))
  }

  node(symbol.name, args)
}
