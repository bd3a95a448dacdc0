// Resolves a small term as far as one page can, in a single operation of the shard.

part of dataflow

// `far` has the variables in other pages, which `term` still has in place of their values.
type Filled { term: Term, far: List<Variable> }

// Returns none if the term has to be resolved on a draft.
fn resolve_by_pages(top: Term) -> Term? {
  var home = page_of(try Size.of(top.newest()))
  var filled = try Store.fill_in(home.shard(), home, top)
  for _ in 0..max_trials {
    // If they're all unknown now, they were when the page was read.
    next = filled.far.first_where(far => unknown_of(:unknown(far)) != far) else return filled.term
    home = next.page()
    filled = try Store.fill_in(home.shard(), home, filled.term)
  }

  none
}

type Filling {
  far: List<Variable> = [],
  steps_left: Int = max_steps,
  // A value is remembered from the second time that it's met, so one that isn't shared costs
  // nothing more. `met` has a bit for each that has been met, which others may share.
  met: [u64; 16] = [0; 16],
  remembered: Map<Word, Term> = Map(),
}

// Returns none if the term is too large, or has a long name, or an unknown that's held or in
// another store.
fn Page.fill_in(self, term: Term) -> Filled? {
  var filling = Filling {}
  whole = try @fill(edit filling, term)
  Filled { term: whole, far: filling.far }
}

fn Page.fill(self, edit filling: Filling, term: Term) -> Term? {
  // The answer gets a copy of the name, and a box has to be opened.
  if is_long(term.top_name()) { return none }

  // allow(may-not-terminate): each node spends steps, and `start_node` stops when they run out.
  match term {
    :unknown(variable) => {
      if variable.store != @first.store { return none }
      @fill_variable(edit filling, variable)
    }
    :node(inner) if not inner.is_ground() => {
      var args = try filling.start_node(inner.args.size)
      for arg in inner.args { args.push(try @fill(edit filling, arg)) }
      node(inner.name, args)
    }
    :node(_) | :number(_) | :atom(_) => term
  }
}

// Returns a list with room for the node's arguments, or none if the steps have run out.
inline fn Filling.start_node(edit self, arity: Size) -> List<Term>? {
  @steps_left -= steps_per_node + arity
  if @steps_left < 0 { return none }
  var args = List<Term>()
  args.reserve_exact(arity)
  args
}

fn Page.fill_variable(self, edit filling: Filling, variable: Variable) -> Term? {
  if not @has(variable) {
    if filling.far.last() != variable { filling.far.push(variable) }
    return :unknown(variable)
  }

  (last, word) = @follow(variable.slot())
  if word.is_open() {
    return if word.has(held_flag) { none } else { :unknown(@variable(last)) }
  }

  if word.is_far() {
    return @fill_variable(edit filling, @far(@far_heirs[word.position()]))
  }

  value = @widen(word)
  if not value.is_packed() { return @fill(edit filling, @kept[value.position()]) }

  var at = value.start()
  if @arity(@parts[at]) == 0 or not filling.has_met(at) { return @fill_next(edit filling, edit at) }
  if filling.remembered.get(value) is some(whole) { return whole }
  whole = try @fill_next(edit filling, edit at)
  filling.remembered[value] = whole
  whole
}

inline fn Filling.has_met(edit self, position: Size) -> Bool {
  edit bits = @met[position / 64 % @met.size]
  before = bits
  bits |= u64(1) << (position % 64)
  bits == before
}

// Like `unpack_next`, but fills in the variables.
fn Page.fill_next(self, edit filling: Filling, edit at: Size) -> Term? {
  (start, part) = (at, @parts[at])
  at += size_of(part)
  if part < page_size { return @fill_variable(edit filling, @variable(part)) }
  if part == number_marker { return :number(@number_at(start)) }
  if part == far_marker { return @fill_variable(edit filling, @far_at(start)) }

  symbol = @symbol(part)
  if symbol.arity == 0 { return :atom(symbol.name) }
  var args = try filling.start_node(symbol.arity)
  for _ in 0..symbol.arity { args.push(try @fill_next(edit filling, edit at)) }
  node(symbol.name, args)
}
