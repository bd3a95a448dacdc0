// The store holds the variables' values. It's split into shards, each with a lock of its own.

part of dataflow

const shard_count = 64

// Variables are numbered in blocks, and the blocks are dealt to the shards in turn. So the
// variables that a thread made last are together, and mostly apart from other threads'.
const block_size = 16

// One more shard follows those that hold variables, and only counts blocks. So making a variable
// never waits for a unification.
const counter_key = shard_count

// A variable's identity. It can be compared, and used as the key of a Map.
pub type Variable { store: StoreId, number: Size }

Variable is Equal

type StoreId = tasks.Notify

internal fn Variable.shard(self) -> Int { @number / block_size % shard_count }

// Returns the variable's position in its shard.
fn Variable.slot(self) -> Size {
  @number / (block_size * shard_count) * block_size + @number % block_size
}

// What the store has for a variable. Only an `:unknown` is ever replaced.
type Cell = unknown(Rank) | joined(Variable) | bound(Binding)

// The length of the longest chain of joined variables that ends at an unknown.
type Rank = u8

// The value isn't a variable. `is_complete` says that no unknown is left under it, so an occurs
// check can skip it.
type Binding { value: Term, is_complete: Bool }

// Provide this around the code that shares variables: `with Store = new_store() { … }`.
// An operation's first argument picks the shard.
pub port Store {
  internal next_block(key: Int) -> Variable
  internal read(key: Int, variable: Variable) readonly -> Cell
  internal write(key: Int, variable: Variable, take cell: Cell) -> Waiters?
  internal commit(key: Int, unknowns: Map<Variable, Entry>) -> Bool
  internal add_waiters(key: Int, variable: Variable, waiters: Waiters)
  internal tell_waiters(key: Int, variable: Variable, request: Request) -> Variable?
  internal demand_for(key: Int, variable: Variable) readonly -> Demand
}

type Demand = needed | unneeded | joined_to(Variable)

// Returns a store with no variables. They all last as long as it does.
pub fn new_store() -> List<Shard> uses tasks {
  store = StoreId.new()
  List.filled_by(shard_count + 1, _ => Shard { store })
}

// A slot past the end of `cells` has never been written. Only an unknown's slot is a key of
// `waiting`.
pub locked type Shard {
  store: StoreId,
  cells: List<Cell> = [],
  waiting: Map<Size, Waiters> = Map(),
  numbers_used: Size = 0,
}
  // A bound variable never changes, and nor does one that has been joined to another.
  claim every method { keeps_bindings(old @cells, @cells) }

spec fn keeps_bindings(before: [Cell], after: [Cell]) -> Bool {
  before.size <= after.size and every slot in 0..before.size {
    before[slot] is :unknown(_) or identical(after[slot], before[slot])
  }
}

pub Shard is Store {
  // Returns the first variable of a new block.
  fn next_block(edit self, _key: Int) -> Variable {
    first = Variable { store: @store, number: @numbers_used }
    @numbers_used += block_size
    first
  }

  fn read(self, _key: Int, variable: Variable) -> Cell {
    if variable.store != @store { panic("this variable belongs to another store") }
    @cells.get(variable.slot()) else :unknown(0)
  }

  // If the variable stops being an unknown, this returns its waiters, to be woken or passed on.
  fn write(edit self, _key: Int, variable: Variable, take cell: Cell) -> Waiters? {
    slot = variable.slot()
    if slot >= @cells.size { @cells.grow_to((slot + 1).round_up(block_size), :unknown(0)) }
    if @cells[slot] is not :unknown(_) { panic("only an unknown is ever written") }
    @cells[slot] = cell
    if @cells[slot] is :unknown(_) { none } else { @waiting.swap_remove(slot) }
  }

  // Commits a draft whose unknowns are all in this shard.
  fn commit(edit self, key: Int, unknowns: Map<Variable, Entry>) -> Bool uses tasks {
    claim if not result or has_no_changes(unknowns) { identical(self, old self) }

    if not unknowns.all((variable, entry) => entry.matches(@read(key, variable))) { return false }
    for variable, entry in unknowns {
      if entry.matches(entry.cell) { continue }
      waiters = @write(key, variable, entry.cell) else continue
      if heir_of(variable, unknowns) is some(heir) {
        @add_waiters(key, heir, waiters)
      } else {
        waiters.release()
      }
    }

    true
  }

  fn add_waiters(edit self, _key: Int, variable: Variable, waiters: Waiters) uses tasks {
    @waiting.get_or_insert(variable.slot(), Waiters()).absorb(waiters)
  }

  // If the variable has been joined to another, this returns that one, which has the waiters now.
  fn tell_waiters(edit self, _key: Int, variable: Variable, request: Request) -> Variable?
      uses tasks {
    match @cells.get(variable.slot()) {
      some(:joined(next)) => return next
      some(:bound(_)) => {}
      some(:unknown(_)) | none => @waiting.get_or_insert(variable.slot(), Waiters()).handle(request)
    }

    none
  }

  fn demand_for(self, _key: Int, variable: Variable) -> Demand {
    match @cells.get(variable.slot()) {
      some(:joined(next)) => :joined_to(next)
      some(:bound(_)) => :needed
      some(:unknown(_)) | none => {
        waiters = @waiting.get(variable.slot()) else return :unneeded
        if waiters.is_needed { :needed } else { :unneeded }
      }
    }
  }
}

// Makes variables. Give each thread or task one of its own, as in `var supply = Supply()`.
pub unique type Supply { next: Variable? }

pub fn Supply.new() -> Supply { Supply { next: none } }

// Returns a new unknown.
pub fn Supply.fresh(edit self) -> Term uses Store {
  variable = @next else Store.next_block(counter_key)
  number = variable.number + 1
  @next = if number % block_size == 0 { none } else { Variable { ..variable, number } }
  :unknown(variable)
}

// Returns what's known of the top of `term` now, without waiting. That's `:unknown` only if it has
// no value yet. A node's arguments are left as they are.
pub fn peek(term: Term) -> Term uses Store {
  :unknown(first) = term else return term
  var variable = first
  loop {
    match variable.read() {
      :unknown(_) => return :unknown(variable)
      :joined(next) => variable = next
      :bound(binding) => return binding.value
    }
  }
}

fn Variable.read(self) -> Cell { Store.read(@shard(), self) }
