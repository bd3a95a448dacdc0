// The store holds the variables' values. It's split into shards, each with a lock of its own.

part of dataflow

const shard_count = 64

// Variables are numbered in blocks, and the blocks are dealt to the shards in turn. So the
// variables that a thread made last are together, and mostly apart from other threads'.
const block_size = 16

// One more shard follows those that hold variables, and only counts blocks. So making a variable
// never waits for a unification.
const counter_key = shard_count

// A variable's identity. It can be compared, and used as the key of a Map.
pub type Variable { store: StoreId, number: Size }

Variable is Equal

type StoreId = tasks.Notify

internal fn Variable.shard(self) -> Int { @number / block_size % shard_count }

// Returns the variable's position in its shard.
fn Variable.slot(self) -> Size {
  @number / (block_size * shard_count) * block_size + @number % block_size
}

// What the store has for a variable. A `:held` one is an unknown that a commit has locked.
type Cell = unknown(Rank) | held(Rank, Owner) | joined(Variable) | bound(Binding)

// The length of the longest chain of joined variables that ends at an unknown.
type Rank = u8

// The value isn't a variable. `is_complete` says that no unknown is left under it, so an occurs
// check can skip it.
type Binding { value: Term, is_complete: Bool }

// Provide this around the code that shares variables: `with Store = new_store() { … }`.
// An operation's first argument picks the shard.
pub port Store {
  internal next_block(key: Int) -> Variable
  internal read(key: Int, variable: Variable) readonly -> Cell
  internal commit(key: Int, unknowns: Map<Variable, Entry>) -> Bool
  internal tell_waiters(key: Int, variable: Variable, request: Request) -> Delivery
  internal waiters_of(key: Int, variable: Variable) readonly -> Waiters?
  internal is_needed(key: Int, variable: Variable) readonly -> Bool?

  // These are the steps of a commit that spans shards, which holds.stet explains.
  internal begin(key: Int, id: AttemptId)
  internal hold(key: Int, variable: Variable, rank: Rank, owner: Owner) -> Holding
  internal decide(key: Int, id: AttemptId, take plan: Frozen<Plan>) -> Bool
  internal settle(key: Int, variable: Variable, id: AttemptId, plan: Frozen<Plan>?)
  internal forget(key: Int, id: AttemptId)
  internal progress(key: Int, id: AttemptId) readonly -> Progress
  internal interrupt(key: Int, id: AttemptId) -> Frozen<Plan>?
}

// If a variable has been joined to another, that one has its waiters.
type Delivery = delivered | joined_to(Variable) | busy(Owner)

// Returns a store with no variables. They all last as long as it does.
pub fn new_store() -> List<Shard> uses tasks {
  store = StoreId.new()
  List.filled_by(shard_count + 1, _ => Shard { store })
}

// A slot past the end of `cells` has never been written. Only an unknown's slot is a key of
// `waiting`.
pub locked type Shard {
  store: StoreId,
  cells: List<Cell> = [],
  waiting: Map<Size, Waiters> = Map(),
  attempts: Map<AttemptId, Progress> = Map(),
  numbers_used: Size = 0,
}
  // A bound variable never changes, and nor does one that has been joined to another.
  claim every method { keeps_bindings(old @cells, @cells) }

spec fn keeps_bindings(before: [Cell], after: [Cell]) -> Bool {
  before.size <= after.size and every slot in 0..before.size {
    before[slot] is :unknown(_) | :held(_, _) or identical(after[slot], before[slot])
  }
}

pub Shard is Store {
  // Returns the first variable of a new block.
  fn next_block(edit self, _key: Int) -> Variable {
    first = Variable { store: @store, number: @numbers_used }
    @numbers_used += block_size
    first
  }

  fn read(self, _key: Int, variable: Variable) -> Cell {
    if variable.store != @store { panic("this variable belongs to another store") }
    @cells.get(variable.slot()) else :unknown(0)
  }

  // Commits a draft whose unknowns are all in this shard, unless one has changed or is held.
  fn commit(edit self, key: Int, unknowns: Map<Variable, Entry>) -> Bool uses tasks {
    claim result or identical(self, old self)

    if not unknowns.all((variable, entry) => entry.matches(@read(key, variable))) { return false }
    for variable, entry in unknowns {
      if entry.matches(entry.cell) { continue }
      waiters = @write(variable, entry.cell) else continue
      if heir_of(variable, unknowns) is some(heir) {
        @waiting.get_or_insert(heir.slot(), Waiters()).absorb(waiters)
      } else {
        waiters.release()
      }
    }

    true
  }

  fn tell_waiters(edit self, _key: Int, variable: Variable, request: Request) -> Delivery
      uses tasks {
    match @cells.get(variable.slot()) {
      some(:held(_, owner)) => return :busy(owner)
      some(:joined(next)) => return :joined_to(next)
      some(:bound(_)) => {}
      some(:unknown(_)) | none => @waiting.get_or_insert(variable.slot(), Waiters()).handle(request)
    }

    :delivered
  }

  fn waiters_of(self, _key: Int, variable: Variable) -> Waiters? { @waiting.get(variable.slot()) }

  // Returns none if the variable is no longer an unknown.
  fn is_needed(self, _key: Int, variable: Variable) -> Bool? {
    if @cells.get(variable.slot()) is some(:joined(_) | :bound(_)) { return none }
    @waiting.get(variable.slot()) is some(waiters) and waiters.is_needed
  }

  fn begin(edit self, _key: Int, id: AttemptId) { @attempts[id] = :running }

  fn hold(edit self, key: Int, variable: Variable, rank: Rank, owner: Owner) -> Holding {
    match @read(key, variable) {
      :unknown(stored) if stored == rank => {
        _ = @write(variable, :held(rank, owner))
        :held
      }
      :held(_, rival) => :busy(rival)
      :unknown(_) | :joined(_) | :bound(_) => :changed
    }
  }

  fn decide(edit self, _key: Int, id: AttemptId, take plan: Frozen<Plan>) -> Bool {
    claim result or identical(self, old self)

    if @attempts.get(id) is not some(:running) { return false }
    @attempts[id] = :decided(plan)
    true
  }

  // Ends the hold of attempt `id` on the variable, if it still has one.
  fn settle(edit self, key: Int, variable: Variable, id: AttemptId, plan: Frozen<Plan>?)
      uses tasks {
    :held(rank, owner) = @read(key, variable) else return
    if owner.id != id { return }
    decided = plan else {
      _ = @write(variable, :unknown(rank))
      return
    }

    // If it's joined to an heir, the plan has a copy of its waiters for that one.
    if @write(variable, decided.unknowns[variable].cell) is some(waiters)
        and heir_of(variable, decided.unknowns) is none {
      waiters.release()
    }

    for waiters in decided.inherited.get(variable) else [] {
      @waiting.get_or_insert(variable.slot(), Waiters()).absorb(waiters)
    }
  }

  fn forget(edit self, _key: Int, id: AttemptId) { _ = @attempts.swap_remove(id) }

  fn progress(self, _key: Int, id: AttemptId) -> Progress { @attempts.get(id) else :over }

  // Ends an attempt, unless it has been decided, and then this returns its plan.
  fn interrupt(edit self, _key: Int, id: AttemptId) -> Frozen<Plan>? {
    if @attempts.get(id) is some(:decided(plan)) { return plan }
    _ = @attempts.swap_remove(id)
    none
  }
}

// If the variable stops being an unknown, this returns its waiters, to be woken or passed on.
fn Shard.write(edit self, variable: Variable, take cell: Cell) -> Waiters? {
  slot = variable.slot()
  if slot >= @cells.size { @cells.grow_to((slot + 1).round_up(block_size), :unknown(0)) }
  if @cells[slot] is :joined(_) | :bound(_) { panic("only an unknown is ever written") }
  @cells[slot] = cell
  if @cells[slot] is :joined(_) | :bound(_) { @waiting.swap_remove(slot) } else { none }
}

// Makes variables. Give each thread or task one of its own, as in `var supply = Supply()`.
pub unique type Supply { next: Variable? }

pub fn Supply.new() -> Supply { Supply { next: none } }

// Returns a new unknown.
pub fn Supply.fresh(edit self) -> Term uses Store {
  variable = @next else Store.next_block(counter_key)
  number = variable.number + 1
  @next = if number % block_size == 0 { none } else { Variable { ..variable, number } }
  :unknown(variable)
}

// Returns what's known of the top of `term` now, without waiting. That's `:unknown` only if it has
// no value yet. A node's arguments are left as they are.
pub fn peek(term: Term) -> Term uses Store, tasks {
  :unknown(first) = term else return term
  var variable = first
  loop {
    match variable.read() {
      :unknown(_) | :held(_, _) => return :unknown(variable)
      :joined(next) => variable = next
      :bound(binding) => return binding.value
    }
  }
}
