// A call does its work on a draft, which is a private view of the store. It holds no lock
// meanwhile, apart from the moment that it takes to read each variable.
//
// A value never changes, so all that can go stale in a draft is that some variable was unknown.
// The commit locks just those variables, checks that they still are, and only then writes.

part of dataflow

type Draft {
  // The variables that were unknown when they were first read. They aren't read again, so the
  // draft sees each in one way.
  unknowns: Map<Variable, Entry> = Map(),
  // The shards of every variable that it has asked about.
  involved: ShardSet = ShardSet {},
  // A variable outside these shards can't be read, and is taken for an unknown.
  readable: ShardSet = every_shard,
}

// The rank that an unknown had in the store, and what the draft has made of it.
type Entry { rank: Rank, cell: Cell }

fn Entry.matches(self, stored: Cell) -> Bool { stored is :unknown(rank) and rank == @rank }

spec fn has_no_changes(unknowns: Map<Variable, Entry>) -> Bool {
  every _, entry in unknowns { entry.cell is :unknown(rank) and rank == entry.rank }
}

// Like the function `peek`, in this draft.
fn Draft.peek(edit self, term: Term) -> Term {
  :unknown(variable) = term else return term
  match @follow(variable) {
    :unknown(last) => :unknown(last)
    :bound(binding) => binding.value
  }
}

// Where a chain of joined variables leads.
type End = unknown(Variable) | bound(Binding)

fn Draft.follow(edit self, first: Variable) -> End {
  var variable = first
  loop {
    match @read(variable) {
      :unknown(_) => return :unknown(variable)
      :joined(next) => variable = next
      :bound(binding) => return :bound(binding)
    }
  }
}

fn Draft.read(edit self, variable: Variable) -> Cell {
  if @unknowns.get(variable) is some(entry) { return entry.cell }
  @involved.add(variable)
  cell = if @readable.has(variable) { variable.read() } else { Cell.unknown(0) }
  if cell is :unknown(rank) { @unknowns[variable] = Entry { rank, cell: :unknown(rank) } }
  cell
}

// `variable` has to be one that `peek` has just found to be unknown.
fn Draft.set(edit self, variable: Variable, take cell: Cell) { @unknowns[variable].cell = cell }

fn Draft.forget_changes(edit self) {
  claim has_no_changes(@unknowns)

  for _, edit entry in @unknowns { entry.cell = :unknown(entry.rank) }
}

// Returns false if one of the draft's unknowns has changed in the store, or couldn't be read.
fn Draft.is_current(self) -> Bool {
  @readable.covers(@involved) and @unknowns.all((variable, entry) => entry.matches(variable.read()))
}

// Returns false, and changes nothing, if the draft is stale.
fn Draft.commit(self) -> Bool {
  var shards = ShardSet {}
  for variable, _ in @unknowns { shards.add(variable) }
  if shards.is_empty() { return true }
  if shards.only_key() is some(key) { return Store.commit(key, @unknowns) }

  keys = shards.keys()
  atomic Store[..keys] {
    is_current = @is_current()
    if is_current { @write() }
    is_current
  }
}

// The caller holds the lock of each unknown.
fn Draft.write(self) {
  claim if has_no_changes(@unknowns) { Store.write never called and Store.add_waiters never called }

  for variable, entry in @unknowns {
    if entry.matches(entry.cell) { continue }
    waiters = Store.write(variable.shard(), variable, entry.cell) else continue
    if heir_of(variable, @unknowns) is some(heir) {
      Store.add_waiters(heir.shard(), heir, waiters)
    } else {
      waiters.release()
    }
  }
}

// Returns the unknown that one of the draft's unknowns ends up joined to, or none if it gets a
// value.
fn heir_of(variable: Variable, unknowns: Map<Variable, Entry>) -> Variable? {
  var heir = variable
  while unknowns[heir].cell is :joined(next) { heir = next }
  if unknowns[heir].cell is :unknown(_) { heir } else { none }
}

// Work that may have to be done again, on a new draft.
trait Transaction {
  type Answer: Owned
  run(self, edit draft: Draft) -> Self.Answer
}

// Runs `transaction` as if no other thread ran meanwhile.
fn transact<T: Transaction>(transaction: T) -> T.Answer {
  var draft = Draft {}
  answer = transaction.run(edit draft)
  if draft.commit() { answer } else { transact_locked(transaction, draft.involved) }
}

// A long transaction could lose every race, as it would to the writer of a stream that it reads.
// So after one loss it runs with its variables locked. A try is wasted only if it finds a shard
// that isn't held, so there are at most `shard_count` of those.
fn transact_locked<T: Transaction>(transaction: T, first: ShardSet) -> T.Answer {
  var held = first
  loop {
    var draft = Draft { readable: held }
    keys = held.keys()
    atomic Store[..keys] {
      answer = transaction.run(edit draft)
      if held.covers(draft.involved) {
        draft.write()
        return answer
      }
    }

    held.add_all(draft.involved)
  }
}

// It has a bit for each shard.
type ShardSet { bits: u64 = 0 }

const every_shard = ShardSet { bits: u64.max_value() }

fn ShardSet.add(edit self, variable: Variable) { @bits |= u64(1) << variable.shard() }

fn ShardSet.add_all(edit self, other: ShardSet) { @bits |= other.bits }

fn ShardSet.has(self, variable: Variable) -> Bool { (@bits >> variable.shard()) & 1 == 1 }

fn ShardSet.covers(self, other: ShardSet) -> Bool { other.bits & ~@bits == 0 }

fn ShardSet.is_empty(self) -> Bool { @bits == 0 }

fn ShardSet.only_key(self) -> Int? {
  if @bits.is_power_of_two() { @bits.trailing_zeros() } else { none }
}

fn ShardSet.keys(self) -> List<Int> {
  var keys = List<Int>(), rest = @bits
  while rest != 0 {
    keys.push(rest.trailing_zeros())
    rest &= rest - 1
  }

  keys
}
