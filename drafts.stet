// A call does its work on a draft, which is a private view of the store. It holds no lock
// meanwhile, apart from the moment that it takes to read each variable.
//
// A value never changes, so all that can go stale in a draft is that some variable was unknown.
// The commit locks just those variables, and checks that they still are.

part of dataflow

type Draft {
  // The variables that were unknown when they were first read. They aren't read again, so the
  // draft never sees a variable both with and without a value.
  unknowns: Set<Variable> = Set(),
}

// Like the function `peek`, in this draft.
fn Draft.peek(edit self, term: Term) -> Term {
  var top = copy term
  while top is :unknown(variable) and @value_of(variable) is some(value) { top = value }
  top
}

fn Draft.value_of(edit self, variable: Variable) -> Term? {
  if @unknowns.has(variable) { return none }
  value = Store.value_of(variable.shard(), variable)
  if value is none { @unknowns.add(variable) }
  value
}

// Returns false if another thread has bound one of the draft's unknowns.
fn Draft.commit(self) -> Bool {
  var shards = ShardSet {}
  for variable in @unknowns { shards.add(variable) }
  if shards.is_empty() { return true }

  keys = shards.keys()
  atomic Store[..keys] {
    @unknowns.all(variable => Store.value_of(variable.shard(), variable) is none)
  }
}

// Work that may have to be done again, on a new draft.
trait Transaction {
  type Answer: Owned
  run(self, edit draft: Draft) -> Self.Answer
}

// Runs `transaction` as if no other thread ran meanwhile.
fn transact<T: Transaction>(transaction: T) -> T.Answer {
  loop {
    var draft = Draft {}
    answer = transaction.run(edit draft)
    if draft.commit() { return answer }
  }
}

// It has a bit for each shard.
type ShardSet { bits: u64 = 0 }

fn ShardSet.add(edit self, variable: Variable) { @bits |= u64(1) << variable.shard() }

fn ShardSet.is_empty(self) -> Bool { @bits == 0 }

fn ShardSet.keys(self) -> List<Int> {
  var keys = List<Int>(), rest = @bits
  while rest != 0 {
    keys.push(rest.trailing_zeros())
    rest &= rest - 1
  }

  keys
}
