// A call does its work on a draft, which is a private view of the store. It holds no lock
// meanwhile, apart from the moment that it takes to read each variable.
//
// A value never changes, so all that can go stale in a draft is that some variable was unknown.
// The commit locks just those variables, checks that they still are, and only then writes.

part of dataflow

type Draft {
  // The variables that were unknown when they were first read. They aren't read again, so the
  // draft sees each in one way. Each has the binding that the draft has given it, if any.
  unknowns: Map<Variable, Binding?> = Map(),
}

// Like the function `peek`, in this draft.
fn Draft.peek(edit self, term: Term) -> Term {
  var top = copy term
  while top is :unknown(variable) and @binding_of(variable) is some(binding) { top = binding.value }
  top
}

fn Draft.binding_of(edit self, variable: Variable) -> Binding? {
  if @unknowns.get(variable) is some(drafted) { return drafted }
  binding = variable.binding()
  if binding is none { @unknowns[variable] = none }
  binding
}

// `variable` has to have come from `peek`.
fn Draft.bind(edit self, variable: Variable, take binding: Binding) {
  @unknowns[variable] = some(binding)
}

fn Draft.forget_bindings(edit self) {
  for _, edit binding in @unknowns { binding = none }
}

// Returns false if another thread has bound one of the draft's unknowns.
fn Draft.is_current(self) -> Bool { @unknowns.all((variable, _) => variable.binding() is none) }

// Returns false, and changes nothing, if the draft is stale.
fn Draft.commit(self) -> Bool {
  var shards = ShardSet {}
  for variable, _ in @unknowns { shards.add(variable) }
  if shards.is_empty() { return true }

  keys = shards.keys()
  atomic Store[..keys] {
    is_current = @is_current()
    if is_current { @write() }
    is_current
  }
}

// The caller holds the lock of each unknown.
fn Draft.write(self) {
  for variable, drafted in @unknowns {
    binding = drafted else continue
    waiters = Store.bind(variable.shard(), variable, binding) else continue
    if @heir_of(variable) is some(heir) {
      Store.add_waiters(heir.shard(), heir, waiters)
    } else {
      waiters.release()
    }
  }
}

// Returns the unknown that one of the draft's unknowns ends up joined to, or none if it gets a
// value.
fn Draft.heir_of(self, variable: Variable) -> Variable? {
  var heir = variable
  while @unknowns[heir] is some(binding) {
    :unknown(next) = binding.value else return none
    heir = next
  }

  heir
}

// Work that may have to be done again, on a new draft.
trait Transaction {
  type Answer: Owned
  run(self, edit draft: Draft) -> Self.Answer
}

// Runs `transaction` as if no other thread ran meanwhile.
fn transact<T: Transaction>(transaction: T) -> T.Answer {
  loop {
    var draft = Draft {}
    answer = transaction.run(edit draft)
    if draft.commit() { return answer }
  }
}

// It has a bit for each shard.
type ShardSet { bits: u64 = 0 }

fn ShardSet.add(edit self, variable: Variable) { @bits |= u64(1) << variable.shard() }

fn ShardSet.is_empty(self) -> Bool { @bits == 0 }

fn ShardSet.keys(self) -> List<Int> {
  var keys = List<Int>(), rest = @bits
  while rest != 0 {
    keys.push(rest.trailing_zeros())
    rest &= rest - 1
  }

  keys
}
