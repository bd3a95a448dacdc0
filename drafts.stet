// A call that's too large for one page does its work on a draft, which is a private view of the
// store. It holds no lock meanwhile, apart from the moment that it takes to read each variable.
//
// A value never changes, so all that can go stale in a draft is that some variable was unknown, and
// its standing. The commit locks just those variables, checks that they still are, and only then
// writes. A draft that reads on for long with nothing to write goes over to a snapshot instead.

part of dataflow

type Draft {
  // The variables that were unknown when they were first read. They aren't read again, so the
  // draft sees each in one way.
  unknowns: Map<Variable, Entry> = Map(),
  // A packed value has new nodes each time that it's read, and walks remember nodes. So once a
  // draft is large, these aren't read again either.
  nodes: Map<Variable, Binding> = Map(),
  findings: Findings = Findings {},
  view: View = :live,
  reads: Size = 0,
  // How long it has gone on since it had nothing more to bind.
  reading_steps: Size = 0,
  chase: Chase = Chase {},
  // Each binding or join that it has read from the store.
  seen: ProofOnly<List<Equation>> = proof_only([]),
  // This is like `Page.has_mixed_nodes`.
  has_mixed_nodes: ProofOnly<Bool> = proof_only(false),
}
  claim every variable, binding in @nodes {
    @seen.has(Equation { left: variable.shape(), right: binding.value.shape() })
  }

// How a draft reads the store.
// - `live`: it reads each variable as it is now, and may go stale. A call's first draft starts so.
// - `holding`: it also holds each unknown from when it reads it. A call's later drafts start so.
// - `snapshot`: it reads the store as it was, so it can't go stale, but nor can it commit changes.
//   Either of the others switches to this once it has only read for long.
type View = live | holding(Owner) | snapshot(Snapshot)

fn View.read(self, variable: Variable) -> Cell {
  claim result is not :held(_, _)

  match self {
    :live => variable.read()
    :holding(owner) => variable.read_and_hold(owner)
    :snapshot(snapshot) => snapshot.read(variable)
  }
}

spec fn Draft.is_unknown(self, variable: Variable) -> Bool {
  @unknowns.get(variable)?.cell is some(:unknown(_))
}

// `cell` isn't an unknown, or has all the marks that the draft has for this one.
spec fn Draft.keeps_marks(self, unknown: Variable, cell: Cell) -> Bool {
  @unknowns.get(unknown)?.cell is some(:unknown(standing)) and cell.has_marks_of(standing)
}

// It has forgotten nothing, and has changed none of its bindings.
spec fn Draft.builds_on(self, before: Draft) -> Bool {
  begins_with(@seen, before.seen)
    and (@has_mixed_nodes or not before.has_mixed_nodes)
    and every variable, entry in before.unknowns {
      entry.cell is :unknown(_)
        or (@unknowns.get(variable) is some(now) and now.cell.binding() == entry.cell.binding())
    }
}

// Nor has it bound or joined anything.
spec fn Draft.only_read_since(self, before: Draft) -> Bool {
  @builds_on(before) and every variable, entry in before.unknowns {
    @is_unknown(variable) or entry.cell is not :unknown(_)
  }
}

// The standing that an unknown had in the store, and what the draft has made of it.
type Entry { standing: Standing, cell: Cell }
  claim @cell is not :held(_, _) and @cell.has_marks_of(@standing)

fn Entry.matches(self, stored: Cell) -> Bool {
  stored is :unknown(standing) and standing == @standing
}

fn Draft.has_changes(self) -> Bool { @unknowns.any((_, entry) => not entry.matches(entry.cell)) }

// Like the function `peek`, in this draft, except that a long atom is boxed.
fn Draft.peek(edit self, term: Term) -> Term {
  claim @only_read_since(old self)
  claim @agrees(term.shape(), result.shape())
  claim if result is :unknown(last) { @is_unknown(last) }

  :unknown(variable) = term else return boxed(term)
  match @follow(variable) {
    :unknown(last) => :unknown(last)
    :bound(binding) => binding.value
  }
}

fn Draft.follow(edit self, first: Variable) -> End {
  claim @only_read_since(old self)
  claim (old self).has_changes() or not @has_changes()
  claim match result {
    :unknown(last) => @is_unknown(last) and @agrees(first.shape(), last.shape())
    :bound(binding) => @agrees(first.shape(), binding.value.shape())
  }

  var variable = first
  loop {
    invariant @only_read_since(old self) and @agrees(first.shape(), variable.shape())

    match @read(variable) {
      :unknown(_) | :held(_, _) => return :unknown(variable)
      :joined(next) => variable = next
      :bound(binding) => return :bound(binding)
    }
  }
}

// Most drafts read no more variables than this, and it isn't worth their keeping the nodes that
// they've read, or looking out for Writers.
const max_small_reads = 32

fn Draft.read(edit self, variable: Variable) -> Cell {
  claim @only_read_since(old self)
  claim (old self).has_changes() or not @has_changes()
  claim if result.binding() is some(value) {
    @agrees(variable.shape(), value)
  } else {
    @is_unknown(variable)
  }

  if @unknowns.get(variable) is some(entry) { return entry.cell }
  if @nodes.get(variable) is some(binding) { return :bound(binding) }
  @reads += 1
  cell = @view.read(variable)
  @seen = proof_only(
    if cell.binding() is some(value) {
      @seen + [Equation { left: variable.shape(), right: value }]
    } else {
      @seen
    }
  )
  if cell is :unknown(standing) {
    @unknowns[variable] = Entry { standing, cell: :unknown(standing) }
  }

  if @reads > max_small_reads {
    if cell is :bound(binding) and binding.value is :node(_) { @nodes[variable] = binding }

    // No Writer can add to what a snapshot shows.
    if @view is not :snapshot(_) { @chase.step(cell) }
  }

  cell
}

fn Draft.set(edit self, variable: Variable, take cell: Cell) {
  proved require @is_unknown(variable), cell is not :held(_, _)
  proved require @keeps_marks(variable, cell)
  claim if cell.binding() is some(value) {
    @builds_on(old self) and @agrees(variable.shape(), value)
  } else {
    @only_read_since(old self)
  }

  @unknowns[variable].cell = cell
}

// `variable` has to be one that `peek` has just found to be unknown.
fn Draft.standing(self, variable: Variable) -> Standing {
  :unknown(standing) = @unknowns[variable].cell else panic("only an unknown has a standing")
  standing
}

fn Draft.forget_changes(edit self) {
  claim not @has_changes() and @findings.is_empty()

  for _, edit entry in @unknowns { entry.cell = :unknown(entry.standing) }
  @findings = Findings {}
}

// Returns false if one of the draft's unknowns has changed in the store, unless it has a snapshot.
fn Draft.is_current(self) -> Bool {
  @view is :snapshot(_) or @unknowns.all((variable, entry) => entry.matches(variable.read()))
}

// A snapshot visits every shard, which is only worth it after this many steps.
const max_live_steps = 4096

// One of a draft's unknowns has changed in the store, so its work has to be done again.
data Stale {}

// Work that's going to commit nothing calls this to count each step.
fn Draft.switch_to_snapshot_if_long(edit self) fails Stale {
  @reading_steps += 1
  if @reading_steps > max_live_steps and @view is not :snapshot(_) { @switch_to_snapshot() }
}

// The draft lets go of its holds and its pauses, as it no longer needs anyone to wait.
fn Draft.switch_to_snapshot(edit self) fails Stale {
  // What hasn't changed by now hadn't at the snapshot's moment.
  snapshot = Snapshot()
  if not @is_current() { fail Stale {} }
  if @view is :holding(owner) { _ = Store.interrupt(owner.home, owner.id) }
  @chase = Chase {}
  @view = :snapshot(snapshot)
}

// Returns false, and changes nothing in the store, if the draft is stale or another commit is in
// its way. Either way, it may give up its unknowns, so it can't be committed again.
fn Draft.commit(edit self) -> Bool {
  // If it has changes and returns true, the store has accepted them.
  claim if result and (old self).has_changes() {
    (any Store.commit(_, unknowns) returned true { identical(unknowns, old @unknowns) })
      or any Attempt.decide(_, unknowns) returned true { identical(unknowns, old @unknowns) }
  }

  // Otherwise the store has accepted nothing.
  claim (result and (old self).has_changes())
    or (Store.commit never returned true and Store.decide never returned true)

  if not @has_changes() { return @is_current() }
  home = @first_unknown()
  if @unknowns.all((variable, _) => variable.shard() == home.shard()) {
    return Store.commit(home.shard(), @unknowns)
  }

  attempt = Attempt.begin(home, Patience.for_reads(@reads))
  for variable, entry in @unknowns {
    if Store.hold(variable.shard(), variable, entry.standing, attempt.owner) is not :held {
      return false
    }
  }

  attempt.decide(replace(edit @unknowns, Map()))
}

// Like `commit`, for a draft whose unknowns were held by `attempt` as it read them.
fn Draft.commit_held(edit self, attempt: Attempt) -> Bool {
  claim (result and (old self).has_changes()) or Store.decide never returned true

  if @has_changes() { attempt.decide(replace(edit @unknowns, Map())) } else { @is_current() }
}

// Returns the draft that follows one that has lost. All that it keeps is the chase.
fn Draft.start_again(take self, owner: Owner) -> Draft {
  claim not result.has_changes()

  @chase.start_again(@reads)
  Draft { view: :holding(owner), chase: take @chase }
}

fn Draft.first_unknown(self) -> Variable {
  for variable, _ in @unknowns { return variable }
  panic("the draft has an unknown")
}

// Returns the unknown that one of the draft's unknowns ends up joined to, or none if it gets a
// value.
fn heir_of(variable: Variable, unknowns: Map<Variable, Entry>) -> Variable? {
  claim if result is some(heir) { unknowns.get(heir)?.cell is some(:unknown(_)) }
  claim match fate_in(unknowns, variable) {
    :asleep_on(number) => result?.number == number
    :woken => result is none
    :stranded => false
    :unclear => true
  }

  var heir = variable
  while unknowns[heir].cell is :joined(next) {
    invariant heir == variable or unknowns.has(variable)
    invariant if last_in(unknowns, variable, unknowns.size) is some(last) {
      last_in(unknowns, heir, unknowns.size) == last
    }

    proof if last_in(unknowns, next, unknowns.size - 1) is not none {
      more_links_in_plan(unknowns, next, unknowns.size - 1)
    }

    heir = next
  }

  if unknowns[heir].cell is :unknown(_) { heir } else { none }
}
