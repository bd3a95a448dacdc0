import cores
import sim
import ./tests/plain { Model, Tree, draw_tree, everything, renumbered, variable_count }
import ./tests/variables { Variables }

with Store = new_store()

// A store's variables, with each state that the plain version says they've been in.
type Run { variables: Variables, model: Model = Model {}, states: List<Tree> = [everything()] }

// Unifies two drawn terms by any route. It may leave the variables for others to settle.
fn Run.step(edit self) {
  (a, b) = (Tree.hole(Sim.below(variable_count)), draw_tree(1, variable_count))
  (left, right) = (@variables.term(a), @variables.term(b))
  home = variable_of(sim.one_of(@variables.terms))
  expect unify_or_be_stopped(left, right, home) == (@model.unify(a, b) is none)
  @states.push(renumbered(@model.resolve(everything())))
}

fn Run.state_in(self, take snapshot: Snapshot) -> Tree {
  var draft = Draft { view: :snapshot(snapshot) }
  renumbered(@variables.tree(draft.resolve(@variables.term(everything()))))
}

// Has other calls run now and then, while the shards are told of a stage in any order.
fn Run.advance(edit self, id: SnapshotId, stage: Stage) {
  first = Sim.below(shard_count)
  used = Set.of(@variables.terms.map(term => variable_of(term).shard()))
  for n in 0..shard_count {
    key = (first + n) % shard_count
    Store.advance(key, id, stage)
    if used.has(key) and Sim.below(used.size) < 2 { @step() }
  }
}

test "a snapshot shows a state that the store had while it was being taken" (_seed: sim.Seed) {
  var run = Run { variables: Variables() }
  earlier = Snapshot()
  run.step()
  later = Snapshot { id: SnapshotId.new() }
  run.advance(later.id, :announced)
  start = run.states.size - 1
  run.advance(later.id, :frozen)
  end = run.states.size
  run.advance(later.id, :taken)
  for _ in 0..4 { run.step() }
  expect run.states[start..end].has(run.state_in(later))
  expect run.state_in(earlier) == everything()
  for key in 0..shard_count { expect Store.snapshots(key, :taken).is_empty() }
}

test "a snapshot sees a plan that took effect before it, however late that's settled" {
  [x, y] = unknowns_in(:apart, 2) else panic("there are two")
  (attempt, planned) = hold_for(pair(x, y), pair(:number(1), :number(2)))
  is_first = each(true, false)
  if is_first { expect attempt.decide(planned) }
  var draft = Draft { view: :snapshot(Snapshot()) }
  if not is_first { expect attempt.decide(planned) }
  expect draft.resolve(pair(x, y))
    == if is_first { pair(:number(1), :number(2)) } else { pair(x, y) }
}

test "a plan is refused if a snapshot that it doesn't know of may have come first" {
  x = unknowns(1)[0]
  (attempt, planned) = hold_for(x, :number(1))
  home = attempt.owner.home
  plan = Plan { unknowns: planned, handover: Handover {}, after: pass_snapshots(home) }
  (snapshot, rounds) = (Snapshot { id: SnapshotId.new() }, each(1..=3))
  for stage in Stage.all[..rounds] { Store.advance(home, snapshot.id, stage) }
  expect Store.decide(home, attempt.owner.id, Frozen.of(plan)) == (rounds == 1)
}

test "a caller that's stopped while it takes a snapshot holds nobody up, and leaves nothing" {
  x = unknowns(1)[0]
  id = SnapshotId.new()
  for key in 0..shard_count { Store.advance(key, id, :announced) }
  Store.advance(variable_of(x).shard(), id, :frozen)
  unify(x, :number(1))
  end_snapshot(id)

  // This is a helper that comes late.
  finish_snapshot(id)
  expect Store.snapshots(variable_of(x).shard(), each(Stage.all)).is_empty()
}

// Runs a transaction as if it had already read for long.
type Lengthy<T: Transaction> { inner: T, steps_left: Size }

Lengthy<T: Transaction> is Transaction {
  Answer = T.Answer

  fn terms(self) -> List<Term> { @inner.terms() }

  fn run(self, edit draft: Draft) -> T.Answer {
    draft.reading_steps = max_live_steps - @steps_left
    @inner.run(edit draft)
  }
}

test "threads that take snapshots see each call whole, and the calls in order" (_seed: sim.Seed) {
  all = unknowns_in(sim.one_of(Layout.all), 12)
  (row, routes) = (node("row", all.reversed()), List.filled_by(6, _ => draw_route()))
  readers = List.filled_by(2, _ => Lengthy { inner: Resolution { term: row }, steps_left: 3 })
  simulate(only: [], () => cores.each(3, core => if readers.get(core) is some(reader) {
    seen = args_of(transact(reader)).reversed()
    count = seen.count(field => field is :number(_))
    expect count % 2 == 0 and seen[count..] == all[count..]
  } else {
    for at, route in routes {
      for _ in 0..Sim.below(100) { _ = peek(all[0]) }
      expect unify_by(
        route,
        pair(all[2 * at], all[2 * at + 1]),
        pair(:number(1), :number(2)),
        variable_of(all[0]),
      )
    }
  }))
}

test "a long call that only reads lets go of its holds, and takes no more" {
  all = unknowns(2 * max_live_steps)
  (row, home) = (node("row", copy all), variable_of(all[0]))
  match each(0..3) {
    0 => {
      expect transact_locked(Resolution { term: row }, home, Patience(1)) == row
    }
    1 => {
      expect transact_locked(Unification { left: row, right: :number(1) }, home, Patience(1))?.left
        == row
    }
    else => {
      variables = all.map(term => variable_of(term))
      expect transact_locked(Heirs { variables }, home, Patience(1)).keys() == variables
    }
  }

  expect Store.hold.calls.size <= max_live_steps and Store.interrupt.calls.size == 2
}
