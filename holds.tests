// These stop a commit's owner between two of its steps, and let another thread act.

import cores
import sim

with Store = new_store()

test "a hold doesn't delay a variable that shares its shard, or a reader" {
  [x, neighbor] = unknowns(2) else panic("there are two")
  (attempt, planned) = hold_for(x, :number(1))
  unify(neighbor, :number(2))
  expect Store.progress never called
  expect resolve(pair(x, neighbor)) == pair(x, :number(2))
  expect attempt.decide(planned)
  expect peek(x) == :number(1)
}

test "an owner that stalls before deciding loses its attempt, and has bound nothing" {
  [x, y] = unknowns_in(:apart, 2) else panic("there are two")
  (attempt, planned) = hold_for(pair(x, y), pair(:number(1), :number(1)))
  if each(true, false) { need(y) } else { unify(y, :number(2)) }
  expect not attempt.decide(planned)
  expect peek(x) == x and peek(y) != :number(1)
  unify(x, :number(3))
}

test "an owner that stalls after deciding has bound everything, and wakes nobody twice" {
  [x, y, z] = unknowns_in(:apart, 3) else panic("there are three")
  bells = [x, y, z].map(unknown => bell_for_value(unknown))
  expect count_rings(bells, () => {
    (attempt, planned) = hold_for(pair(x, y), pair(:number(1), z))
    expect attempt.decide(planned)
    if each(true, false) { expect resolve(pair(x, z)) == pair(:number(1), y) }
    expect unify(x, :number(2)) fails Clash { .. }
    unify(each(y, z), :number(2))
    let_others_run()
  }) == [1, 1, 1]

  expect resolve(pair(y, z)) == pair(:number(2), :number(2))
}

test "a need isn't lost while a join is half settled" {
  [x, y] = unknowns_in(:apart, 2) else panic("there are two")
  bell = bell_for_need(x)
  need(y)
  expect count_rings([bell], () => {
    (attempt, planned) = hold_for(x, y)
    expect is_needed(y) and not is_needed(x)
    expect attempt.decide(planned)
    expect is_needed(each(x, y))
    let_others_run()
  }) == [1]
}

test "a wait for all of a term ends once the heir has a value, while a join is half settled" {
  [x, y] = unknowns_in(:apart, 2) else panic("there are two")
  done = unknowns(1)[0]
  _ = tasks.all(
    () => {
      let_others_run()
      (attempt, planned) = hold_for(x, y)
      expect attempt.decide(planned)
      unify(x, :number(1))
      expect wait(done, 1m) == list_of(:number(1))
    },
    () => unify(done, wait_resolved(list_of(y))),
  )
}

test "a commit doesn't copy the waiters of an unknown that it mentions, or joins another to" {
  [popular, x] = unknowns_in(:apart, 2) else panic("there are two")
  bell = bell_for_value(popular)
  unify_on_draft(x, each(popular, list_of(popular)))
  expect Store.decide returned true
  expect Store.waiters_of(variable: variable_of(popular)) never called
  expect count_rings([bell], () => unify(popular, :number(1))) == [1]
}

test "a waiter can leave while a join is half settled" {
  [x, y] = unknowns_in(:apart, 2) else panic("there are two")
  bell = bell_for_value(y)
  expect count_rings([bell], () => {
    (attempt, planned) = hold_for(x, y)
    expect attempt.decide(planned)
    send(variable_of(y), :leave(bell))
    unify(x, :number(1))
  }) == [0]
}

test "an owner that's stopped has either bound everything and woken the waiters, or done nothing" {
  [x, y] = unknowns_in(:apart, 2) else panic("there are two")
  bells = [x, y].map(unknown => bell_for_value(unknown))
  decides = each(true, false)
  sim.allow_panics(1)
  expect count_rings(bells, () => {
    expect tasks.isolated(() => {
      (attempt, planned) = hold_for(pair(x, y), pair(:number(1), :number(2)))
      if decides { expect attempt.decide(planned) }
      panic("stopped")
    }) fails tasks.StopReport { .. }
  }) == [Int(decides), Int(decides)]

  expect resolve(pair(x, y)) == if decides { pair(:number(1), :number(2)) } else { pair(x, y) }
}

test "of two attempts that each want what the other holds, only one is ended" {
  [x, y] = unknowns_in(:apart, 2) else panic("there are two")
  (first, _) = hold_for(x, :number(1))
  (second, _) = hold_for(y, :number(2))
  _ = variable_of(y).read_and_hold(first.owner)
  _ = variable_of(x).read_and_hold(second.owner)
  expect first.owner.is_running() and not second.owner.is_running()
}

test "threads with no patience still bind all or nothing, and wake the waiters" {
  [x, y, z] = unknowns_in(:apart, 3) else panic("there are three")
  orders = [[x, y, z], [z, y, x], [y, z, x]]
  winners = simulate(only: [], () => cores.map([0, 1, 2, 3], core => if core == 3 {
    expect wait(x) == wait(z)
    false
  } else {
    left = node("f", copy orders[core][..])
    right = node("f", List.filled(3, Term.number(core)))
    transact_locked(Unification { left, right }, variable_of(x), Patience(1)) is none
  }))

  expect winners.count(has_won => has_won) == 1
  expect winners.find(true) is some(core) and [x, y, z].all(term => peek(term) == :number(core))
}

test "a Writer doesn't wait out a long call that holds its tail, or an unknown in its item" {
  [stream, u] = unknowns_in(each(Layout.all), 2) else panic("there are two")
  var writer = Writer(stream)
  if each(true, false) { writer.send(:number(0)) }
  tail = copy writer.tail
  (attempt, _) = hold_for(unknowns(1)[0], list_of(each(tail, u)), long_patience)
  expect looks_in(
    () => {
      if each(true, false) { writer.send(list_of(u)) } else { Writer(tail).close() }
    } catch clash {
      panic("{clash}")
    }
  ) < long_patience / 4

  expect peek(tail) is not :unknown(_)
  _ = take attempt
}

// A unification that loses its attempt, until it has begun `runs` of them.
type Unlucky { inner: Unification, runs: Size }

Unlucky is Transaction {
  fn terms(self) -> List<Term> { [] }

  fn run(self, edit draft: Draft) -> Owner? {
    expect @inner.run(edit draft) is none
    :holding(owner) = draft.view else return none
    if Store.begin.calls.size < @runs { _ = Store.interrupt(owner.home, owner.id) }
    owner
  }
}

test "a call may lose any number of times, and then a Writer waits for it but a fallback doesn't" {
  (x, one) = (unknowns(1)[0], Term.number(1))
  unlucky = Unlucky { inner: Unification { left: x, right: one }, runs: each(10, 100) }
  owner = transact_locked(unlucky, variable_of(x), Patience(1 << 20)) else panic("it ran locked")
  expect peek(x) == one
  waits = [Haste.writer, :fallback].map(
    haste => looks_to_wait(Attempt.begin(variable_of(x), Patience(1), haste).owner, owner)
  )
  expect waits == [owner.patience.looks, brief_looks]
}
