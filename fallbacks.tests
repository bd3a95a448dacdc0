import cores
import sim

with Store = new_store()

const error = Term.atom("error")
const int = Term.atom("int")

data Failed { why: Text }

fn give_up(why: Str) { fail Failed { why } }

test "a fallback is bound before the caller gets the failure, and wakes every waiter" {
  (ta, team) = (unknowns(1)[0], Team())
  a = team.enroll("a", ta, fallback: error)
  others = List.filled_by(1000, at => team.enroll("{at}"))
  (_, found) = tasks.all(
    () => {
      let_others_run()
      expect a.run(_ => give_up("bad")) fails Failed { why: "bad" }
      expect peek(ta) == error
    },
    () => tasks.map(others, other => other.run(worker => worker.wait(ta))),
  )

  expect found == List.filled(1000, error)
}

test "a worker that returns leaves its unknown alone, even with no value" {
  [ta, x] = unknowns_in(each(Layout.all), 2) else panic("there are two")
  expect Team().enroll("a", ta, error).run(_ => {
    unify(ta, x)
    "done"
  }) == "done"

  expect peek(ta) is :unknown(_) and peek(x) is :unknown(_)
  unify(x, int)
  expect peek(ta) == int
}

test "a fallback reaches an unknown that's joined to the one that's owed" {
  [first, second] = unknowns_in(each(Layout.all), 2) else panic("there are two")
  (ta, x) = each((first, second), (second, first))
  expect Team().enroll("a", ta, error).run(_ => {
    unify(ta, x)
    give_up("bad")
  }) fails Failed { why: "bad" }

  expect resolve(pair(ta, x)) == pair(error, error)
}

test "a fallback does nothing to a value, or the unknowns inside it" {
  [ta, u, v] = unknowns_in(each(Layout.all), 3) else panic("there are three")
  fallback = each(list_of(int), error, list_of(v), v)
  expect Team().enroll("a", ta, fallback).run(_ => {
    unify(ta, list_of(u))
    give_up("bad")
  }) fails Failed { why: "bad" }

  expect resolve(pair(ta, v)) == pair(list_of(u), v)
}

test "the fallbacks of a circle that's released answer the worker behind it" {
  [ta, tb, tc] = unknowns_in(each(Layout.all), 3) else panic("there are three")
  team = Team()
  all = [team.enroll("a", ta, error), team.enroll("b", tb, error), team.enroll("c", tc)]
  simulate(only: [], () => cores.each(4, core => match core {
    0 | 1 => {
      expect all[core].run(worker => worker.wait([tb, ta][core])) fails Released {}
    }
    2 => { expect all[2].run(worker => worker.wait(ta)) == error }
    else => {
      report = team.ask()
      expect cause_names(report) == ["a b"]
      expect names(team.release(report.causes[0])) == "a b"
      expect team.ask().blocked.is_empty()
      expect resolve(pair(ta, tb)) == pair(error, error)
    }
  }))
}

test "a cancel and a panic are failures, and a worker with no fallback binds nothing" {
  sim.allow_panics(1)
  [ta, tb, tc, n] = unknowns_in(each(Layout.all), 4) else panic("there are four")
  team = Team()
  (a, b, c) = (team.enroll("a", ta, error), team.enroll("b", tb, error), team.enroll("c", tc))
  tasks.cancel_when(
    () => { expect a.run(worker => worker.wait(n)) fails :by_sibling },
    () => let_others_run(),
  )
  expect tasks.isolated(() => b.run(_ => { panic("stopped") })) fails tasks.StopReport { .. }
  expect c.run(_ => give_up("bad")) fails Failed { why: "bad" }
  expect resolve(node("row", [ta, tb, tc, n])) == node("row", [error, error, tc, n])
  expect team.ask(0s).blocked.is_empty()
}

test "of two fallbacks for joined unknowns, the first stays" {
  [ta, tb] = unknowns_in(each(Layout.all), 2) else panic("there are two")
  unify(ta, tb)
  team = Team()
  (a, b) = (team.enroll("a", ta, :atom("one")), team.enroll("b", tb, :atom("two")))
  expect a.run(_ => give_up("first")) fails Failed { why: "first" }
  expect b.run(_ => give_up("second")) fails Failed { why: "second" }
  expect resolve(pair(ta, tb)) == pair(:atom("one"), :atom("one"))
}

test "a timeout or a cancel is only a failure if the work doesn't catch it" {
  [ta, tb, n] = unknowns(3) else panic("there are three")
  (team, ending) = (Team(), each(Ending.all))
  (a, b) = (team.enroll("a", ta, error), team.enroll("b", tb, error))
  when_too_late(ending, timeout => {
    _ = a.run(_ => wait(n, timeout) catch _ { int })
  })

  expect when_too_late(ending, timeout => { _ = b.run(_ => wait(n, timeout)) }) fails _
  expect resolve(pair(ta, tb)) == pair(ta, error)
}

test "a fallback does nothing for a worker that owes nothing" {
  [bound, u, v] = unknowns(3) else panic("there are three")
  unify(bound, list_of(u))
  owes: Term? = each(none, some(bound), some(list_of(u)))
  a = Team().enroll("a", owes, each(v, list_of(int)))
  expect a.run(_ => give_up("bad")) fails Failed { why: "bad" }
  expect resolve(pair(u, v)) == pair(u, v)
}

test "a fallback that would contain its unknown binds nothing, and the failure is the work's" {
  [ta, x, y] = unknowns_in(each(Layout.all), 3) else panic("there are three")
  team = Team()
  a = team.enroll("a", ta, each(list_of(ta), pair(y, x), x))
  unify(x, list_of(ta))
  expect a.run(_ => give_up("bad")) fails Failed { why: "bad" }
  expect resolve(pair(ta, y)) == pair(ta, y) and team.ask(0s).blocked.is_empty()
}

test "a fallback that's an unknown is joined, and the waiters sleep until that has a value" {
  [ta, u] = unknowns_in(each(Layout.all), 2) else panic("there are two")
  bell = bell_for_value(ta)
  expect count_rings([bell], () => {
    Team().enroll("a", ta, u).run(_ => give_up("bad")) catch _ {}
  }) == [0]

  expect peek(ta) == peek(u) and is_needed(u)
  expect count_rings([bell], () => unify(u, int)) == [1]
}

test "running an enrollment again doesn't fail its worker" {
  sim.allow_panics(2)
  ta = unknowns(1)[0]
  a = Team().enroll("a", ta, error)
  a.run(_ => {
    expect tasks.isolated(() => a.run(_ => {})) fails tasks.StopReport { .. }
  })

  expect tasks.isolated(() => a.run(_ => {})) fails tasks.StopReport { .. }
  expect peek(ta) == ta
}

locked port Movers = cores.Crew<DetachedEnrollment>

test "a detached enrollment keeps its fallback, for the thread that drops it unused" {
  [ta, u] = unknowns_in(each(Layout.all), 2) else panic("there are two")
  team = Team()
  detached = team.enroll("a", ta, list_of(u)).detach()
  expect peek(ta) == ta
  with Movers = cores.Crew<DetachedEnrollment>.new() {
    cores.with_threads(
      Movers,
      () => {
        expect Movers.start(detached)
        expect team.ask().blocked.is_empty() and resolve(ta) == list_of(u)
      },
      sent => { _ = sent.attach() },
    )
  }

  expect not is_needed(u)
  unify(u, int)
  expect resolve(ta) == list_of(int)
}

test "a worker is running while its enrollment is detached, and fails once that's dropped" {
  (t, team) = (unknowns(1)[0], Team())
  detached = team.enroll("a", t, error).detach()
  expect team.ask(100ms) fails :timed_out
  expect peek(t) == t
  _ = detached.attach()
  expect peek(t) == error and team.ask(100ms).blocked.is_empty()
}

test "an enrollment that's unused fails its worker if the unit that has it is stopped" {
  sim.allow_panics(1)
  (ta, team) = (unknowns(1)[0], Team())
  expect tasks.isolated(() => {
    a = team.enroll("a", ta, error)
    panic("stopped")
  }) fails tasks.StopReport { .. }

  expect peek(ta) == error and team.ask(0s).blocked.is_empty()
}

test "dropping an enrollment that's in use, or has been used, doesn't fail its worker" {
  (ta, team) = (unknowns(1)[0], Team())
  detached = team.enroll("a", ta, error).detach()
  detached.attach().run(_ => {
    _ = detached.attach()
    expect team.ask(0s) fails :timed_out
  })

  _ = detached.attach()
  expect peek(ta) == ta
}

test "a worker whose fallback is from another store panics as it fails, and still ends" {
  sim.allow_panics(2)
  foreign = with Store = new_store() { unknowns(1)[0] }
  (ta, team, is_run) = (unknowns(1)[0], Team(), each(true, false))
  expect tasks.isolated(() => {
    a = team.enroll("a", ta, list_of(foreign))
    if is_run { a.run(_ => give_up("bad")) }
  }) fails tasks.StopReport { .. }

  expect peek(ta) == ta and team.ask(0s).blocked.is_empty()
}

// The ways that a worker can fail.
type Downfall = gives_up | panics | is_dropped

fn fail_by(downfall: Downfall, detached: DetachedEnrollment) {
  match downfall {
    :gives_up => {
      expect detached.attach().run(_ => give_up("bad")) fails Failed { why: "bad" }
    }
    :panics => {
      expect tasks.isolated(() => detached.attach().run(_ => { panic("stopped") })) fails _
    }
    :is_dropped => _ = detached.attach()
  }
}

test "no fallback waits out a long call, whichever of its unknowns that holds" (_seed: sim.Seed) {
  sim.allow_panics(1)
  all = unknowns_in(sim.one_of(Layout.all), 5)
  [ta, joined, u, outer, inner] = all else panic("there are five")
  if Sim.below(2) == 0 { unify(joined, ta) }
  if Sim.below(2) == 0 { unify(unknowns(1)[0], list_of(ta)) }
  unify(outer, list_of(inner))
  fallback = sim.one_of([error, u, list_of(u), pair(outer, u)])
  a = Team().enroll("a", ta, fallback).detach()

  held = node("row", all.filter(_ => Sim.below(3) > 0))
  (attempt, _) = hold_for(unknowns(1)[0], list_of(held), long_patience)
  expect looks_in(() => fail_by(sim.one_of(Downfall.all), a)) < long_patience / 4
  expect resolve(ta) == resolve(fallback)
  _ = take attempt
}

test "a fallback that loses a race to a value leaves the unknowns inside it alone" {
  sim.allow_panics(1)
  [ta, u] = unknowns_in(each(Layout.all), 2) else panic("there are two")
  (a, downfall) = (Team().enroll("a", ta, list_of(int)).detach(), each(Downfall.all))
  seen = simulate(only: [], () => cores.map([0, 1], core => {
    if core == 0 { fail_by(downfall, a) } else { unify(ta, list_of(u)) }
    resolve(ta)
  }))

  expect resolve(ta) == seen[1]
}

test "of two fallbacks that race, one is applied and the other does nothing" {
  [ta, tb, u, v] = unknowns_in(each(Layout.all), 4) else panic("there are four")
  unify(ta, tb)
  team = Team()
  both = [team.enroll("a", ta, list_of(u)).detach(), team.enroll("b", tb, list_of(v)).detach()]
  simulate(only: [], () => cores.each(2, core => {
    fail_by([Downfall.gives_up, :is_dropped][core], both[core])
    expect peek([ta, tb][core]) is :node(_)
  }))

  expect [list_of(u), list_of(v)].has(resolve(ta)) and resolve(pair(u, v)) == pair(u, v)
}

test "a team isn't reported between a worker's failure and its fallback" {
  sim.allow_panics(1)
  (ta, team, downfall) = (unknowns(1)[0], Team(), each(Downfall.all))
  (a, b) = (team.enroll("a", ta, error).detach(), team.enroll("b"))
  simulate(only: [], () => cores.each(3, core => match core {
    0 => fail_by(downfall, a)
    1 => { expect b.run(worker => worker.wait(ta)) == error }
    else => { expect team.ask().blocked.is_empty() }
  }))
}

test "a worker that's stopped in its sleep has failed, and its waiters aren't reported" {
  sim.allow_panics(1)
  [ta, n] = unknowns(2) else panic("there are two")
  (team, awaited) = (Team(), each(Awaited.all))
  (a, b) = (team.enroll("a", ta, error), team.enroll("b"))
  (stop, done) = (unknowns(1)[0], unknowns(1)[0])
  simulate(only: [], () => cores.each(3, core => match core {
    0 => {
      expect tasks.isolated(
        () => tasks.all(
          () => a.run(worker => wait_as(edit worker, awaited, n)),
          () => if wait(stop) == int { panic("stopped") },
        )
      ) fails tasks.StopReport { .. }
      unify(done, int)
    }
    1 => { expect b.run(worker => worker.wait(ta)) == error }
    else => {
      expect names(team.ask().blocked) == "a b"
      unify(stop, int)
      while peek(done) == done { expect names(team.ask().blocked) is "a b" | "" }
      expect team.ask().blocked.is_empty()
    }
  }))
}

test "of a run and a drop of one enrollment, only the first decides whether it has failed" {
  sim.allow_panics(1)
  (ta, team) = (unknowns(1)[0], Team())
  a = team.enroll("a", ta, error).detach()
  has_run = simulate(only: [], () => cores.map([0, 1], core => if core == 0 {
    tasks.isolated(() => a.attach().run(_ => true)) catch _ { false }
  } else {
    fail_by(:is_dropped, a)
    false
  }))

  expect peek(ta) == if has_run[0] { ta } else { error }
  expect team.ask(0s).blocked.is_empty()
}

test "a fallback may be very deep and share its parts, and isn't kept once its worker has ended" {
  sim.allow_panics(1)
  [ta, tb, u] = unknowns(3) else panic("there are three")
  (team, fallback) = (Team(), doubled(deep(u)))
  (a, b) = (team.enroll("a", ta, fallback).detach(), team.enroll("b", tb, fallback).detach())
  fail_by(each(Downfall.all), a)
  tasks.isolated(() => b.attach().run(_ => {}))

  // A failure would print the terms that it compared, and these are too long.
  bound = [ta, tb].map(owed => peek(owed) == fallback)
  kept = [a, b].map(each => Store.fallback_of(team.shard, each.seat) is not none)
  expect bound == [true, false] and kept == [false, false]
}
