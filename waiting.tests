import cores
import sim

with Store = new_store()

test "a known value is returned at once" {
  [x, y] = unknowns_in(each(Layout.all), 2) else panic("there are two")
  unify(x, list_of(y))
  expect wait(x, 0s) == list_of(y) and wait(:number(1), 0s) == :number(1)
}

test "a wait outlasts a join, and ends when the top of the value is known" {
  [x, y, z] = unknowns_in(each(Layout.all), 3) else panic("there are three")
  _ = tasks.all(
    () => {
      let_others_run()
      unify(x, y)
      let_others_run()
      expect Store.tell_waiters.calls.size == 2
      unify(y, list_of(z))
    },
    () => {
      expect tasks.map([x, y], term => wait(term)) == [list_of(z), list_of(z)]
    },
  )
}

test "joined unknowns keep all their waiters, and each is woken once" (joins: List<(u8, u8)>) {
  all = unknowns(40)
  bells = (all + all).map(unknown => bell_for_value(unknown))
  expect count_rings(bells, () => {
    for (a, b) in joins { unify(all[a % 40], all[b % 40]) }
  }).all(count => count == 0)

  is_joined = (all + all).map(unknown => Int(peek(unknown) == peek(all[0])))
  expect count_rings(bells, () => unify(all[0], :number(1))) == is_joined
  expect count_rings(bells, () => {
    for unknown in all {
      unify(unknown, :number(1))
      let_others_run()
    }
  }) == is_joined.map(count => 1 - count)
}

test "one unification can join unknowns and give them a value" {
  [x, y, z] = unknowns_in(each(Layout.all), 3) else panic("there are three")
  bells = [x, y, z].map(unknown => bell_for_value(unknown))
  expect count_rings(bells, () => unify(node("f", [x, y, z]), node("f", [y, z, :number(1)])))
    == [1, 1, 1]
}

test "a failed unification wakes nobody, and loses no waiter" {
  [x, y, z] = unknowns_in(each(Layout.all), 3) else panic("there are three")
  bells = [x, y, z].map(unknown => bell_for_value(unknown))
  expect count_rings(bells, () => {
    expect unify(
      node("f", [x, y, :number(1)]),
      node("f", [:number(1), z, :number(2)]),
    ) fails Clash { .. }
  }) == [0, 0, 0]

  expect count_rings(bells, () => unify(y, :number(1))) == [0, 1, 0]
}

test "a wait that times out or is canceled says which, and leaves the waiters" {
  [x, y] = unknowns_in(each(Layout.all), 2) else panic("there are two")
  _ = tasks.all(
    () => { expect wait(x, 1m) fails :timed_out },
    () => { expect tasks.limit_waits(1m, () => wait(y)) fails :timed_out },
    () => tasks.cancel_when(
      () => { expect wait(y) fails :by_sibling },
      () => { _ = tasks.sleep(1m) },
    ),
    () => {
      let_others_run()
      unify(x, y)
    },
  )
  bells = Store.tell_waiters.calls.filter_map(call => if call.args.request is :await_value(bell) {
    bell
  } else {
    none
  })

  expect count_rings(bells, () => unify(x, :number(1))) == [0, 0, 0]
}

test "a task that's stopped by a panic leaves the waiters" {
  x = unknowns(1)[0]
  sim.allow_panics(1)
  expect tasks.isolated(
    () => tasks.cancel_when(
      () => wait(x),
      () => {
        let_others_run()
        panic("stopped")
      },
    )
  ) fails tasks.StopReport { .. }
  let_others_run()
  expect Store.tell_waiters.calls.last()?.args.request is some(:leave(_))
}

test "no wake is lost, however waits, joins and a binding race" {
  [x, y, z] = unknowns_in(each(Layout.all), 3) else panic("there are three")
  simulate(only: [], () => cores.each(6, core => match core {
    0 => { expect wait(x) == :number(1) }
    1 => { expect wait(y) == :number(1) }
    2 => { expect wait(z) == :number(1) }
    3 => unify(x, y)
    4 => unify(y, z)
    else => unify(z, :number(1))
  }))
}

test "a lazy producer starts only once its value is waited for" {
  x = unknowns(1)[0]
  _ = tasks.all(
    () => {
      let_others_run()
      expect peek(x) == x and not is_needed(x)
      expect wait(x) == :number(42)
    },
    () => {
      wait_needed(x)
      unify(x, :number(42))
    },
  )
}

type Cause = asked | waited_for | bound

test "need wakes each producer once, whichever side of a join it comes from" {
  [x, y] = unknowns_in(each(Layout.all), 2) else panic("there are two")
  (produced, wanted) = each((x, y), (y, x))
  cause = each(Cause.all)
  joins_first = each(true, false)
  bells = [bell_for_need(produced), bell_for_need(produced)]

  expect count_rings(bells, () => {
    if joins_first { unify(x, y) }
    expect not is_needed(produced)
    match cause {
      :asked => need(wanted)
      :waited_for => { expect wait(wanted, 1ms) fails :timed_out }
      :bound => unify(wanted, :number(1))
    }

    unify(x, y)
  }) == [1, 1]

  expect is_needed(x) and is_needed(y)
  expect wait_needed(produced, 0s) succeeds
  expect count_rings(bells, () => {
    need(x)
    unify(x, :number(1))
  }) == [0, 0]
}

test "joining, looking, a clash and needing the node around it don't make an unknown needed" {
  [x, y] = unknowns_in(each(Layout.all), 2) else panic("there are two")
  bells = [bell_for_need(x), bell_for_need(y)]
  expect count_rings(bells, () => {
    unify(x, y)
    _ = resolve(x)
    need(list_of(x))
    expect unify(pair(x, x), pair(:number(1), :number(2))) fails Clash { .. }
    expect wait_needed(y, 1m) fails :timed_out
  }) == [0, 0]

  expect not is_needed(x)
}

test "a producer that has given up isn't woken" {
  x = unknowns(1)[0]
  expect wait_needed(x, 1m) fails :timed_out
  :await_need(bell) = Store.tell_waiters.calls[0].args.request else panic("it waited")
  expect count_rings([bell], () => need(x)) == [0]
}

test "no need is lost, however a producer, a consumer and joins race" {
  [x, y, z] = unknowns_in(each(Layout.all), 3) else panic("there are three")
  simulate(only: [], () => cores.each(4, core => match core {
    0 => {
      wait_needed(x)
      unify(x, :number(1))
    }
    1 => { expect wait(z) == :number(1) }
    2 => unify(x, y)
    else => unify(y, z)
  }))
}

test "wait_resolved needs every unknown at once, and waits for those that turn up later" {
  [x, y, z] = unknowns_in(each(Layout.all), 3) else panic("there are three")
  simulate(only: [], () => cores.each(2, core => if core == 0 {
    expect wait_resolved(pair(x, y)) == pair(list_of(:number(1)), :number(2))
  } else {
    wait_needed(y)
    unify(x, list_of(z))
    wait_needed(z)
    unify(pair(z, y), pair(:number(1), :number(2)))
  }))
}

test "wait_resolved gets a lazy producer's term, whichever way round its arguments are" {
  [x, y, z] = unknowns_in(each(Layout.all), 3) else panic("there are three")
  (text, ints) = (Term.atom("text"), list_of(:atom("int")))
  (term, expected) = each((pair(x, y), pair(text, ints)), (pair(y, x), pair(ints, text)))
  simulate(only: [], () => cores.each(2, core => if core == 0 {
    expect wait_resolved(term, 1h) == expected
  } else {
    wait_needed(y)
    unify(y, list_of(z))
    wait_needed(z)
    unify(z, :atom("int"))
    unify(x, text)
  }))
}

test "wait_resolved needs what turns up beside an unknown that's never bound, until it times out" {
  sim.set_max_delay(0ms)
  [x, y, z, w, v, u] = unknowns_in(each(Layout.all), 6) else panic("there are six")
  start = Clock.monotonic()
  _ = tasks.all(
    () => { expect wait_resolved(pair(x, y), 1m) fails :timed_out },
    () => {
      for (left, right) in [(y, list_of(z)), (z, w), (w, list_of(v))] {
        let_others_run()
        unify(left, right)
      }

      expect wait_needed(v, 1s) succeeds
    },
  )
  expect Clock.monotonic() - start == 1m
  unify(v, list_of(u))
  let_others_run()
  expect not is_needed(u)
}

test "wait_resolved has lazy producers work side by side" {
  sim.set_max_delay(0ms)
  x = unknowns(1)[0]
  steps = unknowns_in(each(Layout.all), 20)
  var nested = Term.atom("int")
  for _ in 0..19 { nested = list_of(nested) }
  start = Clock.monotonic()
  _ = tasks.all(
    () => {
      expect wait_resolved(pair(x, steps[0])) == pair(:atom("int"), nested)
    },
    () => {
      wait_needed(x)
      _ = tasks.sleep(1s)
      unify(x, :atom("int"))
    },
    () => for at, step in steps {
      wait_needed(step)
      _ = tasks.sleep(50ms)
      unify(step, if steps.get(at + 1) is some(next) { list_of(next) } else { :atom("int") })
    },
  )
  expect Clock.monotonic() - start == 1s
}

test "wait_resolved has one timeout for the whole term" {
  [x, y] = unknowns_in(each(Layout.all), 2) else panic("there are two")
  _ = tasks.all(
    () => { expect wait_resolved(pair(x, y), 1m) fails :timed_out },
    () => for unknown in [x, y] {
      _ = tasks.sleep(40s)
      unify(unknown, :number(1))
    },
  )
  expect wait_resolved(pair(x, y), 0s) == pair(:number(1), :number(1))
}

test "wait_resolved handles very deep terms, and those that share their parts" {
  x = unknowns(1)[0]
  _ = tasks.all(
    () => {
      expect wait_resolved(doubled(deep(x))) == doubled(deep(:number(1)))
    },
    () => {
      wait_needed(x)
      unify(x, :number(1))
    },
  )
}

// The calls that take a timeout.
type Sleep = for_top | for_all | for_need | for_item

// Returns why the call gave up, or none if it returned.
fn call_with(sleep: Sleep, term: Term, timeout: Duration) -> tasks.CancelReason? {
  var reader = Reader(term)
  match sleep {
    :for_top => _ = wait(term, timeout) catch reason { return reason }
    :for_all => _ = wait_resolved(term, timeout) catch reason { return reason }
    :for_need => wait_needed(term, timeout) catch reason { return reason }
    :for_item => _ = reader.next(timeout) catch problem {
      tasks.CancelReason(reason) = problem else panic("it's a stream")
      return reason
    }
  }

  none
}

test "a call whose time is up ends, however long a writer stays ahead of it" (_seed: sim.Seed) {
  (sleep, ending) = (sim.one_of(Sleep.all), sim.one_of(Ending.all))
  [stream, started, finished] = unknowns(3) else panic("there are three")
  (layout, lead) = (sim.one_of(Layout.all), 4 + Sim.below(8))
  simulate(only: [], () => cores.each(2, core => if core == 0 {
    var grower = Grower { tail: stream, layout }
    for _ in 0..lead { grower.grow() }
    unify(started, :number(1))
    while peek(finished) is :unknown(_) {
      // The reader may see one more link in each shard.
      expect grower.markers.size < 3 * lead + shard_count
      marker = grower.markers[grower.markers.size - lead]
      tasks.cancel_when(
        () => {
          wait_needed(marker) catch _ {}
        },
        () => {
          _ = wait(finished) catch _ { finished }
        },
      )
      grower.grow()
    }
  } else {
    _ = wait(started)

    // The top of the stream is known, and its tail never is.
    when_too_late(ending, timeout => {
      expect call_with(sleep, stream, timeout)
        == if sleep == :for_all { ending.reason() } else { none }
    })

    unify(finished, :number(1))
  }))
}

test "it still returns a value that's known, while others make variables" (_seed: sim.Seed) {
  (sleep, ending) = (sim.one_of(Sleep.all), sim.one_of(Ending.all))
  var grower = Grower { tail: unknowns(1)[0], layout: sim.one_of(Layout.all) }
  stream = copy grower.tail
  for _ in 0..Sim.below(20) { grower.grow() }
  for marker in grower.markers { unify(marker, :number(1)) }

  // This is the newest variable that its shard has.
  last = unknowns(block_size)[block_size - 1]
  unify(pair(grower.tail, last), pair(node("cons", [last, :atom("nil")]), :number(1)))
  simulate(only: [], () => cores.each(2, core => if core == 0 {
    _ = unknowns_in(:apart, shard_count)
  } else {
    when_too_late(ending, timeout => { expect call_with(sleep, stream, timeout) is none })
  }))
}

test "once its time is up, wait_resolved only asks for news once, as more may keep coming" {
  (x, ending) = (unknowns(1)[0], each(Ending.all))
  Store.take_news.answer_next([variable_of(x)])
  when_too_late(ending, timeout => { expect call_with(:for_all, x, timeout) == ending.reason() })
  expect Store.take_news.calls.size == 1
}

test "a unit of work can ask for a known value any number of times after its time is up" {
  (x, ending) = (unknowns(1)[0], each(Ending.all))
  unify(x, :number(1))
  when_too_late(
    ending,
    timeout => tasks.isolated(
      () => for _ in 0..2000 { expect wait_resolved(x, timeout) == :number(1) }
    ) catch report {
      panic("{report}")
    },
  )
}

test "a stream that stays ahead of wait_resolved doesn't keep the rest of the term unneeded" {
  [stream, x, y, started] = unknowns(4) else panic("there are four")
  (term, binds_first) = (each(pair(stream, x), pair(x, stream)), each(true, false))
  lead = 8
  simulate(only: [], () => cores.each(2, core => if core == 0 {
    var grower = Grower { tail: stream, layout: :together }
    if binds_first { unify(x, list_of(y)) }
    for _ in 0..lead { grower.grow() }
    unify(started, :number(1))
    wait_needed(grower.markers[0])
    unify(x, list_of(y))
    while not is_needed(y) {
      expect grower.markers.size < 5 * lead
      wait_needed(grower.markers[grower.markers.size - lead])
      grower.grow()
    }

    for unknown in grower.markers + [y, grower.tail] { unify(unknown, :atom("nil")) }
  } else {
    _ = wait(started)
    expect wait_resolved(term).is_ground()
  }))
}
