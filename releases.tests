import cores
import sim

with Store = new_store()

// Runs `work`, and binds `owed` to `error` if it's released.
fn or_error(owed: Term, work: fn() fails Released | tasks.CancelReason | Clash) {
  work() catch Released(_) { unify(owed, :atom("error")) }
}

test "both of a circle's waits fail, though the first binds what the other waits for" {
  [ta, tb, tc, td] = unknowns_in(each(Layout.all), 4) else panic("there are four")
  team = Team()
  all = [("a", ta), ("b", tb), ("c", tc), ("d", td)].map(((name, owes)) => team.enroll(name, owes))
  simulate(only: [], () => cores.each(5, core => match core {
    0 | 1 => all[core].run(worker => {
      expect worker.wait([tb, ta][core]) fails Released {}
      unify([ta, tb][core], :atom("error"))
    })
    2 => all[2].run(worker => { expect worker.wait(ta) == :atom("error") })
    3 => all[3].run(_ => unify(td, :atom("int")))
    else => {
      report = team.ask()
      expect lines(report) == ["a value [{tb}]", "b value [{ta}]", "c value [{ta}]"]
      expect cause_names(report) == ["a b"]
      expect team.release(report.causes[0]) == report.causes[0]
      expect team.ask() == Report { blocked: [], causes: [] }
    }
  }))
}

test "the asker binds an unknown, and then the old report releases nobody" {
  [ta, tb, n, m] = unknowns_in(each(Layout.all), 4) else panic("there are four")
  unify(m, ta)
  team = Team()
  (a, b) = (team.enroll("a", ta), team.enroll("b", tb))
  simulate(only: [], () => cores.each(3, core => match core {
    0 => a.run(worker => {
      _ = worker.wait(n)
      unify(ta, list_of(n))
    })
    1 => b.run(worker => { expect worker.wait_resolved(m) == list_of(:atom("int")) })
    else => {
      report = team.ask()
      expect lines(report) == ["a value [{n}]", "b whole [{peek(m)}]"]
      expect cause_names(report) == ["a"]
      unify(n, :atom("int"))
      expect team.ask().blocked.is_empty()
      expect team.release(report.causes[0]).is_empty()
    }
  }))
}

test "a released reader reads again, and that's another wait" {
  [ta, tb, stream] = unknowns(3) else panic("there are three")
  team = Team()
  (a, b) = (team.enroll("a", ta), team.enroll("b", tb))
  simulate(only: [], () => cores.each(3, core => match core {
    0 => {
      expect a.run(_ => {
        var writer = Writer(stream)
        for n in 1..=2 { writer.send(:number(n)) }
        unify(:number(1), :number(2))
      }) fails Clash { .. }
    }
    1 => b.run(worker => {
      var reader = Reader(stream)
      for n in 1..=2 { expect worker.next(edit reader) == :number(n) }
      expect worker.next(edit reader) fails Released {}
      expect worker.next(edit reader) is none
    })
    else => {
      first = team.ask()
      tail = first.blocked[0].unknowns[0]
      expect "{resolve(stream)}" == "cons(1, cons(2, {tail}))"
      expect lines(first) == ["b value [{tail}]"] and cause_names(first) == ["b"]
      expect names(team.release(first.blocked)) == "b"
      expect lines(team.ask()) == lines(first)
      expect team.release(first.blocked).is_empty()
      Writer(tail).close()
      expect team.ask().blocked.is_empty()
    }
  }))
}

test "a circle is only a cause once what it also waits for is out of the way" {
  [ta, tb, tc, td, n] = unknowns_in(each(Layout.all), 5) else panic("there are five")
  team = Team()
  all = [("a", ta), ("b", tb), ("c", tc), ("d", td)].map(((name, owes)) => team.enroll(name, owes))
  simulate(only: [], () => cores.each(5, core => match core {
    0 => all[0].run(worker => or_error(ta, () => { _ = worker.wait_resolved(pair(tb, tc)) }))
    1 => all[1].run(worker => or_error(tb, () => { _ = worker.wait(ta) }))
    2 => all[2].run(worker => or_error(tc, () => { _ = worker.wait(tc) }))
    3 => all[3].run(worker => or_error(td, () => { _ = worker.wait(n) }))
    else => {
      first = team.ask()
      expect names(first.blocked) == "a b c d" and cause_names(first) == ["c", "d"]
      expect names(team.release(first.causes.flatten())) == "c d"
      second = team.ask()
      expect lines(second) == ["a whole [{tb}]", "b value [{ta}]"]
      expect cause_names(second) == ["a b"]

      // Part of a's term has come, but it's still in the same wait.
      expect names(team.release(first.blocked)) == "a b"
    }
  }))
}

test "a released wait leaves no waiter, and others on its unknown sleep on" {
  [x, y] = unknowns_in(each(Layout.all), 2) else panic("there are two")
  (team, awaited) = (Team(), each(Awaited.all))
  (a, b) = (team.enroll("a"), team.enroll("b"))
  _ = tasks.all(
    () => {
      report = team.ask()
      unify(y, x)
      expect Team().release(report.blocked).is_empty()
      expect names(team.release([report.blocked[0], report.blocked[0]])) == "a"
      expect team.release(report.blocked[..1]).is_empty()
      expect names(team.ask().blocked) == "b"
      expect names(team.release(report.blocked)) == "b"
      expect team.ask().blocked.is_empty()
    },
    () => a.run(worker => {
      expect wait_as(edit worker, awaited, x) fails Released {}
      expect not tasks.is_canceled()
    }),
    () => b.run(worker => { expect wait_as(edit worker, awaited, x) fails Released {} }),
  )

  if awaited != :need { expect_no_waiters([x, y]) }
  bells = Store.release.calls.flat_map(call => call.args.waits.values())
  expect count_rings(bells, () => unify(x, :number(1))) == [0, 0]
  for call in copy Store.watch.calls {
    expect Store.take_news(call.args.key, call.args.bell).is_empty()
  }
}

test "an answer and a release that both come before the worker runs go by which was first" {
  (x, team, awaited) = (unknowns(1)[0], Team(), each(Awaited.all))
  (enrollment, answers_first) = (team.enroll("a"), each(true, false))
  _ = tasks.all(
    () => {
      report = team.ask()
      if answers_first { unify(x, :number(1)) }
      expect team.release(report.blocked).is_empty() == answers_first
      unify(x, :number(1))
    },
    () => enrollment.run(worker => if answers_first {
      wait_as(edit worker, awaited, x)
    } else {
      expect wait_as(edit worker, awaited, x) fails Released {}
    }),
  )
}

// Returns "released", "answered" or "canceled".
fn outcome_of(edit worker: Worker, awaited: Awaited, term: Term) -> Term {
  wait_as(edit worker, awaited, term) catch problem {
    return :atom(if problem is Released(_) { "released" } else { "canceled" })
  }

  :atom("answered")
}

test "of two releases, an answer and a cancel, just one ends each wait" (_seed: sim.Seed) {
  [x, y] = unknowns_in(sim.one_of(Layout.all), 2) else panic("there are two")
  stops = unknowns(2)
  (team, outcomes, route) = (Team(), unknowns(2), draw_route())
  (awaited, cancels) = (List.filled_by(2, _ => sim.one_of(Awaited.all)), Sim.below(3) == 0)
  enrollments = ["a", "b"].map(name => team.enroll(name))
  (report, released) = simulate(only: [], () => {
    (_, answers) = tasks.all(
      () => cores.each(2, core => enrollments[core].run(worker => {
        outcome = tasks.cancel_when(
          () => outcome_of(edit worker, awaited[core], [x, y][core]),
          () => {
            _ = wait(stops[core]) catch _ { return }
          },
        )
        unify(outcomes[core], outcome)
      })),
      () => {
        first = team.ask()
        (
          first,
          cores
            .map([0, 1, 2], core => {
              for _ in 0..Sim.below(12) { _ = peek(x) }
              if core < 2 { return team.release(first.blocked) }
              if cancels { unify(stops[0], :number(1)) }
              expect unify_by(route, pair(x, y), pair(:number(1), :number(1)), variable_of(x))
              List<Blocked>()
            })
            .flatten(),
        )
      },
    )
    answers
  })

  for at, worker in report.blocked {
    expect released.count(each => each == worker) == Int(peek(outcomes[at]) == :atom("released"))
  }

  // One call answers both, so a release comes before that or after it.
  if not cancels { expect peek(outcomes[0]) == peek(outcomes[1]) }
  expect team.ask(0s).blocked.is_empty()
}

test "a release ends a wait for all of a stream, however long that stays ahead of it" {
  [stream, finished] = unknowns(2) else panic("there are two")
  (team, lead) = (Team(), 8)
  enrollment = team.enroll("a")
  simulate(only: [], () => cores.each(2, core => if core == 0 {
    report = team.ask()
    var grower = Grower { tail: stream, layout: :together }
    while peek(finished) is :unknown(_) {
      expect grower.markers.size < 10 * lead
      grower.grow()
      if grower.markers.size < lead { continue }
      tasks.cancel_when(
        () => {
          wait_needed(grower.markers[grower.markers.size - lead]) catch _ {}
        },
        () => {
          _ = wait(finished) catch _ { return }
        },
      )
      if grower.markers.size == 2 * lead { expect names(team.release(report.blocked)) == "a" }
    }
  } else {
    enrollment.run(worker => { expect worker.wait_resolved(stream) fails Released {} })
    unify(finished, :number(1))
  }))
}
