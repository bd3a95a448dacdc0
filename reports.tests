import cores
import sim

with Store = new_store()

test "a report lists what each blocked worker waits for, in order of enrollment" {
  [x, y, z, stream] = unknowns_in(each(Layout.all), 4) else panic("there are four")
  team = Team()
  enrollments = ["ends", "reads", "waits", "makes"].map(name => team.enroll(name))
  simulate(only: [], () => cores.each(5, core => match core {
    0 => enrollments[0].run(_ => unify(x, z))
    1 => enrollments[1].run(worker => {
      var reader = Reader(stream)
      expect worker.next(edit reader) is none
    })
    2 => enrollments[2].run(worker => { expect worker.wait(z) == :number(1) })
    3 => enrollments[3].run(worker => worker.wait_needed(y))
    else => {
      report = team.ask()
      expect lines(report)
        == ["reads value [{stream}]", "waits value [{peek(x)}]", "makes need [{y}]"]
      expect team.ask(0s) == report and not is_needed(y)
      need(y)
      unify(x, :number(1))
      expect lines(team.ask()) == ["reads value [{stream}]"]
      Writer(stream).close()
      expect team.ask().blocked.is_empty()
    }
  }))
}

test "a worker that's yet to start, sleeps or waits with a timeout is running" {
  sim.set_max_delay(0ms)
  [x, y] = unknowns(2) else panic("there are two")
  (team, start) = (Team(), Clock.monotonic())
  (a, b) = (team.enroll("a"), team.enroll("b"))
  _ = team.enroll("c")
  _ = tasks.all(
    () => {
      expect team.ask(500ms) fails :timed_out
      expect Clock.monotonic() - start == 500ms
      expect team.ask().blocked.is_empty()
      expect 3s <= Clock.monotonic() - start < 3010ms
    },
    () => a.run(worker => { expect worker.wait(x) == :number(1) }),
    () => {
      _ = tasks.sleep(1s)
      b.run(worker => {
        _ = tasks.sleep(1s)
        expect worker.wait(y, 1s) fails :timed_out
        unify(x, :number(1))
      })
    },
  )
}

test "a worker that has been woken is running, even if its thread is too busy to run it" {
  [x, y] = unknowns_in(each(Layout.all), 2) else panic("there are two")
  (team, awaited) = (Team(), each(Awaited.all))
  enrollment = team.enroll("a")
  _ = tasks.all(
    () => {
      expect team.ask().blocked.size == 1
      unify(x, y)
      expect team.ask(0s).blocked[0].unknowns == [peek(x)]
      if awaited == :need { need(y) } else { unify(y, :number(1)) }
      expect team.ask(0s) fails :timed_out
      expect team.ask().blocked.is_empty()
    },
    () => enrollment.run(worker => wait_as(edit worker, awaited, x)),
  )
}

test "a worker is running if its wait has a timeout or a deadline, or is canceled" {
  (x, team, awaited) = (unknowns(1)[0], Team(), each(Awaited.all))
  enrollment = team.enroll("a")
  _ = tasks.all(
    () => { expect team.ask().blocked.is_empty() },
    () => enrollment.run(worker => {
      expect wait_as(edit worker, awaited, x, 1h) fails :timed_out
      expect tasks.limit_waits(1h, () => wait_as(edit worker, awaited, x)) fails :timed_out
      tasks.cancel_when(
        () => {
          _ = tasks.sleep(forever)
          expect wait_as(edit worker, awaited, x) fails :by_sibling
        },
        () => {},
      )
    }),
  )
  expect Store.tell_roster.calls.all(call => call.args.event is not :fell_asleep(_))
}

test "a worker that's canceled or stopped in its sleep isn't reported again" {
  sim.allow_panics(1)
  [x, stop] = unknowns(2) else panic("there are two")
  (team, awaited, panics) = (Team(), each(Awaited.all), each(true, false))
  enrollment = team.enroll("a")
  _ = tasks.all(
    () => {
      expect team.ask().blocked.size == 1
      unify(stop, :number(1))
      expect team.ask().blocked.is_empty()
    },
    () => tasks.isolated(() => enrollment.run(worker => {
      tasks.cancel_when(
        () => { expect wait_as(edit worker, awaited, x) fails :by_sibling },
        () => {
          _ = wait(stop) catch _ { return }
          if panics { panic("stopped") }
        },
      )
      let_others_run()
    })) catch _ {},
  )
}

test "a wait for all of a term is reported once what has turned up in it is needed" {
  [x, y, z, w, v] = unknowns_in(each(Layout.all), 5) else panic("there are five")
  team = Team()
  enrollment = team.enroll("a")
  simulate(only: [], () => cores.each(2, core => if core == 0 {
    enrollment.run(worker => {
      expect worker.wait_resolved(pair(y, x)) == pair(pair(:number(1), :number(1)), :number(2))
    })
  } else {
    expect lines(team.ask()) == ["a whole {[y, x]}"]
    unify(y, pair(w, z))
    expect lines(team.ask()) == ["a whole {[w, z, x]}"] and is_needed(w) and is_needed(z)
    unify(pair(w, z), pair(v, v))
    expect lines(team.ask(0s)) == ["a whole {[peek(v), x]}"]
    unify(pair(v, x), pair(:number(1), :number(2)))
    expect team.ask().blocked.is_empty()
  }))
}

test "a wait for all of a term is running once part has come, even if the rest is needed" {
  [x, y] = unknowns_in(each(Layout.all), 2) else panic("there are two")
  team = Team()
  enrollment = team.enroll("a")
  _ = tasks.all(
    () => {
      _ = team.ask()
      unify(x, :number(1))
      expect team.ask(0s) fails :timed_out
      expect lines(team.ask()) == ["a whole [{y}]"]
      unify(y, :number(1))
    },
    () => enrollment.run(worker => { _ = worker.wait_resolved(pair(x, y)) }),
  )
}

test "a report handles very deep terms, and those that share their parts" {
  [x, y] = unknowns(2) else panic("there are two")
  var chain = copy y
  for link in unknowns(100) {
    unify(link, pair(chain, chain))
    chain = copy link
  }

  team = Team()
  enrollment = team.enroll("a")
  _ = tasks.all(
    () => {
      expect lines(team.ask()) == ["a whole {[x, y]}"]
      unify(pair(x, y), pair(:number(1), :number(1)))
    },
    () => enrollment.run(worker => { _ = worker.wait_resolved(pair(doubled(deep(x)), chain)) }),
  )
}

test "asking makes nothing needed, and a worker that waits for a need is no cause" {
  [x, y, z, u, v, k, ta, tb] = unknowns_in(each(Layout.all), 8) else panic("there are eight")
  unify(x, y)
  team = Team()
  (a, b) = (team.enroll("a", ta), team.enroll("b", tb))
  simulate(only: [], () => cores.each(3, core => match core {
    0 => a.run(worker => { _ = worker.wait_resolved(node("f", [x, z, y])) })
    1 => b.run(worker => {
      worker.wait_needed(z)
      unify(z, list_of(u))
      worker.wait_needed(u)
      unify(u, pair(v, :atom("int")))
      worker.wait_needed(k)
    })
    else => {
      report = team.ask()
      expect lines(report) == ["a whole {[peek(x), v]}", "b need [{k}]"]
      expect cause_names(report) == ["a"]
      expect is_needed(v) and not is_needed(k)
      expect team.ask() == report
      for unknown in [x, v, k] { unify(unknown, :number(1)) }
    }
  }))
}

test "a worker owes what its unknown is joined to, but not what's inside its value" {
  [ta, tb, inner, n] = unknowns_in(each(Layout.all), 4) else panic("there are four")
  (team, awaited, is_joined) = (Team(), each(Awaited.all), each(true, false))
  (a, b) = (team.enroll("a", ta), team.enroll("b", tb))
  _ = tasks.all(
    () => {
      expect cause_names(team.ask()) == if awaited == :need { ["b"] } else { ["a", "b"] }
      unify(ta, if is_joined { inner } else { list_of(inner) })
      expect cause_names(team.ask()) == match (awaited, is_joined) {
        (:need, _) => ["b"]
        (_, true) => ["a"]
        (_, false) => ["a", "b"]
      }

      unify(pair(inner, n), pair(:number(1), :number(1)))
    },
    () => a.run(worker => wait_as(edit worker, awaited, n)),
    () => b.run(worker => { _ = worker.wait(inner) }),
  )
}

test "a report is of one moment, while an outsider joins and binds its unknowns" (_seed: sim.Seed) {
  [x, y, z, w, v] = unknowns_in(sim.one_of(Layout.all), 5) else panic("there are five")
  (team, awaited, route) = (Team(), sim.one_of(Awaited.all), draw_route())
  (a, b) = (team.enroll("a"), team.enroll("b"))
  [ready, done] = unknowns(2) else panic("there are two")
  simulate(only: [], () => cores.each(4, core => match core {
    0 => a.run(worker => wait_as(edit worker, awaited, v))
    1 => b.run(worker => { _ = worker.wait_resolved(node("f", [x, y, z, w])) })
    2 => {
      _ = team.ask()
      unify(ready, :number(1))
      for _ in 0..Sim.below(40) { _ = peek(x) }
      expect unify_by(route, pair(x, z), pair(y, w), variable_of(x))
      unify(v, :number(1))
      unify(x, z)
      _ = wait(done)
      unify(x, :number(1))
    }
    else => {
      _ = wait(ready)
      for _ in 0..3 {
        expect team.ask().blocked.map(each => each.unknowns.size) is [1, 4] | [1, 2] | [2] | [1]
      }

      unify(done, :number(1))
    }
  }))
}

// What an outsider can do, each of which an asker mustn't see half of.
type Meddling = joins_both | answers_then_joins | enrolls_then_joins

// It meddles just before the read of a variable that has `reads_left` before it.
shared type Meddler { reads_left: Int, meddling: Meddling, team: Team, terms: List<Term> }

Meddler is Store {
  fn read(edit self, key: Int, variable: Variable) -> Cell {
    @count_read()
    Store.read(key, variable)
  }

  fn link(edit self, key: Int, variable: Variable) -> Link {
    @count_read()
    Store.link(key, variable)
  }

  forward next_shard, next_block, first_unused, try_unify, fill_in, export, commit
  forward tell_waiters, waiters_of, is_needed, watch, unwatch, peek_news, take_news, add_block
  forward stream_of, arrive, arrivals, has_pause, add_pause, remove_pause, add_team, enroll
  forward tell_roster, lull, sleeper, wait_of, release, remember, recall, begin, hold, decide
  forward settle, forget, progress, interrupt, fallback_of, take_fallback, advance, snapshots
  forward has_changed, end_snapshot, mark_complete, new_node_id, need_of
}

fn Meddler.count_read(edit self) {
  if @reads_left == 0 {
    @meddle() catch clash { panic("{clash}") }
  }

  @reads_left -= 1
}

fn Meddler.meddle(self) {
  [x, y, z, w, v] = @terms else panic("there are five")
  match @meddling {
    :joins_both => unify(pair(x, z), pair(y, w))
    :answers_then_joins => for (left, right) in [(v, Term.number(1)), (z, w)] { unify(left, right) }
    :enrolls_then_joins => {
      _ = @team.enroll("never runs").detach()
      unify(z, w)
    }
  }
}

test "a report is of one moment, whichever of its reads an outsider comes before" {
  terms = unknowns_in(each(Layout.all), 5)
  (team, meddling, reads_left) = (Team(), each(Meddling.all), each(0..24))
  (a, b) = (team.enroll("a"), team.enroll("b"))
  _ = tasks.all(
    () => {
      _ = team.ask()
      counts = with Store = Meddler { reads_left, meddling, team, terms } {
        team.ask(1m).blocked.map(each => each.unknowns.size) catch :timed_out { [] }
      }

      expect counts == [1, 4] or match meddling {
        :joins_both => counts == [1, 2]
        :answers_then_joins => counts == [3]
        :enrolls_then_joins => counts.is_empty()
      }

      for term in terms { unify(term, :number(1)) }
    },
    () => a.run(worker => { _ = worker.wait(terms[4]) }),
    () => b.run(worker => { _ = worker.wait_resolved(node("f", copy terms[..4])) }),
  )
}

test "asking wakes no worker, even if it has to lock their unknowns to read them" {
  [x, y] = unknowns_in(each(Layout.all), 2) else panic("there are two")
  (team, awaited) = (Team(), each(Awaited.all))
  enrollment = team.enroll("a")
  _ = tasks.all(
    () => {
      report = team.ask()
      (events, requests) = (Store.tell_roster.calls.size, Store.tell_waiters.calls.size)
      expect count_rings([report.blocked[0].bell], () => {
        _ = transact_locked(
          Heirs { variables: [x, y].map(variable_of) },
          variable_of(x),
          Patience(1),
        )
        expect team.ask(0s) == report
      }) == [0]

      expect Store.tell_roster.calls.size == events and Store.tell_waiters.calls.size == requests
      unify(x, :number(1))
    },
    () => enrollment.run(worker => wait_as(edit worker, awaited, x)),
  )
}

test "a survey leaves a term that outgrows it, once the lull is over or its time is up" {
  [stream, started, finished] = unknowns(3) else panic("there are three")
  (team, is_late, lead) = (Team(), each(true, false), 8)
  lull = team.next_lull(none)
  simulate(only: [], () => cores.each(2, core => if core == 0 {
    var grower = Grower { tail: stream, layout: :together }
    for _ in 0..lead { grower.grow() }
    unify(started, :number(1))
    while unknown_of(finished) is not none {
      expect grower.markers.size < 20 * lead
      if grower.markers.size < lead + Store.read.calls.size / 8 { grower.grow() }
      if grower.markers.size == 2 * lead and not is_late { _ = team.enroll("a") }
    }
  } else {
    _ = wait(started)
    var survey = Survey { team, lull }

    // It may also get to the tail, if the other thread is descheduled.
    tasks.limit_waits(if is_late { 0s } else { forever }, () => {
      _ = survey.unknowns_in(stream) catch :timed_out { none }
    })

    unify(finished, :number(1))
  }))
}

test "a worker that has been canceled on the asker's thread is running at once" {
  (x, team, awaited) = (unknowns(1)[0], Team(), each(Awaited.all))
  (enrollment, stop) = (team.enroll("a"), tasks.Notify.new())
  _ = tasks.all(
    () => {
      expect team.ask().blocked.size == 1
      stop.wake_all()
      expect team.ask().blocked.is_empty()
    },
    () => enrollment.run(worker => tasks.cancel_on_wake(stop, () => {
      expect wait_as(edit worker, awaited, x) fails :by_sibling
    })),
  )
}

test "a stopped worker whose cleanup is still to run is neither reported nor released" {
  (x, team) = (unknowns(1)[0], Team())
  seat = team.enroll("a").detach().seat
  wait = Wait { ..Wait.new(:value, x), unit: tasks.isolated(() => tasks.current_unit()) }
  for event in [Event.started, :fell_asleep(wait)] { _ = seat.tell(event) }
  _ = tasks.all(
    () => {
      let_others_run()
      blocked = Blocked { name: "a", awaited: :value, unknowns: [x], seat, bell: wait.bell }
      expect team.release([blocked]).is_empty()
      _ = seat.tell(:finished)
    },
    () => { expect team.ask().blocked.is_empty() },
  )
}

test "once its time is up, an asker only makes one survey, as lulls may keep coming" {
  (team, ending) = (Team(), each(Ending.all))
  Store.lull.answer_next(Lull { version: 1, sleepers: 1 })
  expect when_too_late(ending, timeout => { _ = team.ask(timeout) }) fails _
  expect Store.lull.calls.size == 1
}

test "an asker doesn't go through the team each time that one worker wakes the next" {
  sim.set_max_delay(0ms)
  (team, count) = (Team(), 100)
  owed = unknowns(count + 1)
  enrollments = List.filled_by(count, at => team.enroll("{at}", owed[at]))
  _ = tasks.all(
    () => {
      expect cause_names(team.ask()) == ["{count - 1}"]
      unify(owed[count], :number(1))
      expect team.ask().blocked.is_empty()
    },
    () => tasks.each_index(count, at => enrollments[at].run(worker => {
      unify(owed[at], worker.wait(owed[at + 1]))
    })),
  )
  expect Store.sleeper.calls.size < 5 * count
}
