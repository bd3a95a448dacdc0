// Runs workers that fail, on real threads and under real limits.

import cores
import dataflow { Store, Supply, Team, Term, node, peek, resolve, unify, wait }
import tasks
import ./helpers { GaveUp, Wrong, args_of, cpu_limit, ensure, give_up, unknowns }

const threads = 4
const error = Term.atom("error")

type Shape = star | chain

// The first worker is stuck until it's released. Each of the others waits for that one, or for the
// one before it, and then fails too.
fn spread_failure(shape: Shape, count: Size) {
  (owed, nobodys, team) = (unknowns(count), unknowns(1)[0], Team())
  enrollments = List.filled_by(count, at => team.enroll("{at}", owed[at], :number(at)))
  cores.each(threads + 1, core => if core == threads {
    report = team.ask(30s)
    ensure(report.blocked.size == count and report.causes is [[_]], "it's the wrong report")
    _ = team.release(report.causes[0])
    ensure(team.ask(30s).blocked.is_empty(), "a worker was stuck behind one that failed")
  } else {
    tasks.each_index(count / threads, row => {
      at = row * threads + core
      source = if shape == :star { 0 } else { at - 1 }
      enrollments[at].run(worker => {
        found = worker.wait(if at == 0 { nobodys } else { owed[source] })
        ensure(found == :number(source), "a waiter got the wrong fallback")
        give_up()
      }) catch problem {
        if problem is Wrong(wrong) { fail wrong }
      }

      ensure(peek(owed[at]) == :number(at), "a caller got the failure before the fallback")
    })
  })
}

// In each race, one thread's worker fails as the other binds what it owes to `list(inner)`.
fn race_with_values(count: Size) {
  (owed, inner, team) = (unknowns(count), unknowns(count), Team())
  ready = [unknowns(count), unknowns(count)]
  seen = cores.map([0, 1], core => List.filled_by(count, at => {
    unify(ready[core][at], :number(1))
    _ = wait(ready[1 - core][at])
    if core == 0 {
      team.enroll("a", owed[at], node("list", [error])).run(_ => give_up()) catch _ {}
    } else {
      for _ in 0..at % 40 { _ = peek(owed[at]) }
      unify(owed[at], node("list", [inner[at]]))
    }

    peek(inner[at])
  }))

  ensure(inner.map(each => peek(each)) == seen[1], "a fallback bound what was inside a value")
}

// Each fallback may make the unification start again.
fn fail_during_long_unification(width: Size, failures: Size) {
  (fields, team) = (unknowns(width), Team())
  (left, right) = (node("record", copy fields), node("record", unknowns(width)))
  enrollments = List.filled_by(failures, at => team.enroll("{at}", fields[at], error))
  cores.each(2, core => if core == 0 {
    unify(left, right)
  } else {
    for enrollment in enrollments {
      enrollment.run(_ => give_up()) catch _ {}
      _ = tasks.sleep(50ms)
    }
  })

  whole = resolve(left)
  ensure(resolve(right) == whole, "two records that were unified differ")
  found = args_of(whole)
  ensure(found[..failures].all(field => field == error), "a fallback was lost")
  ensure(found[failures..].all(field => field is :unknown(_)), "a field was bound by nobody")
}

fn is_stopped(limits: tasks.Limits, work: concurrent fn() fails GaveUp) -> Bool {
  tasks.isolated(limits, work) catch problem { return problem is tasks.StopReport(_) }
  false
}

fn stop_by_limits() {
  [ta, tb] = unknowns(2) else panic("there are two")
  team = Team()
  (a, b) = (team.enroll("a", ta, error), team.enroll("b", tb, error))
  ensure(
    is_stopped(cpu_limit(50ms), () => a.run(_ => while peek(ta) == ta {})),
    "endless work wasn't stopped",
  )
  ensure(
    is_stopped(tasks.Limits { memory: 1 << 20 }, () => b.run(_ => { _ = unknowns(1 << 20) })),
    "large work wasn't stopped",
  )
  ensure(peek(ta) == error and peek(tb) == error, "a worker that was stopped has no fallback")
  ensure(team.ask(0s).blocked.is_empty(), "a worker that was stopped hasn't ended")
}

fn nested(depth: Size) -> Term {
  var term = unknowns(1)[0]
  for _ in 0..depth { term = node("list", [term]) }
  term
}

// Fails a worker in a unit of work that has `spare` of its `memory` left, which is too little for
// the fallback. Returns whether that's applied all the same.
fn survives_stop(fallback: Term, memory: Size, spare: Size, is_run: Bool) -> Bool {
  (owed, team) = (unknowns(1)[0], Team())
  detached = team.enroll("a", owed, fallback).detach()
  ensure(
    is_stopped(tasks.Limits { memory }, () => {
      ballast = List.filled(memory - spare, u8(1))
      {
        enrollment = detached.attach()
        if is_run { enrollment.run(_ => give_up()) }
      } catch _ {}

      Log.line("{ballast.size} bytes weren't enough to stop it")
    }),
    "a large fallback wasn't stopped",
  )
  ensure(team.ask(0s).blocked.is_empty(), "a worker whose fallback was stopped hasn't ended")
  peek(owed) == fallback
}

// A cleanup that's stopped starts again, under the same limits, but without the work's memory.
fn stop_during_fallback() {
  for is_run in [true, false] {
    is_applied = survives_stop(nested(1_000_000), 400 << 20, 1 << 20, is_run)
    ensure(is_applied, "a fallback that was stopped wasn't finished")
  }

  // This one never fits, but its worker still has to end.
  _ = survives_stop(nested(100_000), 1 << 20, 1 << 19, true)
}

fn main() {
  with Store = dataflow.new_store() {
    for shape in Shape.all { spread_failure(shape, 20_000) }
    race_with_values(100_000)
    fail_during_long_unification(200_000, 10)
    stop_by_limits()
    stop_during_fallback()
  }
}
