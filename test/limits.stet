// Runs calls under real CPU limits, beside other threads.

import cores
import dataflow { Store, Supply, Term, node, peek, unify, wait, wait_needed }
import tasks

data Wrong { what: Text }

fn ensure(condition: Bool, what: Str) {
  if not condition { fail Wrong { what } }
}

fn unknowns(count: Size) -> List<Term> {
  var supply = Supply()
  List.filled_by(count, _ => supply.fresh())
}

fn cpu_limit(time: Duration) -> tasks.Limits { tasks.Limits { cpu: :total(time) } }

// Case 1. Returns whether the unification finished within `limit`.
fn unify_beside_waiters(limit: Duration, waiters: Size) -> Bool {
  kinds =
    List.filled_by(500, i => node("fn", List.filled_by(100, j => Term.atom("type{(i + j) % 500}"))))
  fields = unknowns(200_000)
  values = List.filled_by(fields.size, i => kinds[i % 500])
  (left, right) = (node("record", copy fields), node("record", copy values))
  awaited = List.filled_by(waiters, n => fields.size - 1 - n * (fields.size / waiters))
  verdict = unknowns(1)[0]
  cores.each(2, core => if core == 0 {
    start = Clock.monotonic()
    found = tasks.map(awaited, at => wait(fields[at], 20s))
    ensure(Clock.monotonic() < start + 20s, "a waiter slept until its timeout")
    is_bound = wait(verdict) != :atom("unbound")
    expected = awaited.map(at => if is_bound { values[at] } else { Term.atom("late") })
    ensure(found == expected, "a waiter got the wrong value")
  } else {
    for at in awaited { wait_needed(fields[at]) }
    has_finished = tasks.isolated(cpu_limit(limit), () => {
      unify(left, right)
      true
    }) catch tasks.StopReport(_) {
      false
    }

    // Nobody waits for the first field, so looking at it wakes nobody.
    if peek(fields[0]) is :node(_) {
      return unify(verdict, :atom(if has_finished { "finished" } else { "stopped" }))
    }

    ensure(fields.all(field => peek(field) == field), "only some of the fields were bound")
    for at in awaited { unify(fields[at], :atom("late")) }
    unify(verdict, :atom("unbound"))
  })

  if peek(verdict) != :atom("unbound") {
    ensure(fields.all(field => peek(field) is :node(_)), "a field wasn't bound")
  }

  peek(verdict) == :atom("finished")
}

fn main() {
  for waiters in [1, 1000] {
    var limit = 50ms
    while not with Store = dataflow.new_store() { unify_beside_waiters(limit, waiters) } {
      limit += limit / 2
    }
  }
}
