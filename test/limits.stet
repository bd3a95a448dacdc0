// Runs calls under real CPU limits, beside other threads.

import cores
import dataflow { Store, Supply, Team, Term, node, peek, resolve, unify, wait, wait_needed }
import tasks
import ./helpers { GaveUp, args_of, cpu_limit, ensure, give_up, unknowns }

const int = Term.atom("int")
const error = Term.atom("error")

// Returns whether the unification finished within `limit`.
fn unify_beside_waiters(limit: Duration, waiters: Size) -> Bool {
  kinds =
    List.filled_by(500, i => node("fn", List.filled_by(100, j => Term.atom("type{(i + j) % 500}"))))
  fields = unknowns(200_000)
  values = List.filled_by(fields.size, i => kinds[i % 500])
  (left, right) = (node("record", copy fields), node("record", copy values))
  awaited = List.filled_by(waiters, n => fields.size - 1 - n * (fields.size / waiters))
  verdict = unknowns(1)[0]
  cores.each(2, core => if core == 0 {
    start = Clock.monotonic()
    found = tasks.map(awaited, at => wait(fields[at], 20s))
    ensure(Clock.monotonic() < start + 20s, "a waiter slept until its timeout")
    is_bound = wait(verdict) != :atom("unbound")
    expected = awaited.map(at => if is_bound { values[at] } else { Term.atom("late") })
    ensure(found == expected, "a waiter got the wrong value")
  } else {
    for at in awaited { wait_needed(fields[at]) }
    has_finished = tasks.isolated(cpu_limit(limit), () => {
      unify(left, right)
      true
    }) catch tasks.StopReport(_) {
      false
    }

    // Nobody waits for the first field, so looking at it wakes nobody.
    if peek(fields[0]) is :node(_) {
      return unify(verdict, :atom(if has_finished { "finished" } else { "stopped" }))
    }

    ensure(fields.all(field => peek(field) == field), "only some of the fields were bound")
    for at in awaited { unify(fields[at], :atom("late")) }
    unify(verdict, :atom("unbound"))
  })

  if peek(verdict) != :atom("unbound") {
    ensure(fields.all(field => peek(field) is :node(_)), "a field wasn't bound")
  }

  peek(verdict) == :atom("finished")
}

// A worker fails after `delay`, while a long resolve or unification has met the unknown that it
// owes.
fn fail_beside_long_call(is_resolve: Bool, delay: Duration) {
  all = unknowns(3_000_000)
  (record, done) = (node("record", copy all), unknowns(1)[0])
  others = node("record", if is_resolve { [] } else { unknowns(all.size) })
  a = Team().enroll("a", all[0], error)
  cores.each(3, core => match core {
    0 => if is_resolve {
      seen = args_of(resolve(record))
      ensure(seen[2..] == all[2..], "the record's unknowns were changed")
      ensure(
        [[all[0], all[1]], [all[0], int], [error, int]].any(state => seen[..2] == state),
        "the record wasn't seen at one moment",
      )
    } else {
      unify(record, others)
    }
    1 => {
      _ = tasks.sleep(20ms)
      unify(all[1], int)
      unify(done, int)
      ensure(wait(all[0], 30s) == error, "the waiter didn't get the fallback")
    }
    else => {
      _ = tasks.sleep(delay)
      _ = wait(done)
      tasks.isolated(cpu_limit(100ms), () => a.run(_ => give_up("bad"))) catch problem {
        ensure(problem is GaveUp { why: "bad" }, "the caller didn't get the work's failure")
      }

      ensure(peek(all[0]) == error, "the fallback was lost")
    }
  })
}

fn main() {
  for waiters in [1, 1000] {
    var limit = 50ms
    while not with Store = dataflow.new_store() { unify_beside_waiters(limit, waiters) } {
      limit += limit / 2
    }
  }

  for (is_resolve, delay) in [(true, 500ms), (true, 1s), (false, 1500ms)] {
    with Store = dataflow.new_store() { fail_beside_long_call(is_resolve, delay) }
  }
}
