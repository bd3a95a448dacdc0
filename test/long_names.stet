// No call waits out an unrelated one, however long the names in its terms are.

import cores
import dataflow { Store, Supply, Term, node, peek, resolve, unify, wait }
import ./helpers { Wrong, ensure, unknowns }

const int = Term.atom("int")

// Returns the longest that a unification of `other` took, while another thread was in `call`.
fn longest_wait(other: Term, call: concurrent fn() fails Wrong) -> Duration {
  var supply = Supply()
  (started, done) = (supply.fresh(), supply.fresh())
  waits = cores.map([0, 1], core => {
    var longest = 0s
    if core == 0 {
      _ = wait(started)
      call()
      unify(done, int)
    } else {
      unify(started, int)
      while peek(done) == done {
        start = Clock.monotonic()
        unify(other, int)
        longest = max(longest, Clock.monotonic() - start)
      }
    }

    longest
  })

  waits[1]
}

// A busy machine can hold a thread up too, but not each time.
fn ensure_no_wait(what: Str, measure: fn() -> Duration fails Wrong) fails Wrong {
  var waits = List<Duration>()
  while waits.all(time => time > 100ms) {
    ensure(waits.size < 3, "beside {what}, an unrelated call took {waits}")
    waits.push(measure())
  }
}

// Each argument of the answer owns its text, so this takes 4 GB, as README.md explains.
fn resolve_many_uses() -> Duration fails Wrong {
  with Store = dataflow.new_store() {
    var supply = Supply()
    (x, other, atom) = (supply.fresh(), supply.fresh(), Term.atom("a".repeat(1_000_000)))
    unify(x, atom)
    longest_wait(other, () => {
      :node(answer) = resolve(node("row", List.filled(4000, x))) else panic("it's a node")
      ensure(answer.args.size == 4000 and answer.args.all(arg => arg == atom), "an atom is wrong")
    })
  } catch problem {
    fail Wrong { what: "{problem}" }
  }
}

// Each meets one name of 20 MB a hundred times.
type Job = compare_atoms | compare_nodes | compare_stored | resolve_nodes | bind_many

fn run(job: Job) -> Duration fails Wrong {
  with Store = dataflow.new_store() {
    var supply = Supply()
    (u, other, name) = (supply.fresh(), supply.fresh(), "a".repeat(20 << 20))
    x = if job == :bind_many { unknowns(1)[0] } else { supply.fresh() }
    fields = node("row", List.filled_by(100, _ => supply.fresh()))
    unify(x, :atom(name))
    (left, right) = match job {
      :compare_atoms => (row(node("lit", [:atom(name)])), row(node("lit", [:atom(name)])))
      :compare_nodes | :resolve_nodes => (row(node(name, [u])), row(node(name, [u])))
      :compare_stored => (row(node("lit", [x])), row(node("lit", [:atom(name)])))
      :bind_many => (fields, row(x))
    }

    longest_wait(other, () => if job == :resolve_nodes {
      _ = resolve(left)
    } else {
      unify(node("pair", [u, left]), node("pair", [u, right])) catch _ {}
    })
  } catch problem {
    fail Wrong { what: "{problem}" }
  }
}

fn row(item: Term) -> Term { node("row", List.filled(100, item)) }

fn main() {
  ensure_no_wait("a resolve of a long atom's uses", resolve_many_uses)
  for job in Job.all { ensure_no_wait("{job}", () => run(job)) }
}
