// Using a large type is quick once it's fully known, in whatever order its parts arrived.

import dataflow { Store, Supply, Term, Writer, node, peek, unify }
import ./helpers { Wrong, ensure }

const int = Term.atom("int")
const size = 50_000

// Returns `module` and its fields, of which all but the last are then bound.
fn make_module(edit supply: Supply) -> (Term, List<Term>) {
  (module, fields) = (supply.fresh(), List.filled_by(size, _ => supply.fresh()))
  unify(module, node("record", copy fields))
  for field in fields[..size - 1] { unify(field, int) }
  (module, fields)
}

// Returns the use's own type.
fn use_once(module: Term, edit supply: Supply) -> Term {
  (own, p, r) = (supply.fresh(), supply.fresh(), supply.fresh())
  unify(own, node("fn", [p, r]))
  unify(p, node("list", [module]))
  own
}

// This takes about 20 ms.
fn repeat_quickly<E>(act: fn(Int) fails E) fails E | Wrong {
  deadline = Clock.monotonic() + 1s
  for n in 0..size {
    ensure(Clock.monotonic() < deadline, "a known type was searched again for each use")
    act(n)
  }
}

// Each use is a binding, or an item that a Writer sends.
fn use_known_module(is_sent: Bool) {
  var supply = Supply()
  (module, fields) = make_module(edit supply)
  unify(fields[size - 1], int)
  var writer = Writer(supply.fresh())
  repeat_quickly(n => if is_sent {
    writer.send(node("use", [:number(n), module]))
  } else {
    _ = use_once(module, edit supply)
  })
}

fn is_cycle(left: Term, right: Term) -> Bool {
  unify(left, right) catch clash { return clash.reason == :cycle }
  false
}

// While one field is unknown, each use has to be searched, or a cycle through that would be missed.
fn use_module_with_a_gap() {
  var supply = Supply()
  (module, fields) = make_module(edit supply)
  (last, owns) = (fields[size - 1], List.filled_by(100, _ => use_once(module, edit supply)))
  for value in [node("list", [module]), owns[99]] {
    ensure(is_cycle(last, value) and peek(last) == last, "a record came to contain itself")
  }

  unify(last, int)
  repeat_quickly(_ => { _ = use_once(module, edit supply) })
}

fn main() {
  with Store = dataflow.new_store() {
    for is_sent in [false, true] { use_known_module(is_sent) }
    use_module_with_a_gap()
  }
}
