// What the scripts in this folder share. It has no main, so it isn't run as one of them.

import dataflow { Supply, Term }
import tasks

// A check that a script made has failed.
pub data Wrong { what: Text }

pub fn ensure(condition: Bool, what: Str) {
  if not condition { fail Wrong { what } }
}

// A worker has failed on purpose.
pub data GaveUp { why: Text }

pub fn give_up(why: Str = "on purpose") { fail GaveUp { why } }

pub fn cpu_limit(time: Duration) -> tasks.Limits { tasks.Limits { cpu: :total(time) } }

// They all come from one new Supply.
pub fn unknowns(count: Size) -> List<Term> {
  var supply = Supply()
  List.filled_by(count, _ => supply.fresh())
}

pub fn args_of(term: Term) -> List<Term> {
  :node(inner) = term else panic("it's a node")
  inner.args
}

// Returns how many items a resolved stream has. They have to count from 0, and there has to be at
// least one. It has to end in an unknown, or else in nil if it `may_be_closed`.
pub fn length_of(stream: Term, may_be_closed: Bool = false) -> Size fails Wrong {
  var rest = copy stream, length = 0
  while rest is :node(link) {
    ensure(link.name == "cons" and link.args[0] == :number(length), "an item is out of place")
    rest = copy link.args[1]
    length += 1
  }

  ensure(length > 0, "a stream has no items")
  ensure(rest is :unknown(_) or (may_be_closed and rest is :atom("nil")), "a stream ends wrongly")
  length
}
