// A Writer that fits its CPU limit isn't stopped by another thread's long call.

import cores
import dataflow { Reader, Store, Supply, Term, Writer, node, peek, resolve, unify, wait }
import tasks
import ./helpers { Wrong, cpu_limit, ensure, length_of, unknowns }

const yes = Term.atom("yes")

fn item(n: Int, mentioned: Term?) -> Term {
  if mentioned is some(term) { node("use", [:number(n), term]) } else { :number(n) }
}

// Sends `length` items to `stream`. Then a Writer with 200 ms of CPU time sends 100 batches of 100
// more, and `call` starts after the second. The last 20 batches have `mentioned` in each item.
fn beside_writer(
  stream: Term,
  length: Size,
  mentioned: Term? = none,
  call: concurrent fn() fails Wrong,
) {
  items = List.filled_by(10_000, n => item(length + n, if n < 8000 { none } else { mentioned }))
  var first = Writer(stream)
  for n in 0..length { first.send(:number(n)) }
  (tail, started) = (copy first.tail, unknowns(1)[0])
  cores.each(2, core => if core == 0 {
    tasks.isolated(cpu_limit(200ms), () => {
      var writer = Writer(tail)
      for batch in 0..100 {
        for n in 0..100 { writer.send(items[100 * batch + n]) }
        _ = tasks.sleep(5ms)
        if batch == 1 { unify(started, yes) }
      }

      writer.close()
    })
  } else {
    _ = wait(started)
    call()
  })

  var reader = Reader(stream)
  for n in 0..length {
    ensure(reader.next(0s) == :number(n), "an item is out of place")
  }

  for each in items { ensure(reader.next(0s) == each, "an item was lost") }
  ensure(reader.next(0s) is none, "the stream doesn't end")
}

fn resolve_long_stream() {
  stream = unknowns(1)[0]
  beside_writer(stream, 1_000_000, () => {
    ensure(length_of(resolve(stream), may_be_closed: true) >= 1_000_200, "the resolve missed items")
  })
}

// Each kind of call that can take long. `search` is a unification that succeeds, once its occurs
// check has been through the term.
type Errand = resolve | clash | search

// What makes it long: the stream itself, or a record after it, which the Writer may also mention.
type Bulk = stream | record | mentioned_record

fn run_errand(errand: Errand, term: Term) fails Wrong {
  [inner, outer] = unknowns(2) else panic("there are two")
  match errand {
    :resolve => _ = resolve(term)
    :clash => {
      unify(term, yes) catch _ { return }
      fail Wrong { what: "a node matched an atom" }
    }
    :search => {
      unify(node("pair", [outer, inner]), node("pair", [node("list", [inner]), term])) catch clash {
        fail Wrong { what: "{clash}" }
      }
    }
  }
}

fn run_beside_writer(errand: Errand, bulk: Bulk) {
  (stream, fields) = (unknowns(1)[0], unknowns(if bulk == :stream { 1 } else { 1_000_000 }))
  term = node("pair", [stream, node("record", copy fields)])
  beside_writer(
    stream,
    if bulk == :stream { 1_000_000 } else { 1000 },
    if bulk == :mentioned_record { fields[0] } else { none },
    () => run_errand(errand, term),
  ) catch problem {
    fail Wrong { what: "beside {errand} of a long {bulk}: {problem}" }
  }
}

fn send_until(stop: Term, stream: Term) {
  var writer = Writer(stream), sent = 0
  while peek(stop) is :unknown(_) {
    writer.send(:number(sent))
    sent += 1
  }
}

fn resolve_beside_endless_writer(is_limited: Bool) {
  [stream, stop] = unknowns(2) else panic("there are two")
  cores.each(2, core => if core == 1 {
    _ = wait(stream)
    _ = tasks.sleep(1ms)
    start = Clock.monotonic()
    answer = resolve(stream)
    time = Clock.monotonic() - start
    unify(stop, yes)
    _ = length_of(answer)
    ensure(time < 1s, "a resolve took {time}")
  } else if is_limited {
    tasks.isolated(cpu_limit(10s), () => send_until(stop, stream))
  } else {
    send_until(stop, stream)
  })
}

fn main() {
  with Store = dataflow.new_store() {
    for is_limited in [false, true] { resolve_beside_endless_writer(is_limited) }
    resolve_long_stream()
  }

  for errand in Errand.all {
    for bulk in Bulk.all {
      with Store = dataflow.new_store() { run_beside_writer(errand, bulk) }
    }
  }
}
