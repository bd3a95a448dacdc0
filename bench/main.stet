// Times the package. An argument sets how many calls each job makes.

import cores
import dataflow { Reader, Store, Supply, Term, Writer, node, resolve, unify, wait }
import tasks

fn bind_fresh(count: Int) {
  var supply = Supply()
  for n in 0..count { unify(supply.fresh(), :number(n)) }
}

// Instantiates `list(a) -> a`, applies it to a list, and reads the type of the result.
fn check_calls(count: Int) {
  var supply = Supply()
  argument = node("list", [:atom("int")])
  for _ in 0..count {
    (item, answer) = (supply.fresh(), supply.fresh())
    unify(node("fn", [node("list", [item]), item]), node("fn", [argument, answer]))
    if resolve(answer) != :atom("int") { panic("the call has the wrong type") }
  }
}

fn join_all(count: Int) {
  var supply = Supply()
  first = supply.fresh()
  for _ in 0..count { unify(first, supply.fresh()) }
}

fn pass_stream(count: Int) {
  var supply = Supply()
  stream = supply.fresh()
  cores.each(2, core => if core == 0 {
    var writer = Writer(stream)
    for n in 0..count { writer.send(:number(n)) }
    writer.close()
  } else {
    var reader = Reader(stream), seen = 0
    while reader.next() is not none { seen += 1 }
    if seen != count { panic("the reader missed items") }
  })
}

// Each of two threads sleeps until the other has bound the variable before its own.
fn take_turns(count: Int) {
  var supply = Supply()
  turns = List.filled_by(count + 1, _ => supply.fresh())
  unify(turns[0], :number(0))
  cores.each(2, core => for at in core..count by 2 { unify(turns[at + 1], wait(turns[at])) })
}

fn time<E>(job: Str, count: Int, work: fn() fails E) fails E {
  start = Clock.monotonic()
  work()
  nanoseconds = (Clock.monotonic() - start).micros() * 1000 / count
  Console.print("{job.pad_end(36)} {"{nanoseconds}".pad_start(6)} ns")
}

fn main() -> u8 {
  count = (if Env.args() is [argument] { argument.to_int() } else { 2_000_000 }) else 0
  if count < 100 {
    Log.line("the count has to be a number, and at least 100")
    return 2
  }

  for threads in [1, cores.count()] {
    Console.print("Time for each call, on each of {threads.with_noun("thread", "threads")}")
    with Store = dataflow.new_store() {
      time("  make and bind a variable", count, () => cores.each(threads, _ => bind_fresh(count)))
      time("  check a function call", count, () => cores.each(threads, _ => check_calls(count)))
      time(
        "  join a variable to the others",
        count,
        () => cores.each(threads, _ => join_all(count)),
      )
    }
  }

  Console.print("Between two threads")
  with Store = dataflow.new_store() {
    time("  send and read an item", count, () => pass_stream(count))
    time("  wake the other", count / 100, () => take_turns(count / 100))
  }

  0
}
