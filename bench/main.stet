// Times the package. An argument sets how many calls each job makes.

import cores
import dataflow { Reader, Store, Supply, Term, Writer, node, peek, resolve, unify, wait }
import tasks

fn bind_fresh(count: Int) {
  var supply = Supply()
  for n in 0..count { unify(supply.fresh(), :number(n)) }
}

// Instantiates `list(a) -> a`, applies it to a list, and reads the type of the result.
fn check_calls(count: Int) {
  var supply = Supply()
  argument = node("list", [:atom("int")])
  for _ in 0..count {
    (item, answer) = (supply.fresh(), supply.fresh())
    unify(node("fn", [node("list", [item]), item]), node("fn", [argument, answer]))
    if resolve(answer) != :atom("int") { panic("the call has the wrong type") }
  }
}

fn join_all(count: Int) {
  var supply = Supply()
  first = supply.fresh()
  for _ in 0..count { unify(first, supply.fresh()) }
}

fn pass_stream(count: Int) {
  var supply = Supply()
  stream = supply.fresh()
  cores.each(2, core => if core == 0 {
    var writer = Writer(stream)
    for n in 0..count { writer.send(:number(n)) }
    writer.close()
  } else {
    var reader = Reader(stream), seen = 0
    while reader.next() is not none { seen += 1 }
    if seen != count { panic("the reader missed items") }
  })
}

// Each of two threads sleeps until the other has bound the variable before its own.
fn take_turns(count: Int) {
  var supply = Supply()
  turns = List.filled_by(count + 1, _ => supply.fresh())
  unify(turns[0], :number(0))
  cores.each(2, core => for at in core..count by 2 { unify(turns[at + 1], wait(turns[at])) })
}

fn use_tiny_stores(count: Int) {
  for n in 0..count {
    with Store = dataflow.new_store() {
      var supply = Supply()
      unify(supply.fresh(), node("list", [:number(n)]))
    }
  }
}

fn lone_unknown() -> Term {
  var supply = Supply()
  supply.fresh()
}

// No two of the variables come from the same Supply.
fn bind_strangers(count: Int) {
  for n in 0..count {
    (a, b) = (lone_unknown(), lone_unknown())
    unify(node("pair", [a, b]), node("pair", [node("list", [b]), :number(n)]))
  }
}

fn bind_new_names(count: Int) {
  var supply = Supply()
  for n in 0..count { unify(supply.fresh(), :atom("name_{n}")) }
}

fn peek_often(count: Int, width: Int) {
  variable = lone_unknown()
  unify(variable, node("row", List.filled_by(width, n => node("list", [:number(n)]))))
  for _ in 0..count {
    if peek(variable) is not :node(_) { panic("the variable has no value") }
  }
}

// Each list has 1,000 links, which are bound one at a time and then resolved.
fn resolve_lists(count: Int) {
  var supply = Supply()
  for _ in 0..count / 1000 {
    links = List.filled_by(1001, _ => supply.fresh())
    for at in 0..1000 { unify(links[at], node("cons", [:number(at), links[at + 1]])) }
    if resolve(links[0]).is_ground() { panic("the list has an end") }
  }
}

fn bind_wide_rows(count: Int) {
  var supply = Supply()
  values = node("row", List.filled_by(10_000, n => Term.number(n)))
  for _ in 0..count / 10_000 {
    unify(node("row", List.filled_by(10_000, _ => supply.fresh())), values)
  }
}

fn time<E>(job: Str, count: Int, work: fn() fails E) fails E {
  start = Clock.monotonic()
  work()
  nanoseconds = (Clock.monotonic() - start).micros() * 1000 / count
  Console.print("{job.pad_end(36)} {"{nanoseconds}".pad_start(6)} ns")
}

fn main() -> u8 {
  count = (if Env.args() is [argument] { argument.to_int() } else { 2_000_000 }) else 0
  if count < 100 {
    Log.line("the count has to be a number, and at least 100")
    return 2
  }

  for threads in [1, cores.count()] {
    Console.print("Time for each call, on each of {threads.with_noun("thread", "threads")}")
    with Store = dataflow.new_store() {
      time("  make and bind a variable", count, () => cores.each(threads, _ => bind_fresh(count)))
      time("  check a function call", count, () => cores.each(threads, _ => check_calls(count)))
      time(
        "  join a variable to the others",
        count,
        () => cores.each(threads, _ => join_all(count)),
      )
    }
  }

  Console.print("Between two threads")
  with Store = dataflow.new_store() {
    time("  send and read an item", count, () => pass_stream(count))
    time("  wake the other", count / 100, () => take_turns(count / 100))
  }

  Console.print("Less usual jobs, on one thread")
  time("  make, use and drop a store", count / 100, () => use_tiny_stores(count / 100))
  with Store = dataflow.new_store() {
    time("  bind two from different supplies", count / 10, () => bind_strangers(count / 10))
    time("  bind a variable to a new name", count, () => bind_new_names(count))
    time("  peek at a value of 5 parts", count, () => peek_often(count, 2))
    time("  peek at a value of 101 parts", count / 10, () => peek_often(count / 10, 50))
    time("  peek at a value of 201 parts", count / 10, () => peek_often(count / 10, 100))
    time("  bind and resolve a list's link", count, () => resolve_lists(count))
    time("  bind a wide row's field", count, () => bind_wide_rows(count))
  }

  0
}
