// Times a parallel type checker's run, from making the store to dropping it.
// Its arguments are the number of threads that check, and the number of definitions.

import cores
import dataflow { Clash, Reader, Store, Supply, Term, Writer, node, resolve, unify, wait }
import random
import tasks

const calls_per_definition = 20
const large_count = 500

// What all the threads can see. `open` is an unknown that's never bound.
data Program { types: List<Term>, open: Term }

// A function's type, and the type that a call of it asks for.
data Call { callee: Term, wanted: Term }

fn list_of(item: Term) -> Term { node("list", [item]) }

// `other` is the type of one more argument. It's `text` that the callee expects for `key`.
fn make_call(
  kind: Int,
  argument: Term,
  other: Term,
  key: Term,
  answer: Term,
  edit supply: Supply,
) -> Call {
  a = supply.fresh()
  match kind {
    0 => Call {
      callee: node("fn", [a, :atom("text"), list_of(a)]),
      wanted: node("fn", [argument, key, answer]),
    }
    1 => {
      b = supply.fresh()
      Call {
        callee: node("fn", [a, b, :atom("text"), node("pair", [a, b])]),
        wanted: node("fn", [argument, list_of(other), key, answer]),
      }
    }
    2 => {
      (b, c) = (supply.fresh(), supply.fresh())
      Call {
        callee: node("fn", [list_of(a), node("fn", [a, b]), :atom("text"), list_of(b)]),
        wanted: node("fn", [list_of(argument), node("fn", [c, node("option", [c])]), key, answer]),
      }
    }
    3 => {
      (b, c, d) = (supply.fresh(), supply.fresh(), supply.fresh())
      Call {
        callee: node("fn", [a, node("fn", [a, b, a]), list_of(b), :atom("text"), a]),
        wanted: node("fn", [argument, node("fn", [c, d, c]), list_of(other), key, answer]),
      }
    }
    4 => {
      b = supply.fresh()
      Call {
        callee: node("fn", [node("map", [:atom("text"), a]), b, node("result", [a, b])]),
        wanted: node("fn", [node("map", [key, argument]), other, answer]),
      }
    }
    else => {
      (b, c) = (supply.fresh(), supply.fresh())
      Call {
        callee: node("fn", [node("pair", [a, b]), node("fn", [b, :atom("text")]), list_of(b)]),
        wanted: node("fn", [node("pair", [argument, other]), node("fn", [c, key]), answer]),
      }
    }
  }
}

fn nest_bindings(edit supply: Supply) {
  var inner = supply.fresh()
  for _ in 0..large_count {
    outer = supply.fresh()
    unify(outer, list_of(inner))
    inner = outer
  }
}

fn share_record(edit supply: Supply) {
  record = node("record", List.filled_by(large_count, _ => supply.fresh()))
  for _ in 0..large_count { unify(supply.fresh(), record) }
}

// Binds the type of definition `at`, and returns how many of its calls clashed.
fn check(program: Program, at: Int, edit supply: Supply) -> Int {
  var rng = random.new(at), clashes = 0
  if at > 0 and wait(program.types[at - 1 - rng.below(min(at, 100))]) is not :node(_) {
    panic("every definition is a function")
  }

  if rng.below(1000) == 0 {
    if rng.below(2) == 0 { nest_bindings(edit supply) } else { share_record(edit supply) }
  }

  other: Term = if rng.below(10) == 0 { program.open } else { :atom("int") }
  parameter = supply.fresh()
  var argument = copy parameter
  for _ in 0..calls_per_definition {
    draw = rng.below(600)
    key: Term = if draw < 6 { :atom("bool") } else { :atom("text") }
    answer = supply.fresh()
    call = make_call(draw % 6, argument, other, key, answer, edit supply)
    unify(call.callee, call.wanted) catch Clash(_) {
      clashes += 1
      continue
    }

    argument = answer
  }

  unify(program.types[at], node("fn", [parameter, argument]))
  clashes
}

fn check_share(program: Program, first: Int, step: Int, stream: Term) -> Int {
  var supply = Supply(), writer = Writer(stream), clashes = 0
  for at in first..program.types.size by step {
    clashes += check(program, at, edit supply)
    writer.send(resolve(program.types[at]))
  }

  writer.close()
  clashes
}

fn count_parts(term: Term) -> Int {
  // allow(deep-input): a type is only as deep as its definition's calls make it.
  if term is :node(inner) { 1 + inner.args.sum(arg => count_parts(arg)) } else { 1 }
}

// Reads the types in the order of their definitions, and returns how many parts they have.
fn read_types(streams: [Term], count: Int) -> Int {
  var readers = streams.map(stream => Reader(stream)), parts = 0
  for at in 0..count {
    parts += count_parts(readers[at % readers.size].next() else panic("a stream ended early"))
  }

  parts
}

fn run(threads: Int, count: Int) -> Text {
  with Store = dataflow.new_store() {
    var supply = Supply()
    program = Program { open: supply.fresh(), types: List.filled_by(count, _ => supply.fresh()) }
    streams = List.filled_by(threads, _ => supply.fresh())
    totals = List.filled_by(threads + 1, _ => supply.fresh())
    cores.each(threads + 1, core => {
      total = if core == threads {
        read_types(streams, count)
      } else {
        check_share(program, core, threads, streams[core])
      }

      unify(totals[core], :number(total))
    })

    if resolve(program.open) is not :unknown(_) { panic("the shared unknown was bound") }
    numbers = totals.map(total => if resolve(total) is :number(number) { number } else { 0 })
    "{numbers[..threads].sum()} clashes, and {numbers[threads]} parts in the types"
  }
}

fn main() -> u8 {
  numbers = Env.args().map(argument => argument.to_int() else 0)
  if numbers.size > 2 or numbers.any(number => number < 1) {
    Log.line("give a number of threads, and then a number of definitions")
    return 2
  }

  count = numbers.get(1) else 200_000
  thread_counts: List<Int> = if numbers.first() is some(threads) { [threads] } else { [1, 4] }
  for threads in thread_counts {
    start = Clock.monotonic()
    Console.print(run(threads, count))
    Log.line("{threads.with_noun("thread", "threads")}: {Clock.monotonic() - start}")
  }

  0
}
