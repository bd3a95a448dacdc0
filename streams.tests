import cores
import sim

with Store = new_store()

fn read_all(stream: Term) -> List<Term> {
  var reader = Reader(stream), items = List<Term>()
  while reader.next() is some(item) { items.push(item) }
  items
}

test "a stream is a term with an unknown tail, until it's closed" {
  stream = unknowns(1)[0]
  var writer = Writer(stream)
  writer.send(:number(1))
  expect "{resolve(stream)}" == "cons(1, {writer.tail})"
  writer.close()
  expect "{resolve(stream)}" == "cons(1, nil)"
}

test "every reader gets every item, in order, while it's being written" {
  stream = unknowns(1)[0]
  items = List.filled_by(20, n => Term.number(n))
  simulate(only: [], () => cores.each(3, core => if core == 0 {
    var writer = Writer(stream)
    for item in items { writer.send(item) }
    writer.close()
  } else {
    expect read_all(stream) == items
  }))
}

test "a lazy writer makes only the items that are read" {
  stream = unknowns(1)[0]
  simulate(
    only: [],
    () => tasks.cancel_when(
      () => {
        var reader = Reader(stream)
        for n in 0..3 { expect reader.next() == :number(n) }
        _ = tasks.sleep(1m)
        expect peek(reader.rest) is :unknown(_)
      },
      () => {
        var writer = Writer(stream)
        for n in 0..100 {
          wait_needed(writer.tail) catch _ { return }
          writer.send(:number(n)) catch clash { panic("{clash}") }
        }
      },
    ),
  )
}

test "an item can hold an unknown for the reader's answer" {
  [stream, answer] = unknowns(2) else panic("there are two")
  var writer = Writer(stream)
  writer.send(answer)
  writer.close()
  unify(read_all(stream)[0], :atom("yes"))
  expect read_all(stream) == [:atom("yes")]
}

test "a reader that times out can go on, and one at the end stays there" {
  stream = unknowns(1)[0]
  var reader = Reader(stream), writer = Writer(stream)
  expect reader.next(1s) fails :timed_out
  writer.send(:number(1))
  writer.close()
  expect reader.next(1s) == :number(1)
  expect reader.next() is none and reader.next() is none
}

test "a stream can't be forked, reopened or sent down itself" {
  stream = unknowns(1)[0]
  var writer = Writer(stream), rival = Writer(stream)
  writer.send(:number(1))
  expect rival.send(:number(2)) fails Clash { reason: :mismatch, .. }
  expect rival.tail == stream
  expect writer.send(stream) fails Clash { reason: :cycle, .. }

  var late = Writer(writer.tail)
  writer.close()
  expect late.send(:number(2)) fails Clash { reason: :mismatch, .. }
  expect read_all(stream) == [:number(1)]
}

test "a term that isn't a stream is reported" {
  found: Term = each(
    Term.number(1),
    Term.atom("cons"),
    node("cons", [:number(1)]),
    pair(:number(1), :atom("nil")),
  )
  expect read_all(node("cons", [:number(0), found])) fails NotAStream { found }
  expect "{NotAStream { found }}" == "{found} isn't a stream"
}
