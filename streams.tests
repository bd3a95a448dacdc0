import cores
import sim

with Store = new_store()

fn read_all(stream: Term) -> List<Term> {
  var reader = Reader(stream), items = List<Term>()
  while reader.next() is some(item) { items.push(item) }
  items
}

test "a stream is a term with an unknown tail, until it's closed" {
  stream = unknowns(1)[0]
  var writer = Writer(stream)
  writer.send(:number(1))
  expect "{resolve(stream)}" == "cons(1, {writer.tail})"
  writer.close()
  expect "{resolve(stream)}" == "cons(1, nil)"
}

test "every reader gets every item, in order, while it's being written" {
  stream = unknowns(1)[0]
  items = List.filled_by(20, n => Term.number(n))
  simulate(only: [], () => cores.each(3, core => if core == 0 {
    var writer = Writer(stream)
    for item in items { writer.send(item) }
    writer.close()
  } else {
    expect read_all(stream) == items
  }))
}

test "a lazy writer makes only the items that are read" {
  stream = unknowns(1)[0]
  simulate(
    only: [],
    () => tasks.cancel_when(
      () => {
        var reader = Reader(stream)
        for n in 0..3 { expect reader.next() == :number(n) }
        _ = tasks.sleep(1m)
        expect peek(reader.rest) is :unknown(_)
      },
      () => {
        var writer = Writer(stream)
        for n in 0..100 {
          wait_needed(writer.tail) catch _ { return }
          writer.send(:number(n)) catch clash { panic("{clash}") }
        }
      },
    ),
  )
}

test "an item can hold an unknown for the reader's answer" {
  [stream, answer] = unknowns(2) else panic("there are two")
  var writer = Writer(stream)
  writer.send(answer)
  writer.close()
  unify(read_all(stream)[0], :atom("yes"))
  expect read_all(stream) == [:atom("yes")]
}

test "a reader that times out can go on, and one at the end stays there" {
  stream = unknowns(1)[0]
  var reader = Reader(stream), writer = Writer(stream)
  expect reader.next(1s) fails :timed_out
  writer.send(:number(1))
  writer.close()
  expect reader.next(1s) == :number(1)
  expect reader.next() is none and reader.next() is none
}

test "a stream can't be forked, reopened or sent down itself" {
  stream = unknowns(1)[0]
  var writer = Writer(stream), rival = Writer(stream)
  writer.send(:number(1))
  expect rival.send(:number(2)) fails Clash { reason: :mismatch, .. }
  expect rival.tail == stream
  expect writer.send(stream) fails Clash { reason: :cycle, .. }

  var late = Writer(writer.tail)
  writer.close()
  expect late.send(:number(2)) fails Clash { reason: :mismatch, .. }
  expect read_all(stream) == [:number(1)]
}

test "a term that isn't a stream is reported" {
  found: Term = each(
    Term.number(1),
    Term.atom("cons"),
    node("cons", [:number(1)]),
    pair(:number(1), :atom("nil")),
  )
  expect read_all(node("cons", [:number(0), found])) fails NotAStream { found }
  expect "{NotAStream { found }}" == "{found} isn't a stream"
}

// The calls that have to get to a stream's tail. `search` is a unification that succeeds, once its
// occurs check has been through the term.
type Errand = resolve | mismatch | cycle | search

// Returns the term as the call saw it, if its answer shows that.
fn run_errand(errand: Errand, term: Term) -> Term? {
  [inner, outer] = unknowns(2) else panic("there are two")
  unify(outer, list_of(inner))
  match errand {
    :resolve => resolve(term)
    :mismatch => (clash_of(term, :atom("nil")) else panic("it clashes")).left
    :cycle => {
      clash = clash_of(inner, pair(term, outer)) else panic("it clashes")
      expect clash.reason == :cycle
      args_of(clash.right)[0]
    }
    :search => {
      unify(inner, term)
      none
    }
  }
}

// Returns the items of a resolved stream, which has to end in an unknown.
fn items_of(stream: Term) -> List<Term> {
  var rest = copy stream, items = List<Term>()
  while rest is :node(link) {
    items.push(link.args[0])
    rest = copy link.args[1]
  }

  expect rest is :unknown(_)
  items
}

// Returns an item that takes one step to send, and several to read.
fn slow_item() -> Term {
  fields = unknowns(5)
  for field in fields { unify(field, :number(0)) }
  node("row", fields)
}

const max_sent = 48 * block_size

// There are up to six streams, and each link takes six reads.
const max_reads = 6 * 6 * max_sent

// One thread's streams. Each gets a new Writer after every `relay` items.
type Sender { streams: List<Term>, relay: Size }

// Sends to each stream in turn until `stop` is bound. It keeps to about three times the pace of
// whoever is reading. If it has been descheduled, it makes up for no more than a block.
fn Sender.run(self, item: Term, started: Term, stop: Term) {
  var writers = @streams.map(stream => Writer(stream)), sent = 0, skipped = 0
  var before_snapshot = 0
  while unknown_of(stop) is not none {
    due = 40 + Store.read.calls.size / 2 - skipped
    if sent > due { continue }
    skipped += max(0, due - sent - block_size)

    // Once a call has a snapshot the Writers go on, but it has no more to read than it had then.
    if Store.advance.calls.is_empty() { before_snapshot = sent }
    expect before_snapshot < max_sent
    expect Store.has_changed.calls.size < max_reads
    for edit writer in writers {
      if sent % @relay == 0 { writer = Writer(writer.tail) }
      writer.send(item)
    }

    sent += 1
    if sent == 40 { unify(started, :number(1)) }
  }
}

test "a call gets to the tails of streams whose Writers never stop" (_seed: sim.Seed) {
  set_time_limit(120s)
  (errand, item, stop) = (sim.one_of(Errand.all), slow_item(), unknowns(1)[0])
  senders = List.filled_by(1 + Sim.below(3), _ => Sender {
    streams: unknowns_in(sim.one_of(Layout.all), 1 + Sim.below(2)),
    relay: sim.one_of([50, 1_000_000]),
  })

  // The streams are a node's arguments, or another stream's items.
  streams = senders.flat_map(sender => sender.streams)
  is_nested = Sim.below(2) == 0
  term = if is_nested { unknowns(1)[0] } else { node("row", copy streams) }
  if is_nested {
    var writer = Writer(term)
    for stream in streams { writer.send(stream) }
  }

  started = unknowns(senders.size)
  simulate(only: [], () => cores.each(senders.size + 1, core => {
    if senders.get(core) is some(sender) { return sender.run(item, started[core], stop) }
    for each in started { _ = wait(each) }
    answer = run_errand(errand, term)
    unify(stop, :number(1))
    whole = answer else return
    var seen = Deque.of(if is_nested { items_of(whole) } else { args_of(whole) })
    for sender in senders {
      lists = sender.streams.map(_ => items_of(seen.pop_front() else panic("each was seen")))
      expect lists.flatten().all(each => each == resolve(item))
      expect lists.all(list => 40 <= list.size and 0 <= lists[0].size - list.size <= 1)
    }
  }))

  // No Writer is left paused.
  expect Store.remove_pause.calls.size == Store.add_pause.calls.size
}
