// Calls return while other threads add to streams without pause.

import cores
import dataflow {
  Clash, Reader, Store, Supply, Team, Term, Writer, node, peek, resolve, unify, wait,
}
import tasks
import ./helpers { Wrong, args_of, ensure, length_of, unknowns }

const max_items = 20_000_000

// Sends each number to each stream in turn until `stop` is bound. It then closes them, and reads
// them back.
fn send_until(stop: Term, streams: [Term]) {
  var writers = streams.map(stream => Writer(stream)), sent = 0
  while peek(stop) is :unknown(_) {
    ensure(sent < max_items, "a call didn't return while a Writer was sending")
    for edit writer in writers { writer.send(:number(sent)) }
    sent += 1
  }

  for writer in take writers { writer.close() }
  for stream in streams {
    var reader = Reader(stream)
    for n in 0..sent {
      ensure(reader.next() == :number(n), "an item is out of place")
    }

    ensure(reader.next() is none, "a stream doesn't end")
  }
}

// Calls `act` 1 ms after each stream has its first item. Each of `threads` has the streams that one
// thread writes.
fn beside_writers(threads: [List<Term>], act: concurrent fn() fails Wrong) {
  stop = unknowns(1)[0]
  cores.each(threads.size + 1, core => if threads.get(core) is some(streams) {
    send_until(stop, streams)
  } else {
    for stream in threads.flatten() { _ = wait(stream) }
    _ = tasks.sleep(1ms)
    act()
    unify(stop, :atom("yes"))
  })
}

fn ensure_clash_with_nil(act: fn() fails Clash) fails Wrong {
  act() catch clash {
    ensure(clash.reason == :mismatch and clash.path.is_empty(), "it's the wrong clash")
    _ = length_of(clash.left)
    return ensure(clash.right == :atom("nil"), "a clash has the wrong right side")
  }

  fail Wrong { what: "a stream that has items was closed at its start" }
}

fn resolve_one() {
  stream = unknowns(1)[0]
  beside_writers([[stream]], () => { _ = length_of(resolve(stream)) })
}

fn unify_with_nil() {
  stream = unknowns(1)[0]
  beside_writers([[stream]], () => ensure_clash_with_nil(() => unify(stream, :atom("nil"))))
}

fn close_by_a_rival() {
  stream = unknowns(1)[0]
  beside_writers([[stream]], () => ensure_clash_with_nil(() => Writer(stream).close()))
}

fn resolve_two_from_one_thread() {
  streams = unknowns(2)
  beside_writers([streams], () => {
    lengths = args_of(resolve(node("pair", copy streams))).map(stream => length_of(stream))
    ensure(0 <= lengths[0] - lengths[1] <= 1, "two streams weren't seen at one moment")
  })
}

// Each stream would grow severalfold while the one before it was read.
fn resolve_many(threads: Size) {
  streams = unknowns(threads)
  beside_writers(streams.map(stream => [stream]), () => {
    for stream in args_of(resolve(node("row", copy streams))) { _ = length_of(stream) }
  })
}

// The variable is inside a value, so the occurs check has to search all of the stream.
fn bind_to_stream() {
  [stream, inner, outer] = unknowns(3) else panic("there are three")
  unify(outer, node("list", [inner]))
  beside_writers([[stream]], () => {
    unify(inner, stream) catch clash { fail Wrong { what: "{clash}" } }
  })
}

// So does a fallback's.
fn fall_back_to_stream() {
  [stream, owed, outer] = unknowns(3) else panic("there are three")
  unify(outer, node("list", [owed]))
  beside_writers([[stream]], () => {
    enrollment = Team().enroll("a", owed, fallback: node("list", [stream]))
    _ = take enrollment
    ensure(peek(owed) is :node(_), "a fallback wasn't applied")
  })
}

// The calls overlap, and each may end while another still needs the Writer paused.
fn resolve_from_three_threads() {
  [stream, stop] = unknowns(2) else panic("there are two")
  done = unknowns(3)
  cores.each(4, core => if done.get(core) is some(own) {
    _ = wait(stream)
    for _ in 0..3 { _ = length_of(resolve(stream)) }
    unify(own, :atom("yes"))
    if done.all(each => peek(each) is :atom(_)) { unify(stop, :atom("yes")) }
  } else {
    send_until(stop, [stream])
  })
}

// Nothing can pause a thread that has no Writer, so only the snapshot lets the resolve end.
fn resolve_list_grown_by_hand() {
  [list, stop] = unknowns(2) else panic("there are two")
  cores.each(2, core => if core == 0 {
    var supply = Supply(), tail = copy list, length = 0
    while peek(stop) is :unknown(_) {
      ensure(length < 10_000_000, "a resolve didn't return while a list was growing")
      next = supply.fresh()
      unify(tail, node("cons", [:number(length), next]))
      tail = next
      length += 1
    }
  } else {
    _ = wait(list)
    _ = tasks.sleep(1ms)
    answer = resolve(list)
    unify(stop, :atom("yes"))
    _ = length_of(answer)
  })
}

fn main() {
  with Store = dataflow.new_store() {
    resolve_one()
    unify_with_nil()
    close_by_a_rival()
    resolve_two_from_one_thread()
    resolve_many(6)
    bind_to_stream()
    fall_back_to_stream()
    resolve_from_three_threads()
    resolve_list_grown_by_hand()
  }
}
