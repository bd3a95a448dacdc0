// Runs large jobs on real threads.

import cores
import dataflow {
  Reader, Store, Supply, Term, Writer, node, peek, resolve, unify, wait, wait_resolved,
}
import tasks
import ./helpers { Wrong, ensure, unknowns }

fn long_stream(length: Size) {
  stream = unknowns(1)[0]
  var expected = Term.atom("nil")
  for n in reverse 0..length { expected = node("cons", [:number(n), expected]) }
  cores.each(3, core => match core {
    0 => {
      var writer = Writer(stream)
      for n in 0..length { writer.send(:number(n)) }
      writer.close()
    }
    1 => {
      var reader = Reader(stream)
      for n in 0..length {
        ensure(reader.next() == :number(n), "an item is out of place")
      }

      ensure(reader.next() is none, "the stream doesn't end")
    }
    else => ensure(wait_resolved(stream) == expected, "the resolved stream differs")
  })

  unify(stream, expected)
}

// The writer goes on until both calls have returned, so they mustn't lose every race with it.
fn live_stream(limit: Size) {
  [stream, alias, started, finished] = unknowns(4) else panic("there are four")
  cores.each(2, core => if core == 0 {
    var writer = Writer(stream), sent = 0
    while peek(finished) is :unknown(_) {
      ensure(sent < limit, "a call never caught up with the stream")
      writer.send(:number(sent))
      sent += 1
      if sent == 10_000 { unify(started, :atom("yes")) }
      if sent > 10_000 and sent % 100 == 0 {
        ensure(tasks.sleep(100us) is :woke, "the writer was canceled")
      }
    }
  } else {
    _ = wait(started)
    unify(alias, stream)
    _ = resolve(alias)
    unify(finished, :atom("yes"))
  })
}

// The writer keeps `lead` batches ahead of the reader, whose place it can tell from the items that
// become needed. So the reader never gets to the tail, and has to time out all the same.
fn stream_ahead_of_wait(max_batches: Size) {
  (lead, batch_size) = (100, 1000)
  [stream, started, finished] = unknowns(3) else panic("there are three")
  markers = unknowns(max_batches)
  cores.each(2, core => if core == 0 {
    var writer = Writer(stream), batch = 0
    while peek(finished) is :unknown(_) {
      ensure(batch < max_batches, "a wait went on long after its timeout")
      writer.send(markers[batch])
      for n in 1..batch_size { writer.send(:number(n)) }
      if batch == lead { unify(started, :atom("yes")) }
      if batch >= lead { dataflow.wait_needed(markers[batch - lead]) }
      batch += 1
    }
  } else {
    _ = wait(started)
    _ = wait_resolved(stream, 10ms) catch :timed_out {
      unify(finished, :atom("yes"))
      for marker in markers { dataflow.need(marker) }
      return
    }

    fail Wrong { what: "an open stream was resolved" }
  })
}

// The fields arrive from the last to the first, and so do the unknowns inside them.
fn record_filled_backward(size: Size) {
  (fields, items) = (unknowns(size), unknowns(size))
  cores.each(2, core => if core == 0 {
    // This takes well under a second.
    whole = wait_resolved(node("record", copy fields), 30s)
    expected = node("record", List.filled(size, node("list", [:atom("int")])))
    ensure(whole == expected, "a record was resolved wrongly")
  } else {
    for at in reverse 0..size { unify(fields[at], node("list", [items[at]])) }
    for item in reverse items {
      dataflow.wait_needed(item)
      unify(item, :atom("int"))
    }
  })
}

// Each variable has a waiter, and they're all joined while the waiters arrive.
fn many_waiters(count: Size) {
  all = unknowns(count)
  cores.each(3, core => if core == 0 {
    for at in 1..count { unify(all[at - 1], all[at]) }
    dataflow.wait_needed(all[0])
    _ = tasks.sleep(200ms)
    unify(all[count / 2], :number(7))
  } else {
    tasks.each_index(count / 2, at => {
      ensure(wait(all[2 * at + core - 1]) == :number(7), "a waiter got the wrong value")
    })
  })
}

// In each ring, four threads each add one link. Exactly one of them has to be refused.
fn racing_rings(count: Size) {
  corners = List.filled_by(4, _ => unknowns(count))
  refusers = unknowns(count)
  cores.each(
    4,
    core => for ring in 0..count {
      unify(corners[core][ring], node("list", [corners[(core + 1) % 4][ring]])) catch clash {
        ensure(clash.reason == :cycle, "a link was refused for the wrong reason")
        unify(refusers[ring], :number(core))
      }
    },
  )

  ensure(refusers.all(refuser => peek(refuser) is :number(_)), "a ring was closed")
}

// Four threads each nest bindings around one unknown that they share, and that none may then close.
fn nested_bindings(depth: Size) {
  shared = unknowns(1)[0]
  tops = cores.map([0, 1, 2, 3], _ => {
    var supply = Supply(), inner = copy shared
    for _ in 0..depth {
      outer = supply.fresh()
      unify(node("pair", [outer, supply.fresh()]), node("pair", [node("list", [inner]), shared]))
      inner = outer
    }

    inner
  })

  for top in tops {
    unify(shared, top) catch _ {}
  }

  ensure(peek(shared) == shared, "a nest was closed")
  unify(shared, :number(1))
  var expected = Term.number(1)
  for _ in 0..depth { expected = node("list", [expected]) }
  ensure(tops.all(top => resolve(top) == expected), "a nest was resolved wrongly")
}

// Each step binds a new variable to the rest of a long list of unknowns.
fn list_taken_apart(length: Size) {
  var supply = Supply(), rest = Term.atom("nil")
  items = List.filled_by(length, _ => supply.fresh())
  for item in reverse items { rest = node("cons", [item, rest]) }

  // This takes about a second.
  deadline = Clock.monotonic() + 30s
  for item in items {
    ensure(Clock.monotonic() < deadline, "a list was walked again for each of its links")
    (first, next) = (supply.fresh(), supply.fresh())
    unify(rest, node("cons", [first, next]))
    ensure(peek(first) == peek(item), "an item is out of place")
    rest = next
  }
}

// One call binds many variables to values that share a large record.
fn shared_record(size: Size) {
  (fields, names) = (unknowns(size), unknowns(size))
  record = node("record", copy fields)
  unify(node("row", copy names), node("row", List.filled_by(size, _ => node("list", [record]))))
  unify(fields[size / 2], names[size - 1]) catch _ {}
  ensure(peek(fields[size / 2]) is :unknown(_), "a record came to contain itself")
}

fn wide_node(width: Size) {
  left = node("row", unknowns(width))
  values = List.filled_by(width, n => Term.number(n))
  unify(
    node("pair", [left, :number(0)]),
    node("pair", [node("row", values), :number(1)]),
  ) catch _ {}
  ensure(resolve(left) == left, "a failed unification left a binding")

  // A server's request is a unit of work like this one, whose calls of the store copy arguments.
  tasks.isolated(() => unify(left, node("row", values)))
  ensure(resolve(left) == node("row", values), "a wide node wasn't filled in")
}

// One thread binds two rows from the left, by calls in one shard and across two. Three others keep
// resolving them from the right, and have to see where it had got to at one moment.
fn snapshots_beside_bindings(width: Size) {
  (tops, bottoms) = (unknowns(width), unknowns(width))
  var in_order = List<Term>()
  for at in 0..width { in_order.extend([tops[at], bottoms[at]]) }
  row = node("row", in_order.reversed())
  cores.each(4, core => if core == 0 {
    for at in 0..width {
      if at % 2 == 0 {
        unify(node("pair", [tops[at], bottoms[at]]), node("pair", [:number(1), :number(1)]))
      } else {
        for unknown in [tops[at], bottoms[at]] { unify(unknown, :number(1)) }
      }

      for _ in 0..200 { _ = peek(tops[at]) }
    }
  } else {
    while resolve(row) is :node(seen) and seen.args[0] is :unknown(_) {
      count = seen.args.count(arg => arg is :number(_))
      ensure(count % 4 != 1, "half of a call was seen")
      ensure(seen.args.last_items(count).all(arg => arg is :number(_)), "a call was skipped")
    }
  })
}

fn main() {
  with Store = dataflow.new_store() {
    long_stream(1_000_000)
    live_stream(5_000_000)
    stream_ahead_of_wait(2000)
    record_filled_backward(100_000)
    many_waiters(20_000)
    racing_rings(100_000)
    nested_bindings(200_000)
    list_taken_apart(200_000)
    shared_record(200_000)
    wide_node(1_000_000)
    for _ in 0..50 { snapshots_beside_bindings(5000) }
  }
}
