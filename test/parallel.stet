// Unrelated work goes on while one shard's lock is held. Only real threads can show that.

import cores
import tasks
import /dataflow { Store, Supply, Term, node, resolve, unify, wait }

const rounds = 20_000

data Span { start: MonotonicTime, end: MonotonicTime }

locked port Spans = SpanLog { record, all }

type SpanLog { spans: Map<Int, Span> = Map() }

fn SpanLog.record(edit self, core: Int, span: Span) { @spans[core] = span }

fn SpanLog.all(self) -> Map<Int, Span> { @spans }

fn shard_of(term: Term) -> Int {
  :unknown(variable) = term else panic("{term} isn't a variable")
  variable.shard()
}

fn hold_lock(key: Int, time: Duration) -> Span {
  atomic Store[key] {
    start = Clock.monotonic()
    while Clock.monotonic() < start + time {}
    Span { start, end: start + time }
  }
}

// Both workers bind the same pairs, so they often lose a race and go on with their variables
// locked.
fn work(variables: [Term], worker: Int) -> Span {
  start = Clock.monotonic()
  for at in 0..rounds {
    both = node("pair", [variables[at], variables[rounds + at]])
    unify(both, node("pair", [:number(worker), :number(worker)])) catch dataflow.Clash(_) {}
    if wait(variables[at]) != resolve(variables[rounds + at]) { panic("half a pair was bound") }
  }

  Span { start, end: Clock.monotonic() }
}

// Returns whether all the work began and ended while the lock was held.
fn works_beside_lock(hold: Duration) -> Bool {
  var supply = Supply()
  key = shard_of(supply.fresh())
  others = List.filled_by(3 * rounds, _ => supply.fresh()).filter(term => shard_of(term) != key)
  with Spans = SpanLog {} {
    begin = Clock.monotonic() + hold / 4
    cores.each(3, core => if core == 0 {
      Spans.record(core, hold_lock(key, hold))
    } else {
      while Clock.monotonic() < begin {}
      Spans.record(core, work(others, core))
    })

    spans = Spans.all()
    [1, 2].all(core => spans[0].start <= spans[core].start and spans[core].end <= spans[0].end)
  }
}

fn main() -> u8 {
  // A busy machine may need a longer hold. If the work did wait for the lock, none would do.
  for hold in [1s, 5s, 30s] {
    if with Store = dataflow.new_store() { works_beside_lock(hold) } { return 0 }
  }

  Log.line("unrelated work waited for a lock")
  1
}
