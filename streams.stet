// A stream is an ordinary term, `cons(1, cons(2, _7))`, whose tail is unknown until the next item
// is sent. A closed one ends in the atom `nil`.

part of dataflow

// The first variable that a Writer made for a stream. The stream's gate is in that one's shard.
type StreamId = Variable

fn Node.is_link(self) -> Bool { @name == "cons" and @args.size == 2 }

// Adds items to a stream. Each stream should have one, since two that send different items clash.
pub unique type Writer { pub readonly tail: Term, supply: Supply, stream: StreamId? }

// `tail` is the unknown where the stream starts, or goes on.
pub fn Writer.new(take tail: Term) -> Writer { Writer { tail, supply: Supply(), stream: none } }

// Adds `item`, which may have unknowns. It never sleeps, but it may spin until the end of a call
// that's following the stream to its tail. To keep from getting ahead of the readers, call
// `wait_needed(writer.tail)` first.
pub fn Writer.send(edit self, take item: Term) fails Clash uses Store, tasks {
  rest = @supply.fresh()
  if rest is :unknown(first) and first.number % block_size == 0 { @start_block(first) }
  link = node("cons", [item, rest])

  // A trial would export a tail that's in a new page, and so every tail after it. Then each item
  // that had an unknown would need a draft.
  if home_of(@tail, link) == home_of(rest, link) {
    unify_with(:writer, @tail, link)
  } else {
    unify_on_draft(@tail, link, :writer)
  }

  @tail = rest
}

fn Writer.start_block(edit self, first: Variable) {
  // One that goes on from another Writer's tail has the same gate.
  if @stream is none
      and @tail is :unknown(tail)
      and Store.stream_of(tail.shard(), tail) is some((earlier, _)) {
    @stream = earlier
  }

  if @stream is some(stream) { pass_gate(stream) }
  stream = @stream else first
  @stream = stream
  Store.add_block(first.shard(), first, stream, Store.arrivals(stream.shard(), stream))
}

// It doesn't wait for pauses that come after it has arrived, so calls that overlap can't hold it
// up for good. It spins, since a shared value's method may send, and those can't sleep.
fn pass_gate(stream: StreamId) {
  for pause in Store.arrive(stream.shard(), stream) {
    while Store.has_pause(stream.shard(), stream, pause) and not pause.unit.has_ended() {}
  }
}

// Ends the stream. Dropping a Writer doesn't, so another one can go on from its tail.
pub fn Writer.close(take self) fails Clash uses Store, tasks {
  unify_with(:writer, @tail, :atom("nil"))
}

// A position in a stream. Reading removes nothing, so each Reader gets every item.
pub type Reader { pub readonly rest: Term }

pub fn Reader.new(take stream: Term) -> Reader { Reader { rest: stream } }

// A stream's tail was bound to something other than `cons(item, rest)` or `nil`.
pub data NotAStream { found: Term }

pub NotAStream is Shown {
  fn text(self) -> Text { "{@found.abridged(max_bytes_shown)} isn't a stream" }
}

// Sleeps until there's another item and returns it as `peek` would, or returns none at the end of
// the stream. If it fails, the Reader stays where it was.
pub fn Reader.next(edit self, timeout: Duration = forever) -> Term?
    fails NotAStream | tasks.CancelReason uses Store, tasks {
  @advance(wait(@rest, timeout))
}

// `top` is the value of the Reader's `rest`.
fn Reader.advance(edit self, top: Term) -> Term? fails NotAStream {
  match top {
    :atom("nil") => none
    :node(link) if link.is_link() => {
      @rest = link.args[1]
      peek(link.args[0])
    }
    found => fail NotAStream { found }
  }
}
