// A stream is an ordinary term, `cons(1, cons(2, _7))`, whose tail is unknown until the next item
// is sent. A closed one ends in the atom `nil`.

part of dataflow

// Adds items to a stream. Each stream should have one, since two that send different items clash.
pub unique type Writer { pub readonly tail: Term, supply: Supply }

// `tail` is the unknown where the stream starts, or goes on.
pub fn Writer.new(take tail: Term) -> Writer { Writer { tail, supply: Supply() } }

// Adds `item`, which may have unknowns. It never waits. To keep from getting ahead of the readers,
// call `wait_needed(writer.tail)` first.
pub fn Writer.send(edit self, take item: Term) fails Clash uses Store, tasks {
  rest = @supply.fresh()
  link = node("cons", [item, rest])

  // A trial would export a tail that's in a new page, and so every tail after it. Then each item
  // that had an unknown would need a draft.
  if home_of(@tail, link) == home_of(rest, link) {
    unify(@tail, link)
  } else {
    unify_on_draft(@tail, link)
  }

  @tail = rest
}

// Ends the stream. Dropping a Writer doesn't, so another one can go on from its tail.
pub fn Writer.close(take self) fails Clash uses Store, tasks { unify(@tail, :atom("nil")) }

// A position in a stream. Reading removes nothing, so each Reader gets every item.
pub type Reader { pub readonly rest: Term }

pub fn Reader.new(take stream: Term) -> Reader { Reader { rest: stream } }

// A stream's tail was bound to something other than `cons(item, rest)` or `nil`.
pub data NotAStream { found: Term }

pub NotAStream is Shown {
  fn text(self) -> Text { "{@found.abridged(max_bytes_shown)} isn't a stream" }
}

// Sleeps until there's another item and returns it as `peek` would, or returns none at the end of
// the stream. If it fails, the Reader stays where it was.
pub fn Reader.next(edit self, timeout: Duration = forever) -> Term?
    fails NotAStream | tasks.CancelReason uses Store, tasks {
  match wait(@rest, timeout) {
    :atom("nil") => none
    :node(link) if link.name == "cons" and link.args.size == 2 => {
      @rest = link.args[1]
      peek(link.args[0])
    }
    found => fail NotAStream { found }
  }
}
