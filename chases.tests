// Whom a call pauses, and for how long. streams.tests has the races that this is for.

import cores
import sim

with Store = new_store()

fn send_blocks(edit writer: Writer, count: Size) {
  for n in 0..count * block_size { writer.send(:number(n)) }
}

// Returns a stream that has some blocks of items, and its Writer.
fn started_stream(blocks: Size = 4) -> (Term, Writer) {
  stream = unknowns(1)[0]
  var writer = Writer(stream)
  send_blocks(edit writer, blocks)
  (stream, writer)
}

// Has `draft` read `count` links of a stream, and returns the rest.
fn read_links(edit draft: Draft, stream: Term, count: Size) -> Term {
  var rest = copy stream
  for _ in 0..count { rest = args_of(draft.peek(rest))[1] }
  rest
}

// Returns a draft of `term` that has read a block of `stream`, and another since `writer` sent
// more.
fn chasing(term: Term, stream: Term, edit writer: Writer, blocks_sent: Size = 8) -> Draft {
  var draft = Draft { chase: Chase { roots: [term] } }
  rest = read_links(edit draft, stream, block_size)
  send_blocks(edit writer, blocks_sent)
  _ = read_links(edit draft, rest, block_size)
  draft
}

fn is_paused(draft: Draft, writer: Writer) -> Bool {
  writer.stream is some(stream) and draft.chase.paused.has(stream)
}

test "a stream that isn't growing is read once, and its Writer isn't paused" {
  (stream, _) = started_stream()
  before = Store.read.calls.size
  _ = resolve(stream)
  expect Store.add_pause never called
  expect Store.read.calls.size - before <= 4 * block_size + 3
  expect Store.stream_of.calls.size < 8
}

test "a chase pauses each stream in its term and no other, and reads no further than it must" {
  var (stream, writer) = started_stream(100)
  (beside, beside_writer) = started_stream()
  (_, unrelated) = started_stream()
  before = Store.read.calls.size
  draft = chasing(pair(stream, list_of(beside)), stream, edit writer, 100)
  expect is_paused(draft, writer) and is_paused(draft, beside_writer)
  expect not is_paused(draft, unrelated) and draft.chase.paused.size == 2
  expect Store.read.calls.size - before < 4 * block_size
}

test "a Writer is paused just if it doubles what a draft has to read, wherever that starts" {
  var (stream, writer) = started_stream(20)
  (ahead, sent) = (each(20, 5), each(1, 4, 5, 19, 20))
  var skipping = Draft {}
  start = read_links(edit skipping, stream, (20 - ahead) * block_size)
  expect is_paused(chasing(start, start, edit writer, sent), writer) == (sent >= ahead)
}

test "nor is it paused sooner because the draft met the end of its stream before the start" {
  var (stream, writer) = started_stream(20)
  var skipping = Draft {}, draft = Draft {}
  _ = read_links(edit draft, read_links(edit skipping, stream, 18 * block_size), block_size)
  rest = read_links(edit draft, stream, block_size)
  send_blocks(edit writer, 10)
  _ = read_links(edit draft, rest, 4 * block_size)
  expect not is_paused(draft, writer)
}

test "Writers that are each slow are paused if together they outrun a draft" {
  var started = List.filled_by(8, _ => started_stream(2))
  var draft = Draft {}, length = 2
  for at in 0..started.size {
    _ = read_links(edit draft, started[at].0, length * block_size)
    if not draft.chase.paused.is_empty() { break }
    for edit each in started { send_blocks(edit each.1, length / 2) }
    length += length / 2
  }

  expect draft.chase.paused.size > 0
}

test "a call that runs again pauses a Writer that has outrun it, before it reads the old items" {
  var (stream, writer) = started_stream(20)
  var draft = Draft { chase: Chase { roots: [stream] } }
  _ = draft.resolve(stream)
  (first_run, sent) = (each(0, 30), each(1, 25, 35))
  draft.reads = first_run * block_size
  send_blocks(edit writer, sent)
  before = Store.stream_of.calls.size
  _ = transact_locked(Resolution { term: stream }, variable_of(stream), Patience(1), draft)
  expect Store.add_pause.calls.size == Int(sent > max(20, first_run))
  expect Store.stream_of.calls[before].args.variable.block() == 0
}

test "a paused Writer sends once the call ends, even if it's canceled, while others go on" {
  (stream, first) = started_stream()
  (tail, handed_over) = (copy first.tail, unknowns(1)[0])
  simulate(only: [], () => cores.each(2, core => if core == 0 {
    var writer = Writer(tail)
    draft = chasing(stream, stream, edit writer)
    unify(handed_over, list_of(writer.tail))
    _ = started_stream(2)
    expect peek(writer.tail) is :unknown(_)
    _ = take draft
  } else {
    var writer = Writer(args_of(wait(handed_over))[0])
    tasks.limit_waits(0s, () => writer.send(:atom("last")))
    writer.close()
  }))

  expect resolve(stream).is_ground()
}

test "a caller that's stopped takes its pauses away" {
  (stream, first) = started_stream()
  sim.allow_panics(1)
  expect tasks.isolated(() => {
    var writer = Writer(first.tail)
    draft = chasing(stream, stream, edit writer)
    if is_paused(draft, writer) { panic("stopped") }
  }) fails tasks.StopReport { .. }

  expect Store.remove_pause.calls.size == 1
}

test "a Writer that gets to its gate before that caller's cleanups have run goes on" {
  var (_, writer) = started_stream()
  stream = writer.stream else panic("it has sent")
  _ = tasks.isolated(() => Store.add_pause(stream.shard(), stream))
  send_blocks(edit writer, 1)
  expect Store.has_pause returned true
}
