// A Writer is faster than a draft that follows its stream, so the draft may never get to the tail.
// Once Writers have doubled what the draft had to read of their streams, it pauses them until the
// call ends. It mustn't do so sooner, since a paused Writer spins, and may have a CPU limit that
// only suits its own few items.
//
// The term's other streams would meanwhile grow several times longer, and each would give the next
// longer still. So from then on a scout goes ahead of the draft, and pauses each that it finds.
//
// A pause only saves time. The answer doesn't rely on it, as the draft is checked like any other.

part of dataflow

// It lasts for the whole call, however many drafts that takes.
type Chase {
  // The call's terms.
  roots: List<Term> = [],
  tally: Tally = Tally {},
  paused: Map<StreamId, Paused> = Map(),
  scout: Walk = Walk {},
}

// What a call has seen of streams.
type Tally {
  // The blocks that this draft has asked about.
  blocks: Set<Size> = Set(),
  // How often each stream's Writer had been to its gate when the stream was first met.
  arrivals: Map<StreamId, Size> = Map(),
  // The earliest position where each has been met, and how many blocks they then had beyond those.
  earliest: Map<StreamId, Size> = Map(),
  ahead: Int = 0,
  // How many blocks' worth of variables the first draft read, once that has lost.
  first_run: Size? = none,
  // A count visits each stream's gate, so there are as many blocks from one count to the next.
  next_count: Size = 0,
}

fn Tally.start_again(edit self, reads: Size) {
  if @first_run is none { @first_run = reads / block_size }
  @blocks.clear()
  @next_count = 0
}

fn Tally.meet(edit self, stream: StreamId, position: Size) {
  arrivals = @arrivals.get_or_insert_by(stream, () => Store.arrivals(stream.shard(), stream))
  edit earliest = @earliest.get_or_insert(stream, arrivals)
  if position < earliest {
    @ahead += earliest - position
    earliest = position
  }
}

// Returns the streams that have grown, if together they've grown by more than the call had to
// read. Many slow Writers can outrun it as well as one fast one.
fn Tally.outrunners(edit self) -> List<StreamId> {
  if @blocks.size < @next_count { return [] }
  @next_count = @blocks.size + @arrivals.size
  var grown = List<StreamId>(), growth = 0
  for stream, before in @arrivals {
    added = Store.arrivals(stream.shard(), stream) - before
    if added > 0 { grown.push(stream) }
    growth += added
  }

  if growth > max(@ahead, @first_run else 0) { grown } else { [] }
}

unique type Paused { stream: StreamId, pause: Pause }
  cleanup Store.remove_pause(stream.shard(), stream, pause)

// The call's draft has lost, after reading this many variables. Its pauses stay for the next one.
fn Chase.start_again(edit self, reads: Size) { @tally.start_again(reads) }

// A draft calls this with each cell that it reads, so the scout only keeps pace with it. That way a
// call which needs little of a long stream stays short.
fn Chase.step(edit self, cell: Cell) {
  if @scout.next() is some(variable) { @scout_at(variable) }
  :bound(binding) = cell else return
  rest = rest_of(binding.value) else return
  if not @tally.blocks.add(rest.number / block_size) { return }
  (stream, position) = Store.stream_of(rest.shard(), rest) else return
  @tally.meet(stream, position)
  to_pause = @tally.outrunners().filter(each => not @paused.has(each))
  if to_pause.is_empty() { return }
  for each in to_pause { @pause(each) }
  @scout = Walk {}
  for root in @roots { @scout.add(root) }
}

fn Chase.scout_at(edit self, variable: Variable) {
  :bound(binding) = find_end(variable) else return
  @scout.add(binding.value)
  rest = rest_of(binding.value) else return
  (stream, _) = Store.stream_of(rest.shard(), rest) else return
  if not @paused.has(stream) { @pause(stream) }
}

fn Chase.pause(edit self, stream: StreamId) uses Store {
  paused = Paused { stream, pause: Store.add_pause(stream.shard(), stream) }
  @paused[stream] = paused
}

// Returns the variable that a Writer made for `value`, if that could be one of its links.
fn rest_of(value: Term) -> Variable? {
  :node(link) = value else return none
  if link.is_link() and link.args[1] is :unknown(rest) { rest } else { none }
}
