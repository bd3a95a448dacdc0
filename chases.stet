// A Writer is faster than a draft that follows its stream, so the draft may never get to the tail.
// Once it sees that the Writer is still sending, it pauses it until the call ends.
//
// The term's other streams would meanwhile grow several times longer, and each would give the next
// longer still. So from then on a scout goes ahead of the draft, and pauses each that it finds.
//
// A pause only saves time. The answer doesn't rely on it, as the draft is checked like any other.

part of dataflow

// It lasts for the whole call, however many drafts that takes.
type Chase {
  // The call's terms.
  roots: List<Term> = [],
  // The blocks that this draft has asked about.
  blocks: Set<Size> = Set(),
  // How often each stream's Writer had been to its gate when the stream was first met.
  arrivals: Map<StreamId, Size> = Map(),
  paused: Map<StreamId, Paused> = Map(),
  scout: Walk = Walk {},
}

unique type Paused { stream: StreamId, pause: Pause }
  cleanup Store.remove_pause(stream.shard(), stream, pause)

// A draft calls this with each cell that it reads, so the scout only keeps pace with it. That way a
// call which needs little of a long stream stays short.
fn Chase.step(edit self, cell: Cell) {
  if @scout.next() is some(variable) { @scout_at(variable) }
  :bound(binding) = cell else return
  rest = rest_of(binding.value) else return
  if not @blocks.add(rest.number / block_size) { return }
  stream = Store.stream_of(rest.shard(), rest) else return
  if @paused.has(stream) { return }
  arrivals = Store.arrivals(stream.shard(), stream)
  if @arrivals.get_or_insert(stream, arrivals) == arrivals { return }

  @pause(stream)
  @scout = Walk {}
  for root in @roots { @scout.add(root) }
}

fn Chase.scout_at(edit self, variable: Variable) {
  :bound(binding) = find_end(variable) else return
  @scout.add(binding.value)
  rest = rest_of(binding.value) else return
  stream = Store.stream_of(rest.shard(), rest) else return
  if not @paused.has(stream) { @pause(stream) }
}

fn Chase.pause(edit self, stream: StreamId) uses Store {
  paused = Paused { stream, pause: Store.add_pause(stream.shard(), stream) }
  @paused[stream] = paused
}

// Returns the variable that a Writer made for `value`, if that could be one of its links.
fn rest_of(value: Term) -> Variable? {
  :node(link) = value else return none
  if link.is_link() and link.args[1] is :unknown(rest) { rest } else { none }
}
