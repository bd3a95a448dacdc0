// Each stream has a gate, which its Writer goes through before each new block of variables. A call
// that's chasing the Writer can pause it there, as chases.stet explains.

import tasks

// A stopped unit's cleanups run in another task, which can't start while a Writer spins on the same
// thread. So a pause names its unit, and lapses when that ends.
internal data Pause { id: tasks.Notify, unit: tasks.UnitId }

internal fn Pause.new() -> Pause { Pause { id: tasks.Notify.new(), unit: tasks.current_unit() } }

// A stream goes by the number of the first variable that a Writer made for it. A block's `position`
// is how often its Writers had been to the gate when they took that block.
internal data Stretch { stream: Size, position: Size }

internal type Gates {
  // What each of the shard's blocks is for, up to the last that a Writer has taken.
  stretches: List<Stretch?> = [],
  gates: Map<Size, Gate> = Map(),
}

type Gate { arrivals: Size = 0, pauses: Set<Pause> = Set() }

internal fn Gates.new() -> Gates { Gates {} }

internal fn Gates.add_block(edit self, block: Size, stretch: Stretch) {
  @stretches.grow_to(block + 1, none)
  @stretches[block] = stretch
}

internal fn Gates.stretch_of(self, block: Size) -> Stretch? { try @stretches.get(block) }

// Counts a Writer's arrival, and returns the pauses that it has to wait out.
internal fn Gates.arrive(edit self, stream: Size) -> List<Pause> {
  edit gate = @gates.get_or_insert(stream, Gate {})
  gate.arrivals += 1
  gate.pauses.keys()
}

internal fn Gates.arrivals(self, stream: Size) -> Size { @gates.get(stream)?.arrivals else 0 }

internal fn Gates.has_pause(self, stream: Size, pause: Pause) -> Bool {
  @gates.get(stream) is some(gate) and gate.pauses.has(pause)
}

internal fn Gates.add_pause(edit self, stream: Size, pause: Pause) {
  @gates.get_or_insert(stream, Gate {}).pauses.add(pause)
}

internal fn Gates.remove_pause(edit self, stream: Size, pause: Pause) {
  if edit @gates.get(stream) is some(gate) { gate.pauses.swap_remove(pause) }
}
