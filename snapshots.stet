// A snapshot shows the store as it stood at one moment, so a long call that only reads needn't hold
// anything up. Each shard notes what has been bound or joined since, and that reads as unknown.
//
// The shards can't all be locked at once, so they agree on the moment in three rounds.
//
// 1. It's announced to each, which changes nothing yet.
// 2. Each is frozen, and then no binding takes effect there. The moment is when the last one is.
// 3. Each is told that it has been taken, and goes back to work.
//
// Nobody waits for the last two rounds. A call that a frozen shard refuses ends up in
// `Attempt.decide`, which finishes them itself.

part of dataflow

unique type Snapshot { id: SnapshotId } cleanup end_snapshot(id)

fn Snapshot.new() -> Snapshot {
  snapshot = Snapshot { id: SnapshotId.new() }
  for key in 0..shard_count { Store.advance(key, snapshot.id, :announced) }
  finish_snapshot(snapshot.id)
  snapshot
}

fn finish_snapshot(id: SnapshotId) {
  for stage in [Stage.frozen, :taken] {
    for key in 0..shard_count { Store.advance(key, id, stage) }
  }
}

fn end_snapshot(id: SnapshotId) {
  for key in 0..shard_count { Store.end_snapshot(key, id) }
}

// Finishes any snapshots that have frozen the shard, and returns all that it has been taken for.
fn pass_snapshots(key: Int) -> List<SnapshotId> {
  for id in Store.snapshots(key, :frozen) { finish_snapshot(id) }
  Store.snapshots(key, :taken)
}

// Returns the variable's cell as it was. An unknown's standing isn't kept, so nothing may be bound
// on the strength of that.
fn Snapshot.read(self, variable: Variable) -> Cell {
  claim result is not :held(_, _)

  cell = variable.read()
  if cell is :unknown(_) or not Store.has_changed(variable.shard(), @id, variable) { return cell }
  :unknown(Standing {})
}
