// What a shard keeps for each snapshot that's in use, as snapshots.stet explains.

import tasks

internal type SnapshotId = tasks.Notify

internal type Stage = announced | frozen | taken

// `changed` has the numbers of the variables that were bound or joined after the snapshot's moment.
// It leaves out those from `first_unused` on, which were made too late for it to meet them.
type History { stage: Stage, first_unused: Size = Size.largest(), changed: Set<Size> = Set() }

fn History.note(edit self, number: Size) {
  if number < @first_unused { @changed.add(number) }
}

internal type Histories { all: Map<SnapshotId, History> = Map() }

internal fn Histories.new() -> Histories { Histories {} }

internal fn Histories.is_empty(self) -> Bool { @all.is_empty() }

internal fn Histories.is_frozen(self) -> Bool { @all.any((_, history) => history.stage == :frozen) }

internal fn Histories.at_stage(self, stage: Stage) -> List<SnapshotId> {
  @all.filter_map((id, history) => if history.stage == stage { some(id) } else { none })
}

// A helper may come late, so a snapshot never goes back a stage, or comes back once it's removed.
internal fn Histories.advance(edit self, id: SnapshotId, stage: Stage, first_unused: Size) {
  match (@all.get(id)?.stage, stage) {
    (none, :announced) => @all[id] = History { stage }
    (:announced, :frozen) => @all[id].stage = stage
    (:frozen, :taken) => {
      @all[id].stage = stage
      @all[id].first_unused = first_unused
    }
    else => {}
  }
}

internal fn Histories.remove(edit self, id: SnapshotId) { _ = @all.swap_remove(id) }

// Notes that a variable is being bound or joined now.
internal fn Histories.note(edit self, number: Size) {
  for _, edit history in @all {
    if history.stage == :taken { history.note(number) }
  }
}

// Notes a variable of a plan that took effect after just these snapshots.
internal fn Histories.note_after(edit self, snapshots: [SnapshotId], number: Size) {
  for id in snapshots {
    if edit @all.get(id) is some(history) { history.note(number) }
  }
}

internal fn Histories.has_changed(self, id: SnapshotId, number: Size) -> Bool {
  @all[id].changed.has(number)
}
