// What a shard keeps for each snapshot that's in use, as snapshots.stet explains.
//
// Every binding or join keeps the same two rules, whether a trial, a commit or a plan makes it. It
// only takes effect if `admits` says that it may, and it's passed to `note` as it's written.

import tasks

internal type SnapshotId = tasks.Notify

internal type Stage = announced | frozen | taken

// When a binding takes effect. That of a trial or a commit does so as it's written. A plan's does
// so as the plan is decided, but is written later and in other shards, which may by then have more
// snapshots. So a plan carries a list of those that it came after.
internal type Timing = now | after([SnapshotId])

// `changed` has the numbers of the variables that were bound or joined after the snapshot's moment.
// It leaves out those from `first_unused` on, which were made too late for it to meet them.
type History { stage: Stage, first_unused: Size = Size.largest(), changed: Set<Size> = Set() }

fn History.add(edit self, number: Size) {
  if number < @first_unused { @changed.add(number) }
}

internal type Histories { all: Map<SnapshotId, History> = Map() }

internal fn Histories.new() -> Histories { Histories {} }

internal fn Histories.is_empty(self) -> Bool { @all.is_empty() }

internal fn Histories.at_stage(self, stage: Stage) -> List<SnapshotId> {
  @all.filter_map((id, history) => if history.stage == stage { some(id) } else { none })
}

// A helper may come late, so a snapshot never goes back a stage, or comes back once it's removed.
internal fn Histories.advance(edit self, id: SnapshotId, stage: Stage, first_unused: Size) {
  match (@all.get(id)?.stage, stage) {
    (none, :announced) => @all[id] = History { stage }
    (:announced, :frozen) => @all[id].stage = stage
    (:frozen, :taken) => {
      @all[id].stage = stage
      @all[id].first_unused = first_unused
    }
    else => {}
  }
}

internal fn Histories.remove(edit self, id: SnapshotId) { _ = @all.swap_remove(id) }

// Returns whether a binding may take effect. None may while a snapshot's moment is being agreed on,
// and a plan may not if a snapshot has been taken since it made its list.
internal inline fn Histories.admits(self, timing: Timing) -> Bool {
  @all.all((id, history) => match history.stage {
    :announced => true
    :frozen => false
    :taken => if timing is :after(snapshots) { snapshots.has(id) } else { true }
  })
}

// Hides a variable's binding from the snapshots that were taken before it took effect.
internal inline fn Histories.note(edit self, timing: Timing, number: Size) {
  match timing {
    :now => for _, edit history in @all {
      if history.stage == :taken { history.add(number) }
    }
    :after(snapshots) => for id in snapshots {
      if edit @all.get(id) is some(history) { history.add(number) }
    }
  }
}

internal fn Histories.has_changed(self, id: SnapshotId, number: Size) -> Bool {
  @all[id].changed.has(number)
}
