part of dataflow

// A worker's wait was ended by `Team.release`. The worker isn't canceled, and can wait again.
pub data Released {}

pub Released is Shown {
  fn text(self) -> Text { "the wait was stuck, and has been released" }
}

// Makes the reported waits of these workers fail with Released, all at once, and returns the
// workers that it released. It leaves out each whose wait has been answered or has ended.
pub fn Team.release(self, workers: [Blocked]) -> List<Blocked> uses Store, tasks {
  own = workers.filter(worker => worker.seat.team == self)
  var chosen = Map.of(own, worker => (worker.bell, worker)).values()

  // An answer is never taken back. So if a pass finds none, there were none at the moment when it
  // began, and the release counts from then.
  loop {
    count = chosen.size
    chosen.retain(worker => worker.is_unanswered())
    if chosen.size == count and @try_release(chosen) { return chosen }
  }
}

fn Blocked.is_unanswered(self) -> Bool {
  wait = Store.wait_of(@seat.team.shard, @seat) else return false
  if wait.bell != @bell or wait.unit.has_ended() { return false }
  match wait.awaited {
    :value | :need => not wait.has_woken()
    :whole => not resolve(node("rest", copy @unknowns)).is_ground()
  }
}

// Returns false, and releases nobody, if one of the waits has just ended.
fn Team.try_release(self, workers: [Blocked]) -> Bool {
  waits = Map.of(workers, worker => (worker.seat.number, worker.bell))

  // These ring as they're dropped, once the lock is free, even if this task is stopped.
  wakes = workers.map(worker => Wake { bell: worker.bell })
  if Store.release(@shard, self, waits) { return true }
  for wake in take wakes { wake.cancel_cleanup() }
  false
}
