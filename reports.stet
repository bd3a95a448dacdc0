part of dataflow

// Sleeps until none of the team's workers is running. It fails as `wait` does.
pub fn Team.ask(self, timeout: Duration = forever) fails tasks.CancelReason uses Store, tasks {
  if not @quiet.wait_until(timeout, () => Store.lull(@shard, self) is not none) {
    fail tasks.cancel_reason() else :timed_out
  }
}
