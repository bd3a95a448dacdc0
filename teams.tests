import cores
import sim

with Store = new_store()

test "a team with no workers is answered at once, even when the time is up" {
  team = Team()
  when_too_late(each(Ending.all), timeout => { _ = team.ask(timeout) })
}

test "a worker counts from its enrollment, and teams are independent" {
  // Some of these share a shard.
  teams = List.filled_by(shard_count + 1, _ => Team())
  enrollment = teams[0].enroll("a")
  expect teams[0].ask(1m) fails :timed_out
  for other in teams[1..] { expect other.ask(0s) succeeds }
  enrollment.run(_ => { expect teams[0].ask(1m) fails :timed_out })
  expect teams[0].ask(0s) succeeds
}

type Departure = returns | fails_with_clash | panics | never_starts

test "a worker ends however its work does, or if its enrollment is dropped unused" {
  sim.allow_panics(1)
  (team, exit) = (Team(), each(Departure.all))
  work = tasks.isolated(() => {
    enrollment = team.enroll("a")
    if exit == :never_starts { return "dropped" }
    enrollment.run(_ => match exit {
      :fails_with_clash => unify(:number(1), :number(2))
      :panics => panic("stopped")
      :returns | :never_starts => {}
    })

    "returned"
  }) catch _ {
    "failed"
  }

  expect work == ["returned", "failed", "failed", "dropped"][Int(exit)]
  expect team.ask(1m) succeeds
}

test "an enrollment can only be run once, and a team only used with its own store" {
  sim.allow_panics(1)
  team = Team()
  enrollment = team.enroll("a")
  enrollment.run(_ => {})
  expect tasks.isolated(() => enrollment.run(_ => {})) fails tasks.StopReport { .. }
  sim.allow_panics(1)
  expect tasks.isolated(() => with Store = new_store() {
    _ = team.ask(0s)
  }) fails tasks.StopReport { .. }
}

test "askers wait for a worker that another enrolls as it ends" {
  (team, done) = (Team(), unknowns(1)[0])
  first = team.enroll("first")
  simulate(only: [], () => cores.each(3, core => if core == 0 {
    second = first.run(_ => team.enroll("second"))
    second.run(_ => unify(done, :number(1)))
  } else {
    _ = team.ask()
    expect peek(done) == :number(1)
  }))
}

locked port Threads = cores.Crew<DetachedEnrollment>

test "an enrollment that's detached can be sent to a new thread, and counts on its way" {
  (team, x) = (Team(), unknowns(1)[0])
  with Threads = cores.Crew<DetachedEnrollment>.new() {
    cores.with_threads(
      Threads,
      () => {
        (sent, unsent) = (team.enroll("sent").detach(), team.enroll("unsent").detach())
        expect Threads.start(sent)
        expect team.ask(1m) fails :timed_out
        _ = unsent.attach()

        // Only an enrollment that's unused ends its worker when it's dropped.
        _ = sent.attach()
        expect names(team.release(team.ask().blocked)) == "sent"
      },
      detached => detached.attach().run(worker => { expect worker.wait(x) fails Released {} }),
    )
  }

  expect team.ask(0s).blocked.is_empty()
}
