// An asker waits for a lull, in which the roster lists every worker as asleep, and then surveys the
// team.
//
// 1. It reads each worker's wait, and finds the unknowns that it's on.
// 2. It reads what all of those stand for, at one moment.
// 3. It checks that no worker has been woken, and then that the lull isn't over.
//
// Neither a wake nor the end of a lull is ever undone, so every worker was blocked at that moment.
// If one has been woken, it's going to end the lull, and the asker waits for the next.

part of dataflow

// A team at a moment when none of its workers was running. `blocked` is in order of enrollment, and
// is empty if they've all ended.
//
// A blocked worker depends on those that owe its unknowns, and on all that they depend on. It's a
// cause if they all depend on it too. `causes` has them in groups that depend on each other, by
// their first members. Workers that wait for a need take no part in that.
pub data Report { blocked: List<Blocked>, causes: List<List<Blocked>> }

// One wait of one worker. `unknowns` are as `resolve` gives them, from the left, each once.
pub type Blocked {
  pub readonly name: Text,
  pub readonly awaited: Awaited,
  pub readonly unknowns: List<Term>,
  seat: Seat,
  bell: Bell,
}

Blocked is Equal

// This is well over what each step of a survey takes.
const rest_per_step = 1us

// Sleeps until none of the team's workers is running, and reports on those that are blocked. It's
// for a task outside the team. It fails as `wait` does.
pub fn Team.ask(self, timeout: Duration = forever) -> Report fails tasks.CancelReason
    uses Store, tasks {
  // It binds nothing, though it may finish another thread's commit.
  claim Store.commit never returned true and Store.decide never returned true
  claim never uses Store.try_unify
  claim never uses Store.settle except [finish, Variable.try_settle, Variable.wait_out]

  // It makes nothing needed, takes no worker's news, and changes no roster.
  claim never uses Store.tell_waiters
  claim never uses Store.take_news
  claim never uses Store.tell_roster
  claim never uses Store.release

  tasks.limit_waits(timeout, () => {
    var last: Lull? = none, steps = 0
    loop {
      lull = @next_lull(last)

      // Each time that one worker wakes another there may be a lull, so the asker rests for longer
      // than it wasted on the last. Even 0s lets a worker on this thread hear of a cancel.
      is_late = tasks.is_canceled() or tasks.sleep(rest_per_step * steps) is not :woke
      var survey = Survey { team: self, lull }
      if survey.report() is some(report) { return report }
      if is_late { fail why_interrupted() }
      (last, steps) = (lull, survey.steps)
    }
  })
}

fn Team.next_lull(self, last: Lull?) -> Lull fails tasks.CancelReason {
  var found: Lull? = none
  is_new = @quiet.wait_until(forever, () => {
    found = Store.lull(@shard, self)
    found is not none and found != last
  })

  if is_new and found is some(lull) { return lull }
  fail why_interrupted()
}

type Survey { team: Team, lull: Lull, steps: Size = 0, horizon: Horizon = Horizon {} }

// Returns none if a worker turns out to be running.
fn Survey.report(edit self) -> Report? fails tasks.CancelReason {
  var sleepers = List<SleepingWorker>()
  for at in 0..@lull.sleepers {
    @steps += 1
    sleeper = try Store.sleeper(@team.shard, @team, @lull, at)
    if not sleeper.is_blocked() { return none }
    sleepers.push(sleeper)
  }

  sleepers.sort_by_int(sleeper => sleeper.seat.number)
  var found = List<List<Variable>>()
  for sleeper in sleepers { found.push(try @unknowns_in(sleeper.wait.term)) }
  owed = sleepers.filter_map(sleeper => sleeper.owes)
  heirs = transact(Heirs { variables: found.flatten() + owed })
  if not (sleepers.all(sleeper => sleeper.is_blocked()) and @is_current()) { return none }
  write_report(sleepers, found, heirs)
}

// `found` has each sleeper's unknowns, which are all keys of `heirs`.
fn write_report(
  sleepers: [SleepingWorker],
  found: [List<Variable>],
  heirs: Map<Variable, Variable>,
) -> Report {
  var blocked = List<Blocked>(), debtors = List<Debtor>(), positions = List<Size>()
  for at, sleeper in sleepers {
    unknowns = Set.of(found[at].map(variable => heirs[variable]))
    blocked.push(Blocked {
      name: sleeper.name,
      awaited: sleeper.wait.awaited,
      unknowns: unknowns.map(unknown => Term.unknown(unknown)),
      seat: sleeper.seat,
      bell: sleeper.wait.bell,
    })

    if sleeper.wait.awaited == :need { continue }
    owes = if sleeper.owes is some(owed) { heirs.get(owed)?.number } else { none }
    debtors.push(Debtor { owes, waits_on: unknowns.map(unknown => unknown.number) })
    positions.push(at)
  }

  causes = find_causes(debtors).map(group => group.map(at => blocked[positions[at]]))
  Report { blocked, causes }
}

// Returns the term's unknowns from the left, with some repeats, or none if the lull is over. It
// doesn't use `resolve`, which can't stop partway when the lull ends or the asker's time runs out.
fn Survey.unknowns_in(edit self, term: Term) -> List<Variable>? fails tasks.CancelReason {
  var found = List<Variable>(), pending: List<Term> = [term], visited = Visited<Piece> {}
  while pending.pop() is some(next) {
    @steps += 1
    match next {
      :unknown(variable) => if visited.enter(:variable(variable)) {
        @horizon.check(variable)
        if not @is_current() { return none }
        match find_end(variable) {
          :unknown(last) => found.push(last)
          :bound(binding) => pending.push(binding.value)
        }
      }
      :node(inner) => if not inner.is_ground() and visited.enter(:node(inner.id)) {
        for arg in reverse inner.args { pending.push(arg) }
      }
      :number(_) | :atom(_) => {}
    }
  }

  found
}

fn Survey.is_current(self) -> Bool { Store.lull(@team.shard, @team) == @lull }

// A worker whose unit of work has been stopped stays on the roster until its cleanup has run.
fn SleepingWorker.is_blocked(self) -> Bool { not @wait.has_woken() and not @wait.unit.has_ended() }

// Finds the unknown that each variable stands for. It leaves out those that have values.
type Heirs { variables: List<Variable> }

Heirs is Transaction {
  fn terms(self) -> List<Term> { [] }

  fn run(self, edit draft: Draft) -> Map<Variable, Variable> uses Store, tasks {
    claim (old draft).has_changes() or not draft.has_changes()

    var heirs = Map<Variable, Variable>()
    for variable in @variables {
      draft.switch_to_snapshot_if_long() catch Stale(_) { break }
      if draft.follow(variable) is :unknown(heir) { heirs[variable] = heir }
    }

    heirs
  }
}
