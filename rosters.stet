// A roster has the workers of one team that haven't ended, and what each has said that it's doing.
//
// Only a worker says that it's asleep or awake, so that binding a variable costs nothing more. One
// that's listed as asleep may have been woken since, and reports.stet checks for that.

part of dataflow

// A worker that's `released` is running too, and its wait has to fail.
type Phase = enrolled | running | asleep | released | ended

// A wait for all of a term may wake and fall asleep many times before it ends. A worker's
// enrollment is `dropped` whether or not it was used.
type Event = started | fell_asleep(Wait) | woke | ended_wait | finished | dropped

table next_phase(phase: Phase, event: Event) -> Phase {
  :enrolled | :started             => :running
  :enrolled | :dropped             => :ended
  :running  | :fell_asleep(_)      => :asleep
  :asleep   | :woke or :ended_wait => :running
  :released | :ended_wait          => :running
  _         | :finished            => :ended
  _         | _                    => phase
}

// It has a `wait` from when it first falls asleep in one, until that ends or is released.
type Member {
  name: Text,
  owes: Variable?,
  has_fallback: Bool,
  phase: Phase = :enrolled,
  wait: Wait? = none,
}

// A worker's number is the version that enrolled it, so they're in order of enrollment.
type Roster { members: Map<Size, Member> = Map(), sleepers: Size = 0, version: Size = 0 }
  claim @sleepers == @members.values().count(member => member.phase == :asleep)
  claim every number, member in @members {
    number <= @version and member.phase != :ended and member.phase.suits(member.wait)
  }
  // A lull never comes back, and nothing changes while it lasts.
  claim every method { @version >= old @version }
  claim every method except [set] {
    if (old self).lull() is some(before) and @lull() == before {
      every number: Size { identical(@members.get(number), (old @members).get(number)) }
    }
  }
  // Nothing else releases a worker.
  claim every method except [release, set] {
    every number: Size {
      @phase_of(number) != :released or (old self).phase_of(number) == :released
    }
  }

spec fn Phase.suits(self, wait: Wait?) -> Bool {
  self == :running or (self == :asleep) == (wait is not none)
}

spec fn Roster.phase_of(self, number: Size) -> Phase { @members.get(number)?.phase else :ended }

spec fn Roster.only_changes(self, before: Roster, number: Size) -> Bool {
  every other: Size {
    other == number or identical(@members.get(other), before.members.get(other))
  }
}

// A stretch of time in which all of a team's workers are listed as asleep, and none of them stirs.
type Lull { version: Size, sleepers: Size }

fn Roster.lull(self) -> Lull? {
  claim (result is not none) == every _, member in @members { member.phase == :asleep }

  if @sleepers == @members.size { Lull { version: @version, sleepers: @sleepers } } else { none }
}

// A worker that's asleep in a lull.
type SleepingWorker { seat: Seat, name: Text, owes: Variable?, wait: Wait }

// Returns the sleeper at position `at`, or none if the lull is over. They're in no useful order.
fn Roster.sleeper(self, team: Team, lull: Lull, at: Size) -> SleepingWorker? {
  if @lull() != lull { return none }
  member = @members.value_at(at)
  wait = member.wait else panic("a sleeper has a wait")
  seat = Seat { team, number: @members.key_at(at), has_fallback: member.has_fallback }
  SleepingWorker { seat, name: member.name, owes: member.owes, wait }
}

// Returns the new worker's number.
fn Roster.enroll(edit self, take name: Text, owes: Variable?, has_fallback: Bool) -> Size {
  claim every number, _ in old @members { number < result }
  claim @phase_of(result) == :enrolled and @only_changes(old self, result)

  @version += 1
  @members[@version] = Member { name, owes, has_fallback }
  @version
}

// Returns the phase that the worker was in.
fn Roster.handle(edit self, number: Size, take event: Event) -> Phase {
  claim result == (old self).phase_of(number) and @only_changes(old self, number)

  // A worker is only taken off once its work is over, or its enrollment is dropped unused.
  claim (@phase_of(number) == :ended)
    == (result == :ended
      or (old event) is :finished
      or (result == :enrolled and (old event) is :dropped))

  // A release is kept until the wait ends, and no later one can apply to that wait.
  claim if result == :released and (old event) is not :ended_wait | :finished {
    @phase_of(number) == :released
  }

  claim if (old event) is :ended_wait {
    @wait_of(number) is none and @phase_of(number) != :released
  }

  member = @members.get(number) else return :ended
  (before, after) = (member.phase, next_phase(member.phase, event))
  wait = match take event {
    :fell_asleep(started) if before == :running => some(started)
    :ended_wait => none
    else => member.wait
  }

  @set(number, after, wait)
  before
}

// Releases the workers with these numbers from the waits that have these bells. If one isn't in
// that wait any more, it changes nothing and returns false.
fn Roster.release(edit self, waits: Map<Size, Bell>) -> Bool {
  claim result == every number, bell in waits { (old self).wait_of(number)?.bell == bell }
  claim every number: Size {
    if result and waits.has(number) {
      @phase_of(number) == :released and @wait_of(number) is none
    } else {
      identical(@members.get(number), (old @members).get(number))
    }
  }

  if not waits.all((number, bell) => @wait_of(number)?.bell == bell) { return false }
  for number, _ in waits { @set(number, :released, none) }
  true
}

fn Roster.wait_of(self, number: Size) -> Wait? { (try @members.get(number)).wait }

fn Roster.set(edit self, number: Size, phase: Phase, take wait: Wait?) {
  proved require phase == :ended or phase.suits(wait)

  edit member = @members[number]
  if phase != member.phase { @version += 1 }
  @sleepers += Int(phase == :asleep) - Int(member.phase == :asleep)
  member.phase = phase
  member.wait = wait
  if phase == :ended { _ = @members.swap_remove(number) }

  // A roster lasts as long as its store.
  if @members.is_empty() { @members.shrink_to_fit() }
}
