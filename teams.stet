// A team is a set of workers, which a task outside it can ask about, as reports.stet explains.

part of dataflow

// It can be copied, and any task or thread can use it. Its askers wait on `quiet`.
pub type Team { store: StoreId, shard: Int, position: Size, quiet: tasks.Notify }

Team is Equal

// Returns a team with no workers.
pub fn Team.new() -> Team uses Store { Store.add_team(Store.next_shard(spare_key)) }

// Returns where the team's roster is in its shard.
fn Team.position_in(self, store: StoreId) -> Size {
  if @store != store { panic("this team belongs to another store") }
  @position
}

// A worker's place on its team's roster. One with no fallback needn't ask the store for it.
type Seat { team: Team, number: Size, has_fallback: Bool }

Seat is Equal

// Returns the phase that the worker was in.
fn Seat.tell(self, take event: Event) -> Phase { Store.tell_roster(@team.shard, self, event) }

// Adds a worker, which counts as running from now on. So enroll it before its task is started, and
// then nobody can ask too soon. `owes` is the unknown that it's going to bind. If the worker fails
// while that has no value, it's unified with `fallback`.
pub fn Team.enroll(self, take name: Text, owes: Term? = none, fallback: Term? = none) -> Enrollment
    uses Store, tasks {
  owed = if owes is some(term) { unknown_of(term) } else { none }
  kept = if owed is some(unknown) and fallback is some(value) {
    some(Fallback { owed: unknown, value: boxed(value) })
  } else {
    none
  }

  Enrollment { seat: Store.enroll(@shard, self, name, owed, kept) }
}

// A worker that may not have started yet. If this is dropped unused, the worker has failed.
pub unique type Enrollment { seat: Seat } cleanup seat.abandon()

// An enrollment that's dropped unused is treated as work that fails at once, with this.
data Abandoned {}

// Users' functions that drop an enrollment needn't list `tasks`, so this can't use it.
fn Seat.abandon(self) uses Store {
  // The fallback is applied just if the enrollment was unused, and the worker then ends.
  claim if succeeds {
    (Seat.fall_back called)
      == (@has_fallback and any Seat.tell(_, event) returned :enrolled { event is :started })
  }

  claim if succeeds {
    after Seat.fall_back(seat) returned _ { seat == self and Seat.finish(self) called }
  }

  if not @has_fallback {
    _ = @tell(:dropped)
  } else if @tell(:started) == :enrolled {
    @occupy(_ => { fail Abandoned {} }) catch Abandoned(_) {}
  }
}

// Does the worker's work in this task, and ends the worker however that ends. It only borrows the
// enrollment, so that a thread can run one from a list, but it panics if that has been run before.
pub fn Enrollment.run<R: Owned, E>(self, work: fn(edit Worker) -> R fails E) -> R fails E
    uses Store, tasks {
  // The fallback is applied just if the work fails, and the worker only ends after that.
  claim if succeeds { Seat.fall_back never called } except [work]
  claim if fails and @seat.has_fallback { Seat.fall_back(@seat) called }
  claim if fails {
    after Seat.finish(_) returned _ { Seat.fall_back never called }
  } except [work]

  if @seat.tell(:started) != :enrolled { panic("an enrollment can only be run once") }
  @seat.occupy(work)
}

// Does the work of a worker that has just started. However that ends, even by a panic or a limit,
// two cleanups follow. The newer runs first, so the worker is running until its fallback has been
// applied. The older ends the worker, even if the fallback is stopped in its turn.
inline fn Seat.occupy<R: Owned, E>(self, work: fn(edit Worker) -> R fails E) -> R fails E {
  var worker = Worker { seat: self }
  armed = if @has_fallback { some(ArmedFallback { seat: self }) } else { none }
  answer = work(edit worker)
  if take armed is some(unneeded) { unneeded.cancel_cleanup() }
  answer
}

// An enrollment as plain data, since std's queues and `cores.Crew` can't carry a value that has a
// cleanup. Dropping this does nothing, so someone has to `attach` it, even if it won't be run.
pub type DetachedEnrollment { seat: Seat }

pub fn Enrollment.detach(take self) -> DetachedEnrollment {
  detached = DetachedEnrollment { seat: @seat }
  @cancel_cleanup()
  detached
}

pub fn DetachedEnrollment.attach(self) -> Enrollment { Enrollment { seat: @seat } }

// A worker that's at work. It's only blocked in one of its own methods, which wait as the functions
// with the same names do, but can also be released. They edit it, so a task that it starts can't
// wait in its name.
pub unique type Worker { seat: Seat } cleanup seat.finish()

fn Seat.finish(self) {
  if @has_fallback { _ = Store.take_fallback(@team.shard, self) }
  _ = @tell(:finished)
}

pub fn Worker.wait(edit self, term: Term, timeout: Duration = forever) -> Term
    fails Released | tasks.CancelReason uses Store, tasks {
  if is_limited(timeout) { return wait(term, timeout) }
  if unknown_of(term) is some(variable) {
    wait = Wait.new(:value, :unknown(variable))
    @wait_on(variable, :await_value(wait.bell), wait)
  }

  peek(term)
}

pub fn Worker.wait_resolved(edit self, term: Term, timeout: Duration = forever) -> Term
    fails Released | tasks.CancelReason uses Store, tasks {
  claim if ended_as_released() { fails Released }

  if is_limited(timeout) { return wait_resolved(term, timeout) }
  wait = Wait.new(:whole, term)
  var vigil = Vigil { bell: wait.bell }
  vigil.keep(
    term,
    when_idle: idle => {
      // The vigil sees a cancel for itself. It mustn't take any news while it's listed as asleep.
      _ = @sleep(Wait { ..wait, shards: idle.watched.keys() })
      @tell_or_fail(:woke)
    },
    when_busy: () => @tell_or_fail(:woke),
  ) catch problem {
    @tell_or_fail(:ended_wait)
    fail problem
  }

  @tell_or_fail(:ended_wait)
  resolve(term)
}

pub fn Worker.wait_needed(edit self, term: Term, timeout: Duration = forever)
    fails Released | tasks.CancelReason uses Store, tasks {
  if is_limited(timeout) { return wait_needed(term, timeout) }
  variable = unknown_of(term) else return
  wait = Wait.new(:need, :unknown(variable))
  @wait_on(variable, :await_need(wait.bell), wait)
}

// Like `reader.next()`.
pub fn Worker.next(edit self, edit reader: Reader, timeout: Duration = forever) -> Term?
    fails NotAStream | Released | tasks.CancelReason uses Store, tasks {
  reader.advance(@wait(reader.rest, timeout))
}

// The roster has been told that the wait has ended, and has said that it was released.
spec fn ended_as_released() -> Bool {
  any Store.tell_roster(_, _, event) returned :released { event is :ended_wait }
}

// A wait that will end by itself doesn't block its worker, so the roster isn't told of it.
fn is_limited(timeout: Duration) -> Bool { min(timeout, tasks.deadline_left()) < forever }

fn Worker.wait_on(self, variable: Variable, request: Request, wait: Wait) {
  claim if ended_as_released() { fails Released }

  sleep_on(variable, wait.bell, request, () => {
    has_woken = @sleep(wait)
    @tell_or_fail(:ended_wait)
    has_woken
  })
}

// Returns false if the task is canceled first. The wait's bell has to be among the waiters already.
fn Worker.sleep(self, wait: Wait) -> Bool {
  wait.bell.wait_until(forever, () => {
    if wait.has_woken() { return true }
    not tasks.is_canceled() and @seat.tell(:fell_asleep(wait)) == :released
  })
}

// The roster decides whether a wait was released, so it fails even if its answer has come since.
fn Worker.tell_or_fail(self, take event: Event) fails Released {
  if @seat.tell(event) == :released { fail Released {} }
}

// What a worker waits for: a term's top, all of it, or a need. A stream's reader waits for a value.
pub type Awaited = value | whole | need

// One of a worker's waits. No other has the same bell.
type Wait {
  bell: Bell,
  awaited: Awaited,
  term: Term,
  unit: tasks.UnitId,
  // In a wait for all of a term, these are the shards that may have news for it.
  shards: List<Int> = [],
}

fn Wait.new(awaited: Awaited, take term: Term) -> Wait {
  Wait { bell: Bell.new(), awaited, term, unit: tasks.current_unit() }
}

// Returns whether the worker has something to do. That stays true until it has run. An asker goes
// by this too, so it never waits for a worker that's going to sleep on.
fn Wait.has_woken(self) -> Bool {
  match @awaited {
    :value => unknown_of(@term) is none
    :need => is_needed(@term)
    // A join or a hold is news too, but wakes nobody.
    :whole => @shards.any(
      key => Store.peek_news(key, @bell).any(variable => unknown_of(:unknown(variable)) is none)
    )
  }
}
