// A shard's lock only lasts for one operation, and only a trusted package can take several at once.
// So a commit that spans shards locks the variables themselves.
//
// 1. Its owner begins an attempt, which is recorded in one shard, its home.
// 2. It marks each of its unknowns as held. Nobody else can change those, or their waiters.
// 3. It replaces the record with its plan. That's the moment when all of its bindings take effect,
//    and the same operation wakes their waiters.
// 4. It settles each variable, by copying in what the plan says, and then deletes the record.
//
// An owner may be descheduled or stopped at any step, so nobody relies on it. Whoever finds a held
// variable can settle it from the record, and can end an attempt that has kept it waiting too long.
// Only the owner ever takes a hold, so each variable is settled once.

part of dataflow

// patience.stet says how long an owner and its rivals wait for each other.
type Owner { id: AttemptId, home: u8, haste: Haste, patience: Patience }

type AttemptId = tasks.Notify

// A held variable whose owner's attempt is `over` stays as it was.
type Progress = running | decided(Frozen<Plan>) | over

// `after` has the snapshots that were taken before it took effect, and so mustn't see it.
type Plan { unknowns: Map<Variable, Entry>, handover: Handover, after: List<SnapshotId> }

// What becomes of a plan's waiters. `inherited` has those that each unknown that's left is to
// inherit. `due` has the bells of all who are to wake.
type Handover { inherited: Map<Variable, Waiters> = Map(), due: Set<Bell> = Set() }

// Adds the waiters of a variable that ends up as `heir`, or else with a value.
fn Handover.add(edit self, waiters: Waiters, heir: Variable?) {
  claim @will_hand_on(
    waiters,
    if heir is some(unknown) { :asleep_on(unknown.number) } else { :woken },
  )
  claim every others: Waiters, fate: Fate {
    @will_hand_on(others, fate) or not (old self).will_hand_on(others, fate)
  }

  unknown = heir else return @due.add_all(waiters.bells())
  @due.add_all(@inherited.get_or_insert(unknown, Waiters()).inherit(waiters))
}

type Holding = held | changed | busy(Owner)

// A limit may stop the cleanup too, so it only saves others the work of settling.
unique type Attempt { owner: Owner } cleanup finish(owner)

// There's no plan, or the store has said that attempt `id` was decided with this one.
spec fn may_follow(id: AttemptId, plan: Frozen<Plan>?) -> Bool {
  plan is none
    or (any Store.progress(_, asked) returned :decided(found) {
      asked == id and identical(some(found), plan)
    })
    or any Store.interrupt(_, asked) returned found { asked == id and identical(found, plan) }
}

fn Attempt.begin(home: Variable, patience: Patience, haste: Haste = :unhurried) -> Attempt
    uses Store {
  id = Store.begin(home.shard())
  Attempt { owner: Owner { id, home: u8(home.shard()), haste, patience } }
}

// Makes `unknowns`, which are all held, take effect. Returns false if another thread has ended the
// attempt, or takes a snapshot at that very moment.
fn Attempt.decide(self, take unknowns: Map<Variable, Entry>) -> Bool {
  // The plan hands on the waiters of each variable, as the store gave them.
  claim before Store.decide(_, _, plan) {
    identical(plan.unknowns, unknowns)
      and every variable, _ in unknowns { plan.handover.includes(variable, unknowns) }
  }

  var handover = Handover {}
  for variable, entry in unknowns {
    invariant every each, _ in unknowns { _rest.has(each) or handover.includes(each, unknowns) }

    // Many may wait for the value of one that stays unknown, and they can stay where they are.
    found = if entry.cell is :unknown(_) {
      Store.need_of(variable.shard(), variable)
    } else {
      Store.waiters_of(variable.shard(), variable)
    }

    if found is some(waiters) { handover.add(waiters, heir_of(variable, unknowns)) }
  }

  plan = Plan { unknowns, handover, after: pass_snapshots(@owner.home) }
  Store.decide(@owner.home, @owner.id, Frozen.of(plan))
}

// An attempt that wasn't decided leaves its holds for the next reader of each variable to clear.
fn finish(owner: Owner) {
  claim before Store.settle(_, _, id, plan) { may_follow(id, plan) }

  plan = Store.interrupt(owner.home, owner.id) else return
  for variable, _ in plan.unknowns { Store.settle(variable.shard(), variable, owner.id, plan) }
  Store.forget(owner.home, owner.id)
}

fn Owner.is_running(self) -> Bool { Store.progress(@home, @id) is :running }

// Settles a variable that was found held by `owner`. Returns false if the attempt is still running.
fn Variable.try_settle(self, owner: Owner) -> Bool {
  claim before Store.settle(_, _, id, plan) { may_follow(id, plan) }

  match Store.progress(owner.home, owner.id) {
    :running => return false
    :decided(plan) => Store.settle(@shard(), self, owner.id, plan)
    :over => Store.settle(@shard(), self, owner.id, none)
  }

  true
}

// Spins until `owner` no longer holds the variable, and ends its attempt if that takes too long.
// Two attempts may be waiting for each other, so one that has been ended itself gives up instead,
// and returns false.
fn Variable.wait_out(self, owner: Owner, waiter: Owner? = none) -> Bool {
  claim before Store.settle(_, _, id, plan) { may_follow(id, plan) }

  for _ in 0..looks_to_wait(waiter, owner) {
    if @try_settle(owner) { return true }
  }

  if waiter is some(own) and not own.is_running() { return false }
  Store.settle(@shard(), self, owner.id, Store.interrupt(owner.home, owner.id))
  true
}

// Returns the variable's cell. It doesn't wait, since a running attempt hasn't changed anything
// yet.
fn Variable.read(self) -> Cell {
  claim result is not :held(_, _)

  loop {
    cell = Store.read(@shard(), self)
    :held(standing, owner) = cell else return cell
    if not @try_settle(owner) { return :unknown(standing) }
  }
}

// Like `read`, but an unknown is then held by `owner`, unless its attempt has been ended.
fn Variable.read_and_hold(self, owner: Owner) -> Cell {
  claim result is not :held(_, _)

  loop {
    cell = @read()
    :unknown(standing) = cell else return cell
    match Store.hold(@shard(), self, standing, owner) {
      :held => return cell
      :changed => {}
      :busy(rival) => if not @wait_out(rival, owner) { return cell }
    }
  }
}
