// A shard's lock only lasts for one operation, and only a trusted package can take several at once.
// So a commit that spans shards locks the variables themselves.
//
// 1. Its owner begins an attempt, which is recorded in one shard, its home.
// 2. It marks each of its unknowns as held. Nobody else can change those, or their waiters.
// 3. It replaces the record with its plan. That's the moment when all of its bindings take effect.
// 4. It settles each variable, by copying in what the plan says, and then deletes the record.
//
// An owner may be descheduled or stopped at any step, so nobody relies on it. Whoever finds a held
// variable can settle it from the record, and can end an attempt that has kept it waiting too long.
// Only the owner ever takes a hold, so each variable is settled once.

part of dataflow

// `patience` is how many times others look at the attempt's record before they end it.
type Owner { id: AttemptId, home: u8, patience: Size }

type AttemptId = tasks.Notify

// A held variable whose owner's attempt is `over` stays as it was.
type Progress = running | decided(Frozen<Plan>) | over

// `inherited` has, for an unknown, the waiters of those that the plan joins to it.
type Plan { unknowns: Map<Variable, Entry>, inherited: Map<Variable, List<Waiters>> }

type Holding = held | changed | busy(Owner)

// The cleanup also runs if the owner's task is stopped, so a decided plan's waiters are still
// woken.
unique type Attempt { owner: Owner } cleanup finish(owner)

// There's no plan, or the store has said that attempt `id` was decided with this one.
spec fn may_follow(id: AttemptId, plan: Frozen<Plan>?) -> Bool {
  plan is none
    or (any Store.progress(_, asked) returned :decided(found) {
      asked == id and identical(some(found), plan)
    })
    or any Store.interrupt(_, asked) returned found { asked == id and identical(found, plan) }
}

fn Attempt.begin(home: Variable, patience: Size) -> Attempt uses Store {
  Attempt { owner: Owner { id: Store.begin(home.shard()), home: u8(home.shard()), patience } }
}

// Makes `unknowns`, which are all held, take effect. Returns false if another thread has ended the
// attempt.
fn Attempt.decide(self, take unknowns: Map<Variable, Entry>) -> Bool {
  // The plan has the waiters of each variable that it joins to an unknown, as the store gave them.
  claim before Store.decide(_, _, plan) {
    identical(plan.unknowns, unknowns) and every variable, entry in unknowns {
      if entry.cell is :joined(_) and fate_in(unknowns, variable) is :asleep_on(number) {
        any Store.waiters_of(_, asked) returned found {
          asked == variable and is_inherited(found, number, plan.inherited)
        }
      }
    }
  }

  var inherited = Map<Variable, List<Waiters>>()
  for variable, entry in unknowns {
    if entry.cell is :joined(_) and heir_of(variable, unknowns) is some(heir) {
      waiters = Store.waiters_of(variable.shard(), variable) else continue
      inherited.get_or_insert(heir, []).push(waiters)
    }
  }

  Store.decide(@owner.home, @owner.id, Frozen.of(Plan { unknowns, inherited }))
}

// An attempt that wasn't decided leaves its holds for the next reader of each variable to clear.
fn finish(owner: Owner) {
  claim before Store.settle(_, _, id, plan) { may_follow(id, plan) }

  plan = Store.interrupt(owner.home, owner.id) else return
  for variable, _ in plan.unknowns { Store.settle(variable.shard(), variable, owner.id, plan) }
  Store.forget(owner.home, owner.id)
}

fn Owner.is_running(self) -> Bool { Store.progress(@home, @id) is :running }

// Settles a variable that was found held by `owner`. Returns false if the attempt is still running.
fn Variable.try_settle(self, owner: Owner) -> Bool {
  claim before Store.settle(_, _, id, plan) { may_follow(id, plan) }

  match Store.progress(owner.home, owner.id) {
    :running => return false
    :decided(plan) => Store.settle(@shard(), self, owner.id, plan)
    :over => Store.settle(@shard(), self, owner.id, none)
  }

  true
}

// Spins until `owner` no longer holds the variable, and ends its attempt if that takes too long.
// Two attempts may be waiting for each other, so one that has been ended itself gives up instead,
// and returns false.
fn Variable.wait_out(self, owner: Owner, waiter: Owner? = none) -> Bool {
  claim before Store.settle(_, _, id, plan) { may_follow(id, plan) }

  for _ in 0..owner.patience {
    if @try_settle(owner) { return true }
  }

  if waiter is some(own) and not own.is_running() { return false }
  Store.settle(@shard(), self, owner.id, Store.interrupt(owner.home, owner.id))
  true
}

// Returns the variable's cell. It doesn't wait, since a running attempt hasn't changed anything
// yet.
fn Variable.read(self) -> Cell {
  claim result is not :held(_, _)

  loop {
    cell = Store.read(@shard(), self)
    :held(standing, owner) = cell else return cell
    if not @try_settle(owner) { return :unknown(standing) }
  }
}

// Like `read`, but an unknown is then held by `owner`, unless its attempt has been ended.
fn Variable.read_and_hold(self, owner: Owner) -> Cell {
  claim result is not :held(_, _)

  loop {
    cell = @read()
    :unknown(standing) = cell else return cell
    match Store.hold(@shard(), self, standing, owner) {
      :held => return cell
      :changed => {}
      :busy(rival) => if not @wait_out(rival, owner) { return cell }
    }
  }
}
