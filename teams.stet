// A team is a set of workers, which a task outside it can ask about, as reports.stet explains.

part of dataflow

// It can be copied, and any task or thread can use it. Its askers wait on `quiet`.
pub type Team { store: StoreId, shard: Int, position: Size, quiet: tasks.Notify }

// Returns a team with no workers.
pub fn Team.new() -> Team uses Store { Store.add_team(Store.next_shard(counter_key)) }

// Returns where the team's roster is in its shard.
fn Team.position_in(self, store: StoreId) -> Size {
  if @store != store { panic("this team belongs to another store") }
  @position
}

// A worker's place on its team's roster.
type Seat { team: Team, number: Size }

// Returns the phase that the worker was in.
fn Seat.tell(self, take event: Event) -> Phase { Store.tell_roster(@team.shard, self, event) }

// Adds a worker, which counts as running from now on. So enroll it before its task is started, and
// then nobody can ask too soon.
pub fn Team.enroll(self, take name: Text) -> Enrollment uses Store, tasks {
  Enrollment { seat: Store.enroll(@shard, self, Member { name }) }
}

// A worker that may not have started yet. Dropping this unused ends the worker.
pub unique type Enrollment { seat: Seat } cleanup seat.tell(:dropped)

// Does the worker's work in this task, and ends the worker however that ends. It only borrows the
// enrollment, so that a thread can run one from a list, but it panics if that has been run before.
pub fn Enrollment.run<R: Owned, E>(self, work: fn(edit Worker) -> R fails E) -> R fails E
    uses Store, tasks {
  if @seat.tell(:started) != :enrolled { panic("an enrollment can only be run once") }
  var worker = Worker { seat: @seat }
  work(edit worker)
}

// A worker that's at work.
pub unique type Worker { seat: Seat } cleanup seat.tell(:finished)
