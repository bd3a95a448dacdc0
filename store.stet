// The store holds the variables' values. It's split into shards, each with a lock of its own.
// shards.stet has what a shard keeps, and operations.stet has how it answers this port.

part of dataflow

const shard_count = 64

// One more shard follows those that hold variables. It has none itself, and answers the operations
// that aren't about any: it deals the others out to supplies and teams, and makes the ids of boxes.
const spare_key = shard_count

// Provide this around the code that shares variables: `with Store = new_store() { … }`.
// An operation's first argument picks the shard.
pub port Store {
  // Making variables. See variables.stet.
  internal next_shard(key: Int) -> Int

  internal next_block(key: Int) -> Variable
    require 0 <= key < shard_count

  internal first_unused(key: Int) readonly -> Size
  internal new_node_id(key: Int) readonly -> NodeId

  // Reading variables. See cells.stet, filling.stet and exports.stet.
  internal read(key: Int, variable: Variable) readonly -> Cell
  internal link(key: Int, variable: Variable) readonly -> Link
  internal fill_in(key: Int, home: PageNumber, term: Term) readonly -> Filled?
  internal export(key: Int, variable: Variable) -> Cell

  // Binding within one shard. See trials.stet and drafts.stet.
  internal try_unify(
    key: Int,
    home: PageNumber,
    left: Term,
    right: Term,
    news: [Sighting],
  ) -> Outcome

  internal commit(key: Int, unknowns: Map<Variable, Entry>) -> Bool

  // Binding across shards. See holds.stet.
  internal begin(key: Int) -> AttemptId
  internal hold(key: Int, variable: Variable, standing: Standing, owner: Owner) -> Holding
  internal decide(key: Int, id: AttemptId, take plan: Frozen<Plan>) -> Bool
  internal settle(key: Int, variable: Variable, id: AttemptId, plan: Frozen<Plan>?)
  internal forget(key: Int, id: AttemptId)
  internal progress(key: Int, id: AttemptId) readonly -> Progress
  internal interrupt(key: Int, id: AttemptId) -> Frozen<Plan>?

  // Waiters. See waiting.stet and holds.stet.
  internal tell_waiters(key: Int, variable: Variable, request: Request) -> Delivery
  internal waiters_of(key: Int, variable: Variable) readonly -> Waiters?
  internal need_of(key: Int, variable: Variable) readonly -> Waiters?
  internal is_needed(key: Int, variable: Variable) readonly -> Bool?

  // News of the unknowns that a task waits on. See watches.stet.
  internal watch(key: Int, variable: Variable, bell: Bell)
  internal unwatch(key: Int, variable: Variable, bell: Bell)
  internal peek_news(key: Int, bell: Bell) readonly -> List<Variable>
  internal take_news(key: Int, bell: Bell) -> List<Variable>

  // What's known of large nodes and complete values. See mentions.stet.
  internal remember(key: Int, id: NodeId, mention: Mention)
  internal recall(key: Int, id: NodeId) readonly -> Mention?
  internal mark_complete(key: Int, variable: Variable) -> Variable?

  // Reading the store as it was. See snapshots.stet.
  internal advance(key: Int, id: SnapshotId, stage: Stage)
  internal snapshots(key: Int, stage: Stage) readonly -> List<SnapshotId>
  internal has_changed(key: Int, id: SnapshotId, variable: Variable) readonly -> Bool
  internal end_snapshot(key: Int, id: SnapshotId)

  // Pausing a stream's Writer. See gates.stet.
  internal add_block(key: Int, first: Variable, stream: StreamId, position: Size)
  internal stream_of(key: Int, variable: Variable) readonly -> (StreamId, Size)?
  internal arrive(key: Int, stream: StreamId) -> List<Pause>
  internal arrivals(key: Int, stream: StreamId) readonly -> Size
  internal has_pause(key: Int, stream: StreamId, pause: Pause) readonly -> Bool
  internal add_pause(key: Int, stream: StreamId) -> Pause
  internal remove_pause(key: Int, stream: StreamId, pause: Pause)

  // Teams' rosters. See rosters.stet.
  internal add_team(key: Int) -> Team

  internal enroll(
    key: Int,
    team: Team,
    take name: Text,
    owes: Variable?,
    take fallback: Fallback?,
  ) -> Seat

  internal tell_roster(key: Int, seat: Seat, take event: Event) -> Phase
  internal lull(key: Int, team: Team) readonly -> Lull?
  internal sleeper(key: Int, team: Team, lull: Lull, at: Size) readonly -> SleepingWorker?
  internal wait_of(key: Int, seat: Seat) readonly -> Wait?
  internal release(key: Int, team: Team, waits: Map<Size, Bell>) -> Bool

  // Workers' fallbacks. See fallbacks.stet.
  internal fallback_of(key: Int, seat: Seat) readonly -> Fallback?
  internal take_fallback(key: Int, seat: Seat) -> Fallback?
}

// If a variable has been joined to another, that one has its waiters.
type Delivery = delivered | joined_to(Variable) | busy(Owner)

// Returns a store with no variables. They all last as long as it does.
pub fn new_store() -> List<Shard> uses tasks {
  claim every shard in result { shard.knows_its_waiters() and shard.watches_only_waited() }

  store = StoreId.new()
  List.filled_by(shard_count + 1, _ => Shard { store })
}
