// The store holds the variables' values. It's split into shards, each with a lock of its own.

part of dataflow

const shard_count = 64

// One more shard follows those that hold variables. It has none itself, and answers the operations
// that aren't about any: it deals the others out to supplies and teams, and makes the ids of boxes.
const spare_key = shard_count

// Provide this around the code that shares variables: `with Store = new_store() { … }`.
// An operation's first argument picks the shard.
pub port Store {
  internal next_shard(key: Int) -> Int
  internal new_node_id(key: Int) readonly -> NodeId

  internal next_block(key: Int) -> Variable
    require 0 <= key < shard_count

  internal first_unused(key: Int) readonly -> Size
  internal read(key: Int, variable: Variable) readonly -> Cell
  internal link(key: Int, variable: Variable) readonly -> Link

  internal try_unify(
    key: Int,
    home: PageNumber,
    left: Term,
    right: Term,
    news: [Sighting],
  ) -> Outcome

  internal fill_in(key: Int, home: PageNumber, term: Term) readonly -> Filled?
  internal export(key: Int, variable: Variable) -> Cell
  internal commit(key: Int, unknowns: Map<Variable, Entry>) -> Bool
  internal tell_waiters(key: Int, variable: Variable, request: Request) -> Delivery
  internal waiters_of(key: Int, variable: Variable) readonly -> Waiters?
  internal need_of(key: Int, variable: Variable) readonly -> Waiters?
  internal is_needed(key: Int, variable: Variable) readonly -> Bool?

  // These tell a task which of the unknowns that it waits on have changed, as watches.stet
  // explains.
  internal watch(key: Int, variable: Variable, bell: Bell)
  internal unwatch(key: Int, variable: Variable, bell: Bell)
  internal peek_news(key: Int, bell: Bell) readonly -> List<Variable>
  internal take_news(key: Int, bell: Bell) -> List<Variable>

  // These let a call pause a stream's Writer, as gates.stet explains.
  internal add_block(key: Int, first: Variable, stream: StreamId, position: Size)
  internal stream_of(key: Int, variable: Variable) readonly -> (StreamId, Size)?
  internal arrive(key: Int, stream: StreamId) -> List<Pause>
  internal arrivals(key: Int, stream: StreamId) readonly -> Size
  internal has_pause(key: Int, stream: StreamId, pause: Pause) readonly -> Bool
  internal add_pause(key: Int, stream: StreamId) -> Pause
  internal remove_pause(key: Int, stream: StreamId, pause: Pause)

  // These keep the teams' rosters, which rosters.stet explains.
  internal add_team(key: Int) -> Team

  internal enroll(
    key: Int,
    team: Team,
    take name: Text,
    owes: Variable?,
    take fallback: Fallback?,
  ) -> Seat

  internal tell_roster(key: Int, seat: Seat, take event: Event) -> Phase
  internal lull(key: Int, team: Team) readonly -> Lull?
  internal sleeper(key: Int, team: Team, lull: Lull, at: Size) readonly -> SleepingWorker?
  internal wait_of(key: Int, seat: Seat) readonly -> Wait?
  internal release(key: Int, team: Team, waits: Map<Size, Bell>) -> Bool

  // These get at the fallback that a worker was enrolled with, as fallbacks.stet explains.
  internal fallback_of(key: Int, seat: Seat) readonly -> Fallback?
  internal take_fallback(key: Int, seat: Seat) -> Fallback?

  // These keep what's known of large nodes and complete values, which mentions.stet explains.
  internal remember(key: Int, id: NodeId, mention: Mention)
  internal recall(key: Int, id: NodeId) readonly -> Mention?
  internal mark_complete(key: Int, variable: Variable) -> Variable?

  // These let a call read the store as it was, as snapshots.stet explains.
  internal advance(key: Int, id: SnapshotId, stage: Stage)
  internal snapshots(key: Int, stage: Stage) readonly -> List<SnapshotId>
  internal has_changed(key: Int, id: SnapshotId, variable: Variable) readonly -> Bool
  internal end_snapshot(key: Int, id: SnapshotId)

  // These are the steps of a commit that spans shards, which holds.stet explains.
  internal begin(key: Int) -> AttemptId
  internal hold(key: Int, variable: Variable, standing: Standing, owner: Owner) -> Holding
  internal decide(key: Int, id: AttemptId, take plan: Frozen<Plan>) -> Bool
  internal settle(key: Int, variable: Variable, id: AttemptId, plan: Frozen<Plan>?)
  internal forget(key: Int, id: AttemptId)
  internal progress(key: Int, id: AttemptId) readonly -> Progress
  internal interrupt(key: Int, id: AttemptId) -> Frozen<Plan>?
}

// If a variable has been joined to another, that one has its waiters.
type Delivery = delivered | joined_to(Variable) | busy(Owner)

// Returns a store with no variables. They all last as long as it does.
pub fn new_store() -> List<Shard> uses tasks {
  claim every shard in result { shard.knows_its_waiters() and shard.watches_only_waited() }

  store = StoreId.new()
  List.filled_by(shard_count + 1, _ => Shard { store })
}

// The keys of `waiting` and `holders` are the numbers of unknowns.
pub locked type Shard {
  store: StoreId,
  pages: List<Page> = [],
  waiting: Map<Size, Waiters> = Map(),
  watches: Watches = Watches(),
  holders: Map<Size, Owner> = Map(),
  attempts: Map<AttemptId, Progress> = Map(),
  mentions: Map<NodeId, Mention> = Map(),
  histories: Histories = Histories(),
  gates: Gates = Gates(),
  rosters: List<Roster> = [],
  fallbacks: Map<Seat, Fallback> = Map(),
  trial: Trial = Trial {},
  last_dealt: Int = -1,
}
  // Each page is where its variables' numbers say that it is.
  claim every row, page in @pages {
    page.first.store == @store
      and page.first.row() == row
      and page.words.size <= page_size
      and page.words.size % block_size == 0
  }
  // A bound variable never changes, and nor does one that has been joined to another.
  claim every method { reads_the_same(old @pages, @pages) }
  // Nor does the word that stands for it, except to be marked as complete.
  claim every method except [mark_complete] { keeps_bindings(old @pages, @pages) }
  // An unknown is only bound or joined by a trial, a commit or a plan.
  claim every method except [try_unify, commit, settle, write] { binds_nothing(old @pages, @pages) }
  // An unknown never loses a mark. `write` and `settle` go by a draft, whose entries keep theirs.
  claim every method except [write, settle] { keeps_marks_in(old @pages, @pages) }
  // Nobody is left asleep on a variable that's bound or joined.
  claim every method except [conclude, move_waiters] {
    if (old self).knows_its_waiters() { @knows_its_waiters() }
  }
  // Only these touch the waiters, and each has claims that say how.
  claim every method except [
    try_unify,
    conclude,
    move_waiters,
    commit,
    decide,
    settle,
    write,
    pass_on,
    tell_waiters,
  ] { identical(@waiting, old @waiting) and ring never called }
  // A variable is only watched while it has waiters, so never once it's bound or joined.
  claim every method {
    if (old self).watches_only_waited() { @watches_only_waited() }
  }
  // Only its own task's calls end a watch without leaving it news, or drop that news.
  claim every method except [unwatch, take_news] { @watches.loses_none_of(old @watches) }
  // An attempt only gets a plan from `decide`.
  claim every method except [decide] {
    every id: AttemptId {
      @plan_of(id) is none or identical(@plan_of(id), (old self).plan_of(id))
    }
  }

pub Shard is Store {
  fn next_shard(edit self, _key: Int) -> Int {
    @last_dealt = (@last_dealt + 1) % shard_count
    @last_dealt
  }

  // This is for code that mustn't use `tasks`, such as a fallback's.
  fn new_node_id(self, _key: Int) -> NodeId uses tasks { NodeId.new() }

  // Returns the first variable of a new block.
  fn next_block(edit self, key: Int) -> Variable {
    if @pages.is_empty() or @pages[@pages.size - 1].words.size == page_size {
      // The last page has probably got most of its values by now.
      if edit @pages.last() is some(full) {
        full.parts.shrink_to_fit()
        full.wide.shrink_to_fit()
      }

      number = (@pages.size * shard_count + key) * page_size
      @pages.push(Page { first: Variable { store: @store, number } })
    }

    edit page = @pages[@pages.size - 1]
    first = page.variable(page.words.size)
    page.words.grow_by(block_size, open_kind)
    first
  }

  // The shard's variables so far have lower numbers than this, and no later one will.
  fn first_unused(self, _key: Int) -> Size {
    page = @pages.last() else return 0
    page.first.number + page.words.size
  }

  fn read(self, _key: Int, variable: Variable) -> Cell uses tasks {
    claim result.binding() == binding_in(@pages, variable)
    claim variable.store == @store
    claim every id: AttemptId {
      @is_held_by(variable, id) == (result is :held(_, owner) and owner.id == id)
    }

    claim if result.binding() is none {
      @word_of(variable.number) is some(word) and result.has_marks_in(word)
    }

    word = @word(variable)
    if word.is_open() and word.has(held_flag) {
      return :held(word.standing(), @holders[variable.number])
    }

    @pages[variable.row()].cell(word)
  }

  fn link(self, _key: Int, variable: Variable) -> Link {
    word = @word(variable)
    if word.is_open() {
      return if word.has(held_flag) { :held(@holders[variable.number]) } else { :unknown }
    }

    if @pages[variable.row()].heir(word) is some(heir) { :joined(heir) } else { :bound }
  }

  fn try_unify(
    edit self,
    _key: Int,
    home: PageNumber,
    left: Term,
    right: Term,
    news: [Sighting],
  ) -> Outcome uses tasks {
    // A trial that's refused leaves every variable, value, waiter and need as it was, and wakes
    // nobody.
    claim if result is not :agreed(_) {
      identical(self, Shard { ..old self, pages: @pages, trial: @trial })
        and @pages.size == old @pages.size
        and every row in 0..@pages.size { is_unchanged((old @pages)[row], @pages[row]) }
    }

    claim if result is not :agreed(_) { ring never called }

    // One that's accepted makes the terms agree.
    claim if result is :agreed(_) {
      @pages.get(home.row()) is some(page) and page.agrees(@trial, left.shape(), right.shape())
    }

    // Waiters follow its joins to an unknown, or are woken if those lead to a value.
    claim if result is :agreed(unrung) and (old self).knows_its_waiters() {
      every number, waiters in old @waiting {
        @has_served(waiters, fate_on(@pages, number), unrung)
      }
    }

    claim if result is :agreed(unrung) { wakes_once(old @waiting, @waiting, unrung) }

    if not @histories.admits(:now) { return :snagged(:too_hard) }
    if not news.is_empty() { @trial.learn(news) }

    // A variable from another store may be in a page that this one doesn't have.
    edit page = @pages.get(home.row()) else return :snagged(:too_hard)
    outcome = page.try_unify(edit @trial, left, right)
    if outcome is :snagged(:too_hard) { @trial.forget_incomplete() }
    if outcome is not :agreed(_) { return outcome }
    if not @histories.is_empty() { page.note_bindings(@trial, edit @histories) }
    :agreed(@conclude(home.row()))
  }

  fn fill_in(self, _key: Int, home: PageNumber, term: Term) -> Filled? uses tasks {
    (try @pages.get(home.row())).fill_in(term)
  }

  // Like `read`, but exports an unknown that isn't held.
  fn export(edit self, key: Int, variable: Variable) -> Cell uses tasks {
    cell = @read(key, variable)
    if cell is :unknown(_) { @flag(variable, mentioned_flag | exported_flag) }
    cell
  }

  // Commits a draft whose unknowns are all in this shard, unless one has changed or is held, or the
  // shard is frozen.
  fn commit(edit self, key: Int, unknowns: Map<Variable, Entry>) -> Bool uses tasks {
    claim result or identical(self, old self)
    claim if result {
      every variable, entry in unknowns { @has_written(variable, entry.cell) }
    }

    // Waiters follow the joins to an unknown, or are woken if those lead to a value.
    claim if result and (old self).knows_its_waiters() {
      every number, waiters in old @waiting {
        @has_served(waiters, fate_in(unknowns, Variable { store: @store, number }), none)
      }
    }

    claim wakes_once(old @waiting, @waiting, none)

    if not @histories.admits(:now) { return false }
    if not unknowns.all((variable, entry) => entry.matches(@read(key, variable))) { return false }
    prove every variable, entry in unknowns {
      @word_of(variable.number) is some(word) and Cell.unknown(entry.standing).has_marks_in(word)
    }

    proof fates_are_final(unknowns, @store)
    for variable, entry in unknowns {
      invariant @store == old @store and keeps_bindings(old @pages, @pages)
      invariant every each, planned in unknowns {
        _rest.has(each) or @has_written(each, planned.cell)
      }

      invariant keeps_marks_in(old @pages, @pages)
      invariant wakes_once(old @waiting, @waiting, none)
      invariant if (old self).knows_its_waiters() { @knows_its_waiters() }
      invariant if (old self).knows_its_waiters() {
        every number, waiters in old @waiting {
          spec each = Variable { store: @store, number }
          if _rest.get(each)?.cell is some(:joined(_) | :bound(_)) {
            identical(@waiting.get(number), some(waiters))
          } else {
            @has_served(waiters, fate_in(unknowns, each), none)
          }
        }
      }

      if entry.matches(entry.cell) { continue }
      if entry.cell is not :unknown(_) { @histories.note(:now, variable.number) }
      waiters = @write(variable, entry.cell) else continue
      if heir_of(variable, unknowns) is some(heir) {
        @pass_on(heir, waiters)
      } else {
        waiters.release()
      }
    }

    true
  }

  fn tell_waiters(edit self, key: Int, variable: Variable, request: Request) -> Delivery
      uses tasks {
    claim result is :delivered or identical(self, old self)
    claim every number: Size {
      number == variable.number or identical(@waiting.get(number), (old @waiting).get(number))
    }

    // Nobody is lost unless someone leaves, and a held variable's waiters stay as its plan has
    // them.
    claim request is :leave(_)
      or every number, waiters in old @waiting { @has_taken_in(number, waiters) }
    claim every id: AttemptId {
      result is :busy(_) or not (old self).is_held_by(variable, id)
    }

    // A wait for a value is only accepted if it's now listed, or the value has come.
    claim if result is :delivered and request is :await_value(bell) {
      if binding_in(@pages, variable) is some(value) {
        value is not :variable(_, _)
      } else {
        @waiting.get(variable.number)?.count(bell) is some(1..=2)
      }
    }

    match @link(key, variable) {
      :held(owner) => return :busy(owner)
      :joined(next) => return :joined_to(next)
      :bound => {}
      :unknown => {
        @flag(variable, waited_flag)
        @waiting.get_or_insert(variable.number, Waiters()).handle(request)
      }
    }

    :delivered
  }

  fn waiters_of(self, _key: Int, variable: Variable) -> Waiters? { @waiting.get(variable.number) }

  fn need_of(self, _key: Int, variable: Variable) -> Waiters? {
    @waiting.get(variable.number)?.need_only()
  }

  // Returns none if the variable is no longer an unknown.
  fn is_needed(self, _key: Int, variable: Variable) -> Bool? {
    if not @word(variable).is_open() { return none }
    @waiting.get(variable.number) is some(waiters) and waiters.is_needed
  }

  // This follows a request to wait for the variable's value. If the variable has changed since,
  // that's news at once.
  fn watch(edit self, key: Int, variable: Variable, bell: Bell) {
    if @link(key, variable) is :unknown and @waiting.has(variable.number) {
      @watches.add(bell, variable.number)
    } else {
      @watches.add_news(bell, variable.number)
    }
  }

  fn unwatch(edit self, _key: Int, variable: Variable, bell: Bell) {
    @watches.remove(bell, variable.number)
  }

  fn peek_news(self, _key: Int, bell: Bell) -> List<Variable> {
    @watches.peek_news(bell).map(number => Variable { store: @store, number })
  }

  fn take_news(edit self, _key: Int, bell: Bell) -> List<Variable> {
    @watches.take_news(bell).map(number => Variable { store: @store, number })
  }

  fn add_block(edit self, _key: Int, first: Variable, stream: StreamId, position: Size) {
    @gates.add_block(first.block(), Stretch { stream: stream.number, position })
  }

  // Returns the stream that a Writer made the variable for, and its block's position there.
  fn stream_of(self, _key: Int, variable: Variable) -> (StreamId, Size)? {
    stretch = try @gates.stretch_of(variable.block())
    (Variable { store: @store, number: stretch.stream }, stretch.position)
  }

  fn arrive(edit self, _key: Int, stream: StreamId) -> List<Pause> { @gates.arrive(stream.number) }

  fn arrivals(self, _key: Int, stream: StreamId) -> Size { @gates.arrivals(stream.number) }

  fn has_pause(self, _key: Int, stream: StreamId, pause: Pause) -> Bool {
    @gates.has_pause(stream.number, pause)
  }

  fn add_pause(edit self, _key: Int, stream: StreamId) -> Pause uses tasks {
    pause = Pause()
    @gates.add_pause(stream.number, pause)
    pause
  }

  fn remove_pause(edit self, _key: Int, stream: StreamId, pause: Pause) {
    @gates.remove_pause(stream.number, pause)
  }

  fn add_team(edit self, key: Int) -> Team uses tasks {
    @rosters.push(Roster {})
    Team { store: @store, shard: key, position: @rosters.size - 1, quiet: tasks.Notify.new() }
  }

  fn enroll(
    edit self,
    _key: Int,
    team: Team,
    take name: Text,
    owes: Variable?,
    take fallback: Fallback?,
  ) -> Seat {
    seat = Seat { team, number: @rosters[team.position_in(@store)].enroll(name, owes) }
    if take fallback is some(given) { @fallbacks[seat] = given }
    seat
  }

  fn tell_roster(edit self, _key: Int, seat: Seat, take event: Event) -> Phase uses tasks {
    edit roster = @rosters[seat.team.position_in(@store)]
    lull = roster.lull()
    before = roster.handle(seat.number, event)
    if roster.lull() is some(now) and now != lull { seat.team.quiet.wake_all() }
    before
  }

  fn lull(self, _key: Int, team: Team) -> Lull? { @rosters[team.position_in(@store)].lull() }

  fn sleeper(self, _key: Int, team: Team, lull: Lull, at: Size) -> SleepingWorker? {
    @rosters[team.position_in(@store)].sleeper(team, lull, at)
  }

  fn wait_of(self, _key: Int, seat: Seat) -> Wait? {
    @rosters[seat.team.position_in(@store)].wait_of(seat.number)
  }

  fn release(edit self, _key: Int, team: Team, waits: Map<Size, Bell>) -> Bool {
    @rosters[team.position_in(@store)].release(waits)
  }

  fn fallback_of(self, _key: Int, seat: Seat) -> Fallback? { @fallbacks.get(seat) }

  // A large term is slow to free, so that's left to the caller, once the lock is free.
  fn take_fallback(edit self, _key: Int, seat: Seat) -> Fallback? { @fallbacks.swap_remove(seat) }

  fn remember(edit self, _key: Int, id: NodeId, mention: Mention) { @mentions[id] = mention }

  fn recall(self, _key: Int, id: NodeId) -> Mention? { @mentions.get(id) }

  // If the variable is joined to another, this returns that one, to be marked in its place.
  fn mark_complete(edit self, _key: Int, variable: Variable) -> Variable? {
    word = @word(variable)
    edit page = @pages[variable.row()]
    if page.heir(word) is some(heir) { return heir }
    page.mark_complete(variable.slot())
    none
  }

  fn advance(edit self, key: Int, id: SnapshotId, stage: Stage) {
    @histories.advance(id, stage, @first_unused(key))
  }

  fn snapshots(self, _key: Int, stage: Stage) -> List<SnapshotId> { @histories.at_stage(stage) }

  fn has_changed(self, _key: Int, id: SnapshotId, variable: Variable) -> Bool {
    @histories.has_changed(id, variable.number)
  }

  fn end_snapshot(edit self, _key: Int, id: SnapshotId) { @histories.remove(id) }

  fn begin(edit self, _key: Int) -> AttemptId uses tasks {
    id = AttemptId.new()
    @attempts[id] = :running
    id
  }

  fn hold(edit self, key: Int, variable: Variable, standing: Standing, owner: Owner) -> Holding
      uses tasks {
    match @read(key, variable) {
      :unknown(stored) if stored == standing => {
        _ = @write(variable, :held(standing, owner))
        :held
      }
      :held(_, rival) => :busy(rival)
      :unknown(_) | :joined(_) | :bound(_) => :changed
    }
  }

  // A limit can stop its caller at any point from here on, but not partway through this.
  fn decide(edit self, _key: Int, id: AttemptId, take plan: Frozen<Plan>) -> Bool uses tasks {
    claim result or identical(self, old self)

    // The plan's waiters are woken, once each, just if it takes effect.
    claim every bell: Bell {
      rings(bell) == Int(result and (old plan).handover.due.has(bell))
    }

    claim identical(@waiting, old @waiting)

    if @attempts.get(id) is not some(:running) { return false }
    if not @histories.admits(:after(plan.after)) { return false }
    ring_all(plan.handover.due)
    @attempts[id] = :decided(plan)
    true
  }

  // Ends the hold of attempt `id` on the variable, if it still has one.
  fn settle(edit self, key: Int, variable: Variable, id: AttemptId, plan: Frozen<Plan>?)
      uses tasks {
    spec was_held = (old self).is_held_by(variable, id)

    // Only the first call does anything, so a variable is settled once.
    claim not @is_held_by(variable, id)
    claim was_held or identical(self, old self)

    // `decide` has woken all who had to be.
    claim ring never called

    // With no plan to follow, it binds nothing.
    claim if plan is none or not was_held {
      binds_nothing(old @pages, @pages) and identical(@waiting, old @waiting)
    }

    // Otherwise it writes what the plan says, and an heir takes in the waiters that it inherits.
    claim if was_held and plan is some(decided) {
      decided.unknowns.get(variable) is some(entry)
        and @has_written(variable, entry.cell)
        and if decided.handover.inherited.get(variable) is some(waiters) {
          @waiting.get(variable.number) is some(now) and now.covers(waiters)
        }
    }

    // Every other variable keeps its waiters, and so does this one if it's still an unknown.
    claim every number, waiters in old @waiting {
      @has_taken_in(number, waiters)
        or (number == variable.number
          and (binding_in(@pages, variable) is not none
            or (@waiting.get(number) is some(now) and now.covers(waiters))))
    }

    :held(standing, owner) = @read(key, variable) else return
    if owner.id != id { return }
    decided = plan else {
      _ = @write(variable, :unknown(standing))
      return
    }

    // If it stops being an unknown, the plan has woken its waiters or has a copy for its heir.
    cell = decided.unknowns[variable].cell
    if cell is not :unknown(_) { @histories.note(:after(decided.after), variable.number) }
    _ = @write(variable, cell)
    waiters = decided.handover.inherited.get(variable) else return
    @flag(variable, waited_flag)
    _ = @waiting.get_or_insert(variable.number, Waiters()).merge(waiters)
  }

  fn forget(edit self, _key: Int, id: AttemptId) { _ = @attempts.swap_remove(id) }

  fn progress(self, _key: Int, id: AttemptId) -> Progress {
    claim if result is :decided(plan) { identical(@plan_of(id), some(plan)) }

    @attempts.get(id) else :over
  }

  // Ends an attempt, unless it has been decided, and then this returns its plan.
  fn interrupt(edit self, _key: Int, id: AttemptId) -> Frozen<Plan>? {
    claim identical(result, (old self).plan_of(id))

    if @attempts.get(id) is some(:decided(plan)) { return plan }
    _ = @attempts.swap_remove(id)
    none
  }
}

fn Shard.word(self, variable: Variable) -> Word {
  claim @has(variable.number) and variable.store == @store and @word_of(variable.number) == result

  if variable.store != @store { panic("this variable belongs to another store") }
  page = @pages[variable.row()]
  if not page.has(variable) { panic("a variable is only passed to its own shard") }
  page.word(variable.slot())
}

fn Shard.flag(edit self, unknown: Variable, flags: u32) {
  proved require flags & kind_bits == 0
  claim if flags == waited_flag { @is_flagged(unknown.number) }
  claim only_flags_in(old self, self)

  word = @word(unknown)
  if not word.is_open() { panic("only an unknown is ever flagged") }
  prove word.plus(flags).has(waited_flag)
    == (word.has(waited_flag) or flags & waited_flag != 0) by bits
  prove word.plus(flags).is_open() and word.plus(flags).has_marks_of(word) by bits
  @pages[unknown.row()].set(unknown.slot(), word.plus(flags))
}

fn Shard.pass_on(edit self, heir: Variable, waiters: Waiters) {
  claim @is_flagged(heir.number) and @has_taken_in(heir.number, waiters)
  claim if (old @waiting).get(heir.number) is some(own) { @has_taken_in(heir.number, own) }
  claim every number: Size {
    number == heir.number or identical(@waiting.get(number), (old @waiting).get(number))
  }

  claim every bell: Bell {
    rings(bell) + listings(@waiting, bell) <= listings(old @waiting, bell) + waiters.count(bell)
  }

  claim only_flags_in(old self, self)

  @flag(heir, waited_flag)
  @waiting.get_or_insert(heir.number, Waiters()).absorb(waiters)
}

// If the variable stops being an unknown, this returns its waiters, to be woken or passed on.
fn Shard.write(edit self, variable: Variable, cell: Cell) -> Waiters? {
  claim variable.store == @store
  claim if cell is :unknown(_) | :held(_, _) { binds_nothing(old @pages, @pages) }
  claim @has_written(variable, cell)

  // If it stops being an unknown, its waiters are taken out and returned.
  claim if result is some(waiters) {
    cell.binding() is not none and identical((old @waiting).get(variable.number), some(waiters))
  }

  claim if result is none { identical(@waiting, old @waiting) }
  claim if (old self).knows_its_waiters() and cell.binding() is not none {
    not @waiting.has(variable.number)
  }

  claim every number: Size {
    number == variable.number or identical(@waiting.get(number), (old @waiting).get(number))
  }

  claim every bell: Bell {
    listings(@waiting, bell) + (result?.count(bell) else 0) == listings(old @waiting, bell)
  }

  claim cell.binding() is none or binding_in(@pages, variable) is not none
  claim cell is :held(_, _)
    or not (@word_of(variable.number) is some(word) and word.is_open() and word.has(held_flag))

  // An unknown gets the marks that `cell` has, and no other variable changes.
  claim @word_of(variable.number) is some(word) and (not word.is_open() or cell.has_marks_in(word))
  claim @pages.size == old @pages.size and every row, page in old @pages {
    @pages[row].words.size == page.words.size and every slot, bits in page.words {
      (row == variable.row() and slot == variable.slot()) or @pages[row].words[slot] == bits
    }
  }

  before = @word(variable)
  edit page = @pages[variable.row()]
  if not before.is_open() { panic("only an unknown is ever written") }
  if before.has(held_flag) { _ = @holders.swap_remove(variable.number) }
  if cell is :held(_, owner) { @holders[variable.number] = owner }

  // A hold is news too, since an heir may ring its bells before this variable has been settled.
  if before.has(waited_flag) and cell is not :unknown(_) { @watches.report(variable.number) }

  after = page.add(cell)
  if after.is_open() {
    spec flagged = after.plus(before.bits & waited_flag)
    prove flagged.has(held_flag) == after.has(held_flag)
      and (flagged.has(waited_flag) or not before.has(waited_flag)) by bits
    prove flagged.has_marks_of(after) and after.has_marks_of(flagged) by bits
    page.set(variable.slot(), after.plus(before.bits & waited_flag))
    return none
  }

  page.set(variable.slot(), after)
  if before.has(waited_flag) { @waiting.swap_remove(variable.number) } else { none }
}
