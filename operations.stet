// How a shard answers each of the store's operations, and what it promises of them.
//
// Stet needs all of a provider's methods in one block, so they're all here, in the port's order.
// Those that bind leave the work to binding.stet, and most others to one of the shard's fields.

part of dataflow

pub Shard is Store {
  // Making variables

  fn next_shard(edit self, _key: Int) -> Int {
    @last_dealt = (@last_dealt + 1) % shard_count
    @last_dealt
  }

  // Returns the first variable of a new block.
  fn next_block(edit self, key: Int) -> Variable {
    if @pages.is_empty() or @pages[@pages.size - 1].words.size == page_size {
      // The last page has probably got most of its values by now.
      if edit @pages.last() is some(full) {
        full.parts.shrink_to_fit()
        full.wide.shrink_to_fit()
      }

      number = (@pages.size * shard_count + key) * page_size
      @pages.push(Page { first: Variable { store: @store, number } })
    }

    edit page = @pages[@pages.size - 1]
    first = page.variable(page.words.size)
    page.words.grow_by(block_size, open_kind)
    first
  }

  // The shard's variables so far have lower numbers than this, and no later one will.
  fn first_unused(self, _key: Int) -> Size {
    page = @pages.last() else return 0
    page.first.number + page.words.size
  }

  // This is for code that mustn't use `tasks`, such as a fallback's.
  fn new_node_id(self, _key: Int) -> NodeId uses tasks { NodeId.new() }

  // Reading variables

  fn read(self, _key: Int, variable: Variable) -> Cell uses tasks {
    claim result.binding() == binding_in(@pages, variable)
    claim variable.store == @store
    claim every id: AttemptId {
      @is_held_by(variable, id) == (result is :held(_, owner) and owner.id == id)
    }

    claim if result.binding() is none {
      @word_of(variable.number) is some(word) and result.has_marks_in(word)
    }

    word = @word(variable)
    if word.is_open() and word.has(held_flag) {
      return :held(word.standing(), @holders[variable.number])
    }

    @pages[variable.row()].cell(word)
  }

  fn link(self, _key: Int, variable: Variable) -> Link {
    word = @word(variable)
    if word.is_open() {
      return if word.has(held_flag) { :held(@holders[variable.number]) } else { :unknown }
    }

    if @pages[variable.row()].heir(word) is some(heir) { :joined(heir) } else { :bound }
  }

  fn fill_in(self, _key: Int, home: PageNumber, term: Term) -> Filled? uses tasks {
    (try @pages.get(home.row())).fill_in(term)
  }

  // Like `read`, but exports an unknown that isn't held.
  fn export(edit self, key: Int, variable: Variable) -> Cell uses tasks {
    cell = @read(key, variable)
    if cell is :unknown(_) { @flag(variable, mentioned_flag | exported_flag) }
    cell
  }

  // Binding within one shard

  fn try_unify(
    edit self,
    _key: Int,
    home: PageNumber,
    left: Term,
    right: Term,
    news: [Sighting],
  ) -> Outcome uses tasks {
    // A trial that's refused leaves every variable, value, waiter and need as it was, and wakes
    // nobody.
    claim if result is not :agreed(_) {
      identical(self, Shard { ..old self, pages: @pages, trial: @trial })
        and @pages.size == old @pages.size
        and every row in 0..@pages.size { is_unchanged((old @pages)[row], @pages[row]) }
    }

    claim if result is not :agreed(_) { ring never called }

    // One that's accepted makes the terms agree.
    claim if result is :agreed(_) {
      @pages.get(home.row()) is some(page) and page.agrees(@trial, left.shape(), right.shape())
    }

    // Waiters follow its joins to an unknown, or are woken if those lead to a value.
    claim if result is :agreed(unrung) and (old self).knows_its_waiters() {
      every number, waiters in old @waiting {
        @has_handed_on(waiters, fate_on(@pages, number), unrung)
      }
    }

    claim if result is :agreed(unrung) { wakes_once(old @waiting, @waiting, unrung) }

    apply_trial(edit self, home, left, right, news)
  }

  // Commits a draft whose unknowns are all in this shard, unless one has changed or is held, or the
  // shard is frozen.
  fn commit(edit self, key: Int, unknowns: Map<Variable, Entry>) -> Bool uses tasks {
    claim result or identical(self, old self)
    claim if result {
      every variable, entry in unknowns { @has_written(variable, entry.cell) }
    }

    // Waiters follow the joins to an unknown, or are woken if those lead to a value.
    claim if result and (old self).knows_its_waiters() {
      every number, waiters in old @waiting {
        @has_handed_on(waiters, fate_in(unknowns, Variable { store: @store, number }), none)
      }
    }

    claim wakes_once(old @waiting, @waiting, none)

    apply_draft(edit self, key, unknowns)
  }

  // Binding across shards

  fn begin(edit self, _key: Int) -> AttemptId uses tasks {
    id = AttemptId.new()
    @attempts[id] = :running
    id
  }

  fn hold(edit self, key: Int, variable: Variable, standing: Standing, owner: Owner) -> Holding
      uses tasks {
    match @read(key, variable) {
      :unknown(stored) if stored == standing => {
        _ = @write(variable, :held(standing, owner))
        :held
      }
      :held(_, rival) => :busy(rival)
      :unknown(_) | :joined(_) | :bound(_) => :changed
    }
  }

  // A limit can stop its caller at any point from here on, but not partway through this.
  fn decide(edit self, _key: Int, id: AttemptId, take plan: Frozen<Plan>) -> Bool uses tasks {
    claim result or identical(self, old self)

    // The plan's waiters are woken, once each, just if it takes effect.
    claim every bell: Bell {
      rings(bell) == Int(result and (old plan).handover.due.has(bell))
    }

    claim identical(@waiting, old @waiting)

    accept_plan(edit self, id, plan)
  }

  // Ends the hold of attempt `id` on the variable, if it still has one.
  fn settle(edit self, key: Int, variable: Variable, id: AttemptId, plan: Frozen<Plan>?)
      uses tasks {
    spec was_held = (old self).is_held_by(variable, id)

    // Only the first call does anything, so a variable is settled once.
    claim not @is_held_by(variable, id)
    claim was_held or identical(self, old self)

    // `decide` has woken all who had to be.
    claim ring never called

    // With no plan to follow, it binds nothing.
    claim if plan is none or not was_held {
      binds_nothing(old @pages, @pages) and identical(@waiting, old @waiting)
    }

    // Otherwise it writes what the plan says, and an heir inherits the waiters that it was left.
    claim if was_held and plan is some(decided) {
      decided.unknowns.get(variable) is some(entry)
        and @has_written(variable, entry.cell)
        and if decided.handover.inherited.get(variable) is some(waiters) {
          @waiting.get(variable.number) is some(now) and now.has_inherited(waiters)
        }
    }

    // Every other variable keeps its waiters, and so does this one if it's still an unknown.
    claim every number, waiters in old @waiting {
      @has_inherited_and_woken(number, waiters)
        or (number == variable.number
          and (binding_in(@pages, variable) is not none
            or (@waiting.get(number) is some(now) and now.has_inherited(waiters))))
    }

    apply_plan(edit self, key, variable, id, plan)
  }

  fn forget(edit self, _key: Int, id: AttemptId) { _ = @attempts.swap_remove(id) }

  fn progress(self, _key: Int, id: AttemptId) -> Progress {
    claim if result is :decided(plan) { identical(@plan_of(id), some(plan)) }

    @attempts.get(id) else :over
  }

  // Ends an attempt, unless it has been decided, and then this returns its plan.
  fn interrupt(edit self, _key: Int, id: AttemptId) -> Frozen<Plan>? {
    claim identical(result, (old self).plan_of(id))

    if @attempts.get(id) is some(:decided(plan)) { return plan }
    _ = @attempts.swap_remove(id)
    none
  }

  // Waiters

  fn tell_waiters(edit self, key: Int, variable: Variable, request: Request) -> Delivery
      uses tasks {
    claim result is :delivered or identical(self, old self)
    claim every number: Size {
      number == variable.number or identical(@waiting.get(number), (old @waiting).get(number))
    }

    // Nobody is lost unless someone leaves, and a held variable's waiters stay as its plan has
    // them.
    claim request is :leave(_)
      or every number, waiters in old @waiting { @has_inherited_and_woken(number, waiters) }
    claim every id: AttemptId {
      result is :busy(_) or not (old self).is_held_by(variable, id)
    }

    // A wait for a value is only accepted if it's now listed, or the value has come.
    claim if result is :delivered and request is :await_value(bell) {
      if binding_in(@pages, variable) is some(value) {
        value is not :variable(_, _)
      } else {
        @waiting.get(variable.number)?.count(bell) is some(1..=2)
      }
    }

    match @link(key, variable) {
      :held(owner) => return :busy(owner)
      :joined(next) => return :joined_to(next)
      :bound => {}
      :unknown => {
        @flag(variable, waited_flag)
        @waiting.get_or_insert(variable.number, Waiters()).handle(request)
      }
    }

    :delivered
  }

  fn waiters_of(self, _key: Int, variable: Variable) -> Waiters? { @waiting.get(variable.number) }

  fn need_of(self, _key: Int, variable: Variable) -> Waiters? {
    @waiting.get(variable.number)?.need_only()
  }

  // Returns none if the variable is no longer an unknown.
  fn is_needed(self, _key: Int, variable: Variable) -> Bool? {
    if not @word(variable).is_open() { return none }
    @waiting.get(variable.number) is some(waiters) and waiters.is_needed
  }

  // News of the unknowns that a task waits on

  // This follows a request to wait for the variable's value. If the variable has changed since,
  // that's news at once.
  fn watch(edit self, key: Int, variable: Variable, bell: Bell) {
    if @link(key, variable) is :unknown and @waiting.has(variable.number) {
      @watches.add(bell, variable.number)
    } else {
      @watches.add_news(bell, variable.number)
    }
  }

  fn unwatch(edit self, _key: Int, variable: Variable, bell: Bell) {
    @watches.remove(bell, variable.number)
  }

  fn peek_news(self, _key: Int, bell: Bell) -> List<Variable> {
    @watches.peek_news(bell).map(number => Variable { store: @store, number })
  }

  fn take_news(edit self, _key: Int, bell: Bell) -> List<Variable> {
    @watches.take_news(bell).map(number => Variable { store: @store, number })
  }

  // What's known of large nodes and complete values

  fn remember(edit self, _key: Int, id: NodeId, mention: Mention) { @mentions[id] = mention }

  fn recall(self, _key: Int, id: NodeId) -> Mention? { @mentions.get(id) }

  // If the variable is joined to another, this returns that one, to be marked in its place.
  fn mark_complete(edit self, _key: Int, variable: Variable) -> Variable? {
    word = @word(variable)
    edit page = @pages[variable.row()]
    if page.heir(word) is some(heir) { return heir }
    page.mark_complete(variable.slot())
    none
  }

  // Reading the store as it was

  fn advance(edit self, key: Int, id: SnapshotId, stage: Stage) {
    @histories.advance(id, stage, @first_unused(key))
  }

  fn snapshots(self, _key: Int, stage: Stage) -> List<SnapshotId> { @histories.at_stage(stage) }

  fn has_changed(self, _key: Int, id: SnapshotId, variable: Variable) -> Bool {
    @histories.has_changed(id, variable.number)
  }

  fn end_snapshot(edit self, _key: Int, id: SnapshotId) { @histories.remove(id) }

  // Pausing a stream's Writer

  fn add_block(edit self, _key: Int, first: Variable, stream: StreamId, position: Size) {
    @gates.add_block(first.block(), Stretch { stream: stream.number, position })
  }

  // Returns the stream that a Writer made the variable for, and its block's position there.
  fn stream_of(self, _key: Int, variable: Variable) -> (StreamId, Size)? {
    stretch = try @gates.stretch_of(variable.block())
    (Variable { store: @store, number: stretch.stream }, stretch.position)
  }

  fn arrive(edit self, _key: Int, stream: StreamId) -> List<Pause> { @gates.arrive(stream.number) }

  fn arrivals(self, _key: Int, stream: StreamId) -> Size { @gates.arrivals(stream.number) }

  fn has_pause(self, _key: Int, stream: StreamId, pause: Pause) -> Bool {
    @gates.has_pause(stream.number, pause)
  }

  fn add_pause(edit self, _key: Int, stream: StreamId) -> Pause uses tasks {
    pause = Pause()
    @gates.add_pause(stream.number, pause)
    pause
  }

  fn remove_pause(edit self, _key: Int, stream: StreamId, pause: Pause) {
    @gates.remove_pause(stream.number, pause)
  }

  // Teams' rosters

  fn add_team(edit self, key: Int) -> Team uses tasks {
    @rosters.push(Roster {})
    Team { store: @store, shard: key, position: @rosters.size - 1, quiet: tasks.Notify.new() }
  }

  fn enroll(
    edit self,
    _key: Int,
    team: Team,
    take name: Text,
    owes: Variable?,
    take fallback: Fallback?,
  ) -> Seat {
    has_fallback = fallback is not none
    number = @rosters[team.position_in(@store)].enroll(name, owes, has_fallback)
    seat = Seat { team, number, has_fallback }
    if take fallback is some(given) { @fallbacks[seat] = given }
    seat
  }

  fn tell_roster(edit self, _key: Int, seat: Seat, take event: Event) -> Phase uses tasks {
    edit roster = @rosters[seat.team.position_in(@store)]
    lull = roster.lull()
    before = roster.handle(seat.number, event)
    if roster.lull() is some(now) and now != lull { seat.team.quiet.wake_all() }
    before
  }

  fn lull(self, _key: Int, team: Team) -> Lull? { @rosters[team.position_in(@store)].lull() }

  fn sleeper(self, _key: Int, team: Team, lull: Lull, at: Size) -> SleepingWorker? {
    @rosters[team.position_in(@store)].sleeper(team, lull, at)
  }

  fn wait_of(self, _key: Int, seat: Seat) -> Wait? {
    @rosters[seat.team.position_in(@store)].wait_of(seat.number)
  }

  fn release(edit self, _key: Int, team: Team, waits: Map<Size, Bell>) -> Bool {
    @rosters[team.position_in(@store)].release(waits)
  }

  // Workers' fallbacks

  fn fallback_of(self, _key: Int, seat: Seat) -> Fallback? { @fallbacks.get(seat) }

  // A large term is slow to free, so that's left to the caller, once the lock is free.
  fn take_fallback(edit self, _key: Int, seat: Seat) -> Fallback? { @fallbacks.swap_remove(seat) }
}
