part of dataflow

// Sleeps until `term` has a value, and returns it as `peek` would. So a node's arguments may still
// be unknown. It makes the term needed. It fails if `timeout` runs out or the task is canceled
// first.
pub fn wait(term: Term, timeout: Duration = forever) -> Term fails tasks.CancelReason
    uses Store, tasks {
  top = peek(term)
  :unknown(variable) = top else return top
  bell = Bell.new()
  sleep_on(variable, bell, :await_value(bell), () => {
    bell.wait_until(timeout, () => unknown_of(top) is none)
  })

  peek(top)
}

// Sleeps until all of `term` is known, and returns it resolved. Meanwhile each unknown that turns
// up in it is made needed, so lazy producers work side by side. It fails as `wait` does, even if a
// writer keeps it too busy to sleep.
pub fn wait_resolved(term: Term, timeout: Duration = forever) -> Term fails tasks.CancelReason
    uses Store, tasks {
  var vigil = Vigil { bell: Bell.new() }
  tasks.limit_waits(timeout, () => vigil.keep(term, _ => {}, () => {}))
  resolve(term)
}

// A wait for all of a term. Its one bell is on each of the unknowns that it has found.
type Vigil {
  bell: Bell,
  walk: Walk = Walk {},
  horizon: Horizon = Horizon {},
  // Those unknowns, by their shards. Only a shard that has some is a key.
  watched: Map<Int, Map<Variable, Watch>> = Map(),
}

// Like a Place, for an unknown that's also watched.
unique type Watch { variable: Variable, bell: Bell } cleanup end_watch(variable, bell)

fn end_watch(variable: Variable, bell: Bell) {
  Store.unwatch(variable.shard(), variable, bell)
  send(variable, :leave(bell))
}

// Returns once no unknown is left in `term`. It calls `when_idle` each time that it has made them
// all needed, before it waits for news, and `when_busy` now and then during a long walk.
fn Vigil.keep<E>(edit self, term: Term, when_idle: fn(Vigil) fails E, when_busy: fn() fails E)
    fails E | tasks.CancelReason {
  @walk.add(term)
  @finish_walk(when_busy)
  while not @watched.is_empty() {
    when_idle(self)
    was_late = @horizon.is_late
    var news = List<Variable>()
    has_news = @bell.wait_until(forever, () => {
      news.append(@take_news())
      not news.is_empty()
    })

    @follow_up(news)
    @finish_walk(when_busy)

    // News that leaves an unknown may never stop coming, so a late call only takes it once.
    if (was_late or not has_news) and not @watched.is_empty() { fail why_interrupted() }
  }
}

// A walk may never get to the end of a stream, so it stops for news as it goes. That's seldom
// enough that asking every shard costs less than the walk.
fn Vigil.finish_walk<E>(edit self, when_busy: fn() fails E) fails E | tasks.CancelReason {
  loop {
    for _ in 0..shard_count { @look_at(@walk.next() else return) }
    when_busy()
    @follow_up(@take_news())
  }
}

fn Vigil.take_news(self) -> List<Variable> {
  var news = List<Variable>()
  for key, _ in @watched { news.append(Store.take_news(key, @bell)) }
  news
}

fn Vigil.follow_up(edit self, news: [Variable]) fails tasks.CancelReason {
  for variable in news {
    edit in_shard = @watched[variable.shard()]
    ended = in_shard.swap_remove(variable) else panic("news only comes of a watch")
    if in_shard.is_empty() { _ = @watched.swap_remove(variable.shard()) }
    @look_at(variable)

    // A value has taken the bell out, or else the unknown that has it now is watched.
    ended.cancel_cleanup()
  }
}

// Adds the variable's value to the walk, or else waits on the unknown that it stands for.
fn Vigil.look_at(edit self, variable: Variable) fails tasks.CancelReason {
  top = peek(:unknown(variable))
  @horizon.check(variable)
  :unknown(unknown) = top else return @walk.add(top)
  edit in_shard = @watched.get_or_insert(unknown.shard(), Map())
  if in_shard.has(unknown) { return }
  in_shard[unknown] = Watch { variable: unknown, bell: @bell }
  send(unknown, :await_value(@bell))
  Store.watch(unknown.shard(), unknown, @bell)
}

// A walk whose time is up goes on, since a term that's known is returned even then. But it may
// never get to the end of one that's growing. If it meets a variable that was made after the time
// ran out, then the term wasn't known in time.
type Horizon {
  is_late: Bool = false,
  // For each shard that it has been to since then, the first number that was still unused.
  ends: Map<Int, Size> = Map(),
}

fn Horizon.check(edit self, variable: Variable) fails tasks.CancelReason {
  // A cancel only arrives at a yield, but a canceled unit of work that keeps yielding is stopped.
  @is_late = @is_late or tasks.is_canceled() or not tasks.yield_now()
  if not @is_late { return }
  key = variable.shard()
  if variable.number >= @ends.get_or_insert_by(key, () => Store.first_unused(key)) {
    fail why_interrupted()
  }
}

// Sleeps until someone needs `term`, so that a producer only does the work that's asked for. It
// fails as `wait` does.
pub fn wait_needed(term: Term, timeout: Duration = forever) fails tasks.CancelReason
    uses Store, tasks {
  variable = unknown_of(term) else return
  bell = Bell.new()
  sleep_on(variable, bell, :await_need(bell), () => bell.wait_until(timeout, () => is_needed(term)))
}

// Makes `term` needed, without waiting for its value. It doesn't touch a node's arguments.
pub fn need(term: Term) uses Store, tasks {
  if unknown_of(term) is some(variable) { send(variable, :need) }
}

// Returns whether `term` has a value, or it or an unknown that's joined to it has ever been passed
// to `wait` or `need`, or found by `wait_resolved`.
pub fn is_needed(term: Term) -> Bool uses Store, tasks {
  // Each `unknown_of` settles any commit that's still passing a need on to the variable.
  while unknown_of(term) is some(variable) {
    if Store.is_needed(variable.shard(), variable) is some(answer) { return answer }
  }

  true
}

// A task that gives up, or is stopped, mustn't be left among the waiters.
unique type Place { variable: Variable, bell: Bell } cleanup send(variable, :leave(bell))

// Has `request` put the bell among the variable's waiters, for as long as `sleep` takes. That
// returns whether the wait was answered.
inline fn sleep_on<E>(variable: Variable, bell: Bell, request: Request, sleep: fn() -> Bool fails E)
    fails E | tasks.CancelReason {
  place = Place { variable, bell }
  send(variable, request)
  if not sleep() { fail why_interrupted() }

  // Whoever answered it has already taken the bell out.
  place.cancel_cleanup()
}

// A wait that ends with no answer has been canceled, or else its own time has run out.
fn why_interrupted() -> tasks.CancelReason { tasks.cancel_reason() else :timed_out }

// Passes `request` to the waiters of the unknown that `variable` stands for now. If it has a value
// there are none, and nothing happens.
fn send(variable: Variable, request: Request) {
  var at = variable
  loop {
    match Store.tell_waiters(at.shard(), at, request) {
      :delivered => return
      :joined_to(next) => at = next
      :busy(owner) => _ = at.wait_out(owner)
    }
  }
}
