part of dataflow

// Sleeps until `term` has a value, and returns it as `peek` would. So a node's arguments may still
// be unknown. It makes the term needed. It fails if `timeout` runs out or the task is canceled
// first.
pub fn wait(term: Term, timeout: Duration = forever) -> Term fails tasks.CancelReason
    uses Store, tasks {
  top = peek(term)
  :unknown(variable) = top else return top
  bell = Bell.new()
  sleep_until(variable, bell, :await_value(bell), timeout, () => unknown_of(top) is none)
  peek(top)
}

// Sleeps until all of `term` is known, and returns it resolved. It waits for one unknown at a time,
// but makes each needed as soon as it finds it, so lazy producers work side by side. It fails as
// `wait` does, even if a writer keeps it too busy to sleep.
pub fn wait_resolved(term: Term, timeout: Duration = forever) -> Term fails tasks.CancelReason
    uses Store, tasks {
  var missing = Deque<Term>(), visited = Visited<Piece> {}, horizon = Horizon {}
  tasks.limit_waits(timeout, () => {
    need_all(term, edit missing, edit visited, edit horizon)
    while missing.pop_front() is some(unknown) {
      need_all(wait(unknown), edit missing, edit visited, edit horizon)
    }
  })

  resolve(term)
}

// A packed value has new nodes each time that it's read, so a walk also remembers its variable.
type Piece = node(NodeId) | variable(Variable)

// Makes each unknown in `term` needed, and adds it to `missing`.
fn need_all(
  term: Term,
  edit missing: Deque<Term>,
  edit visited: Visited<Piece>,
  edit horizon: Horizon,
) {
  var pending: List<Term> = [term]
  while pending.pop() is some(next) {
    if next is :unknown(variable) and not visited.enter(:variable(variable)) { continue }
    top = peek(next)
    if next is :unknown(variable) { horizon.check(variable) }
    match top {
      :unknown(variable) => {
        send(variable, :need)
        missing.push_back(top)
      }
      :node(inner) => if not inner.is_ground() and visited.enter(:node(inner.id)) {
        for arg in reverse inner.args {
          if not arg.is_ground() { pending.push(arg) }
        }
      }
      :number(_) | :atom(_) => {}
    }
  }
}

// A walk whose time is up goes on, since a term that's known is returned even then. But it may
// never get to the end of one that's growing. If it meets a variable that was made after the time
// ran out, then the term wasn't known in time.
type Horizon {
  is_late: Bool = false,
  // For each shard that it has been to since then, the first number that was still unused.
  ends: Map<Int, Size> = Map(),
}

fn Horizon.check(edit self, variable: Variable) fails tasks.CancelReason {
  // A cancel only arrives at a yield, but a canceled unit of work that keeps yielding is stopped.
  @is_late = @is_late or tasks.is_canceled() or not tasks.yield_now()
  if not @is_late { return }
  key = variable.shard()
  if variable.number >= @ends.get_or_insert_by(key, () => Store.first_unused(key)) {
    fail tasks.cancel_reason() else :timed_out
  }
}

// Sleeps until someone needs `term`, so that a producer only does the work that's asked for. It
// fails as `wait` does.
pub fn wait_needed(term: Term, timeout: Duration = forever) fails tasks.CancelReason
    uses Store, tasks {
  variable = unknown_of(term) else return
  bell = Bell.new()
  sleep_until(variable, bell, :await_need(bell), timeout, () => is_needed(term))
}

// Makes `term` needed, without waiting for its value. It doesn't touch a node's arguments.
pub fn need(term: Term) uses Store, tasks {
  if unknown_of(term) is some(variable) { send(variable, :need) }
}

// Returns whether `term` has a value, or it or an unknown that's joined to it has ever been passed
// to `wait` or `need`, or found by `wait_resolved`.
pub fn is_needed(term: Term) -> Bool uses Store, tasks {
  // Each `unknown_of` settles any commit that's still passing a need on to the variable.
  while unknown_of(term) is some(variable) {
    if Store.is_needed(variable.shard(), variable) is some(answer) { return answer }
  }

  true
}

// A task that gives up, or is stopped, mustn't be left among the waiters.
unique type Place { variable: Variable, bell: Bell } cleanup send(variable, :leave(bell))

fn sleep_until(
  variable: Variable,
  bell: Bell,
  request: Request,
  timeout: Duration,
  is_ready: nonblocking fn() -> Bool,
) {
  place = Place { variable, bell }
  send(variable, request)
  if not bell.wait_until(timeout, is_ready) { fail tasks.cancel_reason() else :timed_out }

  // Whoever made it ready has already taken the bell out.
  place.cancel_cleanup()
}

// Passes `request` to the waiters of the unknown that `variable` stands for now. If it has a value
// there are none, and nothing happens.
fn send(variable: Variable, request: Request) {
  var at = variable
  loop {
    match Store.tell_waiters(at.shard(), at, request) {
      :delivered => return
      :joined_to(next) => at = next
      :busy(owner) => _ = at.wait_out(owner)
    }
  }
}
