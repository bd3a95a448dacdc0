part of dataflow

// Sleeps until `term` has a value, and returns it as `peek` would. So a node's arguments may still
// be unknown. It makes the term needed. It fails if `timeout` runs out or the task is canceled
// first.
pub fn wait(term: Term, timeout: Duration = forever) -> Term fails tasks.CancelReason
    uses Store, tasks {
  top = peek(term)
  :unknown(variable) = top else return top
  bell = Bell.new()
  sleep_until(variable, bell, :await_value(bell), timeout, () => unknown_of(top) is none)
  peek(top)
}

// Sleeps until all of `term` is known, and returns it resolved. It waits for one unknown at a time,
// but makes each needed as soon as it finds it, so lazy producers work side by side. It fails as
// `wait` does.
pub fn wait_resolved(term: Term, timeout: Duration = forever) -> Term fails tasks.CancelReason
    uses Store, tasks {
  var missing = Deque<Term>(), visited = Visited<Piece> {}
  need_all(term, edit missing, edit visited)
  tasks.limit_waits(timeout, () => {
    while missing.pop_front() is some(unknown) {
      need_all(wait(unknown), edit missing, edit visited)
    }
  })

  resolve(term)
}

// A packed value has new nodes each time that it's read, so a walk also remembers its variable.
type Piece = node(NodeId) | variable(Variable)

// Makes each unknown in `term` needed, and adds it to `missing`.
fn need_all(term: Term, edit missing: Deque<Term>, edit visited: Visited<Piece>) {
  var pending: List<Term> = [term]
  while pending.pop() is some(next) {
    if next is :unknown(variable) and not visited.enter(:variable(variable)) { continue }
    top = peek(next)
    match top {
      :unknown(variable) => {
        send(variable, :need)
        missing.push_back(top)
      }
      :node(inner) => if not inner.is_ground() and visited.enter(:node(inner.id)) {
        for arg in reverse inner.args {
          if not arg.is_ground() { pending.push(arg) }
        }
      }
      :number(_) | :atom(_) => {}
    }
  }
}

// Sleeps until someone needs `term`, so that a producer only does the work that's asked for. It
// fails as `wait` does.
pub fn wait_needed(term: Term, timeout: Duration = forever) fails tasks.CancelReason
    uses Store, tasks {
  variable = unknown_of(term) else return
  bell = Bell.new()
  sleep_until(variable, bell, :await_need(bell), timeout, () => is_needed(term))
}

// Makes `term` needed, without waiting for its value. It doesn't touch a node's arguments.
pub fn need(term: Term) uses Store, tasks {
  if unknown_of(term) is some(variable) { send(variable, :need) }
}

// Returns whether `term` has a value, or it or an unknown that's joined to it has ever been passed
// to `wait` or `need`, or found by `wait_resolved`.
pub fn is_needed(term: Term) -> Bool uses Store, tasks {
  // Each `unknown_of` settles any commit that's still passing a need on to the variable.
  while unknown_of(term) is some(variable) {
    if Store.is_needed(variable.shard(), variable) is some(answer) { return answer }
  }

  true
}

// A task that gives up, or is stopped, mustn't be left among the waiters.
unique type Place { variable: Variable, bell: Bell } cleanup send(variable, :leave(bell))

fn sleep_until(
  variable: Variable,
  bell: Bell,
  request: Request,
  timeout: Duration,
  is_ready: nonblocking fn() -> Bool,
) {
  place = Place { variable, bell }
  send(variable, request)
  if not bell.wait_until(timeout, is_ready) { fail tasks.cancel_reason() else :timed_out }

  // Whoever made it ready has already taken the bell out.
  place.cancel_cleanup()
}

// Passes `request` to the waiters of the unknown that `variable` stands for now. If it has a value
// there are none, and nothing happens.
fn send(variable: Variable, request: Request) {
  var at = variable
  loop {
    match Store.tell_waiters(at.shard(), at, request) {
      :delivered => return
      :joined_to(next) => at = next
      :busy(owner) => _ = at.wait_out(owner)
    }
  }
}
