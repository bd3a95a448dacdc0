// Helpers for the tests of every part.

import sim

fn pair(left: Term, right: Term) -> Term { node("pair", [left, right]) }

fn list_of(item: Term) -> Term { node("list", [item]) }

// Returns list(list(…(leaf))), which is deeper than a stack could recurse.
fn deep(leaf: Term) -> Term {
  var term = copy leaf
  for _ in 0..100_000 { term = list_of(term) }
  term
}

// Returns a tree with 2^100 leaves, made of 100 nodes.
fn doubled(leaf: Term) -> Term {
  var term = copy leaf
  for _ in 0..100 { term = pair(term, term) }
  term
}

fn unknowns(count: Size) -> List<Term> {
  var supply = Supply()
  List.filled_by(count, _ => supply.fresh())
}

// A call has one path for unknowns that share a page, and another for those that don't.
type Layout = together | apart

fn unknowns_in(layout: Layout, count: Size) -> List<Term> {
  if layout == :together { unknowns(count) } else { List.filled_by(count, _ => unknowns(1)[0]) }
}

fn variable_of(term: Term) -> Variable {
  :unknown(variable) = term else panic("{term} isn't a variable")
  variable
}

fn args_of(term: Term) -> List<Term> {
  :node(inner) = term else panic("{term} isn't a node")
  inner.args
}

fn bind_directly(unknown: Term, value: Term) {
  variable = variable_of(unknown)
  cell: Cell = if value is :unknown(next) {
    :joined(next)
  } else {
    :bound(Binding { value, is_complete: false })
  }

  expect Store.commit(
    variable.shard(),
    Map.of_pairs([(variable, Entry { standing: Standing {}, cell })]),
  )
}

fn clash_of(left: Term, right: Term) -> Clash? {
  unify(left, right) catch clash { return clash }
  none
}

// Lets every other task run until it's asleep.
fn let_others_run() { _ = tasks.sleep(1s) }

// Runs `act` while a task listens to each bell, and returns how often each one rang.
fn count_rings(bells: [Bell], act: fn()) -> List<Int> {
  (_, counts) = tasks.race(
    () => {
      let_others_run()
      act()
      let_others_run()
    },
    () => tasks.map(bells, bell => {
      var count = 0
      while bell.wait() is :woke { count += 1 }
      count
    }),
  )
  counts
}

fn bell_for_value(unknown: Term) -> Bell {
  bell = Bell.new()
  send(variable_of(unknown), :await_value(bell))
  bell
}

fn bell_for_need(unknown: Term) -> Bell {
  bell = Bell.new()
  send(variable_of(unknown), :await_need(bell))
  bell
}

// Runs a unification up to the point where it holds its unknowns, and hasn't decided.
fn hold_for(left: Term, right: Term, patience: Size = 3) -> (Attempt, Map<Variable, Entry>) {
  attempt = Attempt.begin(variable_of(unknowns(1)[0]), Patience(patience))
  var draft = Draft { view: :holding(attempt.owner) }
  expect draft.unify(left, right) is none
  (attempt, draft.unknowns)
}

// A call that asks for this much patience stands for one of any length.
const long_patience = 40_000

// Returns how many operations of the store `act` spent on waiting for other calls.
fn looks_in(act: fn()) -> Size {
  (progress, pauses) = (Store.progress.calls.size, Store.has_pause.calls.size)
  act()
  Store.progress.calls.size - progress + Store.has_pause.calls.size - pauses
}

// Returns whether the calls in `act` were all done by trials.
fn needs_no_draft(act: fn() fails Clash) -> Bool {
  (reads, commits) = (Store.read.calls.size, Store.commit.calls.size + Store.decide.calls.size)
  act()
  Store.read.calls.size == reads and Store.commit.calls.size + Store.decide.calls.size == commits
}

fn wide(first: Term) -> Term {
  node("row", List.filled(1, first) + List.filled(max_packed_weight, Term.number(0)))
}

// The ways that a unification can run. Each has its own code to keep the marks and the waiters.
type Route = usual | draft | locked_draft

// Returns whether the terms agree.
fn unify_by(route: Route, left: Term, right: Term, home: Variable) -> Bool {
  clash = match route {
    :usual => clash_of(left, right)
    :draft => transact(Unification { left, right })
    :locked_draft => transact_locked(Unification { left, right }, home, Patience(1))
  }

  clash is none
}

fn draw_route() -> Route {
  sim.one_of([Route.usual, :usual, :usual, :draft, :locked_draft])
}

// Like `unify_by` on any route, but the call may also be stopped for good, at any point after its
// bindings have taken effect. A limit can stop its cleanup too, so that doesn't run.
fn unify_or_be_stopped(left: Term, right: Term, home: Variable) -> Bool {
  if Sim.below(3) > 0 { return unify_by(draw_route(), left, right, home) }
  attempt = Attempt.begin(home, Patience(1))
  var draft = Draft { view: :holding(attempt.owner) }
  if draft.unify(left, right) is not none { return false }
  expect attempt.decide(draft.unknowns)
  for variable in draft.unknowns.keys().first_items(Sim.below(3)) {
    expect variable.try_settle(attempt.owner)
  }

  attempt.cancel_cleanup()
  true
}

// The ways that a call's time can be up before it starts.
type Ending = own_timeout | outer_deadline | canceled

// Runs `act` once the time is up, and passes it the timeout to use.
fn when_too_late(ending: Ending, act: concurrent fn(Duration) fails tasks.CancelReason) {
  match ending {
    :own_timeout => act(0s)
    :outer_deadline => tasks.limit_waits(0s, () => act(forever))
    :canceled => tasks.cancel_when(
      () => {
        _ = tasks.sleep(forever)
        act(forever)
      },
      () => {},
    )
  }
}

fn Ending.reason(self) -> tasks.CancelReason {
  if self == :canceled { :by_sibling } else { :timed_out }
}

fn wait_as(edit worker: Worker, awaited: Awaited, term: Term, timeout: Duration = forever) {
  match awaited {
    :value => _ = worker.wait(term, timeout)
    :whole => _ = worker.wait_resolved(list_of(term), timeout)
    :need => worker.wait_needed(term, timeout)
  }
}

fn lines(report: Report) -> List<Text> {
  report.blocked.map(each => "{each.name} {each.awaited} {each.unknowns}")
}

fn names(workers: [Blocked]) -> Text { workers.map(each => each.name).join(" ") }

fn cause_names(report: Report) -> List<Text> { report.causes.map(group => names(group)) }

fn expect_no_waiters(terms: [Term]) {
  for variable in terms.map(term => variable_of(term)) {
    if Store.waiters_of(variable.shard(), variable) is some(waiters) {
      var only_needed = Waiters()
      only_needed.handle(:need)
      expect waiters == only_needed
    }
  }
}

// Adds links to a stream. Each has an unknown marker, and items that are slower to read than to
// write.
type Grower { tail: Term, layout: Layout, supply: Supply = Supply(), markers: List<Term> = [] }

fn Grower.grow(edit self) {
  if @layout == :apart { @supply = Supply() }
  (marker, rest) = (@supply.fresh(), @supply.fresh())
  items = List.filled_by(8, _ => @supply.fresh())
  unify(node("row", items), node("row", List.filled(8, Term.number(0))))
  unify(@tail, node("cons", [node("row", [marker] + items), rest]))
  @markers.push(marker)
  @tail = rest
}
