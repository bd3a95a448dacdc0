part of dataflow

// - `mismatch`: the two have different values, names or numbers of arguments.
// - `cycle`: one is an unknown that's inside the other, so it would have to contain itself.
pub type Reason = mismatch | cycle

// The first place, reading from the left, where two terms can't agree. `path` has the positions of
// the arguments that lead there. `left` and `right` are what each term has there, resolved with
// the bindings that the unification would have made up to that point.
pub data Clash { reason: Reason, path: List<Size>, left: Term, right: Term }

const max_bytes_shown = 200

pub Clash is Shown {
  fn text(self) -> Text {
    left = @left.abridged(max_bytes_shown)
    right = @right.abridged(max_bytes_shown)
    place = if @path.is_empty() { "" } else { " at {@path}" }
    match @reason {
      :mismatch => "{left} doesn't match {right}{place}"
      :cycle => "{left} can't equal {right}{place}, as it would contain itself"
    }
  }
}

// Binds unknowns so that the two terms agree. Other threads see all of its bindings arrive at once.
// If the terms can't agree, it fails and binds nothing.
pub fn unify(left: Term, right: Term) fails Clash uses Store, tasks {
  // A failed unification has committed nothing.
  tested claim if fails {
    Store.commit never returned true and Store.decide never returned true
  }

  if transact(Unification { left, right }) is some(clash) { fail clash }
}

type Unification { left: read Term, right: read Term }

Unification is Transaction {
  fn run(self, edit draft: Draft) -> Clash? uses Store, tasks {
    tested claim result is none or not draft.has_changes()

    clash = draft.unify(@left, @right)
    if clash is not none { draft.forget_changes() }
    clash
  }
}

// Two nodes of one shape, and how many of their arguments have been started on.
type NodePair { left: Frozen<Node>, right: Frozen<Node>, started: Size = 0 }

// What came of unifying the tops of two terms.
type Meeting = agreed | descend(NodePair) | refused(Reason)

fn Draft.unify(edit self, left: Term, right: Term) -> Clash? {
  var open = List<NodePair>(), visited = Visited<(NodeId, NodeId)> {}
  match @meet(left, right) {
    :agreed => return none
    :descend(nodes) => open.push(nodes)
    :refused(reason) => return @clash(reason, left, right)
  }

  while edit open.last() is some(parent) {
    at = parent.started
    if at == parent.left.args.size {
      _ = open.pop()
      continue
    }

    parent.started += 1
    match @meet(parent.left.args[at], parent.right.args[at]) {
      :agreed => {}
      :descend(nodes) => if visited.enter((nodes.left.id, nodes.right.id)) { open.push(nodes) }
      :refused(reason) => {
        clash = @clash(reason, parent.left.args[at], parent.right.args[at])
        return Clash { ..clash, path: open.map(nodes => Size(nodes.started - 1)) }
      }
    }
  }

  none
}

fn Draft.clash(edit self, reason: Reason, left: Term, right: Term) -> Clash {
  // A stale draft may hold a loop, through a binding that another thread has marked complete, and
  // then resolving wouldn't end. It can't be committed, so nobody sees this answer.
  if not @is_current() { return Clash { reason, path: [], left, right } }
  Clash { reason, path: [], left: @resolve(left), right: @resolve(right) }
}

fn Draft.meet(edit self, left: Term, right: Term) -> Meeting {
  match (@peek(left), @peek(right)) {
    (:unknown(a), :unknown(b)) => {
      if a != b { @join(a, b) }
      :agreed
    }
    (:unknown(variable), value) | (value, :unknown(variable)) => @assign(variable, value)
    (:node(a), :node(b)) => {
      if a.id == b.id { return :agreed }
      if a.has_shape_of(b) { :descend(NodePair { left: a, right: b }) } else { :refused(:mismatch) }
    }
    (a, b) => if is_same_leaf(a, b) { :agreed } else { :refused(:mismatch) }
  }
}

// A chain of joined variables is never rewritten, so it has to be kept short as it's made. Union by
// rank keeps it to the logarithm of their number. In a tie, the lower number stands for both.
fn Draft.join(edit self, a: Variable, b: Variable) {
  (rank_a, rank_b) = (@rank_of(a), @rank_of(b))
  a_stays = rank_a > rank_b or (rank_a == rank_b and a.number < b.number)
  (heir, other) = if a_stays { (a, b) } else { (b, a) }
  @set(other, :joined(heir))
  if rank_a == rank_b { @set(heir, :unknown(rank_a + 1)) }
}

fn Draft.rank_of(self, variable: Variable) -> Rank {
  :unknown(rank) = @unknowns[variable].cell else panic("only unknowns are joined")
  rank
}

fn Draft.assign(edit self, variable: Variable, take value: Term) -> Meeting {
  search = if value is :node(root) and not root.is_ground {
    @search(root, variable)
  } else {
    Search.no_unknowns
  }

  if search is :found { return :refused(:cycle) }
  @set(variable, :bound(Binding { value, is_complete: search is :no_unknowns }))
  :agreed
}

type Search = found | only_others | no_unknowns

// The occurs check. It leaves every unknown under `root` in the draft, so the commit notices if
// another thread has closed a loop through one of them.
fn Draft.search(edit self, root: Frozen<Node>, wanted: Variable) -> Search {
  var current = copy root, pending = List<Frozen<Node>>(), visited = Visited<NodeId> {}
  var outcome = Search.no_unknowns
  loop {
    for arg in current.args {
      top = @peek_incomplete(arg) else continue
      match top {
        :unknown(variable) => {
          if variable == wanted { return :found }
          outcome = :only_others
        }
        :node(inner) => if visited.enter(inner.id) { pending.push(inner) }
        :number(_) | :atom(_) => {}
      }
    }

    current = pending.pop() else return outcome
  }
}

// Like `peek`, but returns none if the term is known to have no unknowns.
fn Draft.peek_incomplete(edit self, term: Term) -> Term? {
  if term.is_ground() { return none }
  :unknown(variable) = term else return term
  match @follow(variable) {
    :unknown(last) => :unknown(last)
    :bound(binding) => if binding.is_complete { none } else { binding.value }
  }
}
