part of dataflow

// - `mismatch`: the two have different values, names or numbers of arguments.
// - `cycle`: one is an unknown that's inside the other, so it would have to contain itself.
pub type Reason = mismatch | cycle

// The first place, reading from the left, where two terms can't agree. `path` has the positions of
// the arguments that lead there. `left` and `right` are what each term has there, resolved with
// the bindings that the unification would have made up to that point.
pub data Clash { reason: Reason, path: List<Size>, left: Term, right: Term }

const max_bytes_shown = 200

pub Clash is Shown {
  fn text(self) -> Text {
    (left, right) = (@left.shown_beside(@right), @right.shown_beside(@left))
    place = if @path.is_empty() { "" } else { " at {@path}" }
    match @reason {
      :mismatch => "{left} doesn't match {right}{place}"
      :cycle => "{left} can't equal {right}{place}, as it would contain itself"
    }
  }
}

fn Term.shown_beside(self, other: Term) -> Text {
  match (self, other) {
    (:atom(name), :number(number)) if name == "{number}" => "the atom {name}"
    (:number(number), :atom(name)) if name == "{number}" => "the number {name}"
    else => @abridged(max_bytes_shown)
  }
}

// Binds unknowns so that the two terms agree. Other threads see all of its bindings arrive at once.
// If the terms can't agree, it fails and binds nothing.
pub fn unify(left: Term, right: Term) fails Clash uses Store, tasks {
  // A failed unification has committed nothing.
  claim if fails {
    Store.commit never returned true
      and Store.decide never returned true
      and Store.try_unify never returned :agreed(_)
  }

  // One that succeeds has had these two terms accepted by a trial, or has left them to a draft.
  claim if succeeds {
    (any Store.try_unify(_, _, a, b, _) returned :agreed(_) { identical((a, b), (left, right)) })
      or any unify_on_draft(a, b, _) returned _ { identical((a, b), (left, right)) }
  }

  // If a trial leaves a bell to be rung, it is.
  claim after Store.try_unify(_) returned :agreed(some(bell)) { ring(bell) called }

  // It may finish another thread's commit. These three only follow a plan that was accepted.
  claim never uses Store.settle except [finish, Variable.try_settle, Variable.wait_out]

  // It neither adds nor removes a waiter, and makes nothing needed.
  claim never uses Store.tell_waiters

  unify_with(:unhurried, left, right)
}

inline fn unify_with(haste: Haste, left: Term, right: Term) {
  match unify_by_trials(left, right) {
    :agreed(unrung) => if unrung is some(bell) {
      wake = Wake { bell }
      _ = take wake
    }
    :clashed(clash) => fail clash
    :snagged(_) => unify_on_draft(left, right, haste)
  }
}

// A task that's over a limit isn't stopped until it has had the chance to build one of these from
// what the store returned. So the bell is always rung.
unique type Wake { bell: Bell } cleanup ring(bell)

fn unify_on_draft(left: Term, right: Term, haste: Haste = :unhurried) {
  if transact(Unification { left, right, haste }) is some(clash) { fail clash }
}

type Unification { left: read Term, right: read Term, haste: Haste = :unhurried }

Unification is Transaction {
  fn terms(self) -> List<Term> { [@left, @right] }

  fn haste(self) -> Haste { @haste }

  fn run(self, edit draft: Draft) -> Clash? uses Store, tasks {
    claim if result is none {
      draft.agrees(@left.shape(), @right.shape())
    } else {
      not draft.has_changes() and draft.findings.is_empty()
    }

    clash = draft.unify(@left, @right)
    if clash is not none { draft.forget_changes() }
    clash
  }
}

// Two nodes of one shape, and how many of their arguments have been started on.
type NodePair { left: Frozen<Node>, right: Frozen<Node>, started: Size = 0 }

spec fn NodePair.is_mistaken_for(self, other: NodePair) -> Bool {
  (@left.id == other.left.id and @left.shape() != other.left.shape())
    or (@right.id == other.right.id and @right.shape() != other.right.shape())
}

// What came of unifying the tops of two terms.
type Meeting = agreed | descend(NodePair) | refused(Reason)

fn Draft.unify(edit self, left: Term, right: Term) -> Clash? {
  claim if result is none { @agrees(left.shape(), right.shape()) }

  var open = List<NodePair>(), visited = Visited<(NodeId, NodeId)> {}
  match @meet(left, right) {
    :agreed => return none
    :descend(nodes) => open.push(nodes)
    :refused(reason) => return @clash(reason, left, right)
  }

  // Each pair of nodes that has ever been open.
  spec var met: List<NodePair> = open
  while edit open.last() is some(parent) {
    invariant met.size > 0
      and @agrees(left.shape(), met[0].left.shape())
      and @agrees(right.shape(), met[0].right.shape())
    invariant every key in visited.keys {
      any nodes in met { key == (nodes.left.id, nodes.right.id) }
    }

    invariant every nodes in met { has_same_top(nodes.left.shape(), nodes.right.shape()) }
    invariant every nodes in met {
      every n in 0..nodes.left.args.size {
        is_to_do(open, nodes, n)
          or @links(met, nodes.left.args[n].shape(), nodes.right.args[n].shape())
      }
    }

    at = parent.started
    if at == parent.left.args.size {
      _ = open.pop()
      continue
    }

    parent.started += 1
    match @meet(parent.left.args[at], parent.right.args[at]) {
      :agreed => {}
      :descend(nodes) => {
        @has_mixed_nodes =
          proof_only(@has_mixed_nodes or any other in met { nodes.is_mistaken_for(other) })
        if visited.enter((nodes.left.id, nodes.right.id)) {
          spec met = met + [nodes]
          open.push(nodes)
        }
      }
      :refused(reason) => {
        clash = @clash(reason, parent.left.args[at], parent.right.args[at])
        return Clash { ..clash, path: open.map(nodes => Size(nodes.started - 1)) }
      }
    }
  }

  proof linked_nodes_agree(self, met)
  none
}

fn Draft.clash(edit self, reason: Reason, left: Term, right: Term) -> Clash {
  Clash { reason, path: [], left: @resolve(left), right: @resolve(right) }
}

fn Draft.meet(edit self, left: Term, right: Term) -> Meeting {
  claim @builds_on(old self)
  claim match result {
    :agreed => @agrees(left.shape(), right.shape())
    :descend(nodes) => nodes.started == 0
      and has_same_top(nodes.left.shape(), nodes.right.shape())
      and @agrees(left.shape(), nodes.left.shape())
      and @agrees(right.shape(), nodes.right.shape())
    :refused(_) => true
  }

  match (@peek(left), @peek(right)) {
    (:unknown(a), :unknown(b)) => {
      if a != b { @join(a, b) }
      :agreed
    }
    (:unknown(variable), value) | (value, :unknown(variable)) => @assign(variable, value)
    (:node(a), :node(b)) => {
      @has_mixed_nodes = proof_only(@has_mixed_nodes or (a.id == b.id and a.shape() != b.shape()))
      if a.id == b.id { return :agreed }
      if a.has_shape_of(b) { :descend(NodePair { left: a, right: b }) } else { :refused(:mismatch) }
    }
    (a, b) => if is_same_leaf(a, b) { :agreed } else { :refused(:mismatch) }
  }
}

// A chain of joined variables is never rewritten, so it has to be kept short as it's made. Union by
// rank keeps it to the logarithm of their number. In a tie, the lower number stands for both.
fn Draft.join(edit self, a: Variable, b: Variable) {
  proved require @is_unknown(a), @is_unknown(b), a != b
  claim @builds_on(old self) and @agrees(a.shape(), b.shape())

  // Whichever is left as an unknown has the marks of both. It's mentioned, as they may be in
  // different pages.
  claim every heir in [a, b] {
    if @unknowns.get(heir)?.cell is some(:unknown(standing)) {
      standing.is_mentioned
        and (old self).keeps_marks(a, :unknown(standing))
        and (old self).keeps_marks(b, :unknown(standing))
    }
  }

  (of_a, of_b) = (@standing(a), @standing(b))
  a_stays = of_a.rank > of_b.rank or (of_a.rank == of_b.rank and a.number < b.number)
  (heir, other) = if a_stays { (a, b) } else { (b, a) }
  rank = if of_a.rank == of_b.rank { of_a.rank + 1 } else { max(of_a.rank, of_b.rank) }
  @set(other, :joined(heir))
  @set(heir, :unknown(Standing {
    rank,
    is_mentioned: true,
    is_exported: of_a.is_exported or of_b.is_exported,
  }))
}

fn Draft.assign(edit self, variable: Variable, take value: Term) -> Meeting {
  proved require @is_unknown(variable), value is not :unknown(_)
  claim @builds_on(old self)
  claim result is :refused(_) or (result is :agreed and @agrees(variable.shape(), value.shape()))

  var is_complete = true
  if value is :node(root) and not root.is_ground() {
    // Once the value's own unknowns are marked, it can only lead to one that's mentioned.
    is_complete = @mention(root) is :complete
    if not is_complete and @standing(variable).is_mentioned {
      search = @search(root, variable)
      if search is :found { return :refused(:cycle) }
      is_complete = search is :no_unknowns
    }
  }

  @set(variable, :bound(Binding { value, is_complete }))
  :agreed
}

type Search = found | only_others | no_unknowns

// A node, and whether the first `started` of its arguments have no unknowns under them.
type Searching { node: Frozen<Node>, started: Size = 0, is_complete: Bool = true }

// The occurs check. It leaves every unknown under `root` in the draft, so the commit notices if
// another thread has closed a loop through one of them. If `wanted` is exported, so are they. It
// notes each part that has none, so that no later check has to go through that.
fn Draft.search(edit self, root: Frozen<Node>, wanted: Variable) -> Search {
  claim @only_read_since(old self)

  var current = Searching { node: root }, parents = List<Searching>(), visited = Visited<NodeId> {}
  is_exported = @standing(wanted).is_exported
  loop {
    if current.node.args.get(current.started) is some(arg) {
      current.started += 1
      top = @peek_incomplete(arg) else continue
      match top {
        :unknown(variable) => {
          if variable == wanted { return :found }
          current.is_complete = false
          if is_exported {
            @set(variable, :unknown(Standing { ..@standing(variable), is_exported }))
          }
        }
        :node(inner) if @known_of(inner) is not :complete => if visited.enter(inner.id) {
          parents.push(replace(edit current, Searching { node: inner }))
        } else {
          current.is_complete = false
        }
        :node(_) | :number(_) | :atom(_) => @note_complete(arg)
      }
    } else {
      is_complete = current.is_complete
      if is_complete { @note_walked(current.node, :complete) }
      current = parents.pop() else return if is_complete { :no_unknowns } else { :only_others }
      if is_complete {
        @note_complete(current.node.args[current.started - 1])
      } else {
        current.is_complete = false
      }
    }
  }
}

fn Draft.note_complete(edit self, term: Term) {
  if term is :unknown(variable) { @findings.completed.push(variable) }
}

// Like `peek`, but returns none if the term is known to have no unknowns.
fn Draft.peek_incomplete(edit self, term: Term) -> Term? {
  claim @only_read_since(old self)
  claim if result is some(:unknown(last)) { @is_unknown(last) }

  if term.is_ground() { return none }
  :unknown(variable) = term else return term
  match @follow(variable) {
    :unknown(last) => :unknown(last)
    :bound(binding) => if binding.is_complete { none } else { binding.value }
  }
}
