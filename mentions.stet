// How a draft marks the unknowns in a value as mentioned.
//
// That takes a walk of the value as it's written, and many values may share one large node. A mark
// is never lost, so once a commit has stored such a node, the store remembers it, and later walks
// stop there.

part of dataflow

// What's under a node whose unknowns have been marked: no unknown, or else a variable that's
// written in it and led to one. While that variable still does, the node needn't be walked again.
type Mention = complete | open(Variable)

// Keeps the variable whose number has the higher hash. Callers tend to fill a term in from one end,
// and this way it's only walked again a few times as they do.
fn Mention.merged(self, other: Mention) -> Mention {
  :open(a) = self else return other
  :open(b) = other else return self
  if a.hash() > b.hash() { self } else { other }
}

fn Variable.hash(self) -> u64 { u64(@number) *% 0x9e37_79b9_7f4a_7c15 }

// A node that a draft has walked. If it's large, `home` is the shard that's to remember it.
type Walked { mention: Mention, home: Int? }

// What a draft has found out, for the store to remember if it's committed.
type Findings {
  // The nodes whose unknowns it has marked as mentioned.
  walked: Map<NodeId, Walked> = Map(),
  // The variables whose values have turned out to be complete since they were bound.
  completed: List<Variable> = [],
}

spec fn Findings.is_empty(self) -> Bool { @walked.is_empty() and @completed.is_empty() }

// A smaller node may be packed, and then has a new id each time that it's read.
fn Node.home(self) -> Int? {
  if @weight > max_packed_weight { page_of(Size(@newest)).shard() } else { none }
}

// A node, and what has been found under the first `started` of its arguments.
type Marking { node: Frozen<Node>, started: Size = 0, found: Mention = :complete }

// Marks the unknowns that are written in `root` as mentioned. Those inside other values already
// are.
fn Draft.mention(edit self, root: Frozen<Node>) -> Mention {
  claim @only_read_since(old self)

  if @recall(root) is some(known) { return known }
  var current = Marking { node: root }, parents = List<Marking>()
  loop {
    if current.node.args.get(current.started) is some(arg) {
      current.started += 1
      match arg {
        :unknown(variable) => current.found = current.found.merged(@mention_variable(variable))
        :node(inner) => if @recall(inner) is some(known) {
          current.found = current.found.merged(known)
        } else {
          parents.push(replace(edit current, Marking { node: inner }))
        }
        :number(_) | :atom(_) => {}
      }
    } else {
      found = current.found
      @note_walked(current.node, found)
      current = parents.pop() else return found
      current.found = current.found.merged(found)
    }
  }
}

fn Draft.mention_variable(edit self, variable: Variable) -> Mention {
  claim @only_read_since(old self)

  match @follow(variable) {
    :unknown(last) => {
      @set(last, :unknown(Standing { ..@standing(last), is_mentioned: true }))
      :open(variable)
    }
    :bound(binding) => if binding.is_complete { :complete } else { :open(variable) }
  }
}

fn Draft.note_walked(edit self, inner: Node, mention: Mention) {
  @findings.walked[inner.id] = Walked { mention, home: inner.home() }
}

// Returns what was under the node when it was last walked, if that's remembered.
fn Draft.known_of(self, inner: Node) -> Mention? {
  if inner.is_ground() { return :complete }
  @findings.walked.get(inner.id)?.mention else Store.recall(try inner.home(), inner.id)
}

// Returns none if the node has to be walked.
fn Draft.recall(edit self, inner: Node) -> Mention? {
  claim @only_read_since(old self)

  known = try @known_of(inner)
  if known is :open(variable) and @mention_variable(variable) is :complete { none } else { known }
}

// Tells the store what a draft found, once that has been committed.
fn Findings.remember(self) {
  for id, each in @walked {
    if each.home is some(key) { Store.remember(key, id, each.mention) }
  }

  for first in @completed {
    var variable = first
    while Store.mark_complete(variable.shard(), variable) is some(heir) { variable = heir }
  }
}
