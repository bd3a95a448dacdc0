// Terms are immutable trees. They're shared by counted pointers, so reading one takes no lock.
//
// A stream is a term that's as deep as it is long, so only a walk of a bounded size recurses. A
// term can also use one node in many places, so the others remember which they've been through.

part of dataflow

pub type Term = unknown(Variable) | number(Int) | atom(Text) | node(Frozen<Node>)

// A name and its arguments. Make one with `node`. Any that a caller sees has at least one argument.
// Inside the package, one with none is the box of a long atom, as names.stet explains.
pub type Node {
  pub readonly name: Text,
  pub readonly args: List<Term>,
  id: NodeId,
  // The highest number among the variables that are written in it, or `no_variable`.
  newest: Int,
  weight: u32,
}

// Nothing waits on these keys. They're the one kind of id that threads can make without a lock.
type NodeId = tasks.Notify

// Returns the term `name(args)`. With no arguments, that's the atom `name`.
pub inline fn node(take name: Text, take args: List<Term>) -> Term uses tasks {
  if args.is_empty() { return :atom(name) }
  :node(Frozen.of(Node(name, args, NodeId.new())))
}

inline fn Node.new(take name: Text, take args: List<Term>, id: NodeId) -> Node {
  var newest = no_variable, total = weight_of(name)
  for arg in args {
    match arg {
      :unknown(variable) => {
        newest = max(newest, variable.number)
        total += 1
      }
      :node(inner) => {
        newest = max(newest, inner.newest)
        total += inner.weight
      }
      :atom(text) => total += weight_of(text)
      :number(_) => total += 1
    }
  }

  Node { name, args, id, newest, weight: u32(min(total, heaviest)) }
}

// A term's weight is about what it costs to copy in full. It's the number of its parts as it's
// written, with more for long names. Weights past `heaviest` aren't told apart.
const heaviest = 1 << 20

fn Term.weight(self) -> Size {
  match self {
    :unknown(_) | :number(_) => 1
    :atom(name) => weight_of(name)
    :node(inner) => inner.weight
  }
}

fn weight_of(name: Str) -> Size { 1 + name.size / 32 }

// Returns whether the term is written with no variables, in constant time. It doesn't look in the
// store, so ask it of a resolved term.
pub fn Term.is_ground(self) -> Bool { @newest() == no_variable }

fn Node.is_ground(self) -> Bool { @newest == no_variable }

const no_variable = -1

fn Term.newest(self) -> Int {
  match self {
    :unknown(variable) => variable.number
    :number(_) | :atom(_) => no_variable
    :node(inner) => inner.newest
  }
}

fn Node.has_shape_of(self, other: Node) -> Bool {
  @args.size == other.args.size and @name == other.name
}

// Most terms are small, and it's quicker to walk part of one twice than to keep a set.
const unrecorded_visits = 32

// What a walk has been through.
type Visited<K: Key + Copy + Owned> { count: Size = 0, keys: Set<K> = Set() }

// Returns false if the walk can skip `key`, because it has been there before.
fn Visited.enter(edit self, key: K) -> Bool {
  if @count >= unrecorded_visits { return @keys.add(key) }
  @count += 1
  true
}

Node is Equal {
  fn equals(self, other: Self) -> Bool {
    var pending = List<(Frozen<Node>, Frozen<Node>)>(), visited = Visited<(NodeId, NodeId)> {}
    if not compare_top(self, other, edit pending) { return false }
    while pending.pop() is some((left, right)) {
      if not visited.enter((left.id, right.id)) { continue }
      if not compare_top(left, right, edit pending) { return false }
    }

    true
  }
}

// Compares two nodes, but leaves the pairs of nodes among their arguments in `pending`.
fn compare_top(left: Node, right: Node, edit pending: List<(Frozen<Node>, Frozen<Node>)>) -> Bool {
  if left.id == right.id { return true }
  if not left.has_shape_of(right) { return false }
  for at, arg in left.args {
    other = right.args[at]
    if arg is :node(a) and other is :node(b) {
      pending.push((a, b))
    } else if not is_same_leaf(arg, other) {
      return false
    }
  }

  true
}

fn is_same_leaf(left: Term, right: Term) -> Bool {
  match (left, right) {
    (:unknown(a), :unknown(b)) => a == b
    (:number(a), :number(b)) => a == b
    (:atom(a), :atom(b)) => a == b
    else => false
  }
}

pub Term is Shown {
  fn text(self) -> Text { @abridged(Size.largest()) }
}

// Returns the term's text, such as `pair(_7, int)`. If that's over `max_bytes`, it's cut there and
// "…" is added. A term that shares its parts can be far too long to print whole.
pub fn Term.abridged(self, max_bytes: Size) -> Text {
  var out = "", open = List<(Frozen<Node>, Size)>()
  write_top(self, edit out, edit open)
  while out.size <= max_bytes and open.pop() is some((parent, at)) {
    if parent.args.get(at) is some(arg) {
      if at > 0 { out.add(", ") }
      open.push((parent, at + 1))
      write_top(arg, edit out, edit open)
    } else {
      out.add(")")
    }
  }

  if out.size <= max_bytes { out } else { "{out.first_bytes(max_bytes)}…" }
}

// `open` has the nodes whose brackets are open, each with the position of its next argument.
fn write_top(term: Term, edit out: Text, edit open: List<(Frozen<Node>, Size)>) {
  match term {
    :unknown(variable) => out.add("_{variable.number}")
    :number(number) => out.add_int(number)
    :atom(name) => out.add(name)
    :node(inner) => {
      out.add("{inner.name}(")
      open.push((inner, 0))
    }
  }
}
