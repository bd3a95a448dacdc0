// Goes through the variables of a term breadth first. So it gets to each of them in the end, even
// if a stream beside it grows faster than the walk can go.

part of dataflow

// A packed value has new nodes each time that it's read, so a walk also remembers its variable.
type Piece = node(NodeId) | variable(Variable)

type Walk {
  variables: Deque<Variable> = Deque(),
  visited: Visited<Piece> = Visited {},
  // This is only kept to spare `add` an allocation.
  nodes: List<Frozen<Node>> = [],
}

// Queues the variables that are written in `term`, apart from those that it has had before.
fn Walk.add(edit self, term: Term) {
  @add_top(term)
  while @nodes.pop() is some(next) {
    for arg in next.args { @add_top(arg) }
  }
}

fn Walk.add_top(edit self, term: Term) {
  match term {
    :unknown(variable) => if @visited.enter(:variable(variable)) { @variables.push_back(variable) }
    :node(inner) => if not inner.is_ground() and @visited.enter(:node(inner.id)) {
      @nodes.push(inner)
    }
    :number(_) | :atom(_) => {}
  }
}

// The caller has to `add` the variable's value, if it has one.
fn Walk.next(edit self) -> Variable? { @variables.pop_front() }
