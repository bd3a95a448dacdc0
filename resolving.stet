part of dataflow

// Returns `term` with every value that's known filled in, as they all stood at one moment. It
// doesn't wait. Unknowns that have been joined come back as the same variable.
pub fn resolve(term: Term) -> Term uses Store, tasks {
  if term.is_ground() { return term }
  resolve_by_pages(term) else transact(Resolution { term })
}

type Resolution { term: read Term }

Resolution is Transaction {
  fn terms(self) -> List<Term> { [@term] }

  fn run(self, edit draft: Draft) -> Term uses Store, tasks { draft.resolve(@term) }
}

// A node, with those of its arguments that have been resolved so far.
type Rebuilding { original: Frozen<Node>, args: List<Term> = [] }

fn Draft.resolve(edit self, term: Term) -> Term {
  top = @peek(term)
  :node(root) = top else return top
  if root.is_ground() { return unboxed(top) }

  var current = Rebuilding { original: root }, parents = List<Rebuilding>()
  var rebuilt = Map<NodeId, Term>()
  loop {
    // Nobody sees a stale draft's answer. One may also hold a loop, through a part that its occurs
    // check skipped.
    @switch_to_snapshot_if_long() catch Stale(_) { return term }

    if current.original.args.get(current.args.size) is some(arg) {
      value = @peek(arg)
      if value is :node(inner) and not inner.is_ground() {
        if rebuilt.get(inner.id) is some(whole) {
          current.args.push(whole)
        } else {
          parents.push(replace(edit current, Rebuilding { original: inner }))
        }
      } else {
        current.args.push(unboxed(value))
      }
    } else {
      Rebuilding { original, args } = take current
      whole = node(original.name, args)
      current = parents.pop() else return whole
      rebuilt[original.id] = whole
      current.args.push(whole)
    }
  }
}
