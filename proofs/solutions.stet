// Lemmas about solutions.

part of dataflow

proof fn solves_earlier(solution: Solution, before: Page, after: Page) {
  require extends(before, after), solution.solves(after)

  about solution.solves(before), solution.solves(after)
  claim solution.solves(before)
}

proof fn solves_variable(page: Page, slot: Int) {
  require 0 <= slot < page.words.size
  claim every solution: Solution {
    if solution.solves(page) and page.contents().binding(page.word(slot)) is some(value) {
      solution.equates(page.shape_in(slot), value)
    }
  }
}

proof fn solves_earlier_draft(solution: Solution, before: Draft, after: Draft) {
  require after.builds_on(before), solution.solves_draft(after)

  about solution.solves_draft(before), solution.solves_draft(after)
  claim solution.solves_draft(before)
}

// The arguments at `position` in `nodes` are still to be unified.
spec fn is_to_do(open: [NodePair], nodes: NodePair, position: Int) -> Bool {
  any each in open {
    identical(each.left, nodes.left)
      and identical(each.right, nodes.right)
      and position >= each.started
  }
}

// The two agree, or will if some pair in `met` does.
spec fn Draft.links(self, met: [NodePair], left: Shape, right: Shape) -> Bool {
  @agrees(left, right) or any nodes in met {
    @agrees(left, nodes.left.shape()) and @agrees(right, nodes.right.shape())
  }
}

// Each pair has one name and arity, and its arguments are linked.
spec fn Draft.links_all(self, met: [NodePair]) -> Bool {
  every nodes in met {
    has_same_top(nodes.left.shape(), nodes.right.shape()) and every n in 0..nodes.left.args.size {
      @links(met, nodes.left.args[n].shape(), nodes.right.args[n].shape())
    }
  }
}

spec fn Shape.size(self) -> Int {
  claim result > 0

  if self is :named(_, args) { 1 + args.sum(arg => arg.size()) } else { 1 }
}

// A pair may rest on one that was still open when it was met again. That isn't circular, because
// in any one solution an argument is smaller than its node.
proof fn linked_pair_is_equal(draft: Draft, met: [NodePair], solution: Solution, at: Int) {
  require draft.links_all(met), not draft.has_mixed_nodes, solution.solves_draft(draft)
  require 0 <= at < met.size
  decreases solution.fill(met[at].left.shape()).size()
  claim solution.equates(met[at].left.shape(), met[at].right.shape())

  nodes = met[at]
  prove every n in 0..nodes.left.args.size {
    solution.equates(nodes.left.args[n].shape(), nodes.right.args[n].shape())
  } by {
    (left, right) = (nodes.left.args[n].shape(), nodes.right.args[n].shape())
    if met.find_where(
      other => draft.agrees(left, other.left.shape()) and draft.agrees(right, other.right.shape())
    ) is some(next) {
      linked_pair_is_equal(draft, met, solution, next)
    }
  }
}

proof fn linked_nodes_agree(draft: Draft, met: [NodePair]) {
  require draft.links_all(met), met.size > 0
  claim draft.agrees(met[0].left.shape(), met[0].right.shape())

  prove every solution: Solution {
    if solution.solves_draft(draft) and not draft.has_mixed_nodes {
      solution.equates(met[0].left.shape(), met[0].right.shape())
    }
  } by {
    linked_pair_is_equal(draft, met, solution, 0)
  }
}
