// What it means for two terms to agree. Only claims use this.
//
// Bindings are equations, and a solution picks a term for each variable so that they're all true.
// Two terms agree if every solution makes them the same.

part of dataflow

// Has the term for each variable, by its number.
spec data Solution { terms: List<Shape> }

spec fn Solution.fill(self, shape: Shape) -> Shape {
  match shape {
    :variable(_, number) => @terms.get(number) else shape
    :number(_) => shape
    :named(name, args) => :named(name, args.map(arg => @fill(arg)))
  }
}

spec fn Solution.equates(self, left: Shape, right: Shape) -> Bool { @fill(left) == @fill(right) }

spec fn Solution.solves(self, page: Page) -> Bool {
  opaque
  every slot, bits in page.words {
    if page.contents().binding(Word { bits }) is some(value) {
      @equates(page.shape_in(slot), value)
    }
  }
}

// A sighting is a binding that was read from another page.
spec fn Solution.respects(self, sightings: Map<Variable, Sighting>) -> Bool {
  every variable, sighting in sightings { @equates(variable.shape(), sighting.top.shape()) }
}

// The two agree, given the bindings in this page and those that the trial has seen in others.
spec fn Page.agrees(self, trial: Trial, left: Shape?, right: Shape?) -> Bool {
  left is some(a)
    and right is some(b)
    and (@has_mixed_nodes or every solution: Solution {
      if solution.solves(self) and solution.respects(trial.sightings) { solution.equates(a, b) }
    })
}

// A variable, and what it's bound or joined to.
spec data Equation { left: Shape, right: Shape }

spec fn Solution.solves_draft(self, draft: Draft) -> Bool {
  opaque
  (every equation in draft.seen { @equates(equation.left, equation.right) })
    and every variable, entry in draft.unknowns {
      if entry.cell.binding() is some(value) { @equates(variable.shape(), value) }
    }
}

// The two agree, given the bindings that the draft has read and those that it has made.
spec fn Draft.agrees(self, left: Shape, right: Shape) -> Bool {
  @has_mixed_nodes or every solution: Solution {
    if solution.solves_draft(self) { solution.equates(left, right) }
  }
}
