// Lemmas about chains of joins.

part of dataflow

proof fn more_links_in_plan(unknowns: Map<Variable, Entry>, variable: Variable, links: Int) {
  require last_in(unknowns, variable, links) is not none
  claim last_in(unknowns, variable, links + 1) == last_in(unknowns, variable, links)
}

// A plan leaves waiters only with a variable that it doesn't bind or join.
proof fn fates_are_final(unknowns: Map<Variable, Entry>, store: StoreId) {
  require every variable, _ in unknowns { variable.store == store }
  claim every variable: Variable {
    if unknowns.get(variable)?.cell is not some(:joined(_) | :bound(_)) {
      fate_in(unknowns, variable) == :asleep_on(variable.number)
    }
  }

  claim every variable: Variable {
    if variable.store == store and fate_in(unknowns, variable) is :asleep_on(number) {
      every other, entry in unknowns { other.number != number or entry.cell is :unknown(_) }
    }
  }
}
