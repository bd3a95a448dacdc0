// Lemmas about chains of joins.

part of dataflow

proof fn more_links_in_plan(unknowns: Map<Variable, Entry>, variable: Variable, links: Int) {
  require last_in(unknowns, variable, links) is not none
  claim last_in(unknowns, variable, links + 1) == last_in(unknowns, variable, links)
}

// A plan leaves waiters only with a variable that it doesn't bind or join.
proof fn fates_are_final(unknowns: Map<Variable, Entry>, store: StoreId) {
  require every variable, _ in unknowns { variable.store == store }
  claim every variable: Variable {
    if unknowns.get(variable)?.cell is not some(:joined(_) | :bound(_)) {
      fate_in(unknowns, variable) == :asleep_on(variable.number)
    }
  }

  claim every variable: Variable {
    if variable.store == store and fate_in(unknowns, variable) is :asleep_on(number) {
      every other, entry in unknowns { other.number != number or entry.cell is :unknown(_) }
    }
  }
}

proof fn more_links_in_page(page: Page, slot: Int, links: Int) {
  require page.last_in(slot, links) is not none
  claim page.last_in(slot, links + 1) == page.last_in(slot, links)
}

proof fn flags_move_no_join(before: Page, after: Page, slot: Int, links: Int) {
  require only_flags(before, after)

  about before.last_in(slot, links), after.last_in(slot, links)
  claim after.last_in(slot, links) == before.last_in(slot, links)
}

proof fn waiters_stay_in_page(page: Page, trial: Trial, slot: Int, links: Int) {
  require trial.minds_waiters(page), trial.is_waited(page, slot)
  claim if page.last_in(slot, links) is some(last) { not Word { bits: page.words[last] }.is_far() }
}

proof fn same_fate(before: Shard, after: Shard, row: Int, slot: Int) {
  require only_flags_in(before, after),
    0 <= row < before.pages.size,
    0 <= slot < before.pages[row].words.size

  spec number = before.pages[row].first.number + slot
  claim fate_on(before.pages, number) == before.pages[row].fate(slot)
  claim fate_on(after.pages, number) == before.pages[row].fate(slot)
  claim before.is_unknown(number) == before.pages[row].is_unknown(slot)
}

proof fn unknown_keeps_waiters(shard: Shard, number: Int) {
  require shard.is_flagged(number)

  about fate_on(shard.pages, number)
  claim fate_on(shard.pages, number) == :asleep_on(number)
}

proof fn flags_move_no_waiter(before: Shard, after: Shard, number: Int) {
  require only_flags_in(before, after)

  about fate_on(before.pages, number), fate_on(after.pages, number)
  claim fate_on(after.pages, number) == fate_on(before.pages, number)
}
