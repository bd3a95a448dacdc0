// The words for claims about what a step changes in a page or a shard, and what it leaves alone.
// Only claims use these.

part of dataflow

// Only the unknowns have changed, and nothing that was stored has been lost.
spec fn extends(before: Page, after: Page) -> Bool {
  before.contents().grows_to(after.contents())
    and (after.has_mixed_nodes or not before.has_mixed_nodes)
    and before.words.size <= after.words.size
    and every slot in 0..before.words.size {
      before.word(slot).is_open() or after.words[slot] == before.words[slot]
    }
}

// It has stored more, and has changed no variable.
spec fn only_stores(before: Page, after: Page) -> Bool {
  extends(before, after) and after.words == before.words
}

// All that can differ is two aids to storing values: `recent`, and the symbols' hash table.
spec fn is_unchanged(before: Page, after: Page) -> Bool {
  identical(after.contents(), before.contents()) and after.words == before.words
}

spec fn Page.is_unknown(self, slot: Int) -> Bool {
  @words.get(slot) is some(bits) and Word { bits }.is_open()
}

spec fn keeps_unknowns(before: Page, after: Page) -> Bool {
  every slot in 0..before.words.size { after.is_unknown(slot) == before.is_unknown(slot) }
}

// Only the flags of its unknowns have changed.
spec fn only_flags(before: Page, after: Page) -> Bool {
  extends(before, after) and keeps_unknowns(before, after) and after.words.size == before.words.size
}

// `stored` is something, and that's `shape` unless two nodes have had one id.
spec fn Page.is_faithful(self, stored: Shape?, shape: Shape) -> Bool {
  stored is some(found) and (found == shape or @has_mixed_nodes)
}

spec fn Shard.word_of(self, number: Int) -> Word? {
  page = try @pages.get(number / page_size / shard_count)
  Word { bits: try page.words.get(number % page_size) }
}

spec fn Shard.is_unknown(self, number: Int) -> Bool {
  @word_of(number) is some(word) and word.is_open()
}

spec fn keeps_bindings(before: [Page], after: [Page]) -> Bool {
  before.size <= after.size and every row in 0..before.size { extends(before[row], after[row]) }
}

// Returns what the variable is bound or joined to, which is what `Shard.read` reports.
spec fn binding_in(pages: [Page], variable: Variable) -> Shape? {
  page = try pages.get(variable.row())
  page.contents().binding(Word { bits: try page.words.get(variable.slot()) })
}

spec fn reads_the_same(before: [Page], after: [Page]) -> Bool {
  opaque
  every variable: Variable {
    binding_in(before, variable) is none
      or binding_in(after, variable) == binding_in(before, variable)
  }
}

// A variable that's new, or that was an unknown, is one still.
spec fn binds_nothing(before: [Page], after: [Page]) -> Bool {
  every row in 0..after.size {
    every slot in 0..after[row].words.size {
      after[row].is_unknown(slot)
        or (row < before.size
          and slot < before[row].words.size
          and not before[row].is_unknown(slot))
    }
  }
}

// If `cell` binds or joins the variable, it now reads as that.
spec fn Shard.has_written(self, variable: Variable, cell: Cell) -> Bool {
  if cell.binding() is some(shape) and cell.is_for(@store) {
    @pages.get(variable.row()) is some(page)
      and page.is_faithful(binding_in(@pages, variable), shape)
  } else {
    true
  }
}

// The variable is an unknown that attempt `id` holds.
spec fn Shard.is_held_by(self, variable: Variable, id: AttemptId) -> Bool {
  @word_of(variable.number) is some(word)
    and word.is_open()
    and word.has(held_flag)
    and @holders.get(variable.number)?.id == id
}

spec fn Shard.plan_of(self, id: AttemptId) -> Frozen<Plan>? {
  if @attempts.get(id) is some(:decided(plan)) { plan } else { none }
}

// The marks are `is_mentioned` and `is_exported`. This has each one that `other` has.
spec fn Standing.has_marks_of(self, other: Standing) -> Bool {
  (@is_mentioned or not other.is_mentioned) and (@is_exported or not other.is_exported)
}

spec fn Cell.has_marks_of(self, other: Standing) -> Bool {
  if self is :unknown(standing) | :held(standing, _) { standing.has_marks_of(other) } else { true }
}

spec fn Word.has_marks_of(self, other: Word) -> Bool {
  (@has(mentioned_flag) or not other.has(mentioned_flag))
    and (@has(exported_flag) or not other.has(exported_flag))
}

// It's an unknown, and `word` has just its marks.
spec fn Cell.has_marks_in(self, word: Word) -> Bool {
  self is :unknown(standing) | :held(standing, _)
    and word.has(mentioned_flag) == standing.is_mentioned
    and word.has(exported_flag) == standing.is_exported
}

// No variable that's still an unknown has lost a mark.
spec fn keeps_marks(before: Page, after: Page) -> Bool {
  every slot, bits in before.words {
    if after.is_unknown(slot) { Word { bits: after.words[slot] }.has_marks_of(Word { bits }) }
  }
}

spec fn keeps_marks_in(before: [Page], after: [Page]) -> Bool {
  before.size <= after.size and every row in 0..before.size { keeps_marks(before[row], after[row]) }
}
