// What a shard keeps under its lock, and the rules that each of its methods has to keep.

part of dataflow

// The keys of `waiting` and `holders` are the numbers of unknowns.
pub locked type Shard {
  store: StoreId,
  pages: List<Page> = [],
  waiting: Map<Size, Waiters> = Map(),
  watches: Watches = Watches(),
  holders: Map<Size, Owner> = Map(),
  attempts: Map<AttemptId, Progress> = Map(),
  mentions: Map<NodeId, Mention> = Map(),
  histories: Histories = Histories(),
  gates: Gates = Gates(),
  rosters: List<Roster> = [],
  fallbacks: Map<Seat, Fallback> = Map(),
  trial: Trial = Trial {},
  last_dealt: Int = -1,
}
  // Each page is where its variables' numbers say that it is.
  claim every row, page in @pages {
    page.first.store == @store
      and page.first.row() == row
      and page.words.size <= page_size
      and page.words.size % block_size == 0
  }
  // A bound variable never changes, and nor does one that has been joined to another.
  claim every method { reads_the_same(old @pages, @pages) }
  // Nor does the word that stands for it, except to be marked as complete.
  claim every method except [mark_complete] { keeps_bindings(old @pages, @pages) }
  // An unknown is only bound or joined by a trial, a commit or a plan.
  claim every method except [try_unify, commit, settle, write] { binds_nothing(old @pages, @pages) }
  // An unknown never loses a mark. `write` and `settle` go by a draft, whose entries keep theirs.
  claim every method except [write, settle] { keeps_marks_in(old @pages, @pages) }
  // Nobody is left asleep on a variable that's bound or joined.
  claim every method except [conclude, hand_on] {
    if (old self).knows_its_waiters() { @knows_its_waiters() }
  }
  // Only these touch the waiters, and each has claims that say how.
  claim every method except [
    try_unify,
    conclude,
    hand_on,
    commit,
    decide,
    settle,
    write,
    give_to_heir,
    tell_waiters,
  ] { identical(@waiting, old @waiting) and ring never called }
  // A variable is only watched while it has waiters, so never once it's bound or joined.
  claim every method {
    if (old self).watches_only_waited() { @watches_only_waited() }
  }
  // Only its own task's calls end a watch without leaving it news, or drop that news.
  claim every method except [unwatch, take_news] { @watches.loses_none_of(old @watches) }
  // An attempt only gets a plan from `decide`.
  claim every method except [decide] {
    every id: AttemptId {
      @plan_of(id) is none or identical(@plan_of(id), (old self).plan_of(id))
    }
  }

fn Shard.word(self, variable: Variable) -> Word {
  claim @has(variable.number) and variable.store == @store and @word_of(variable.number) == result

  if variable.store != @store { panic("this variable belongs to another store") }
  page = @pages[variable.row()]
  if not page.has(variable) { panic("a variable is only passed to its own shard") }
  page.word(variable.slot())
}

fn Shard.flag(edit self, unknown: Variable, flags: u32) {
  proved require flags & kind_bits == 0
  claim if flags == waited_flag { @is_flagged(unknown.number) }
  claim only_flags_in(old self, self)

  word = @word(unknown)
  if not word.is_open() { panic("only an unknown is ever flagged") }
  prove word.plus(flags).has(waited_flag)
    == (word.has(waited_flag) or flags & waited_flag != 0) by bits
  prove word.plus(flags).is_open() and word.plus(flags).has_marks_of(word) by bits
  @pages[unknown.row()].set(unknown.slot(), word.plus(flags))
}
