// The three ways in which a shard binds or joins its unknowns: by a trial, by a draft that's all in
// this shard, and by a plan that spans shards. Each also hands on the unknowns' waiters, and keeps
// the two rules for snapshots that histories.stet gives.
//
// The first four functions are the bodies of operations, whose claims are in operations.stet.
// They're inline so that those claims, and the shard's own, are proved of this code.

part of dataflow

// This is `try_unify`.
inline fn apply_trial(
  edit shard: Shard,
  home: PageNumber,
  left: Term,
  right: Term,
  news: [Sighting],
) -> Outcome {
  if not shard.histories.admits(:now) { return :snagged(:too_hard) }
  if not news.is_empty() { shard.trial.learn(news) }

  // A variable from another store may be in a page that this one doesn't have.
  edit page = shard.pages.get(home.row()) else return :snagged(:too_hard)
  outcome = page.try_unify(edit shard.trial, left, right)
  if outcome is :snagged(:too_hard) { shard.trial.forget_incomplete() }
  if outcome is not :agreed(_) { return outcome }
  if not shard.histories.is_empty() { page.note_bindings(shard.trial, edit shard.histories) }
  :agreed(shard.conclude(home.row()))
}

// This is `commit`.
inline fn apply_draft(edit shard: Shard, key: Int, unknowns: Map<Variable, Entry>) -> Bool {
  if not shard.histories.admits(:now) { return false }
  if not unknowns.all((variable, entry) => entry.matches(shard.read(key, variable))) {
    return false
  }

  prove every variable, entry in unknowns {
    shard.word_of(variable.number) is some(word) and Cell.unknown(entry.standing).has_marks_in(word)
  }

  proof fates_are_final(unknowns, shard.store)
  for variable, entry in unknowns {
    invariant shard.store == old shard.store and keeps_bindings(old shard.pages, shard.pages)
    invariant every each, planned in unknowns {
      _rest.has(each) or shard.has_written(each, planned.cell)
    }

    invariant keeps_marks_in(old shard.pages, shard.pages)
    invariant wakes_once(old shard.waiting, shard.waiting, none)
    invariant if (old shard).knows_its_waiters() { shard.knows_its_waiters() }
    invariant if (old shard).knows_its_waiters() {
      every number, waiters in old shard.waiting {
        spec each = Variable { store: shard.store, number }
        if _rest.get(each)?.cell is some(:joined(_) | :bound(_)) {
          identical(shard.waiting.get(number), some(waiters))
        } else {
          shard.has_handed_on(waiters, fate_in(unknowns, each), none)
        }
      }
    }

    if entry.matches(entry.cell) { continue }
    if entry.cell is not :unknown(_) { shard.histories.note(:now, variable.number) }
    waiters = shard.write(variable, entry.cell) else continue
    if heir_of(variable, unknowns) is some(heir) {
      shard.give_to_heir(heir, waiters)
    } else {
      waiters.wake()
    }
  }

  true
}

// This is `decide`. The plan takes effect here, in its home shard, before any of it is written.
inline fn accept_plan(edit shard: Shard, id: AttemptId, take plan: Frozen<Plan>) -> Bool {
  if shard.attempts.get(id) is not some(:running) { return false }
  if not shard.histories.admits(:after(plan.after)) { return false }
  ring_all(plan.handover.due)
  shard.attempts[id] = :decided(plan)
  true
}

// This is `settle`, which writes one of a plan's variables.
inline fn apply_plan(
  edit shard: Shard,
  key: Int,
  variable: Variable,
  id: AttemptId,
  plan: Frozen<Plan>?,
) {
  :held(standing, owner) = shard.read(key, variable) else return
  if owner.id != id { return }
  decided = plan else {
    _ = shard.write(variable, :unknown(standing))
    return
  }

  // If it stops being an unknown, the plan has woken its waiters or has a copy for its heir.
  cell = decided.unknowns[variable].cell
  if cell is not :unknown(_) { shard.histories.note(:after(decided.after), variable.number) }
  _ = shard.write(variable, cell)
  waiters = decided.handover.inherited.get(variable) else return
  shard.flag(variable, waited_flag)
  _ = shard.waiting.get_or_insert(variable.number, Waiters()).inherit(waiters)
}

// If the variable stops being an unknown, this returns its waiters, to be handed on.
fn Shard.write(edit self, variable: Variable, cell: Cell) -> Waiters? {
  claim variable.store == @store
  claim if cell is :unknown(_) | :held(_, _) { binds_nothing(old @pages, @pages) }
  claim @has_written(variable, cell)

  // If it stops being an unknown, its waiters are taken out and returned.
  claim if result is some(waiters) {
    cell.binding() is not none and identical((old @waiting).get(variable.number), some(waiters))
  }

  claim if result is none { identical(@waiting, old @waiting) }
  claim if (old self).knows_its_waiters() and cell.binding() is not none {
    not @waiting.has(variable.number)
  }

  claim every number: Size {
    number == variable.number or identical(@waiting.get(number), (old @waiting).get(number))
  }

  claim every bell: Bell {
    listings(@waiting, bell) + (result?.count(bell) else 0) == listings(old @waiting, bell)
  }

  claim cell.binding() is none or binding_in(@pages, variable) is not none
  claim cell is :held(_, _)
    or not (@word_of(variable.number) is some(word) and word.is_open() and word.has(held_flag))

  // An unknown gets the marks that `cell` has, and no other variable changes.
  claim @word_of(variable.number) is some(word) and (not word.is_open() or cell.has_marks_in(word))
  claim @pages.size == old @pages.size and every row, page in old @pages {
    @pages[row].words.size == page.words.size and every slot, bits in page.words {
      (row == variable.row() and slot == variable.slot()) or @pages[row].words[slot] == bits
    }
  }

  before = @word(variable)
  edit page = @pages[variable.row()]
  if not before.is_open() { panic("only an unknown is ever written") }
  if before.has(held_flag) { _ = @holders.swap_remove(variable.number) }
  if cell is :held(_, owner) { @holders[variable.number] = owner }

  // A hold is news too, since an heir may ring its bells before this variable has been settled.
  if before.has(waited_flag) and cell is not :unknown(_) { @watches.report(variable.number) }

  after = page.add(cell)
  if after.is_open() {
    spec flagged = after.plus(before.bits & waited_flag)
    prove flagged.has(held_flag) == after.has(held_flag)
      and (flagged.has(waited_flag) or not before.has(waited_flag)) by bits
    prove flagged.has_marks_of(after) and after.has_marks_of(flagged) by bits
    page.set(variable.slot(), after.plus(before.bits & waited_flag))
    return none
  }

  page.set(variable.slot(), after)
  if before.has(waited_flag) { @waiting.swap_remove(variable.number) } else { none }
}

fn Shard.give_to_heir(edit self, heir: Variable, waiters: Waiters) {
  claim @is_flagged(heir.number) and @has_inherited_and_woken(heir.number, waiters)
  claim if (old @waiting).get(heir.number) is some(own) {
    @has_inherited_and_woken(heir.number, own)
  }

  claim every number: Size {
    number == heir.number or identical(@waiting.get(number), (old @waiting).get(number))
  }

  claim every bell: Bell {
    rings(bell) + listings(@waiting, bell) <= listings(old @waiting, bell) + waiters.count(bell)
  }

  claim only_flags_in(old self, self)

  @flag(heir, waited_flag)
  @waiting.get_or_insert(heir.number, Waiters()).inherit_and_wake(waiters)
}
