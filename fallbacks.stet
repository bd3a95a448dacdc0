// If a worker fails while the unknown that it owes has no value, its fallback is unified with that.
//
// Only cleanups run if a panic or a limit stops the worker, so a cleanup does it. Its fields are
// copied in full, so it can't hold a term. The team's shard keeps that until the worker ends.

part of dataflow

type Fallback { owed: Variable, value: Term }

// Dropping this applies the fallback. That's safe to repeat, as it has to be if it's stopped.
unique type ArmedFallback { seat: Seat } cleanup seat.fall_back()

// It takes a draft to look and bind at one moment. If a value came between a `peek` and a `unify`,
// the fallback would fill in that value's unknowns.
fn Seat.fall_back(self) {
  claim never uses Store.tell_waiters

  if Store.fallback_of(@team.shard, self) is some(fallback) { transact(fallback) }
}

Fallback is Transaction {
  Answer = ()

  fn terms(self) -> List<Term> { [:unknown(@owed), @value] }

  fn haste(self) -> Haste { :fallback }

  fn run(self, edit draft: Draft) uses Store {
    // It changes nothing unless it has found that what's owed has no value.
    claim was_unknown(@owed) or (old draft).has_changes() or not draft.has_changes()

    // If it has, it makes the two agree, or else finds that it can't and changes nothing.
    claim not was_unknown(@owed)
      or draft.agrees(@owed.shape(), @value.shape())
      or (Draft.meet returned :refused(_) | :descend(_) and not draft.has_changes())

    if draft.follow(@owed) is :bound(_) { return }

    // An unknown only clashes with a value that contains it.
    if draft.meet(:unknown(@owed), @value) is not :agreed { draft.forget_changes() }
  }
}

spec fn was_unknown(variable: Variable) -> Bool {
  any Draft.follow(_, first) returned :unknown(_) { first == variable }
}
