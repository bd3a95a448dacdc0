// If a worker fails while the unknown that it owes has no value, its fallback is unified with that.
//
// The roster keeps the fallback until the enrollment is used, and hands it over just once. Then
// it's in a cleanup, which is all that runs if a panic or a limit stops the worker.

part of dataflow

type Fallback { owed: Variable, value: Term }

// Dropping this applies the fallback. That's safe to repeat, as it has to be if it's stopped.
unique type ArmedFallback { fallback: Frozen<Fallback> } cleanup fallback.apply()

// It takes a draft to look and bind at one moment. If a value came between a `peek` and a `unify`,
// the fallback would fill in that value's unknowns.
fn Fallback.apply(self) uses Store { transact(self) }

Fallback is Transaction {
  Answer = ()

  fn terms(self) -> List<Term> { [:unknown(@owed), @value] }

  fn run(self, edit draft: Draft) uses Store {
    if draft.follow(@owed) is :bound(_) { return }

    // An unknown only clashes with a value that contains it.
    if draft.meet(:unknown(@owed), @value) is not :agreed { draft.forget_changes() }
  }
}
