// Runs a call's work on one draft after another, until one of them can be committed.

part of dataflow

// Work that may have to be done again, on a new draft.
trait Transaction {
  type Answer: Owned
  terms(self) -> List<Term>
  haste(self) -> Haste { :unhurried }
  run(self, edit draft: Draft) -> Self.Answer
}

// Runs `transaction` as if no other thread ran meanwhile.
fn transact<T: Transaction>(transaction: T) -> T.Answer {
  var draft = Draft { chase: Chase { roots: transaction.terms() } }
  answer = transaction.run(edit draft)
  if draft.unknowns.is_empty() { return answer }
  home = draft.first_unknown()
  if not draft.commit() {
    return transact_locked(transaction, home, Patience.for_reads(draft.reads), draft)
  }

  draft.findings.remember()
  answer
}

// A transaction could lose every race, as it would to the writer of a stream that it reads. So once
// its first draft has `lost`, it holds its unknowns as it runs. Each time that someone ends its
// attempt, it asks for more patience, until that's enough for it to finish.
fn transact_locked<T: Transaction>(
  transaction: T,
  home: Variable,
  first_patience: Patience,
  take lost: Draft = Draft {},
) -> T.Answer {
  var patience = first_patience, draft = lost
  loop {
    attempt = Attempt.begin(home, patience, transaction.haste())
    draft = draft.start_again(attempt.owner)
    answer = transaction.run(edit draft)
    if draft.commit_held(attempt) {
      // Its variables have to be settled before they can be marked.
      _ = take attempt
      draft.findings.remember()
      return answer
    }

    patience = patience.after_loss()
  }
}
