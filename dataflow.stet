// Single-assignment variables that threads share, unify and wait on.

pub module

import tasks
import ./causes { Debtor, find_causes }
import ./gates { Gates, Pause, Stretch }
import ./histories { Histories, SnapshotId, Stage }
import ./symbols { Symbol, Symbols }
import ./waiters { Bell, Request, Waiters, ring, ring_all, rings }
import ./watches { Watches }

// Terms, and the variables in them.
part terms, names, variables, cells, walks

// The store keeps variables in pages of 4,096, which are dealt to 64 shards that each have a lock.
part store, shards, operations, binding, pages, packing

// A small call runs in one page, under its shard's lock. Such a unification is a *trial*.
part trials, occurs, exports, filling

// Any other call works on a private *draft*, and then locks just the unknowns that it met, to
// *commit* its bindings. One that only reads for long takes a *snapshot* instead.
part drafts, transactions, mentions, holds, patience, snapshots, chases

// These have the calls that users make. The first two try one page before they use a draft.
part unifying, resolving, waiting, streams
part teams, rosters, reports, releases, fallbacks

// These have only the words that claims use, and lemmas. None of it is built.
part shapes, changes, solutions, wakes
part proofs/shapes, proofs/solutions, proofs/trials, proofs/wakes
