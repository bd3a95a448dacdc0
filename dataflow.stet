// Single-assignment variables that threads share, unify and wait on.

pub module

import tasks
import ./causes { Debtor, find_causes }
import ./gates { Gates, Pause, Stretch }
import ./histories { Histories, SnapshotId, Stage }
import ./symbols { Symbol, Symbols }
import ./waiters { Bell, Request, Waiters, ring, ring_all, rings }
import ./watches { Watches }

part terms, names, variables, cells, pages, packing, store, shards, operations, binding
part holds, patience, snapshots, drafts, transactions, resolving, unifying
part mentions, trials, occurs, exports, filling, walks, waiting, streams, chases
part rosters, teams, reports, releases, fallbacks

// These have only the words that claims use, and lemmas. None of it is built.
part shapes, changes, solutions, wakes
part proofs/shapes, proofs/solutions, proofs/trials, proofs/wakes
