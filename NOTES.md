# Notes

## Rules that must always hold
1. A bound variable never changes.
2. A failed unification leaves no bindings behind, and wakes nobody.
3. No term ever contains itself, even when threads race to close a loop.
4. Joining two unknowns keeps all their waiters. Each is woken exactly once, when a value arrives,
   even if a limit stops the call that bound it.
5. Two terms that were unified agree from then on, and a clash is reported only if they can't agree.
6. Calls that run at the same time give the answers that they'd give one at a time, in some order.
7. A call locks only the variables involved, so unrelated work goes on. Unrelated calls may meet on
   a shard's lock for a short, bounded time, but none waits out a long unrelated call, however long
   the names in its terms are.
8. An unknown that a value or another page leads to is marked as mentioned, and one that an exported
   unknown leads to is exported. The occurs check skips work on the strength of these two marks, so
   both trials and drafts have to keep them. It also skips a value that's marked as complete, so no
   unknown is ever left under one. Marking skips a node that the store remembers, so a node is only
   remembered once its marks have been committed.
9. No two nodes have the same id. Unification and the pages' caches take two that do for one.
10. While a thread waits for all of a term, every unknown in it becomes needed, whichever others are
    still unknown. Once that call has ended in any way, it needs nothing more and leaves no waiter.
11. A Writer that never stops can't keep `resolve` or `unify` from returning. It may be held up
    until the call ends, but its sends don't fail for that.
12. A team is never reported while one of its workers could go on. Once none can, the asker always
    wakes. A report is true of one moment during the call.
13. Asking binds nothing, makes nothing needed and wakes no worker.
14. Each wait ends exactly once. A release says that it released a worker only if that wait fails.
    It only applies to the wait that was reported, and not once that has been answered or has ended.
15. A fallback does nothing unless its worker fails. It does nothing to an unknown that has a value
    by then, or to the unknowns inside that value, even if that value is racing with it.
16. The work's own result or failure gets to its caller unchanged, unless the fallback is itself too
    large for the worker's limits.
17. A small fallback isn't lost because another thread is in a long call. Nor is a Writer stopped
    that fits its limits when alone, apart from the two races with a long `unify` that README.md
    gives as a limit.

## Other rules
- A node with no arguments is the atom of that name. Nodes match only if they have the same name and
  the same number of arguments.
- Either of two joined unknowns may stand for both. An unknown prints as `_` and its number. A
  lone Supply counts from 0. With several, the numbers have gaps.
- As in Oz, a variable is needed once someone has waited for its value or called `need`, once it's
  joined to a needed variable, or once it has a value. It stays needed, even if the waiter gives up.
- A clash's two sides are resolved with the bindings made before it, reading from the left, though
  those are then dropped. Its message cuts each side at 200 bytes, and its fields are whole. An
  atom and a number that print the same are called "the atom 1" and "the number 1".
- A call that has to change, need or wait on a locked variable spins until it's free, for about as
  long as the lock's owner should need, and then makes that owner start again. Reading one doesn't
  wait. A small fallback only spins for about 0.1 ms, so each may cost a long call a fresh start.
  So does a Writer at first, but from that call's second loss on, it waits eight times as long after
  each.
- Using a variable with another store panics.
- A wait whose value is already known returns it, even in a canceled task.
- An unknown that turns up in a term is made needed by the task that's in `wait_resolved`, when that
  next runs. So it may not be needed yet when the `unify` that put it there returns.
- A `wait_resolved` whose time is up reads on, in case the term is known. It fails when it would
  have to sleep, or gets to a variable that was made after the time ran out. So it can be late by as
  long as it takes to read what's already there, while other tasks run, and to leave each unknown.
- Once Writers have doubled what a call had to read of their streams, it may pause the Writer of any
  stream in its terms, even one that it wouldn't have read. That includes a Writer that goes on from
  a paused one's tail. `close` isn't paused.
- A stream is `cons(item, rest)`, ending in `nil`. Dropping a Writer doesn't close it. Two Writers
  on one tail clash, unless they send items that agree.
- An enrollment is for one piece of work, and running it again panics. Names needn't differ.
- A worker owes nothing once its unknown has a value, even one that has other unknowns in it.
- A wait for all of a term is one wait until all of it is known. So a release still applies if part
  has come since the report.
- A worker that's both released and canceled fails as released. A release ignores another team's
  workers, and counts a worker that's given twice once.
- A cancel from another thread only makes a worker count as running once it has reached the worker.
- A worker that asks about its own team is running, so it waits until its timeout.
- A worker that fails is running until its fallback has been applied, so no report comes in between.
- A fallback that would make its unknown contain itself does nothing, and nobody is told.
- A fallback that's an unknown is joined to the one that's owed, and their waiters sleep on.
- A detached enrollment may be attached more than once. The first to be run or dropped decides, and
  dropping another, or running it again, doesn't fail the worker.
