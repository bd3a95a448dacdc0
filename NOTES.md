# Notes

## Rules that must always hold
1. A bound variable never changes, so two terms that were unified agree from then on.
2. A unification fails only if its terms can't agree. It then leaves no bindings behind, and wakes
   nobody.
3. No term ever contains itself, even when threads race to close a loop.
4. Calls that run at the same time give the answers that they'd give one at a time, in some order.
5. Each wait ends exactly once. Joining two unknowns keeps all their waiters, and each is woken once
   when a value arrives, even if a limit stops the call that bound it.
6. While a thread waits for all of a term, every unknown in it becomes needed, whichever others are
   still unknown. Once that call has ended in any way, it needs nothing more and leaves no waiter.
7. A call locks only the variables involved, so unrelated work goes on. Unrelated calls may meet on
   a shard's lock for a short, bounded time, but none waits out a long unrelated call, however long
   the names in its terms are.
8. A Writer that never stops can't keep `resolve` or `unify` from returning. It may be held up until
   the call ends, but its sends don't fail for that. Nor is it stopped if it fits its limits when
   alone, apart from the two races with a long `unify` that README.md gives as a limit.
9. A team is never reported while one of its workers could go on, and once none can, the asker
   always wakes. A report is true of one moment during the call. Asking binds nothing, makes nothing
   needed and wakes no worker.
10. A release says that it released a worker only if that wait fails. It only applies to the wait
    that was reported, and not once that has been answered or has ended.
11. A fallback does nothing unless its worker fails. It does nothing to an unknown that has a value
    by then, or to the unknowns inside that value, even if that value is racing with it.
12. Unless a fallback is itself too large for the worker's limits, the work's own result or failure
    gets to its caller unchanged, and the fallback isn't lost, even beside another thread's long
    call.
13. An unknown that a value or another page leads to is marked as mentioned, and one that an
    exported unknown leads to is exported. The occurs check skips work on the strength of these two
    marks, so both trials and drafts have to keep them. It also skips a value that's marked as
    complete, so no unknown is ever left under one. Marking skips a node that the store remembers,
    so a node is only remembered once its marks have been committed.
14. No two nodes have the same id. Unification and the pages' caches take two that do for one.

## Other rules
### Terms and clashes
- Either of two joined unknowns may stand for both. An unknown prints as `_` and its number. A
  lone Supply counts from 0. With several, the numbers have gaps.
- A clash's two sides are resolved with the bindings made before it, reading from the left, though
  those are then dropped. Its fields are whole, even if its message is cut. An atom and a number
  that print the same are called "the atom 1" and "the number 1".

### Waits and needs
- As in Oz, a variable is needed once someone has waited for its value or called `need`, once it's
  joined to a needed variable, or once it has a value. It stays needed, even if the waiter gives up.
  One that turns up in a term is made needed by the task that's in `wait_resolved`, when that next
  runs, which may be after the `unify` that put it there has returned.
- A wait whose value is already known returns it, even in a canceled task. So a `wait_resolved`
  whose time is up only fails when it would have to sleep, or gets to a variable that was made after
  the time ran out. Other tasks run as it reads, and it then has to leave each unknown.
- Reading a locked variable doesn't wait. A call that has to change, need or wait on one spins for
  about as long as the lock's owner should need, and then makes that owner start again. A small
  fallback only spins for about 0.1 ms. So does a Writer at first, but from that owner's second loss
  on, it waits eight times as long after each.

### Streams
- A call may pause the Writer of a stream in its terms that it wouldn't have read, or one that goes
  on from a paused Writer's tail. `close` isn't paused.
- Dropping a Writer doesn't close its stream. Two Writers on one tail clash, unless they send items
  that agree.

### Workers
- An enrollment is for one piece of work, and running it again panics. A detached one may be
  attached more than once. The first to be run or dropped decides, and dropping another, or running
  it again, doesn't fail the worker.
- Workers' names needn't differ.
- A worker owes nothing once its unknown has a value, even one that has other unknowns in it.
- A fallback that's an unknown is joined to the one that's owed, and their waiters sleep on.
- A wait for all of a term is one wait until all of it is known. So a release still applies if part
  has come since the report.
- A release ignores another team's workers, and counts a worker that's given twice once.
- A worker that's both released and canceled fails as released. A cancel from another thread only
  makes a worker count as running once it has reached the worker.
