# Notes

## Open questions about the spec
- **How fine must the locks be?** The spec says "locking only the variables involved". The runtime
  has a fixed number of locks, so variables share 64 of them. A call takes only the locks of
  variables that it reads or binds, but two unrelated calls can meet briefly on a shared lock.
- **What makes a variable needed?** The spec doesn't say. As in Oz, it's needed once someone has
  waited for its value or called `need`, once it's joined to a needed variable, or once it has a
  value. It then stays needed, even if the waiter gives up.

## Rules that must always hold
1. A bound variable never changes.
2. A failed unification leaves no bindings behind, and wakes nobody.
3. No term ever contains itself, even when threads race to close a loop.
4. Joining two unknowns keeps all their waiters. Each is woken exactly once, when a value arrives.
5. Two terms that were unified agree from then on, and a clash is reported only if they can't agree.
6. Calls that run at the same time give the answers that they'd give one at a time, in some order.
7. A call locks only the variables involved, so unrelated work goes on.
