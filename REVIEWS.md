# Reviews

## 2027-01-09, at b4fcf94
I read all of the library and tried it through built callers on real threads, on four cores. I found
four bugs. None gave a wrong term.

No fault turned up in:
- 50,000 runs of 25 drawn unifications and fallbacks, compared with a separate model. They used
  variables from up to four supplies, empty and very long names, and the smallest Int.
- 20,000 teams on three threads and an asker, each built from a known answer. Who was blocked, the
  causes, the release and the final values were all right.
- 500 runs of the demo, negative timeouts, and `resolve` beside a new Writer for each item.

### Bugs, worst first
**1. A waiter is never woken if a CPU limit stops the `unify` that binds its variable.**
- *Input.* `fields` is 100,000 unknowns from one Supply. `values[i]` is a node `fn` of 100 atoms,
  `type{(i + j) % 500}` for j in 0..100. `left` and `right` are `record` nodes of those two lists.
  One thread calls `wait(fields[99_999])`. 100 ms later, another calls
  `tasks.isolated(tasks.Limits { cpu: :total(100ms) }, () => unify(left, right))`.
- *Right answer.* Either nothing is bound, or all of it is and the wait returns. SPEC.md says that
  each waiter is woken when a value arrives, and README.md allows for a thread that's stopped.
- *What it did.* The call was stopped and `peek(fields[0])` had its value, but the waiter slept on.
  The program ended with "Deadlock: every task is waiting for another one" in 10 runs of 10. With a
  timeout of 5 s, the wait returned the right value, but only when that ran out. Stet logged that a
  cleanup didn't finish. The limit has to run out partway: with 200 ms, the call finished here.

**2. Under a CPU limit, even the fallback `error` is lost while another thread resolves a large
term, and the caller doesn't get the work's failure.**
- *Input.* `all` is 3,000,000 unknowns, and worker a owes `all[0]` with the fallback `error`. One
  thread resolves `node("record", all)`. After 20 ms, a second binds `all[1]` to `int` and waits for
  `all[0]`. After 1 s, while `resolve` is still going, a third runs a inside
  `tasks.isolated(tasks.Limits { cpu: :total(100ms) }, …)`, with work that fails at once.
- *Right answer.* The waiter gets `error`, and the caller gets the work's failure (NOTES.md, rule
  16). README.md and NOTES.md only let a fallback be lost if it's too large for the limits.
- *What it did.* The caller got "the work used up its CPU time". `all[0]` stayed unknown, and the
  waiter timed out after 4 s. That was so in 5 runs of 5, and in 4 of 4 with 1,000,000 unknowns, a
  limit of 50 ms and a failure after 200 to 350 ms. Stet logged that a cleanup didn't finish.

**3. Using a large type that's fully known takes minutes, if its fields were filled in after it was
bound.**
- *Input.* Bind `module` to a `record` of n unknowns, and then bind each of those to `int`.
  `wait_resolved(module)` now returns. Then n times, with new unknowns `own`, `p` and `r`, call
  `unify(own, fn(p, r))` and `unify(p, list(module))`. It's all on one thread.
- *Right answer.* It takes about as long as when the fields are bound first, which is 15 ms for
  n = 50,000. README.md says that a binding skips parts that are known to have no unknowns, and
  only warns of n² for nested bindings. These aren't nested.
- *What it did.* It took 1.2 s for n = 5,000, 4.4 s for 10,000 and 121 s for 50,000. Sending n items
  `use(i, module)` through a Writer took as long.

**4. With more threads than cores, unifications of one large term take hundreds of times as long as
they do one after another.**
- *Input.* `shared` is a node of 10,000 unknowns. Each of t threads unifies it, once, with its own
  node of 10,000 other unknowns. The demo starts a thread for each definition, so t may be large.
- *Right answer.* It takes not much longer than the same calls on one thread, which is 0.13 s for
  t = 32 and 0.26 s for 64.
- *What it did.* It took 0.03 s for t = 4, 1.3 s for 16, 7 to 13 s for 32 and 56 s for 64. When half
  of 32 threads had `shared`'s unknowns in reverse order, it took 63 to 81 s.

### Gaps for the owner to decide
README.md or NOTES.md names each of these, apart from the case of Writers in the first.
- **`resolve` doesn't return while a list is grown by hand.** It returned only when I stopped at 10
  million items. So it did when every item came from a Writer, if each sent 1,000 and then gave way
  to a new Writer on a new unknown, which was either sent as the last item or joined to the tail.
- **A timeout can be far later than README.md's 156 ms.** A wait of 1 ms took 1.7 s beside a
  `resolve` of 3 million unknowns.
- **A paused Writer holds up its thread.** One `send` spun for 1.4 s beside a `resolve` of a stream
  of a million items.
- **Nested bindings can take n².** 10,000 took 8 s, and 20,000 took 34 s.
- **A fallback that's too large for its limits is lost,** as with 100,000 nodes around an unknown
  under 1 MB. The caller is then told that memory ran out, in place of the work's own failure.
- **A fallback that would contain its own unknown does nothing, and nobody is told.** With the
  fallback `list(u)`, a worker that joined its unknown to u and then failed left it unknown.
- **A deadline hides a deadlock.** Under `tasks.within(1s, …)`, a worker that waited for its own
  unknown was never reported, and the asker timed out.
- **A detached enrollment that's lost never ends.** Its fallback isn't applied, and `ask` times out.
