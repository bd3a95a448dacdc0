# Reviews

## 2027-01-09, at b4fcf94
I read all of the library and tried it through built callers on real threads, on four cores. I found
four bugs. None gave a wrong term.

No fault turned up in:
- 50,000 runs of 25 drawn unifications and fallbacks, compared with a separate model. They used
  variables from up to four supplies, empty and very long names, and the smallest Int.
- 20,000 teams on three threads and an asker, each built from a known answer. Who was blocked, the
  causes, the release and the final values were all right.
- 500 runs of the demo, negative timeouts, and `resolve` beside a new Writer for each item.

### Bugs, worst first
**1. A waiter is never woken if a CPU limit stops the `unify` that binds its variable.**
- *Input.* `fields` is 100,000 unknowns from one Supply. `values[i]` is a node `fn` of 100 atoms,
  `type{(i + j) % 500}` for j in 0..100. `left` and `right` are `record` nodes of those two lists.
  One thread calls `wait(fields[99_999])`. 100 ms later, another calls
  `tasks.isolated(tasks.Limits { cpu: :total(100ms) }, () => unify(left, right))`.
- *Right answer.* Either nothing is bound, or all of it is and the wait returns. SPEC.md says that
  each waiter is woken when a value arrives, and README.md allows for a thread that's stopped.
- *What it did.* The call was stopped and `peek(fields[0])` had its value, but the waiter slept on.
  The program ended with "Deadlock: every task is waiting for another one" in 10 runs of 10. With a
  timeout of 5 s, the wait returned the right value, but only when that ran out. Stet logged that a
  cleanup didn't finish. The limit has to run out partway: with 200 ms, the call finished here.

**2. Under a CPU limit, even the fallback `error` is lost while another thread resolves a large
term, and the caller doesn't get the work's failure.**
- *Input.* `all` is 3,000,000 unknowns, and worker a owes `all[0]` with the fallback `error`. One
  thread resolves `node("record", all)`. After 20 ms, a second binds `all[1]` to `int` and waits for
  `all[0]`. After 1 s, while `resolve` is still going, a third runs a inside
  `tasks.isolated(tasks.Limits { cpu: :total(100ms) }, …)`, with work that fails at once.
- *Right answer.* The waiter gets `error`, and the caller gets the work's failure (NOTES.md, rule
  16). README.md and NOTES.md only let a fallback be lost if it's too large for the limits.
- *What it did.* The caller got "the work used up its CPU time". `all[0]` stayed unknown, and the
  waiter timed out after 4 s. That was so in 5 runs of 5, and in 4 of 4 with 1,000,000 unknowns, a
  limit of 50 ms and a failure after 200 to 350 ms. Stet logged that a cleanup didn't finish.

**3. Using a large type that's fully known takes minutes, if its fields were filled in after it was
bound.**
- *Input.* Bind `module` to a `record` of n unknowns, and then bind each of those to `int`.
  `wait_resolved(module)` now returns. Then n times, with new unknowns `own`, `p` and `r`, call
  `unify(own, fn(p, r))` and `unify(p, list(module))`. It's all on one thread.
- *Right answer.* It takes about as long as when the fields are bound first, which is 15 ms for
  n = 50,000. README.md says that a binding skips parts that are known to have no unknowns, and
  only warns of n² for nested bindings. These aren't nested.
- *What it did.* It took 1.2 s for n = 5,000, 4.4 s for 10,000 and 121 s for 50,000. Sending n items
  `use(i, module)` through a Writer took as long.

**4. With more threads than cores, unifications of one large term take hundreds of times as long as
they do one after another.**
- *Input.* `shared` is a node of 10,000 unknowns. Each of t threads unifies it, once, with its own
  node of 10,000 other unknowns. The demo starts a thread for each definition, so t may be large.
- *Right answer.* It takes not much longer than the same calls on one thread, which is 0.13 s for
  t = 32 and 0.26 s for 64.
- *What it did.* It took 0.03 s for t = 4, 1.3 s for 16, 7 to 13 s for 32 and 56 s for 64. When half
  of 32 threads had `shared`'s unknowns in reverse order, it took 63 to 81 s.

### Gaps for the owner to decide
README.md or NOTES.md names each of these, apart from the case of Writers in the first.
- **`resolve` doesn't return while a list is grown by hand.** It returned only when I stopped at 10
  million items. So it did when every item came from a Writer, if each sent 1,000 and then gave way
  to a new Writer on a new unknown, which was either sent as the last item or joined to the tail.
- **A timeout can be far later than README.md's 156 ms.** A wait of 1 ms took 1.7 s beside a
  `resolve` of 3 million unknowns.
- **A paused Writer holds up its thread.** One `send` spun for 1.4 s beside a `resolve` of a stream
  of a million items.
- **Nested bindings can take n².** 10,000 took 8 s, and 20,000 took 34 s.
- **A fallback that's too large for its limits is lost,** as with 100,000 nodes around an unknown
  under 1 MB. The caller is then told that memory ran out, in place of the work's own failure.
- **A fallback that would contain its own unknown does nothing, and nobody is told.** With the
  fallback `list(u)`, a worker that joined its unknown to u and then failed left it unknown.
- **A deadline hides a deadlock.** Under `tasks.within(1s, …)`, a worker that waited for its own
  unknown was never reported, and the asker timed out.
- **A detached enrollment that's lost never ends.** Its fallback isn't applied, and `ask` times out.

## 2027-01-09, again, at 85b672a
I read all of the library, and tried what the review above didn't, through built callers on four
cores. I found three more bugs, numbered on from its four. None gave a wrong term.

No fault turned up in:
- 28,000 stores of 12 to 6,000 unknowns, each built from a known answer. Three threads raced on the
  same unknowns with terms that agree, clash or close a loop, beside 40 waiting workers and an
  asker. The values included large ones, and more names than a page has room for.
- 1,300 more such stores, where memory limits of 2 to 200 KB stopped the calls partway. Stet logged
  a few cleanups that didn't finish, but no waiter was left asleep.
- Fallbacks after a stack overflow, after a memory limit that the worker's own stored terms had
  filled, after a panic beside a busy Writer, and after one during a wait on 3 million unknowns.
- Waits whose answer came in time but whose thread was busy past the timeout, polling with `0s` in
  an isolated call, a deadline of `forever`, and 200 workers on a `cores.Crew`.
- README.md's three examples, 300 times each, in a new project that added the package.

### Bugs, worst first
**5. A Writer under a CPU limit is stopped, and its items are lost, because another thread resolves
its stream.**
- *Input.* A stream has 1,000,000 items. Inside
  `tasks.isolated(tasks.Limits { cpu: :total(200ms) }, …)`, a new Writer goes on from its tail. It
  sends 100 batches of 100 numbers, sleeps for 5 ms after each, and closes. After the second batch,
  another thread calls `resolve(stream)` once.
- *Right answer.* All the items are sent and the stream is closed, as they are without the
  `resolve`. Rule 11 in NOTES.md says that a Writer may be held up, "but its sends don't fail for
  that".
- *What it did.* The caller got "the work used up its CPU time", and the stream was never closed.
  That was so in 6 runs of 6, and in 4 of 5 with 200,000 items. It's like bug 2, but for a Writer.

**6. Unifying two terms that share their parts in different ways takes minutes and gigabytes.**
- *Input.* `layers(w, step, leaf)` starts with a row of w nodes `list(leaf)`. Thirty times, it makes
  a new row whose node i is `pair(row[step * i % w], row[(step * i + 1) % w])`. It returns the last
  row's first node. Call `unify(layers(w, 2, x), layers(w, 3, int))`, with x unknown, on one thread.
  For w = 4,001, each side has under 125,000 nodes.
- *Right answer.* It binds x in about the time that it takes when both steps are 2, which is 28 ms.
  Written out, those are the same two trees. README.md says that "large parts that are shared aren't
  unfolded", and only warns of n² for nested bindings.
- *What it did.* It took 8.6 s for w = 1,001, 35 s for 2,003 and 126 s for 4,001. `==` on the
  resolved terms took 6, 25 and 95 s, and the largest run used 3.9 GB. With children picked at
  random, `unify` took 67 s for w = 4,000.

**7. Resolving many uses of a long atom takes gigabytes, and holds up an unrelated call for all of
that time.**
- *Input.* `x` and `other` come from one Supply. `x` is bound to an atom of 1,000,000 bytes, such as
  the type of a long string literal. One thread resolves a node whose 4,000 arguments are all `x`,
  while another keeps calling `unify(other, int)`.
- *Right answer.* It's about as quick as when `x` is `lit(atom)`. That takes 0.3 ms and 3 MB, and
  no `unify` takes over 3 ms. Rule 7 in NOTES.md says that no call waits out a long unrelated one,
  and README.md says that a large value "is shared as it is".
- *What it did.* `resolve` took 2 to 6 s and 3.9 GB, and one `unify` waited just as long. With an
  atom of 100,000 bytes, both took 0.55 s, in 410 MB.

### Gaps for the owner to decide
README.md or NOTES.md names the rule behind each of these, but not what it can cost.
- **A release can take minutes, since it starts again whenever one of its waits ends.** While an
  outsider answered one worker about every millisecond, releasing a report of 100,000 took 97 s, and
  only 11,665 were left to release by then. It takes 77 ms otherwise. With 20,000 it took 3.8 s.
  `release` takes no timeout.
- **Threads that poll a stream with `resolve` nearly stop its Writer.** Sending 400,000 items, 5 µs
  apart, took 2.1 s alone. It took 20 s beside one thread that slept for 10 ms between calls, and
  82 s beside three.
- **A worker is reported while a task of its own could go on.** Its work was
  `tasks.all(() => worker.wait(x), …)`, where the second task sleeps for 100 ms and then binds x. It
  was reported at once, and released. README.md's advice to enroll everyone covers this.
- **Mixing up stores can do more than panic the call.** `enroll` on another store's team ends the
  whole process, even inside `tasks.isolated`. A fallback from another store is accepted, and only
  panics once its worker fails, so the caller gets that in place of the work's failure.
- **A clash's message has its whole path.** For two streams that differ after a million items, it
  was 3 MB long, though each side is cut at 200 bytes.
