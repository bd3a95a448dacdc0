# dataflow
This Stet package lets threads share facts that are only partly known, as the threads of a parallel
type checker have to. A fact is a *term*, which is a small tree such as `fn(int, list(x))`. A term
may contain *unknowns*, like x here, and each of those gets a value at most once.

Any thread can *unify* two terms, which fills in their unknowns so that they agree. It can also
sleep until the piece that it needs is known, or until someone needs a piece of its own. A call
locks only the variables involved, so unrelated work stays parallel.

## Getting started
In your project, run `stet add FOLDER local/dataflow`, where FOLDER is this one. Then put
`may use tasks` under the package's entry in package.stet. In this program, two threads work out a
function's type between them. Save it as src/main.stet, and start it with `stet run src/main.stet`.

```stet
import cores
import local/dataflow { Store, Supply, node, resolve, unify, wait }

fn main() {
  with Store = dataflow.new_store() {
    var supply = Supply()
    (argument, answer) = (supply.fresh(), supply.fresh())
    signature = node("fn", [argument, answer])

    cores.each(2, core => if core == 0 {
      // This sleeps until the other thread knows the argument.
      unify(answer, node("list", [wait(argument)]))
    } else {
      unify(argument, :atom("int"))
    })

    Console.print("{resolve(signature)}")  // fn(int, list(int))
    unify(signature, node("fn", [:atom("int"), node("list", [:atom("text")])])) catch clash {
      Console.print("{clash}")  // int doesn't match text at [1, 0]
    }
  }
}
```

For a fuller example, demo/main.stet is a tiny type checker with a thread for each definition. Run
`stet run demo/main.stet` in this folder, and it prints each definition's type or error.

## The calls
A `Term` is `:unknown(variable)`, `:number(1)`, `:atom("int")` or `:node(n)`, where `n` has a `name`
and `args`. Two nodes match only if they have the same name and the same number of arguments. Terms
are immutable, can be any depth, and share their nodes when they're copied. `==` and printing go by
how a term is written and don't look in the store, so resolve it first.

| Call | What it does |
|-|-|
| `new_store()` | Makes the provider of `Store`, which keeps the variables. Put the `with` around the code that starts your threads. |
| `supply.fresh()` | Makes an unknown. Each thread or task keeps a `Supply()` of its own. |
| `node(name, args)` | Makes a term with arguments. If there are none, that's the atom of that name. |
| `unify(a, b)` | Binds unknowns so that the two agree, all at once. Or it binds nothing and fails with a `Clash`, which has the reason, the path to the first disagreement and what each side has there. |
| `peek(term)` | Returns what's known of the top of the term now. |
| `resolve(term)` | Returns the term with all that's known filled in, as it stood at one moment. |
| `wait(term)` | Makes the term needed, and sleeps until its top is known. |
| `wait_resolved(term)` | Sleeps until all of it is known, and returns it resolved. Meanwhile each unknown that turns up in it is made needed. |
| `wait_needed(term)` | Sleeps until someone needs it, so that a producer can be lazy. |
| `need(term)`, `is_needed(term)` | Make it needed without waiting, and ask whether it is. |
| `Writer(tail)` | Builds a stream with `send(item)` and `close()`. For a lazy stream, call `wait_needed(writer.tail)` before each item. |
| `Reader(stream)` | Gets each item with `next()`, which sleeps at the unknown tail and returns none at the end. |
| `term.is_ground()`, `term.abridged(max_bytes)` | Say whether it's written with no variables, and print just its start. |

A stream is an ordinary term, `cons(item, rest)`, which ends in `nil` once it's closed. Each call
that sleeps takes an optional timeout, and fails with a `tasks.CancelReason` if that runs out or its
task is canceled.

## Finding work that's stuck
Threads that wait for each other would sleep for good. To find out when that happens, enroll each
task or thread in a *team*, and have it wait through its `Worker`. A task outside the team can then
sleep until nobody can go on, and bind an unknown or release the workers at fault.

```stet
import cores
import local/dataflow { Released, Store, Supply, Team, unify }

fn main() {
  with Store = dataflow.new_store() {
    var supply = Supply()
    (team, types) = (Team(), [supply.fresh(), supply.fresh()])
    enrollments = [team.enroll("a", owes: types[0]), team.enroll("b", owes: types[1])]

    cores.each(3, core => if core < 2 {
      // Each waits for the type that the other owes.
      enrollments[core].run(worker => {
        unify(types[core], worker.wait(types[1 - core])) catch Released(_) {
          unify(types[core], :atom("error"))
        }
      })
    } else {
      loop {
        report = team.ask()
        if report.blocked.is_empty() { break }
        for group in report.causes {
          Console.print("stuck: {group.map(each => each.name).join(", ")}")  // stuck: a, b
        }

        // A worker that waits for a need is never a cause, so there may be none.
        _ = team.release(if report.causes is [] { report.blocked } else { report.causes.flatten() })
      }
    })
  }
}
```

| Call | What it does |
|-|-|
| `Team()` | Makes a team, which can be copied and shared. |
| `team.enroll(name, owes, fallback)` | Adds a worker, which may name the unknown that it's going to bind, and a term for that if it fails. It's running from now until its work ends, or its `Enrollment` is dropped unused. |
| `enrollment.run(worker => …)` | Does that work, in the task that calls it. |
| `enrollment.detach()` | Turns it into plain data, for a queue to carry. The receiver has to call `attach()`, or the worker never ends. |
| `worker.wait(term)`, `worker.wait_resolved(term)`, `worker.wait_needed(term)`, `worker.next(edit reader)` | Wait as the plain calls do, but the worker is *blocked* while it sleeps, and they can also fail with `Released`. |
| `team.ask()` | Sleeps until no worker is running, and returns a `Report` that's true of one moment. It takes a timeout as the other waits do. |
| `team.release(workers)` | Makes the reported waits of those workers fail, all at once, and returns the ones that it released. It leaves out a wait that has been answered or has ended. |

A report's `blocked` lists the workers in order of enrollment, and is empty if all have ended. Each
has its `name`, what it `awaited` (`:value`, `:whole` or `:need`) and its `unknowns`, as `resolve`
gives them, from the left. A blocked worker *depends on* those that owe its unknowns, and on all
that they depend on. It's a *cause* if they all depend on it too, and `causes` has those in groups
that depend on each other. Workers that wait for a need take no part in that.

## When a worker fails
Give a worker a *fallback*, so that those who wait for its unknown aren't stuck if it fails. That
can be any term, such as `error` or `list(u)`.

```stet
import cores
import local/dataflow { Store, Supply, Team, unify, wait }

fn main() {
  with Store = dataflow.new_store() {
    var supply = Supply()
    own_type = supply.fresh()
    enrollment = Team().enroll("a", owes: own_type, fallback: :atom("error"))

    cores.each(2, core => if core == 0 {
      enrollment.run(_ => {
        unify(:atom("int"), :atom("text"))  // This fails.
        unify(own_type, :atom("int"))
      }) catch clash {
        Log.line("{clash}")  // By now, own_type is error.
      }
    } else {
      Console.print("{wait(own_type)}")  // error
    })
  }
}
```

If the worker fails while its unknown has no value, the two are unified by the usual rules. Those
who wait for that unknown, or one that's joined to it, get the fallback as an ordinary value. That's
done before `run` passes on the work's failure, which is unchanged, and before the worker ends.

- **A worker fails** if its work ends in any failure, including a release, a timeout or a cancel
  that it doesn't catch. It also fails if a panic or a limit stops it and the program goes on, or if
  its enrollment is dropped unused. A detached enrollment keeps its fallback.
- **Work that returns hasn't failed,** even if it leaves its unknown without a value. So catch a
  failure outside `run`.
- **A fallback does nothing** to an unknown that has a value by then, or to the unknowns inside that
  value. Nor does it if the worker owes nothing, or if the unknown would come to contain itself.
  Nobody is told in those cases.

## Limits
The times here were seen on four cores.

### Calls that can be slow
`unify`, `resolve` and `release` take no timeout, so a caller has to wait these out.

- **Fallbacks can keep a long unification from ending.** Each fallback for one of its unknowns can
  make it start again. Unifying 200,000 pairs takes 0.2 s, but didn't return for the 40 s in which a
  worker failed every 100 ms.
- **So can a term that keeps growing.** If another thread adds to it with `unify`, without a break,
  the unification may go on, and take memory, until that stops. Use a Writer for a list that grows
  while others unify it. `resolve` returns either way.
- **Many threads that unify one large term get in each other's way.** 32 threads that each unify one
  term of 10,000 unknowns take about 20 s, against 0.2 s in turn.
- **Terms that share their parts in different ways are slow to unify.** Two terms with 30 rows of
  1,001 nodes, each node built from two in the row before, take 10 s. They take 15 ms if both share
  their parts in the same way.
- **A binding may have to search its value,** to check that no term comes to contain itself. It has
  to if its variable is inside another value, as a stream's tail is. It may also have to once the
  variable has been joined to another, or has met a term whose variables weren't made near it. A
  type that's fully known is only searched once, but one that still has an unknown is searched for
  each use. Nesting n such bindings can take time in n², which is 6 to 9 s for 10,000.
- **A release starts again whenever one of its workers' waits ends.** Releasing 20,000 workers takes
  2.6 s, against 17 ms, while an outsider answers one each millisecond.

### Timeouts, and CPU and memory limits
- **A timeout can be late.** A wait spins while another call has its variable locked, and the
  timeout doesn't cut that short. A wait of 1 ms took 1.5 s beside a unification of 3 million pairs.
  A `wait_resolved` whose time is up also reads what's already there, in case the term is known.
- **A long call can hold a Writer up.** Once Writers have doubled what a `unify` had to read of
  their streams, it pauses the Writers of the streams in its terms until it ends. A paused Writer
  sends at most 64 more items. It then spins in `send`, which also holds up the other tasks on its
  thread. A `resolve` only holds a Writer up briefly, at its start.
- **A Writer's CPU limit may stop it in two races with a long `unify`,** since spinning counts
  against the limit. One is that pause. In the other, the call has locked the Writer's tail or an
  unknown in its item. The Writer goes first and makes the call start again, but once Writers have
  done so about five times, they wait for it.
- **A fallback that's too large for its worker's `tasks.Limits` may be lost,** as 100,000 nodes
  around an unknown are under 1 MB. If a limit stops a fallback, it starts again with all of that
  limit to itself. If that's still too little, Stet logs that it gave up, and the caller may be told
  of the limit in place of the work's failure. The worker still ends, with its unknown unbound. A
  fallback's size includes the values that it leads to, if those have to be searched.

### What a team can't see
- **Only a team detects a deadlock.** So a thread that gives up on a variable should still bind it,
  or be a worker that has a fallback, as in the demo.
- **A team knows nothing of tasks outside it.** A worker is reported even if a task that it started
  could still bind its unknown. So enroll everyone who may still bind something.
- **A worker in any other sleep is running,** so the asker waits for it. That includes the plain
  `wait`, asking about its own team, and a wait that has a timeout or is under a deadline, such as
  that of `tasks.within`. To limit a whole job, cancel it with `tasks.cancel_when` instead.
- **A detached enrollment that nobody attaches is running for good,** so its fallback is never
  applied and its team is never reported.

### Sizes
- **Variables and their values stay in memory until the store is dropped.** That includes the items
  of a stream, and about 100 bytes for each team. A fallback is kept until its worker ends.
- **Each atom in an answer owns its text,** so resolving 4,000 uses of a 1 MB atom takes 4 GB and
  some seconds. Put a long atom inside a node, as in `lit(atom)`, and they all share that.
- **A clash's message has its whole path, however long.** Only its two sides are cut, at 200 bytes
  each. For terms that differ a million levels down, it's 3 MB.

### Mixing up stores
- **Using a variable with another store panics.** If the variable is in a fallback, that only
  happens once the worker fails, and the caller gets the panic in place of the work's failure.
- **Enrolling in another store's team ends the process,** even in an isolated call.

## Speed and memory
A call is quickest if it's small and its unknowns come from one Supply. Threads that each keep their
own Supply seldom meet on a lock, while those that work on one Supply's neighboring variables take
turns. Unrelated calls may meet briefly, but none waits for a long one to end.

bench/checker.stet is a type checker's run over 200,000 definitions, with 14 million unknowns and 4
million unifications. On a busy virtual machine with four cores, it takes 3.6 s on one thread and
1.6 s on four, in 95 MB. About half of the work is the caller's building and dropping of terms.
bench/main.stet gave these times for each call.

| Job | One thread | Each of four |
|-|-:|-:|
| Make and bind a variable | 60 ns | 90 ns |
| Build two function types, unify them and resolve the result | 330 ns | 390 ns |
| Bind two variables that come from different supplies | 1,300 ns | |
| Pass a stream's item to another thread | 500 ns | |
| Wake another thread | 1,300 ns | |
| Peek at a value of 5 parts | 200 ns | |
| Peek at a value of 101 parts | 3,600 ns | |
| Peek at a value of 201 parts | 30 ns | |

A variable takes 2 bytes. A value of up to 128 parts takes 2 bytes for most parts, and is built
again each time that `peek` or `wait` returns it. So keep the answer if you'll use it often. A
larger value is shared as it is, and the store may keep about 80 bytes for each of its large nodes.

`wait_resolved` takes time in proportion to the term's size, in whatever order the values arrive. A
report takes time in proportion to the workers and their terms, which is about 40 ms for 20,000 that
each wait for a value. Binding a variable costs nothing more if workers are waiting for it.

## What's proved
A call works in *steps*, during each of which it holds one lock. A small unification is usually one
step. A larger one works out its bindings first, and then writes them, which takes several steps if
its unknowns are under different locks.

The proofs hold for any input, but each is about one step or one thread's call. They don't cover
**how several threads' steps fit together, or a call that a panic or a limit stops.** Both are only
tested.

- **A bound variable never changes.** After any step, a variable that was bound or joined reads as
  the same term. The proof relies on a check at each write, which would panic in place of
  overwriting one.
- **A failed unification leaves no bindings behind.** It adds or removes no waiter, and makes
  nothing needed. On its way, it may finish writing another thread's bindings, or update the store's
  own records.
- **A value is stored as it was written.** It reads back with the same names, numbers and variables
  in the same places. The answers that `peek`, `resolve` and the waits make of what's stored are
  only tested.
- **A successful unification makes its terms agree.** However the remaining unknowns are filled in,
  the two become the same term, so a stored `f(1, 2)` never matches `f(1)` or `f`. That's proved of
  the bindings that a call works out, given what it has read. It's only tested that it reads the
  rest of the store rightly, and that a larger call goes on to write them or to return its clash.
- **Joining two unknowns keeps all their waiters, and a value wakes each of them once.** One who
  waits for a need is also woken by a join to a needed unknown. That's proved of a unification that
  writes in one step. One that takes several is proved to wake or keep all the waiters that the
  store listed, and to do all of its waking as its bindings take effect. That the lists don't change
  meanwhile, and that it wakes nobody else, are only tested.
- **The store keeps news for `wait_resolved`** when an unknown that the call is watching is bound or
  joined, until the call takes it or stops watching. That the call watches every unknown in its
  term, and wakes to act on the news, is only tested.
- **The store doesn't forget that an unknown may be inside another value,** which the search for
  cycles relies on. That's proved while a call works out its bindings, and when it writes them in
  one step. Most joins are proved to keep that for both unknowns, and the rest are only tested. That
  the search finds every cycle is only tested too.
- **A team only drops a worker from its list** when it's told that the work has ended, or that the
  enrollment was dropped unused. It takes the team to be asleep just when each worker is listed so,
  and can tell if the list has changed since. That the list is true of the workers is only tested,
  and so is what `ask` reports.
- **Asking binds nothing and makes nothing needed,** though it may finish writing another thread's
  bindings. That it wakes no worker is only tested.
- **The workers that a release picks are all listed as released at once, or none is.** That only
  happens to one that's still in the same wait, which then fails with `Released` if it sees the
  listing. It's only tested that `release` picks and returns the right workers, and that they wake
  and look.
- **A fallback is tried if the work returns a failure, and not if it returns normally.** That's
  before the worker ends and the caller gets the failure. It's proved for sample types of result and
  failure. Dropping an enrollment tries the fallback just if the enrollment was unused.
- **A fallback works out no bindings unless it finds that the unknown has no value.** It then makes
  the two agree, or gives up and changes nothing. It's only tested that trying a fallback does this
  with the term that was enrolled, that it writes the bindings, and that it only gives up for a
  cycle.

Two things are taken for granted. What's said of stored values and agreement assumes that no two
nodes get the same id, which Stet's `tasks.Notify.new` sees to. And what's said of agreement and
waiters means nothing if a term contains itself or joins go round in a circle.

## What's only tested
- **No term contains itself.** After each call, an audit looks for cycles and checks the records
  that the search relies on. It covers calls that others interrupt, that share large terms, and that
  race.
- **Terms that can agree are accepted,** a clash is the first one, and a unification binds no more
  than it has to. Answers are compared with a textbook version, both alone and in simulated races,
  where some order of the calls has to explain every answer.
- **A sleeping task does wake.** Who is woken and what's needed are compared with a plain version
  after each call. The tests also cover timeouts, cancels, streams, and a writer that stays ahead of
  a call that's waiting.
- **A unification is all or nothing,** and wakes its waiters, even if its thread stalls or is
  stopped partway.
- **`resolve` shows the store as it stood at one moment,** while other calls go on.
- **`resolve` and `unify` return beside Writers that never stop.** They pause no other Writer, and
  leave none paused.
- **Unrelated work goes on** while a lock is held, and beside terms with very long names. A type
  that's fully known isn't searched again.
- **A small fallback, or a Writer of 10,000 items, survives a CPU limit** beside a long `resolve` or
  `unify`.
- **A team is reported once it's stuck, and no sooner.** Reports, causes and releases are compared
  with a plain version in simulated races. Outsiders also bind, join, enroll, cancel and release
  during a call.
- **A fallback is applied after a panic or a limit,** and the work's result or failure gets to its
  caller unchanged. Fallbacks are compared with a plain version, alone and in simulated races with
  values and each other. They also race with askers, who mustn't report the waiters.
- **Large jobs work on real threads.** They include terms a million deep or wide, 20,000 waiters,
  teams of 20,000, 100,000 races to close a loop, and as many between a fallback and a value.

## Working on the package
NOTES.md has the rules that a change has to keep, and dataflow.stet says which file does what. Check
a change with `stet prove --thorough`, and then `stet test --thorough --scripts`. One of the scripts
needs 4 GB of memory.

package.counts is a profile, which tunes the builds of programs that use the package. To take it
again, run
`stet build bench/checker.stet -o tmp/checker --profile --for-package -- tmp/checker 1 30000`.
