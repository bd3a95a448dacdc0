# dataflow
Single-assignment variables that threads share, for parallel type checkers and other programs whose
facts arrive a piece at a time. A *term* is a small tree that may contain unknowns. Any thread can
unify two terms, sleep until the piece that it needs is known, or sleep until someone needs a piece
of its own.

Add it with `stet add FOLDER local/dataflow`, and put `may use tasks` under its entry in
package.stet.

```stet
import cores
import local/dataflow { Store, Supply, node, resolve, unify, wait }

fn main() {
  with Store = dataflow.new_store() {
    var supply = Supply()
    (argument, answer) = (supply.fresh(), supply.fresh())
    signature = node("fn", [argument, answer])

    cores.each(2, core => if core == 0 {
      // This sleeps until the other thread knows the argument.
      unify(answer, node("list", [wait(argument)]))
    } else {
      unify(argument, :atom("int"))
    })

    Console.print("{resolve(signature)}")  // fn(int, list(int))
    unify(signature, node("fn", [:atom("int"), node("list", [:atom("text")])])) catch clash {
      Console.print("{clash}")  // int doesn't match text at [1, 0]
    }
  }
}
```

demo/main.stet is a tiny type checker with a thread for each definition, and a team to find those
that are stuck. Build it with `stet build demo/main.stet -o tmp/demo`.

## The calls
A `Term` is `:unknown(variable)`, `:number(1)`, `:atom("int")` or `:node(n)`, where `n` has a `name`
and `args`. Terms are immutable, and cheap to copy. `==` and printing go by how a term is written
and don't look in the store, so resolve it first.

| Call | What it does |
|-|-|
| `new_store()` | Makes the provider of `Store`. Put the `with` around the code that starts your threads. |
| `supply.fresh()` | Makes an unknown. Each thread or task keeps a `Supply()` of its own. |
| `node(name, args)` | Makes a term with arguments. |
| `unify(a, b)` | Binds unknowns so that the two agree, all at once. Or it binds nothing and fails with a `Clash`, which has the reason, the path to the first disagreement and what each side has there. |
| `peek(term)` | Returns what's known of the top of the term now. |
| `resolve(term)` | Returns the term with all that's known filled in, as it stood at one moment. |
| `wait(term)` | Makes the term needed, and sleeps until its top is known. |
| `wait_resolved(term)` | Sleeps until all of it is known, and returns it resolved. Meanwhile each unknown that turns up in it is made needed. |
| `wait_needed(term)` | Sleeps until someone needs it, so that a producer can be lazy. |
| `need(term)`, `is_needed(term)` | Make it needed without waiting, and ask whether it is. |
| `Writer(tail)` | Builds a stream with `send(item)` and `close()`. For a lazy stream, call `wait_needed(writer.tail)` before each item. |
| `Reader(stream)` | Gets each item with `next()`, which sleeps at the unknown tail and returns none at the end. |
| `term.is_ground()`, `term.abridged(max_bytes)` | Say whether it's written with no variables, and print just its start. |

Each call that sleeps takes an optional timeout, and fails with a `tasks.CancelReason` if that runs
out or its task is canceled. Only a team detects a deadlock, so a thread that gives up on a
variable should still bind it, or be a worker that has a fallback, as in the demo. A timeout can be
late if another call has the variable locked, since it doesn't cut short the spin on that lock. That
lasts longest beside a unification of millions of unknowns.

## Finding work that's stuck
Enroll each task or thread in a *team*, and have it wait through its `Worker`. A task outside the
team can then sleep until nobody can go on, and bind an unknown or release the workers at fault.

```stet
import cores
import local/dataflow { Released, Store, Supply, Team, unify }

fn main() {
  with Store = dataflow.new_store() {
    var supply = Supply()
    (team, types) = (Team(), [supply.fresh(), supply.fresh()])
    enrollments = [team.enroll("a", owes: types[0]), team.enroll("b", owes: types[1])]

    cores.each(3, core => if core < 2 {
      // Each waits for the type that the other owes.
      enrollments[core].run(worker => {
        unify(types[core], worker.wait(types[1 - core])) catch Released(_) {
          unify(types[core], :atom("error"))
        }
      })
    } else {
      loop {
        report = team.ask()
        if report.blocked.is_empty() { break }
        for group in report.causes {
          Console.print("stuck: {group.map(each => each.name).join(", ")}")  // stuck: a, b
        }

        // A worker that waits for a need is never a cause, so there may be none.
        _ = team.release(if report.causes is [] { report.blocked } else { report.causes.flatten() })
      }
    })
  }
}
```

| Call | What it does |
|-|-|
| `Team()` | Makes a team, which can be copied and shared. |
| `team.enroll(name, owes, fallback)` | Adds a worker, which may name the unknown that it's going to bind, and a term for that if it fails. It's running from now until its work ends, or its `Enrollment` is dropped unused. |
| `enrollment.run(worker => …)` | Does that work, in the task that calls it. |
| `enrollment.detach()` | Turns it into plain data, for a queue to carry. The receiver has to call `attach()`, or the worker never ends. |
| `worker.wait(term)`, `worker.wait_resolved(term)`, `worker.wait_needed(term)`, `worker.next(edit reader)` | Wait as the plain calls do, but the worker is *blocked* while it sleeps, and they can also fail with `Released`. |
| `team.ask()` | Sleeps until no worker is running, and returns a `Report` that's true of one moment. It takes a timeout as the other waits do. |
| `team.release(workers)` | Makes the reported waits of those workers fail, all at once, and returns the ones that it released. It leaves out a wait that has been answered or has ended. |

A report's `blocked` lists the workers in order of enrollment, and is empty if all have ended. Each
has its `name`, what it `awaited` (`:value`, `:whole` or `:need`) and its `unknowns`, as `resolve`
gives them, from the left. A blocked worker *depends on* those that owe its unknowns, and on all
that they depend on. It's a *cause* if they all depend on it too, and `causes` has those in groups
that depend on each other. Workers that wait for a need take no part in that.

**A worker in any other sleep is running,** so the asker waits for it. That includes the plain
`wait`, and a wait that has a timeout or is under a deadline, such as that of `tasks.within`. To
limit a whole job, cancel it with `tasks.cancel_when` instead. A team knows nothing of tasks outside
it, so enroll everyone who may still bind something.

## When a worker fails
Give a worker a *fallback*, so that those who wait for its unknown aren't stuck if it fails. That
can be any term, such as `error` or `list(u)`.

```stet
import cores
import local/dataflow { Store, Supply, Team, unify, wait }

fn main() {
  with Store = dataflow.new_store() {
    var supply = Supply()
    own_type = supply.fresh()
    enrollment = Team().enroll("a", owes: own_type, fallback: :atom("error"))

    cores.each(2, core => if core == 0 {
      enrollment.run(_ => {
        unify(:atom("int"), :atom("text"))  // This fails.
        unify(own_type, :atom("int"))
      }) catch clash {
        Log.line("{clash}")  // By now, own_type is error.
      }
    } else {
      Console.print("{wait(own_type)}")  // error
    })
  }
}
```

If the worker fails while its unknown has no value, the two are unified by the usual rules. Those
who wait for that unknown, or one that's joined to it, get the fallback as an ordinary value. That's
done before `run` passes on the work's failure, which is unchanged, and before the worker ends.

- **A worker fails** if its work ends in any failure, including a release, a timeout or a cancel
  that it doesn't catch. It also fails if a panic or a limit stops it and the program goes on, or if
  its enrollment is dropped unused. A detached enrollment keeps its fallback.
- **Work that returns hasn't failed,** even if it leaves its unknown without a value. So catch a
  failure outside `run`.
- **A fallback does nothing** to an unknown that has a value by then, or to the unknowns inside that
  value. Nor does it if the worker owes nothing, or if the unknown would come to contain itself.

A fallback is applied under the worker's own `tasks.Limits`. If one stops it, it starts again with
all of that limit to itself. It doesn't wait for another thread's long call, but goes ahead of it.

**A fallback that's itself too large for those limits may be lost,** as 100,000 nodes around an
unknown are under 1 MB. Stet logs that it gave up, and the caller may be told of the limit in place
of the work's failure. The worker still ends, with its unknown unbound. A fallback's size includes
the values that it leads to, if those have to be searched.

## Locks and costs
A term is read without a lock. Variables are kept in pages of 4,096, which are dealt to 64 shards
that each have a lock. A Supply fills one page before it moves on, so threads that each keep their
own mostly work in different shards. Unrelated calls can still meet briefly on a shard's lock, and
threads that work on one Supply's neighboring variables take turns.

- A small unification whose unknowns are in one page is a *trial*. It runs under that shard's lock,
  for a bounded number of steps. It can mention variables in other pages, and an unknown that every
  thread mentions isn't locked each time. A small term is resolved a page at a time.
- Any other call works on a private *draft*, then locks just the unknowns that it met, checks that
  they're still unknown, and writes. If it loses that race, it runs again with them locked. Other
  threads can finish a commit or call it off, so a thread that stalls or is stopped doesn't leave
  its variables locked. The step in which it takes effect also wakes all of its waiters.
- After 4,096 steps a `resolve` lets go of any locks and takes a *snapshot*. It then reads the store
  as it was at that moment, while the others go on. So do the two sides of a clash, and a team's
  report. Taking one visits every shard, for a few microseconds in all.

A unification can't use a snapshot to bind, and a Writer is faster than one that follows its stream
to the tail, as the occurs check does. So once Writers have doubled what it had to read, it pauses
them, and the Writers of the other streams in its terms, until it ends. A paused Writer sends at
most 64 more items, and then spins in `send`, which also holds up the other tasks on its thread. A
`resolve` only pauses a Writer until it has its snapshot.

A Writer doesn't wait for a long unification that has locked its tail, or an unknown in its item. It
makes that call start again, and only gives way once the call has lost about five times. **So a
Writer's CPU limit may stop it in two races with a long `unify`:** if the call's streams double while
it reads them, or if Writers have made it start again about five times.

**Only Writers are paused.** A term that's grown by hand with `unify`, without a break, can outrun
another `unify`. That takes no timeout, so it goes on, and takes memory, until the term stops
growing. Use a Writer for a list that grows while others unify it.

bench/checker.stet is a type checker's run over 200,000 definitions, with 14 million unknowns and 4
million unifications. On a busy virtual machine with four cores, it takes 3.6 s on one thread and
1.6 s on four, in 95 MB. About half of the work is the caller's building and dropping of terms.
bench/main.stet gave these times for each call.

| Job | One thread | Each of four |
|-|-:|-:|
| Make and bind a variable | 60 ns | 90 ns |
| Build two function types, unify them and resolve the result | 330 ns | 390 ns |
| Bind two variables that come from different supplies | 1,300 ns | |
| Pass a stream's item to another thread | 500 ns | |
| Wake another thread | 1,300 ns | |
| Peek at a value of 5 parts | 200 ns | |
| Peek at a value of 101 parts | 3,600 ns | |
| Peek at a value of 201 parts | 30 ns | |

A variable takes 2 bytes. A value of up to 128 parts is packed, at 2 bytes for most parts, and is
built again each time that `peek` or `wait` returns it. So keep the answer if you'll use it often. A
larger value is shared as it is. Variables and their values, including the items of a stream, stay
in memory until the store is dropped.

A name of 4 KB or more is never copied or compared under a lock, so a call that meets one uses a
draft. **Each atom in an answer owns its text,** so resolving 4,000 uses of a 1 MB
atom takes 4 GB. Put a long one inside a node, as in `lit(atom)`, and they all share that.

Terms can be any depth, and large parts that are shared aren't unfolded. A binding only searches
other values for a cycle if its variable may already be inside one, and then skips the parts that
are known to have no unknowns. That's taken to be so once a value has mentioned the variable, or it
has been joined by a draft, or unified with a term from another page. A stream's tail is inside the
link before it, so each item that's sent is searched. Nesting n bindings around a term takes time in
n if each variable is bound before any of that happens. Otherwise it can take n², which is 6 to 9 s
for 10,000 bindings.

A search remembers the parts in which it found no unknowns. So a type that's fully known is searched
once, in whatever order its parts arrived. One that still has an unknown is searched for each use.

A value that has unknowns is also walked as it's written, to mark them. The store remembers each of
its nodes that has over 128 parts, at about 80 bytes each, so later bindings can wrap them or take
them apart without another walk. As its unknowns are filled in, one is usually walked again only a
few times.

`wait_resolved` waits on all of a term's unknowns at once, and only looks again at those that have
changed. So its time is in proportion to the term's size, in whatever order the values arrive.

A report takes time in proportion to the workers and their terms, which is about 40 ms for 20,000
that each wait for a value. Workers report to one shard, and binding a variable costs nothing more
for them. A release starts again if one of its workers' waits ends meanwhile. A team takes about
100 bytes until the store is dropped. A fallback is kept until its worker ends, and is applied on a
draft.

package.counts is a profile, which builds of your program use. To take it again after a change, run
`stet build bench/checker.stet -o tmp/checker --profile --for-package -- tmp/checker 1 30000`.

## What's proved
The store works in *steps*, each of which runs under one shard's lock. A trial is one step. So is a
draft's *commit*, which writes its bindings, unless its unknowns are in several shards.

The proofs are about one step, or one thread's call, for any input. They don't cover **how several
threads' steps fit together, or a call that a panic or a limit stops.** Both are only tested.

- **A bound variable never changes.** After any step, a variable that was bound or joined reads as
  the same term. The proof relies on a check at each write, which would panic in place of
  overwriting one.
- **A failed unification leaves no bindings behind.** It adds or removes no waiter, and makes
  nothing needed. On its way, it may finish another thread's commit, or mark unknowns for the
  occurs check.
- **A value is stored as it was written.** It reads back with the same names, numbers and variables
  in the same places. The answers that `peek`, `resolve` and the waits make of what's stored are
  only tested.
- **A successful unification makes its terms agree.** However the remaining unknowns are filled in,
  the two become the same term, so a stored `f(1, 2)` never matches `f(1)` or `f`. That's proved of
  the bindings that a trial or a draft works out, given what it has read. It's only tested that it
  reads other pages rightly, and that a draft's bindings get committed or its clash gets back to the
  caller.
- **A join keeps all the waiters, and a value wakes each of them once.** One who waits for a need is
  also woken by a join to a needed unknown. That's proved of a trial, and of a commit within one
  shard. A commit across shards first makes a plan. It's proved that this wakes or passes on all the
  waiters that the store listed, and that the step in which it takes effect does all of its waking.
  That the lists don't change meanwhile, and that it wakes nobody else, are only tested.
- **The store keeps news for `wait_resolved`** when an unknown that the call is watching is bound or
  joined, until the call takes it or stops watching. That the call watches every unknown in its
  term, and wakes to act on the news, is only tested.
- **An unknown never loses the marks that say it may be inside another value,** which the occurs
  check relies on. That's proved of a trial, a draft and a commit within one shard. A join within a
  page, or in a draft, keeps the marks of both. That the check finds every cycle is only tested.
- **A team only drops a worker from its list** when it's told that the work has ended, or that the
  enrollment was dropped unused. It takes the team to be asleep just when each worker is listed so,
  and can tell if the list has changed since. That the list is true of the workers is only tested,
  and so is what `ask` reports.
- **Asking binds nothing and makes nothing needed,** though it may finish another thread's commit.
  That it wakes no worker is only tested.
- **The waits that a release picks are all marked at once, or none is.** A mark only goes on a
  worker that's still in that wait, and the wait then fails with `Released` if it finds the mark.
  It's only tested that `release` picks and returns the right workers, and that they wake and look.
- **A fallback is tried if the work returns a failure, and not if it returns normally.** That's
  before the worker ends and the caller gets the failure. It's proved for sample types of result and
  failure. Dropping an enrollment tries the fallback just if the enrollment was unused.
- **A fallback's draft changes nothing unless it finds that the unknown has no value.** It then
  makes the two agree, or gives up and changes nothing. It's only tested that trying a fallback runs
  and commits this draft, with the term that was enrolled, and that it only gives up for a cycle.

Two things are taken for granted. What's said of stored values and agreement assumes that no two
nodes get the same id, which `tasks.Notify.new` sees to. And what's said of agreement and waiters
means nothing if a term contains itself or joins go round in a circle. The words that the claims use
are defined in shapes.stet, changes.stet, solutions.stet and wakes.stet.

## What's only tested
- That no term contains itself, and that the marks are set on the right unknowns. An audit works out
  both afresh after each call, for trials, drafts and commits that others interrupt, for calls that
  share large terms, and after races.
- That terms which can agree are accepted, that a clash is the first one, and that a unification
  binds no more than it has to. Answers are compared with a textbook version, both alone and in
  simulated races, where some order of the calls has to explain every answer. The values include
  ones that differ only in a name, a number or an arity.
- That a sleeping task does wake, along with needs, timeouts, cancels and streams. Who is woken and
  what's needed are compared with a plain version after each call, also during a `wait_resolved` and
  after each way that it can end. Each call that sleeps is also tried against a writer that stays
  ahead of it.
- That `resolve` and `unify` return beside Writers that never stop, with an answer of one moment,
  and that they pause no other Writer and leave none paused.
- That no step copies or compares a long name, and that a known type isn't searched again.
- That a snapshot shows the store as it stood at one moment, while other calls run between the
  steps that take it.
- That a small fallback, or a Writer of 10,000 items, survives a CPU limit beside a long
  `resolve` or `unify`.
- That a team is reported once it's stuck and no sooner, and what its report says. Reports, causes
  and releases are compared with a plain version, for drawn work in simulated races. Outsiders also
  bind, join, enroll, cancel and release during a call.
- That a fallback is applied after a panic or a limit, and that the work's result or failure gets to
  its caller unchanged. Fallbacks are compared with a plain version, alone and in simulated races
  with values and each other. They also race with askers, who mustn't report the waiters.
- That a commit that spans shards is all or nothing, and wakes its waiters, even if its thread
  stalls or is stopped partway and its cleanup never runs.
- On real threads: that work goes on while another shard is locked, that calls return beside up to
  six busy Writers, and large jobs, with terms a million deep or wide, 20,000 waiters, 100,000
  races to close a loop, as many between a fallback and a value, and teams of 20,000.
