# dataflow
Single-assignment variables that threads share, for parallel type checkers and other programs whose
facts arrive a piece at a time. A *term* is a small tree that may contain unknowns. Any thread can
unify two terms, sleep until the piece that it needs is known, or sleep until someone needs a piece
of its own.

Add it with `stet add FOLDER local/dataflow`, and put `may use tasks` under its entry in package.stet.

```stet
import cores
import local/dataflow { Store, Supply, node, resolve, unify, wait }

fn main() {
  with Store = dataflow.new_store() {
    var supply = Supply()
    (argument, answer) = (supply.fresh(), supply.fresh())
    signature = node("fn", [argument, answer])

    cores.each(2, core => if core == 0 {
      // This sleeps until the other thread knows the argument.
      unify(answer, node("list", [wait(argument)]))
    } else {
      unify(argument, :atom("int"))
    })

    Console.print("{resolve(signature)}")  // fn(int, list(int))
    unify(signature, node("fn", [:atom("int"), node("list", [:atom("text")])])) catch clash {
      Console.print("{clash}")  // int doesn't match text at [1, 0]
    }
  }
}
```

demo/main.stet is a tiny type checker with a thread for each definition. Build it with
`stet build demo/main.stet -o tmp/demo`.

## The calls
A `Term` is `:unknown(variable)`, `:number(1)`, `:atom("int")` or `:node(n)`, where `n` has a `name`
and `args`. Terms are immutable, and cheap to copy. `==` and printing go by how a term is written
and don't look in the store, so resolve it first.

| Call | What it does |
|-|-|
| `new_store()` | Makes the provider of `Store`. Put the `with` around the code that starts your threads. |
| `supply.fresh()` | Makes an unknown. Each thread or task keeps a `Supply()` of its own. |
| `node(name, args)` | Makes a term with arguments. |
| `unify(a, b)` | Binds unknowns so that the two agree, all at once. Or it binds nothing and fails with a `Clash`, which has the reason, the path to the first disagreement and what each side has there. |
| `peek(term)` | Returns what's known of the top of the term now. |
| `resolve(term)` | Returns the term with all that's known filled in, as it stood at one moment. |
| `wait(term)` | Makes the term needed, and sleeps until its top is known. |
| `wait_resolved(term)` | Sleeps until all of it is known, and returns it resolved. |
| `wait_needed(term)` | Sleeps until someone needs it, so that a producer can be lazy. |
| `need(term)`, `is_needed(term)` | Make it needed without waiting, and ask whether it is. |
| `Writer(tail)` | Builds a stream with `send(item)` and `close()`. For a lazy stream, call `wait_needed(writer.tail)` before each item. |
| `Reader(stream)` | Gets each item with `next()`, which sleeps at the unknown tail and returns none at the end. |
| `term.is_ground()`, `term.abridged(max_bytes)` | Say whether it's written with no variables, and print just its start. |

Each call that sleeps takes an optional timeout, and fails with a `tasks.CancelReason` if that runs
out or its task is canceled. Nothing detects a deadlock, so a thread that gives up on a variable
should still bind it, as the demo does.

## Locks and costs
A term is read without a lock. A unification works on a private draft, then locks just the unknowns
that it met, checks that they're still unknown, and writes. If it loses that race, it runs again with
them locked. Other threads can finish a commit or call it off, so a thread that stalls or is stopped
doesn't leave its variables locked. Underneath, variables are kept in 64 shards, and each single read
or write takes its shard's lock for a moment.

bench/main.stet gave these times for each call, on a virtual machine with four cores.

| Job | One thread | Each of four |
|-|-:|-:|
| Make and bind a variable | 140 ns | 200 ns |
| Build two function types, unify them and resolve the result | 600 ns | 1,100 ns |
| Pass a stream's item to another thread, or wake one | 1,500 ns | |

Terms can be any depth, and parts that are shared aren't unfolded. Each binding searches its value
for a cycle, skipping the parts that are known to have no unknowns. So nesting n bindings around one
unknown takes time in n². Variables and their values, including the items of a stream, stay in
memory until the store is dropped.

## What's proved
- Nothing that the store does changes a variable that's bound, or joined to another. That rests on
  a check at every write, which would panic. That no call trips it is only tested.
- A unification that fails has had no commit accepted, and a commit that's refused leaves its shard
  as it was. That bindings only come from accepted commits is only tested.
- Merging two unknowns' waiters keeps everyone who waits for a value, and wakes none of them. One who
  waits for a need is kept, or woken once if the other unknown was needed. Releasing the waiters wakes
  each once. That they're merged at each join, and released when the value arrives, is only tested.

## What's only tested
- Unification's answers and clashes, and that no term contains itself. These are compared with a
  textbook version, both alone and in simulated races, where some order of the calls has to explain
  every answer.
- That no wake is lost, along with timeouts, cancels and streams.
- That a commit is all or nothing, even if its thread stalls or is stopped partway.
- On real threads: that work goes on while another shard is locked, and large jobs, with terms a
  million deep or wide, 20,000 waiters, and 100,000 races to close a loop.
