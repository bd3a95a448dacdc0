// Compares who is woken, and what's needed, with a plain version after every call. The proofs cover
// one shard at a time, and these runs also cover joins between shards.

import cores
import sim
import ./tests/plain
import ./tests/plain { Model, Slot, Tree, draw_tree, holes_in, variable_count }
import ./tests/variables { Variables }

with Store = new_store()

const used_count = 6

type Wish = value | need

// A sleeper's bell stays in the list once it has been woken or has left, and mustn't ring again.
type Sleeper { slot: Slot, wish: Wish, bell: Bell, is_asleep: Bool = true }

// `asked` has the variables that someone has needed or waited for.
type PlainStore { model: Model = Model {}, asked: List<Slot> = [], sleepers: List<Sleeper> = [] }

fn PlainStore.is_granted(self, slot: Slot, wish: Wish) -> Bool {
  top = @model.resolve(:hole(slot))
  top is not :hole(_)
    or (wish == :need and @asked.any(other => @model.resolve(:hole(other)) == top))
}

// Returns how often each sleeper's bell should have rung since the last call.
fn PlainStore.wake(edit self) -> List<Int> {
  due = @sleepers.map(sleeper => sleeper.is_asleep and @is_granted(sleeper.slot, sleeper.wish))
  for at, edit sleeper in @sleepers {
    if due[at] { sleeper.is_asleep = false }
  }

  due.map(is_due => Int(is_due))
}

// Puts a new sleeper on a variable in both, unless it wouldn't have to sleep.
fn add_sleeper(variables: Variables, edit plain_store: PlainStore) {
  (slot, wish) = (Sim.below(used_count), sim.one_of(Wish.all))
  if plain_store.is_granted(slot, wish) { return }
  term = variables.terms[slot]
  bell = if wish == :value { bell_for_value(term) } else { bell_for_need(term) }
  if wish == :value { plain_store.asked.push(slot) }
  plain_store.sleepers.push(Sleeper { slot, wish, bell })
}

// Mostly joins. Some go on to clash, and then their joins mustn't pass on a waiter or a need.
fn draw_joins() -> (Tree, Tree) {
  [a, b, c, d] =
    List.filled_by(4, _ => Tree.hole(Sim.below(used_count))) else panic("there are four")
  match Sim.below(6) {
    0 | 1 => (a, b)
    2 => (plain.pair(a, c), plain.pair(b, d))
    3 => (plain.pair(a, c), plain.pair(b, draw_tree(1, used_count)))
    4 => (plain.pair(a, :number(0)), plain.pair(draw_tree(1, used_count), :number(1)))
    else => (a, draw_tree(1, used_count))
  }
}

fn take_step(variables: Variables, edit plain_store: PlainStore) {
  match Sim.below(10) {
    0..=3 => add_sleeper(variables, edit plain_store)
    4 => {
      slot = Sim.below(used_count)
      need(variables.terms[slot])
      plain_store.asked.push(slot)
    }
    5 => if edit plain_store.sleepers.first_where(each => each.is_asleep) is some(sleeper) {
      send(variable_of(variables.terms[sleeper.slot]), :leave(sleeper.bell))
      sleeper.is_asleep = false
    }
    else => {
      (left, right) = draw_joins()
      home = variable_of(variables.terms[0])
      expect unify_or_be_stopped(variables.term(left), variables.term(right), home)
        == (plain_store.model.unify(left, right) is none)
    }
  }
}

test "each call wakes just those that the plain version does" (_seed: sim.Seed) {
  variables = Variables()
  var plain_store = PlainStore {}
  for _ in 0..24 {
    bells = plain_store.sleepers.map(sleeper => sleeper.bell)
    counts = count_rings(bells, () => take_step(variables, edit plain_store))
    expect counts == plain_store.wake()[..bells.size]
    for slot in 0..used_count {
      expect is_needed(variables.terms[slot]) == plain_store.is_granted(slot, :need)
    }
  }

  // Everyone who is left is still there to be woken.
  for slot in 0..used_count {
    _ = plain_store.model.unify(:hole(slot), :number(0))
    bells = plain_store.sleepers.map(sleeper => sleeper.bell)
    expect count_rings(bells, () => { _ = clash_of(variables.terms[slot], :number(0)) })
      == plain_store.wake()
  }
}

// Most of these bind one unknown to a value that has others, or join two.
fn draw_growth() -> (Tree, Tree) {
  [a, b, c, d] =
    List.filled_by(4, _ => Tree.hole(Sim.below(variable_count))) else panic("there are four")
  match Sim.below(6) {
    0 => (a, b)
    1 => (plain.pair(a, c), plain.pair(b, plain.list_of(d)))
    2 => (plain.pair(a, :number(0)), plain.pair(plain.list_of(b), :number(1)))
    else => (a, draw_tree(1, variable_count))
  }
}

// Makes a few unifications, and after each checks what's needed. `wanted` has the terms that
// someone is waiting for all of.
fn grow(variables: Variables, edit plain_store: PlainStore, wanted: [Tree]) {
  for _ in 0..1 + Sim.below(12) {
    let_others_run()
    for tree in wanted {
      plain_store.asked.append(holes_in(plain_store.model.resolve(tree)))
    }

    for slot in 0..variable_count {
      expect is_needed(variables.terms[slot]) == plain_store.is_granted(slot, :need)
    }

    (left, right) = draw_growth()
    home = variable_of(variables.terms[0])
    expect unify_or_be_stopped(variables.term(left), variables.term(right), home)
      == (plain_store.model.unify(left, right) is none)
  }

  let_others_run()
  for tree in wanted {
    plain_store.asked.append(holes_in(plain_store.model.resolve(tree)))
  }
}

// The ways that a wait for all of a term can end.
type Finale = known | timed_out | canceled | stopped

test "all of a term is needed for as long as it's waited for, and nothing else" (_seed: sim.Seed) {
  sim.allow_panics(1)
  (variables, finale) = (Variables(), sim.one_of(Finale.all))
  wanted = List.filled_by(1 + Sim.below(2), _ => draw_tree(2, variable_count))
  done = unknowns(1)[0]
  var plain_store = PlainStore {}
  (_, answers) = tasks.all(
    () => {
      grow(variables, edit plain_store, wanted)
      if finale == :known {
        for slot in 0..variable_count {
          _ = plain_store.model.unify(:hole(slot), :number(0))
          _ = clash_of(variables.terms[slot], :number(0))
        }
      }

      unify(done, :number(1))
    },
    () => wait_for_each(wanted.map(tree => variables.term(tree)), finale, done),
  )

  if finale != :stopped {
    expect answers == wanted.map(tree => {
      whole = plain_store.model.resolve(tree)
      if holes_in(whole).is_empty() { some(variables.term(whole)) } else { none }
    })
  }

  expect_no_waiters(variables.terms)
  grow(variables, edit plain_store, [])

  // A watch that was left behind would have news once its variable was bound.
  for term in variables.terms { _ = clash_of(term, :number(0)) }
  for call in copy Store.watch.calls {
    expect Store.take_news(call.args.key, call.args.bell).is_empty()
  }
}

// Has a task wait for all of each term. Any that are still waiting once `done` is bound meet the
// finale, and answer none.
fn wait_for_each(terms: [Term], finale: Finale, done: Term) -> List<Term?> {
  tasks.isolated(
    () => tasks.cancel_when(
      () => tasks.map(terms, term => some(wait_resolved(term, 1h)) catch _ { none }),
      () => {
        _ = wait(done) catch _ { return }
        match finale {
          :known | :timed_out => _ = tasks.sleep(forever)
          :canceled => {}
          :stopped => panic("stopped")
        }
      },
    )
  ) catch _ {
    []
  }
}

test "a lazy producer may fill a term in any order, while others join it" (_seed: sim.Seed) {
  variables = Variables()
  whole = plain.pair(:hole(0), :hole(1))
  var model = Model {}, steps = List<(Slot, Tree)>(), made = 2
  while holes_in(model.resolve(whole)) is [_, ..] {
    slot = sim.one_of(holes_in(model.resolve(whole)))
    (a, b) = (made, made + 1)
    value = if b >= variable_count {
      Tree.number(0)
    } else {
      sim.one_of([Tree.hole(a), plain.list_of(:hole(a)), plain.pair(:hole(a), :hole(b))])
    }

    made += holes_in(value).size
    model.values[slot] = value
    steps.push((slot, value))
  }

  routes = steps.map(_ => draw_route())
  home = variable_of(variables.terms[0])
  simulate(only: [], () => cores.each(4, core => match core {
    0 | 1 => {
      expect variables.tree(wait_resolved(variables.term(whole), 1h)) == model.resolve(whole)
    }
    2 => for at, (slot, value) in steps {
      wait_needed(variables.terms[slot])
      expect unify_by(routes[at], variables.terms[slot], variables.term(value), home)
    }
    // This holds each unknown, and joins it to a new one in another shard.
    else => for term in variables.terms {
      expect unify_by(:locked_draft, unknowns(1)[0], term, home)
    }
  }))
}
