// Compares who is woken, and what's needed, with a plain version after every call. The proofs cover
// one shard at a time, and these runs also cover joins between shards.

import sim
import ./tests/plain
import ./tests/plain { Model, Slot, Tree, draw_tree }
import ./tests/variables { Variables }

with Store = new_store()

const used_count = 6

type Wish = value | need

// A sleeper's bell stays in the list once it has been woken or has left, and mustn't ring again.
type Sleeper { slot: Slot, wish: Wish, bell: Bell, is_asleep: Bool = true }

// `asked` has the variables that someone has needed or waited for.
type PlainStore { model: Model = Model {}, asked: List<Slot> = [], sleepers: List<Sleeper> = [] }

fn PlainStore.is_granted(self, slot: Slot, wish: Wish) -> Bool {
  top = @model.resolve(:hole(slot))
  top is not :hole(_)
    or (wish == :need and @asked.any(other => @model.resolve(:hole(other)) == top))
}

// Returns how often each sleeper's bell should have rung since the last call.
fn PlainStore.wake(edit self) -> List<Int> {
  due = @sleepers.map(sleeper => sleeper.is_asleep and @is_granted(sleeper.slot, sleeper.wish))
  for at, edit sleeper in @sleepers {
    if due[at] { sleeper.is_asleep = false }
  }

  due.map(is_due => Int(is_due))
}

// Puts a new sleeper on a variable in both, unless it wouldn't have to sleep.
fn add_sleeper(variables: Variables, edit plain_store: PlainStore) {
  (slot, wish) = (Sim.below(used_count), sim.one_of(Wish.all))
  if plain_store.is_granted(slot, wish) { return }
  term = variables.terms[slot]
  bell = if wish == :value { bell_for_value(term) } else { bell_for_need(term) }
  if wish == :value { plain_store.asked.push(slot) }
  plain_store.sleepers.push(Sleeper { slot, wish, bell })
}

// Mostly joins. Some go on to clash, and then their joins mustn't pass on a waiter or a need.
fn draw_joins() -> (Tree, Tree) {
  [a, b, c, d] =
    List.filled_by(4, _ => Tree.hole(Sim.below(used_count))) else panic("there are four")
  match Sim.below(6) {
    0 | 1 => (a, b)
    2 => (plain.pair(a, c), plain.pair(b, d))
    3 => (plain.pair(a, c), plain.pair(b, draw_tree(1, used_count)))
    4 => (plain.pair(a, :number(0)), plain.pair(draw_tree(1, used_count), :number(1)))
    else => (a, draw_tree(1, used_count))
  }
}

fn take_step(variables: Variables, edit plain_store: PlainStore) {
  match Sim.below(10) {
    0..=3 => add_sleeper(variables, edit plain_store)
    4 => {
      slot = Sim.below(used_count)
      need(variables.terms[slot])
      plain_store.asked.push(slot)
    }
    5 => if edit plain_store.sleepers.first_where(each => each.is_asleep) is some(sleeper) {
      send(variable_of(variables.terms[sleeper.slot]), :leave(sleeper.bell))
      sleeper.is_asleep = false
    }
    else => {
      (left, right) = draw_joins()
      home = variable_of(variables.terms[0])
      expect unify_by(draw_route(), variables.term(left), variables.term(right), home)
        == (plain_store.model.unify(left, right) is none)
    }
  }
}

test "each call wakes just those that the plain version does" (_seed: sim.Seed) {
  variables = Variables()
  var plain_store = PlainStore {}
  for _ in 0..24 {
    bells = plain_store.sleepers.map(sleeper => sleeper.bell)
    counts = count_rings(bells, () => take_step(variables, edit plain_store))
    expect counts == plain_store.wake()[..bells.size]
    for slot in 0..used_count {
      expect is_needed(variables.terms[slot]) == plain_store.is_granted(slot, :need)
    }
  }

  // Everyone who is left is still there to be woken.
  for slot in 0..used_count {
    _ = plain_store.model.unify(:hole(slot), :number(0))
    bells = plain_store.sleepers.map(sleeper => sleeper.bell)
    expect count_rings(bells, () => { _ = clash_of(variables.terms[slot], :number(0)) })
      == plain_store.wake()
  }
}
