// A plain version of unification, written from the textbook. It shares no code with the package.

import sim

pub const variable_count = 12

pub type Slot = Int where 0 <= it < variable_count

// An atom is a name with no arguments.
pub type Tree = hole(Slot) | number(Int) | named(Text, List<Tree>)

pub fn atom(name: Str) -> Tree { :named(name, []) }

pub fn list_of(item: Tree) -> Tree { :named("list", [item]) }

pub fn option_of(item: Tree) -> Tree { :named("option", [item]) }

pub fn pair(left: Tree, right: Tree) -> Tree { :named("pair", [left, right]) }

pub data Refusal { is_cycle: Bool, path: List<Size>, left: Tree, right: Tree }

pub data Model { values: Map<Slot, Tree> = Map() }

pub fn Model.resolve(self, tree: Tree) -> Tree {
  match tree {
    :hole(slot) => if @values.get(slot) is some(value) { @resolve(value) } else { tree }
    :number(_) => tree
    :named(name, args) => :named(name, args.map(arg => @resolve(arg)))
  }
}

pub fn Model.unify(edit self, left: Tree, right: Tree) -> Refusal? {
  var trial = copy self
  refusal = trial.unify_at([], left, right)
  if refusal is none { @values = trial.values }
  refusal
}

fn Model.unify_at(edit self, path: List<Size>, a: Tree, b: Tree) -> Refusal? {
  left = @resolve(a)
  right = @resolve(b)
  if left == right { return none }
  match (left, right) {
    (:hole(slot), value) | (value, :hole(slot)) => {
      if holes_in(value).has(slot) { return Refusal { is_cycle: true, path, left, right } }
      @values[slot] = value
      none
    }
    (:named(f, xs), :named(g, ys)) if f == g and xs.size == ys.size => {
      for at, x in xs {
        if @unify_at(path + [at], x, ys[at]) is some(refusal) { return refusal }
      }

      none
    }
    else => Refusal { is_cycle: false, path, left, right }
  }
}

pub fn holes_in(tree: Tree) -> List<Slot> {
  match tree {
    :hole(slot) => [slot]
    :number(_) => []
    :named(_, args) => args.flat_map(arg => holes_in(arg))
  }
}

// Returns a tree that holds every variable, so that resolving it shows the whole state.
pub fn everything() -> Tree {
  var tree = Tree.hole(0)
  for slot in 1..variable_count { tree = pair(tree, :hole(slot)) }
  tree
}

// Either of two joined unknowns may stand for both, so answers are compared with their unknowns
// numbered in the order that they appear.
pub fn renumbered(tree: Tree) -> Tree { renumber(tree, Set.of(holes_in(tree)).keys()) }

fn renumber(tree: Tree, order: [Slot]) -> Tree {
  match tree {
    :hole(slot) => :hole(order.find(slot) else panic("`order` has every hole"))
    :number(_) => tree
    :named(name, args) => :named(name, args.map(arg => renumber(arg, order)))
  }
}

// Returns a small tree whose leaves are mostly holes, so that many unifications succeed. It uses
// only the first `holes` variables.
pub fn draw_tree(depth: Int, holes: Int = 4) -> Tree {
  match Sim.below(if depth == 0 { 8 } else { 14 }) {
    0 => :number(0)
    1 => atom("unit")
    2..=7 => :hole(Sim.below(holes))
    8 => list_of(draw_tree(depth - 1, holes))
    9 => option_of(draw_tree(depth - 1, holes))
    else => pair(draw_tree(depth - 1, holes), draw_tree(depth - 1, holes))
  }
}

// These differ in as little as they can: one of a number's four parts, a zero byte at the end of a
// name, or a byte after its first eight.
const close_numbers: List<Int> = [0, 1, 1 << 16, 1 << 32, 1 << 48, -1]
const close_names: List<Text> = ["f", "f\0", "g", "option", "a long name", "a long game"]

// Returns a tree with no holes, in which any name may have any number of arguments.
pub fn draw_value(depth: Int) -> Tree {
  if Sim.below(5) == 0 { return :number(sim.one_of(close_numbers)) }
  arity = if depth == 0 { 0 } else { Sim.below(4) }
  :named(sim.one_of(close_names), List.filled_by(arity, _ => draw_value(depth - 1)))
}

// Returns `tree` with holes for some of its parts, and now and then another number, name or arity.
pub fn draw_near(tree: Tree) -> Tree {
  if Sim.below(6) == 0 { return :hole(Sim.below(variable_count)) }
  :named(name, args) = tree else return if Sim.below(4) == 0 { draw_value(0) } else { tree }
  near = args.map(arg => draw_near(arg))
  match Sim.below(16) {
    0 => :named(sim.one_of(close_names), near)
    1 => :named(name, copy near[..Sim.below(near.size + 1)])
    2 => :named(name, near + [draw_value(0)])
    else => :named(name, near)
  }
}

// Returns the groups of causes among `count` blocked workers, as README.md words them.
// `waits_for(a, b)` says whether b owes one of a's unknowns.
pub fn causes(count: Size, waits_for: fn(Int, Int) -> Bool) -> List<List<Size>> {
  all = List.filled_by(count, at => Size(at))
  var depends = all.map(a => all.map(b => waits_for(a, b)))
  for via in all {
    for a in all {
      for b in all {
        if depends[a][via] and depends[via][b] { depends[a][b] = true }
      }
    }
  }

  found = all.filter(a => all.all(b => not depends[a][b] or depends[b][a]))
  groups = found.map(a => found.filter(b => a == b or (depends[a][b] and depends[b][a])))
  Set.of(groups).keys()
}
