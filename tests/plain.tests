// A plain version of unification, written from the textbook. It shares no code with the package.

import sim

pub const variable_count = 12

pub type Slot = Int where 0 <= it < variable_count
pub type Tree = hole(Slot) | zero | unit | list(Tree) | option(Tree) | pair(Tree, Tree)

pub data Refusal { is_cycle: Bool, path: List<Size>, left: Tree, right: Tree }

pub data Model { values: Map<Slot, Tree> = Map() }

pub fn Model.resolve(self, tree: Tree) -> Tree {
  match tree {
    :hole(slot) => if @values.get(slot) is some(value) { @resolve(value) } else { tree }
    :zero | :unit => tree
    :list(item) => :list(@resolve(item))
    :option(item) => :option(@resolve(item))
    :pair(a, b) => :pair(@resolve(a), @resolve(b))
  }
}

pub fn Model.unify(edit self, left: Tree, right: Tree) -> Refusal? {
  var trial = copy self
  refusal = trial.unify_at([], left, right)
  if refusal is none { @values = trial.values }
  refusal
}

fn Model.unify_at(edit self, path: List<Size>, a: Tree, b: Tree) -> Refusal? {
  left = @resolve(a)
  right = @resolve(b)
  if left == right { return none }
  match (left, right) {
    (:hole(slot), value) | (value, :hole(slot)) => {
      if holes_in(value).has(slot) { return Refusal { is_cycle: true, path, left, right } }
      @values[slot] = value
      none
    }
    (:list(x), :list(y)) | (:option(x), :option(y)) => @unify_at(path + [0], x, y)
    (:pair(x1, x2), :pair(y1, y2)) =>
      @unify_at(path + [0], x1, y1) else @unify_at(path + [1], x2, y2)
    else => Refusal { is_cycle: false, path, left, right }
  }
}

pub fn holes_in(tree: Tree) -> List<Slot> {
  match tree {
    :hole(slot) => [slot]
    :zero | :unit => []
    :list(item) | :option(item) => holes_in(item)
    :pair(a, b) => holes_in(a) + holes_in(b)
  }
}

// Returns a tree that holds every variable, so that resolving it shows the whole state.
pub fn everything() -> Tree {
  var tree = Tree.hole(0)
  for slot in 1..variable_count { tree = :pair(tree, :hole(slot)) }
  tree
}

// Either of two joined unknowns may stand for both, so answers are compared with their unknowns
// numbered in the order that they appear.
pub fn renumbered(tree: Tree) -> Tree { renumber(tree, Set.of(holes_in(tree)).keys()) }

fn renumber(tree: Tree, order: [Slot]) -> Tree {
  match tree {
    :hole(slot) => :hole(order.find(slot) else panic("`order` has every hole"))
    :zero | :unit => tree
    :list(item) => :list(renumber(item, order))
    :option(item) => :option(renumber(item, order))
    :pair(a, b) => :pair(renumber(a, order), renumber(b, order))
  }
}

// Returns a small tree whose leaves are mostly holes, so that many unifications succeed. It uses
// only the first `holes` variables.
pub fn draw_tree(depth: Int, holes: Int = 4) -> Tree {
  match Sim.below(if depth == 0 { 8 } else { 14 }) {
    0 => :zero
    1 => :unit
    2..=7 => :hole(Sim.below(holes))
    8 => :list(draw_tree(depth - 1, holes))
    9 => :option(draw_tree(depth - 1, holes))
    else => :pair(draw_tree(depth - 1, holes), draw_tree(depth - 1, holes))
  }
}
