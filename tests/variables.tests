// Converts between the model's trees and the package's terms.

import dataflow { Supply, Term }
import sim
import ./plain { Tree, variable_count }

// An option's node also has the arguments in `padding`, which may make it too large to pack.
// Some names end in `suffix`, which may make them too long to handle under a lock.
pub data Variables { terms: List<Term>, padding: List<Term>, suffix: Text }

// Each Supply's variables are under a different lock. There may be one for all, or one for each.
pub fn Variables.new() -> Variables {
  var supplies = List.filled_by(sim.one_of([1, 1, 2, 2, 3, 4, 40]), _ => Supply())
  Variables {
    terms: List.filled_by(variable_count, _ => supplies[Sim.below(supplies.size)].fresh()),
    padding: List.filled(sim.one_of([0, 0, 0, 10, 130]), Term.number(7)),
    suffix: "~".repeat(sim.one_of([0, 0, 0, 0, 5000])),
  }
}

pub fn Variables.term(self, tree: Tree) -> Term {
  match tree {
    :hole(slot) => @terms[slot]
    :number(number) => :number(number)
    :named(name, []) => :atom(@spelled(name))
    :named(name, args) =>
      dataflow.node(@spelled(name), args.map(arg => @term(arg)) + @padding_of(name))
  }
}

pub fn Variables.tree(self, term: Term) -> Tree {
  match term {
    :unknown(_) => :hole(@terms.find(term) else panic("{term} isn't one of the variables"))
    :number(number) => :number(number)
    :atom(name) => :named(name.trim_suffix(@suffix), [])
    :node(node) => {
      expect not node.args.is_empty()
      arity = node.args.size - @padding_of(node.name).size
      expect node.args[arity..] == @padding_of(node.name)
      :named(node.name.trim_suffix(@suffix), node.args[..arity].map(arg => @tree(arg)))
    }
  }
}

fn Variables.padding_of(self, name: Str) -> List<Term> {
  if name == "option" { @padding } else { [] }
}

fn Variables.spelled(self, name: Str) -> Text {
  if name is "unit" | "list" | "f" | "g" { name + @suffix } else { name }
}
