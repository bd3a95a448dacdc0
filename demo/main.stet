// A tiny parallel type checker. Each definition is checked on a thread of its own, in no particular
// order, and sleeps only when it needs a piece of a type that another thread hasn't found yet.

import cores
import dataflow { Store, Supply, Term, node, resolve, unify, wait }
import tasks

type Expr =
  | integer
  | text
  | name(Text)
  | pair(Expr, Expr)
  | list(List<Expr>)
  | first(Expr)
  | call(Expr, Expr)
  | function(Text, Expr)

data Definition { name: Text, body: Expr }
data NoFirst { found: Term }

NoFirst is Shown {
  fn text(self) -> Text { "{@found} has no first part" }
}

fn program() -> List<Definition> {
  [
    // top = first(row)
    Definition { name: "top", body: :first(:name("row")) },
    // row = first(table)
    Definition { name: "row", body: :first(:name("table")) },
    // table = [(1, "one")]
    Definition { name: "table", body: :list([:pair(:integer, :text)]) },
    // with_top = x => [x, top]
    Definition { name: "with_top", body: :function("x", :list([:name("x"), :name("top")])) },
    // mixed = [(1, 2), (1, "two")]
    Definition { name: "mixed", body: :list([:pair(:integer, :integer), :pair(:integer, :text)]) },
    // omega = f => f(f)
    Definition { name: "omega", body: :function("f", :call(:name("f"), :name("f"))) },
  ]
}

fn infer(expr: Expr, scope: Map<Text, Term>, edit supply: Supply) -> Term {
  // allow(deep-input): the expressions are the ones in `program`.
  match expr {
    :integer => :atom("int")
    :text => :atom("text")
    :name(name) => scope[name]
    :pair(a, b) => node("pair", [infer(a, scope, edit supply), infer(b, scope, edit supply)])
    :list(items) => {
      item_type = supply.fresh()
      for item in items { unify(item_type, infer(item, scope, edit supply)) }
      node("list", [item_type])
    }
    // `first` works on both lists and pairs, so this has to know which it's been given. It doesn't
    // have to know what's inside.
    :first(whole) => match wait(infer(whole, scope, edit supply)) {
      :node(outer) if outer.name is "list" | "pair" => outer.args[0]
      found => fail NoFirst { found }
    }
    :call(callee, argument) => {
      result_type = supply.fresh()
      wanted = node("fn", [infer(argument, scope, edit supply), result_type])
      unify(infer(callee, scope, edit supply), wanted)
      result_type
    }
    :function(parameter, body) => {
      var inner = copy scope
      inner[parameter] = supply.fresh()
      node("fn", [inner[parameter], infer(body, inner, edit supply)])
    }
  }
}

// Returns what's wrong with the definition, if anything is.
fn check(definition: Definition, types: Map<Text, Term>) -> Text? {
  var supply = Supply()
  unify(types[definition.name], infer(definition.body, types, edit supply)) catch problem {
    // Give it a type anyway, or a thread that needs one would sleep forever. If it already has one,
    // nobody is waiting.
    unify(types[definition.name], :atom("error")) catch _ {}
    return match problem {
      dataflow.Clash { reason: :cycle, .. } => "its type would contain itself"
      else => "{problem}"
    }
  }

  none
}

fn main() {
  definitions = program()
  with Store = dataflow.new_store() {
    var supply = Supply()
    types = Map.of(definitions, definition => (definition.name, supply.fresh()))
    problems = List.filled_by(definitions.size, _ => supply.fresh())
    cores.each(definitions.size, at => {
      problem = check(definitions[at], types) else return
      unify(problems[at], :atom(problem))
    })

    for at, definition in definitions {
      outcome = if dataflow.peek(problems[at]) is :atom(problem) {
        "error: {problem}"
      } else {
        "{resolve(types[definition.name])}"
      }

      Console.print("{definition.name}: {outcome}")
    }
  }
}
