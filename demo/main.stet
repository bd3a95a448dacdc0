// A tiny parallel type checker. Each definition is checked on a thread of its own, in no particular
// order, and sleeps only when it needs a piece of a type that another thread hasn't found yet.
// One more thread finds the definitions that are stuck, and gives each an error.

import cores
import dataflow {
  Blocked, Enrollment, Store, Supply, Team, Term, Worker, node, peek, resolve, unify,
}
import tasks

type Expr =
  | integer
  | text
  | name(Text)
  | pair(Expr, Expr)
  | list(List<Expr>)
  | first(Expr)
  | call(Expr, Expr)
  | function(Text, Expr)

data Definition { name: Text, body: Expr }
data NoFirst { found: Term }

NoFirst is Shown {
  fn text(self) -> Text { "{@found} has no first part" }
}

fn program() -> List<Definition> {
  [
    // top = first(row)
    Definition { name: "top", body: :first(:name("row")) },
    // row = first(table)
    Definition { name: "row", body: :first(:name("table")) },
    // table = [(1, "one")]
    Definition { name: "table", body: :list([:pair(:integer, :text)]) },
    // with_top = x => [x, top]
    Definition { name: "with_top", body: :function("x", :list([:name("x"), :name("top")])) },
    // mixed = [(1, 2), (1, "two")]
    Definition { name: "mixed", body: :list([:pair(:integer, :integer), :pair(:integer, :text)]) },
    // omega = f => f(f)
    Definition { name: "omega", body: :function("f", :call(:name("f"), :name("f"))) },
    // a = first(b)
    Definition { name: "a", body: :first(:name("b")) },
    // b = first(a)
    Definition { name: "b", body: :first(:name("a")) },
    // get = p => first(p)
    Definition { name: "get", body: :function("p", :first(:name("p"))) },
  ]
}

fn infer(expr: Expr, scope: Map<Text, Term>, edit supply: Supply, edit worker: Worker) -> Term {
  // allow(deep-input): the expressions are the ones in `program`.
  match expr {
    :integer => :atom("int")
    :text => :atom("text")
    :name(name) => scope[name]
    :pair(a, b) => node("pair", [
      infer(a, scope, edit supply, edit worker),
      infer(b, scope, edit supply, edit worker),
    ])
    :list(items) => {
      item_type = supply.fresh()
      for item in items {
        unify(item_type, infer(item, scope, edit supply, edit worker))
      }

      node("list", [item_type])
    }
    // `first` works on both lists and pairs, so this has to know which it's been given. It doesn't
    // have to know what's inside.
    :first(whole) => match worker.wait(infer(whole, scope, edit supply, edit worker)) {
      :node(outer) if outer.name is "list" | "pair" => outer.args[0]
      found => fail NoFirst { found }
    }
    :call(callee, argument) => {
      result_type = supply.fresh()
      wanted = node("fn", [infer(argument, scope, edit supply, edit worker), result_type])
      unify(infer(callee, scope, edit supply, edit worker), wanted)
      result_type
    }
    :function(parameter, body) => {
      var inner = copy scope
      inner[parameter] = supply.fresh()
      node("fn", [inner[parameter], infer(body, inner, edit supply, edit worker)])
    }
  }
}

// Returns what's wrong with the definition, if anything is, unless it's stuck.
fn check(definition: Definition, types: Map<Text, Term>, enrollment: Enrollment) -> Text? {
  var supply = Supply()
  enrollment.run(worker => {
    unify(types[definition.name], infer(definition.body, types, edit supply, edit worker))
  }) catch problem {
    return match problem {
      dataflow.Released(_) => none
      dataflow.Clash { reason: :cycle, .. } => "its type would contain itself"
      else => "{problem}"
    }
  }

  none
}

// Each time that nobody can go on, this gives the causes their problems and releases them. It
// returns once all the checks have ended.
fn settle_stuck(team: Team, types: Map<Text, Term>, problems: Map<Text, Term>) {
  loop {
    causes = team.ask().causes
    if causes.is_empty() { return }
    for group in causes {
      problem = Term.atom(why_stuck(group, types))
      for member in group { unify(problems[member.name], problem) }
    }

    _ = team.release(causes.flatten())
  }
}

fn why_stuck(group: [Blocked], types: Map<Text, Term>) -> Text {
  if group is [alone] and not alone.unknowns.has(peek(types[alone.name])) {
    return "nothing says whether `first` is given a list or a pair"
  }

  "its type waits for itself, in a circle of {group.map(member => member.name).join(", ")}"
}

// Returns a line for each definition, with its type or its error.
fn check_all(definitions: [Definition]) -> List<Text> {
  with Store = dataflow.new_store() {
    var supply = Supply()
    types = Map.of(definitions, definition => (definition.name, supply.fresh()))
    problems = Map.of(definitions, definition => (definition.name, supply.fresh()))
    team = Team()

    // A check that fails still leaves a type, so that a thread that needs one can go on.
    enrollments = definitions.map(each => {
      team.enroll(each.name, owes: types[each.name], fallback: :atom("error"))
    })

    cores.each(definitions.size + 1, at => {
      definition = definitions.get(at) else return settle_stuck(team, types, problems)
      problem = check(definition, types, enrollments[at]) else return
      unify(problems[definition.name], :atom(problem))
    })

    types.map((name, found) => if peek(problems[name]) is :atom(problem) {
      "{name}: error: {problem}"
    } else {
      "{name}: {resolve(found)}"
    })
  }
}

fn main() {
  for line in check_all(program()) { Console.print(line) }
}
