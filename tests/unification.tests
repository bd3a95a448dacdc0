import concurrency_check
import cores
import dataflow
import sim
import ./plain {
  Model, Refusal, Slot, Tree, atom, draw_near, draw_tree, draw_value, everything, list_of,
  option_of, pair, renumbered, variable_count,
}
import ./variables { Variables }

with dataflow.Store = dataflow.new_store()

type Ending = returns | gives_up | is_dropped

// A worker that does nothing but end.
type Job { owes: Slot, fallback: Tree, ending: Ending }
type Call = unify(Tree, Tree) | resolve_all | work(Job)
type Answer = agreed | clash(Bool, List<Size>, Tree) | state(Tree) | ended(Ending)

fn answer_for(refusal: Refusal) -> Answer {
  :clash(refusal.is_cycle, refusal.path, renumbered(pair(refusal.left, refusal.right)))
}

fn ask_model(edit model: Model, call: Call) -> Answer {
  if call is :work(job) {
    has_value = model.resolve(:hole(job.owes)) is not :hole(_)
    if job.ending != :returns and not has_value { _ = model.unify(:hole(job.owes), job.fallback) }
    return :ended(job.ending)
  }

  :unify(left, right) = call else return :state(renumbered(model.resolve(everything())))
  if model.unify(left, right) is some(refusal) { answer_for(refusal) } else { :agreed }
}

data GaveUp {}

fn Job.run(self, variables: Variables) -> Ending {
  enrollment = dataflow.Team().enroll("a", variables.terms[@owes], variables.term(@fallback))
  if @ending == :is_dropped { return :is_dropped }
  enrollment.run(_ => if @ending == :gives_up { fail GaveUp {} } else { Ending.returns }) catch _ {
    :gives_up
  }
}

fn ask_package(variables: Variables, call: Call) -> Answer {
  if call is :work(job) { return :ended(job.run(variables)) }
  :unify(left, right) = call
    else return :state(renumbered(variables.tree(dataflow.resolve(variables.term(everything())))))

  dataflow.unify(variables.term(left), variables.term(right)) catch clash {
    return answer_for(Refusal {
      is_cycle: clash.reason == :cycle,
      path: clash.path,
      left: variables.tree(clash.left),
      right: variables.tree(clash.right),
    })
  }

  :agreed
}

fn draw_call() -> Call {
  if Sim.below(5) == 0 { :resolve_all } else { :unify(draw_tree(2), draw_tree(2)) }
}

test "every answer and every state is the plain version's" (_seed: sim.Seed) {
  for _ in 0..20 {
    variables = Variables()
    var model = Model {}
    for _ in 0..6 {
      call = Call.unify(draw_tree(3), draw_tree(3))
      expect ask_package(variables, call) == ask_model(edit model, call)
      expect ask_package(variables, :resolve_all) == ask_model(edit model, :resolve_all)
    }
  }
}

// Most of these steps bind one variable, so values come to be built on each other in many ways.
fn draw_step() -> Call {
  (variable, value) = (Tree.hole(Sim.below(variable_count)), draw_tree(2, variable_count))
  match Sim.below(5) {
    0 => :unify(value, variable)
    1 => :unify(
      pair(variable, draw_tree(0, variable_count)),
      pair(value, draw_tree(1, variable_count)),
    )
    2 => :unify(variable, list_of(:hole(Sim.below(variable_count))))
    else => :unify(variable, value)
  }
}

test "so are those of a longer run, over more variables" (_seed: sim.Seed) {
  for _ in 0..4 {
    variables = Variables()
    var model = Model {}
    for _ in 0..20 {
      call = draw_step()
      expect ask_package(variables, call) == ask_model(edit model, call)
    }

    expect ask_package(variables, :resolve_all) == ask_model(edit model, :resolve_all)
  }
}

// These steps have no constants, so they often close a cycle.
fn draw_link(holes: Int) -> Call {
  (a, b) = (Tree.hole(Sim.below(holes)), Tree.hole(Sim.below(holes)))
  :unify(:hole(Sim.below(holes)), sim.one_of([a, list_of(a), list_of(a), option_of(a), pair(a, b)]))
}

test "and those of runs that only link unknowns" (_seed: sim.Seed) {
  for _ in 0..10 {
    (variables, holes) = (Variables(), 3 + Sim.below(variable_count - 2))
    var model = Model {}
    for _ in 0..2 * holes {
      call = draw_link(holes)
      expect ask_package(variables, call) == ask_model(edit model, call)
    }
  }
}

// Each side is nearly the same value, or else a variable, which is soon bound to one that is.
fn draw_side(value: Tree) -> Tree {
  if Sim.below(2) == 0 { :hole(Sim.below(variable_count)) } else { draw_near(value) }
}

test "and those of runs whose values nearly match" (_seed: sim.Seed) {
  for _ in 0..6 {
    (variables, value) = (Variables(), draw_value(2))
    var model = Model {}
    for _ in 0..20 {
      call = Call.unify(draw_side(value), draw_side(value))
      expect ask_package(variables, call) == ask_model(edit model, call)
    }

    expect ask_package(variables, :resolve_all) == ask_model(edit model, :resolve_all)
  }
}

// Fallbacks and values are mostly pairs, so one that's applied late would bind what's in the other.
fn draw_work(holes: Int) -> Call {
  slot = Sim.below(holes)
  parts = List.filled_by(2, _ => draw_tree(0, variable_count))
  value = if Sim.below(4) == 0 { draw_tree(1, holes) } else { pair(parts[0], parts[1]) }
  if Sim.below(3) == 0 { return :unify(:hole(slot), value) }
  :work(Job { owes: slot, fallback: value, ending: sim.one_of(Ending.all) })
}

test "and those of runs in which workers have fallbacks" (_seed: sim.Seed) {
  for _ in 0..6 {
    variables = Variables()
    var model = Model {}
    for _ in 0..12 {
      call = if Sim.below(4) == 0 { draw_link(variable_count) } else { draw_work(variable_count) }
      expect ask_package(variables, call) == ask_model(edit model, call)
      expect ask_package(variables, :resolve_all) == ask_model(edit model, :resolve_all)
    }
  }
}

fn record(variables: Variables, call: Call) -> concurrency_check.Call<Call, Answer> {
  concurrency_check.call(call, concurrency_check.Timing {}, asked => ask_package(variables, asked))
}

test "threads that race get the answers of some order, one at a time" (_seed: sim.Seed) {
  expect_some_order([], List.filled_by(3, _ => List.filled_by(3, _ => draw_call())))
}

test "so do threads that race to add to values that are already there" (_seed: sim.Seed) {
  expect_some_order(
    List.filled_by(3, _ => draw_link(6)),
    List.filled_by(3, _ => List.filled_by(2, _ => draw_link(6))),
  )
}

test "so do threads whose workers fail as others bind what they owe" (_seed: sim.Seed) {
  expect_some_order(
    if Sim.below(2) == 0 { [:unify(:hole(0), :hole(1))] } else { [] },
    List.filled_by(3, _ => [
      draw_work(2),
      if Sim.below(2) == 0 { :resolve_all } else { draw_work(2) },
    ]),
  )
}

// Makes the calls in `before`, and then has a thread for each plan.
fn expect_some_order(before: [Call], plans: [List<Call>]) {
  variables = Variables()
  var start = Model {}
  for call in before {
    expect ask_package(variables, call) == ask_model(edit start, call)
  }

  var records =
    simulate(only: [], () => cores.map(plans, plan => plan.map(call => record(variables, call))))
  records.push([record(variables, :resolve_all)])
  calls = concurrency_check.merge(records)
  expect calls.all(call => call.result is not none)
  expect concurrency_check.find_violation(
    start,
    calls,
    (edit model, call) => call.result == ask_model(edit model, call.request),
  ) is none
}

test "three threads can't close a loop between them" (_seed: sim.Seed) {
  variables = Variables()
  links: List<Call> = [
    :unify(:hole(0), list_of(:hole(2))),
    :unify(:hole(2), :hole(3)),
    :unify(list_of(:hole(0)), :hole(3)),
  ]
  answers = simulate(only: [], () => cores.map(links, call => ask_package(variables, call)))
  expect answers.count(answer => answer is :agreed) == 2
  expect answers.count(answer => answer is :clash(true, _, _)) == 1
}

test "of two threads that bind the same variables, one wins them all" (_seed: sim.Seed) {
  variables = Variables()
  outcomes = [Tree.number(0), atom("unit")].map(leaf => {
    var model = Model {}
    for slot in 0..variable_count { model.values[slot] = leaf }
    model.resolve(everything())
  })

  calls = outcomes.map(tree => Call.unify(everything(), tree)) + [:resolve_all]
  answers = simulate(only: [], () => cores.map(calls, call => ask_package(variables, call)))
  expect answers.count(answer => answer is :agreed) == 1
  winner = outcomes[if answers[0] is :agreed { 0 } else { 1 }]
  expect ask_package(variables, :resolve_all) == :state(winner)
  expect answers[2] == :state(everything()) or answers[2] == :state(winner)
}
