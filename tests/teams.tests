// Compares a team's reports with a plain version, for drawn work in any order of the threads.
//
// All of a run's unifications can agree together, so the team always gets stuck in the same place.

import cores
import dataflow { Awaited, Blocked, Released, Report, Store, Team, Worker, is_needed, need, unify }
import sim
import ./plain
import ./plain { Model, Slot, Tree, draw_tree, holes_in }
import ./variables { Variables }

with Store = dataflow.new_store()

const used_count = 8

type Step = wait(Awaited, Tree) | need(Tree) | unify(Tree, Tree)

// `steps` are those that are left, and a worker goes on to the next if its wait is released.
type PlainWorker { name: Text, owes: Slot, steps: List<Step>, releases: Size = 0 }

// `asked` has the variables that someone has needed or waited for.
type PlainTeam { workers: List<PlainWorker>, model: Model = Model {}, asked: List<Slot> = [] }

// Returns the unknowns that a wait is about, from the left, each once.
fn PlainTeam.unknowns(self, awaited: Awaited, tree: Tree) -> List<Slot> {
  resolved = @model.resolve(tree)
  if awaited == :whole or resolved is :hole(_) { Set.of(holes_in(resolved)).keys() } else { [] }
}

fn PlainTeam.is_needed(self, tree: Tree) -> Bool {
  top = @model.resolve(tree)
  top is not :hole(_) or @asked.any(other => @model.resolve(:hole(other)) == top)
}

// Returns false if the step has to wait.
fn PlainTeam.try_step(edit self, step: Step) -> Bool {
  match step {
    :wait(:need, tree) => return @is_needed(tree)
    :wait(awaited, tree) => {
      @asked.append(@unknowns(awaited, tree))
      return @unknowns(awaited, tree).is_empty()
    }
    :need(tree) => @asked.append(@unknowns(:value, tree))
    :unify(left, right) => { expect @model.unify(left, right) is none }
  }

  true
}

// Each pass takes a step, or makes something needed for the next pass, until neither can happen.
fn PlainTeam.run_until_stuck(edit self) {
  for _ in 0..=2 * @workers.sum(worker => worker.steps.size) {
    for at in 0..@workers.size {
      if @workers[at].steps.first() is some(step) and @try_step(step) {
        _ = @workers[at].steps.remove(0)
      }
    }
  }
}

type PlainBlocked { name: Text, awaited: Awaited, unknowns: List<Tree>, owes: Tree }

fn PlainTeam.blocked(self) -> List<PlainBlocked> {
  @workers.filter_map(worker => {
    :wait(awaited, tree) = try worker.steps.first() else panic("only a wait can be stuck")
    unknowns = @unknowns(awaited, tree).map(slot => Tree.hole(slot))
    PlainBlocked { name: worker.name, awaited, unknowns, owes: @model.resolve(:hole(worker.owes)) }
  })
}

fn expect_same(report: Report, plain_team: PlainTeam, variables: Variables) {
  blocked = plain_team.blocked()
  expect report.blocked.map(each => (each.name, each.awaited, each.unknowns))
    == blocked.map(each => {
      (each.name, each.awaited, each.unknowns.map(hole => dataflow.resolve(variables.term(hole))))
    })

  rest = blocked.filter(each => each.awaited != :need)
  groups = plain.causes(rest.size, (a, b) => rest[a].unknowns.has(rest[b].owes))
  expect report.causes.map(group => group.map(each => each.name))
    == groups.map(group => group.map(at => rest[at].name))
  for slot in 0..used_count {
    expect is_needed(variables.terms[slot]) == plain_team.is_needed(:hole(slot))
  }
}

// `all` has every unification that has been drawn.
fn draw_action(edit all: Model) -> Step {
  left = Tree.hole(Sim.below(used_count))
  right = draw_tree(Sim.below(2), used_count)
  if Sim.below(5) > 0 and all.unify(left, right) is none {
    :unify(left, right)
  } else {
    :need(left)
  }
}

fn draw_step(edit all: Model) -> Step {
  if Sim.below(3) == 0 { return draw_action(edit all) }
  awaited = sim.one_of(Awaited.all)
  :wait(awaited, draw_tree(if awaited == :whole { 2 } else { 0 }, used_count))
}

fn act(step: Step, variables: Variables) {
  match step {
    :need(tree) => need(variables.term(tree))
    :unify(left, right) => unify(variables.term(left), variables.term(right))
    :wait(_, _) => panic("only a worker waits")
  }
}

// Returns how many of its waits were released.
fn work(edit worker: Worker, steps: [Step], variables: Variables) -> Int {
  var releases = 0
  for step in steps {
    {
      match step {
        :wait(:value, tree) => _ = worker.wait(variables.term(tree))
        :wait(:whole, tree) => _ = worker.wait_resolved(variables.term(tree))
        :wait(:need, tree) => worker.wait_needed(variables.term(tree))
        :need(_) | :unify(_, _) => act(step, variables)
      }
    } catch Released(_) {
      releases += 1
    }
  }

  releases
}

// Asks, and then takes an action or releases some workers, until they've all ended.
fn supervise(
  team: Team,
  take start: PlainTeam,
  actions: [Step],
  variables: Variables,
) -> PlainTeam {
  var plain_team = start, left = copy actions, old_waits = List<Blocked>()
  loop {
    report = team.ask()
    plain_team.run_until_stuck()
    expect_same(report, plain_team, variables)
    if report.blocked.is_empty() { return plain_team }
    if Sim.below(2) == 0 and left.pop() is some(action) {
      act(action, variables)
      _ = plain_team.try_step(action)
      continue
    }

    first = sim.one_of(report.blocked)
    chosen = report.blocked.filter(each => each == first or Sim.below(3) == 0)
    expect team.release(old_waits + chosen) == chosen
    old_waits.extend(chosen)
    for edit worker in plain_team.workers {
      if chosen.any(each => each.name == worker.name) {
        _ = worker.steps.remove(0)
        worker.releases += 1
      }
    }
  }
}

test "each report and release is that of the plain version" (_seed: sim.Seed) {
  (variables, team) = (Variables(), Team())
  var all = Model {}
  workers = List.filled_by(1 + Sim.below(5), at => PlainWorker {
    name: "w{at}",
    owes: Sim.below(used_count),
    steps: List.filled_by(1 + Sim.below(4), _ => draw_step(edit all)),
  })

  actions = List.filled_by(3, _ => draw_action(edit all))
  enrollments = workers.map(each => team.enroll(each.name, variables.terms[each.owes]))
  var supply = dataflow.Supply()
  counts = workers.map(_ => supply.fresh())
  simulate(only: [], () => cores.each(workers.size + 1, core => if core < workers.size {
    enrollments[core].run(worker => {
      unify(counts[core], :number(work(edit worker, workers[core].steps, variables)))
    })
  } else {
    ended = supervise(team, PlainTeam { workers }, actions, variables)
    for at, worker in ended.workers { expect dataflow.peek(counts[at]) == :number(worker.releases) }
  }))
}
