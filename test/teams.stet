// Runs large teams on real threads.

import cores
import dataflow {
  Blocked, Reader, Released, Report, Store, Supply, Team, Term, Worker, Writer, node, peek, unify,
}
import tasks
import ./helpers { ensure, unknowns }

const threads = 4

// Each report takes well under a second.
const patience = 30s

// Each worker reads a count from its own stream, and sends the next to its neighbor's.
fn ring_of_streams(passes: Size) {
  (streams, endings, team) = (unknowns(threads), unknowns(threads), Team())
  enrollments = List.filled_by(threads, at => team.enroll("w{at}"))
  cores.each(threads + 1, core => if core == threads {
    ensure(team.ask().blocked.is_empty(), "a ring was reported while it could go on")
    ensure(endings.all(ending => peek(ending) is :atom(_)), "a ring was reported before its end")
  } else {
    enrollments[core].run(worker => {
      var reader = Reader(streams[core]), writer = Writer(streams[(core + 1) % threads])
      for count in core..passes by threads {
        if count > 0 {
          ensure(worker.next(edit reader) == :number(count), "a count was lost")
        }

        writer.send(:number(count + 1))
      }

      unify(endings[core], :atom("ended"))
    })
  })
}

// Runs a worker for each of `owed`, dealt to the threads in turn. The asker shares the first.
fn run_team<E: Copy>(
  owed: [Term],
  work: concurrent fn(edit Worker, Int) fails E,
  supervise: concurrent fn(Team) fails E,
) {
  team = Team()
  enrollments = List.filled_by(owed.size, at => team.enroll("{at}", owed[at]))
  cores.each(threads, core => {
    _ = tasks.all(
      () => if core == 0 { supervise(team) },
      () => tasks.each_index(owed.size / threads, row => {
        at = row * threads + core
        enrollments[at].run(worker => work(edit worker, at))
      }),
    )
  })
}

fn are_first(workers: [Blocked], count: Size) -> Bool {
  workers.map(worker => worker.name) == List.filled_by(count, at => "{at}")
}

fn ensure_causes(report: Report, blocked: Size, causes: Size) {
  ensure(are_first(report.blocked, blocked), "a report doesn't list every worker in order")
  ensure(report.causes is [group] and are_first(group, causes), "a report has the wrong causes")
}

type Shape = chain | circle

// Once its causes are released, the rest of a chain wake one at a time.
fn long_line(shape: Shape, count: Size) {
  (owed, nobodys) = (unknowns(count), unknowns(1)[0])
  causes = if shape == :circle { count } else { 1 }
  run_team(
    owed,
    (worker, at) => {
      wanted = if at == 0 and shape == :chain { nobodys } else { owed[(at + count - 1) % count] }
      found = worker.wait(wanted) catch Released(_) { Term.atom("released") }
      ensure((found == :atom("released")) == (at < causes), "the wrong wait failed")
      unify(owed[at], :atom("error"))
    },
    team => {
      report = team.ask(patience)
      ensure_causes(report, count, causes)
      ensure(team.release(report.causes[0]).size == causes, "a cause wasn't released")
      ensure(team.ask(patience).blocked.is_empty(), "a line didn't end")
    },
  )
}

// Everyone owes one unknown and waits for all of a term that has it, so each depends on them all.
fn all_on_one(count: Size) {
  (shared, own) = (unknowns(1)[0], unknowns(count))
  run_team(
    List.filled(count, shared),
    (worker, at) => {
      _ = worker.wait_resolved(node("pair", [own[at], shared])) catch Released(_) { return }
    },
    team => {
      report = team.ask(patience)
      ensure_causes(report, count, count)
      ensure(team.release(report.blocked).size == count, "a wait for all wasn't released")
    },
  )
}

// The fields arrive one at a time, and the worker that waits for them all sleeps in between.
fn wide_term(width: Size) {
  fields = unknowns(width)
  run_team(
    unknowns(threads),
    (worker, at) => if at == 0 {
      _ = worker.wait_resolved(node("record", copy fields))
    } else if at == 1 {
      _ = worker.wait(fields[0])
      for field in reverse fields[2..] { unify(field, :number(0)) }
    },
    team => {
      ensure(team.ask(patience).blocked[0].unknowns == fields, "a wide term was reported wrongly")
      unify(fields[0], :number(0))
      ensure(team.ask(patience).blocked[0].unknowns == [fields[1]], "a field was left out")
      unify(fields[1], :number(0))
    },
  )
}

fn main() {
  with Store = dataflow.new_store() {
    ring_of_streams(100_000)
    long_line(:chain, 20_000)
    long_line(:circle, 20_000)
    all_on_one(20_000)
    wide_term(200_000)
  }
}
