import sim
import ./tests/plain

fn debtor(owes: Size?, take waits_on: List<Size>) -> Debtor { Debtor { owes, waits_on } }

test find_causes {
  []                                  => []
  [debtor(none, [0])]                 => [[0]]
  [debtor(0, [0])]                    => [[0]]
  [debtor(0, [1]), debtor(1, [2])]    => [[1]]
  // A circle that also waits on a worker outside it isn't a cause.
  [debtor(0, [1]), debtor(1, [0, 2]), debtor(2, [9])] => [[2]]
  // An unknown that nobody owes makes no difference to one.
  [debtor(0, [1, 9]), debtor(1, [0])] => [[0, 1]]
  // Nor is a worker a cause if another owes its own unknown too.
  [debtor(0, [0]), debtor(0, [9])]    => [[1]]
  [debtor(0, [3]), debtor(1, [2]), debtor(2, [1]), debtor(3, [0])] => [[0, 3], [1, 2]]
}

test "the causes are those of the plain version" (_seed: sim.Seed) {
  for _ in 0..20 {
    unknowns = 1 + Sim.below(10)
    debtors = List.filled_by(Sim.below(10), _ => Debtor {
      owes: if Sim.below(6) == 0 { none } else { Size(Sim.below(unknowns)) },
      waits_on: List.filled_by(sim.one_of([1, 1, 2, 3]), _ => Size(Sim.below(unknowns))),
    })

    expect find_causes(debtors) == plain.causes(debtors.size, (waiter, other) => {
      debtors[other].owes is some(owed) and debtors[waiter].waits_on.has(owed)
    })
  }
}
