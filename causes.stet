// Finds the blocked workers that the others are stuck behind.

import graph

// A worker that waits for values. Unknowns go by their numbers, and joined ones by the same number.
internal data Debtor { owes: Size?, waits_on: List<Size> }

// Returns the positions of the causes, in groups that depend on each other. Members are in order,
// and groups go by their first members.
internal fn find_causes(debtors: [Debtor]) -> List<List<Size>> {
  dependencies = dependencies_of(debtors)
  groups = dependencies.strongly_connected_components()
  var depends_on_another = List.filled(groups.count, false)
  for from, group in groups.labels {
    if dependencies.successors(from).any(to => groups.labels[to] != group) {
      depends_on_another[group] = true
    }
  }

  var causes = Map<u32, List<Size>>()
  for at, group in groups.labels[..debtors.size] {
    if not depends_on_another[group] { causes.get_or_insert(group, []).push(at) }
  }

  causes.values()
}

// The graph has a node for each worker, and then one for each unknown that's owed. If workers led
// straight to each other, n that owed one unknown and n that waited on it would take n² edges.
fn dependencies_of(debtors: [Debtor]) -> graph.Graph {
  var owed_by = Map<Size, List<Int>>()
  for at, debtor in debtors {
    if debtor.owes is some(unknown) { owed_by.get_or_insert(unknown, []).push(at) }
  }

  from_workers = debtors.map(debtor => debtor.waits_on.filter_map(unknown => {
    debtors.size + try owed_by.position(unknown)
  }))

  graph.Graph.of_lists(from_workers + owed_by.values())
}
