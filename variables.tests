import cores
import sim

with Store = new_store()

test "a new variable is unknown, and prints as its number" {
  [x, y] = unknowns(2) else panic("there are two")
  expect peek(x) == x and x != y
  expect "{pair(x, y)}" == "pair(_0, _1)"
}

test "each variable has a place of its own, over several rounds of the shards" {
  all = unknowns_in(:apart, 3 * shard_count + 1) + unknowns(page_size + 1)
  for at, unknown in reverse all { bind_directly(unknown, :number(at)) }
  for at, unknown in all { expect peek(unknown) == :number(at) }
}

test "a lone Supply counts from 0, and moves to another shard with each page" {
  all = unknowns(shard_count * page_size + 1).map(unknown => variable_of(unknown))
  for at, variable in all { expect variable.number == at }
  expect Set.of(all.map(variable => variable.shard())).size == shard_count
  bind_directly(:unknown(all[all.size - 1]), :number(1))
  expect peek(:unknown(all[all.size - 1])) == :number(1) and peek(:unknown(all[0])) is :unknown(_)
}

test "threads never make the same variable" {
  made = simulate(only: [], () => cores.map([20, 20, 20], count => unknowns(count)))
  expect Set.of(made.flatten().map(term => variable_of(term))).size == 60
}

test "a variable from another store is refused" {
  stranger = with Store = new_store() { unknowns(1)[0] }
  sim.allow_panics(1)
  expect tasks.isolated(() => peek(stranger)) fails tasks.StopReport { .. }
}
