import system { FakeStdout }

test "the types and errors are the same in any order of the threads" {
  var stdout = FakeStdout.new()
  expect simulate(only: [], () => with Console = edit stdout { main() }) == 0
  expect stdout.out.utf8_lossy().lines() == [
    "top: int",
    "row: pair(int, text)",
    "table: list(pair(int, text))",
    "with_top: fn(int, list(int))",
    "mixed: error: int doesn't match text at [1]",
    "omega: error: its type would contain itself",
    "a: error: its type waits for itself, in a circle of a, b",
    "b: error: its type waits for itself, in a circle of a, b",
    "get: error: nothing says whether `first` is given a list or a pair",
  ]
}

test "a definition that's stuck behind a circle gets an error, but isn't named in the circle" {
  definitions = [
    Definition { name: "behind", body: :first(:name("own")) },
    Definition { name: "own", body: :first(:name("own")) },
    Definition { name: "wrapped", body: :pair(:name("own"), :integer) },
  ]

  expect simulate(only: [], () => check_all(definitions)) == [
    "behind: error: error has no first part",
    "own: error: its type waits for itself, in a circle of own",
    "wrapped: pair(error, int)",
  ]
}
