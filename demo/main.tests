import system { FakeStdout }

test "the types and errors are the same in any order of the threads" {
  var stdout = FakeStdout.new()
  expect simulate(only: [], () => with Console = edit stdout { main() }) == 0
  expect stdout.out.utf8_lossy().lines() == [
    "top: int",
    "row: pair(int, text)",
    "table: list(pair(int, text))",
    "with_top: fn(int, list(int))",
    "mixed: error: int doesn't match text at [1]",
    "omega: error: its type would contain itself",
  ]
}
