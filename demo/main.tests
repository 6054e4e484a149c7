import system { FakeLog, FakeStdout }
import /tests/model { all_solutions }

test "the model agrees that the puzzle has one solution" {
  var puzzle = Problem { ..board(), start: 0, end: 12 }
  path = make_unique(edit puzzle) else panic("the open board has solutions")
  expect all_solutions(puzzle) == [path]
}

test "the demo draws both boards" {
  var stdout = FakeStdout.new()
  code = with Console = edit stdout, Log = FakeLog.new() { main() }
  text = stdout.out.utf8_lossy()
  expect code == 0 and text.contains("one path leads") and text.contains("This one covers 24:")
}
