// Every problem here is settled by deduction alone.
fn deduced(problem: Problem) -> List<Int>? {
  layout = Layout(problem)
  var board = try layout.draw(problem)
  if not board.deduce() { return none }
  layout.read(problem, board)
}

fn line() -> Problem { Problem { node_count: 3, edges: [(2, 0), (0, 1)] } }

fn triangle() -> Problem {
  Problem { node_count: 3, edges: [(0, 2), (2, 1), (1, 0)], is_loop: true }
}

test "a path is read from its start, toward its end, or else from its lower end" {
  expect deduced(line()) == [1, 0, 2]
  expect deduced(Problem { ..line(), start: 2 }) == [2, 0, 1]
  expect deduced(Problem { ..line(), end: 1 }) == [2, 0, 1]
  expect deduced(Problem { ..line(), is_directed: true }) == [2, 0, 1]
}

test "a loop is read from its start, and toward the lower neighbor unless it's directed" {
  expect deduced(triangle()) == [0, 1, 2]
  expect deduced(Problem { ..triangle(), start: 2 }) == [2, 0, 1]
  expect deduced(Problem { ..triangle(), is_directed: true }) == [0, 2, 1]
}

test "rules that contradict each other leave no board" {
  problem = each(
    Problem { ..line(), required: [(0, 1)], banned: [(1, 0)] },
    Problem { ..line(), start: 1, end: 1 },
    Problem { ..line(), edges: [(2, 0), (0, 1), (1, 1)], required: [(1, 1)] },
    Problem { ..triangle(), is_loop: false, required: triangle().edges },
  )

  expect Layout(problem).draw(problem) is none
}

test "graphs of up to two nodes" {
  expect deduced(Problem { node_count: 0, edges: [] }) == []
  expect deduced(Problem { node_count: 0, edges: [], is_loop: true }) is none
  expect deduced(Problem { node_count: 1, edges: [], start: 0, end: 0 }) == [0]
  expect deduced(Problem { node_count: 1, edges: [], is_loop: true }) is none
  expect deduced(Problem { node_count: 1, edges: [(0, 0)], is_loop: true }) == [0]

  pair = Problem { node_count: 2, edges: [(0, 1), (1, 0)], is_loop: true }
  expect deduced(pair) is none
  expect deduced(Problem { ..pair, is_directed: true }) == [0, 1]
}

test "a finished board shows its own solution, and no other" {
  problem = Problem {
    node_count: 4,
    edges: [(0, 1), (1, 2), (2, 3)],
    is_directed: each(false, true),
  }

  layout = Layout(problem)
  var board = layout.draw(problem) else panic("the rules don't contradict each other")
  expect not layout.is_shown(board, [0, 1, 2, 3])
  expect board.deduce() and layout.is_shown(board, [0, 1, 2, 3])
  expect not layout.is_shown(board, [0, 2, 1, 3]) and not layout.is_shown(board, [1, 2, 3, 0])
}
