// A square with one diagonal.
fn square() -> Problem {
  Problem { node_count: 4, edges: [(0, 1), (1, 2), (2, 3), (3, 0), (0, 2)] }
}

test "a partial path has a node, repeats none, and has an edge for every move" {
  expect is_walkable(square(), [3]) and is_walkable(square(), [1, 0, 2])
  expect not is_walkable(square(), []) and not is_walkable(square(), [4])
  expect not is_walkable(square(), [0, 1, 2, 0]) and not is_walkable(square(), [1, 3])
  expect not is_walkable(Problem { ..square(), is_directed: true }, [1, 0])
  expect not is_walkable(Problem { ..square(), banned: [(0, 1)] }, [1, 0])
}

test "a partial path begins at the start, and may stop short of the end but not go past it" {
  problem = Problem { ..square(), start: 0, end: 2 }
  expect is_walkable(problem, [0, 1]) and is_walkable(problem, [0, 1, 2])
  expect not is_walkable(problem, [1, 2]) and not is_walkable(problem, [0, 2, 3])
}

test "a partial path may stop at a required edge, but not pass it by" {
  problem = Problem { ..square(), required: [(2, 0)] }
  expect is_walkable(problem, [0, 1, 2]) and is_walkable(problem, [1, 0, 2, 3])
  expect not is_walkable(problem, [1, 2, 3]) and not is_walkable(problem, [3, 0, 1, 2])
}

test "a partial path's two ends may each have one required edge left, if they could take it" {
  problem = Problem { ..square(), required: [(3, 0)] }
  expect is_walkable(problem, [0, 1]) and is_walkable(problem, [1, 0])
  expect not is_walkable(Problem { ..problem, required: [(3, 0), (0, 2)] }, each([0, 1], [1, 0]))
  expect not is_walkable(Problem { ..problem, start: 0 }, [0, 1])
  expect not is_walkable(Problem { ..problem, positions: [(0, 0)] }, [0, 1])
  expect not is_walkable(Problem { ..problem, end: 0 }, [1, 0])
  expect is_walkable(Problem { ..problem, start: 0, is_loop: true }, [0, 1])
  expect is_walkable(Problem { ..problem, is_directed: true }, [0, 1])
  expect not is_walkable(Problem { ..problem, is_directed: true, required: [(0, 2)] }, [0, 1])
}

test "a partial path keeps the order rules, and is empty only if they let no node come first" {
  problem = Problem { ..square(), positions: [(2, 1)], before: [(3, 0)] }
  expect is_walkable(problem, [3, 2, 0]) and not is_walkable(problem, [1, 2, 0])
  expect not is_walkable(problem, []) and not is_walkable(Problem { ..problem, start: 1 }, [])
  expect is_walkable(Problem { ..problem, start: each(0, 2) }, [])
  expect is_walkable(Problem { ..square(), positions: [(1, 0), (2, 0)] }, [])
}
