// A square with one diagonal.
fn square() -> Problem {
  Problem { node_count: 4, edges: [(0, 1), (1, 2), (2, 3), (3, 0), (0, 2)] }
}

test "a solution has every node once, and an edge for every move" {
  expect solves(square(), [1, 0, 2, 3])
  expect not solves(square(), [0, 1, 2])
  expect not solves(square(), [0, 1, 2, 0])
  expect not solves(square(), [0, 1, 2, 4])
  expect not solves(square(), [0, 1, 3, 2])
}

test "a loop needs an edge back to its first node" {
  problem = Problem { ..square(), is_loop: true }
  expect solves(problem, [0, 1, 2, 3])
  expect not solves(problem, [1, 0, 2, 3])
}

test "a directed edge goes one way" {
  problem = Problem { ..square(), is_directed: true }
  expect solves(problem, [0, 1, 2, 3])
  expect not solves(problem, [3, 2, 1, 0])
}

test "endpoints, required edges and banned edges are all checked" {
  order = [0, 1, 2, 3]
  expect solves(
    Problem { ..square(), start: 0, end: 3, required: [(2, 1)], banned: [(3, 0)] },
    order,
  )
  expect not solves(Problem { ..square(), start: 3 }, order)
  expect not solves(Problem { ..square(), end: 0 }, order)
  expect not solves(Problem { ..square(), required: [(3, 0)] }, order)
  expect not solves(Problem { ..square(), banned: [(2, 1)] }, order)
  expect not solves(Problem { ..square(), is_loop: true, banned: [(3, 0)] }, order)
}
