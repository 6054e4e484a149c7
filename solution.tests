// A square with one diagonal.
fn square() -> Problem {
  Problem { node_count: 4, edges: [(0, 1), (1, 2), (2, 3), (3, 0), (0, 2)] }
}

test "a solution has every node once, and an edge for every move" {
  expect solves(square(), [1, 0, 2, 3])
  expect not solves(square(), [0, 1, 2])
  expect not solves(square(), [0, 1, 2, 0])
  expect not solves(square(), [0, 1, 2, 4])
  expect not solves(square(), [0, 1, 3, 2])
}

test "a loop needs an edge back to its first node" {
  problem = Problem { ..square(), is_loop: true }
  expect solves(problem, [0, 1, 2, 3])
  expect not solves(problem, [1, 0, 2, 3])
  expect not solves(Problem { ..problem, start: 1 }, [1, 0, 2, 3])
}

test "a directed edge goes one way" {
  problem = Problem { ..square(), is_directed: true }
  expect solves(problem, [0, 1, 2, 3])
  expect not solves(problem, [3, 2, 1, 0])
}

test "endpoints, required edges and banned edges are all checked" {
  order = [0, 1, 2, 3]
  expect solves(
    Problem { ..square(), start: 0, end: 3, required: [(2, 1)], banned: [(3, 0)] },
    order,
  )
  expect not solves(Problem { ..square(), start: 3 }, order)
  expect not solves(Problem { ..square(), end: 0 }, order)
  expect not solves(Problem { ..square(), required: [(3, 0)] }, order)
  expect not solves(Problem { ..square(), banned: [(2, 1)] }, order)
  expect not solves(Problem { ..square(), is_loop: true, banned: [(3, 0)] }, order)
}

test "a loop has a move, and doesn't come back along the edge that it left by" {
  pair = Problem { node_count: 2, edges: [(0, 1), (1, 0)], is_loop: true }
  expect not solves(pair, [0, 1]) and solves(Problem { ..pair, is_directed: true }, [0, 1])
  expect not solves(Problem { node_count: 0, edges: [], is_loop: true }, [])
  expect solves(Problem { node_count: 1, edges: [(0, 0)], is_loop: true }, [0])
}

test "a solution keeps the order rules, and is reversed only if they leave no choice" {
  path = Problem { ..square(), before: [(3, 0)] }
  expect solves(path, [3, 2, 1, 0]) and not solves(path, [0, 1, 2, 3])

  ring = Problem { ..square(), is_loop: true, start: 0, positions: [(3, 1)] }
  expect solves(ring, [0, 3, 2, 1]) and not solves(ring, [0, 1, 2, 3])

  either_way = Problem { ..ring, positions: [(2, 2)] }
  expect solves(either_way, [0, 1, 2, 3]) and not solves(either_way, [0, 3, 2, 1])
}

test "a rotated or reversed copy is refused" {
  ring = Problem { ..square(), is_loop: true }
  expect not solves(ring, [1, 2, 3, 0]) and not solves(ring, [0, 3, 2, 1])
  expect solves(Problem { ..ring, start: 1 }, [1, 0, 3, 2])
  expect not solves(Problem { ..ring, start: 1 }, [1, 2, 3, 0])
  expect not solves(square(), [3, 2, 1, 0]) and solves(Problem { ..square(), end: 0 }, [3, 2, 1, 0])
}
