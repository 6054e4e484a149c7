fn rules(positions: [(Int, Int)], before: [(Int, Int)]) -> Problem {
  Problem { node_count: 4, edges: [], positions, before }
}

test "a node is at its position or not yet on the path, and no other node takes that position" {
  problem = rules([(3, 1)], [])
  expect is_in_order(problem, [0, 3, 1, 2]) and is_in_order(problem, [0])
  expect not is_in_order(problem, [3]) and not is_in_order(problem, [0, 1])
}

test "a node is only on the path if all that come before it are earlier" {
  problem = rules([], [(0, 3), (1, 3)])
  expect is_in_order(problem, [1, 0, 2, 3]) and is_in_order(problem, [2, 1])
  expect not is_in_order(problem, [0, 3]) and not is_in_order(problem, [0, 3, 1])
}

test "a path keeps contradictory rules only until it comes to them" {
  problem = each(rules([(1, 1), (1, 2)], []), rules([(1, 1), (2, 1)], []), rules([], [(1, 1)]))
  expect is_in_order(problem, [0]) and not is_in_order(problem, [0, 1])
}
