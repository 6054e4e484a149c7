fn line() -> Problem { Problem { node_count: 3, edges: [(0, 1), (1, 2)] } }

test "a node outside the graph is refused wherever it's named" {
  node = each(-1, 3, Int.min_value(), Int.max_value())
  problem = each(
    Problem { ..line(), edges: [(0, node)] },
    Problem { ..line(), required: [(node, 0)] },
    Problem { ..line(), banned: [(0, node)] },
    Problem { ..line(), start: node },
    Problem { ..line(), end: node },
    Problem { ..line(), positions: [(0, 0), (node, 1)] },
    Problem { ..line(), before: [(node, 0)] },
    Problem { ..line(), before: [(0, node)] },
  )

  expect problem.validate() fails ProblemError.unknown_node(node)
}

test "a required edge has to be in the graph, and a banned one needn't" {
  expect Problem { ..line(), required: [(1, 0)], banned: [(0, 2)] }.validate() succeeds
  expect Problem { ..line(), required: [(2, 0)] }.validate() fails :required_edge_missing(2, 0)

  directed = Problem { ..line(), is_directed: true, required: [(1, 0)] }
  expect directed.validate() fails :required_edge_missing(1, 0)
}

test "a loop may have a start, but not an end" {
  expect Problem { ..line(), is_loop: true, start: 1 }.validate() succeeds
  expect Problem { ..line(), is_loop: true, end: 1 }.validate() fails :loop_has_end
}

test "a position has to be one that a solution has" {
  position = each(-1, 3, Int.min_value(), Int.max_value())
  problem = Problem { ..line(), positions: [(0, 0), (1, position)] }
  expect problem.validate() fails ProblemError.position_out_of_range(position)
}

test "a loop with order rules needs a start" {
  ring = Problem { ..line(), is_loop: true }
  problem = each(Problem { ..ring, positions: [(0, 0)] }, Problem { ..ring, before: [(1, 2)] })
  expect problem.validate() fails :ordered_loop_has_no_start
  expect Problem { ..problem, start: 0 }.validate() succeeds
}

test "order rules may repeat or contradict each other" {
  rules: List<(Int, Int)> = [(0, 2), (0, 2), (2, 0), (2, 2)]
  expect Problem { ..line(), positions: rules, before: rules }.validate() succeeds
}

test "a graph is refused if it's too large to grow a partial path in" {
  expect Problem { ..line(), node_count: 1 << 30 }.validate() succeeds
  expect Problem { ..line(), node_count: each((1 << 30) + 1, 1 << 56) }.validate() fails :too_large
}

test "repeats count once, and a ban covers both directions only in an undirected graph" {
  problem = Problem { ..line(), edges: [(1, 0), (0, 1), (1, 0), (1, 2)], banned: [(2, 1)] }
  expect problem.allowed_edges() == [(0, 1)]
  expect Problem { ..problem, is_directed: true }.allowed_edges() == [(1, 0), (0, 1), (1, 2)]
}

expect "{ProblemError.unknown_node(7)}" == "the graph has no node 7"
expect "{ProblemError.required_edge_missing(1, 2)}" == "the required edge (1, 2) isn't in the graph"
expect "{ProblemError.loop_has_end}" == "a loop can't have an end node"
expect "{ProblemError.too_large}" == "a graph can have at most 1073741824 nodes and 536870912 edges"
expect "{ProblemError.position_out_of_range(-1)}" == "a solution has no position -1"

expect "{ProblemError.ordered_loop_has_no_start}"
  == "a loop with order rules needs a start node to count from"
