import ./layout { Layout }
import ./problem { Edge, Problem }

// Joins the nodes of each group by every edge, in both directions. With four nodes to a group,
// deduction finds nothing to force.
fn cliques(groups: [[Int; 4]]) -> List<Edge> {
  groups.flat_map(group => group.flat_map(a => group.map(b => (a, b))))
}

fn is_allowed(problem: Problem) -> Bool {
  layout = Layout(problem)
  var board = layout.draw(problem) else panic("the rules contradict each other")
  expect board.deduce()
  var cuts = Cuts(board.vertices.size, layout.is_split)
  cuts.allow(board, board.chain_end(layout.anchor()))
}

test "two cliques need one edge between them for a path, and two for a loop" {
  var problem = Problem { node_count: 8, edges: cliques([[0, 1, 2, 3], [4, 5, 6, 7]]) }
  expect not is_allowed(problem)
  problem.edges.push((3, 4))
  expect is_allowed(problem) and not is_allowed(Problem { ..problem, is_loop: true })
  problem.edges.push((2, 5))
  expect is_allowed(Problem { ..problem, is_loop: true })
}

test "a path through a row of cliques goes from the first to the last" {
  row = Problem { node_count: 10, edges: cliques([[0, 1, 2, 3], [3, 4, 5, 6], [6, 7, 8, 9]]) }
  expect is_allowed(row) and is_allowed(Problem { ..row, start: 9, end: 0 })
  expect not is_allowed(Problem { ..row, start: 4 })
  expect not is_allowed(Problem { ..row, end: 3 })
  expect not is_allowed(Problem { ..row, start: 0, end: 1 })
}

test "no path covers three cliques that hang off a fourth" {
  edges = cliques([[0, 1, 2, 3], [1, 4, 5, 6], [2, 7, 8, 9], [3, 10, 11, 12]])
  expect not is_allowed(Problem { node_count: 13, edges })
}

test "a chain cuts the graph as one node would" {
  edges = cliques([[0, 1, 2, 3], [4, 5, 6, 7], [8, 9, 10, 11]])
    + [(0, 4), (1, 5), (4, 8), (5, 9), (6, 2), (7, 3)]
  problem = Problem { node_count: 12, edges, is_loop: true }
  expect is_allowed(problem) and not is_allowed(Problem { ..problem, required: [(4, 5)] })
}

test "a directed loop needs a way back" {
  edges = cliques([[0, 1, 2, 3], [4, 5, 6, 7]]) + [(2, 4), (3, 5)]
  var problem = Problem {
    node_count: 8,
    edges,
    is_directed: true,
    is_loop: true,
    start: each(0, 7),
  }

  expect not is_allowed(problem)
  problem.edges.push((6, 1))
  expect is_allowed(problem)
}

// Returns the edges of the bridges, each from its lower node.
fn bridges_of(problem: Problem) -> List<Edge> {
  layout = Layout(problem)
  board = layout.draw(problem) else panic("the rules contradict each other")
  var cuts = Cuts(board.vertices.size, layout.is_split)
  bridges = cuts.find_bridges(board, board.chain_end(layout.anchor())) else panic("it's cut apart")
  bridges.map(side => problem.key((board.source(side), board.target(side)))).sorted()
}

test "a bridge is the only edge between two parts, whichever room the search for it begins in" {
  [a, b, c] = each([0, 4, 8], [4, 0, 8], [4, 8, 0])
  inside = cliques([[0, 1, 2, 3], [4, 5, 6, 7], [8, 9, 10, 11]])
  bridges: List<Edge> = [(a + 1, b + 1), (b + 2, c + 2)]
  problem = Problem { node_count: 12, edges: inside + bridges }
  expect bridges_of(problem) == bridges.map(bridge => problem.key(bridge)).sorted()
  expect bridges_of(Problem { ..problem, edges: problem.edges + [(a + 1, b + 3)] })
    == [problem.key(bridges[1])]
  expect bridges_of(Problem { ..problem, edges: problem.edges + [(a, c)] }).is_empty()
}
