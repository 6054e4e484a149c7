// The problems that a search refuses.

import hamilton { Problem, Search }
import /bench/graphs { grid }

test "a malformed problem is refused" {
  expect Search(Problem { node_count: 2, edges: [(0, 2)] }) fails :unknown_node(2)
}

test "mistakes in order rules are refused" {
  board = grid(30, 30)
  expect Search(Problem { ..board, positions: [(900, 5)] }) fails :unknown_node(900)
  expect Search(Problem { ..board, positions: [(5, 900)] }) fails :position_out_of_range(900)
  expect Search(Problem { ..board, positions: [(5, -1)] }) fails :position_out_of_range(-1)
  expect Search(Problem { ..board, before: [(5, 900)] }) fails :unknown_node(900)
  expect Search(Problem {
    ..board,
    is_loop: true,
    before: [(5, 17)],
  }) fails :ordered_loop_has_no_start
}
