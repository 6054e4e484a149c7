// Problems of a realistic size, which a search with weaker pruning or guessing wouldn't finish.

import hamilton { Problem, Search }
import /bench/graphs { as_loop, cubic, grid, hidden_loop, knight, maze, square_sums }

test "large problems are solved in a few steps for each node" {
  problem = each(
    as_loop(grid(100, 100)),
    as_loop(knight(50, 50)),
    Problem { ..knight(31, 31), start: 94 },
    square_sums(500),
    cubic(2_000, 1),
    hidden_loop(2_000, 4_000, true, 1),
    maze(30, 0.0, 1),
  )

  var search = Search(problem)
  expect search.next(3 * problem.node_count) is :found(_)
}

test "a maze's uniqueness is settled without retrying the same corner" {
  var search = Search(maze(20, 0.2, each(0..10)))
  expect search.uniqueness(10_000) is :unique(_) | :several(_, _)
}

test "a long chain needs no deep recursion" {
  var search = Search(as_loop(grid(2, 50_000)))
  expect search.uniqueness(10) is :unique(_)
}
