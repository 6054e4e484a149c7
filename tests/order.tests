// Small examples of which solutions the order rules leave, and how those are written.

import hamilton { Problem, Search }
import /bench/graphs { both_ways, grid }
import ./drain { drain }

fn expect_unique(problem: Problem, order: [Int]) {
  var search = Search(problem)
  expect search.uniqueness(1_000) == :unique(order)
}

test "a path with no endpoints is written in the direction that fits" {
  problem = Problem { ..grid(3, 3), positions: [(8, 0)], before: [(6, 2)] }
  expect drain(problem).sorted() == [
    [8, 5, 4, 7, 6, 3, 0, 1, 2],
    [8, 7, 6, 3, 0, 1, 2, 5, 4],
    [8, 7, 6, 3, 0, 1, 4, 5, 2],
    [8, 7, 6, 3, 4, 5, 2, 1, 0],
  ]

  expect_unique(Problem { ..problem, positions: [(8, 0), (4, 2)] }, [8, 5, 4, 7, 6, 3, 0, 1, 2])
  expect drain(Problem { ..grid(3, 3), before: [(8, 0)] }).size == 20
}

test "if both directions fit, it's one solution, written from its lower end" {
  expect drain(Problem { ..grid(3, 3), positions: [(4, 4)] }).sorted() == [
    [0, 1, 2, 5, 4, 3, 6, 7, 8],
    [0, 3, 6, 7, 4, 1, 2, 5, 8],
    [2, 1, 0, 3, 4, 5, 8, 7, 6],
    [2, 5, 8, 7, 4, 1, 0, 3, 6],
  ]
}

test "a loop counts from its start, and one direction has to keep all of the rules" {
  ring = Problem { ..grid(3, 2), is_loop: true, start: 0 }
  expect_unique(Problem { ..ring, before: [(3, 1)] }, [0, 3, 4, 5, 2, 1])
  expect_unique(Problem { ..ring, positions: [(5, 3)] }, [0, 1, 2, 5, 4, 3])
  expect drain(Problem { ..ring, before: [(3, 1), (2, 5)] }).is_empty()
}

test "a clue for the last position gives a path no end, and leaves a loop a loop" {
  path = Problem { ..grid(3, 2), positions: [(0, 0), (5, 5)] }
  expect_unique(path, [0, 3, 4, 1, 2, 5])
  var search = Search(path)
  expect search.next(1_000) is :found(_) and search.partial_to_end() is none

  ring = Problem { ..grid(3, 2), is_loop: true, start: 0, positions: [(1, 5)] }
  expect_unique(ring, [0, 3, 4, 5, 2, 1])
}

test "a directed loop is another solution in each direction, until a rule picks one" {
  ring = both_ways(Problem { ..grid(3, 2), is_loop: true, start: 4 })
  expect drain(ring).sorted() == [[4, 3, 0, 1, 2, 5], [4, 5, 2, 1, 0, 3]]
  expect_unique(Problem { ..ring, before: [(2, 0)] }, [4, 5, 2, 1, 0, 3])
}
