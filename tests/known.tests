// Results that other people have published, on graphs too large for the model.

import hamilton { Problem, Search }
import /bench/graphs { as_loop, grid, knight, petersen, square_sums }

const readme: Str = embed "../README.md"

// Counts the solutions, and checks that no two are written alike.
fn count(problem: Problem) -> Int {
  var search = Search(problem), found = Set<List<Int>>()
  while search.next(1_000_000) is :found(order) { found.add(order) }
  expect search.is_exhausted() and search.found_count == found.size
  found.size
}

test "loops on a grid (OEIS A003763)" {
  expect [2, 4, 6].map(width => count(as_loop(grid(width, width)))) == [1, 6, 1_072]
}

test "loops on an oblong grid" {
  set_time_limit(120s)
  expect count(as_loop(grid(9, 6))) == 175_294 and count(as_loop(grid(8, 7))) == 301_384
}

test "each count of loops in README.md's table is what the search finds" {
  set_time_limit(120s)
  rows = readme.lines().filter(line => line.starts_with("| All "))
  expect not rows.is_empty()
  for row in rows {
    [_, _, stated, "loops", "on", _, wide, "by", high, "grid", ..] =
      row.words().list() else panic("each such row is about a grid's loops")
    (some(width), some(height)) =
      (wide.to_int(), high.to_int()) else panic("a grid's sides are numbers")
    expect stated == count(as_loop(grid(width, height))).with_commas()
  }
}

test "paths on a grid (A120443), and between its opposite corners (A001184)" {
  expect [2, 3, 4, 5].map(width => count(grid(width, width))) == [4, 20, 276, 4_324]
  expect count(Problem { ..grid(5, 5), start: 0, end: 24 }) == 104
}

test "knight's tours (A165134 counts both directions, and A001230)" {
  set_time_limit(120s)
  expect count(knight(4, 4)) == 0 and count(knight(5, 5)) == 1_728 / 2
  expect count(as_loop(knight(6, 6))) == 9_862
}

test "an edge in each direction gives each loop in both directions" {
  board = grid(6, 6)
  edges = board.edges + board.edges.map(((from, to)) => (to, from))
  expect count(Problem { ..board, edges, is_directed: true, is_loop: true }) == 2 * 1_072
}

test "the Petersen graph has no loop, and the dodecahedron has 30" {
  expect count(petersen(5)) == 0 and count(petersen(11)) == 0 and count(petersen(10)) == 30
}

test "square-sum sequences (A090460)" {
  sizes = [14, 15, 16, 17, 18, 23, 24, 25, 26, 27]
  expect sizes.map(size => count(square_sums(size))) == [0, 1, 1, 1, 0, 3, 0, 10, 12, 35]
}
