// Results that other people have published, on graphs too large for the model.

import hamilton { Problem, Search }
import /bench/graphs { as_loop, both_ways, grid, knight, petersen, square_sums }

const readme: Str = embed "../README.md"

// Counts the solutions, and checks that no two are written alike.
fn count(problem: Problem) -> Int {
  var search = Search(problem), found = Set<List<Int>>()
  while search.next(1_000_000) is :found(order) { found.add(order) }
  expect search.is_exhausted() and search.found_count == found.size
  found.size
}

test "loops on a grid (OEIS A003763)" {
  expect [2, 4, 6].map(width => count(as_loop(grid(width, width)))) == [1, 6, 1_072]
}

// Each is a grid's width and height, and how many loops it has.
const oblong_grids: List<(Int, Int, Int)> = [(9, 6, 175_294), (8, 7, 301_384)]

test "loops on an oblong grid" {
  set_time_limit(120s)
  for (width, height, loops) in oblong_grids { expect count(as_loop(grid(width, height))) == loops }
}

test "each count of loops in README.md's table is one that the search is tested to find" {
  checked = oblong_grids.map(((width, height, loops)) => {
    "| All {loops.with_commas()} loops on a {width} by {height} grid |"
  })

  rows = readme.lines().filter(line => line.starts_with("| All "))
  expect not rows.is_empty()
  for row in rows { expect checked.any(opening => row.starts_with(opening)) }
}

test "paths on a grid (A120443), and between its opposite corners (A001184)" {
  expect [2, 3, 4, 5].map(width => count(grid(width, width))) == [4, 20, 276, 4_324]
  expect count(Problem { ..grid(5, 5), start: 0, end: 24 }) == 104
}

test "knight's tours (A165134 counts both directions, and A001230)" {
  set_time_limit(120s)
  expect count(knight(4, 4)) == 0 and count(knight(5, 5)) == 1_728 / 2
  expect count(as_loop(knight(6, 6))) == 9_862
}

test "an edge in each direction gives each loop in both directions" {
  expect count(both_ways(as_loop(grid(6, 6)))) == 2 * 1_072
}

test "the Petersen graph has no loop, and the dodecahedron has 30" {
  expect count(petersen(5)) == 0 and count(petersen(11)) == 0 and count(petersen(10)) == 30
}

test "square-sum sequences (A090460)" {
  sizes = [14, 15, 16, 17, 18, 23, 24, 25, 26, 27]
  expect sizes.map(size => count(square_sums(size))) == [0, 1, 1, 1, 0, 3, 0, 10, 12, 35]
}
