// Problems of a realistic size, which a search with weaker pruning or guessing wouldn't finish.

import hamilton { Problem, Search }
import random
import /bench/graphs {
  as_loop, both_ways, cubic, grid, hidden_loop, knight, maze, one_way_grid, rooms, square_sums,
}
import ./generators { with_most_reverses }

test "large problems are solved in a few steps for each node" {
  problem = each(
    as_loop(grid(100, 100)),
    as_loop(knight(50, 50)),
    Problem { ..knight(31, 31), start: 94 },
    square_sums(500),
    cubic(2_000, 1),
    hidden_loop(2_000, 4_000, true, 1),
    maze(30, 0.0, 1),
  )

  var search = Search(problem)
  expect search.next(3 * problem.node_count) is :found(_)
}

test "a maze's uniqueness is settled without retrying the same corner" {
  var search = Search(maze(20, 0.2, each(0..10)))
  expect search.uniqueness(10_000) is :unique(_) | :several(_, _)
}

test "a small grid is solved when each edge is listed both ways" {
  (start, end) = each((8, 46), (42, 34), (43, 107))
  var search = Search(both_ways(Problem { ..grid(12, 12), start, end }))
  expect search.next(1_000) is :found(_)
}

test "a problem is about as easy with its edges listed both ways as it is undirected" {
  set_time_limit(120s)
  seed = each(0..8)
  var rng = random.new(seed)
  problem = each(
    Problem { ..grid(16, 16), start: rng.below(256), end: rng.below(256) },
    maze(16, 0.3, seed),
    Problem { ..maze(16, 0.3, seed), start: none, end: none },
    cubic(300, seed),
  )

  var undirected = Search(problem), directed = Search(both_ways(problem))
  expect undirected.uniqueness(3_000) is not :undecided(_)
  expect directed.uniqueness(3_000) is not :undecided(_)
  expect directed.found_count >= undirected.found_count
}

test "a small grid with some one-way edges is solved" {
  var search = Search(one_way_grid(12, 0.1, each(1, 2)))
  expect search.next(50_000) is :found(_)
}

test "no bad early guess holds up a small puzzle, however many of its edges are one-way" {
  set_time_limit(120s)
  var search = Search(one_way_grid(10, each(0.02, 0.1, 0.3, 0.5), each(0..25)))
  expect search.uniqueness(20_000) is :unique(_) | :several(_, _)
}

test "three rooms in a row are settled without being told to use their bridges" {
  set_time_limit(120s)
  (blocked, open) = (rooms(90, 30, [29, 689]), rooms(90, 30, [29, 59]))
  (impossible, solvable) = each((blocked, open), (both_ways(blocked), both_ways(open)))
  var search = Search(impossible)
  expect search.next(10_000) == :impossible
  search = Search(solvable)
  expect search.next(10_000) is :found(_)
}

test "bridges are kept on an outline even where the board's check takes several steps" {
  set_time_limit(120s)
  var search = Search(both_ways(rooms(300, 100, [99, 499])))
  expect search.next(10) == :impossible
}

test "a row of rooms that's impossible at once with its bridges required is so without" (
  seed: u32,
) {
  set_time_limit(120s)
  var rng = random.new(seed), width = 0, columns = List<Int>()
  for _ in 0..2 + rng.below(5) {
    if width > 0 { columns.push(width - 1) }
    width += 2 + rng.below(9)
  }

  height = 2 + rng.below(9)
  bridge_cells = columns.map(column => rng.below(height) * width + column)
  var problem = rooms(width, height, bridge_cells)
  if rng.chance(0.3) { problem.start = rng.below(height) * width }
  if rng.chance(0.3) { problem.end = rng.below(height) * width + width - 1 }

  var told = Search(Problem { ..problem, required: bridge_cells.map(cell => (cell, cell + 1)) })
  if told.next(1) != :impossible { return }
  var search = Search(each(problem, both_ways(problem)))
  expect search.next(2) == :impossible
}

test "a long chain needs no deep recursion" {
  var search = Search(as_loop(grid(2, 50_000)))
  expect search.uniqueness(10) is :unique(_)
}

// The proofs allow a panic, as when a pruning rule gives up on a branch that its check can't
// confirm. These problems are too large for the model, but meet far more kinds of dead end.
test "no check refuses what the search finds, on problems with many dead ends" (seed: u32) {
  set_time_limit(120s)
  var rng = random.new(seed)
  size = 20 + rng.below(60)
  var problem = if rng.chance(0.3) {
    maze(5 + rng.below(6), 0.15, seed)
  } else {
    hidden_loop(size, size / 2 + rng.below(2 * size), false, seed)
  }

  if rng.chance(0.5) { problem = with_most_reverses(edit rng, problem, 0.8) }
  problem.is_loop = rng.chance(0.4)
  problem.start = if rng.chance(0.5) { rng.below(problem.node_count) } else { none }
  problem.end = if problem.is_loop or rng.chance(0.5) {
    none
  } else {
    rng.below(problem.node_count)
  }

  problem.required = rng.sample(problem.edges, rng.below(3))
  problem.banned += rng.sample(problem.edges, rng.below(3))

  var search = Search(problem), found = Set<List<Int>>()
  while search.steps_taken < 500 and not search.is_exhausted() {
    if search.next(50) is :found(order) { expect found.add(order) }
    expect not search.longest_partial().is_empty()
  }

  expect found.size == search.found_count
}

test "a board whose colors don't add up is found impossible without a long search" {
  problem = each(
    as_loop(grid(21, 21)),
    as_loop(knight(15, 15)),
    Problem { ..grid(20, 20), start: 0, end: 399 },
    Problem { ..grid(21, 21), start: 1 },
  )

  var search = Search(problem)
  expect search.next(20) == :impossible
}
