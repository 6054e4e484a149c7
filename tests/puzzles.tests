// Problems with order rules that are far too large to sift, so the rules have to guide the search.

import hamilton { Problem, Search, Uniqueness }
import random
import /bench/graphs {
  as_loop, both_ways, grid, hidato, king, numbrix, pickups, successive_pairs, zip,
}
import ./generators { random_problem }

fn verdict(problem: Problem, budget: Size) -> Uniqueness {
  var search = Search(problem)
  search.uniqueness(budget)
}

test "contradictory order rules are impossible within one step, in any kind of problem" {
  board = each(grid(30, 30), both_ways(grid(30, 30)))
  plain = each(board, Problem { ..board, start: 0 }, Problem { ..as_loop(board), start: 5 })
  problem = each(
    Problem { ..plain, before: [(5, 17), (17, 400), (400, 5)] },
    Problem { ..plain, before: [(5, 5)] },
    Problem { ..plain, before: [(0, 1), (1, 30), (30, 0)] },
    Problem { ..plain, positions: [(5, 10), (17, 10)] },
    Problem { ..plain, positions: [(5, 10), (5, 12)] },
    Problem { ..plain, positions: [(465, 400), (467, 400)] },
    Problem { ..plain, positions: [(465, 400), (465, 402)] },
  )

  var search = Search(problem)
  expect search.next(1) == :impossible
}

test "a Numbrix puzzle is unique" {
  positions: List<(Int, Int)> = [
    (76, 4),
    (57, 13),
    (75, 15),
    (45, 23),
    (20, 30),
    (0, 34),
    (10, 36),
    (12, 40),
    (30, 44),
    (68, 52),
    (51, 59),
    (44, 72),
    (26, 74),
    (5, 79),
  ]

  expect verdict(Problem { ..grid(9, 9), positions }, 1_000) == :unique([
    80, 79, 78, 77, 76, 67, 58, 49, 48, 47, 46, 55, 56, 57, 66, 75, 74, 65, 64, 73, 72, 63, 54, 45,
    36, 27, 28, 37, 38, 29, 20, 19, 18, 9, 0, 1, 10, 11, 2, 3, 12, 13, 22, 21, 30, 39, 40, 31, 32,
    41, 50, 59, 68, 69, 70, 71, 62, 61, 60, 51, 42, 33, 24, 23, 14, 15, 16, 25, 34, 43, 52, 53, 44,
    35, 26, 17, 8, 7, 6, 5, 4,
  ])
}

test "a Hidato puzzle is unique" {
  positions: List<(Int, Int)> = [
    (4, 1),
    (18, 4),
    (26, 5),
    (2, 8),
    (9, 9),
    (0, 10),
    (24, 14),
    (40, 17),
    (35, 20),
    (42, 22),
    (50, 23),
    (57, 24),
    (19, 37),
    (53, 41),
    (45, 44),
    (62, 46),
    (38, 50),
    (22, 55),
    (15, 56),
    (5, 59),
  ]

  expect verdict(Problem { ..king(8, 8), start: 13, end: 29, positions }, 1_000) == :unique([
    13, 4, 3, 11, 18, 26, 17, 10, 2, 9, 0, 1, 8, 16, 24, 25, 32, 40, 33, 34, 35, 43, 42, 50, 57, 56,
    48, 41, 49, 58, 59, 60, 51, 44, 36, 27, 20, 19, 28, 37, 46, 53, 61, 52, 45, 54, 62, 63, 55, 47,
    38, 39, 31, 23, 14, 22, 15, 7, 6, 5, 12, 21, 30, 29,
  ])
}

test "two clues that are on the wrong colors for each other are impossible at once" {
  expect verdict(Problem { ..grid(9, 9), positions: [(20, 30), (60, 45)] }, 1) == :impossible
}

test "a first and a last clue that are on the same color are impossible at once" {
  problem = each(
    Problem { ..grid(12, 12), positions: [(0, 0), (13, 143)] },
    Problem { ..grid(16, 16), positions: [(0, 0), (17, 255)] },
  )

  var search = Search(problem)
  expect search.next(10) == :impossible
}

test "a Zip puzzle is unique" {
  before = successive_pairs([44, 42, 28, 8, 3, 20, 39, 32, 48, 18])
  expect verdict(Problem { ..grid(7, 7), start: 22, end: 24, before }, 1_000) == :unique([
    22, 29, 36, 37, 44, 43, 42, 35, 28, 21, 14, 15, 8, 7, 0, 1, 2, 3, 4, 5, 6, 13, 20, 19, 12, 11,
    10, 9, 16, 23, 30, 31, 38, 45, 46, 39, 32, 33, 40, 47, 48, 41, 34, 27, 26, 25, 18, 17, 24,
  ])
}

test "other puzzles of those kinds are settled" {
  set_time_limit(120s)
  seed = each(0..10)
  problem = each(
    numbrix(9, 14, seed),
    both_ways(numbrix(8, 12, seed)),
    hidato(8, 20, seed),
    zip(8, 12, seed),
    both_ways(zip(7, 10, seed)),
    Problem { ..zip(7, 12, seed), start: none, end: none },
  )

  expect verdict(problem, 10_000) is :unique(_) | :several(_, _)
}

test "pickups come before deliveries in several ways" {
  problem = pickups(40, [1, 7, 18, 31])
  expect verdict(problem, 5_000) is :several(_, _)

  one = [
    0, 31, 22, 23, 24, 2, 3, 4, 11, 29, 20, 21, 28, 35, 36, 37, 38, 39, 17, 18, 25, 32, 33, 34, 12,
    30, 8, 9, 10, 1, 19, 26, 27, 5, 6, 13, 14, 15, 16, 7,
  ]

  expect verdict(Problem { ..problem, required: successive_pairs(one) }, 10) == :unique(one)
}

test "a longer round of pickups is settled, which guessing only at hot spots wouldn't do" {
  set_time_limit(120s)
  problem = pickups(80, [1, each(7, 11), each(18, 26), each(53, 67)])
  expect verdict(problem, 20_000) is :several(_, _)
}

test "rules that give the whole order of a large grid settle it in a few steps" {
  zigzag =
    List.filled_by(10_000, at => if (at / 100) % 2 == 0 { at } else { at + 99 - 2 * (at % 100) })
  problem = each(
    Problem { ..grid(100, 100), before: successive_pairs(zigzag) },
    Problem { ..grid(100, 100), positions: List.filled_by(10_000, at => (zigzag[at], at)) },
  )

  expect verdict(problem, 5) == :unique(zigzag)
}

test "a branch is abandoned once the path from the start has broken a rule" {
  required: List<(Int, Int)> = [(0, 1), (1, 2)]
  board = Problem { ..grid(30, 30), start: 0, required }
  var search =
    Search(each(Problem { ..board, before: [(2, 1)] }, Problem { ..board, positions: [(2, 4)] }))
  expect search.next(1) == :impossible
}

test "a path takes the same steps whether its ends are given as ends or as clues" (seed: u32) {
  set_time_limit(120s)
  var rng = random.new(seed)
  var plain = if rng.chance(0.5) {
    grid(3 + rng.below(12), 3 + rng.below(12))
  } else {
    random_problem(edit rng, 16)
  }

  size = plain.node_count
  plain = Problem { ..plain, is_loop: false, start: none, end: none }
  if rng.chance(0.2) { plain.before = [(rng.below(size), rng.below(size))] }

  // Each end is left free, given as an end, or given as a clue.
  var with_ends = copy plain, with_clues = copy plain
  (first, last, first_way, last_way) =
    (rng.below(size), rng.below(size), rng.below(3), rng.below(3))
  if first_way > 0 { with_ends.start = first }
  if last_way > 0 { with_ends.end = last }
  if first_way == 1 { with_clues.start = first }
  if last_way == 1 { with_clues.end = last }
  if first_way == 2 { with_clues.positions.push((first, 0)) }
  if last_way == 2 { with_clues.positions.push((last, size - 1)) }

  var search = Search(with_clues), twin = Search(with_ends)
  for _ in 0..3 {
    expect search.next(200) == twin.next(200) and search.steps_taken == twin.steps_taken
  }
}
