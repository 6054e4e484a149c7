// Which solutions the order rules leave, and how those are written.

import hamilton { Problem, Search }
import random
import /bench/graphs { doors, grid, hidden_loop, maze }
import ./drain { drain }
import ./generators { random_problem, with_most_reverses, with_order_rules }
import ./model { written_solutions }

fn expect_model_agrees(problem: Problem) {
  expect (problem, drain(problem).sorted()) == (problem, written_solutions(problem))
}

fn expect_unique(problem: Problem, order: [Int]) {
  var search = Search(problem)
  expect search.uniqueness(1_000) == :unique(order)
}

test "a path with no endpoints is written in the direction that fits" {
  problem = Problem { ..grid(3, 3), positions: [(8, 0)], before: [(6, 2)] }
  expect drain(problem).sorted() == [
    [8, 5, 4, 7, 6, 3, 0, 1, 2],
    [8, 7, 6, 3, 0, 1, 2, 5, 4],
    [8, 7, 6, 3, 0, 1, 4, 5, 2],
    [8, 7, 6, 3, 4, 5, 2, 1, 0],
  ]

  expect_unique(Problem { ..problem, positions: [(8, 0), (4, 2)] }, [8, 5, 4, 7, 6, 3, 0, 1, 2])
  expect drain(Problem { ..grid(3, 3), before: [(8, 0)] }).size == 20
}

test "if both directions fit, it's one solution, written from its lower end" {
  expect drain(Problem { ..grid(3, 3), positions: [(4, 4)] }).sorted() == [
    [0, 1, 2, 5, 4, 3, 6, 7, 8],
    [0, 3, 6, 7, 4, 1, 2, 5, 8],
    [2, 1, 0, 3, 4, 5, 8, 7, 6],
    [2, 5, 8, 7, 4, 1, 0, 3, 6],
  ]
}

test "a loop counts from its start, and one direction has to keep all of the rules" {
  ring = Problem { ..grid(3, 2), is_loop: true, start: 0 }
  expect_unique(Problem { ..ring, before: [(3, 1)] }, [0, 3, 4, 5, 2, 1])
  expect_unique(Problem { ..ring, positions: [(5, 3)] }, [0, 1, 2, 5, 4, 3])
  expect drain(Problem { ..ring, before: [(3, 1), (2, 5)] }).is_empty()
}

test "a clue for the last position gives a path no end, and leaves a loop a loop" {
  path = Problem { ..grid(3, 2), positions: [(0, 0), (5, 5)] }
  expect_unique(path, [0, 3, 4, 1, 2, 5])
  var search = Search(path)
  expect search.next(1_000) is :found(_) and search.partial_to_end() is none

  ring = Problem { ..grid(3, 2), is_loop: true, start: 0, positions: [(1, 5)] }
  expect_unique(ring, [0, 3, 4, 5, 2, 1])
}

test "a branch is abandoned once the path from the start has broken a rule" {
  required: List<(Int, Int)> = [(0, 1), (1, 2)]
  board = Problem { ..grid(30, 30), start: 0, required }
  var search =
    Search(each(Problem { ..board, before: [(2, 1)] }, Problem { ..board, positions: [(2, 4)] }))
  expect search.next(1) == :impossible
}

test "mistakes in order rules are refused" {
  board = grid(30, 30)
  expect Search(Problem { ..board, positions: [(900, 5)] }) fails :unknown_node(900)
  expect Search(Problem { ..board, positions: [(5, 900)] }) fails :position_out_of_range(900)
  expect Search(Problem { ..board, positions: [(5, -1)] }) fails :position_out_of_range(-1)
  expect Search(Problem { ..board, before: [(5, 900)] }) fails :unknown_node(900)
  expect Search(Problem {
    ..board,
    is_loop: true,
    before: [(5, 17)],
  }) fails :ordered_loop_has_no_start
}

test "random problems have exactly the model's solutions, written as it writes them" (seed: u32) {
  set_time_limit(120s)
  var rng = random.new(seed)
  for _ in 0..10 {
    plain = random_problem(edit rng, 8)
    expect_model_agrees(with_order_rules(edit rng, plain))
  }
}

test "so do larger sparse problems, and those with an outline" (seed: u32) {
  set_time_limit(120s)
  var rng = random.new(seed)
  var problem = hidden_loop(10 + rng.below(6), 6 + rng.below(6), rng.chance(0.5), seed)
  if problem.is_directed and rng.chance(0.5) { problem = with_most_reverses(edit rng, problem) }
  problem.is_loop = rng.chance(0.3)
  if rng.chance(0.5) { problem.start = rng.below(problem.node_count) }
  if not problem.is_loop and rng.chance(0.3) { problem.end = rng.below(problem.node_count) }
  expect_model_agrees(with_order_rules(edit rng, problem))
}

test "so do problems with clues for the first or the last position" (seed: u32) {
  set_time_limit(120s)
  var rng = random.new(seed)
  for _ in 0..10 {
    var problem = random_problem(edit rng, 7)
    size = problem.node_count
    if rng.chance(0.3) { problem = with_order_rules(edit rng, problem) }
    if problem.is_loop { problem.start = rng.below(size) }
    problem.positions += rng.sample([0, 0, size - 1, size - 1], 1 + rng.below(3))
      .map(at => (rng.below(size), at))
    expect_model_agrees(problem)
  }
}

test "so does every pair of rules on a complete graph of up to four nodes" {
  set_time_limit(120s)
  size = each(1..=4)
  pairs = List.filled_by(size * size, at => (at / size, at % size))
  complete = Problem { node_count: size, edges: pairs, is_directed: each(false, true) }
  plain = each(
    complete,
    Problem { ..complete, start: 0 },
    Problem { ..complete, end: 0 },
    Problem { ..complete, is_loop: true, start: size - 1 },
  )

  for a in pairs {
    for b in pairs {
      expect_model_agrees(Problem { ..plain, positions: [a, b] })
      expect_model_agrees(Problem { ..plain, positions: [a], before: [b] })
      expect_model_agrees(Problem { ..plain, before: [a, b] })
    }
  }
}

test "a path takes the same steps whether its ends are given as ends or as clues" (seed: u32) {
  set_time_limit(120s)
  var rng = random.new(seed)
  var plain = if rng.chance(0.5) {
    grid(3 + rng.below(12), 3 + rng.below(12))
  } else {
    random_problem(edit rng, 16)
  }

  size = plain.node_count
  plain = Problem { ..plain, is_loop: false, start: none, end: none }
  if rng.chance(0.2) { plain.before = [(rng.below(size), rng.below(size))] }

  // Each end is left free, given as an end, or given as a clue.
  var with_ends = copy plain, with_clues = copy plain
  (first, last, first_way, last_way) =
    (rng.below(size), rng.below(size), rng.below(3), rng.below(3))
  if first_way > 0 { with_ends.start = first }
  if last_way > 0 { with_ends.end = last }
  if first_way == 1 { with_clues.start = first }
  if last_way == 1 { with_clues.end = last }
  if first_way == 2 { with_clues.positions.push((first, 0)) }
  if last_way == 2 { with_clues.positions.push((last, size - 1)) }

  var search = Search(with_clues), twin = Search(with_ends)
  for _ in 0..3 {
    expect search.next(200) == twin.next(200) and search.steps_taken == twin.steps_taken
  }
}

test "pausing changes neither the solutions nor their order" (seed: u32) {
  var rng = random.new(seed)
  plain = random_problem(edit rng, 9)
  problem = with_order_rules(edit rng, plain)
  expect drain(problem, 1 + rng.below(3)) == drain(problem)
}

test "uniqueness agrees with the model, a step at a time" (seed: u32) {
  var rng = random.new(seed)
  plain = random_problem(edit rng, 7)
  problem = with_order_rules(edit rng, plain)
  expected = written_solutions(problem)

  var search = Search(problem)
  while search.uniqueness(1) is :undecided(_) {}
  match search.uniqueness(0) {
    :unique(order) => expect expected == [order]
    :several(a, b) => expect a != b and expected.has(a) and expected.has(b)
    :impossible => expect expected.is_empty()
    :undecided(_) => panic("it was just decided")
  }
}

// These are too large for the model, so the search without order rules stands in for it.
test "a rule and its opposite share a larger problem's solutions between them" (seed: u32) {
  set_time_limit(120s)
  var rng = random.new(seed)
  var problem = if rng.chance(0.5) { maze(7, 0.3, seed) } else { doors(6, 0.3, seed) }
  all = drain(problem).sorted()
  at = rng.below(problem.node_count)
  problem.positions = [(all[0][at], at)]
  sifted = all.filter(order => order[at] == all[0][at])
  expect drain(problem).sorted() == sifted

  [a, b] = rng.sample(all[0], 2) else panic("there are enough nodes")
  one_way = drain(Problem { ..problem, before: [(a, b)] })
  other_way = drain(Problem { ..problem, before: [(b, a)] })
  expect (one_way + other_way).sorted() == sifted
}
