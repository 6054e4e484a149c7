// Whether the search gives just the right solutions, each once and written the right way.

import hamilton { Edge, Problem }
import random
import /bench/graphs { as_loop, both_ways, hidden_loop, maze, one_way_grid }
import ./drain { drain }
import ./generators { random_problem, with_most_reverses, with_order_rules }
import ./model { written_solutions }

fn expect_solutions_match_model(problem: Problem) {
  expect (problem, drain(problem).sorted()) == (problem, written_solutions(problem))
}

test "random problems have exactly the model's solutions, each once" (seed: u32) {
  var rng = random.new(seed)
  for _ in 0..10 { expect_solutions_match_model(random_problem(edit rng, 9)) }
}

test "every graph of up to five nodes, or four if it's directed, has the model's solutions" {
  set_time_limit(120s)
  (is_directed, max_nodes) = each((false, 5), (true, 4))
  size = each(0..=max_nodes)
  var pairs = List<Edge>()
  for a in 0..size {
    for b in 0..size {
      if a < b or (a > b and is_directed) { pairs.push((a, b)) }
    }
  }

  for subset in 0..1 << pairs.size {
    var problem = Problem { node_count: size, edges: [], is_directed }
    for at, pair in pairs {
      if (subset >> at) % 2 == 1 { problem.edges.push(pair) }
    }

    expect_solutions_match_model(problem)
    expect_solutions_match_model(Problem { ..problem, is_loop: true })
    if size < 2 { continue }
    expect_solutions_match_model(Problem { ..problem, start: 1 })
    expect_solutions_match_model(Problem { ..problem, end: 0 })
    expect_solutions_match_model(Problem { ..problem, start: 1, end: 0 })
  }
}

test "larger sparse problems, where strides are retraced, have the model's solutions" (seed: u32) {
  set_time_limit(120s)
  var rng = random.new(seed)
  var problem = hidden_loop(12 + rng.below(7), 8 + rng.below(8), rng.chance(0.5), seed)
  problem.is_loop = rng.chance(0.5)
  if rng.chance(0.5) { problem.start = rng.below(problem.node_count) }
  if not problem.is_loop and rng.chance(0.5) { problem.end = rng.below(problem.node_count) }
  expect_solutions_match_model(problem)
}

test "directed problems that have an outline have the model's solutions" (seed: u32) {
  set_time_limit(120s)
  var rng = random.new(seed)
  for _ in 0..10 {
    plain = random_problem(edit rng, 8)
    expect_solutions_match_model(with_most_reverses(edit rng, plain))
  }
}

test "small graphs that single edges join together have the model's solutions" (seed: u32) {
  set_time_limit(120s)
  var rng = random.new(seed), problem = Problem { node_count: 0, edges: [] }
  for _ in 0..2 + rng.below(3) {
    (first, size) = (problem.node_count, 1 + rng.below(4))
    piece = hidden_loop(size, size, false, rng.below(1_000))
    problem.edges += piece.edges.map(((from, to)) => (first + from, first + to))
    problem.node_count += size
    if first > 0 {
      problem.edges.push((first - 1 - rng.below(min(first, 3)), first + rng.below(size)))
    }
  }

  if rng.chance(0.5) { problem = with_most_reverses(edit rng, problem) }
  if rng.chance(0.3) { problem.start = 0 }
  if rng.chance(0.3) { problem.required = rng.sample(problem.edges, 1) }
  expect_solutions_match_model(problem)
  expect drain(problem, 1) == drain(problem)
}

test "random problems with order rules have exactly the model's solutions" (seed: u32) {
  set_time_limit(120s)
  var rng = random.new(seed)
  for _ in 0..10 {
    plain = random_problem(edit rng, 8)
    expect_solutions_match_model(with_order_rules(edit rng, plain))
  }
}

test "larger problems with order rules, outlined or not, have the model's solutions" (seed: u32) {
  set_time_limit(120s)
  var rng = random.new(seed)
  var problem = hidden_loop(10 + rng.below(6), 6 + rng.below(6), rng.chance(0.5), seed)
  if problem.is_directed and rng.chance(0.5) { problem = with_most_reverses(edit rng, problem) }
  problem.is_loop = rng.chance(0.3)
  if rng.chance(0.5) { problem.start = rng.below(problem.node_count) }
  if not problem.is_loop and rng.chance(0.3) { problem.end = rng.below(problem.node_count) }
  expect_solutions_match_model(with_order_rules(edit rng, problem))
}

test "problems with clues for the first or the last position have the model's solutions" (
  seed: u32,
) {
  set_time_limit(120s)
  var rng = random.new(seed)
  for _ in 0..10 {
    var problem = random_problem(edit rng, 7)
    size = problem.node_count
    if rng.chance(0.3) { problem = with_order_rules(edit rng, problem) }
    if problem.is_loop { problem.start = rng.below(size) }
    problem.positions += rng.sample([0, 0, size - 1, size - 1], 1 + rng.below(3))
      .map(at => (rng.below(size), at))
    expect_solutions_match_model(problem)
  }
}

test "every pair of rules on a complete graph of up to four nodes has the model's solutions" {
  set_time_limit(120s)
  size = each(1..=4)
  pairs = List.filled_by(size * size, at => (at / size, at % size))
  complete = Problem { node_count: size, edges: pairs, is_directed: each(false, true) }
  plain = each(
    complete,
    Problem { ..complete, start: 0 },
    Problem { ..complete, end: 0 },
    Problem { ..complete, is_loop: true, start: size - 1 },
  )

  for a in pairs {
    for b in pairs {
      expect_solutions_match_model(Problem { ..plain, positions: [a, b] })
      expect_solutions_match_model(Problem { ..plain, positions: [a], before: [b] })
      expect_solutions_match_model(Problem { ..plain, before: [a, b] })
    }
  }
}

test "requiring an edge and banning it share a maze's solutions between them" (seed: u32) {
  set_time_limit(120s)
  var rng = random.new(seed)
  problem = maze(8, 0.3, seed)
  edge = problem.edges[rng.below(problem.edges.size)]
  using = drain(Problem { ..problem, required: [edge] })
  avoiding = drain(Problem { ..problem, banned: problem.banned + [edge] })
  all = drain(problem)
  expect not all.is_empty() and Set.of(all).size == all.size
  expect (using + avoiding).sorted() == all.sorted()
}

// These are too large for the model, so the search without order rules stands in for it.
test "a rule and its opposite share a larger problem's solutions between them" (seed: u32) {
  set_time_limit(120s)
  var rng = random.new(seed)
  var problem = if rng.chance(0.5) { maze(7, 0.3, seed) } else { one_way_grid(6, 0.3, seed) }
  all = drain(problem).sorted()
  at = rng.below(problem.node_count)
  problem.positions = [(all[0][at], at)]
  sifted = all.filter(order => order[at] == all[0][at])
  expect drain(problem).sorted() == sifted

  [a, b] = rng.sample(all[0], 2) else panic("there are enough nodes")
  one_way = drain(Problem { ..problem, before: [(a, b)] })
  other_way = drain(Problem { ..problem, before: [(b, a)] })
  expect (one_way + other_way).sorted() == sifted
}

test "two triangles that a bridge joins have no loop, and each path crosses it" {
  edges: List<Edge> = [(0, 1), (1, 2), (2, 0), (3, 4), (4, 5), (5, 3), (2, 3)]
  problem = Problem { node_count: 6, edges }
  expect drain(as_loop(problem)).is_empty()
  expect drain(problem).sorted()
    == [[0, 1, 2, 3, 4, 5], [0, 1, 2, 3, 5, 4], [1, 0, 2, 3, 4, 5], [1, 0, 2, 3, 5, 4]]
  expect drain(both_ways(Problem { ..problem, end: 0 })).sorted()
    == [[4, 5, 3, 2, 1, 0], [5, 4, 3, 2, 1, 0]]
}
