import hamilton { Edge, Problem, Search }
import random
import /bench/graphs { hidden_loop, maze }
import ./drain { drain, drain_with }
import ./generators { random_problem, with_most_reverses }
import ./model { all_solutions, normalized }

fn expect_model_agrees(problem: Problem) {
  found = drain(problem).map(order => normalized(problem, order)).sorted()
  expect (problem, found) == (problem, all_solutions(problem))
}

test "random problems have exactly the model's solutions, each once" (seed: u32) {
  var rng = random.new(seed)
  for _ in 0..10 { expect_model_agrees(random_problem(edit rng, 9)) }
}

test "so does every graph of up to five nodes, or four if it's directed" {
  set_time_limit(120s)
  (is_directed, max_nodes) = each((false, 5), (true, 4))
  size = each(0..=max_nodes)
  var pairs = List<Edge>()
  for a in 0..size {
    for b in 0..size {
      if a < b or (a > b and is_directed) { pairs.push((a, b)) }
    }
  }

  for subset in 0..1 << pairs.size {
    var problem = Problem { node_count: size, edges: [], is_directed }
    for at, pair in pairs {
      if (subset >> at) % 2 == 1 { problem.edges.push(pair) }
    }

    expect_model_agrees(problem)
    expect_model_agrees(Problem { ..problem, is_loop: true })
    if size < 2 { continue }
    expect_model_agrees(Problem { ..problem, start: 1 })
    expect_model_agrees(Problem { ..problem, end: 0 })
    expect_model_agrees(Problem { ..problem, start: 1, end: 0 })
  }
}

test "so do larger sparse problems, where the search takes strides and retraces them" (seed: u32) {
  set_time_limit(120s)
  var rng = random.new(seed)
  var problem = hidden_loop(12 + rng.below(7), 8 + rng.below(8), rng.chance(0.5), seed)
  problem.is_loop = rng.chance(0.5)
  if rng.chance(0.5) { problem.start = rng.below(problem.node_count) }
  if not problem.is_loop and rng.chance(0.5) { problem.end = rng.below(problem.node_count) }
  expect_model_agrees(problem)
}

test "so do directed problems whose edges mostly go both ways, which have an outline" (seed: u32) {
  set_time_limit(120s)
  var rng = random.new(seed)
  for _ in 0..10 {
    plain = random_problem(edit rng, 8)
    expect_model_agrees(with_most_reverses(edit rng, plain))
  }
}

test "so do small graphs that single edges join together" (seed: u32) {
  set_time_limit(120s)
  var rng = random.new(seed), problem = Problem { node_count: 0, edges: [] }
  for _ in 0..2 + rng.below(3) {
    (first, size) = (problem.node_count, 1 + rng.below(4))
    room = hidden_loop(size, size, false, rng.below(1_000))
    problem.edges += room.edges.map(((from, to)) => (first + from, first + to))
    problem.node_count += size
    if first > 0 {
      problem.edges.push((first - 1 - rng.below(min(first, 3)), first + rng.below(size)))
    }
  }

  if rng.chance(0.5) { problem = with_most_reverses(edit rng, problem) }
  if rng.chance(0.3) { problem.start = 0 }
  if rng.chance(0.3) { problem.required = rng.sample(problem.edges, 1) }
  expect_model_agrees(problem)
  expect drain(problem, 1) == drain(problem)
}

test "requiring an edge and banning it share a maze's solutions between them" (seed: u32) {
  set_time_limit(120s)
  var rng = random.new(seed)
  problem = maze(8, 0.3, seed)
  edge = problem.edges[rng.below(problem.edges.size)]
  using = drain(Problem { ..problem, required: [edge] })
  avoiding = drain(Problem { ..problem, banned: problem.banned + [edge] })
  all = drain(problem)
  expect not all.is_empty() and Set.of(all).size == all.size
  expect (using + avoiding).sorted() == all.sorted()
}

test "pausing changes neither the solutions nor their order" (seed: u32) {
  var rng = random.new(seed)
  problem = random_problem(edit rng, 10)
  expect drain(problem, 1 + rng.below(3)) == drain(problem)
}

test "every budget that's too small gives a pause" (seed: u32) {
  var rng = random.new(seed)
  fresh = Search(random_problem(edit rng, 12))
  var whole = copy fresh
  outcome = whole.next(1_000_000)
  for budget in 0..whole.steps_taken {
    var search = copy fresh
    expect search.next(budget) == :paused and search.steps_taken == budget
    expect search.next(whole.steps_taken - budget) == outcome
  }
}

test "uniqueness agrees with the model, whenever it's asked, and costs next no solution" (
  seed: u32,
) {
  var rng = random.new(seed)
  for _ in 0..10 {
    problem = random_problem(edit rng, 7)
    expected = drain(problem)
    var search = Search(problem)
    found = drain_with(edit search, asked => {
      while rng.chance(0.5) {
        match asked.uniqueness(rng.below(3)) {
          :unique(order) => expect expected == [order]
          :several(a, b) => expect expected.starts_with([a, b]) and a != b
          :undecided(first) => expect first is none or first == expected.first()
          :impossible => expect expected.is_empty()
        }
      }

      rng.below(3)
    })

    expect found == expected and found.size == all_solutions(problem).size
    expect search.uniqueness(0) is not :undecided(_)
  }
}

test "a square is one loop, but four paths" {
  square = Problem { node_count: 4, edges: [(0, 1), (1, 2), (2, 3), (3, 0)] }
  var loops = Search(Problem { ..square, is_loop: true }), paths = Search(square)
  expect loops.uniqueness(0) == :undecided(none)
  expect loops.uniqueness(100) == :unique([0, 1, 2, 3])
  expect paths.uniqueness(100) is :several(_, _) and drain(square).size == 4
}

test "a malformed problem is refused" {
  expect Search(Problem { node_count: 2, edges: [(0, 2)] }) fails :unknown_node(2)
}
