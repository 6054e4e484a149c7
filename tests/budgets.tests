// Pausing a search, and asking it other things between solutions.

import hamilton { Problem, Search }
import random
import /bench/graphs { maze }
import ./drain { drain, drain_with }
import ./generators { random_problem, with_order_rules }
import ./model { all_solutions, written_solutions }

test "pausing changes neither the solutions nor their order" (seed: u32) {
  var rng = random.new(seed)
  problem = random_problem(edit rng, 10)
  expect drain(problem, 1 + rng.below(3)) == drain(problem)
}

test "with order rules, pausing changes neither the solutions nor their order" (seed: u32) {
  var rng = random.new(seed)
  plain = random_problem(edit rng, 9)
  problem = with_order_rules(edit rng, plain)
  expect drain(problem, 1 + rng.below(3)) == drain(problem)
}

test "every budget that's too small gives a pause" (seed: u32) {
  var rng = random.new(seed)
  fresh = Search(random_problem(edit rng, 12))
  var whole = copy fresh
  outcome = whole.next(1_000_000)
  for budget in 0..whole.steps_taken {
    var search = copy fresh
    expect search.next(budget) == :paused and search.steps_taken == budget
    expect search.next(whole.steps_taken - budget) == outcome
  }
}

test "uniqueness agrees with the model, whenever it's asked, and costs next no solution" (
  seed: u32,
) {
  var rng = random.new(seed)
  for _ in 0..10 {
    problem = random_problem(edit rng, 7)
    expected = drain(problem)
    var search = Search(problem)
    found = drain_with(edit search, asked => {
      while rng.chance(0.5) {
        match asked.uniqueness(rng.below(3)) {
          :unique(order) => expect expected == [order]
          :several(a, b) => expect expected.starts_with([a, b]) and a != b
          :undecided(first) => expect first is none or first == expected.first()
          :impossible => expect expected.is_empty()
        }
      }

      rng.below(3)
    })

    expect found == expected and found.size == all_solutions(problem).size
    expect search.uniqueness(0) is not :undecided(_)
  }
}

test "with order rules, uniqueness agrees with the model, a step at a time" (seed: u32) {
  var rng = random.new(seed)
  plain = random_problem(edit rng, 7)
  problem = with_order_rules(edit rng, plain)
  expected = written_solutions(problem)

  var search = Search(problem)
  while search.uniqueness(1) is :undecided(_) {}
  match search.uniqueness(0) {
    :unique(order) => expect expected == [order]
    :several(a, b) => expect a != b and expected.has(a) and expected.has(b)
    :impossible => expect expected.is_empty()
    :undecided(_) => panic("it was just decided")
  }
}

test "a square is one loop, but four paths" {
  square = Problem { node_count: 4, edges: [(0, 1), (1, 2), (2, 3), (3, 0)] }
  var loops = Search(Problem { ..square, is_loop: true }), paths = Search(square)
  expect loops.uniqueness(0) == :undecided(none)
  expect loops.uniqueness(100) == :unique([0, 1, 2, 3])
  expect paths.uniqueness(100) is :several(_, _) and drain(square).size == 4
}

test "asking for a path to the end changes neither the solutions nor their order" (seed: u32) {
  set_time_limit(120s)
  var rng = random.new(seed)
  var problem = maze(6, 0.2, seed)
  if rng.chance(0.5) { problem.before = [(rng.below(36), rng.below(36))] }

  var search = Search(problem)
  found = drain_with(edit search, asked => {
    steps = asked.steps_taken
    _ = asked.partial_to_end()
    expect asked.steps_taken == steps
    1 + rng.below(5)
  })

  expect found == drain(problem)
}

test "the two solutions that uniqueness found then come from next, at no cost" {
  var search = Search(Problem { node_count: 4, edges: [(0, 1), (1, 2), (2, 3), (3, 0)] })
  :several(first, second) = search.uniqueness(1_000) else panic("a square has four paths")
  steps = search.steps_taken
  expect search.next(0) == :found(first) and search.next(0) == :found(second)
  expect search.steps_taken == steps and search.next(0) == :paused
  expect search.longest_partial() == first
}
