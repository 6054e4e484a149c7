// Partial paths that finish at the end.

import hamilton { Edge, Problem, Search }
import random
import /bench/graphs { as_loop, grid, maze }
import ./generators { random_problem }
import ./model { turned_off }

fn searched(problem: Problem) -> Search {
  var search = Search(problem)
  _ = search.next(1_000)
  search
}

fn to_end(problem: Problem) -> List<Int>? {
  var search = searched(problem)
  search.partial_to_end()
}

// The line 0-1-2-3-4-5, and these other edges.
fn line_with(others: [Edge]) -> Problem {
  Problem { node_count: 7, edges: grid(6, 1).edges + others, start: 0, end: 6 }
}

test "the path to the end turns off as late as it can, and leaves the ordinary one alone" {
  var search = Search(line_with([(1, 6), (3, 6)]))
  expect search.next(1_000) == :impossible
  expect search.longest_partial() == [0, 1, 2, 3, 4, 5]
  expect search.partial_to_end() == [0, 1, 2, 3, 6]
  expect search.longest_partial() == [0, 1, 2, 3, 4, 5]
}

test "the path to the end doesn't turn off along a banned edge" {
  problem = line_with([(1, 6), (3, 6)])
  expect to_end(Problem { ..problem, banned: [(6, 3)] }) == [0, 1, 6]
  expect to_end(Problem { ..problem, banned: [(6, 3), (1, 6)] }) is none
}

test "in a directed graph, the edge has to lead to the end" {
  expect to_end(Problem { ..line_with([(1, 6), (6, 3)]), is_directed: true }) == [0, 1, 6]
  expect to_end(Problem { ..line_with([(1, 6)]), is_directed: true, start: none }) == [0, 1, 6]
}

test "an ordinary partial path that finishes at the end is the answer" {
  (start, end, path): (Int, Int, List<Int>) = each((0, 2, [0, 1, 2]), (1, 1, [1]))
  var search = searched(Problem { node_count: 4, edges: [(0, 1), (1, 2)], start, end })
  expect search.partial_to_end() == path and search.longest_partial() == path
}

test "a solution is its own path to the end" {
  var search = searched(Problem { ..grid(3, 2), start: 0, end: 5 })
  expect search.partial_to_end() == [0, 3, 4, 1, 2, 5]
  expect search.next(1_000) == :no_more
}

test "a solution is its own path to the end when a clue for the last position repeats the end" {
  var search = Search(Problem { ..grid(3, 2), start: 0, end: 5, positions: [(5, 5)] })
  expect search.next(1_000) == :found([0, 3, 4, 1, 2, 5])
  expect search.partial_to_end() == [0, 3, 4, 1, 2, 5]
}

test "a problem with no end gives none, though it has solutions" {
  var search = searched(each(Problem { ..grid(3, 2), start: 0 }, as_loop(grid(3, 2))))
  expect search.found_count == 1 and search.partial_to_end() is none
}

test "the path to the end turns off earlier, or is none, where turning off later breaks a rule" {
  problem = line_with([(1, 6), (3, 6)])
  expect to_end(Problem { ..problem, required: [(3, 4)] }) == [0, 1, 6]
  expect to_end(Problem { ..problem, required: [(3, 4), (1, 2)] }) is none
  expect to_end(Problem { ..problem, positions: [(4, 4)] }) == [0, 1, 6]
  expect to_end(Problem { ..problem, positions: [(6, 6)] }) is none
  expect to_end(Problem { ..problem, before: [(4, 6)] }) is none
}

test "the path to the end doesn't leave the start by another edge than the one that's required" {
  is_directed = each(false, true)
  edges: List<Edge> = [(0, 1), (1, 2), (0, 3)]
  fork = Problem { node_count: 4, edges, is_directed, start: 0, end: 3, required: [(0, 1)] }
  expect to_end(fork) is none

  var problem = Problem { ..line_with([(0, 6)]), is_directed, required: [(0, 1)] }
  var search = Search(problem)
  expect search.next(1_000) == :impossible
  expect search.longest_partial() == [0, 1, 2, 3, 4, 5] and search.partial_to_end() is none

  problem.edges.push((3, 6))
  search = searched(problem)
  expect search.longest_partial() == [0, 1, 2, 3, 4, 5]
  expect search.partial_to_end() == [0, 1, 2, 3, 6]
}

test "the path to the end doesn't come to the end by another edge than the one that's required" {
  is_directed = each(false, true)
  problem = Problem { ..line_with([(1, 6), (3, 6), (7, 6)]), node_count: 8, is_directed }
  expect to_end(Problem { ..problem, required: [(7, 6)] }) is none
  expect to_end(problem) == [0, 1, 2, 3, 6]
}

test "the path to the end turns off halfway along a line of a million nodes" {
  set_time_limit(120s)
  edges = grid(1_000_000, 1).edges + [(500_000, 1_000_000)]
  path = to_end(Problem { node_count: 1_000_001, edges, start: 0, end: 1_000_000 })
  expect path == List.filled_by(500_001, node => node) + [1_000_000]
}

// Asks before the first step and after each one. A twin is asked for the ordinary path instead.
fn expect_path_to_end_matches_model(problem: Problem) {
  var search = Search(problem), twin = Search(problem), is_over = false
  loop {
    expected = turned_off(problem, twin.longest_partial())
    expect (problem, search.partial_to_end()) == (problem, expected)
    expect search.steps_taken == twin.steps_taken
    if is_over { break }
    outcome = search.next(1)
    expect outcome == twin.next(1)
    is_over = outcome is not :paused
  }

  expect search.longest_partial() == twin.longest_partial()
}

test "at every pause, the path to the end is what the model makes of the ordinary one" (seed: u32) {
  set_time_limit(120s)
  var rng = random.new(seed)
  for _ in 0..30 {
    var problem = random_problem(edit rng, 12)
    size = problem.node_count
    problem.is_loop = false
    end = rng.below(size)
    problem.end = end
    problem.edges += List.filled_by(rng.below(4), _ => (rng.below(size), end))
    if rng.chance(0.5) {
      // Half of these rules name the end.
      nodes = List.filled_by(2 * size, at => if at < size { at } else { end })
      problem.positions =
        List.filled_by(rng.below(3), _ => (nodes[rng.below(2 * size)], rng.below(size)))
      problem.before =
        List.filled_by(rng.below(3), _ => (rng.below(size), nodes[rng.below(2 * size)]))
    }

    expect_path_to_end_matches_model(problem)
  }
}

test "the path to the end is the model's in a maze, where it depends on when it's asked for" {
  expect_path_to_end_matches_model(maze(12, 0.2, each(0..5)))
}

test "unlike the ordinary partial path, the path to the end may be gone the next time" {
  var search = Search(maze(8, 0.2, 94))
  expect search.next(1) == :paused and search.partial_to_end() is not none
  expect search.next(1) == :paused and search.partial_to_end() is none
}
