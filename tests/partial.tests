// The ordinary partial path, and the rules that both kinds keep.

import hamilton { Edge, Problem, Search }
import random
import /bench/graphs { as_loop, grid, knight, maze, misnumbered }
import ./drain { drain }
import ./generators { random_problem, with_order_rules }
import ./model { can_move, leaves_room, longest_size, may_come_next, passes_by_required }

fn expect_walkable(problem: Problem, path: [Int]) {
  firsts = if problem.start is some(start) {
    [start]
  } else {
    List.filled_by(problem.node_count, node => node)
  }

  expect path.is_empty() == not firsts.any(node => may_come_next(problem, [], node))
  if path.is_empty() { return }

  for at, node in path { expect may_come_next(problem, path[..at], node) }
  expect Set.of(path).size == path.size
  expect path.all(node => 0 <= node < problem.node_count)
  expect problem.start is none or path.first() == problem.start
  expect path[..path.size - 1].all(node => problem.end != node)

  moves = List.filled_by(path.size - 1, at => (path[at], path[at + 1]))
  expect moves.all(((from, to)) => can_move(problem, from, to))
  expect leaves_room(problem, path)
  expect moves.is_empty() or not passes_by_required(problem, path)
}

fn expect_walkable_at_every_pause(problem: Problem) {
  var search = Search(problem), size = 0, is_over = false
  loop {
    path = search.longest_partial()
    expect_walkable(problem, path)
    expect path.size >= size
    size = path.size
    if search.partial_to_end() is some(cut) { expect_walkable(problem, cut) }
    if is_over { break }
    is_over = search.next(1) is not :paused
  }

  if search.found_count > 0 { expect size == problem.node_count }
}

test "at every pause, the partial path keeps the rules and is no shorter than before" (seed: u32) {
  var rng = random.new(seed)
  for _ in 0..20 { expect_walkable_at_every_pause(random_problem(edit rng, 16)) }
}

test "at every pause, the partial path keeps the order rules too" (seed: u32) {
  set_time_limit(120s)
  var rng = random.new(seed)
  for _ in 0..10 {
    small = random_problem(edit rng, 8)
    expect_walkable_at_every_pause(with_order_rules(edit rng, small))

    var problem = random_problem(edit rng, 16)
    size = problem.node_count
    if problem.is_loop { problem.start = rng.below(size) }
    problem.positions = List.filled_by(rng.below(3), _ => (rng.below(size), rng.below(size)))
    problem.before = List.filled_by(rng.below(5), _ => (rng.below(size), rng.below(size)))
    expect_walkable_at_every_pause(problem)
  }
}

test "the partial path leaves room for required edges at ends that clues give" (seed: u32) {
  var rng = random.new(seed)
  for _ in 0..20 {
    var problem = random_problem(edit rng, 6)
    size = problem.node_count
    if problem.is_loop { problem.start = rng.below(size) }
    problem.required = rng.sample(problem.edges, 1 + rng.below(4))
    problem.positions = [0, size - 1].filter(_ => rng.chance(0.6)).map(at => (rng.below(size), at))
    expect_walkable_at_every_pause(problem)
  }
}

fn partial_of_impossible(problem: Problem) -> List<Int> {
  var search = Search(problem)
  expect search.next(1_000) == :impossible
  path = search.longest_partial()
  expect_walkable(problem, path)
  path
}

test "a problem that's ruled out at once still gets a long path" {
  expect partial_of_impossible(as_loop(grid(9, 9))).size == 81
  expect partial_of_impossible(as_loop(knight(5, 5))).size == 25
  expect partial_of_impossible(Problem { ..grid(9, 9), start: 1 }).size >= 75
}

test "the partial path is in the larger part of a graph that's in pieces, and passes by a spur" {
  edges: List<Edge> = [(0, 1), (2, 3), (3, 4), (4, 5), (5, 6), (6, 7), (4, 8)]
  expect partial_of_impossible(Problem { node_count: 10, edges }).sorted() == [2, 3, 4, 5, 6, 7]
}

test "the partial path takes a required edge even where that cuts it short" {
  edges: List<Edge> = [(0, 1), (1, 2), (2, 3), (3, 4), (1, 5)]
  problem = Problem { node_count: 6, edges, start: 0, is_directed: each(false, true) }
  expect partial_of_impossible(problem) == [0, 1, 2, 3, 4]
  expect partial_of_impossible(Problem { ..problem, required: [(1, 5)] }) == [0, 1, 5]
  expect partial_of_impossible(Problem { ..problem, end: 3 }) == [0, 1, 2, 3]
}

test "a loop's partial path sets off along one of the start's two required edges" {
  edges: List<Edge> = [(0, 1), (0, 2), (0, 3), (3, 4), (4, 5)]
  required: List<Edge> = [(0, 1), (0, 2)]
  problem = Problem { node_count: 6, edges, is_loop: true, start: 0, required }
  path = partial_of_impossible(problem)
  expect path == [0, 1] or path == [0, 2]
}

test "the partial path stops before it breaks an order rule, and is empty if no node may be first" {
  line = Problem { ..grid(5, 1), start: 0 }
  expect partial_of_impossible(Problem { ..line, before: [(4, 3)] }) == [0, 1, 2]
  expect partial_of_impossible(Problem { ..line, positions: [(4, 2)] }) == [0, 1]
  expect partial_of_impossible(Problem { ..line, before: [(1, 0)] }).is_empty()
  expect partial_of_impossible(Problem { ..grid(5, 1), positions: [(1, 0), (2, 0)] }).is_empty()
  expect partial_of_impossible(Problem { ..grid(5, 1), positions: [(1, 0)] }) == [1, 2, 3, 4]
}

test "a node that a clue puts first has to be left by its required edge, as the start does" {
  edges: List<Edge> = [(0, 1), (0, 2), (2, 3), (3, 4)]
  problem = Problem { node_count: 5, edges, required: [(0, 1)] }
  expect drain(problem) == [[1, 0, 2, 3, 4]]
  expect partial_of_impossible(Problem { ..problem, positions: [(0, 0)] }) == [0, 1]
  expect partial_of_impossible(Problem { ..problem, positions: [(0, 0)], required: [] })
    == [0, 2, 3, 4]
}

test "there's no partial path of either kind if a clue puts another node in the start's place" {
  var search = Search(Problem { ..grid(3, 2), start: 0, end: 5, positions: [(1, 0)] })
  expect search.next(1) == :impossible
  expect search.longest_partial().is_empty() and search.partial_to_end() is none
}

test "a partial path never comes to a node whose edge to itself is required" {
  edges: List<Edge> = [(0, 1), (1, 2), (1, 1)]
  var search = Search(Problem { node_count: 3, edges, start: 0, end: 2, required: [(1, 1)] })
  expect search.next(0) == :impossible
  expect search.longest_partial() == [0] and search.partial_to_end() is none
}

test "a node on an abandoned branch doesn't count as having come earlier" {
  edges: List<Edge> = [(0, 1), (0, 2), (2, 3), (3, 4)]
  problem = Problem { node_count: 5, edges, start: 0, before: [(1, 4)] }
  expect partial_of_impossible(problem) == [0, 2, 3]
}

test "the partial path gets past a clue that the first way tried would miss" {
  expect partial_of_impossible(Problem { ..grid(4, 4), positions: [(0, 2), (7, 15)] }).size >= 10
}

test "the partial path gets past a required edge or a before rule that its first try would break" {
  line = Problem { node_count: 1_001, edges: grid(1_000, 1).edges + [(0, 2), (1, 4)], start: 0 }
  problem = each(Problem { ..line, required: [(3, 4)] }, Problem { ..line, before: [(3, 5)] })
  expect partial_of_impossible(problem).size >= 900
}

test "in a graph of a few nodes, the rules cost the path no node that it could have" (seed: u32) {
  set_time_limit(120s)
  var rng = random.new(seed)
  for _ in 0..10 {
    var problem = random_problem(edit rng, 7)
    if problem.required.is_empty() or rng.chance(0.5) {
      problem = with_order_rules(edit rng, problem)
    }

    if problem.required.is_empty() and not problem.has_order_rules() { continue }
    var search = Search(problem)
    expect (problem, search.longest_partial().size) == (problem, longest_size(problem, []))
  }
}

test "one rule that a long line keeps costs its path little, wherever the shortcuts are" (
  seed: u32,
) {
  set_time_limit(120s)
  var rng = random.new(seed)
  at = rng.below(100)
  shortcuts = List.filled_by(4, _ => (at + rng.below(8), at + rng.below(8)))
  line = Problem {
    node_count: 1_001,
    edges: grid(1_000, 1).edges + shortcuts,
    is_directed: rng.chance(0.5),
    start: if rng.chance(0.5) { 0 } else { none },
  }

  node = at + rng.below(8)
  problem = match rng.below(3) {
    0 => Problem { ..line, required: [(node, node + 1)] }
    1 => Problem { ..line, before: [(node, node + 1 + rng.below(8))] }
    else => Problem { ..line, positions: [(node, node)] }
  }

  expect partial_of_impossible(problem).size >= 990
}

test "the partial path gets most of the way to a wrong last clue, in most numbered puzzles" {
  set_time_limit(120s)
  sizes = List.filled_by(25, seed => partial_of_impossible(misnumbered(9, 14, seed)).size).sorted()
  expect sizes[12] >= 60
}

test "searching further finds a longer path than the one on offer at first" {
  problem = maze(40, 0.3, 1)
  var fresh = Search(problem), search = Search(problem)
  expect search.next(300) == :paused
  path = search.longest_partial()
  expect_walkable(problem, path)
  expect path.size > fresh.longest_partial().size
}

test "a node with a great many required edges doesn't take quadratic time" {
  inward = List.filled_by(50_000, at => (at + 1, 0))
  edges = inward + inward.map(((from, to)) => (to, from))
  var search = Search(Problem { node_count: 50_001, edges, is_directed: true, required: inward })
  expect search.next(0) == :impossible and search.longest_partial().size <= 2
}

test "a partial path's retries don't take quadratic time, on a large grid or round a busy node" {
  set_time_limit(120s)
  before: List<(Int, Int)> = [(7, 8), (8, 7)]
  star = Problem { node_count: 50_001, edges: List.filled_by(50_000, at => (0, at + 1)), before }
  (problem, size) = each((Problem { ..grid(200, 200), before }, 39_000), (star, 3))
  var search = Search(problem)
  expect search.longest_partial().size >= size
}

test "a graph without nodes has an empty partial path" {
  var search = Search(Problem { node_count: 0, edges: [], is_loop: each(false, true) })
  expect search.longest_partial().is_empty()
}

// Random problems seldom have this many rules, and a path that broke one would make the call panic.
test "partial paths keep the rules in every graph of three nodes, with up to two required edges" {
  set_time_limit(120s)
  (is_directed, is_loop) = (each(false, true), each(false, true))
  pairs = List.filled_by(9, at => (at / 3, at % 3))
  ends: List<Int?> = [none, 0, 1]
  for subset in 0..64 {
    var edges: List<Edge> = [(0, 0), (1, 1), (2, 2)]
    for at, pair in pairs.filter(((a, b)) => a != b) {
      if (subset >> at) % 2 == 1 { edges.push(pair) }
    }

    for at, first in edges {
      for second in edges[at..] {
        for choice in 0..if is_loop { 3 } else { 9 } {
          (start, end) = (ends[choice % 3], ends[choice / 3])
          required: List<Edge> = [first, second]
          problem = Problem { node_count: 3, edges, is_directed, is_loop, start, end, required }
          var search = Search(problem)
          expect_walkable(problem, search.longest_partial())
          _ = search.next(100)
          expect_walkable(problem, search.longest_partial())
          if search.partial_to_end() is some(cut) { expect_walkable(problem, cut) }
        }
      }
    }
  }
}
