// Families of problems, for the benchmark and the tests. A board's squares are numbered row by row.

import hamilton { Edge, Problem }
import random

fn board(width: Int, height: Int, moves: [(Int, Int)]) -> Problem {
  var edges = List<Edge>()
  for y in 0..height {
    for x in 0..width {
      for (dx, dy) in moves {
        if 0 <= x + dx < width and y + dy < height {
          edges.push((y * width + x, (y + dy) * width + x + dx))
        }
      }
    }
  }

  Problem { node_count: width * height, edges }
}

pub fn grid(width: Int, height: Int) -> Problem { board(width, height, [(1, 0), (0, 1)]) }

// A grid whose cells are also joined diagonally.
pub fn king(width: Int, height: Int) -> Problem {
  board(width, height, [(1, 0), (0, 1), (1, 1), (-1, 1)])
}

pub fn knight(width: Int, height: Int) -> Problem {
  board(width, height, [(1, 2), (-1, 2), (2, 1), (-2, 1)])
}

pub fn as_loop(problem: Problem) -> Problem { Problem { ..problem, is_loop: true } }

// Writes an undirected problem that has no required edges as a directed one.
pub fn both_ways(problem: Problem) -> Problem {
  Problem {
    ..problem,
    is_directed: true,
    edges: problem.edges + problem.edges.map(((from, to)) => (to, from)),
    banned: problem.banned + problem.banned.map(((from, to)) => (to, from)),
  }
}

// A grid that walls divide into a row of rooms. Each wall is just to the right of one of these
// cells, whose edge is the only one through it, and so a bridge.
pub fn rooms(width: Int, height: Int, bridge_cells: [Int]) -> Problem {
  open = grid(width, height)
  edges = open.edges.filter(((from, to)) => {
    to != from + 1 or bridge_cells.all(cell => cell == from or cell % width != from % width)
  })

  Problem { ..open, edges }
}

// The numbers 1 to size, with an edge wherever two add up to a square.
pub fn square_sums(size: Int) -> Problem {
  var edges = List<Edge>()
  for a in 1..=size {
    for root in 2..=(2 * size).isqrt() {
      if a < root * root - a <= size { edges.push((a - 1, root * root - a - 1)) }
    }
  }

  Problem { node_count: size, edges }
}

// The generalized Petersen graph G(size, 2), which has a loop unless size % 6 == 5.
pub fn petersen(size: Int) -> Problem {
  var edges = List<Edge>()
  for i in 0..size {
    edges.extend([(i, (i + 1) % size), (i, size + i), (size + i, size + (i + 2) % size)])
  }

  Problem { node_count: 2 * size, edges, is_loop: true }
}

// A random loop, hidden among `extra` random edges.
pub fn hidden_loop(size: Int, extra: Int, is_directed: Bool, seed: Int) -> Problem {
  var rng = random.new(seed), tour = List.filled_by(size, node => node)
  rng.shuffle(edit tour)
  var edges = List.filled_by(size, at => (tour[at], tour[(at + 1) % size]))
  for _ in 0..extra { edges.push((rng.below(size), rng.below(size))) }
  rng.shuffle(edit edges)
  Problem { node_count: size, edges, is_directed, is_loop: true }
}

// A random loop and a random pairing, which give each node at most three edges.
pub fn cubic(size: Int, seed: Int) -> Problem {
  var problem = hidden_loop(size, 0, false, seed)
  var rng = random.stream(seed, 1), nodes = List.filled_by(size, node => node)
  rng.shuffle(edit nodes)
  for at in 0..size / 2 { problem.edges.push((nodes[2 * at], nodes[2 * at + 1])) }
  rng.shuffle(edit problem.edges)
  problem
}

// A square grid with the ends of a random path, and walls on a share of the edges off that path.
pub fn maze(width: Int, wall_share: F64, seed: Int) -> Problem {
  var rng = random.new(seed)
  path = random_grid_path(width, edit rng)
  used = Set.of(List.filled_by(path.size - 1, at => {
    (min(path[at], path[at + 1]), max(path[at], path[at + 1]))
  }))

  open = grid(width, width)
  banned = open.edges.filter(edge => not used.has(edge) and rng.chance(wall_share))
  Problem { ..open, banned, start: path.first(), end: path.last() }
}

// A square grid with the ends of a random path, where a share of the edges are one-way. Those on
// the path face along it.
pub fn one_way_grid(width: Int, one_way_share: F64, seed: Int) -> Problem {
  var rng = random.new(seed)
  path = random_grid_path(width, edit rng)
  moves = Set.of(List.filled_by(path.size - 1, at => (path[at], path[at + 1])))

  open = grid(width, width)
  var banned = List<Edge>()
  for (a, b) in open.edges {
    if not rng.chance(one_way_share) { continue }
    is_forward = moves.has((a, b)) or (not moves.has((b, a)) and rng.chance(0.5))
    banned.push(if is_forward { (b, a) } else { (a, b) })
  }

  Problem { ..both_ways(open), banned, start: path.first(), end: path.last() }
}

// A square grid with the ends of a random path, and checkpoints to pass in the order that it does.
pub fn zip(width: Int, checkpoint_count: Int, seed: Int) -> Problem {
  var rng = random.new(seed)
  path = random_grid_path(width, edit rng)
  stops = rng.sample(List.filled_by(path.size, at => at), checkpoint_count).sorted()
  before = successive_pairs(stops.map(at => path[at]))
  Problem { ..grid(width, width), start: path.first(), end: path.last(), before }
}

// A square grid with no endpoints, and the positions of some cells on a random path.
pub fn numbrix(width: Int, clue_count: Int, seed: Int) -> Problem {
  var rng = random.new(seed)
  path = random_grid_path(width, edit rng)
  positions = rng.sample(List.filled_by(path.size, at => (path[at], at)), clue_count)
  Problem { ..grid(width, width), positions }
}

// A Numbrix with one more clue, which wrongly gives the last position to the cell before the last.
pub fn misnumbered(width: Int, clue_count: Int, seed: Int) -> Problem {
  var rng = random.new(seed)
  path = random_grid_path(width, edit rng)
  last = path.size - 1
  positions = rng.sample(List.filled_by(last - 1, at => (path[at], at)), clue_count)
  Problem { ..grid(width, width), positions: positions + [(path[last - 1], last)] }
}

// A Numbrix whose path may move diagonally, and has its ends given.
pub fn hidato(width: Int, clue_count: Int, seed: Int) -> Problem {
  var rng = random.new(seed)
  path = random_grid_path(width, edit rng, straight_moves + diagonal_moves)
  positions = rng.sample(List.filled_by(path.size, at => (path[at], at)), clue_count)
  Problem { ..king(width, width), start: path.first(), end: path.last(), positions }
}

// Pairs each node with the next, to use as `before` rules or as the edges of a path.
pub fn successive_pairs(nodes: [Int]) -> List<(Int, Int)> {
  List.filled_by(nodes.size - 1, at => (nodes[at], nodes[at + 1]))
}

// A directed path from node 0 that goes round a circle by the given hops. Each node in the first
// half is a delivery, which comes after its pickup on the other side.
pub fn pickups(size: Int, hops: [Int]) -> Problem {
  edges =
    List.filled_by(size, node => hops.map(hop => (node, (node + hop) % size))).flat_map(out => out)
  before = List.filled_by(size / 2 - 1, at => (at + 1 + size / 2, at + 1))
  Problem { node_count: size, edges, is_directed: true, start: 0, before }
}

// Moves a path's end to the far side of a corridor of `extra` new nodes.
pub fn with_corridor(problem: Problem, extra: Int) -> Problem {
  end = problem.end else panic("the path needs an end")
  stops = [end] + List.filled_by(extra, at => problem.node_count + at)
  edges = problem.edges + List.filled_by(extra, at => (stops[at], stops[at + 1]))
  Problem { ..problem, node_count: problem.node_count + extra, edges, end: stops.last() }
}

const straight_moves: List<(Int, Int)> = [(1, 0), (-1, 0), (0, 1), (0, -1)]
const diagonal_moves: List<(Int, Int)> = [(1, 1), (-1, 1), (1, -1), (-1, -1)]

// Scrambles a zigzag, by joining an end to one of its neighbors and reversing what lay between.
fn random_grid_path(
  width: Int,
  edit rng: random.Rng,
  moves: [(Int, Int)] = straight_moves,
) -> List<Int> {
  var path = List.filled_by(width * width, at => {
    (x, y) = (at % width, at / width)
    y * width + if y % 2 == 0 { x } else { width - 1 - x }
  })

  for _ in 0..20 * path.size {
    if rng.chance(0.1) { path.reverse() }
    (dx, dy) = moves[rng.below(moves.size)]
    (x, y) = (path[0] % width + dx, path[0] / width + dy)
    if 0 <= x < width and path.find(y * width + x) is some(at) { path[..at].reverse() }
  }

  path
}
