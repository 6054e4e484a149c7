// Random problems to try the search on.

import hamilton { Problem }
import random
import ./model { all_solutions, keeps_rules, spellings }

// Returns a valid problem of any kind, which may have repeated edges and edges from a node to
// itself. Half of the graphs are built around a tour, so that many have solutions.
pub fn random_problem(edit rng: random.Rng, max_nodes: Int) -> Problem {
  size = 1 + rng.below(max_nodes)
  var problem = Problem {
    node_count: size,
    edges: List.filled_by(rng.below(3 * size), _ => (rng.below(size), rng.below(size))),
    is_directed: rng.chance(0.5),
    is_loop: rng.chance(0.5),
  }

  if rng.chance(0.5) {
    var tour = List.filled_by(size, node => node)
    rng.shuffle(edit tour)
    for at in 0..size { problem.edges.push((tour[at], tour[(at + 1) % size])) }
    rng.shuffle(edit problem.edges)
  }

  if rng.chance(0.4) { problem.start = rng.below(size) }
  if not problem.is_loop and rng.chance(0.4) { problem.end = rng.below(size) }
  if rng.chance(0.4) {
    problem.required = rng.sample(problem.edges, 1 + rng.below(3))
  }

  if rng.chance(0.4) { problem.banned = rng.sample(problem.edges, 1 + rng.below(3)) }
  problem
}

// Adds a few order rules. Most are true of one solution of the problem without them, if it has any,
// read in either direction. The rest are drawn at random, and may repeat or contradict the others.
pub fn with_order_rules(edit rng: random.Rng, take problem: Problem) -> Problem {
  size = problem.node_count
  if problem.is_loop and problem.start is none { problem.start = rng.below(size) }
  fits = all_solutions(problem)
    .flat_map(order => spellings(problem, order))
    .filter(order => keeps_rules(problem, order))
  order = rng.choice(fits) else List.filled_by(size, node => node)

  for _ in 0..1 + rng.below(4) {
    (a, b) = (rng.below(size), rng.below(size))
    is_true = rng.chance(0.85)
    if rng.chance(0.4) {
      problem.positions.push((order[a], if is_true { a } else { b }))
    } else if not is_true {
      problem.before.push((a, b))
    } else if a != b {
      problem.before.push((order[min(a, b)], order[max(a, b)]))
    }
  }

  problem
}

// Makes a problem directed, and adds the reverse of about this share of its edges.
pub fn with_most_reverses(
  edit rng: random.Rng,
  take problem: Problem,
  share: F64 = 0.85,
) -> Problem {
  problem.edges += problem.edges.filter(_ => rng.chance(share)).map(((from, to)) => (to, from))
  problem.is_directed = true
  problem
}
