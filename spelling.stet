// Each route can be written in several ways, and exactly one of them is a solution.

import ./problem { Edge, Problem }
import ./solution {
  has_usual_direction, is_move, is_ordered_route, is_route, is_solution, is_standard,
  reversed_route,
}

// Whether one order is the other, or a loop begun at another node, or an undirected reverse.
pub spec fn is_copy(problem: Problem, a: [Int], b: [Int]) -> Bool {
  if not problem.is_loop {
    return b == a or (not problem.is_directed and b == a.reversed())
  }

  any at in 0..a.size {
    b == rotated(a, at) or (not problem.is_directed and b == rotated(a, at).reversed())
  }
}

spec fn rotated(order: [Int], at: Int) -> [Int] {
  if 0 <= at <= order.size { order[at..] + order[..at] } else { order }
}

// A solution has no other spelling, so two solutions that differ are really different.
pub proof fn has_one_spelling(problem: Problem, a: [Int], b: [Int]) {
  require is_solution(problem, a), is_solution(problem, b), is_copy(problem, a, b)
  claim a == b

  prove a == b or (not problem.is_directed and b == reversed_route(problem, a))
}

pub proof fn reversing_twice(problem: Problem, order: [Int]) {
  claim reversed_route(problem, reversed_route(problem, order)) == order
}

// Asking for the standard spelling rules out no route.
pub proof fn has_a_spelling(problem: Problem, route: [Int]) {
  require is_ordered_route(problem, route)
  require if problem.start is some(start) { 0 <= start < problem.node_count }
  claim is_solution(problem, spelling(problem, route))
  claim is_copy(problem, route, spelling(problem, route))

  begun = from_start(problem, route)
  if problem.is_loop {
    prove route.size > 0 and route.has(problem.start else 0)
    at = route.find(problem.start else 0) else 0
    rotating_keeps_rules(problem, route, at)
    if not problem.is_directed {
      after = if at + 1 < route.size { at + 1 } else { 0 }
      reversing_keeps_rules(problem, rotated(route, after))
      prove reversed_route(problem, begun) == rotated(route, after).reversed()
    }
  } else if problem.is_reversible() {
    // Only a path with free ends can be written the other way round.
    reversing_keeps_rules(problem, route)
  }
}

pub spec fn spelling(problem: Problem, route: [Int]) -> [Int] {
  begun = from_start(problem, route)
  if is_standard(problem, begun) { begun } else { reversed_route(problem, begun) }
}

spec fn from_start(problem: Problem, route: [Int]) -> [Int] {
  if problem.is_loop { rotated(route, route.find(problem.start else 0) else 0) } else { route }
}

proof fn rotating_keeps_rules(problem: Problem, route: [Int], by_count: Int) {
  require is_route(problem, route), problem.is_loop, 0 <= by_count < route.size
  claim is_route(problem, rotated(route, by_count))

  other = rotated(route, by_count)
  size = route.size
  prove every at in 0..size {
    every edge: Edge {
      is_move(problem, other, at, edge)
        == is_move(problem, route, wrapped(at + by_count, size), edge)
    }
  }
}

spec fn wrapped(at: Int, size: Int) -> Int {
  if at < size { at } else { at - size }
}

proof fn reversing_keeps_rules(problem: Problem, route: [Int]) {
  require is_route(problem, route), not problem.is_directed
  require problem.is_loop or (problem.start is none and problem.end is none)
  claim is_route(problem, route.reversed())
}
