// What it means to keep a problem's order rules, and a linear-time check of it.

import ./problem { Problem }

// Whether a path keeps the order rules as far as it goes. One that has every node keeps them all.
pub spec fn keeps_order(problem: Problem, path: [Int]) -> Bool {
  opaque

  (every rule in problem.positions { keeps_position(path, rule.0, rule.1) })
    and every rule in problem.before { keeps_before(path, rule.0, rule.1) }
}

spec fn keeps_position(path: [Int], node: Int, position: Int) -> Bool {
  every at in 0..path.size { (path[at] == node) == (at == position) }
}

spec fn keeps_before(path: [Int], first: Int, second: Int) -> Bool {
  every at in 0..path.size {
    if path[at] == second {
      any earlier in 0..at { path[earlier] == first }
    }
  }
}

pub fn is_in_order(problem: Problem, path: [Int]) -> Bool {
  claim if path.all_distinct(node => node) { result == keeps_order(problem, path) }

  if not problem.has_order_rules() { return true }

  var places = Map<Int, Size>()
  for at, node in path { places[node] = at }

  problem.positions.all(((node, position)) => {
    if places.get(node) is some(at) { at == position } else { not 0 <= position < path.size }
  })
    and problem.before.all(((first, second)) => {
      at = places.get(second) else return true
      places.get(first) is some(earlier) and earlier < at
    })
}
