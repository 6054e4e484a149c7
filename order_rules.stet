// What it means to keep a problem's order rules, and a linear-time check of it.

import ./places { Places, has_places, places_in }
import ./problem { Problem }

// Whether a path keeps the order rules as far as it goes. One that has every node keeps them all.
pub spec fn keeps_order(problem: Problem, path: [Int]) -> Bool {
  opaque

  (every rule in problem.positions { keeps_position(path, rule.0, rule.1) })
    and every rule in problem.before { keeps_before(path, rule.0, rule.1) }
}

spec fn keeps_position(path: [Int], node: Int, position: Int) -> Bool {
  every at in 0..path.size { (path[at] == node) == (at == position) }
}

spec fn keeps_before(path: [Int], first: Int, second: Int) -> Bool {
  every at in 0..path.size {
    if path[at] == second {
      any earlier in 0..at { path[earlier] == first }
    }
  }
}

pub proof fn keeps_order_alone(problem: Problem, node: Int) {
  claim keeps_order(problem, [node])
    == ((every rule in problem.positions { (rule.0 == node) == (rule.1 == 0) })
      and every rule in problem.before { rule.1 != node })
}

pub proof fn whole_path_keeps_order(problem: Problem, path: [Int]) {
  require problem.is_well_formed(), keeps_order(problem, path)
  require path.size == problem.node_count, every node in 0..problem.node_count { path.has(node) }
  claim keeps_every_order_rule(problem, path)

  prove every rule in problem.before { comes_before(path, rule.0, rule.1) } by {
    prove path.has(rule.1) and keeps_before(path, rule.0, rule.1)
  }
}

// The same said directly, of a path that has every node.
pub spec fn keeps_every_order_rule(problem: Problem, path: [Int]) -> Bool {
  (every rule in problem.positions { path.get(rule.1) == rule.0 })
    and every rule in problem.before { comes_before(path, rule.0, rule.1) }
}

pub spec fn comes_before(path: [Int], first: Int, second: Int) -> Bool {
  any at in 0..path.size {
    path[at] == second and any earlier in 0..at { path[earlier] == first }
  }
}

// For a caller that has no other use for the path's places.
pub fn is_in_order(problem: Problem, path: [Int]) -> Bool {
  claim if has_places(problem.node_count, path) { result == keeps_order(problem, path) }

  if not problem.has_order_rules() { return true }
  places_in(problem.node_count, path) is some(places) and is_placed_in_order(problem, path, places)
}

pub fn is_placed_in_order(problem: Problem, path: [Int], places: Places) -> Bool {
  claim if places.are_of(path) { result == keeps_order(problem, path) }

  problem.positions.all(rule => is_at(path, places, rule.0, rule.1))
    and problem.before.all(rule => is_before(path, places, rule.0, rule.1))
}

fn is_at(path: [Int], places: Places, node: Int, position: Int) -> Bool {
  claim if places.are_of(path) { result == keeps_position(path, node, position) }

  if places.get(node) is some(at) { at == position } else { not 0 <= position < path.size }
}

fn is_before(path: [Int], places: Places, first: Int, second: Int) -> Bool {
  claim if places.are_of(path) { result == keeps_before(path, first, second) }

  at = places.get(second) else return true
  places.get(first) is some(earlier) and earlier < at
}
