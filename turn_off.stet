// Cuts a partial path back to where it can turn off for the end, in about linear time.

import ./partial_path { is_walkable }
import ./problem { Problem }

// Returns a partial path as it is if it finishes at the end. Otherwise returns as much of it as the
// end can follow without breaking a rule, and then the end.
pub fn cut_to_end(problem: Problem, path: [Int]) -> List<Int>? {
  end = try problem.end
  if (try path.last()) == end { return path.list() }

  size = try last_turn_off(problem, path, end)
  path[..size] + [end]
}

// Returns how many of the path's nodes to keep.
fn last_turn_off(problem: Problem, path: [Int], end: Int) -> Size? {
  if is_walkable(problem, path + [end]) { return path.size }

  // The path stops short of any position that's given to the end, and a cut only makes it shorter.
  if problem.positions.any(rule => rule.0 == end) { return none }
  awaited = Set.of(problem.before.filter(rule => rule.1 == end).map(rule => rule.0))
  if not Set.of(path).has_all(awaited) { return none }

  reserved = Set.of(problem.positions.map(rule => rule.1))
  (edges, banned) = (problem.keys(problem.edges), problem.keys(problem.banned))
  required = problem.keys(problem.required)
  for size in reverse 1..path.size {
    (last, dropped) = (path[size - 1], path[size])
    if awaited.has(dropped) { return none }

    // The path took every required edge of a node that it passed through, so a cut can only lose
    // the one that it left by.
    if size > 1 and required.has(problem.key((last, dropped))) { continue }
    turn = problem.key((last, end))
    if edges.has(turn) and not banned.has(turn) and not reserved.has(size) { return size }
  }

  none
}
