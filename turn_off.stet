// Cuts a partial path back to where it can turn off for the end, in about linear time.

part proofs/turn_off

import ./partial_path { can_move, check_has_room, has_room, is_partial_path, is_walkable }
import ./problem { Problem }

// Whether `cut` is the partial path to the end that's made from `path`.
pub spec fn is_cut_to_end(problem: Problem, path: [Int], cut: List<Int>?) -> Bool {
  end = problem.end else return cut is none
  if path.last() == end { return cut == path }
  nodes = cut else return has_no_turn_off(problem, path, end, 0)

  size = nodes.size - 1
  1 <= size <= path.size
    and nodes == path[..size] + [end]
    and turns_off_as_partial_path(problem, path, end, size)
    and has_no_turn_off(problem, path, end, size)
}

// Whether the first `size` nodes of a path, and then the end, make a partial path.
spec fn turns_off_as_partial_path(problem: Problem, path: [Int], end: Int, size: Int) -> Bool {
  1 <= size <= path.size and is_partial_path(problem, path[..size] + [end])
}

spec fn has_no_turn_off(problem: Problem, path: [Int], end: Int, above: Int) -> Bool {
  every size in above + 1..path.size + 1 { not turns_off_as_partial_path(problem, path, end, size) }
}

// Returns a partial path as it is if it finishes at the end. Otherwise returns as much of it as the
// end can follow without breaking a rule, and then the end.
pub fn cut_to_end(problem: Problem, path: [Int]) -> List<Int>? {
  proved require problem.is_well_formed() and is_partial_path(problem, path)
  claim is_cut_to_end(problem, path, result)
  claim if result is some(cut) {
    cut.size > 0 and cut.last() == problem.end and is_partial_path(problem, cut)
  }

  end = try problem.end
  if (try path.last()) == end { return path.list() }
  if is_walkable(problem, path + [end]) { return path + [end] }

  prove every size in 1..path.size {
    turns_off_as_partial_path(problem, path, end, size)
      == passes_turn_off_lookups(problem, path, end, size)
  } by {
    lookups_settle_turn_off(problem, path, end, size)
  }

  size = try last_turn_off(problem, path, end)
  path[..size] + [end]
}

// Returns how many nodes to keep of a partial path that has to lose some.
fn last_turn_off(problem: Problem, path: [Int], end: Int) -> Size? {
  proved require path.all_distinct(node => node)
  claim if result is some(size) { passes_turn_off_lookups(problem, path, end, size) }
  claim every size in (result else 0) + 1..path.size {
    not passes_turn_off_lookups(problem, path, end, size)
  }

  // The path stops short of any position that's given to the end, and a cut only makes it shorter.
  if problem.positions.any(rule => rule.0 == end) { return none }
  awaited = Set.of(problem.before.filter(rule => rule.1 == end).map(rule => rule.0))
  if not Set.of(path).has_all(awaited) { return none }

  reserved = Set.of(problem.positions.map(rule => rule.1))
  (edges, banned) = (problem.keys(problem.edges), problem.keys(problem.banned))
  required = problem.keys(problem.required)
  required_at_end = problem.required.filter(edge => edge.0 == end or edge.1 == end)
  for size in reverse 1..path.size {
    invariant every later in size..path.size {
      not passes_turn_off_lookups(problem, path, end, later)
    }

    invariant every rule in problem.before { rule.1 != end or path[..size].has(rule.0) }

    (last, dropped) = (path[size - 1], path[size])
    if awaited.has(dropped) { return none }

    // The path took every required edge of a node that it passed through, so a cut can only lose
    // the one that it left by.
    if size > 1 and required.has(problem.key((last, dropped))) { continue }
    if size == 1 and not check_has_room(problem, (last, end), last) { continue }

    // The end has just the one edge that the path arrives by.
    arrival = problem.key((last, end))
    if required_at_end.any(edge => problem.key(edge) != arrival) { continue }
    if edges.has(arrival) and not banned.has(arrival) and not reserved.has(size) { return size }
  }

  none
}
