// Why a few lookups settle whether a partial path can turn off for the end.

part of turn_off

// The lookups that `last_turn_off` makes. For a path that has to lose some nodes, they come to the
// same as checking the whole of what's left.
spec fn passes_turn_off_lookups(problem: Problem, path: [Int], end: Int, size: Int) -> Bool {
  1 <= size < path.size
    and can_move(problem, (path[size - 1], end))
    and (size == 1 or not problem.lists(problem.required, (path[size - 1], path[size])))
    and (size > 1 or has_room(problem, (path[0], end), path[0]))
    and (every edge in problem.required {
      if edge.0 == end or edge.1 == end { problem.key(edge) == problem.key((path[size - 1], end)) }
    })
    and (every rule in problem.positions { rule.0 != end and rule.1 != size })
    and every rule in problem.before { rule.1 != end or path[..size].has(rule.0) }
}

proof fn lookups_settle_turn_off(problem: Problem, path: [Int], end: Int, size: Int) {
  require problem.is_well_formed(), is_partial_path(problem, path)
  require problem.end == end, not path.has(end), 1 <= size < path.size
  claim turns_off_as_partial_path(problem, path, end, size)
    == passes_turn_off_lookups(problem, path, end, size)
}
