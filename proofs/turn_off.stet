// Why a few lookups settle whether a partial path can turn off for the end.

part of turn_off

spec fn allows_turn_off(problem: Problem, path: [Int], end: Int, size: Int) -> Bool {
  1 <= size < path.size
    and can_move(problem, (path[size - 1], end))
    and (size == 1 or not problem.lists(problem.required, (path[size - 1], path[size])))
    and (every rule in problem.positions { rule.0 != end and rule.1 != size })
    and every rule in problem.before { rule.1 != end or path[..size].has(rule.0) }
}

proof fn turn_off_conditions(problem: Problem, path: [Int], end: Int, size: Int) {
  require problem.is_well_formed(), is_partial_path(problem, path)
  require problem.end == end, not path.has(end), 1 <= size < path.size
  claim can_turn_off(problem, path, end, size) == allows_turn_off(problem, path, end, size)

  keeps_order_after(problem, path, size, end)
  cut_keeps_required(problem, path, end, size)
}

spec fn takes_required(problem: Problem, path: [Int]) -> Bool {
  every edge in problem.required {
    if passes_through(path, edge.0) or passes_through(path, edge.1) { takes(problem, path, edge) }
  }
}

proof fn cut_keeps_required(problem: Problem, path: [Int], end: Int, size: Int) {
  require takes_required(problem, path), path.all_distinct(node => node)
  require not path.has(end), 1 <= size < path.size
  claim takes_required(problem, path[..size] + [end])
    == (size == 1 or not problem.lists(problem.required, (path[size - 1], path[size])))

  cut = path[..size] + [end]
  (last, dropped) = (path[size - 1], path[size])
  prove every at in 0..size { cut[at] == path[at] }
  if size > 1 and problem.lists(problem.required, (last, dropped)) {
    prove passes_through(cut, last)
    prove not takes(problem, cut, (last, dropped)) and not takes(problem, cut, (dropped, last))
  } else {
    prove every edge in problem.required {
      if passes_through(cut, edge.0) or passes_through(cut, edge.1) { takes(problem, cut, edge) }
    } by {
      prove if passes_through(cut, edge.0) or passes_through(cut, edge.1) {
        takes(problem, cut, edge)
      } by {
        prove takes(problem, path, edge)
        prove takes(problem, path[..size], edge)
      }
    }
  }
}
