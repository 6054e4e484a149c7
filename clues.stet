// A clue for a path's first or last position is an end by another name. Said as an end, it's drawn
// on the board at once, where the timekeeper would have to work it out.

import ./problem { Problem }
import ./solution { is_solution }

// Returns the problem that's searched in place of this one. Solutions are still read and checked,
// and partial paths grown, by the caller's own.
pub fn with_clues_as_ends(problem: Problem) -> Problem {
  proved require problem.is_well_formed()
  claim result.is_well_formed() and result.node_count == problem.node_count
  claim result.is_directed == problem.is_directed and result.is_loop == problem.is_loop
  claim not problem.is_loop or result.start == problem.start
  claim every order: List<Int> {
    if is_solution(problem, order) { is_solution(result, order) }
  }

  if problem.is_loop { return problem }

  // A clue that disagrees with an end stays, for the timekeeper to find impossible.
  (start, end) = (problem.first_node(), problem.last_node())
  positions = problem.positions.filter(((node, position)) => {
    not (start == node and position == 0)
      and not (end == node and position == problem.node_count - 1)
  })

  Problem { ..problem, start, end, positions }
}
