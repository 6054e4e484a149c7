// How the solutions that a search has found and the loops that its engine awaits make up all of
// them.

part of hamilton

spec fn has_no_solution(problem: Problem) -> Bool {
  every order: List<Int> { not is_solution(problem, order) }
}

spec fn accounts_for_all(
  problem: Problem,
  layout: Layout,
  engine: Engine,
  found: [List<Int>],
) -> Bool {
  layout.has_wiring(problem, engine.drawing.board.wiring()) and every order: List<Int> {
    if is_solution(problem, order) { accounts_for(problem, layout, engine, found, order) }
  }
}

// The board of a problem with under two nodes may have two links between the same vertices, so
// there it takes the check in `find` to rule out a repeat.
spec fn accounts_for(
  problem: Problem,
  layout: Layout,
  engine: Engine,
  found: [List<Int>],
  order: List<Int>,
) -> Bool {
  tour = layout.tour(engine.drawing.board.wiring(), order)
  is_awaited = engine.awaits(tour)
  layout.can_trace(engine.drawing.board.wiring(), order)
    and engine.drawing.covers(tour)
    and if found.has(order) { not is_awaited or problem.node_count < 2 } else { is_awaited }
}

proof fn finding_keeps_account(
  problem: Problem,
  layout: Layout,
  before: Engine,
  after: Engine,
  found: [List<Int>],
  order: List<Int>,
) {
  require layout.fits(problem),
    accounts_for_all(problem, layout, before, found),
    after.drawing.has_boards_of(before.drawing)
  require every tour: Tour {
    after.awaits(tour) == (before.awaits(tour) and not after.has_reached(:complete, tour))
  }

  require every tour: Tour {
    if after.has_reached(:complete, tour) { before.awaits(tour) }
  }

  require is_solution(problem, order), shows_ring(after.drawing.board.sketch(), layout.ring(order))
  require found.all_distinct(each_order => each_order),
    every earlier in found { is_solution(problem, earlier) }
  require found.size != 1 or found[0] != order
  claim accounts_for_all(problem, layout, after, found + [order]) and not found.has(order)

  shown_solution_is_alone(layout, problem, after.drawing.board, order)
  prove every earlier in found { problem.node_count >= 2 or earlier == order }

  prove found.size < 2 or found[0] != found[1]
}

proof fn solutions_cover_routes(problem: Problem, found: [List<Int>]) {
  require problem.is_well_formed(),
    every order: List<Int> {
      if is_solution(problem, order) { found.has(order) }
    }

  claim has_all_routes(problem, found)

  prove every route: List<Int> {
    if is_ordered_route(problem, route) {
      any order in found { is_copy(problem, route, order) }
    }
  } by {
    has_a_spelling(problem, route)
  }
}
