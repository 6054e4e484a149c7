// Runs a search to its end, and checks the way that it ends.

import hamilton { Outcome, Problem, Search }

pub fn drain(problem: Problem, budget: Size = 1_000_000) -> List<List<Int>> {
  var search = Search(problem)
  drain_with(edit search, _ => budget)
}

// Before each call for a solution, `prepare` may ask the search other things, and gives the budget.
pub fn drain_with(edit search: Search, prepare: fn(edit Search) -> Size) -> List<List<Int>> {
  var found = List<List<Int>>()
  loop {
    budget = prepare(edit search)
    match search.next(budget) {
      :found(order) => found.push(order)
      :paused => {}
      :no_more | :impossible => break
    }
  }

  expect search.next(0) == if found.is_empty() { Outcome.impossible } else { :no_more }
  expect search.found_count == found.size
  found
}
