// Searches a sparse graph for a path or a loop that visits every node exactly once.
//
// A search runs for a budget of steps, and can be resumed with another. A step is one guess or one
// retraction, with all that can be deduced from it.

pub module

import ./engine { Engine }
import ./layout { Layout }
import ./problem as problems
import ./solution { is_solution, solves }

pub type Edge = problems.Edge
pub type Problem = problems.Problem
pub type ProblemError = problems.ProblemError

pub type Outcome =
  // A new solution, as its nodes in order. A loop doesn't repeat its first node at the end.
  | found(List<Int>)
  // The budget ran out, which says nothing about whether there's a solution. Call again to go on.
  | paused
  // There were solutions, and all of them have been returned.
  | no_more
  // There is no solution.
  | impossible

pub type Search {
  pub readonly problem: Problem,
  pub readonly steps_taken: Int = 0,
  pub readonly found_count: Int = 0,
  layout: Layout,
  // This is none if the problem's own rules contradict each other.
  engine: Engine?,
}

pub fn Search.new(take problem: Problem) -> Search fails ProblemError {
  problem.validate()
  layout = Layout(problem)
  engine = layout.draw(problem).map(board => Engine(board, layout))
  Search { problem, layout, engine }
}

// Whether the search has nothing left to try.
pub fn Search.is_exhausted(self) -> Bool { @engine?.is_exhausted() else true }

// Looks for the next solution, taking at most `budget` steps.
pub fn Search.next(edit self, budget: Size) -> Outcome {
  claim identical(@problem, old @problem)
  claim if result is :found(order) { is_solution(@problem, order) }
  claim @steps_taken <= old @steps_taken + budget
  claim if result is :paused {
    @steps_taken == old @steps_taken + budget and not @is_exhausted()
  }

  claim if result is :impossible { @is_exhausted() and @found_count == 0 }
  claim if result is :no_more { @is_exhausted() and @found_count != 0 }

  for spent in 0..budget {
    invariant @steps_taken == old @steps_taken + spent

    if @is_exhausted() { break }
    if @step() is some(order) { return :found(order) }
  }

  if not @is_exhausted() { :paused } else if @found_count == 0 { :impossible } else { :no_more }
}

// Takes one step, and returns the solution that it reached, if any.
fn Search.step(edit self) -> List<Int>? {
  claim identical(@problem, old @problem) and @steps_taken == old @steps_taken + 1
  claim if result is some(order) { is_solution(@problem, order) }

  edit engine = @engine else panic("a search without an engine is exhausted")
  @steps_taken += 1
  if engine.step() is not :complete { return none }

  order = @layout.read(@problem, engine.board)
  if not solves(@problem, order) { panic("the search reached an order that isn't a solution") }
  @found_count += 1
  order
}
