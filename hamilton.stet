// Searches a sparse graph for a path or a loop that visits every node exactly once.
//
// A search runs for a budget of steps, and can be resumed with another. A step makes or takes back
// a guess, and deduces what follows, in time that's at worst about proportional to the size of
// the graph and its rules.

pub module

// No index can be out of range, and every loop ends. Any panic is one that names its cause.
must only panic explicitly
must terminate

part proofs/hamilton

import ./clues { with_clues_as_ends }
import ./engine { Engine }
import ./layout { Layout, shown_solution_is_alone, solution_has_ring }
import ./order_rules { keeps_every_order_rule, whole_path_keeps_order }
import ./partial_path { is_partial_path, is_walkable, solution_is_partial_path }
import ./problem as problems
import ./progress { Progress }
import ./proofs/rings { shows_ring }
import ./proofs/tour { Tour }
import ./solution { is_ordered_route, is_solution, solves }
import ./spelling { has_a_spelling, has_one_spelling, is_copy }
import ./turn_off { cut_to_end, is_cut_to_end }

pub type Edge = problems.Edge

// A graph whose nodes are the numbers in 0..node_count, and the rules that a solution has to keep.
pub type Problem = problems.Problem
pub type ProblemError = problems.ProblemError

pub type Outcome =
  // A new solution, as its nodes in order. A loop doesn't repeat its first node at the end.
  | found(List<Int>)
  // The budget ran out, which says nothing about whether there's a solution. Call again to go on.
  | paused
  // There were solutions, and all of them have been returned.
  | no_more
  // There is no solution.
  | impossible

pub type Uniqueness =
  | unique(List<Int>)
  // Two solutions, whose difference shows where a puzzle needs another clue.
  | several(List<Int>, List<Int>)
  // The budget ran out. This holds the one solution found so far, if any. Call again to go on.
  | undecided(List<Int>?)
  | impossible

pub type Search {
  pub readonly problem: Problem,
  pub readonly steps_taken: Int = 0,
  // This includes solutions that `uniqueness` has found and `next` hasn't yet returned.
  pub readonly found_count: Size = 0,
  // Every solution found so far, and those that `next` has returned.
  pub readonly found: ProofOnly<List<List<Int>>> = proof_only([]),
  pub readonly returned: ProofOnly<List<List<Int>>> = proof_only([]),
  // `uniqueness` can find solutions before `next` is asked for them.
  waiting: List<List<Int>> = [],
  first_two: List<List<Int>> = [],
  progress: Progress,
  layout: Layout,
  // This is none if the problem's own rules contradict each other.
  engine: Engine?,
}
  claim @layout.fits(@problem)
  // Each solution has either been found, once, or is still ahead of the search.
  claim @found.all_distinct(order => order)
  claim if @engine is some(engine) {
    accounts_for_all(@problem, @layout, engine, @found)
  } else {
    has_no_solution(@problem)
  }
  claim every order in @found { is_solution(@problem, order) }
  claim @found == @returned + @waiting and @found.size == @found_count
  claim @first_two == @found[..min(@found_count, 2)]
  claim @progress.fits(@problem) and @progress.longest.size <= @problem.node_count
  claim every method { identical(@problem, old @problem) }
  // A partial path never gets shorter.
  claim every method { @offered_size() >= (old self).offered_size() }

pub fn Search.new(take problem: Problem) -> Search fails ProblemError {
  // It accepts every well-formed problem, and refuses any other with a mistake that's really there.
  claim succeeds == (old problem).is_well_formed()
  claim if fails error { (old problem).has_mistake(error) }
  claim if succeeds {
    identical(result.problem, old problem)
      and result.found_count == 0
      and result.returned.is_empty()
  }

  problem.validate()
  layout = Layout(problem)
  recast = with_clues_as_ends(problem)
  engine = layout.draw(recast).map(board => Engine(board, layout, layout.timekeeper(recast)))
  Search { progress: Progress(problem), problem, layout, engine }
}

// Whether the search has nothing left to try.
pub fn Search.is_exhausted(self) -> Bool {
  claim if result { has_all_routes(@problem, @found) }

  is_exhausted = @engine?.is_exhausted() else true
  proof if is_exhausted { solutions_cover_routes(@problem, @found) }
  is_exhausted
}

pub spec fn has_no_route(problem: Problem) -> Bool {
  every route: List<Int> { not is_ordered_route(problem, route) }
}

// Whether every route that keeps the rules is among these, however it's rotated or reversed.
pub spec fn has_all_routes(problem: Problem, orders: [List<Int>]) -> Bool {
  every route: List<Int> {
    if is_ordered_route(problem, route) {
      any order in orders { is_copy(problem, route, order) }
    }
  }
}

// Looks for the next solution, taking at most `budget` steps.
pub fn Search.next(edit self, budget: Size) -> Outcome {
  claim if result is :found(order) { is_solution(@problem, order) }
  claim if result is :found(order) { keeps_every_order_rule(@problem, order) }

  // No solution comes twice, and none is missed.
  claim if result is :found(order) {
    every earlier in old @returned { not is_copy(@problem, earlier, order) }
  }

  claim if result is :impossible { has_no_route(@problem) }
  claim if result is :no_more { has_all_routes(@problem, @returned) }
  claim @steps_taken <= old @steps_taken + budget
  claim if result is :paused {
    @steps_taken == old @steps_taken + budget and not @is_exhausted()
  }

  claim if result is :impossible { @is_exhausted() and @found_count == 0 }
  claim if result is :no_more { @is_exhausted() and @found_count > 0 and @returned == @found }
  claim @returned == if result is :found(order) { old @returned + [order] } else { old @returned }

  if @waiting.is_empty() { @find(budget) }
  if not @waiting.is_empty() {
    prove every earlier in @returned { not is_copy(@problem, earlier, @waiting[0]) } by {
      if is_copy(@problem, earlier, @waiting[0]) {
        has_one_spelling(@problem, earlier, @waiting[0])
      }
    }

    proof whole_path_keeps_order(@problem, @waiting[0])
    order = @waiting.remove(0)
    @returned = proof_only(@returned + [order])
    return :found(order)
  }

  if not @is_exhausted() { :paused } else if @found_count == 0 { :impossible } else { :no_more }
}

// Says whether the problem has exactly one solution, taking at most `budget` steps. It counts the
// solutions that `next` has returned, and `next` will still return those that it finds.
pub fn Search.uniqueness(edit self, budget: Size) -> Uniqueness {
  claim @steps_taken <= old @steps_taken + budget
  claim @returned == old @returned
  claim if result is :unique(order) { has_all_routes(@problem, [order]) }
  claim if result is :impossible { has_no_route(@problem) }
  claim match result {
    :unique(order) => is_solution(@problem, order) and @is_exhausted() and @found_count == 1
    :several(a, b) =>
      is_solution(@problem, a) and is_solution(@problem, b) and not is_copy(@problem, a, b)
    :undecided(first) => @steps_taken == old @steps_taken + budget
      and not @is_exhausted()
      and if first is some(order) { is_solution(@problem, order) } else { @found_count == 0 }
    :impossible => @is_exhausted() and @found_count == 0
  }

  steps_before = @steps_taken
  if @found_count == 0 { @find(budget) }
  if @found_count == 1 { @find(budget - (@steps_taken - steps_before)) }
  match @first_two {
    [a, b] => {
      proof if is_copy(@problem, a, b) { has_one_spelling(@problem, a, b) }
      :several(a, b)
    }
    [only] => if @is_exhausted() { :unique(only) } else { :undecided(only) }
    else => if @is_exhausted() { :impossible } else { :undecided(none) }
  }
}

// Returns a solution if one has been found, and otherwise the longest partial path found so far,
// which needn't be the longest that exists. It's never shorter than the last call's.
//
// The path repeats no node, uses no banned edge, begins at `start`, doesn't go on past `end`, and
// passes through no node without taking that node's required edges. No move leaves a node with more
// of those than it could still take. The path keeps the order rules as far as it goes, with its
// first node at position 0, and is empty if they let no node come first.
pub fn Search.longest_partial(edit self) -> List<Int> {
  claim is_partial_path(@problem, result) and result.size == @offered_size()
  claim if @found_count > 0 { is_solution(@problem, result) }
  claim @found == old @found and @returned == old @returned and @steps_taken == old @steps_taken
  claim result == @offered_path() and @stands_as(old self)

  if @first_two.first() is some(order) {
    proof solution_is_partial_path(@problem, order)
    return order
  }

  if @engine is some(engine) { @progress.observe(@problem, @layout, engine.drawing.board) }
  path = @progress.longest_path(@problem)
  if not is_walkable(@problem, path) { panic("the search grew a path that breaks a rule") }
  proof pigeonhole_in_range(path, node => node, 0, @problem.node_count)
  path
}

// Returns a partial path that finishes at `end`. It asks for `longest_partial()`, and unless that
// already finishes there, cuts it back to the last node from which a move to `end` keeps the rules.
//
// It's none if there's no such node, or no `end`. It looks for no other way there, so none doesn't
// mean that `end` can't be reached. It may be shorter than the last call's, or be gone.
pub fn Search.partial_to_end(edit self) -> List<Int>? {
  claim if result is some(path) { @problem.end is some(end) and path.last() == end }
  claim if result is some(path) { is_partial_path(@problem, path) }
  claim is_cut_to_end(@problem, @offered_path(), result)
  claim is_partial_path(@problem, @offered_path())
  claim if @found_count > 0 { is_solution(@problem, @offered_path()) }
  claim @found == old @found and @returned == old @returned and @steps_taken == old @steps_taken
  claim @stands_as(old self)

  path = @longest_partial()
  cut_to_end(@problem, path)
}

// Whether nothing differs but what's kept for partial paths.
pub spec fn Search.stands_as(self, other: Search) -> Bool {
  identical(@engine, other.engine)
    and identical(@layout, other.layout)
    and @waiting == other.waiting
    and @first_two == other.first_two
}

// The last ordinary partial path, or the first solution once there is one.
pub spec fn Search.offered_path(self) -> [Int] { @first_two.first() else @progress.longest }

// The size of the last partial path, or of a solution once there is one.
pub spec fn Search.offered_size(self) -> Int {
  if @found_count > 0 { @problem.node_count } else { @progress.longest.size }
}

// Adds a new solution to those that are waiting, unless the budget or the search runs out first.
fn Search.find(edit self, budget: Size) {
  claim @returned == old @returned and 0 <= @found_count - old @found_count <= 1
  claim old @steps_taken <= @steps_taken <= old @steps_taken + budget
  claim if @found_count == old @found_count {
    @is_exhausted() or @steps_taken == old @steps_taken + budget
  }

  edit engine = @engine else return
  for spent in 0..budget {
    invariant @steps_taken == old @steps_taken + spent
    invariant @progress.fits(@problem)
    invariant accounts_for_all(@problem, @layout, engine, @found)

    if engine.is_exhausted() { break }
    @steps_taken += 1
    spec before = engine
    event = engine.step()
    if event is :dead_end and @found_count == 0 and @progress.should_observe(engine.drawing.board) {
      @progress.observe(@problem, @layout, engine.drawing.board)
    }

    if event is not :complete { continue }

    order = @layout.read(@problem, engine.drawing.board)
    if not solves(@problem, order) { panic("the search reached an order that isn't a solution") }
    proof solution_has_ring(@layout, @problem, order)
    if not @layout.is_shown(engine.drawing.board, order) { panic("the search misread its board") }
    if @first_two is [first] and first == order { panic("the search reached a solution twice") }
    proof finding_keeps_account(@problem, @layout, before, engine, @found, order)
    @found_count += 1
    @found = proof_only(@found + [order])
    if @first_two.size < 2 { @first_two.push(order) }
    @waiting.push(order)
    return
  }
}
