// Keeps the longest stretch that a search has drawn, and grows it in about linear time.
//
// Pruning ends a hopeless search before it has drawn much, which is just when a caller wants to see
// how far one can get. So growing ignores whether the path could ever be finished.

import graph { Graph }
import ./board { Board }
import ./layout { Layout }
import ./problem { Edge, Problem }

pub type Progress { fewest_chains: Int?, stretch: List<Int>, pub readonly longest: List<Int> }

pub fn Progress.new() -> Progress { Progress { fewest_chains: none, stretch: [], longest: [] } }

// Observing reads the whole board, so a search only does it where it has kept more links than ever.
pub fn Progress.is_deepest(self, board: Board) -> Bool {
  fewest = @fewest_chains else return true
  board.chain_count < fewest
}

pub fn Progress.observe(edit self, problem: Problem, layout: Layout, board: Board) {
  if @is_deepest(board) { @fewest_chains = board.chain_count }
  stretch = layout.longest_stretch(problem, board)
  if stretch.size > @stretch.size { @stretch = stretch }
}

pub fn Progress.longest_path(edit self, problem: Problem) -> List<Int> {
  claim result == @longest and @longest.size >= old @longest.size

  // A longer stretch can grow into a shorter path, so the best is kept.
  path = grow(problem, @stretch)
  if path.size > @longest.size { @longest = path }
  @longest
}

// Returns the longest path that it can grow, either from `seed`, which has to be a partial path
// itself, or from nothing.
fn grow(problem: Problem, seed: [Int]) -> List<Int> {
  moves = Moves(problem)
  var longest = List<Int>()
  for beginning in [seed.list(), moves.fresh_path(problem)] {
    var path = lengthen(moves, moves.forward, moves.backward, beginning)
    if problem.start is none {
      path = lengthen(moves, moves.backward, moves.forward, path.reversed()).reversed()
    }

    if path.size > longest.size { longest = path }
  }

  longest
}

// The moves that a partial path may make, and the required edges as moves.
type Moves { forward: Graph, backward: Graph, required: Graph }

fn Moves.new(problem: Problem) -> Moves {
  required = moves_along(problem, problem.keys(problem.required).keys())
  required_backward = required.reversed()
  forward = moves_along(problem, problem.allowed_edges()).filter_edges(
    (from, edge) => may_move(problem, required, required_backward, (from, edge.target))
  )
  Moves { backward: forward.reversed(), forward, required }
}

fn moves_along(problem: Problem, take edges: List<Edge>) -> Graph {
  if not problem.is_directed { edges.append(edges.map(((from, to)) => (to, from))) }
  Graph.from_edges(problem.node_count, edges) else panic("the problem was validated")
}

// Whether a move leaves room for the required edges at its two nodes, whatever comes around it.
fn may_move(problem: Problem, required: Graph, required_backward: Graph, move: Edge) -> Bool {
  (from, to) = move
  if from == to or problem.end == from { return false }

  is_first = not problem.is_loop and problem.start == from
  is_last = problem.end == to
  fits_exit = required.successors(from).all(node => node == to)
  fits_entry = required_backward.successors(to).all(node => node == from)
  if not problem.is_directed {
    return (fits_exit or not is_first) and (fits_entry or not is_last)
  }

  fits_exit
    and fits_entry
    and (not is_first or required_backward.successors(from).is_empty())
    and (not is_last or required.successors(to).is_empty())
}

// Whether going through a node from one neighbor to another takes all of its required edges.
fn Moves.may_pass(self, before: Int, node: Int, after: Int) -> Bool {
  @required.successors(node).all(other => other == before or other == after)
}

// Returns a long path from the start, or if there's none, from whichever part of the graph has one.
fn Moves.fresh_path(self, problem: Problem) -> List<Int> {
  if problem.start is some(start) { return [start] }

  // A node with few ways in is hard to pass through, so it's a good place to begin.
  var roots = List.filled_by(problem.node_count, node => node), longest = List<Int>()
  roots.sort_by_int(node => @backward.successors(node).size)
  var walker = Walker(@forward)
  for root in roots {
    if walker.is_visited[root] { continue }
    path = walker.deepest_branch(self, @forward, @backward, root, none)
    if path.size > longest.size { longest = path }
  }

  longest
}

// Adds to the end of a path. `ahead` has the moves in its direction, and `behind` their reverses.
fn lengthen(moves: Moves, ahead: Graph, behind: Graph, path: [Int]) -> List<Int> {
  last = path.last() else return []
  earlier = path[..path.size - 1]
  var walker = Walker(ahead)
  for node in earlier { walker.visit(behind, node) }
  earlier + walker.deepest_branch(moves, ahead, behind, last, earlier.last())
}

type Walker { is_visited: List<Bool>, unvisited_ahead: List<Int>, parents: List<Int> }

fn Walker.new(ahead: Graph) -> Walker {
  Walker {
    is_visited: List.filled(ahead.node_count, false),
    unvisited_ahead: List.filled_by(ahead.node_count, node => ahead.successors(node).size),
    parents: List.filled(ahead.node_count, 0),
  }
}

fn Walker.visit(edit self, behind: Graph, node: Int) {
  @is_visited[node] = true
  for other in behind.successors(node) { @unvisited_ahead[other] -= 1 }
}

type Stop { node: Int, parent: Int?, depth: Int }

// Searches the unvisited nodes depth first, trying those with the fewest ways onward first. Returns
// the path from the root to the deepest.
fn Walker.deepest_branch(
  edit self,
  moves: Moves,
  ahead: Graph,
  behind: Graph,
  root: Int,
  before_root: Int?,
) -> List<Int> {
  var deepest = Stop { node: root, parent: before_root, depth: 0 }
  var pending: List<Stop> = [deepest]
  while pending.pop() is some(stop) {
    if @is_visited[stop.node] { continue }
    @visit(behind, stop.node)
    if stop.parent is some(parent) { @parents[stop.node] = parent }
    if stop.depth > deepest.depth { deepest = stop }

    first_new = pending.size
    for next in ahead.successors(stop.node) {
      if @is_visited[next] { continue }
      if stop.parent is some(parent) and not moves.may_pass(parent, stop.node, next) { continue }
      pending.push(Stop { node: next, parent: stop.node, depth: stop.depth + 1 })
    }

    pending[first_new..].sort_by(option => -@unvisited_ahead[option.node])
  }

  var path: List<Int> = [deepest.node]
  for _ in 0..deepest.depth { path.push(@parents[path[path.size - 1]]) }
  path.reversed()
}
