// Keeps the longest stretch that a search has drawn, and grows it in about linear time.
//
// Pruning ends a hopeless search before it has drawn much, which is just when a caller wants to see
// how far one can get. So growing ignores whether the path could ever be finished.

import graph { Graph }
import ./board { Board }
import ./layout { Layout }
import ./problem { Edge, Problem }
import ./trail { Trail }

pub type Progress {
  fewest_chains: Int? = none,
  stretch: List<Int> = [],
  pub readonly longest: List<Int> = [],
  // Finds how much of a stretch keeps the order rules.
  trail: Trail,
}

pub spec fn Progress.fits(self, problem: Problem) -> Bool {
  are_nodes(@stretch, problem.node_count)
}

spec fn are_nodes(path: [Int], node_count: Int) -> Bool {
  every node in path { 0 <= node < node_count }
}

pub fn Progress.new(problem: Problem) -> Progress { Progress { trail: Trail(problem) } }

// Observing reads the whole board, so a search only does it where it has kept more links than ever.
// With order rules it reads just the origin's chain, and more links may keep fewer of the rules.
pub fn Progress.should_observe(self, problem: Problem, board: Board) -> Bool {
  problem.has_order_rules() or @is_deepest(board)
}

fn Progress.is_deepest(self, board: Board) -> Bool {
  fewest = @fewest_chains else return true
  board.chain_count < fewest
}

pub fn Progress.observe(edit self, problem: Problem, layout: Layout, board: Board) {
  proved require layout.fits(problem) and layout.has_wiring(problem, board.wiring())
  claim if (old self).fits(problem) { @fits(problem) }

  if problem.has_order_rules() {
    for opening in layout.openings(problem, board) {
      if opening.size <= @stretch.size { continue }
      size = @trail.follow(opening)
      if size > @stretch.size { @stretch = opening[..size].list() }
    }

    return
  }

  if @is_deepest(board) { @fewest_chains = board.chain_count }
  stretch = layout.longest_stretch(problem, board)
  if stretch.size > @stretch.size { @stretch = stretch }
}

pub fn Progress.longest_path(edit self, problem: Problem) -> List<Int> {
  proved require @fits(problem) and problem.is_well_formed()
  claim result == @longest and @longest.size >= old @longest.size

  // A longer stretch can grow into a shorter path, so the best is kept.
  path = grow(problem, @stretch)
  if path.size > @longest.size { @longest = path }
  @longest
}

// Returns the longest path that it can grow, either from `seed`, which has to be a partial path
// itself, or from nothing.
fn grow(problem: Problem, seed: [Int]) -> List<Int> {
  proved require are_nodes(seed, problem.node_count) and problem.is_well_formed()

  moves = Moves(problem)
  var longest = List<Int>()
  for beginning in [seed.list(), moves.fresh_path(problem)] {
    var path = lengthen(moves, moves.forward, moves.backward, beginning)

    // Adding to the front would move every node to another position.
    if problem.start is none and not problem.has_order_rules() {
      path = lengthen(moves, moves.backward, moves.forward, path.reversed()).reversed()
    }

    if path.size > longest.size { longest = path }
  }

  longest
}

// The moves that a partial path may make, the required edges as moves, and a trail with no nodes.
type Moves { forward: Graph, backward: Graph, required: Graph, trail: Trail }
  claim is_closed(@forward) and is_closed(@backward)
  claim @backward.node_count == @forward.node_count and @required.node_count == @forward.node_count

// Whether every edge leads to one of the graph's nodes.
fn is_closed(graph: Graph) -> Bool { graph.targets.all(target => target < graph.node_count) }

spec fn Moves.can_walk(self, ahead: Graph, behind: Graph) -> Bool {
  is_closed(ahead)
    and is_closed(behind)
    and ahead.node_count == @forward.node_count
    and behind.node_count == @forward.node_count
}

fn Moves.new(problem: Problem) -> Moves {
  claim result.forward.node_count == problem.node_count

  required = moves_along(problem, problem.keys(problem.required).keys())
  required_backward = required.reversed()
  ends = (problem.first_node(), problem.last_node())
  forward = moves_along(problem, problem.allowed_edges()).filter_edges(
    (from, edge) => may_move(problem, ends, required, required_backward, (from, edge.target))
  )
  backward = forward.reversed()
  if not is_closed(forward) or not is_closed(backward) { panic("moves stay inside the graph") }
  Moves { forward, backward, required, trail: Trail(problem) }
}

fn moves_along(problem: Problem, take edges: List<Edge>) -> Graph {
  if not problem.is_directed { edges.append(edges.map(((from, to)) => (to, from))) }
  Graph.from_edges(problem.node_count, edges) else panic("the problem was validated")
}

// Whether a move leaves room for the required edges at its two nodes, whatever comes around it.
fn may_move(
  problem: Problem,
  ends: (Int?, Int?),
  required: Graph,
  required_backward: Graph,
  move: Edge,
) -> Bool {
  ((first, last), (from, to)) = (ends, move)
  if not 0 <= min(from, to)
      or max(from, to) >= min(required.node_count, required_backward.node_count) {
    panic("moves stay inside the graph")
  }

  if from == to or problem.end == from { return false }

  // Besides this move, each node can have one more edge, unless the path has to begin or end there.
  (room_before, room_after) = (Int(first != from), Int(last != to))
  if not problem.is_directed {
    return has_room(required, from, to, room_before) and has_room(required, to, from, room_after)
  }

  has_room(required, from, to, 0)
    and has_room(required_backward, to, from, 0)
    and required_backward.successors(from).size <= room_before
    and required.successors(to).size <= room_after
}

// Whether a node has at most `room` required edges, apart from the one to `taken`.
fn has_room(required: Graph, node: Int, taken: Int, room: Int) -> Bool {
  proved require 0 <= node < required.node_count and 0 <= room <= 1

  others = required.successors(node)
  others.size <= room + 1 and others.count(other => other != taken) <= room
}

// Whether going through a node from one neighbor to another takes all of its required edges.
fn Moves.may_pass(self, before: Int, node: Int, after: Int) -> Bool {
  proved require 0 <= node < @required.node_count

  @required.successors(node).all(other => other == before or other == after)
}

// Returns a long path from the start, or if there's none, from whichever part of the graph has one.
// It's empty if no node may come first.
fn Moves.fresh_path(self, problem: Problem) -> List<Int> {
  proved require problem.is_well_formed() and @forward.node_count == problem.node_count
  claim are_nodes(result, problem.node_count)

  if problem.start is some(start) {
    return if @trail.may_add(start) { [start] } else { [] }
  }

  // A node with few ways in is hard to pass through, so it's a good place to begin.
  var roots = List.filled_by(problem.node_count, node => node), longest = List<Int>()
  roots.sort_by_int(node => @backward.successors(node).size)
  var walker = Walker(@forward, @trail)
  for root in roots {
    if walker.is_visited[root] or not @trail.may_add(root) { continue }
    path = walker.deepest_branch(self, @forward, @backward, root, none)
    if path.size > longest.size { longest = path }
  }

  longest
}

// Adds to the end of a path. `ahead` has the moves in its direction, and `behind` their reverses.
fn lengthen(moves: Moves, ahead: Graph, behind: Graph, path: [Int]) -> List<Int> {
  proved require moves.can_walk(ahead, behind) and are_nodes(path, ahead.node_count)
  claim are_nodes(result, ahead.node_count)

  last = path.last() else return []
  earlier = path[..path.size - 1]
  var walker = Walker(ahead, moves.trail)
  for node in earlier { walker.visit(behind, node) }

  earlier + walker.deepest_branch(moves, ahead, behind, last, earlier.last())
}

type Walker { is_visited: List<Bool>, unvisited_ahead: List<Int>, parents: List<Int>, trail: Trail }

spec fn Walker.fits(self, node_count: Int) -> Bool {
  @is_visited.size == node_count
    and @unvisited_ahead.size == node_count
    and @parents.size == node_count
    and are_nodes(@parents, node_count)
}

fn Walker.new(ahead: Graph, take trail: Trail) -> Walker {
  claim result.fits(ahead.node_count)

  Walker {
    is_visited: List.filled(ahead.node_count, false),
    unvisited_ahead: List.filled_by(ahead.node_count, node => ahead.successors(node).size),
    parents: List.filled(ahead.node_count, 0),
    trail,
  }
}

fn Walker.visit(edit self, behind: Graph, node: Int) {
  proved require @fits(behind.node_count) and is_closed(behind) and 0 <= node < behind.node_count
  claim @fits(behind.node_count) and @is_visited == (old @is_visited).with_item_at(node, true)

  @is_visited[node] = true
  @trail.add(node)
  for other in behind.successors(node) { @unvisited_ahead[other] -= 1 }
}

type Stop { node: Int, parent: Int?, depth: Int }

spec fn Stop.fits(self, node_count: Int, visited_count: Int) -> Bool {
  0 <= @node < node_count
    and @depth <= visited_count
    and if @parent is some(node) { 0 <= node < node_count }
}

// Searches the unvisited nodes depth first, trying those with the fewest ways onward first. Returns
// the path from the root to the deepest.
fn Walker.deepest_branch(
  edit self,
  moves: Moves,
  ahead: Graph,
  behind: Graph,
  root: Int,
  before_root: Int?,
) -> List<Int> {
  proved require moves.can_walk(ahead, behind) and @fits(ahead.node_count)
  proved require 0 <= root < ahead.node_count
    and if before_root is some(node) { 0 <= node < ahead.node_count }
  claim @fits(ahead.node_count) and are_nodes(result, ahead.node_count)

  root_position = @trail.nodes.size
  var deepest = Stop { node: root, parent: before_root, depth: 0 }
  var pending: List<Stop> = [deepest]
  while pending.pop() is some(stop) {
    invariant @fits(ahead.node_count) and 0 <= deepest.node < ahead.node_count
    invariant every waiting in pending {
      waiting.fits(ahead.node_count, @is_visited.count(is_visited => is_visited))
    }

    decreases (@is_visited.count(is_visited => not is_visited), pending.size)

    if @is_visited[stop.node] { continue }
    @trail.cut_to(root_position + stop.depth)
    @visit(behind, stop.node)
    if stop.parent is some(parent) { @parents[stop.node] = parent }
    if stop.depth > deepest.depth { deepest = stop }

    first_new = pending.size
    for next in ahead.successors(stop.node) {
      invariant first_new <= pending.size and every waiting in pending {
        waiting.fits(ahead.node_count, @is_visited.count(is_visited => is_visited))
      }

      if @is_visited[next] or not @trail.may_add(next) { continue }
      if stop.parent is some(parent) and not moves.may_pass(parent, stop.node, next) { continue }
      pending.push(Stop { node: next, parent: stop.node, depth: stop.depth + 1 })
    }

    pending[first_new..].sort_with((a, b) => @unvisited_ahead[a.node] > @unvisited_ahead[b.node])
  }

  @trail.cut_to(root_position)
  var path: List<Int> = [deepest.node]
  for _ in 0..deepest.depth {
    invariant path.size > 0 and are_nodes(path, ahead.node_count)

    path.push(@parents[path[path.size - 1]])
  }

  path.reversed()
}
