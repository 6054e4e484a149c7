// Keeps the longest stretch that a search has drawn, and grows it in about linear time.
//
// Pruning ends a hopeless search before it has drawn much, which is just when a caller wants to see
// how far one can get. So growing ignores whether the path could ever be finished.
//
// With required edges or order rules, how far one can go from a node depends on how one came to it.
// So there a walk that backs out of a node may come to it again, a limited number of times.

import graph { Graph }
import ./board { Board }
import ./layout { Layout }
import ./problem { Edge, Problem }
import ./trail { Trail }

pub type Progress {
  fewest_chains: Int? = none,
  stretch: List<Int> = [],
  pub readonly longest: List<Int> = [],
  // Finds how much of a stretch keeps the order rules.
  trail: Trail,
}

pub spec fn Progress.fits(self, problem: Problem) -> Bool {
  are_nodes(@stretch, problem.node_count)
}

spec fn are_nodes(path: [Int], node_count: Int) -> Bool {
  every node in path { 0 <= node < node_count }
}

pub fn Progress.new(problem: Problem) -> Progress { Progress { trail: Trail(problem) } }

// Observing reads the whole board, so a search only does it where it has kept more links than ever.
// With order rules it reads just the origin's chain, and more links may keep fewer of the rules.
pub fn Progress.should_observe(self, problem: Problem, board: Board) -> Bool {
  problem.has_order_rules() or @is_deepest(board)
}

fn Progress.is_deepest(self, board: Board) -> Bool {
  fewest = @fewest_chains else return true
  board.chain_count < fewest
}

pub fn Progress.observe(edit self, problem: Problem, layout: Layout, board: Board) {
  proved require layout.fits(problem) and layout.has_wiring(problem, board.wiring())
  claim if (old self).fits(problem) { @fits(problem) }

  if problem.has_order_rules() {
    for opening in layout.openings(problem, board) {
      if opening.size <= @stretch.size { continue }
      size = @trail.follow(opening)
      if size > @stretch.size { @stretch = opening[..size].list() }
    }

    return
  }

  if @is_deepest(board) { @fewest_chains = board.chain_count }
  stretch = layout.longest_stretch(problem, board)
  if stretch.size > @stretch.size { @stretch = stretch }
}

pub fn Progress.longest_path(edit self, problem: Problem) -> List<Int> {
  proved require @fits(problem) and problem.is_well_formed()
  claim result == @longest and @longest.size >= old @longest.size

  // A longer stretch can grow into a shorter path, so the best is kept.
  path = grow(problem, @stretch)
  if path.size > @longest.size { @longest = path }
  @longest
}

// Returns the longest path that it can grow, either from `seed`, which has to be a partial path
// itself, or from nothing.
fn grow(problem: Problem, seed: [Int]) -> List<Int> {
  proved require are_nodes(seed, problem.node_count) and problem.is_well_formed()

  moves = Moves(problem)
  var longest = List<Int>()
  for beginning in [seed.list(), moves.fresh_path(problem)] {
    var path = lengthen(moves, moves.forward, moves.backward, beginning)

    // Adding to the front would move every node to another position.
    if problem.start is none and not problem.has_order_rules() {
      path = lengthen(moves, moves.backward, moves.forward, path.reversed()).reversed()
    }

    if path.size > longest.size { longest = path }
  }

  longest
}

// The moves that a partial path may make, the required edges as moves, a trail with no nodes, and
// how many times a walk may come back to each node.
type Moves { forward: Graph, backward: Graph, required: Graph, trail: Trail, retries: Size }
  claim is_closed(@forward) and is_closed(@backward)
  claim @backward.node_count == @forward.node_count and @required.node_count == @forward.node_count
  claim @trail.nodes.is_empty()

// Whether every edge leads to one of the graph's nodes.
fn is_closed(graph: Graph) -> Bool { graph.targets.all(target => target < graph.node_count) }

spec fn Moves.can_walk(self, ahead: Graph, behind: Graph) -> Bool {
  is_closed(ahead)
    and is_closed(behind)
    and ahead.node_count == @forward.node_count
    and behind.node_count == @forward.node_count
}

fn Moves.new(problem: Problem) -> Moves {
  claim result.forward.node_count == problem.node_count

  required = moves_along(problem, problem.keys(problem.required).keys())
  required_backward = required.reversed()
  ends = (problem.first_node(), problem.last_node())
  forward = moves_along(problem, problem.allowed_edges()).filter_edges(
    (from, edge) => may_move(problem, ends, required, required_backward, (from, edge.target))
  )
  backward = forward.reversed()
  if not is_closed(forward) or not is_closed(backward) { panic("moves stay inside the graph") }
  retries = retries_for(problem, forward)
  Moves { forward, backward, required, trail: Trail(problem), retries }
}

// A retry of every node reads about the whole problem, so a small one can afford more of them.
// README.md gives these numbers as the limit.
const least_retries = 8
const spare_work = 300_000

fn retries_for(problem: Problem, moves: Graph) -> Size {
  if problem.required.is_empty() and not problem.has_order_rules() { return 0 }
  size = problem.node_count + moves.targets.size + problem.before.size
  least_retries + spare_work / max(size, 1)
}

fn moves_along(problem: Problem, take edges: List<Edge>) -> Graph {
  if not problem.is_directed { edges.append(edges.map(((from, to)) => (to, from))) }
  Graph.from_edges(problem.node_count, edges) else panic("the problem was validated")
}

// Whether a move leaves room for the required edges at its two nodes, whatever comes around it.
fn may_move(
  problem: Problem,
  ends: (Int?, Int?),
  required: Graph,
  required_backward: Graph,
  move: Edge,
) -> Bool {
  ((first, last), (from, to)) = (ends, move)
  if not 0 <= min(from, to)
      or max(from, to) >= min(required.node_count, required_backward.node_count) {
    panic("moves stay inside the graph")
  }

  if from == to or problem.end == from { return false }

  // Besides this move, each node can have one more edge, unless the path has to begin or end there.
  (room_before, room_after) = (Int(first != from), Int(last != to))
  if not problem.is_directed {
    return has_room(required, from, to, room_before) and has_room(required, to, from, room_after)
  }

  has_room(required, from, to, 0)
    and has_room(required_backward, to, from, 0)
    and required_backward.successors(from).size <= room_before
    and required.successors(to).size <= room_after
}

// Whether a node has at most `room` required edges, apart from the one to `taken`.
fn has_room(required: Graph, node: Int, taken: Int, room: Int) -> Bool {
  proved require 0 <= node < required.node_count and 0 <= room <= 1

  others = required.successors(node)
  others.size <= room + 1 and others.count(other => other != taken) <= room
}

// Whether going through a node from one neighbor to another takes all of its required edges.
fn Moves.may_pass(self, before: Int, node: Int, after: Int) -> Bool {
  proved require 0 <= node < @required.node_count

  @required.successors(node).all(other => other == before or other == after)
}

// Returns a long path from the start, or if there's none, from whichever part of the graph has one.
// It's empty if no node may come first.
fn Moves.fresh_path(self, problem: Problem) -> List<Int> {
  proved require problem.is_well_formed() and @forward.node_count == problem.node_count
  claim are_nodes(result, problem.node_count)

  if problem.start is some(start) {
    return if @trail.may_add(start) { [start] } else { [] }
  }

  // A node with few ways in is hard to pass through, so it's a good place to begin.
  var roots = List.filled_by(problem.node_count, node => node), longest = List<Int>()
  roots.sort_by_int(node => @backward.successors(node).size)
  var walker = Walker(self, @forward)
  for root in roots {
    if walker.is_visited[root] or not @trail.may_add(root) { continue }
    path = walker.deepest_branch(self, @forward, @backward, root)
    if path.size > longest.size { longest = path }
  }

  longest
}

// Adds to the end of a path. `ahead` has the moves in its direction, and `behind` their reverses.
fn lengthen(moves: Moves, ahead: Graph, behind: Graph, path: [Int]) -> List<Int> {
  proved require moves.can_walk(ahead, behind) and are_nodes(path, ahead.node_count)
  claim are_nodes(result, ahead.node_count)

  last = path.last() else return []
  var walker = Walker(moves, ahead)
  for node in path[..path.size - 1] { walker.visit(behind, node) }

  walker.deepest_branch(moves, ahead, behind, last)
}

// A node counts as visited while it's on the trail, and for good once it has no retries left.
type Walker {
  is_visited: List<Bool>,
  retries: List<Size>,
  unvisited_ahead: List<Int>,
  trail: Trail,
}

spec fn Walker.fits(self, node_count: Int) -> Bool {
  @is_visited.size == node_count
    and @retries.size == node_count
    and @unvisited_ahead.size == node_count
    and are_nodes(@trail.nodes, node_count)
}

spec fn Walker.visits_left(self) -> Int {
  @is_visited.count(is_visited => not is_visited) + @retries.sum()
}

fn Walker.new(moves: Moves, ahead: Graph) -> Walker {
  claim result.fits(ahead.node_count)

  Walker {
    is_visited: List.filled(ahead.node_count, false),
    retries: List.filled(ahead.node_count, moves.retries),
    unvisited_ahead: List.filled_by(ahead.node_count, node => ahead.successors(node).size),
    trail: moves.trail,
  }
}

fn Walker.visit(edit self, behind: Graph, node: Int) {
  proved require @fits(behind.node_count) and is_closed(behind) and 0 <= node < behind.node_count
  claim @fits(behind.node_count)
  claim (old @is_visited)[node] or @visits_left() == (old self).visits_left() - 1

  @is_visited[node] = true
  @trail.add(node)
  for other in behind.successors(node) { @unvisited_ahead[other] -= 1 }
}

// Walks back until the trail has at most this many nodes.
fn Walker.back_up(edit self, behind: Graph, size: Size) {
  proved require @fits(behind.node_count) and is_closed(behind)
  claim @fits(behind.node_count) and @visits_left() <= (old self).visits_left()

  for at in size..@trail.nodes.size {
    node = @trail.nodes[at]
    if @retries[node] == 0 { continue }
    @retries[node] -= 1
    @is_visited[node] = false
    for other in behind.successors(node) { @unvisited_ahead[other] += 1 }
  }

  @trail.cut_to(size)
}

type Stop { node: Int, position: Size }

// Adds the root to the trail, and searches the unvisited nodes from there depth first, trying those
// with the fewest ways onward first. Returns the longest that the trail got.
fn Walker.deepest_branch(
  edit self,
  moves: Moves,
  ahead: Graph,
  behind: Graph,
  root: Int,
) -> List<Int> {
  proved require moves.can_walk(ahead, behind) and @fits(ahead.node_count)
  proved require 0 <= root < ahead.node_count
  claim @fits(ahead.node_count) and are_nodes(result, ahead.node_count)

  root_position = @trail.nodes.size
  var pending: List<Stop> = [Stop { node: root, position: root_position }]

  // The first `shared` nodes of the longest are still on the trail, so they needn't be copied
  // again.
  var longest = List<Int>(), shared: Size = 0
  while pending.pop() is some(stop) {
    invariant @fits(ahead.node_count) and are_nodes(longest, ahead.node_count)
    invariant every waiting in pending { 0 <= waiting.node < ahead.node_count }
    decreases (@visits_left(), pending.size)

    @back_up(behind, stop.position)
    shared = min(shared, @trail.nodes.size)
    if @is_visited[stop.node] { continue }

    parent = @trail.nodes.last()
    @visit(behind, stop.node)
    if @trail.nodes.size > longest.size {
      longest.truncate(shared)
      longest.extend(@trail.nodes[longest.size..])
      shared = longest.size
    }

    first_new = pending.size
    for next in ahead.successors(stop.node) {
      invariant first_new <= pending.size
      invariant every waiting in pending { 0 <= waiting.node < ahead.node_count }

      if @is_visited[next] or not @trail.may_add(next) { continue }
      if parent is some(before) and not moves.may_pass(before, stop.node, next) { continue }
      pending.push(Stop { node: next, position: @trail.nodes.size })
    }

    pending[first_new..].sort_with((a, b) => @unvisited_ahead[a.node] > @unvisited_ahead[b.node])
  }

  @back_up(behind, root_position)
  longest
}
