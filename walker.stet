// Grows a partial path by walking depth first, in about linear time.
//
// Pruning ends a hopeless search before it has drawn much, which is just when a caller wants to see
// how far one can get. So growing ignores whether the path could ever be finished.
//
// With required edges or order rules, how far one can go from a node depends on how one came to it.
// So there a walk that backs out of a node may come to it again, a limited number of times.

import graph { Graph }
import ./moves { Moves, is_closed }
import ./problem { Problem }
import ./trail { Trail }

pub spec fn are_nodes(path: [Int], node_count: Int) -> Bool {
  every node in path { 0 <= node < node_count }
}

// Returns the longest path that it can grow, either from `seed`, which has to be a partial path
// itself, or from nothing.
pub fn grow(problem: Problem, seed: [Int]) -> List<Int> {
  proved require are_nodes(seed, problem.node_count) and problem.is_well_formed()

  moves = Moves(problem)
  var longest = List<Int>()
  for beginning in [seed.list(), fresh_path(problem, moves)] {
    var path = lengthen(problem, moves, moves.forward, moves.backward, beginning)

    // Adding to the front would move every node to another position.
    if problem.start is none and not problem.has_order_rules() {
      path = lengthen(problem, moves, moves.backward, moves.forward, path.reversed()).reversed()
    }

    if path.size > longest.size { longest = path }
  }

  longest
}

// Returns a long path from the start, or if there's none, from whichever part of the graph has one.
// It's empty if no node may come first.
fn fresh_path(problem: Problem, moves: Moves) -> List<Int> {
  proved require problem.is_well_formed() and moves.forward.node_count == problem.node_count
  claim are_nodes(result, problem.node_count)

  if problem.start is some(start) {
    return if moves.trail.may_add(start) { [start] } else { [] }
  }

  // A node with few ways in is hard to pass through, so it's a good place to begin.
  var roots = List.filled_by(problem.node_count, node => node), longest = List<Int>()
  roots.sort_by_int(node => moves.backward.successors(node).size)
  var walker = Walker(problem, moves, moves.forward)
  for root in roots {
    if walker.is_blocked[root] or not moves.trail.may_add(root) { continue }
    path = walker.deepest_branch(moves, moves.forward, moves.backward, root)
    if path.size > longest.size { longest = path }
  }

  longest
}

// Adds to the end of a path. `ahead` has the moves in its direction, and `behind` their reverses.
fn lengthen(problem: Problem, moves: Moves, ahead: Graph, behind: Graph, path: [Int]) -> List<Int> {
  proved require moves.can_walk(ahead, behind) and are_nodes(path, ahead.node_count)
  claim are_nodes(result, ahead.node_count)

  last = path.last() else return []
  var walker = Walker(problem, moves, ahead)
  for node in path[..path.size - 1] { walker.visit(behind, node) }

  walker.deepest_branch(moves, ahead, behind, last)
}

type Walker {
  // A node is blocked while it's on the trail, and for good once it has no retries left.
  is_blocked: List<Bool>,
  retries: List<Size>,
  // How many of each node's moves lead to a node that isn't blocked.
  unblocked_ahead: List<Int>,
  trail: Trail,
}

spec fn Walker.fits(self, node_count: Int) -> Bool {
  @is_blocked.size == node_count
    and @retries.size == node_count
    and @unblocked_ahead.size == node_count
    and are_nodes(@trail.nodes, node_count)
}

spec fn Walker.visits_left(self) -> Int {
  @is_blocked.count(is_blocked => not is_blocked) + @retries.sum()
}

// A retry of every node reads about the whole problem, so a small one can afford more of them.
// README.md gives these numbers as the limit.
const least_retries = 8
const spare_work = 300_000

fn retries_for(problem: Problem, moves: Graph) -> Size {
  if problem.required.is_empty() and not problem.has_order_rules() { return 0 }
  size = problem.node_count + moves.targets.size + problem.before.size
  least_retries + spare_work / max(size, 1)
}

fn Walker.new(problem: Problem, moves: Moves, ahead: Graph) -> Walker {
  claim result.fits(ahead.node_count)

  Walker {
    is_blocked: List.filled(ahead.node_count, false),
    retries: List.filled(ahead.node_count, retries_for(problem, moves.forward)),
    unblocked_ahead: List.filled_by(ahead.node_count, node => ahead.successors(node).size),
    trail: moves.trail,
  }
}

fn Walker.visit(edit self, behind: Graph, node: Int) {
  proved require @fits(behind.node_count) and is_closed(behind) and 0 <= node < behind.node_count
  claim @fits(behind.node_count)
  claim (old @is_blocked)[node] or @visits_left() == (old self).visits_left() - 1

  @is_blocked[node] = true
  @trail.add(node)
  for other in behind.successors(node) { @unblocked_ahead[other] -= 1 }
}

// Walks back until the trail has at most this many nodes.
fn Walker.back_up(edit self, behind: Graph, size: Size) {
  proved require @fits(behind.node_count) and is_closed(behind)
  claim @fits(behind.node_count) and @visits_left() <= (old self).visits_left()

  for at in size..@trail.nodes.size {
    node = @trail.nodes[at]
    if @retries[node] == 0 { continue }
    @retries[node] -= 1
    @is_blocked[node] = false
    for other in behind.successors(node) { @unblocked_ahead[other] += 1 }
  }

  @trail.cut_to(size)
}

type Stop { node: Int, position: Size }

// Adds the root to the trail, and searches the unblocked nodes from there depth first, trying those
// with the fewest ways onward first. Returns the longest that the trail got.
fn Walker.deepest_branch(
  edit self,
  moves: Moves,
  ahead: Graph,
  behind: Graph,
  root: Int,
) -> List<Int> {
  proved require moves.can_walk(ahead, behind) and @fits(ahead.node_count)
  proved require 0 <= root < ahead.node_count
  claim @fits(ahead.node_count) and are_nodes(result, ahead.node_count)

  root_position = @trail.nodes.size
  var pending: List<Stop> = [Stop { node: root, position: root_position }]

  // The first `shared` nodes of the longest are still on the trail, so they needn't be copied
  // again.
  var longest = List<Int>(), shared: Size = 0
  while pending.pop() is some(stop) {
    invariant @fits(ahead.node_count) and are_nodes(longest, ahead.node_count)
    invariant every waiting in pending { 0 <= waiting.node < ahead.node_count }
    decreases (@visits_left(), pending.size)

    @back_up(behind, stop.position)
    shared = min(shared, @trail.nodes.size)
    if @is_blocked[stop.node] { continue }

    parent = @trail.nodes.last()
    @visit(behind, stop.node)
    if @trail.nodes.size > longest.size {
      longest.truncate(shared)
      longest.extend(@trail.nodes[longest.size..])
      shared = longest.size
    }

    first_new = pending.size
    for next in ahead.successors(stop.node) {
      invariant first_new <= pending.size
      invariant every waiting in pending { 0 <= waiting.node < ahead.node_count }

      if @is_blocked[next] or not @trail.may_add(next) { continue }
      if parent is some(before) and not moves.may_pass(before, stop.node, next) { continue }
      pending.push(Stop { node: next, position: @trail.nodes.size })
    }

    pending[first_new..].sort_with((a, b) => @unblocked_ahead[a.node] > @unblocked_ahead[b.node])
  }

  @back_up(behind, root_position)
  longest
}
