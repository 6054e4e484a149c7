// Works out which moves a partial path may make.

import graph { Graph }
import ./problem { Edge, Problem }
import ./trail { Trail }

pub type Moves {
  // The moves that a partial path may make, and their reverses.
  pub readonly forward: Graph,
  pub readonly backward: Graph,
  // The required edges, as moves.
  required: Graph,
  // This has no nodes. A walk copies it, to learn what the order rules allow.
  pub readonly trail: Trail,
}
  claim is_closed(@forward) and is_closed(@backward)
  claim @backward.node_count == @forward.node_count and @required.node_count == @forward.node_count
  claim @trail.nodes.is_empty()

// Whether every edge leads to one of the graph's nodes.
pub fn is_closed(graph: Graph) -> Bool { graph.targets.all(target => target < graph.node_count) }

pub spec fn Moves.can_walk(self, ahead: Graph, behind: Graph) -> Bool {
  is_closed(ahead)
    and is_closed(behind)
    and ahead.node_count == @forward.node_count
    and behind.node_count == @forward.node_count
}

pub fn Moves.new(problem: Problem) -> Moves {
  claim result.forward.node_count == problem.node_count

  required = moves_along(problem, problem.keys(problem.required).keys())
  required_backward = required.reversed()
  ends = (problem.first_node(), problem.last_node())
  forward = moves_along(problem, problem.allowed_edges()).filter_edges(
    (from, edge) => may_move(problem, ends, required, required_backward, (from, edge.target))
  )
  backward = forward.reversed()
  if not is_closed(forward) or not is_closed(backward) { panic("moves stay inside the graph") }
  Moves { forward, backward, required, trail: Trail(problem) }
}

fn moves_along(problem: Problem, take edges: List<Edge>) -> Graph {
  if not problem.is_directed { edges.append(edges.map(((from, to)) => (to, from))) }
  Graph.from_edges(problem.node_count, edges) else panic("the problem was validated")
}

// Whether a move leaves room for the required edges at its two nodes, whatever comes around it.
fn may_move(
  problem: Problem,
  ends: (Int?, Int?),
  required: Graph,
  required_backward: Graph,
  move: Edge,
) -> Bool {
  ((first, last), (from, to)) = (ends, move)
  if not 0 <= min(from, to)
      or max(from, to) >= min(required.node_count, required_backward.node_count) {
    panic("moves stay inside the graph")
  }

  if from == to or problem.end == from { return false }

  // Besides this move, each node can have one more edge, unless the path has to begin or end there.
  (room_before, room_after) = (Int(first != from), Int(last != to))
  if not problem.is_directed {
    return has_room(required, from, to, room_before) and has_room(required, to, from, room_after)
  }

  has_room(required, from, to, 0)
    and has_room(required_backward, to, from, 0)
    and required_backward.successors(from).size <= room_before
    and required.successors(to).size <= room_after
}

// Whether a node has at most `room` required edges, apart from the one to `taken`.
fn has_room(required: Graph, node: Int, taken: Int, room: Int) -> Bool {
  proved require 0 <= node < required.node_count and 0 <= room <= 1

  others = required.successors(node)
  others.size <= room + 1 and others.count(other => other != taken) <= room
}

// Whether going through a node from one neighbor to another takes all of its required edges.
pub fn Moves.may_pass(self, before: Int, node: Int, after: Int) -> Bool {
  proved require 0 <= node < @forward.node_count

  @required.successors(node).all(other => other == before or other == after)
}
