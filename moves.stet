// Works out which moves a partial path may make.

import graph { Graph }
import ./problem { Edge, Problem }
import ./trail { Trail }

pub type Moves {
  // The moves that a partial path may make, and their reverses.
  pub readonly forward: Graph,
  pub readonly backward: Graph,
  // The required edges, as moves.
  required: Graph,
  // This has no nodes. A walk copies it, to learn what the order rules allow.
  pub readonly trail: Trail,
}
  claim is_closed(@forward) and is_closed(@backward)
  claim @backward.node_count == @forward.node_count and @required.node_count == @forward.node_count
  claim @trail.nodes.is_empty()

// Whether every edge leads to one of the graph's nodes.
pub fn is_closed(graph: Graph) -> Bool { graph.targets.all(target => target < graph.node_count) }

pub spec fn Moves.can_walk(self, ahead: Graph, behind: Graph) -> Bool {
  is_closed(ahead)
    and is_closed(behind)
    and ahead.node_count == @forward.node_count
    and behind.node_count == @forward.node_count
}

pub fn Moves.new(problem: Problem) -> Moves {
  claim result.forward.node_count == problem.node_count

  demands = Demands(problem)
  forward = moves_along(problem, problem.allowed_edges()).filter_edges((from, edge) => {
    from != edge.target and problem.end != from and demands.allow(from, edge.target)
  })

  backward = forward.reversed()
  if not is_closed(forward) or not is_closed(backward) { panic("moves stay inside the graph") }
  Moves { forward, backward, required: demands.ways_out, trail: Trail(problem) }
}

// Whether going through a node from one neighbor to another takes all of its required edges.
pub fn Moves.may_pass(self, before: Int, node: Int, after: Int) -> Bool {
  proved require 0 <= node < @forward.node_count

  @required.successors(node).all(other => other == before or other == after)
}

fn moves_along(problem: Problem, take edges: List<Edge>) -> Graph {
  if not problem.is_directed { edges.append(edges.map(((from, to)) => (to, from))) }
  Graph.from_edges(problem.node_count, edges) else panic("the problem was validated")
}

// What the required edges ask of each node.
type Demands {
  // The required edges as moves, and their reverses.
  ways_out: Graph,
  ways_in: Graph,
  is_directed: Bool,
  // The nodes that a path has to begin and finish at, where it can take just one edge.
  first: Int?,
  last: Int?,
}

fn Demands.new(problem: Problem) -> Demands {
  ways_out = moves_along(problem, problem.keys(problem.required).keys())
  Demands {
    ways_in: ways_out.reversed(),
    ways_out,
    is_directed: problem.is_directed,
    first: problem.first_node(),
    last: problem.last_node(),
  }
}

// Whether a move leaves room for the required edges at its two nodes, whatever comes around it.
fn Demands.allow(self, from: Int, to: Int) -> Bool {
  if not 0 <= min(from, to) or max(from, to) >= min(@ways_out.node_count, @ways_in.node_count) {
    panic("moves stay inside the graph")
  }

  // Besides this move, each node can have one more edge, unless the path has to begin or end there.
  (room_before, room_after) = (Int(@first != from), Int(@last != to))
  if not @is_directed {
    return has_few_others(@ways_out.successors(from), to, room_before)
      and has_few_others(@ways_out.successors(to), from, room_after)
  }

  has_few_others(@ways_out.successors(from), to, 0)
    and has_few_others(@ways_in.successors(to), from, 0)
    and @ways_in.successors(from).size <= room_before
    and @ways_out.successors(to).size <= room_after
}

// Whether there are at most `limit` neighbors besides `taken`. It doesn't read through a long list.
fn has_few_others(neighbors: [u32], taken: Int, limit: Int) -> Bool {
  proved require 0 <= limit <= 1

  neighbors.size <= limit + 1 and neighbors.count(other => other != taken) <= limit
}
