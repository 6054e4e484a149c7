// What it means to be a partial path, and a linear-time check of it.

import ./order_rules { is_placed_in_order, keeps_order, keeps_order_alone }
import ./places { Places, places_in }
import ./problem { Edge, Problem }
import ./solution { is_solution }

pub spec fn is_partial_path(problem: Problem, path: [Int]) -> Bool {
  if path.size == 0 {
    return every node in 0..problem.node_count { not may_come_first(problem, node) }
  }

  (every node in path { problem.has_node(node) })
    and path.all_distinct(node => node)
    and (every at in 1..path.size { can_move(problem, (path[at - 1], path[at])) })
    and (every at in 1..path.size { leaves_room(problem, (path[at - 1], path[at])) })
    and (problem.start is none or problem.start == path[0])
    and (every at in 0..path.size - 1 { problem.end != path[at] })
    and keeps_order(problem, path)
    and takes_required(problem, path)
}

// Whether a path takes the required edges of each node that it passes through.
spec fn takes_required(problem: Problem, path: [Int]) -> Bool {
  every edge in problem.required {
    if passes_through(path, edge.0) or passes_through(path, edge.1) { takes(problem, path, edge) }
  }
}

spec fn may_come_first(problem: Problem, node: Int) -> Bool {
  (problem.start is none or problem.start == node) and keeps_order(problem, [node])
}

pub spec fn can_move(problem: Problem, move: Edge) -> Bool {
  problem.lists(problem.edges, move) and not problem.lists(problem.banned, move)
}

// Whether a move leaves neither of its nodes with more required edges than it could still take.
pub spec fn leaves_room(problem: Problem, move: Edge) -> Bool {
  has_room(problem, move, move.0) and has_room(problem, move, move.1)
}

// The same, for just one of the two nodes.
pub spec fn has_room(problem: Problem, move: Edge, node: Int) -> Bool {
  opaque

  every edge in problem.required {
    if is_left(problem, move, node, edge) {
      could_take(problem, move, node, edge) and every other in problem.required {
        if is_left(problem, move, node, other) { problem.key(other) == problem.key(edge) }
      }
    }
  }
}

// Whether an edge is at this node, and isn't the move's own.
spec fn is_left(problem: Problem, move: Edge, node: Int, edge: Edge) -> Bool {
  (edge.0 == node or edge.1 == node) and problem.key(edge) != problem.key(move)
}

// Whether an edge at one of a move's nodes could come just before that move, or just after it.
spec fn could_take(problem: Problem, move: Edge, node: Int, edge: Edge) -> Bool {
  if edge.0 == edge.1 { return false }
  if node == move.0 {
    not must_begin_at(problem, node) and (not problem.is_directed or edge.1 == node)
  } else {
    not must_finish_at(problem, node) and (not problem.is_directed or edge.0 == node)
  }
}

spec fn must_begin_at(problem: Problem, node: Int) -> Bool {
  not problem.is_loop and (problem.start == node or problem.positions.has((node, 0)))
}

spec fn must_finish_at(problem: Problem, node: Int) -> Bool {
  not problem.is_loop
    and (problem.end == node or problem.positions.has((node, problem.node_count - 1)))
}

spec fn passes_through(path: [Int], node: Int) -> Bool {
  any at in 1..path.size - 1 { path[at] == node }
}

spec fn takes(problem: Problem, path: [Int], edge: Edge) -> Bool {
  any at in 1..path.size {
    edge == (path[at - 1], path[at])
      or (not problem.is_directed and edge == (path[at], path[at - 1]))
  }
}

pub proof fn solution_is_partial_path(problem: Problem, order: [Int]) {
  require problem.is_well_formed(), is_solution(problem, order)
  claim is_partial_path(problem, order) and order.size == problem.node_count
}

proof fn inner_node_has_room(problem: Problem, path: [Int], at: Int) {
  require 0 < at < path.size - 1,
    path.all_distinct(node => node),
    every node in path { problem.has_node(node) }
  require problem.start is none or problem.start == path[0], problem.end != path[at]
  require keeps_order(problem, path), takes_required(problem, path)
  claim has_room(problem, (path[at - 1], path[at]), path[at])
  claim has_room(problem, (path[at], path[at + 1]), path[at])

  pigeonhole_in_range(path, node => node, 0, problem.node_count)
}

pub fn is_walkable(problem: Problem, path: [Int]) -> Bool {
  claim result == is_partial_path(problem, path)

  if path.is_empty() { return not has_first_node(problem) }
  places = places_in(problem.node_count, path) else return false
  (edges, banned) = (problem.keys(problem.edges), problem.keys(problem.banned))
  for at in 1..path.size {
    move = problem.key((path[at - 1], path[at]))
    if not edges.has(move) or banned.has(move) or problem.end == path[at - 1] { return false }
  }

  prove every at in 1..path.size - 1 {
    if takes_required(problem, path)
        and keeps_order(problem, path)
        and (problem.start is none or problem.start == path[0]) {
      has_room(problem, (path[at - 1], path[at]), path[at])
        and has_room(problem, (path[at], path[at + 1]), path[at])
    }
  } by {
    inner_node_has_room(problem, path, at)
  }

  (problem.start is none or problem.start == path[0])
    and is_placed_in_order(problem, path, places)
    and problem.required.all(edge => honors(problem, path, places, edge))
    and has_room_at_ends(problem, path)
}

// The nodes in between take all of their required edges, so only these two can be short of room.
fn has_room_at_ends(problem: Problem, path: [Int]) -> Bool {
  ([first, second, ..], [.., next_to_last, last]) = (path, path) else return true
  check_has_room(problem, (first, second), first)
    and check_has_room(problem, (next_to_last, last), last)
}

// The check of `has_room`. It reads all of the problem's rules, so it's too slow to ask about
// every move of a path.
pub fn check_has_room(problem: Problem, move: Edge, node: Int) -> Bool {
  claim result == has_room(problem, move, node)

  left = problem.required.filter(edge => {
    (edge.0 == node or edge.1 == node) and problem.key(edge) != problem.key(move)
  })

  spare = left.first() else return true
  (endpoint, position, outer) = if node == move.0 {
    (problem.start, 0, spare.0)
  } else {
    (problem.end, problem.node_count - 1, spare.1)
  }

  is_pinned = endpoint == node or problem.positions.has((node, position))
  (problem.is_loop or not is_pinned)
    and (if problem.is_directed { outer != node } else { spare.0 != spare.1 })
    and left.all(edge => problem.key(edge) == problem.key(spare))
}

fn has_first_node(problem: Problem) -> Bool {
  claim result == any node in 0..problem.node_count { may_come_first(problem, node) }

  barred = Set.of(problem.before.map(rule => rule.1))
    .union(Set.of(problem.positions.filter(rule => rule.1 != 0).map(rule => rule.0)))
  firsts = Set.of(problem.positions.filter(rule => rule.1 == 0).map(rule => rule.0))
  prove every node: Int {
    barred.has(node)
      == ((any rule in problem.before { rule.1 == node })
        or any rule in problem.positions { rule.0 == node and rule.1 != 0 })
  }

  prove every node: Int { firsts.has(node) == problem.positions.has((node, 0)) }
  for node in 0..problem.node_count {
    proof keeps_order_alone(problem, node)
    if problem.start is some(start) and start != node { continue }
    if not barred.has(node) and firsts.all(first => first == node) { return true }
  }

  false
}

fn honors(problem: Problem, path: [Int], places: Places, edge: Edge) -> Bool {
  proved require places.are_of(path)
  claim result
    == if passes_through(path, edge.0) or passes_through(path, edge.1) {
      takes(problem, path, edge)
    }

  (from, to) = (places.get(edge.0), places.get(edge.1))
  if not is_inside(path, from) and not is_inside(path, to) { return true }
  (some(a), some(b)) = (from, to) else return false
  b == a + 1 or (not problem.is_directed and a == b + 1)
}

fn is_inside(path: [Int], place: Int?) -> Bool { place is some(at) and 0 < at < path.size - 1 }
