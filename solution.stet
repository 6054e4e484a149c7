// What it means to solve a problem, and a linear-time check of it that shares nothing with the
// search.

import ./order_rules { is_in_order, is_placed_in_order, keeps_order }
import ./places { Places, places_in }
import ./problem { Edge, Problem }

pub spec fn is_solution(problem: Problem, order: [Int]) -> Bool {
  is_ordered_route(problem, order) and is_standard(problem, order)
}

// Whether an order keeps all of the problem's rules. A loop's order rules count from its start.
pub spec fn is_ordered_route(problem: Problem, order: [Int]) -> Bool {
  is_route(problem, order)
    and keeps_order(problem, order)
    and (not problem.is_loop or not problem.has_order_rules() or order.first() == problem.start)
}

// Whether an order keeps the rules that hold however it's rotated or reversed, which are all but
// the order rules.
pub spec fn is_route(problem: Problem, order: [Int]) -> Bool {
  opaque

  visits_each_once(problem.node_count, order)
    // A loop has a move, and doesn't come back along the edge that it left by.
    and (not problem.is_loop or (order.size > 0 and (order.size != 2 or problem.is_directed)))
    and (every at in 0..move_count(problem, order) {
      any edge in problem.edges { is_move(problem, order, at, edge) }
    })
    and (every edge in problem.required { is_used(problem, order, edge) })
    and (every edge in problem.banned { not is_used(problem, order, edge) })
    and (problem.is_loop or problem.start is none or order.first() == problem.start)
    and (problem.is_loop or problem.end is none or order.last() == problem.end)
}

// Whether a route is written in the one way that NOTES.md allows.
pub spec fn is_standard(problem: Problem, order: [Int]) -> Bool {
  (not problem.is_loop or order.size == 0 or order[0] == (problem.start else 0))
    and (has_usual_direction(problem, order)
      or not keeps_order(problem, reversed_route(problem, order)))
}

// Whether a route goes the way that it would if there were no order rules.
pub spec fn has_usual_direction(problem: Problem, order: [Int]) -> Bool {
  if order.size == 0 { return true }
  last = order[order.size - 1]
  if problem.is_loop {
    problem.is_directed or order.size < 3 or order[1] < last
  } else {
    problem.is_directed or problem.start is not none or problem.end is not none or order[0] <= last
  }
}

// The same route in the other direction. A loop keeps its first node.
pub spec fn reversed_route(problem: Problem, order: [Int]) -> [Int] {
  if problem.is_loop and order.size > 0 {
    [order[0]] + order[1..].reversed()
  } else {
    order.reversed()
  }
}

pub spec fn visits_each_once(node_count: Int, order: [Int]) -> Bool {
  order.size == node_count
    and (every node in order { 0 <= node < node_count })
    and (every node in 0..node_count { order.has(node) })
    and every i in 0..order.size {
      every j in 0..i { order[i] != order[j] }
    }
}

// A loop has one more move than a path, which leads back to its first node.
pub spec fn move_count(problem: Problem, order: [Int]) -> Int {
  if problem.is_loop { order.size } else { order.size - 1 }
}

// Whether the move that leaves order[at] goes along this edge.
pub spec fn is_move(problem: Problem, order: [Int], at: Int, edge: Edge) -> Bool {
  if not 0 <= at < move_count(problem, order) { return false }
  from = order[at]
  to = if at + 1 < order.size { order[at + 1] } else { order[0] }
  edge == (from, to) or (not problem.is_directed and edge == (to, from))
}

pub spec fn is_used(problem: Problem, order: [Int], edge: Edge) -> Bool {
  any at in 0..move_count(problem, order) { is_move(problem, order, at, edge) }
}

pub fn solves(problem: Problem, order: [Int]) -> Bool {
  claim result == is_solution(problem, order)

  if order.size != problem.node_count { return false }
  places = places_in(problem.node_count, order) else return false
  proof pigeonhole_in_range(order, node => node, 0, problem.node_count)
  if problem.is_loop and (order.is_empty() or (order.size == 2 and not problem.is_directed)) {
    return false
  }

  follows_edges(problem, order, places)
    and problem.required.all(edge => uses(problem, order, places, edge))
    and problem.banned.all(edge => not uses(problem, order, places, edge))
    and has_right_ends(problem, order)
    and is_placed_in_order(problem, order, places)
    and (goes_usual_way(problem, order) or not is_in_order(problem, reverse_route(problem, order)))
}

fn has_right_ends(problem: Problem, order: [Int]) -> Bool {
  (first, last) = (order.first(), order.last())
  if problem.is_loop {
    return first == (problem.start else 0)
      and (problem.start is not none or not problem.has_order_rules())
  }

  (problem.start is none or first == problem.start) and (problem.end is none or last == problem.end)
}

fn goes_usual_way(problem: Problem, order: [Int]) -> Bool {
  claim result == has_usual_direction(problem, order)

  if not problem.is_reversible() or order.size < 2 { return true }
  last = order[order.size - 1]
  if problem.is_loop { order.size < 3 or order[1] < last } else { order[0] <= last }
}

pub fn reverse_route(problem: Problem, order: [Int]) -> List<Int> {
  claim result == reversed_route(problem, order)

  if not problem.is_loop or order.is_empty() { return order.reversed() }
  [order[0]] + order[1..].reversed()
}

// Returns the position of the move that goes from one node straight to the other, if there is one.
fn find_move(problem: Problem, order: [Int], places: Places, from: Int, to: Int) -> Int? {
  proved require places.are_of(order)

  at = try places.get(from)
  following = if at + 1 < order.size {
    order[at + 1]
  } else if problem.is_loop {
    order[0]
  } else {
    return none
  }

  if following == to { at } else { none }
}

fn uses(problem: Problem, order: [Int], places: Places, edge: Edge) -> Bool {
  proved require places.are_of(order)
  claim result == is_used(problem, order, edge)

  (from, to) = edge
  find_move(problem, order, places, from, to) is not none
    or (not problem.is_directed and find_move(problem, order, places, to, from) is not none)
}

fn follows_edges(problem: Problem, order: [Int], places: Places) -> Bool {
  proved require places.are_of(order)
  claim result == every at in 0..move_count(problem, order) {
    any edge in problem.edges { is_move(problem, order, at, edge) }
  }

  var has_edge = List.filled(order.size, false)
  for done, (from, to) in problem.edges {
    invariant every at in 0..order.size {
      has_edge[at] == any edge in problem.edges[..done] { is_move(problem, order, at, edge) }
    }

    if find_move(problem, order, places, from, to) is some(at) { has_edge[at] = true }
    if problem.is_directed { continue }
    if find_move(problem, order, places, to, from) is some(at) { has_edge[at] = true }
  }

  moves = if problem.is_loop { order.size } else { order.size - 1 }
  every at in 0..moves { has_edge[at] }
}
