// A slow solver that's written from SPEC.md and NOTES.md alone.

import hamilton { Edge, Problem }

pub fn lists(problem: Problem, edges: [Edge], from: Int, to: Int) -> Bool {
  edges.has((from, to)) or (not problem.is_directed and edges.has((to, from)))
}

pub fn can_move(problem: Problem, from: Int, to: Int) -> Bool {
  lists(problem, problem.edges, from, to) and not lists(problem, problem.banned, from, to)
}

pub fn may_come_next(problem: Problem, earlier: [Int], node: Int) -> Bool {
  problem.positions.all(((holder, position)) => (holder == node) == (position == earlier.size))
    and problem.before.all(((first, second)) => second != node or earlier.has(first))
}

// Returns one value for all the ways of writing a solution.
fn normalized(problem: Problem, order: [Int]) -> List<Int> { spellings(problem, order).sorted()[0] }

pub fn spellings(problem: Problem, order: [Int]) -> List<List<Int>> {
  var forms: List<List<Int>> = [order.list()]
  if problem.is_loop {
    for at in 1..order.size { forms.push(order[at..] + order[..at]) }
  }

  if not problem.is_directed { forms.append(forms.map(form => form.reversed())) }
  forms
}

// Returns every solution, normalized and sorted.
pub fn all_solutions(problem: Problem) -> List<List<Int>> {
  var found = Set<List<Int>>(), order = List<Int>()
  extend(problem, edit order, edit found)
  found.keys().sorted()
}

// Returns every solution as it has to be written, sorted. Of the ways to write one that keep the
// rules, that's the lowest: from the lower end, or from node 0 or the start to its lower neighbor.
pub fn written_solutions(problem: Problem) -> List<List<Int>> {
  all_solutions(problem)
    .map(order => spellings(problem, order).filter(form => keeps_rules(problem, form)).sorted()[0])
    .sorted()
}

fn extend(problem: Problem, edit order: List<Int>, edit found: Set<List<Int>>) {
  if order.size == problem.node_count and keeps_rules(problem, order) {
    found.add(normalized(problem, order))
  }

  for node in 0..problem.node_count {
    if order.has(node) { continue }
    if order.last() is some(last) and not can_move(problem, last, node) { continue }
    order.push(node)
    extend(problem, edit order, edit found)
    order.pop()
  }
}

pub fn keeps_rules(problem: Problem, order: [Int]) -> Bool {
  var moves = List<Edge>()
  for at in 1..order.size { moves.push((order[at - 1], order[at])) }
  if problem.is_loop {
    // A loop has at least one edge, and doesn't come back along the edge that it left by.
    if order.is_empty() or (order.size == 2 and not problem.is_directed) { return false }
    if not can_move(problem, order[order.size - 1], order[0]) { return false }
    moves.push((order[order.size - 1], order[0]))
  }

  problem.required.all(((from, to)) => lists(problem, moves, from, to))
    and problem.positions.all(((node, position)) => order[position] == node)
    and problem.before.all(
      ((first, second)) => (order.find(first) else 0) < (order.find(second) else 0)
    )
    and (problem.start is none or order.first() == problem.start)
    and (problem.end is none or order.last() == problem.end)
}

// Returns the partial path to the end that's made from this ordinary one.
pub fn turned_off(problem: Problem, path: [Int]) -> List<Int>? {
  end = try problem.end
  if path.last() == end { return path.list() }

  for at, node in reverse path {
    kept = path[..at + 1]
    if can_move(problem, node, end)
        and may_come_next(problem, kept, end)
        and not passes_by_required(problem, kept + [end])
        and leaves_room(problem, kept + [end]) {
      return kept + [end]
    }
  }

  none
}

pub fn passes_by_required(problem: Problem, path: [Int]) -> Bool {
  moves = List.filled_by(path.size - 1, at => (path[at], path[at + 1]))
  inside = path[1..path.size - 1]
  problem.required.any(((from, to)) => {
    (inside.has(from) or inside.has(to)) and not lists(problem, moves, from, to)
  })
}

// Whether, after any one of a path's moves, each of its two nodes could take its required edges
// with at most one more move.
pub fn leaves_room(problem: Problem, path: [Int]) -> Bool {
  for at in 1..path.size {
    (from, to) = (path[at - 1], path[at])
    is_first = problem.start == from or problem.positions.has((from, 0))
    is_last = problem.end == to or problem.positions.has((to, problem.node_count - 1))
    var ways_in: List<List<Edge>> = [[(from, to)]], ways_on: List<List<Edge>> = [[(from, to)]]
    for other in 0..problem.node_count {
      if other != from and (problem.is_loop or not is_first) {
        ways_in.push([(other, from), (from, to)])
      }

      if other != to and (problem.is_loop or not is_last) {
        ways_on.push([(from, to), (to, other)])
      }
    }

    if not ways_in.any(moves => takes_required(problem, moves, from))
        or not ways_on.any(moves => takes_required(problem, moves, to)) {
      return false
    }
  }

  true
}

fn takes_required(problem: Problem, moves: [Edge], node: Int) -> Bool {
  problem.required.all(
    ((from, to)) => (from != node and to != node) or lists(problem, moves, from, to)
  )
}

// Returns the size of the longest partial path that begins with this one, by trying them all.
pub fn longest_size(problem: Problem, path: [Int]) -> Int {
  var longest = path.size
  for node in 0..problem.node_count {
    may_add = if path.last() is some(last) {
      last != problem.end
        and not path.has(node)
        and can_move(problem, last, node)
        and not passes_by_required(problem, path + [node])
        and leaves_room(problem, [last, node])
    } else {
      problem.start is none or problem.start == node
    }

    if may_add and may_come_next(problem, path, node) {
      longest = max(longest, longest_size(problem, path + [node]))
    }
  }

  longest
}
