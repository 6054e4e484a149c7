// Turns every kind of problem into a loop on an undirected board, and reads the answer back.
//
// - A path becomes a loop through one extra node, the hub, which is linked to each node that the
//   path may begin or finish at.
// - A node of a directed graph becomes two vertices, an entrance and an exit, joined by a kept
//   link.
//
// Each solution is then exactly one set of links, however it's rotated or reversed. That's why a
// search that never repeats a set of links never repeats a solution.

import ./board { Board, is_tidy }
import ./problem { Edge, Problem }

pub type Layout {
  // The node that answers are read from: the hub of a path, or the first node of a loop.
  origin: Int,
  has_hub: Bool,
  pub readonly is_split: Bool,
}

pub fn Layout.new(problem: Problem) -> Layout {
  Layout {
    origin: if problem.is_loop { problem.start else 0 } else { problem.node_count },
    has_hub: not problem.is_loop,
    // Direction means nothing with so few nodes, and splitting lets a node's edge to itself be a
    // link.
    is_split: problem.is_directed or problem.node_count <= 1,
  }
}

fn Layout.entrance(self, node: Int) -> Int {
  if @is_split { 2 * node } else { node }
}

fn Layout.exit(self, node: Int) -> Int {
  if @is_split { 2 * node + 1 } else { node }
}

fn Layout.link(self, edge: Edge) -> (Int, Int) { (@exit(edge.0), @entrance(edge.1)) }

// The vertex that the search sets out from.
pub fn Layout.anchor(self) -> Int { @exit(@origin) }

// Returns a board on which the required edges are kept, or none if they can't all be.
pub fn Layout.draw(self, problem: Problem) -> Board? {
  claim if result is some(board) { is_tidy(board.sketch()) }

  node_count = problem.node_count + Int(@has_hub)
  required = problem.keys(problem.required)
  if node_count == 0 or required.has_any(problem.keys(problem.banned)) { return none }

  var fixed = required.map(edge => @link(edge))
  if fixed.any(((a, b)) => a == b) { return none }
  if @is_split {
    for node in 0..node_count { fixed.push((@entrance(node), @exit(node))) }
  }

  var free = problem.allowed_edges().filter(edge => not required.has(edge))
  if @has_hub {
    if problem.start is some(node) { fixed.push(@link((@origin, node))) }
    if problem.end is some(node) { fixed.push(@link((node, @origin))) }
    free.append(@free_hub_edges(problem))
  }

  links = fixed + free.map(edge => @link(edge)).filter(((a, b)) => a != b)
  var board = Board(@entrance(node_count), links)
  for number in 0..fixed.size {
    invariant is_tidy(board.sketch())

    if not board.is_open(2 * number) { return none }
    board.keep(2 * number)
  }

  board
}

// Returns the hub's edges for whichever ends of the path the caller left open.
fn Layout.free_hub_edges(self, problem: Problem) -> List<Edge> {
  if problem.node_count == 0 { return [(@origin, @origin)] }

  // In an undirected graph one edge serves either end, and a second would double each solution.
  has_ways_in = problem.start is none
  has_ways_out = problem.end is none and (@is_split or not has_ways_in)
  var edges = List<Edge>()
  for node in 0..problem.node_count {
    if has_ways_in { edges.push((@origin, node)) }
    if has_ways_out { edges.push((node, @origin)) }
  }

  edges
}

// Returns the nodes in the order that a complete board visits them.
pub fn Layout.read(self, problem: Problem, board: Board) -> List<Int> {
  require board.is_complete()

  first = @entrance(@origin)
  toward = if @is_split { @exit(@origin) } else { board.partners(first)[0] }
  var others = @nodes_among(board.walk(first, toward))
  if not @is_split and is_backward(problem, others) { others.reverse() }
  if not @has_hub { others.insert(0, @origin) }
  others
}

// Returns the longest stretch of an unfinished board that's a partial path.
pub fn Layout.longest_stretch(self, problem: Problem, board: Board) -> List<Int> {
  var longest = List<Int>()
  for end in 0..board.vertices.size {
    [partner] = board.partners(end) else continue
    if @is_split and end % 2 == 1 { continue }

    nodes = @nodes_among([end] + board.walk(end, partner))
    for piece in nodes.split_where(node => @has_hub and node == @origin) {
      first = if problem.start is some(start) { piece.find(start) else continue } else { 0 }
      if piece.size - first > longest.size and piece.first() != problem.end {
        longest = piece[first..].list()
      }
    }
  }

  longest
}

fn Layout.nodes_among(self, take vertices: List<Int>) -> List<Int> {
  if not @is_split { return vertices }
  vertices.filter_map(vertex => if vertex % 2 == 0 { vertex / 2 } else { none })
}

// Where nothing else settles the direction, the lower of the origin's two neighbors comes first.
fn is_backward(problem: Problem, others: [Int]) -> Bool {
  (first, last) = (others[0], others[others.size - 1])
  if not problem.is_loop and problem.start is some(start) { return first != start }
  if problem.end is some(end) { return last != end }
  first > last
}
