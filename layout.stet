// Turns every kind of problem into a loop on an undirected board, and reads the answer back.
//
// - A path becomes a loop through one extra node, the hub, which is linked to each node that the
//   path may begin or finish at.
// - A node of a directed graph becomes two vertices, an entrance and an exit, joined by a kept
//   link.
//
// Each solution is then exactly one set of links, however it's rotated or reversed. That's why a
// search that never repeats a set of links never repeats a solution.

part proofs/layout

import ./board { Board, dropped_link_is_unused, is_tidy }
import ./order_rules { comes_before, is_in_order, whole_path_keeps_order }
import ./outline { is_forward }
import ./problem { Edge, Problem, max_nodes }
import ./proofs/rings {
  can_trace, has_link, is_reverse, is_ring, is_simple, item_after, item_before,
  linked_ring_is_traced, links_of, place_in, shown_ring_is_allowed, shown_ring_is_alone, shows_ring,
  sits_between, taken_link_is_used, takes, tour_along, tour_at,
}
import ./proofs/sketch { Wiring }
import ./proofs/tour { Tour }
import ./solution { is_move, is_solution, move_count, reverse_route, reversed_route }
import ./spelling { reversing_twice }
import ./timekeeper { Timekeeper }
import ./timetable { Timetable }

// A node of the problem, its hub, or the number of both.
type Node = Int where 0 <= it <= max_nodes + 1

pub type Layout {
  // The node that answers are read from: the hub of a path, or the first node of a loop.
  origin: Node,
  has_hub: Bool,
  pub readonly is_split: Bool,
}

pub fn Layout.new(problem: Problem) -> Layout {
  proved require problem.is_well_formed()
  claim result.fits(problem)

  Layout {
    origin: if problem.is_loop { problem.start else 0 } else { problem.node_count },
    has_hub: not problem.is_loop,
    // Direction means nothing with so few nodes, and splitting lets a node's edge to itself be a
    // link.
    is_split: problem.is_directed or problem.node_count <= 1,
  }
}

fn Layout.entrance(self, node: Node) -> Int {
  if @is_split { 2 * node } else { node }
}

fn Layout.exit(self, node: Node) -> Int {
  if @is_split { 2 * node + 1 } else { node }
}

inline fn Layout.link(self, edge: Edge) -> (Int, Int) { (@exit(edge.0), @entrance(edge.1)) }

// The vertex that the search sets out from.
pub fn Layout.anchor(self) -> Int { @exit(@origin) }

// The number of nodes, counting the hub.
fn Layout.size(self, problem: Problem) -> Int { problem.node_count + Int(@has_hub) }

// Returns how many more open links lead into a split board's last node than out of it, or the other
// way round. They aren't counted as one-way when choosing whether to have an outline.
//
// A path's last node is its hub. If just one end is given, nearly all of the hub's links are
// one-way, which says nothing about the graph. A loop has no hub, so there it's just the node with
// the highest number. That's counted all the same, since whether a loop has an outline decides its
// steps and the order of its solutions.
pub fn Layout.lopsided_links(self, board: Board) -> Size {
  proved require @is_split and board.wiring().has_vertex(@anchor())

  (entrance, exit) = (board.vertices.size - 2, board.vertices.size - 1)
  (board.open_sides(entrance).size - board.open_sides(exit).size).abs()
}

// Returns a board on which the required edges are kept, or none if they can't all be.
pub fn Layout.draw(self, problem: Problem) -> Board? {
  proved require @fits(problem)

  // The board allows a loop for every solution.
  claim every order: List<Int> {
    if is_solution(problem, order) {
      result is some(board)
        and @can_trace(board.wiring(), order)
        and board.allows(@tour(board.wiring(), order))
        and (not @is_split or is_forward(@tour(board.wiring(), order)))
    }
  }

  claim if result is some(board) {
    is_tidy(board.sketch()) and @has_wiring(problem, board.wiring())
  }

  if @has_contradiction(problem) { return none }

  required = problem.keys(problem.required)
  fixed = @fixed_links(problem, required)
  links = fixed + @free_links(problem, required)
  proof links_are_listed(self, problem, fixed, links[fixed.size..])
  var board = Board(@entrance(@size(problem)), links)
  spec wiring = board.wiring()
  proof board_has_solutions(self, problem, board, links, fixed.size)
  for number in 0..fixed.size {
    invariant every change in board.history {
      if change is :kept(side, _, _) { side < 2 * number and side % 2 == 0 }
    }

    invariant every order: List<Int> {
      if is_solution(problem, order) { board.allows(@tour(wiring, order)) }
    }

    if not board.is_open(2 * number) {
      proof dropped_link_is_unused(board, 2 * number)
      return none
    }

    board.keep(2 * number)
  }

  board
}

// Returns none for a problem without order rules, which is searched as if there were no such thing.
pub fn Layout.timekeeper(self, problem: Problem) -> Timekeeper? {
  proved require @fits(problem)
  claim if result is some(timekeeper) { timekeeper.fits(@vertex_count(problem)) }

  // It admits the loop of every solution.
  claim every order: List<Int> {
    every wiring: Wiring {
      if result is some(timekeeper) and is_solution(problem, order) and @can_trace(wiring, order) {
        timekeeper.admits(@tour(wiring, order))
      }
    }
  }

  if not problem.has_order_rules() { return none }

  // The endpoints, and the way through a split origin, say which way round the loop goes.
  var places = problem.positions.map(((node, position)) => @placing(node, position))
  if problem.start is some(node) { places.push(@placing(node, 0)) }
  if problem.end is some(node) { places.push(@placing(node, problem.node_count - 1)) }
  if @is_split { places.push((@exit(@origin), 1)) }

  before = problem.before.map(((first, second)) => (@entrance(first), @entrance(second)))
  timetable = Timetable { size: @entrance(@size(problem)), places, before }
  prove every order: List<Int> {
    every wiring: Wiring {
      if is_solution(problem, order) and @can_trace(wiring, order) {
        timetable.is_kept_by(@tour(wiring, order))
          and @tour(wiring, order).place(@entrance(@origin)) == 0
      }
    }
  } by {
    solution_has_places(self, problem, order, wiring)
  }

  Timekeeper(@entrance(@origin), timetable)
}

// Returns a node's vertex, and the place on the loop that goes with a position in a solution.
fn Layout.placing(self, node: Node, position: Node) -> (Int, Int) {
  proved require position <= max_nodes

  (@entrance(node), @entrance(position + Int(@has_hub)))
}

fn Layout.has_contradiction(self, problem: Problem) -> Bool {
  proved require @fits(problem)
  claim result == not @is_consistent(problem)

  banned = problem.keys(problem.banned)
  @size(problem) == 0
    or problem.required.any(edge => banned.has(problem.key(edge)) or not @can_link(problem, edge))
    or (problem.node_count > 1 and problem.start is not none and problem.start == problem.end)
}

// An edge from a node to itself can only be used if there's no other node.
fn Layout.can_link(self, problem: Problem, edge: Edge) -> Bool {
  edge.0 != edge.1 or @size(problem) == 1
}

// Returns the links that every solution uses.
fn Layout.fixed_links(self, problem: Problem, required: Set<Edge>) -> List<(Int, Int)> {
  proved require @fits(problem) and has_keys(problem, required)
  claim result.all_distinct(link => link)
  claim every link: (Int, Int) { result.has(link) == @is_fixed_link(problem, link) }

  var fixed = @links(problem, required.keys())
  if @is_split { fixed.append(@inner_links(problem)) }

  var hub_edges = List<Edge>()
  if @has_hub and problem.start is some(node) { hub_edges.push((@origin, node)) }
  if @has_hub and problem.end is some(node) { hub_edges.push((node, @origin)) }
  fixed + @links(problem, hub_edges)
}

// Returns the link from each node's entrance to its exit.
fn Layout.inner_links(self, problem: Problem) -> List<(Int, Int)> {
  proved require @fits(problem) and @is_split
  claim result.all_distinct(link => link)
  claim every link: (Int, Int) { result.has(link) == @is_inner_link(problem, link) } by {
    prove if @is_inner_link(problem, link) { result[link.0 / 2] == link }
  }

  List.filled_by(@size(problem), node => (@entrance(node), @exit(node)))
}

// Returns the links that are left for the search to decide.
fn Layout.free_links(self, problem: Problem, required: Set<Edge>) -> List<(Int, Int)> {
  proved require @fits(problem) and has_keys(problem, required)
  claim result.all_distinct(link => link)
  claim every link: (Int, Int) { result.has(link) == @is_free_link(problem, link) }

  var free =
    problem.allowed_edges().filter(edge => not required.has(edge) and @can_link(problem, edge))
  if @has_hub { free.append(@free_hub_edges(problem)) }
  prove every edge: Edge { free.has(edge) == @is_free_edge(problem, edge) }
  @links(problem, free)
}

fn Layout.links(self, problem: Problem, edges: [Edge]) -> List<(Int, Int)> {
  proved require problem.is_well_formed() and edges.all_distinct(edge => edge)
  proved require every edge in edges {
    0 <= edge.0 <= problem.node_count and 0 <= edge.1 <= problem.node_count
  }

  claim result.all_distinct(link => link)
  claim every link: (Int, Int) {
    result.has(link) == (@is_edge(link) and edges.has(@edge_of(link)))
  }

  edges.map(edge => @link(edge))
}

// Returns the hub's edges for whichever ends of the path the caller left open.
fn Layout.free_hub_edges(self, problem: Problem) -> List<Edge> {
  proved require @fits(problem) and @has_hub
  claim result.all_distinct(edge => edge)
  claim every edge: Edge { result.has(edge) == @is_free_hub_edge(problem, edge) }

  if problem.node_count == 0 { return [(@origin, @origin)] }

  // In an undirected graph one edge serves either end, and a second would double each solution.
  has_ways_in = problem.start is none
  has_ways_out = problem.end is none and (@is_split or not has_ways_in)
  var edges = List<Edge>()
  for node in 0..problem.node_count {
    invariant every edge: Edge {
      edges.has(edge) == (@is_free_hub_edge(problem, edge) and min(edge.0, edge.1) < node)
    }

    if not @is_split and (problem.start == node or problem.end == node) { continue }
    if has_ways_in { edges.push((@origin, node)) }
    if has_ways_out { edges.push((node, @origin)) }
  }

  edges
}

// Returns the nodes in the order that a complete board visits them. If either direction would do
// but for the order rules, it's the usual one unless that breaks them.
pub fn Layout.read(self, problem: Problem, board: Board) -> List<Int> {
  require board.is_complete()
  proved require @fits(problem) and @has_wiring(problem, board.wiring())

  first = @entrance(@origin)
  toward = if @is_split {
    @exit(@origin)
  } else {
    board.partners(first).first() else panic("the board is complete")
  }

  var others = @nodes_among(board.walk(first, toward))
  if not @is_split and is_backward(problem, others) { others.reverse() }
  if not @has_hub { others.insert(0, @origin) }
  if problem.is_reversible() and not is_in_order(problem, others) {
    return reverse_route(problem, others)
  }

  others
}

// Whether a board's kept links are just the moves of this order. `read` is unproved, so this is
// what shows that the search has finished with that solution and no other.
pub fn Layout.is_shown(self, board: Board, order: [Int]) -> Bool {
  proved require @ring(order).size == board.vertices.size and board.vertices.size >= 2
  proved require every vertex in @ring(order) { board.wiring().has_vertex(vertex) }
  claim if result { shows_ring(board.sketch(), @ring(order)) }

  size = board.vertices.size
  spec ring = @ring(order)
  var previous = @vertex_at(order, size - 1), vertex = @vertex_at(order, 0)
  for at in 0..size {
    invariant at == size or (vertex == ring[at] and previous == item_before(ring, at))
    invariant every done in 0..at {
      sits_between(board.sketch(), ring[done], item_before(ring, done), item_after(ring, done))
    }

    next = @vertex_at(order, if at + 1 < size { at + 1 } else { 0 })
    [a, b] = board.partners(vertex) else return false
    if (a, b) != (previous, next) and (a, b) != (next, previous) { return false }
    (previous, vertex) = (vertex, next)
  }

  true
}

fn Layout.vertex_at(self, order: [Int], at: Int) -> Int {
  proved require 0 <= at < @ring(order).size and 0 <= @ring(order)[at] <= 1 << 56
  claim result == @ring(order)[at]

  position = (if @is_split { at / 2 } else { at }) - Int(@has_hub)
  node = if position < 0 { @origin } else { order[position] }
  if @is_split { 2 * node + at % 2 } else { node }
}

// Returns the longest stretch of an unfinished board that's a partial path.
pub fn Layout.longest_stretch(self, problem: Problem, board: Board) -> List<Int> {
  proved require @fits(problem) and @has_wiring(problem, board.wiring())
  claim every node in result { problem.has_node(node) }

  var longest = List<Int>()
  for end in 0..board.vertices.size {
    invariant every node in longest { problem.has_node(node) }

    [partner] = board.partners(end) else continue
    if @is_split and end % 2 == 1 { continue }

    nodes = @nodes_among([end] + board.walk(end, partner))
    for piece in nodes.split_where(node => @has_hub and node == @origin) {
      invariant every node in longest { problem.has_node(node) }

      first = if problem.start is some(start) { piece.find(start) else continue } else { 0 }
      if piece.size - first > longest.size and piece.first() != problem.end {
        longest = piece[first..].list()
      }
    }
  }

  longest
}

// Returns the stretches that are tied to position 0, one for each way that the origin may be left.
// They're partial paths, apart from the order rules.
pub fn Layout.openings(self, problem: Problem, board: Board) -> List<List<Int>> {
  proved require @fits(problem) and @has_wiring(problem, board.wiring())
  claim every opening in result {
    every node in opening { problem.has_node(node) }
  }

  first = @entrance(@origin)
  var openings = List<List<Int>>()
  for toward in board.partners(first) {
    if @is_split and toward != @exit(@origin) { continue }

    nodes = @nodes_among(board.walk(first, toward))
    if not @has_hub {
      openings.push([@origin] + nodes)
    } else if nodes.first() != problem.end
        and (problem.start is none or nodes.first() == problem.start) {
      openings.push(nodes)
    }
  }

  openings
}

fn Layout.nodes_among(self, take vertices: List<Int>) -> List<Int> {
  if not @is_split { return vertices }
  vertices.filter_map(vertex => if vertex % 2 == 0 { vertex / 2 } else { none })
}

// Where nothing else settles the direction, the lower of the origin's two neighbors comes first.
fn is_backward(problem: Problem, others: [Int]) -> Bool {
  (some(first), some(last)) = (others.first(), others.last()) else panic("the origin has neighbors")
  if not problem.is_loop and problem.start is some(start) { return first != start }
  if problem.end is some(end) { return last != end }
  first > last
}
