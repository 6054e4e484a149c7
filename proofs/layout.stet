// Why each solution is a loop on the board, and no two links of the board stand for one edge.

part of layout

pub spec fn Layout.fits(self, problem: Problem) -> Bool {
  problem.is_well_formed()
    and @has_hub == not problem.is_loop
    and @origin == (if problem.is_loop { problem.start else 0 } else { problem.node_count })
    and @is_split == (problem.is_directed or problem.node_count <= 1)
}

spec fn Layout.nodes_of(self, order: [Int]) -> [Int] {
  if @has_hub { [@origin] + order } else { order }
}

// The vertices that a solution goes through.
pub spec fn Layout.ring(self, order: [Int]) -> [Int] {
  opaque

  claim result.size == @nodes_of(order).size * if @is_split { 2 } else { 1 }
  claim every at, vertex in result {
    vertex == if @is_split { 2 * @nodes_of(order)[at / 2] + at % 2 } else { @nodes_of(order)[at] }
  }

  nodes = @nodes_of(order)
  if not @is_split { return nodes }
  range_list(0, 2 * nodes.size).map(at => 2 * (nodes.get(at / 2) else 0) + at % 2)
}

pub spec fn Layout.tour(self, wiring: Wiring, order: [Int]) -> Tour {
  tour_along(wiring, @ring(order))
}

pub spec fn Layout.can_trace(self, wiring: Wiring, order: [Int]) -> Bool {
  can_trace(wiring, @ring(order))
}

pub spec fn Layout.has_wiring(self, problem: Problem, wiring: Wiring) -> Bool {
  wiring.vertex_count == @vertex_count(problem)
    and wiring.vertex_count >= 2
    and (problem.node_count < 2 or is_simple(wiring))
}

spec fn Layout.node_total(self, problem: Problem) -> Int { problem.node_count + Int(@has_hub) }

spec fn Layout.vertex_count(self, problem: Problem) -> Int {
  if @is_split { 2 * @node_total(problem) } else { @node_total(problem) }
}

spec fn Layout.is_consistent(self, problem: Problem) -> Bool {
  @node_total(problem) > 0
    and (every edge in problem.required {
      not problem.lists(problem.banned, edge) and (edge.0 != edge.1 or @node_total(problem) == 1)
    })
    and (problem.node_count <= 1 or problem.start is none or problem.start != problem.end)
}

// Whether a link goes from an exit to an entrance.
spec fn Layout.is_edge(self, link: (Int, Int)) -> Bool {
  link.0 >= 0 and link.1 >= 0 and (not @is_split or (link.0 % 2 == 1 and link.1 % 2 == 0))
}

spec fn Layout.edge_of(self, link: (Int, Int)) -> (Int, Int) {
  if @is_split { (link.0 / 2, link.1 / 2) } else { link }
}

spec fn is_key(problem: Problem, edge: (Int, Int)) -> Bool {
  problem.is_directed or edge.0 <= edge.1
}

spec fn has_keys(problem: Problem, required: Set<Edge>) -> Bool {
  every key: Edge {
    required.has(key) == (is_key(problem, key) and problem.lists(problem.required, key))
  }
}

spec fn Layout.is_fixed_edge(self, problem: Problem, edge: (Int, Int)) -> Bool {
  (is_key(problem, edge) and problem.lists(problem.required, edge))
    or (@has_hub and edge.0 == @origin and problem.start == edge.1)
    or (@has_hub and edge.1 == @origin and problem.end == edge.0)
}

spec fn Layout.is_free_edge(self, problem: Problem, edge: (Int, Int)) -> Bool {
  (@has_hub and @is_free_hub_edge(problem, edge))
    or (is_key(problem, edge)
      and problem.lists(problem.edges, edge)
      and not problem.lists(problem.banned, edge)
      and not problem.lists(problem.required, edge)
      and (edge.0 != edge.1 or @node_total(problem) == 1))
}

spec fn Layout.is_free_hub_edge(self, problem: Problem, edge: (Int, Int)) -> Bool {
  if problem.node_count == 0 { return edge == (@origin, @origin) }
  node = min(edge.0, edge.1)
  if not problem.has_node(node)
      or (not @is_split and (problem.start == node or problem.end == node)) {
    return false
  }

  (edge.0 == @origin and problem.start is none)
    or (edge.1 == @origin and problem.end is none and (@is_split or problem.start is not none))
}

spec fn Layout.is_fixed_link(self, problem: Problem, link: (Int, Int)) -> Bool {
  opaque

  (@is_edge(link) and @is_fixed_edge(problem, @edge_of(link))) or @is_inner_link(problem, link)
}

spec fn Layout.is_inner_link(self, problem: Problem, link: (Int, Int)) -> Bool {
  @is_split and 0 <= link.0 < @vertex_count(problem) and link.0 % 2 == 0 and link.1 == link.0 + 1
}

spec fn Layout.is_free_link(self, problem: Problem, link: (Int, Int)) -> Bool {
  opaque

  @is_edge(link) and @is_free_edge(problem, @edge_of(link))
}

spec fn Layout.is_link(self, problem: Problem, link: (Int, Int)) -> Bool {
  @is_fixed_link(problem, link) or @is_free_link(problem, link)
}

proof fn link_is_proper(layout: Layout, problem: Problem, link: (Int, Int)) {
  require layout.fits(problem), layout.is_consistent(problem), layout.is_link(problem, link)
  claim link.0 != link.1
    and 0 <= link.0 < layout.vertex_count(problem)
    and 0 <= link.1 < layout.vertex_count(problem)
  claim not (layout.is_fixed_link(problem, link) and layout.is_free_link(problem, link))
  claim layout.node_total(problem) == 1 or not layout.is_link(problem, (link.1, link.0))
}

spec fn Layout.lists_links(self, problem: Problem, links: [(Int, Int)]) -> Bool {
  links.all_distinct(link => link)
    and (every link in links { @is_link(problem, link) })
    and every link: (Int, Int) { links.has(link) == @is_link(problem, link) }
}

proof fn links_are_listed(
  layout: Layout,
  problem: Problem,
  fixed: [(Int, Int)],
  free: [(Int, Int)],
) {
  require layout.fits(problem), layout.is_consistent(problem)
  require fixed.all_distinct(link => link),
    every link: (Int, Int) { fixed.has(link) == layout.is_fixed_link(problem, link) }
  require free.all_distinct(link => link),
    every link: (Int, Int) { free.has(link) == layout.is_free_link(problem, link) }
  require every link in fixed { layout.is_fixed_link(problem, link) }
  require every link in free { layout.is_free_link(problem, link) }
  claim layout.lists_links(problem, fixed + free)
  claim every link in fixed + free {
    link.0 != link.1
      and 0 <= link.0 < layout.vertex_count(problem)
      and 0 <= link.1 < layout.vertex_count(problem)
  }

  // No link is both fixed and free, so joining the lists repeats none.
  prove every link in fixed + free {
    link.0 != link.1
      and 0 <= link.0 < layout.vertex_count(problem)
      and 0 <= link.1 < layout.vertex_count(problem)
      and not (fixed.has(link) and free.has(link))
  } by {
    link_is_proper(layout, problem, link)
  }
}

pub proof fn solution_has_ring(layout: Layout, problem: Problem, order: [Int]) {
  require layout.fits(problem), is_solution(problem, order)

  spec ring = layout.ring(order)
  claim is_ring(ring, layout.vertex_count(problem)) and order.size == problem.node_count
  claim ring.size >= (if layout.is_split { 2 } else { 3 })
    and ring[0] == layout.entrance(layout.origin)

  nodes = layout.nodes_of(order)

  prove is_ring(nodes, layout.node_total(problem))
  if layout.is_split {
    prove every vertex in 0..ring.size { ring.has(vertex) } by {
      prove ring[2 * place_in(nodes, vertex / 2) + vertex % 2] == vertex
    }
  }
}

spec fn move_at(ring: [Int], at: Int) -> (Int, Int) { (ring.get(at) else -1, item_after(ring, at)) }

spec fn Layout.offers(self, problem: Problem, edge: (Int, Int)) -> Bool {
  @is_fixed_edge(problem, edge) or @is_free_edge(problem, edge)
}

proof fn move_is_offered(layout: Layout, problem: Problem, order: [Int], at: Int) {
  require layout.fits(problem), is_solution(problem, order), 0 <= at < layout.nodes_of(order).size

  spec move = move_at(layout.nodes_of(order), at)
  claim move.0 >= 0 and move.1 >= 0
  claim layout.offers(problem, move)
    or (not layout.is_split and layout.offers(problem, (move.1, move.0)))
}

proof fn fixed_edge_is_a_move(layout: Layout, problem: Problem, order: [Int], edge: (Int, Int)) {
  require layout.fits(problem), is_solution(problem, order), layout.is_fixed_edge(problem, edge)

  spec nodes = layout.nodes_of(order)
  claim any at in 0..nodes.size {
    move_at(nodes, at) == edge or (not layout.is_split and move_at(nodes, at) == (edge.1, edge.0))
  }

  if problem.lists(problem.required, edge) {
    prove any at in 0..move_count(problem, order) { is_move(problem, order, at, edge) }
  }
}

// On a split board, a ring alternates between going through a node and along an edge.
proof fn split_moves(layout: Layout, order: [Int], at: Int) {
  require layout.is_split, 0 <= at < layout.nodes_of(order).size

  spec ring = layout.ring(order)
  spec move = move_at(layout.nodes_of(order), at)
  claim move_at(ring, 2 * at) == (2 * move.0, 2 * move.0 + 1)
  claim move_at(ring, 2 * at + 1) == (2 * move.0 + 1, 2 * move.1)
}

proof fn move_has_link(
  layout: Layout,
  problem: Problem,
  order: [Int],
  links: [(Int, Int)],
  at: Int,
) {
  require layout.fits(problem), is_solution(problem, order), layout.lists_links(problem, links)
  require 0 <= at < layout.ring(order).size
  claim has_link(links, layout.ring(order), at)

  move = move_at(layout.ring(order), at)
  if layout.is_split {
    move_is_offered(layout, problem, order, at / 2)
  } else {
    move_is_offered(layout, problem, order, at)
  }

  prove layout.is_link(problem, move)
    or (not layout.is_split and layout.is_link(problem, (move.1, move.0)))
}

proof fn fixed_link_is_taken(
  layout: Layout,
  problem: Problem,
  order: [Int],
  links: [(Int, Int)],
  link: (Int, Int),
) {
  require layout.fits(problem), is_solution(problem, order), layout.lists_links(problem, links)
  require layout.is_fixed_link(problem, link)
  claim takes(links, layout.ring(order), link)

  (ring, nodes) = (layout.ring(order), layout.nodes_of(order))
  solution_has_ring(layout, problem, order)
  link_is_proper(layout, problem, link)
  unfold layout.is_fixed_link(problem, link)
  if not layout.is_edge(link) {} else if layout.is_split {
    fixed_edge_is_a_move(layout, problem, order, layout.edge_of(link))
    prove every at in 0..nodes.size {
      if move_at(nodes, at) == layout.edge_of(link) { takes(links, ring, link) }
    } by {
      split_moves(layout, order, at)
    }
  }
}

proof fn board_has_solutions(
  layout: Layout,
  problem: Problem,
  board: Board,
  links: [(Int, Int)],
  fixed_count: Int,
) {
  require layout.fits(problem), layout.is_consistent(problem), layout.lists_links(problem, links)
  require board.history.is_empty(),
    board.wiring().has_links(links),
    board.vertices.size == layout.vertex_count(problem)
  require 0 <= fixed_count <= links.size,
    every number in 0..fixed_count { layout.is_fixed_link(problem, links[number]) }

  spec wiring = board.wiring()
  claim layout.has_wiring(problem, wiring)
  claim every order: List<Int> {
    if is_solution(problem, order) {
      layout.can_trace(wiring, order)
        and board.allows(layout.tour(wiring, order))
        and (not layout.is_split or is_forward(layout.tour(wiring, order)))
        and every number in 0..fixed_count { layout.tour(wiring, order).uses(2 * number) }
    }
  } by {
    solution_is_traced(layout, problem, order, wiring, fixed_count)
    if layout.is_split { split_ring_is_forward(layout, order, wiring) }
  }

  prove links_of(wiring) == links
  if problem.node_count >= 2 {
    prove every link in links { not links.has((link.1, link.0)) } by {
      link_is_proper(layout, problem, link)
    }
  }
}

proof fn solution_is_traced(
  layout: Layout,
  problem: Problem,
  order: [Int],
  wiring: Wiring,
  fixed_count: Int,
) {
  require layout.fits(problem),
    is_solution(problem, order),
    layout.lists_links(problem, links_of(wiring))
  require wiring.is_valid(), wiring.vertex_count == layout.vertex_count(problem)
  require 0 <= fixed_count <= links_of(wiring).size,
    every number in 0..fixed_count { layout.is_fixed_link(problem, links_of(wiring)[number]) }
  claim layout.can_trace(wiring, order) and layout.tour(wiring, order).follows(wiring, [])
  claim every number in 0..fixed_count { layout.tour(wiring, order).uses(2 * number) }

  (ring, links) = (layout.ring(order), links_of(wiring))
  solution_has_ring(layout, problem, order)
  prove every at in 0..ring.size { has_link(links, ring, at) } by {
    move_has_link(layout, problem, order, links, at)
  }

  linked_ring_is_traced(wiring, ring)
  prove every number in 0..fixed_count { layout.tour(wiring, order).uses(2 * number) } by {
    fixed_link_is_taken(layout, problem, order, links, links[number])
    taken_link_is_used(wiring, ring, number)
  }
}

proof fn split_ring_is_forward(layout: Layout, order: [Int], wiring: Wiring) {
  require layout.is_split, layout.can_trace(wiring, order)
  claim is_forward(layout.tour(wiring, order))

  // Each entrance is at an even place on the ring, with its exit just after it.
  (ring, tour) = (layout.ring(order), layout.tour(wiring, order))
  prove every vertex in 0..wiring.vertex_count {
    vertex % 2 == 1 or tour.next(vertex) == vertex + 1
  } by {
    prove ring[place_in(ring, vertex)] == vertex
    split_moves(layout, order, place_in(ring, vertex) / 2)
  }
}

// A board that shows one solution allows the loop of that one, and of no other.
pub proof fn shown_solution_is_alone(layout: Layout, problem: Problem, board: Board, order: [Int]) {
  require layout.fits(problem),
    layout.has_wiring(problem, board.wiring()),
    is_solution(problem, order)
  require layout.can_trace(board.wiring(), order), shows_ring(board.sketch(), layout.ring(order))

  spec wiring = board.wiring()
  claim problem.node_count < 2 or board.allows(layout.tour(wiring, order))
  claim every other: List<Int> {
    if is_solution(problem, other)
        and layout.can_trace(wiring, other)
        and board.allows(layout.tour(wiring, other)) {
      other == order
    }
  } by {
    shown_ring_is_alone(wiring, board.history, layout.ring(order), layout.ring(other))
    rings_tell_solutions_apart(layout, problem, order, other)
  }

  if problem.node_count >= 2 {
    shown_ring_is_allowed(wiring, board.history, layout.ring(order))
  }
}

proof fn rings_tell_solutions_apart(layout: Layout, problem: Problem, a: [Int], b: [Int]) {
  require layout.fits(problem), is_solution(problem, a), is_solution(problem, b)

  spec first = layout.ring(a)
  spec second = layout.ring(b)
  claim if first == second { a == b }
  claim not is_reverse(first, second)

  prove every at in 0..a.size {
    if first == second { a[at] == b[at] }
  } by {
    place = (at + Int(layout.has_hub)) * if layout.is_split { 2 } else { 1 }
    prove first[place] == second[place]
  }

  // A loop has only one direction that's standard.
  if is_reverse(first, second) and not layout.is_split {
    prove every at in 0..a.size { b[at] == reversed_route(problem, a)[at] } by {
      place = at + Int(layout.has_hub)
      prove place == 0 or second[place] == first[first.size - place]
    }

    prove b == reversed_route(problem, a)
    reversing_twice(problem, a)
  }
}

pub proof fn tiny_problem_has_one_solution(problem: Problem, a: [Int], b: [Int]) {
  require is_solution(problem, a), is_solution(problem, b)
  claim problem.node_count >= 2 or a == b
}

// The loop of a solution has each node at the place that goes with its position.
proof fn solution_has_places(layout: Layout, problem: Problem, order: [Int], wiring: Wiring) {
  require layout.fits(problem), is_solution(problem, order), layout.can_trace(wiring, order)

  spec tour = layout.tour(wiring, order)
  spec scale = if layout.is_split { 2 } else { 1 }
  claim tour.place(layout.entrance(layout.origin)) == 0
  claim not layout.is_split or tour.place(layout.exit(layout.origin)) == 1
  claim every at, node in order {
    tour.place(scale * node) == scale * (at + Int(layout.has_hub))
  } by {
    tour_at(wiring, layout.ring(order), scale * (at + Int(layout.has_hub)))
  }

  claim every rule in problem.positions { order.get(rule.1) == rule.0 }
  claim every rule in problem.before { tour.place(scale * rule.0) < tour.place(scale * rule.1) }

  whole_path_keeps_order(problem, order)
  tour_at(wiring, layout.ring(order), 0)
}
