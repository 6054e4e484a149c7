// Confirms what the balance finds: a group of vertices that need more links than their neighbors
// can take. It shares nothing with the matching that finds the group.

import ./board { Board, open_slots, shown_vertex }
import ./proofs/chains { chain_at, followers_agree, is_head, is_tail }
import ./proofs/sketch { Sketch }
import ./proofs/tour { Tour, passes_through }

pub fn is_crowd(board: Board, is_member: [Bool]) -> Bool {
  require is_member.size == board.vertices.size
  claim if result { board.is_hopeless() }

  var shortfall = 0
  for at, end in board.ends.members {
    invariant shortfall
      == board.ends.members[..at].sum(done => shortfall_at(board, is_member, done))

    proof shown_vertex(board, end)
    need = board.vertices[end].need
    offers = board.open_sides(end).count(side => is_member[board.target(side)])
    prove offers == offers_to(board, is_member, end)
    if is_member[end] { shortfall += need }
    shortfall -= min(need, offers)
  }

  proof only_ends_fall_short(board, is_member)
  prove every tour: Tour {
    if board.allows(tour) { shortfall <= 0 }
  } by {
    loops_fall_short_nowhere(board, is_member, tour)
  }

  shortfall > 0
}

spec fn weight(is_member: [Bool], vertex: Int) -> Int { Int(is_member.get(vertex) else false) }

spec fn offers_to(board: Board, is_member: [Bool], vertex: Int) -> Int {
  board.sides_at(vertex).count(side => weight(is_member, board.wiring().target(side)) == 1)
}

// The links that a vertex needs if it's a member, less those that it can take from members.
spec fn shortfall_at(board: Board, is_member: [Bool], vertex: Int) -> Int {
  opaque

  need = board.sketch().need(vertex)
  (if weight(is_member, vertex) == 1 { need } else { 0 })
    - min(need, offers_to(board, is_member, vertex))
}

// 1 if the loop leaves the group by an open link here, and -1 if it enters it.
spec fn outflow(sketch: Sketch, tour: Tour, is_member: [Bool], vertex: Int) -> Int {
  opaque

  if not is_tail(sketch, tour, vertex) { return 0 }
  weight(is_member, vertex) - weight(is_member, tour.next(vertex))
}

proof fn only_ends_fall_short(board: Board, is_member: [Bool]) {
  spec vertices = range_list(0, board.vertices.size)
  claim board.ends.members.sum(end => shortfall_at(board, is_member, end))
    == vertices.sum(vertex => shortfall_at(board, is_member, vertex))

  ends = vertices.filter(vertex => board.ends.has(vertex))
  prove ends.all_distinct(end => end) and board.ends.members.all_distinct(end => end)
  prove every end in ends { board.ends.members.has(end) }
  prove every end in board.ends.members { vertices[end] == end and ends.has(end) }
  prove is_permutation(board.ends.members, ends)
  prove every vertex in vertices {
    board.ends.has(vertex) or shortfall_at(board, is_member, vertex) == 0
  } by {
    shown_vertex(board, vertex)
  }

  prove ends.sum(end => shortfall_at(board, is_member, end))
    == vertices.sum(vertex => shortfall_at(board, is_member, vertex))
}

proof fn loops_fall_short_nowhere(board: Board, is_member: [Bool], tour: Tour) {
  require board.allows(tour)

  spec vertices = range_list(0, board.vertices.size)
  claim vertices.sum(vertex => shortfall_at(board, is_member, vertex)) <= 0

  sketch = board.sketch()
  followers_agree(board.wiring(), board.history, tour)
  prove every vertex in vertices {
    shortfall_at(board, is_member, vertex)
      <= outflow(sketch, tour, is_member, vertex)
        - outflow(sketch, tour, is_member, tour.previous(vertex))
  } by {
    shortfall_is_bounded(board, is_member, tour, vertex)
  }

  shifting_permutes(tour)
  permutation_sum(
    vertices.map(vertex => tour.previous(vertex)),
    vertices,
    vertex => outflow(sketch, tour, is_member, vertex),
  )
  outflows = vertices.sum(vertex => outflow(sketch, tour, is_member, vertex))
  inflows = vertices.sum(vertex => outflow(sketch, tour, is_member, tour.previous(vertex)))

  // A loop enters the group as often as it leaves it.
  prove inflows == outflows
  prove vertices.sum(
    vertex => outflow(sketch, tour, is_member, vertex)
      - outflow(sketch, tour, is_member, tour.previous(vertex))
  ) == outflows - inflows
}

proof fn shortfall_is_bounded(board: Board, is_member: [Bool], tour: Tour, vertex: Int) {
  require board.allows(tour), board.wiring().has_vertex(vertex)

  spec sketch = board.sketch()
  claim shortfall_at(board, is_member, vertex)
    <= outflow(sketch, tour, is_member, vertex)
      - outflow(sketch, tour, is_member, tour.previous(vertex))

  followers_agree(board.wiring(), board.history, tour)
  chain_at(sketch, tour, vertex)
  passes_through(tour, vertex)
  open_slots(board, vertex)
  sides = board.sides_at(vertex)
  offers = sides.filter(side => weight(is_member, board.wiring().target(side)) == 1)
  is_entered = is_head(sketch, tour, vertex) and weight(is_member, tour.previous(vertex)) == 1
  is_left = is_tail(sketch, tour, vertex) and weight(is_member, tour.next(vertex)) == 1
  prove if is_entered {
    sides.has(tour.entry(vertex)) and offers.has(tour.entry(vertex))
  }

  prove if is_left {
    sides.has(tour.exit(vertex)) and offers.has(tour.exit(vertex))
  }

  prove offers.size >= Int(is_entered) + Int(is_left)
}

proof fn shifting_permutes(tour: Tour) {
  require tour.is_valid()

  spec vertices = range_list(0, tour.wiring.vertex_count)
  claim is_permutation(vertices.map(vertex => tour.previous(vertex)), vertices)

  shifted = vertices.map(vertex => tour.previous(vertex))
  prove every vertex in 0..vertices.size {
    tour.wiring.has_vertex(shifted[vertex])
      and tour.next(shifted[vertex]) == vertex
      and shifted.get(tour.next(vertex)) == vertex
  }

  prove shifted.all_distinct(vertex => vertex)
}
