// Why no loop gets through a barrier, or round a bridge. Each proof follows a loop to where it
// would have to cross one.

part of barriers

spec fn region(regions: [u8], vertex: Int) -> u8 { regions.get(vertex) else 0 }

spec fn is_open_at(sketch: Sketch, vertex: Int, side: Int) -> Bool {
  sketch.wiring.source(side) == vertex and sketch.is_open(side)
}

spec fn stays_trapped(sketch: Sketch, regions: [u8], end: Int) -> Bool {
  sketch.need(end) <= 0 or region(regions, end) != 1 or every side in 0..sketch.wiring.owners.size {
    if is_open_at(sketch, end, side) {
      region(regions, sketch.far_end(sketch.wiring.target(side))) == 1
    }
  }
}

spec fn is_on_chain(sketch: Sketch, end: Int, vertex: Int) -> Bool {
  vertex == end or vertex == sketch.far_end(end)
}

spec fn is_sealed_at(
  sketch: Sketch,
  regions: [u8],
  number: u8,
  gate: Int,
  tip: Int,
  end: Int,
) -> Bool {
  if sketch.need(end) <= 0 or region(regions, end) != number { return true }
  region(regions, sketch.far_end(end)) == number and every side in 0..sketch.wiring.owners.size {
    other = sketch.wiring.target(side)
    if is_open_at(sketch, end, side) {
      region(regions, other) == number
        or is_on_chain(sketch, gate, other)
        or is_on_chain(sketch, tip, other)
    }
  }
}

spec fn is_pocket(
  sketch: Sketch,
  regions: [u8],
  number: u8,
  gate: Int,
  tip: Int,
  member: Int,
) -> Bool {
  sketch.wiring.has_vertex(gate)
    and sketch.need(gate) > 0
    and sketch.wiring.has_vertex(tip)
    and sketch.need(tip) > 0
    and region(regions, tip) != number
    and sketch.wiring.has_vertex(member)
    and sketch.need(member) > 0
    and region(regions, member) == number
    and every end in 0..sketch.wiring.vertex_count {
      is_sealed_at(sketch, regions, number, gate, tip, end)
    }
}

spec fn leads_into(sketch: Sketch, regions: [u8], end: Int, number: u8) -> Bool {
  any side in 0..sketch.wiring.owners.size {
    is_open_at(sketch, end, side) and region(regions, sketch.wiring.target(side)) == number
  }
}

spec fn tail_of(sketch: Sketch, tour: Tour, end: Int) -> Int {
  if is_tail(sketch, tour, end) { end } else { sketch.far_end(end) }
}

// The vertices that the loop goes on to, from this end of a chain and from the other.
spec fn beyond(sketch: Sketch, tour: Tour, end: Int) -> (Int, Int) {
  far = sketch.far_end(end)
  if is_tail(sketch, tour, end) {
    (tour.next(end), tour.previous(far))
  } else {
    (tour.previous(end), tour.next(far))
  }
}

proof fn beyond_is_linked(board: Board, regions: [u8], end: Int) {
  require board.wiring().has_vertex(end), board.sketch().need(end) > 0

  spec sketch = board.sketch()
  claim every tour: Tour {
    if board.allows(tour) {
      leads_into(sketch, regions, end, region(regions, beyond(sketch, tour, end).0))
        and leads_into(
          sketch,
          regions,
          sketch.far_end(end),
          region(regions, beyond(sketch, tour, end).1),
        )
    }
  } by {
    followers_agree(board.wiring(), board.history, tour)
    chain_at(sketch, tour, end)
    passes_through(tour, end)
    passes_through(tour, sketch.far_end(end))
  }
}

// The tail of the chain that comes after this one's.
spec fn next_tail(sketch: Sketch, tour: Tour, tail: Int) -> Int { sketch.far_end(tour.next(tail)) }

proof fn next_tail_is_nearer(sketch: Sketch, tour: Tour, tail: Int, goal: Int) {
  require agrees(sketch, tour), is_tail(sketch, tour, tail), is_tail(sketch, tour, goal)

  spec next = next_tail(sketch, tour, tail)
  claim is_tail(sketch, tour, next) and sketch.far_end(next) == tour.next(tail)
  claim tail == goal or 0 <= tour.distance(next, goal) < tour.distance(tail, goal)

  chain_at(sketch, tour, tail)
  passes_through(tour, tail)
  comes_first(sketch, tour, tour.next(tail), goal)
}

// On its way from a marked tail to one that isn't, the loop leaves the marked ones at this tail.
spec fn crossing(sketch: Sketch, tour: Tour, marks: [Bool], from: Int, goal: Int) -> Int {
  opaque

  require agrees(sketch, tour), is_tail(sketch, tour, from), is_tail(sketch, tour, goal)
  require marks.get(from) == true, marks.get(goal) != true
  decreases tour.distance(from, goal)
  claim is_tail(sketch, tour, result) and tour.distance(result, goal) <= tour.distance(from, goal)
  claim marks.get(result) == true and marks.get(next_tail(sketch, tour, result)) != true

  next_tail_is_nearer(sketch, tour, from, goal)
  next = next_tail(sketch, tour, from)
  if marks.get(next) == true { crossing(sketch, tour, marks, next, goal) } else { from }
}

proof fn no_loop_leaves_trap(sketch: Sketch, tour: Tour, regions: [u8], inside: Int, missed: Int) {
  require agrees(sketch, tour),
    every end in 0..sketch.wiring.vertex_count { stays_trapped(sketch, regions, end) }
  require sketch.wiring.has_vertex(inside), sketch.need(inside) > 0, region(regions, inside) == 1
  require sketch.wiring.has_vertex(missed), sketch.need(missed) > 0
  claim region(regions, missed) == 1 or region(regions, sketch.far_end(missed)) == 1

  if region(regions, missed) == 1 or region(regions, sketch.far_end(missed)) == 1 { return }
  chain_at(sketch, tour, inside)
  chain_at(sketch, tour, missed)
  vertices = range_list(0, sketch.wiring.vertex_count)
  if is_tail(sketch, tour, inside) {
    marks = vertices.map(tail => region(regions, tail) == 1)
    last = crossing(sketch, tour, marks, inside, tail_of(sketch, tour, missed))
    next_tail_is_nearer(sketch, tour, last, last)
    chain_at(sketch, tour, last)
    passes_through(tour, last)
  } else {
    // The trap runs against the loop.
    marks = vertices.map(tail => region(regions, sketch.far_end(tail)) != 1)
    last = crossing(sketch, tour, marks, tail_of(sketch, tour, missed), sketch.far_end(inside))
    head = tour.next(last)
    passes_through(tour, last)
    chain_at(sketch, tour, head)
  }
}

// Where the loop goes from one chain to the next and only one is in a pocket, the other is one of
// that pocket's ways out.
proof fn crosses_at_a_way_out(
  sketch: Sketch,
  tour: Tour,
  regions: [u8],
  number: u8,
  gate: Int,
  tip: Int,
  member: Int,
  tail: Int,
) {
  require agrees(sketch, tour),
    is_pocket(sketch, regions, number, gate, tip, member),
    is_tail(sketch, tour, tail)

  spec next = next_tail(sketch, tour, tail)
  spec ways_out = [tail_of(sketch, tour, gate), tail_of(sketch, tour, tip)]
  claim is_tail(sketch, tour, next)
    and sketch.far_end(next) == tour.next(tail)
    and tour.previous(tour.next(tail)) == tail
  claim (region(regions, tour.next(tail)) == number) == (region(regions, next) == number)
  claim if region(regions, tail) == number and region(regions, next) != number {
    next == ways_out[0] or next == ways_out[1]
  }

  claim if region(regions, tail) != number and region(regions, next) == number {
    tail == ways_out[0] or tail == ways_out[1]
  }

  head = tour.next(tail)
  chain_at(sketch, tour, tail)
  passes_through(tour, tail)
  chain_at(sketch, tour, head)
  passes_through(tour, head)
  chain_at(sketch, tour, next)
  chain_at(sketch, tour, gate)
  chain_at(sketch, tour, tip)
  sound_at(sketch, gate)
  sound_at(sketch, sketch.far_end(tip))
  prove is_sealed_at(sketch, regions, number, gate, tip, tail)
    and is_open_at(sketch, tail, tour.exit(tail))
  prove is_sealed_at(sketch, regions, number, gate, tip, head)
    and is_open_at(sketch, head, tour.entry(head))
}

proof fn tail_shares_region(
  sketch: Sketch,
  tour: Tour,
  regions: [u8],
  number: u8,
  gate: Int,
  tip: Int,
  member: Int,
  end: Int,
) {
  require agrees(sketch, tour), is_pocket(sketch, regions, number, gate, tip, member)
  require sketch.wiring.has_vertex(end), sketch.need(end) > 0

  spec tail = tail_of(sketch, tour, end)
  claim is_tail(sketch, tour, tail)
    and (region(regions, tail) == number) == (region(regions, end) == number)
  claim sketch.far_end(sketch.far_end(end)) == end
    and tour.is_valid()
    and tour.wiring == sketch.wiring

  chain_at(sketch, tour, end)
}

// Otherwise the loop would pass the gate both before and after the pocket.
proof fn pocket_is_entered(
  sketch: Sketch,
  tour: Tour,
  regions: [u8],
  number: u8,
  gate: Int,
  tip: Int,
  member: Int,
) {
  require agrees(sketch, tour), is_pocket(sketch, regions, number, gate, tip, member)
  claim region(regions, beyond(sketch, tour, tip).0) == number
    or region(regions, beyond(sketch, tour, tip).1) == number

  tail_shares_region(sketch, tour, regions, number, gate, tip, member, tip)
  (outer, inner) = (tail_of(sketch, tour, tip), tail_of(sketch, tour, member))
  vertices = range_list(0, sketch.wiring.vertex_count)
  way_in =
    crossing(sketch, tour, vertices.map(tail => region(regions, tail) != number), outer, inner)
  way_out =
    crossing(sketch, tour, vertices.map(tail => region(regions, tail) == number), inner, outer)
  crosses_at_a_way_out(sketch, tour, regions, number, gate, tip, member, way_in)
  crosses_at_a_way_out(sketch, tour, regions, number, gate, tip, member, way_out)
  next_tail_is_nearer(sketch, tour, way_out, outer)
  has_own_places(tour)

  // The loop passes the gate only once, so it enters or leaves by the tip's chain.
  prove way_in == outer or next_tail(sketch, tour, way_out) == outer
}

proof fn no_loop_leaves_island(
  sketch: Sketch,
  tour: Tour,
  regions: [u8],
  tip: Int,
  member: Int,
  end: Int,
) {
  require agrees(sketch, tour), is_pocket(sketch, regions, 1, tip, tip, member)
  require sketch.wiring.has_vertex(end), sketch.need(end) > 0, not is_on_chain(sketch, tip, end)
  claim region(regions, end) == 1

  if region(regions, end) == 1 { return }
  tail_shares_region(sketch, tour, regions, 1, tip, tip, member, tip)
  tail_shares_region(sketch, tour, regions, 1, tip, tip, member, end)
  (outer, inner, other) =
    (tail_of(sketch, tour, tip), tail_of(sketch, tour, member), tail_of(sketch, tour, end))
  vertices = range_list(0, sketch.wiring.vertex_count)
  way_in = crossing(sketch, tour, vertices.map(tail => region(regions, tail) != 1), other, inner)
  way_out = crossing(sketch, tour, vertices.map(tail => region(regions, tail) == 1), inner, other)
  crosses_at_a_way_out(sketch, tour, regions, 1, tip, tip, member, way_in)
  crosses_at_a_way_out(sketch, tour, regions, 1, tip, tip, member, way_out)
  next_tail_is_nearer(sketch, tour, way_out, other)
  has_own_places(tour)
}

spec fn room_of(rooms: [Int], vertex: Int) -> Int { rooms.get(vertex) else 0 }

// Whether a side is open, and leads to a higher room without touching the tip's chain.
spec fn leads_up(sketch: Sketch, rooms: [Int], tip: Int, side: Int) -> Bool {
  (from, to) = (sketch.wiring.source(side), sketch.wiring.target(side))
  sketch.wiring.has_side(side)
    and sketch.is_open(side)
    and sketch.need(from) > 0
    and sketch.need(to) > 0
    and not is_on_chain(sketch, tip, from)
    and not is_on_chain(sketch, tip, to)
    and room_of(rooms, from) < room_of(rooms, to)
}

spec fn has_bridge(
  sketch: Sketch,
  rooms: [Int],
  tip: Int,
  bridges: Map<Int, Side>,
  side: Int,
) -> Bool {
  room = room_of(rooms, sketch.wiring.source(side))
  if leads_up(sketch, rooms, tip, side) {
    room_of(rooms, sketch.wiring.target(side)) == room + 1 and bridges.get(room) == side
  }
}

// One way or the other, the loop goes between the bridge's two chains without passing the tip's.
proof fn only_bridge_is_used(sketch: Sketch, tour: Tour, rooms: [Int], tip: Int, bridge: Int) {
  spec room = room_of(rooms, sketch.wiring.source(bridge))

  require agrees(sketch, tour), sketch.wiring.has_vertex(tip), sketch.need(tip) > 0
  require leads_up(sketch, rooms, tip, bridge)
  require every end in 0..sketch.wiring.vertex_count {
    sketch.need(end) <= 0 or room_of(rooms, sketch.far_end(end)) == room_of(rooms, end)
  }

  require every side in 0..sketch.wiring.owners.size {
    if leads_up(sketch, rooms, tip, side)
        and room_of(rooms, sketch.wiring.source(side))
          <= room
          < room_of(rooms, sketch.wiring.target(side)) {
      side == bridge
    }
  }

  claim tour.uses(bridge)

  chain_at(sketch, tour, tip)
  sound_link(sketch, bridge)
  chain_at(sketch, tour, sketch.wiring.source(bridge))
  chain_at(sketch, tour, sketch.wiring.target(bridge))
  has_own_places(tour)
  outer = tail_of(sketch, tour, tip)
  (low, high) = (
    tail_of(sketch, tour, sketch.wiring.source(bridge)),
    tail_of(sketch, tour, sketch.wiring.target(bridge)),
  )
  is_rising = tour.distance(outer, low) < tour.distance(outer, high)
  (from, goal) = if is_rising { (low, high) } else { (high, low) }
  marks = range_list(0, sketch.wiring.vertex_count)
    .map(tail => (room_of(rooms, tail) <= room) == is_rising)
  tail = crossing(sketch, tour, marks, from, goal)
  next_tail_is_nearer(sketch, tour, tail, goal)
  prove tail != outer and next_tail(sketch, tour, tail) != outer

  head = tour.next(tail)
  chain_at(sketch, tour, tail)
  passes_through(tour, tail)
  chain_at(sketch, tour, head)
  passes_through(tour, head)
  prove bridge == if is_rising { tour.exit(tail) } else { tour.entry(head) }
}
