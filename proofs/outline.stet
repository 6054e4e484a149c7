// Why a loop on a split board casts a loop on its outline.

part of outline

spec fn is_inner(split: Wiring, side: Int) -> Bool {
  split.source(side) / 2 == split.target(side) / 2
}

spec fn Overlay.shadow(self, side: Int) -> Int { @shadows.get(side) else -1 }

pub spec fn Overlay.arc(self, side: Int) -> Int? { try @arcs.get(side) }

spec fn Overlay.has_shadow(self, split: Wiring, outline: Wiring, side: Int) -> Bool {
  shadow = @shadow(side)
  is_inner(split, side)
    or (outline.has_side(shadow)
      and outline.source(shadow) == split.source(side) / 2
      and outline.target(shadow) == split.target(side) / 2
      and (split.source(side) % 2 == 0 or @arc(shadow) == side))
}

spec fn Overlay.has_arc(self, split: Wiring, outline: Wiring, side: Int) -> Bool {
  if @arc(side) is some(arc) {
    split.has_side(arc)
      and split.source(arc) == 2 * outline.source(side) + 1
      and split.target(arc) == 2 * outline.target(side)
  }
}

spec fn Overlay.matches(self, split: Wiring, outline: Wiring) -> Bool {
  opaque

  @shadows.size == split.owners.size
    and @arcs.size == outline.owners.size
    and (every side in 0..split.owners.size { @has_shadow(split, outline, side) })
    and every side in 0..outline.owners.size { @has_arc(split, outline, side) }
}

pub spec fn Overlay.fits(self, split: Wiring, outline: Wiring) -> Bool {
  @matches(split, outline)
    and outline.is_valid()
    and is_simple(split)
    and is_simple(outline)
    and outline.vertex_count >= min_outline_nodes
    and split.vertex_count == 2 * outline.vertex_count
}

// Whether a loop on a split board goes through each node from its entrance to its exit.
pub spec fn is_forward(tour: Tour) -> Bool {
  opaque

  every vertex in 0..tour.wiring.vertex_count { vertex % 2 == 1 or tour.next(vertex) == vertex + 1 }
}

// The loop on the outline that lies under one on the split board.
pub spec fn Overlay.cast(self, outline: Wiring, tour: Tour) -> Tour {
  opaque

  claim result.wiring == outline

  nodes = range_list(0, outline.vertex_count)
  Tour {
    wiring: outline,
    exits: nodes.map(node => @shadow(tour.exit(2 * node + 1))),
    entries: nodes.map(node => @shadow(tour.entry(2 * node))),
    places: nodes.map(node => tour.place(2 * node) / 2),
  }
}

spec fn Overlay.can_cast(self, outline: Wiring, tour: Tour) -> Bool {
  @fits(tour.wiring, outline) and tour.is_valid() and is_forward(tour)
}

// Whether the loop goes along a side of the outline, away from that side's node.
pub spec fn Overlay.goes_along(self, tour: Tour, side: Int) -> Bool {
  @arc(side) is some(arc) and tour.uses(arc)
}

proof fn goes_through_node(tour: Tour, node: Int) {
  require tour.is_valid(), is_forward(tour), 0 <= node, 2 * node + 1 < tour.wiring.vertex_count
  claim tour.next(2 * node) == 2 * node + 1 and tour.previous(2 * node + 1) == 2 * node
  claim tour.distance(2 * node, 2 * node + 1) == 1

  passes_through(tour, 2 * node)
}

// From a node's exit, the loop goes to another node's entrance, along a link of the outline.
proof fn leaves_node(overlay: Overlay, outline: Wiring, tour: Tour, node: Int) {
  require overlay.can_cast(outline, tour), outline.has_vertex(node)

  spec cast = overlay.cast(outline, tour)
  spec next = tour.next(2 * node + 1) / 2
  spec side = cast.exit(node)
  claim outline.has_vertex(next) and next != node and tour.next(2 * node + 1) == 2 * next
  claim outline.has_side(side) and outline.source(side) == node and outline.target(side) == next
  claim cast.entry(next) == flipped(side) and overlay.arc(side) == tour.exit(2 * node + 1)
  claim 0 <= cast.place(node) < outline.vertex_count
  claim cast.place(next)
    == if cast.place(node) + 1 < outline.vertex_count { cast.place(node) + 1 } else { 0 }

  exit = tour.exit(2 * node + 1)
  passes_through(tour, 2 * node)
  passes_through(tour, 2 * node + 1)
  goes_through_node(tour, node)
  goes_through_node(tour, next)
  prove tour.next(2 * node + 1) == 2 * next and next != node
  link_has_two_ends(tour.wiring, exit)
  prove overlay.has_shadow(tour.wiring, outline, exit)
    and overlay.has_shadow(tour.wiring, outline, flipped(exit))
  prove side == overlay.shadow(exit) and cast.entry(next) == overlay.shadow(flipped(exit))
  link_has_two_ends(outline, side)
  same_ends(outline, cast.entry(next), flipped(side))
}

// And it comes to a node's entrance from another node's exit.
proof fn enters_node(overlay: Overlay, outline: Wiring, tour: Tour, node: Int) {
  require overlay.can_cast(outline, tour), outline.has_vertex(node)

  spec previous = tour.previous(2 * node) / 2
  claim outline.has_vertex(previous) and tour.next(2 * previous + 1) == 2 * node

  passes_through(tour, 2 * node)
}

proof fn cast_passes(overlay: Overlay, outline: Wiring, tour: Tour, node: Int) {
  require overlay.can_cast(outline, tour), outline.has_vertex(node)
  claim overlay.cast(outline, tour).passes(node)

  previous = tour.previous(2 * node) / 2
  enters_node(overlay, outline, tour, node)
  leaves_node(overlay, outline, tour, node)
  leaves_node(overlay, outline, tour, previous)
}

pub proof fn cast_is_a_loop(overlay: Overlay, outline: Wiring, tour: Tour) {
  require overlay.fits(tour.wiring, outline), tour.is_valid(), is_forward(tour)
  claim overlay.cast(outline, tour).is_valid()

  cast = overlay.cast(outline, tour)
  has_own_places(tour)
  prove every node in 0..outline.vertex_count { cast.passes(node) } by {
    cast_passes(overlay, outline, tour, node)
  }

  prove every a in 0..outline.vertex_count {
    every b in 0..outline.vertex_count { a == b or cast.places[a] != cast.places[b] }
  } by {
    goes_through_node(tour, a)
    goes_through_node(tour, b)
  }
}

proof fn cast_exits_along(overlay: Overlay, outline: Wiring, tour: Tour, side: Int) {
  require overlay.can_cast(outline, tour), outline.has_side(side)
  claim (overlay.cast(outline, tour).exit(outline.source(side)) == side)
    == overlay.goes_along(tour, side)

  node = outline.source(side)
  leaves_node(overlay, outline, tour, node)
  goes_through_node(tour, node)
}

// It uses a link of the outline just when the split board's loop goes along it, either way.
pub proof fn cast_uses(overlay: Overlay, outline: Wiring, tour: Tour, side: Int) {
  require overlay.fits(tour.wiring, outline), tour.is_valid(), is_forward(tour)
  require outline.has_side(side)
  claim overlay.cast(outline, tour).uses(side)
    == (overlay.goes_along(tour, side) or overlay.goes_along(tour, flipped(side)))

  cast = overlay.cast(outline, tour)
  cast_is_a_loop(overlay, outline, tour)

  // Entering by one side of a link is leaving by the other.
  cast_exits_along(overlay, outline, tour, side)
  cast_exits_along(overlay, outline, tour, flipped(side))
  passes_through(cast, outline.source(side))
  passes_through(cast, outline.target(side))
}
