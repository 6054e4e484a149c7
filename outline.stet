// The outline of a split board: the same graph without its directions. It has a vertex for each
// node, and one link wherever an edge leads either way between two nodes.
//
// A node with just two neighbors has to use both, one way round or the other. A split board can't
// show that, since neither direction is forced, but its outline can.

part proofs/outline

import ./board { Board, Side, is_tidy }
import ./proofs/rings { distinct_links_are_simple, is_simple, links_of, same_ends }
import ./proofs/sketch { Wiring, flipped, link_has_two_ends }
import ./proofs/tour { Tour, has_own_places, passes_through }

// Which links of a split board lie over which links of its outline.
pub type Overlay {
  // For each side of the split board, the outline's. It means nothing for a link inside a node.
  shadows: List<Side> = [],
  // For each side of the outline, the split board's side that leaves that node along it, if any.
  arcs: List<Side?> = [],
}

pub fn Overlay.none() -> Overlay { Overlay {} }

// Returns none where an outline would do little good, as most edges are one-way.
pub fn outline_of(split: Board) -> (Board, Overlay)? {
  proved require split.vertices.size < 6 or is_simple(split.wiring())
  claim if result is some((outline, overlay)) {
    overlay.fits(split.wiring(), outline.wiring())
      and outline.history.is_empty()
      and is_tidy(outline.sketch())
  }

  node_count = split.vertices.size / 2
  if node_count < 3 or split.vertices.size % 2 == 1 { return none }

  var links = List<(Int, Int)>(), numbers = Map<(Int, Int), Size>(), two_way_count = 0
  var shadows = List<Side>()
  for side in 0..split.side_count() {
    invariant links.all_distinct(link => link) and 0 <= two_way_count <= side
    invariant every link in links { 0 <= link.0 < link.1 < node_count and numbers.has(link) }

    (from, to) = (split.source(side) / 2, split.target(side) / 2)
    link = (min(from, to), max(from, to))
    number = numbers.get(link) else links.size
    shadows.push(2 * number + Int(from > to))
    if from == to { continue }
    if numbers.has(link) {
      if side % 2 == 0 { two_way_count += 1 }
    } else {
      numbers[link] = number
      links.push(link)
    }
  }

  // The last node of a path is its hub. If just one end is given, nearly all of the hub's links are
  // one-way, which says nothing about the graph.
  (entrance, exit) = (2 * node_count - 2, 2 * node_count - 1)
  lopsided = (split.open_sides(entrance).size - split.open_sides(exit).size).abs()
  if 5 * two_way_count < 3 * (links.size - lopsided) { return none }

  outline = Board(node_count, links)
  proof distinct_links_are_simple(outline.wiring())
  var arcs: List<Side?> = List.filled(outline.side_count(), none)
  for side, shadow in shadows {
    if is_inside_node(split, side) or split.source(side) % 2 == 0 { continue }
    if not 0 <= shadow < arcs.size { panic("each edge has a link in the outline") }
    arcs[shadow] = side
  }

  overlay = Overlay { shadows, arcs }
  if not overlay.lines_up(split, outline) { panic("an outline doesn't match its board") }
  (outline, overlay)
}

fn is_inside_node(split: Board, side: Side) -> Bool {
  proved require split.wiring().has_side(side)
  claim result == is_inner(split.wiring(), side)

  split.source(side) / 2 == split.target(side) / 2
}

// The loop that fills in an overlay is unproved, so this checks what it made.
fn Overlay.lines_up(self, split: Board, outline: Board) -> Bool {
  claim if result { @matches(split.wiring(), outline.wiring()) }

  if @shadows.size != split.side_count() or @arcs.size != outline.side_count() { return false }
  for side, shadow in @shadows {
    invariant every done in 0..side { @has_shadow(split.wiring(), outline.wiring(), done) }

    if is_inside_node(split, side) { continue }
    if not 0 <= shadow < @arcs.size
        or outline.source(shadow) != split.source(side) / 2
        or outline.target(shadow) != split.target(side) / 2
        or (split.source(side) % 2 == 1 and @arcs[shadow] != side) {
      return false
    }
  }

  for side, slot in @arcs {
    arc = slot else continue
    if not 0 <= arc < @shadows.size
        or split.source(arc) != 2 * outline.source(side) + 1
        or split.target(arc) != 2 * outline.target(side) {
      return false
    }
  }

  true
}

// Returns the outline's side under one of the split board's, or none for a link inside a node.
pub fn Overlay.below(self, split: Board, outline: Board, side: Side) -> Side? {
  proved require @fits(split.wiring(), outline.wiring()) and split.wiring().has_side(side)
  claim if result is some(shadow) { outline.wiring().has_side(shadow) }

  if is_inside_node(split, side) { none } else { @shadows[side] }
}

// Returns the split board's side for going along a side of the outline, if that way is allowed.
pub fn Overlay.above(self, split: Board, outline: Board, side: Side) -> Side? {
  proved require @fits(split.wiring(), outline.wiring()) and outline.wiring().has_side(side)
  claim result == @arc(side) and if result is some(arc) { split.wiring().has_side(arc) }

  @arcs[side]
}
