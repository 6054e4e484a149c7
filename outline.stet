// The outline of a split board: the same graph without its directions. It has a vertex for each
// node, and one link wherever an edge leads either way between two nodes.
//
// A node with just two neighbors has to use both, one way round or the other. A split board can't
// show that, since neither direction is forced, but its outline can.

part proofs/outline

import ./board { Board, Side, is_tidy }
import ./proofs/rings { distinct_links_are_simple, is_simple, links_of, same_ends }
import ./proofs/sketch { Wiring, flipped, link_has_two_ends }
import ./proofs/tour { Tour, has_own_places, passes_through }

// Which links of a split board lie over which links of its outline.
pub type Overlay {
  // For each side of the split board, the outline's. It means nothing for a link inside a node.
  shadows: List<Side> = [],
  // For each side of the outline, the split board's side that leaves that node along it, if any.
  arcs: List<Side?> = [],
}

pub fn Overlay.none() -> Overlay { Overlay {} }

// A loop through fewer nodes would have to go along one link of the outline twice.
const min_outline_nodes = 3

// An outline needs a board on which no two links join the same vertices. Only the boards of
// problems with under two nodes have such links, and they're too small to be outlined anyway.
pub spec fn is_simple_or_tiny(wiring: Wiring) -> Bool {
  wiring.vertex_count < 2 * min_outline_nodes or is_simple(wiring)
}

// Returns none where an outline would do little good, as too many links are one-way. `excused` is
// how many one-way links not to count.
pub fn outline_of(split: Board, excused: Size) -> (Board, Overlay)? {
  proved require is_simple_or_tiny(split.wiring())
  claim if result is some((outline, overlay)) {
    overlay.fits(split.wiring(), outline.wiring())
      and outline.history.is_empty()
      and is_tidy(outline.sketch())
  }

  node_count = split.vertices.size / 2
  if node_count < min_outline_nodes or split.vertices.size % 2 == 1 { return none }

  Tracing { links, shadows, two_way_count } = trace_links(split)
  if not is_mostly_two_way(two_way_count, links.size - excused) { return none }

  outline = Board(node_count, links)
  proof distinct_links_are_simple(outline.wiring())
  overlay = Overlay(split, outline, shadows)
  (outline, overlay)
}

// The links of an outline, the shadow of each of the split board's sides, and how many of the links
// have an edge each way.
type Tracing { links: List<(Int, Int)>, shadows: List<Side>, two_way_count: Size }

fn trace_links(split: Board) -> Tracing {
  proved require split.vertices.size % 2 == 0
  claim result.links.all_distinct(link => link)
  claim every link in result.links { 0 <= link.0 < link.1 < split.vertices.size / 2 }
  claim result.shadows.size == split.side_count()

  var links = List<(Int, Int)>(), numbers = Map<(Int, Int), Size>(), two_way_count = 0
  var shadows = List<Side>()
  for side in 0..split.side_count() {
    invariant links.all_distinct(link => link) and 0 <= two_way_count <= side
    invariant every link in links {
      0 <= link.0 < link.1 < split.vertices.size / 2 and numbers.has(link)
    }

    (from, to) = (split.source(side) / 2, split.target(side) / 2)
    link = (min(from, to), max(from, to))
    number = numbers.get(link) else links.size
    shadows.push(2 * number + Int(from > to))
    if from == to { continue }
    if numbers.has(link) {
      if side % 2 == 0 { two_way_count += 1 }
    } else {
      numbers[link] = number
      links.push(link)
    }
  }

  Tracing { links, shadows, two_way_count }
}

// Changing this can change the steps and the order of the solutions, though not which there are.
const min_two_way_percent = 60

fn is_mostly_two_way(two_way_count: Size, link_count: Int) -> Bool {
  proved require -(1 << 56) <= link_count <= 1 << 56

  100 * two_way_count >= min_two_way_percent * link_count
}

fn Overlay.new(split: Board, outline: Board, take shadows: List<Side>) -> Overlay {
  proved require shadows.size == split.side_count()
  claim result.matches(split.wiring(), outline.wiring())

  var arcs: List<Side?> = List.filled(outline.side_count(), none)
  for side, shadow in shadows {
    if is_inside_node(split, side) or split.source(side) % 2 == 0 { continue }
    if not 0 <= shadow < arcs.size { panic("each edge has a link in the outline") }
    arcs[shadow] = side
  }

  overlay = Overlay { shadows, arcs }
  if not overlay.lines_up(split, outline) { panic("an outline doesn't match its board") }
  overlay
}

fn is_inside_node(split: Board, side: Side) -> Bool {
  proved require split.wiring().has_side(side)
  claim result == is_inner(split.wiring(), side)

  split.source(side) / 2 == split.target(side) / 2
}

// The loop that fills in an overlay is unproved, so this checks what it made.
fn Overlay.lines_up(self, split: Board, outline: Board) -> Bool {
  claim if result { @matches(split.wiring(), outline.wiring()) }

  if @shadows.size != split.side_count() or @arcs.size != outline.side_count() { return false }
  for side, shadow in @shadows {
    invariant every done in 0..side { @has_shadow(split.wiring(), outline.wiring(), done) }

    if is_inside_node(split, side) { continue }
    if not 0 <= shadow < @arcs.size
        or outline.source(shadow) != split.source(side) / 2
        or outline.target(shadow) != split.target(side) / 2
        or (split.source(side) % 2 == 1 and @arcs[shadow] != side) {
      return false
    }
  }

  for side, slot in @arcs {
    arc = slot else continue
    if not 0 <= arc < @shadows.size
        or split.source(arc) != 2 * outline.source(side) + 1
        or split.target(arc) != 2 * outline.target(side) {
      return false
    }
  }

  true
}

// Returns the outline's side under one of the split board's, or none for a link inside a node.
pub fn Overlay.below(self, split: Board, outline: Board, side: Side) -> Side? {
  proved require @fits(split.wiring(), outline.wiring()) and split.wiring().has_side(side)
  claim if result is some(shadow) { outline.wiring().has_side(shadow) }

  if is_inside_node(split, side) { none } else { @shadows[side] }
}

// Returns the split board's side for going along a side of the outline, if that way is allowed.
pub fn Overlay.above(self, split: Board, outline: Board, side: Side) -> Side? {
  proved require @fits(split.wiring(), outline.wiring()) and outline.wiring().has_side(side)
  claim result == @arc(side) and if result is some(arc) { split.wiring().has_side(arc) }

  @arcs[side]
}
