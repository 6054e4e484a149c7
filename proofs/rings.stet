// A ring is a list of all of a board's vertices. This relates one to the loop that goes along it,
// and to a finished board. Only proofs use it.

import ../board { Change }
import ./chains { chain_at, followers_agree }
import ./sketch {
  Sketch, Wiring, change_has_effect, changes_have_sides, flipped, is_legal, legal_is_sound, side_of,
  sketch_of, sound_at,
}
import ./tour { Tour, passes_through }

pub spec fn is_ring(ring: [Int], vertex_count: Int) -> Bool {
  ring.size == vertex_count
    and ring.all_distinct(vertex => vertex)
    and (every vertex in ring { 0 <= vertex < vertex_count })
    and every vertex in 0..vertex_count { ring.has(vertex) }
}

pub spec fn place_in(ring: [Int], vertex: Int) -> Int {
  opaque

  claim if ring.has(vertex) { ring.get(result) == vertex }

  ring.find(vertex) else -1
}

pub spec fn item_after(ring: [Int], at: Int) -> Int {
  ring.get(if at + 1 < ring.size { at + 1 } else { 0 }) else -1
}

pub spec fn item_before(ring: [Int], at: Int) -> Int {
  ring.get(if at > 0 { at - 1 } else { ring.size - 1 }) else -1
}

pub spec fn links_of(wiring: Wiring) -> [(Int, Int)] {
  range_list(0, wiring.owners.size / 2)
    .map(number => (wiring.source(2 * number), wiring.target(2 * number)))
}

// A link that's listed the right way round is preferred, since two vertices may have one each way.
spec fn side_between(wiring: Wiring, from: Int, to: Int) -> Int {
  opaque

  if links_of(wiring).find((from, to)) is some(number) { return 2 * number }
  2 * (links_of(wiring).find((to, from)) else -1) + 1
}

pub spec fn tour_along(wiring: Wiring, ring: [Int]) -> Tour {
  opaque

  vertices = range_list(0, ring.size)
  Tour {
    wiring,
    exits: vertices.map(
      vertex => side_between(wiring, vertex, item_after(ring, place_in(ring, vertex)))
    ),
    entries: vertices.map(
      vertex => flipped(side_between(wiring, item_before(ring, place_in(ring, vertex)), vertex))
    ),
    places: vertices.map(vertex => place_in(ring, vertex)),
  }
}

// Whether the board has a loop that goes along the ring.
pub spec fn can_trace(wiring: Wiring, ring: [Int]) -> Bool {
  opaque

  tour = tour_along(wiring, ring)
  tour.wiring == wiring
    and tour.is_valid()
    and is_ring(ring, wiring.vertex_count)
    and every at, vertex in ring {
      tour.next(vertex) == item_after(ring, at) and tour.previous(vertex) == item_before(ring, at)
    }
}

// Whether the ring's move from this position has a link. A ring of two has to have one each way.
pub spec fn has_link(links: [(Int, Int)], ring: [Int], at: Int) -> Bool {
  (from, to) = (ring.get(at) else -1, item_after(ring, at))
  links.has((from, to)) or (ring.size > 2 and links.has((to, from)))
}

proof fn side_leads(wiring: Wiring, ring: [Int], at: Int) {
  require wiring.is_valid(), 0 <= at < ring.size, has_link(links_of(wiring), ring, at)

  spec side = side_between(wiring, ring[at], item_after(ring, at))
  claim wiring.has_side(side) and wiring.has_side(flipped(side)) and flipped(flipped(side)) == side
  claim wiring.source(side) == ring[at] and wiring.target(side) == item_after(ring, at)
  claim ring.size > 2 or side % 2 == 0
}

pub proof fn tour_at(wiring: Wiring, ring: [Int], at: Int) {
  require is_ring(ring, wiring.vertex_count), 0 <= at < ring.size

  spec tour = tour_along(wiring, ring)
  claim tour.wiring == wiring and tour.place(ring[at]) == at
  claim tour.exit(ring[at]) == side_between(wiring, ring[at], item_after(ring, at))
  claim tour.entry(ring[at]) == flipped(side_between(wiring, item_before(ring, at), ring[at]))
}

proof fn ring_passes(wiring: Wiring, ring: [Int], at: Int) {
  require wiring.is_valid(), is_ring(ring, wiring.vertex_count), 0 <= at < ring.size
  require every from in 0..ring.size { has_link(links_of(wiring), ring, from) }

  spec tour = tour_along(wiring, ring)
  claim tour.passes(ring[at]) and tour.place(ring[at]) == at
  claim tour.next(ring[at]) == item_after(ring, at)
    and tour.previous(ring[at]) == item_before(ring, at)

  earlier = if at > 0 { at - 1 } else { ring.size - 1 }
  later = if at + 1 < ring.size { at + 1 } else { 0 }
  side_leads(wiring, ring, at)
  side_leads(wiring, ring, earlier)
  tour_at(wiring, ring, at)
  tour_at(wiring, ring, later)
}

pub proof fn linked_ring_is_traced(wiring: Wiring, ring: [Int]) {
  require wiring.is_valid(), is_ring(ring, wiring.vertex_count)
  require every at in 0..ring.size { has_link(links_of(wiring), ring, at) }
  claim can_trace(wiring, ring) and tour_along(wiring, ring).follows(wiring, [])

  tour = tour_along(wiring, ring)

  prove every vertex in 0..ring.size {
    tour.passes(vertex) and ring.get(tour.places[vertex]) == vertex
  } by {
    ring_passes(wiring, ring, place_in(ring, vertex))
  }

  prove every at, vertex in ring {
    tour.next(vertex) == item_after(ring, at) and tour.previous(vertex) == item_before(ring, at)
  } by {
    ring_passes(wiring, ring, at)
  }
}

// Whether the ring goes along a link, and there's no other that it could take in its place.
pub spec fn takes(links: [(Int, Int)], ring: [Int], link: (Int, Int)) -> Bool {
  any at in 0..ring.size {
    move = (ring[at], item_after(ring, at))
    link == move or ((link.1, link.0) == move and not links.has(move))
  }
}

pub proof fn taken_link_is_used(wiring: Wiring, ring: [Int], number: Int) {
  require can_trace(wiring, ring), links_of(wiring).all_distinct(link => link)
  require 0 <= number < links_of(wiring).size,
    takes(links_of(wiring), ring, links_of(wiring)[number])
  claim tour_along(wiring, ring).uses(2 * number)

  (links, tour) = (links_of(wiring), tour_along(wiring, ring))
  link = links[number]
  prove every at in 0..ring.size {
    move = (ring[at], item_after(ring, at))
    if link == move or ((link.1, link.0) == move and not links.has(move)) { tour.uses(2 * number) }
  } by {
    tour_at(wiring, ring, at)
    passes_through(tour, ring[at])
  }
}

// Whether no two links join the same two vertices.
pub spec fn is_simple(wiring: Wiring) -> Bool {
  opaque

  every a in 0..wiring.owners.size {
    every b in 0..wiring.owners.size {
      a == b or wiring.source(a) != wiring.source(b) or wiring.target(a) != wiring.target(b)
    }
  }
}

pub proof fn distinct_links_are_simple(wiring: Wiring) {
  require wiring.is_valid(), links_of(wiring).all_distinct(link => link)
  require every link in links_of(wiring) { not links_of(wiring).has((link.1, link.0)) }
  claim is_simple(wiring)

  links = links_of(wiring)
  prove every side in 0..wiring.owners.size {
    links[side / 2]
      == if side % 2 == 0 {
        (wiring.source(side), wiring.target(side))
      } else {
        (wiring.target(side), wiring.source(side))
      }
  }
}

pub proof fn same_ends(wiring: Wiring, a: Int, b: Int) {
  require is_simple(wiring), wiring.has_side(a), wiring.has_side(b)
  claim a == b or wiring.source(a) != wiring.source(b) or wiring.target(a) != wiring.target(b)
}

pub spec fn joins_partners(sketch: Sketch, side: Int) -> Bool {
  (vertex, other) = (sketch.wiring.source(side), sketch.wiring.target(side))
  (sketch.need(vertex) < 2 and sketch.first_partner(vertex) == other)
    or (sketch.need(vertex) < 1 and sketch.second_partner(vertex) == other)
}

proof fn partners_are_kept_links(wiring: Wiring, history: [Change], side: Int) {
  require is_legal(wiring, history), is_simple(wiring), wiring.has_side(side)

  spec sketch = sketch_of(wiring, history)
  claim not (sketch.is_open(side) and joins_partners(sketch, side))
  claim every change in history {
    if side_of(change) == side {
      not sketch.is_open(side) and joins_partners(sketch, side) == (change is :kept(_, _, _))
    }
  }

  if history.last() is some(last) {
    earlier = history[..history.size - 1]
    before = sketch_of(wiring, earlier)
    partners_are_kept_links(wiring, earlier, side)
    legal_is_sound(wiring, earlier)
    change_has_effect(before, last)
    sound_at(before, wiring.source(side))
    same_ends(wiring, side, flipped(side_of(last)))
  }
}

// Whether each vertex's two kept links lead to its neighbors on the ring.
pub spec fn shows_ring(sketch: Sketch, ring: [Int]) -> Bool {
  every at, vertex in ring {
    sits_between(sketch, vertex, item_before(ring, at), item_after(ring, at))
  }
}

pub spec fn sits_between(sketch: Sketch, vertex: Int, a: Int, b: Int) -> Bool {
  (first, second) = (sketch.first_partner(vertex), sketch.second_partner(vertex))
  sketch.need(vertex) == 0 and ((first == a and second == b) or (first == b and second == a))
}

// A board that shows a ring allows the loop along it.
pub proof fn shown_ring_is_allowed(wiring: Wiring, history: [Change], ring: [Int]) {
  require is_legal(wiring, history),
    is_simple(wiring),
    can_trace(wiring, ring),
    shows_ring(sketch_of(wiring, history), ring)
  claim tour_along(wiring, ring).follows(wiring, history)

  (tour, sketch) = (tour_along(wiring, ring), sketch_of(wiring, history))
  changes_have_sides(wiring, history)
  prove every change in history { tour.obeys(change) } by {
    side = side_of(change)
    vertex = wiring.source(side)
    partners_are_kept_links(wiring, history, side)
    passes_through(tour, vertex)
    prove ring[place_in(ring, vertex)] == vertex
  }
}

// And it allows no other ring that begins at the same vertex, except for its reverse.
pub proof fn shown_ring_is_alone(wiring: Wiring, history: [Change], ring: [Int], other: [Int]) {
  require is_legal(wiring, history),
    is_ring(ring, wiring.vertex_count),
    shows_ring(sketch_of(wiring, history), ring)
  require can_trace(wiring, other), tour_along(wiring, other).follows(wiring, history)
  require ring.size >= 2, other.first() == ring.first()
  claim other == ring or is_reverse(ring, other)

  (tour, sketch) = (tour_along(wiring, other), sketch_of(wiring, history))
  followers_agree(wiring, history, tour)
  prove every at in 0..ring.size {
    every place in 0..ring.size {
      if other[at] == ring[place] { has_same_neighbors(ring, place, other, at) }
    }
  } by {
    chain_at(sketch, tour, other[at])
  }

  if other[1] == ring[1] {
    rings_go_together(ring, other, ring.size)
  } else {
    rings_go_apart(ring, other, ring.size)
  }
}

// Whether two rings set off in different directions, and go round the same loop.
pub spec fn is_reverse(ring: [Int], other: [Int]) -> Bool {
  other.size == ring.size
    and item_after(ring, 0) != item_after(other, 0)
    and every at in 1..ring.size { other[at] == ring[ring.size - at] }
}

spec fn has_same_neighbors(ring: [Int], place: Int, other: [Int], at: Int) -> Bool {
  (item_before(ring, place) == item_before(other, at)
      and item_after(ring, place) == item_after(other, at))
    or (item_before(ring, place) == item_after(other, at)
      and item_after(ring, place) == item_before(other, at))
}

proof fn rings_go_together(ring: [Int], other: [Int], count: Int) {
  require 2 <= count <= ring.size, other.size == ring.size, other[0] == ring[0], other[1] == ring[1]
  require every at in 0..ring.size {
    if other[at] == ring[at] { has_same_neighbors(ring, at, other, at) }
  }

  claim every at in 0..count { other[at] == ring[at] }

  if count > 2 { rings_go_together(ring, other, count - 1) }
}

proof fn rings_go_apart(ring: [Int], other: [Int], count: Int) {
  require 2 <= count <= ring.size, other.size == ring.size
  require other[0] == ring[0], other[1] == ring[ring.size - 1]
  require every at in 1..ring.size {
    if other[at] == ring[ring.size - at] { has_same_neighbors(ring, ring.size - at, other, at) }
  }

  claim every at in 1..count { other[at] == ring[ring.size - at] }

  if count > 2 { rings_go_apart(ring, other, count - 1) }
}
