// How a board's chains lie along any loop that follows its history. The pruning rules rest on this.

import ../board { Change }
import ./sketch {
  Sketch, Wiring, change_has_effect, is_legal, legal_is_sound, side_of, sketch_of, sound_link,
}
import ./tour { Tour, passes_through, uses_both_sides }

// The loop enters each chain at its head, and leaves at its tail.
pub spec fn is_head(sketch: Sketch, tour: Tour, vertex: Int) -> Bool {
  sketch.wiring.has_vertex(vertex) and sketch.is_open(tour.entry(vertex))
}

pub spec fn is_tail(sketch: Sketch, tour: Tour, vertex: Int) -> Bool {
  sketch.wiring.has_vertex(vertex) and sketch.is_open(tour.exit(vertex))
}

pub spec fn agrees(sketch: Sketch, tour: Tour) -> Bool {
  opaque

  tour.wiring == sketch.wiring
    and tour.is_valid()
    and sketch.is_sound()
    and (every vertex in 0..sketch.wiring.vertex_count { agrees_at(sketch, tour, vertex) })
    and every head in 0..sketch.wiring.vertex_count {
      every tail in 0..sketch.wiring.vertex_count { is_unbroken(sketch, tour, head, tail) }
    }
}

spec fn agrees_at(sketch: Sketch, tour: Tour, vertex: Int) -> Bool {
  opaque

  (enters, leaves) = (is_head(sketch, tour, vertex), is_tail(sketch, tour, vertex))
  sketch.need(vertex) == Int(enters) + Int(leaves)
    and (not enters or is_tail(sketch, tour, sketch.far_end(vertex)))
    and (not leaves or is_head(sketch, tour, sketch.far_end(vertex)))
    and has_partners(sketch, tour, vertex)
}

pub spec fn has_partners(sketch: Sketch, tour: Tour, vertex: Int) -> Bool {
  (first, second) = (sketch.first_partner(vertex), sketch.second_partner(vertex))
  (previous, next) = (tour.previous(vertex), tour.next(vertex))
  match sketch.need(vertex) {
    0 => (first == previous and second == next) or (first == next and second == previous)
    1 => first == if is_tail(sketch, tour, vertex) { previous } else { next }
    else => true
  }
}

// No tail comes between a head and its far end.
spec fn is_unbroken(sketch: Sketch, tour: Tour, head: Int, tail: Int) -> Bool {
  opaque

  if is_head(sketch, tour, head) and is_tail(sketch, tour, tail) {
    tour.distance(head, sketch.far_end(head)) <= tour.distance(head, tail)
  }
}

pub proof fn chain_at(sketch: Sketch, tour: Tour, vertex: Int) {
  require agrees(sketch, tour), sketch.wiring.has_vertex(vertex)

  spec enters = is_head(sketch, tour, vertex)
  spec leaves = is_tail(sketch, tour, vertex)
  spec far = sketch.far_end(vertex)
  claim tour.wiring == sketch.wiring and tour.is_valid() and sketch.is_sound()
  claim sketch.need(vertex) == Int(enters) + Int(leaves) and has_partners(sketch, tour, vertex)
  claim if enters { is_tail(sketch, tour, far) and sketch.far_end(far) == vertex }
  claim if leaves { is_head(sketch, tour, far) and sketch.far_end(far) == vertex }
  claim leaves == is_head(sketch, tour, tour.next(vertex))
  claim enters == is_tail(sketch, tour, tour.previous(vertex))
}

pub proof fn comes_first(sketch: Sketch, tour: Tour, head: Int, tail: Int) {
  require agrees(sketch, tour)
  claim if is_head(sketch, tour, head) and is_tail(sketch, tour, tail) {
    tour.distance(head, sketch.far_end(head)) <= tour.distance(head, tail)
  }
}

pub proof fn followers_agree(wiring: Wiring, history: [Change], tour: Tour) {
  require is_legal(wiring, history), tour.follows(wiring, history)
  claim agrees(sketch_of(wiring, history), tour) and tour.wiring == wiring and tour.is_valid()

  legal_is_sound(wiring, history)
  if history.last() is some(last) {
    earlier = history[..history.size - 1]
    followers_agree(wiring, earlier, tour)
    (before, after) = (sketch_of(wiring, earlier), sketch_of(wiring, history))
    change_has_effect(before, last)
    change_agrees(before, after, tour, last)
  }
}

proof fn change_agrees(before: Sketch, after: Sketch, tour: Tour, change: Change) {
  require agrees(before, tour),
    before.is_sound(),
    after.is_sound(),
    tour.wiring == before.wiring,
    tour.is_valid()
  require before.admits(change), before.leads_to(after, change), tour.obeys(change)
  claim agrees(after, tour)

  (side, wiring) = (side_of(change), before.wiring)
  sound_link(before, side)
  uses_both_sides(tour, side)
  (a, b) = (wiring.source(side), wiring.target(side))
  passes_through(tour, a)
  passes_through(tour, b)
  if change is :dropped(_) {
    prove every vertex in 0..wiring.vertex_count {
      is_head(after, tour, vertex) == is_head(before, tour, vertex)
        and is_tail(after, tour, vertex) == is_tail(before, tour, vertex)
    } by {
      passes_through(tour, vertex)
    }

    prove every head in 0..wiring.vertex_count {
      every tail in 0..wiring.vertex_count { is_unbroken(after, tour, head, tail) }
    } by {
      comes_first(before, tour, head, tail)
    }
  } else {
    from = if tour.exit(a) == side { a } else { b }
    prove every vertex in 0..wiring.vertex_count {
      joins_at(before, after, tour, from, vertex)
    } by {
      passes_through(tour, vertex)
    }

    joining_agrees(before, after, tour, from)
  }
}

// What keeping the loop's link out of `from` does at one vertex.
spec fn joins_at(before: Sketch, after: Sketch, tour: Tour, from: Int, vertex: Int) -> Bool {
  opaque

  to = tour.next(from)
  is_touched = vertex == from or vertex == to
  partner = if vertex == from { to } else { from }
  is_head(after, tour, vertex) == (is_head(before, tour, vertex) and vertex != to)
    and is_tail(after, tour, vertex) == (is_tail(before, tour, vertex) and vertex != from)
    and after.need(vertex) == before.need(vertex) - Int(is_touched)
    and after.first_partner(vertex)
      == (if is_touched and before.need(vertex) == 2 {
        partner
      } else {
        before.first_partner(vertex)
      })
    and after.second_partner(vertex)
      == (if is_touched and before.need(vertex) == 1 {
        partner
      } else {
        before.second_partner(vertex)
      })
    and after.far_end(vertex)
      == if vertex == before.far_end(to) {
        before.far_end(from)
      } else if vertex == before.far_end(from) {
        before.far_end(to)
      } else {
        before.far_end(vertex)
      }
}

proof fn joining_agrees(before: Sketch, after: Sketch, tour: Tour, from: Int) {
  require agrees(before, tour),
    after.is_sound(),
    after.wiring == before.wiring,
    is_tail(before, tour, from)
  require every vertex in 0..before.wiring.vertex_count {
    joins_at(before, after, tour, from, vertex)
  }

  claim agrees(after, tour)

  (to, size) = (tour.next(from), before.wiring.vertex_count)
  chain_at(before, tour, from)
  passes_through(tour, from)
  chain_at(before, tour, to)
  prove every vertex in 0..size { agrees_at(after, tour, vertex) } by {
    chain_at(before, tour, vertex)
    unfold joins_at(before, after, tour, from, vertex)
    unfold joins_at(before, after, tour, from, before.far_end(vertex))
    unfold joins_at(before, after, tour, from, before.far_end(from))
    unfold joins_at(before, after, tour, from, before.far_end(to))
  }

  prove every head in 0..size {
    every tail in 0..size { is_unbroken(after, tour, head, tail) }
  } by {
    unfold joins_at(before, after, tour, from, head)
    comes_first(before, tour, head, tail)
    comes_first(before, tour, to, tail)
  }
}

// The loop can't use a link between a chain's two ends while there are other chains.
pub proof fn closes_only_at_last(sketch: Sketch, tour: Tour, side: Int) {
  require agrees(sketch, tour), sketch.wiring.has_side(side), sketch.is_open(side), tour.uses(side)
  require sketch.far_end(sketch.wiring.source(side)) == sketch.wiring.target(side)
  claim sketch.chain_count == 1

  sound_link(sketch, side)
  (a, b) = (sketch.wiring.source(side), sketch.wiring.target(side))
  chain_at(sketch, tour, a)
  chain_at(sketch, tour, b)
  passes_through(tour, a)
  (tail, head) = if tour.exit(a) == side { (a, b) } else { (b, a) }
  passes_through(tour, tail)
  prove every other in 0..sketch.wiring.vertex_count {
    is_tail(sketch, tour, other) == (other == tail)
  } by {
    comes_first(sketch, tour, head, other)
  }

  prove every other in 0..sketch.wiring.vertex_count {
    sketch.needs[other] == Int(other == a) + Int(other == b)
  }
}

// A vertex has at least as many open links as it needs, and if it has no more, the loop uses them.
pub proof fn takes_what_it_needs(sketch: Sketch, tour: Tour, vertex: Int, sides: [Int]) {
  require agrees(sketch, tour),
    sketch.wiring.has_vertex(vertex),
    sketch.lists_open_sides(vertex, sides)
  claim sides.size >= sketch.need(vertex)
  claim if sides.size == sketch.need(vertex) {
    every side in sides { tour.uses(side) }
  }

  chain_at(sketch, tour, vertex)
  passes_through(tour, vertex)
}
