// The loops that a board stands for. Only proofs use these.

import ../board { Change }
import ./sketch { Wiring, flipped }

// A loop through every vertex. For each vertex, it has the side that the loop leaves by, the side
// that it arrives at, and how far round the loop that vertex is.
pub spec data Tour { wiring: Wiring, exits: List<Int>, entries: List<Int>, places: List<Int> }

pub spec fn Tour.exit(self, vertex: Int) -> Int { @exits.get(vertex) else -1 }

pub spec fn Tour.entry(self, vertex: Int) -> Int { @entries.get(vertex) else -1 }

pub spec fn Tour.place(self, vertex: Int) -> Int { @places.get(vertex) else -1 }

pub spec fn Tour.next(self, vertex: Int) -> Int { @wiring.target(@exit(vertex)) }

pub spec fn Tour.previous(self, vertex: Int) -> Int { @wiring.target(@entry(vertex)) }

// How many links the loop takes to get from one vertex to another.
pub spec fn Tour.distance(self, from: Int, to: Int) -> Int {
  gap = @place(to) - @place(from)
  if gap >= 0 { gap } else { gap + @wiring.vertex_count }
}

pub spec fn Tour.is_valid(self) -> Bool {
  opaque

  @wiring.is_valid()
    and @places.size == @wiring.vertex_count
    and @places.all_distinct(place => place)
    and every vertex in 0..@wiring.vertex_count { @passes(vertex) }
}

pub spec fn Tour.passes(self, vertex: Int) -> Bool {
  opaque

  (exit, entry) = (@exit(vertex), @entry(vertex))
  @wiring.has_side(exit)
    and @wiring.source(exit) == vertex
    and @wiring.has_side(entry)
    and @wiring.source(entry) == vertex
    and exit != entry
    and @entry(@next(vertex)) == flipped(exit)
    and @exit(@previous(vertex)) == flipped(entry)
    and 0 <= @place(vertex) < @wiring.vertex_count
    and @place(@next(vertex))
      == if @place(vertex) + 1 < @wiring.vertex_count { @place(vertex) + 1 } else { 0 }
}

// What `is_valid` says about one vertex and its neighbors.
pub proof fn passes_through(tour: Tour, vertex: Int) {
  require tour.is_valid(), tour.wiring.has_vertex(vertex)

  spec wiring = tour.wiring
  spec next = tour.next(vertex)
  spec previous = tour.previous(vertex)
  claim wiring.has_side(tour.exit(vertex)) and wiring.source(tour.exit(vertex)) == vertex
  claim wiring.has_side(tour.entry(vertex)) and wiring.source(tour.entry(vertex)) == vertex
  claim tour.exit(vertex) != tour.entry(vertex)
  claim wiring.has_vertex(next)
    and next != vertex
    and tour.entry(next) == flipped(tour.exit(vertex))
  claim wiring.has_vertex(previous)
    and previous != vertex
    and tour.exit(previous) == flipped(tour.entry(vertex))
  claim tour.previous(next) == vertex and tour.next(previous) == vertex
  claim 0 <= tour.place(vertex) < wiring.vertex_count
  claim 0 <= tour.place(next) < wiring.vertex_count and tour.distance(vertex, next) == 1
}

pub proof fn has_own_places(tour: Tour) {
  require tour.is_valid()
  claim tour.wiring.is_valid()
  claim every vertex in 0..tour.wiring.vertex_count {
    0 <= tour.place(vertex) < tour.wiring.vertex_count
  }

  claim every a in 0..tour.wiring.vertex_count {
    every b in 0..tour.wiring.vertex_count { a == b or tour.place(a) != tour.place(b) }
  }
}

pub spec fn Tour.uses(self, side: Int) -> Bool {
  @exit(@wiring.source(side)) == side or @entry(@wiring.source(side)) == side
}

pub proof fn uses_both_sides(tour: Tour, side: Int) {
  require tour.is_valid(), tour.wiring.has_side(side)
  claim tour.uses(flipped(side)) == tour.uses(side)
}

// Whether the loop has every link that a history keeps, and none that it drops.
pub spec fn Tour.follows(self, wiring: Wiring, history: [Change]) -> Bool {
  opaque

  @wiring == wiring and @is_valid() and every change in history { @obeys(change) }
}

pub spec fn Tour.obeys(self, change: Change) -> Bool {
  match change {
    :dropped(side) => not @uses(side)
    :kept(side, _, _) => @uses(side)
  }
}

pub proof fn follows_one_more(wiring: Wiring, history: [Change], change: Change) {
  claim every tour: Tour {
    tour.follows(wiring, history + [change])
      == (tour.follows(wiring, history) and tour.obeys(change))
  }
}

// The same loop walked backward, from its last place to its first.
pub spec fn Tour.reversed(self) -> Tour {
  opaque

  claim result.wiring == @wiring and result.exits == @entries and result.entries == @exits
  claim result.places.size == @places.size and every vertex in 0..@places.size {
    result.place(vertex) == @places.size - 1 - @place(vertex)
  }

  Tour {
    wiring: @wiring,
    exits: @entries,
    entries: @exits,
    places: @places.map(place => @places.size - 1 - place),
  }
}

pub proof fn reversing_follows(tour: Tour, wiring: Wiring, history: [Change]) {
  require tour.follows(wiring, history)
  claim tour.reversed().follows(wiring, history)
  claim every vertex in 0..wiring.vertex_count {
    tour.reversed().place(vertex) == wiring.vertex_count - 1 - tour.place(vertex)
  }
}
