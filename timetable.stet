// A problem's order rules, as they apply to the loop on its board. The loop's places are numbered
// from its origin, which is at place 0.

import ./proofs/tour { Tour }
import ./ruler { Gap, Ruler }

pub data Timetable {
  // The number of places, which is that of the vertices.
  size: Size,
  // Each is a vertex and its place.
  places: List<(Int, Int)>,
  before: List<(Int, Int)>,
}

// Whether its vertices and places are those of a loop of this size.
pub spec fn Timetable.fits(self, count: Int) -> Bool {
  @size == count
    and (every rule in @places { 0 <= rule.0 < count and 0 <= rule.1 < count })
    and every rule in @before { 0 <= rule.0 < count and 0 <= rule.1 < count }
}

pub spec fn Timetable.is_kept_by(self, tour: Tour) -> Bool {
  (every rule in @places { tour.place(rule.0) == rule.1 })
    and every rule in @before { tour.place(rule.0) < tour.place(rule.1) }
}

// Whether the loop has each holder at its place.
pub spec fn has_holders(tour: Tour, holders: [Int?]) -> Bool {
  every place, holder in holders {
    if holder is some(vertex) { tour.place(vertex) == place }
  }
}

pub spec fn are_holders(holders: [Int?], count: Int) -> Bool {
  holders.size == count and every holder in holders {
    if holder is some(vertex) { 0 <= vertex < count }
  }
}

// The same rules for a loop that's walked backward, from its last place to its first.
pub fn Timetable.reversed(self) -> Timetable {
  proved require @fits(@size)
  claim result.fits(@size) and every tour: Tour {
    if @is_kept_by(tour) and tour.places.size == @size { result.is_kept_by(tour.reversed()) }
  }

  Timetable {
    size: @size,
    places: @places.map(((vertex, place)) => (vertex, @size - 1 - place)),
    before: @before.map(((first, second)) => (second, first)),
  }
}

// Returns the vertex that each place is given to, if any. It's none if two are given one place.
pub fn Timetable.holders(self) -> List<Int?>? {
  proved require @fits(@size)
  claim if result is some(holders) { are_holders(holders, @size) }
  claim every tour: Tour {
    if @is_kept_by(tour)
        and tour.places.size == @size
        and tour.places.all_distinct(place => place) {
      result is some(holders) and has_holders(tour, holders)
    }
  }

  var holders: List<Int?> = List.filled(@size, none)
  for (vertex, place) in @places {
    if holders[place] is some(rival) and rival != vertex { return none }
    holders[place] = vertex
  }

  holders
}

// Returns false if a rule is broken within the origin's chain. On a finished board that's any rule.
pub fn Timetable.allows_gap(self, ruler: Ruler, gap: Gap) -> Bool {
  proved require @fits(ruler.count()) and gap.fits(ruler)
  claim every tour: Tour {
    if @is_kept_by(tour) and ruler.settles(gap, tour) { result }
  }

  for (vertex, place) in @places {
    if ruler.place(gap, vertex) is some(settled) and settled != place { return false }
  }

  for (first, second) in @before {
    (some(a), some(b)) = (ruler.place(gap, first), ruler.place(gap, second)) else continue
    if a >= b { return false }
  }

  true
}
