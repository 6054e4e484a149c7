// A problem's order rules, as they apply to the loop on its board. The loop's places are numbered
// from its origin, which is at place 0.

import ./ruler { Gap, Ruler }

pub data Timetable {
  // The number of places, which is that of the vertices.
  size: Size,
  // Each is a vertex and its place.
  places: List<(Int, Int)>,
  before: List<(Int, Int)>,
}

// The same rules for a loop that's walked backward, from its last place to its first.
pub fn Timetable.reversed(self) -> Timetable {
  Timetable {
    size: @size,
    places: @places.map(((vertex, place)) => (vertex, @size - 1 - place)),
    before: @before.map(((first, second)) => (second, first)),
  }
}

// Returns the vertex that each place is given to, if any. It's none if two are given one place.
pub fn Timetable.holders(self) -> List<Int?>? {
  var holders: List<Int?> = List.filled(@size, none)
  for (vertex, place) in @places {
    if holders[place] is some(rival) and rival != vertex { return none }
    holders[place] = vertex
  }

  holders
}

// Returns false if a rule is broken within the origin's chain. On a finished board that's any rule.
pub fn Timetable.allows_gap(self, ruler: Ruler, gap: Gap) -> Bool {
  for (vertex, place) in @places {
    if ruler.place(gap, vertex) is some(settled) and settled != place { return false }
  }

  for (first, second) in @before {
    (some(a), some(b)) = (ruler.place(gap, first), ruler.place(gap, second)) else continue
    if a >= b { return false }
  }

  true
}
