// Remembers where recent dead ends happened. Guessing there first settles a troubled corner of the
// graph once, where a fixed order would run into it again after every unrelated guess.

// These only steer the guesses, and were chosen with the benchmark. They can't change the
// solutions.
const capacity = 64
const heat_kept = 0.98

type Spot { vertex: Int, heat: F64 }

// The hottest comes first.
pub type HotSpots { spots: List<Spot> }

pub fn HotSpots.new() -> HotSpots { HotSpots { spots: [] } }

pub fn HotSpots.cool(edit self) {
  for edit spot in @spots { spot.heat *= heat_kept }
}

pub fn HotSpots.blame(edit self, vertex: Int) {
  var heat = 1.0
  if @spots.find_where(spot => spot.vertex == vertex) is some(at) { heat += @spots.remove(at).heat }
  if @spots.size == capacity { @spots.pop() }
  @spots.insert(@spots.partition_point(spot => spot.heat > heat), Spot { vertex, heat })
}

pub fn HotSpots.hottest(self, is_wanted: fn(Int) -> Bool) -> Int? {
  @spots.first_where(spot => is_wanted(spot.vertex))?.vertex
}
