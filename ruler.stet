// Measures the chains of a board, so that the place of one vertex on the loop gives the places of
// all the others in its chain.

import ./board { Board }

// A chain is measured from one of its ends, its home. A finished loop counts as one chain.
pub type Ruler { homes: List<Int>, offsets: List<Int>, sizes: List<Int>, far_ends: List<Int> }

// A finished loop is measured from `origin`.
pub fn Ruler.new(board: Board, origin: Int) -> Ruler {
  count = board.vertices.size
  var ruler = Ruler {
    homes: List.filled(count, -1),
    offsets: List.filled(count, 0),
    sizes: List.filled(count, 0),
    far_ends: List.filled(count, 0),
  }

  if board.is_complete() { ruler.measure(board, origin) }
  for end in board.ends.members {
    if ruler.homes[end] < 0 { ruler.measure(board, end) }
  }

  ruler
}

fn Ruler.measure(edit self, board: Board, home: Int) {
  var previous = home, vertex = home
  for offset in 0..board.vertices.size {
    @homes[vertex] = home
    @offsets[vertex] = offset
    @sizes[home] = offset + 1
    @far_ends[home] = vertex

    next = board.partners(vertex).first_where(partner => partner != previous) else break
    if next == home { break }
    (previous, vertex) = (vertex, next)
  }
}

// Two vertices are in one chain just if they have the same home.
pub fn Ruler.home(self, vertex: Int) -> Int { @homes[vertex] }

// How many vertices are in this one's chain.
pub fn Ruler.size(self, vertex: Int) -> Int { @sizes[@homes[vertex]] }

// Returns both ends of a vertex's chain, which are the same if it's alone there.
pub fn Ruler.ends(self, vertex: Int) -> [Int; 2] { [@homes[vertex], @far_ends[@homes[vertex]]] }

// How far a vertex is from one of its chain's ends.
pub fn Ruler.distance(self, end: Int, vertex: Int) -> Int {
  if end == @homes[vertex] { @offsets[vertex] } else { @size(vertex) - 1 - @offsets[vertex] }
}

// The part of the loop that's outside the origin's chain. The loop leaves that chain at `tip`,
// fills the places in first..end with the other chains, and comes back to it at `goal`.
pub data Gap { tip: Int, goal: Int, first: Int, end: Int }

// The same gap in a loop of this size that's walked backward, from its last place to its first.
pub fn Gap.reversed(self, size: Int) -> Gap {
  Gap { tip: @goal, goal: @tip, first: size - @end, end: size - @first }
}

// Returns a gap for each way round that the origin's chain can go, if the origin is at place 0.
pub fn Ruler.gaps(self, origin: Int) -> List<Gap> {
  [home, far] = @ends(origin)
  var gaps: List<Gap> = [@gap(origin, far, home)]
  if far != home { gaps.push(@gap(origin, home, far)) }
  gaps
}

fn Ruler.gap(self, origin: Int, tip: Int, goal: Int) -> Gap {
  lead = @distance(goal, origin)
  Gap { tip, goal, first: @size(origin) - lead, end: @homes.size - lead }
}

// Returns none for a vertex that isn't in the origin's chain, since its place isn't settled.
pub fn Ruler.place(self, gap: Gap, vertex: Int) -> Int? {
  if @homes[vertex] != @homes[gap.goal] { return none }
  place = gap.end + @distance(gap.goal, vertex)
  if place < @homes.size { place } else { place - @homes.size }
}
