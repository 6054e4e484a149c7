// Measures the chains of a board, so that the place of one vertex on the loop gives the places of
// all the others in its chain.

part proofs/ruler

import ./board { Board, open_slots }
import ./proofs/chains { chain_at, comes_first, followers_agree, is_head, is_tail }
import ./proofs/sketch { Sketch }
import ./proofs/tour { Tour, has_own_places, passes_through, reversing_follows }

// A chain is measured from one of its ends, its home. Only there do `size` and `far_end` count.
type Mark { home: Int = -1, offset: Size = 0, size: Size = 0, far_end: Int = 0 }

pub type Ruler { marks: List<Mark> }
  claim every vertex in 0..@marks.size { is_sound_at(@marks, vertex) }

// A finished loop counts as one chain, whose home is `origin`.
pub fn Ruler.new(board: Board, origin: Int) -> Ruler {
  proved require board.wiring().has_vertex(origin)
  claim result.fits(board)

  var marks = List.filled(board.vertices.size, Mark {})
  if board.is_complete() { measure(edit marks, board, origin) }
  for end in board.ends.members {
    if marks[end].home < 0 { measure(edit marks, board, end) }
  }

  // Each walk is proved to count right. This checks that between them they went over every chain.
  is_whole = every vertex in 0..marks.size {
    is_sound_at(marks, vertex) and has_chain_at(marks, board, vertex)
  }

  if not is_whole { panic("a chain wasn't measured from end to end") }
  Ruler { marks }
}

fn measure(edit marks: [Mark], board: Board, home: Int) {
  proved require are_measured(marks, board) and board.wiring().has_vertex(home)
  claim are_measured(marks, board)

  var previous = home, vertex = home
  for offset in 0..marks.size {
    invariant every tour: Tour {
      if board.allows(tour) {
        has_walked(board.sketch(), tour, home, previous, vertex, offset)
      }
    }

    marks[vertex] = Mark { home, offset }
    marks[home].size = offset + 1
    marks[home].far_end = vertex

    next = match board.partners(vertex) {
      [first, ..] if first != previous => first
      [_, second] if vertex != home and second != previous => second
      else => break
    }

    if next == home { break }
    prove every tour: Tour {
      if board.allows(tour) {
        has_walked(board.sketch(), tour, home, vertex, next, offset + 1)
      }
    } by {
      walk_goes_on(board, tour, home, previous, vertex, next, offset)
    }

    (previous, vertex) = (vertex, next)
  }
}

// Whether a vertex lies between the two ends of its chain.
fn is_sound_at(marks: [Mark], vertex: Int) -> Bool {
  mark = marks.get(vertex) else return false
  home = marks.get(mark.home) else return false
  far = marks.get(home.far_end) else return false
  home.home == mark.home
    and far.home == mark.home
    and home.offset == 0
    and mark.offset <= far.offset
    and far.offset + 1 == home.size
    and home.size <= marks.size
}

// Whether the board agrees about those ends.
fn has_chain_at(marks: [Mark], board: Board, vertex: Int) -> Bool {
  state = board.vertices.get(vertex) else return false
  home = marks.get(vertex)?.home else return false
  far = marks.get(home)?.far_end else return false
  if marks.get(state.far_end)?.home != home { return false }
  if board.is_complete() { return true }

  at_home = board.vertices.get(home) else return false
  at_home.need > 0
    and at_home.far_end == far
    and (state.need == 0 or vertex == home or vertex == far)
}

// Two vertices are in one chain just if they have the same home.
pub fn Ruler.home(self, vertex: Int) -> Int {
  proved require @has_vertex(vertex)
  claim @has_vertex(result)

  @marks[vertex].home
}

// How many vertices are in this one's chain.
pub fn Ruler.size(self, vertex: Int) -> Size {
  proved require @has_vertex(vertex)
  claim 1 <= result <= @count()

  @marks[@home(vertex)].size
}

// Returns both ends of a vertex's chain, which are the same if it's alone there.
pub fn Ruler.ends(self, vertex: Int) -> [Int; 2] {
  proved require @has_vertex(vertex)
  claim every end in result { @has_vertex(end) and @home(end) == @home(vertex) }

  [@home(vertex), @marks[@home(vertex)].far_end]
}

// How far a vertex is from one of its chain's ends.
pub fn Ruler.distance(self, end: Int, vertex: Int) -> Int {
  proved require @has_vertex(vertex)
  claim 0 <= result < @size(vertex)

  offset = @marks[vertex].offset
  if end == @home(vertex) { offset } else { @size(vertex) - 1 - offset }
}

// The part of the loop that's outside the origin's chain. The loop leaves that chain at `tip`,
// fills the places in first..end with the other chains, and comes back to it at `goal`.
pub data Gap { tip: Int, goal: Int, first: Int, end: Int }

// The same gap in a loop of this size that's walked backward, from its last place to its first.
pub fn Gap.reversed(self, size: Size) -> Gap {
  proved require 0 <= @first <= @end <= size

  Gap { tip: @goal, goal: @tip, first: size - @end, end: size - @first }
}

// Returns a gap for each way round that the origin's chain can go, if the origin is at place 0.
pub fn Ruler.gaps(self, origin: Int) -> List<Gap> {
  proved require @has_vertex(origin)
  claim @are_gaps(origin, result)

  [home, far] = @ends(origin)
  var gaps: List<Gap> = [@gap(origin, far, home)]
  if far != home { gaps.push(@gap(origin, home, far)) }
  gaps
}

fn Ruler.gap(self, origin: Int, tip: Int, goal: Int) -> Gap {
  proved require @has_vertex(origin)

  lead = @distance(goal, origin)
  Gap { tip, goal, first: @size(origin) - lead, end: @marks.size - lead }
}

// Returns none for a vertex that isn't in the origin's chain, since its place isn't settled.
pub fn Ruler.place(self, gap: Gap, vertex: Int) -> Int? {
  proved require gap.fits(self) and @has_vertex(vertex)
  claim if result is some(place) { 0 <= place < @count() }

  if @home(vertex) != @home(gap.goal) { return none }
  place = gap.end + @distance(gap.goal, vertex)
  if place < @marks.size { place } else { place - @marks.size }
}
