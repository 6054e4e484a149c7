// What a ruler and a gap say about where a loop's vertices are.

part of ruler

pub spec fn Ruler.count(self) -> Int { @marks.size }

pub spec fn Ruler.has_vertex(self, vertex: Int) -> Bool { 0 <= vertex < @marks.size }

// Whether the ruler has this board's chains, and measures them as any loop on it would.
pub spec fn Ruler.fits(self, board: Board) -> Bool {
  @count() == board.vertices.size and @has_chains_of(board)
}

spec fn Ruler.has_chains_of(self, board: Board) -> Bool {
  opaque

  are_measured(@marks, board)
    and every vertex in 0..@count() { has_chain_at(@marks, board, vertex) }
}

// Whether each vertex that has been given a home is as far from it as its mark says.
spec fn are_measured(marks: [Mark], board: Board) -> Bool {
  marks.size == board.vertices.size and every tour: Tour {
    if board.allows(tour) {
      every vertex, mark in marks {
        mark.home < 0 or is_measured(board.sketch(), tour, mark.home, vertex, mark.offset)
      }
    }
  }
}

// Whether the loop goes along a chain from its home, and not toward it.
spec fn goes_out(sketch: Sketch, tour: Tour, home: Int) -> Bool {
  if sketch.need(home) > 0 {
    is_head(sketch, tour, home)
  } else {
    sketch.first_partner(home) == tour.next(home)
  }
}

spec fn is_measured(sketch: Sketch, tour: Tour, home: Int, vertex: Int, offset: Int) -> Bool {
  offset
    == if goes_out(sketch, tour, home) {
      tour.distance(home, vertex)
    } else {
      tour.distance(vertex, home)
    }
}

// Whether a walk from `home` has come to a vertex by way of `previous`, in this many moves.
spec fn has_walked(
  sketch: Sketch,
  tour: Tour,
  home: Int,
  previous: Int,
  vertex: Int,
  offset: Int,
) -> Bool {
  behind = if goes_out(sketch, tour, home) { tour.previous(vertex) } else { tour.next(vertex) }
  is_measured(sketch, tour, home, vertex, offset)
    and previous == if vertex == home { home } else { behind }
}

proof fn walk_goes_on(
  board: Board,
  tour: Tour,
  home: Int,
  previous: Int,
  vertex: Int,
  next: Int,
  offset: Int,
) {
  require board.allows(tour), board.wiring().has_vertex(home), board.wiring().has_vertex(vertex)
  require has_walked(board.sketch(), tour, home, previous, vertex, offset)
  require next != previous, next != home
  require (board.sketch().need(vertex) < 2 and next == board.sketch().first_partner(vertex))
    or (vertex != home
      and board.sketch().need(vertex) < 1
      and next == board.sketch().second_partner(vertex))
  claim has_walked(board.sketch(), tour, home, vertex, next, offset + 1)

  followers_agree(board.wiring(), board.history, tour)
  chain_at(board.sketch(), tour, vertex)
  passes_through(tour, vertex)
  passes_through(tour, next)
  has_own_places(tour)
}

// Whether the loop goes through a chain from this end, as the ruler measures it.
spec fn Ruler.runs_from(self, tour: Tour, head: Int) -> Bool {
  @has_vertex(head) and every vertex in 0..@count() {
    if @home(vertex) == @home(head) { tour.distance(head, vertex) == @distance(head, vertex) }
  }
}

pub spec fn Gap.fits(self, ruler: Ruler) -> Bool {
  ruler.has_vertex(@goal)
    and ruler.has_vertex(@tip)
    and (ruler.ends(@goal) == [@tip, @goal] or ruler.ends(@goal) == [@goal, @tip])
    and 0 <= @first <= @end <= ruler.count()
    and @end - @first == ruler.count() - ruler.size(@goal)
}

// Whether the board allows a loop, and it has the origin's chain where this gap leaves room for it.
pub spec fn Gap.is_in(self, board: Board, ruler: Ruler, tour: Tour) -> Bool {
  opaque

  claim if result { board.allows(tour) and ruler.fits(board) and @fits(ruler) }

  board.allows(tour)
    and ruler.fits(board)
    and @fits(ruler)
    and tour.place(@goal) == (if @end < ruler.count() { @end } else { 0 })
    and ruler.runs_from(tour, @goal)
    and (board.is_complete() or is_head(board.sketch(), tour, @goal))
}

// The end at which the loop enters a vertex's chain.
pub spec fn Ruler.head_of(self, board: Board, tour: Tour, vertex: Int) -> Int {
  if not @has_vertex(vertex) { return -1 }
  if goes_out(board.sketch(), tour, @home(vertex)) { @ends(vertex)[0] } else { @ends(vertex)[1] }
}

pub proof fn chain_is_whole(ruler: Ruler, board: Board, vertex: Int) {
  require ruler.fits(board), ruler.has_vertex(vertex)
  claim ruler.home(board.far_end(vertex)) == ruler.home(vertex)
}

proof fn chain_has_head(ruler: Ruler, board: Board, tour: Tour, vertex: Int) {
  require ruler.fits(board), board.allows(tour), ruler.has_vertex(vertex)

  spec head = ruler.head_of(board, tour, vertex)
  claim head == ruler.ends(vertex)[0] or head == ruler.ends(vertex)[1]
  claim ruler.runs_from(tour, head) and ruler.home(head) == ruler.home(vertex)
  claim board.is_complete() or is_head(board.sketch(), tour, head)
  claim if is_head(board.sketch(), tour, vertex) and not board.is_complete() { head == vertex }

  home = ruler.home(vertex)
  followers_agree(board.wiring(), board.history, tour)
  has_own_places(tour)
  chain_at(board.sketch(), tour, home)
  chain_at(board.sketch(), tour, vertex)
  prove has_chain_at(ruler.marks, board, vertex)
  prove every other, mark in ruler.marks {
    is_measured(board.sketch(), tour, mark.home, other, mark.offset)
  }

  prove is_sound_at(ruler.marks, vertex) and is_sound_at(ruler.marks, home)
}

proof fn chain_has_tail(ruler: Ruler, board: Board, tour: Tour, vertex: Int) {
  require ruler.fits(board), board.allows(tour), not board.is_complete(), ruler.has_vertex(vertex)

  spec head = ruler.head_of(board, tour, vertex)
  spec tail = board.sketch().far_end(head)
  claim is_head(board.sketch(), tour, head) and is_tail(board.sketch(), tour, tail)
  claim ruler.home(head) == ruler.home(vertex) and ruler.home(tail) == ruler.home(vertex)
  claim ruler.ends(vertex) == [head, tail] or ruler.ends(vertex) == [tail, head]
  claim tour.distance(head, vertex) == ruler.distance(head, vertex)
  claim tour.distance(head, tail) == ruler.size(vertex) - 1

  chain_has_head(ruler, board, tour, vertex)
  followers_agree(board.wiring(), board.history, tour)
  chain_at(board.sketch(), tour, ruler.home(vertex))
  prove has_chain_at(ruler.marks, board, vertex) and is_sound_at(ruler.marks, vertex)
}

// The loop comes to no other vertex while it's going through a chain.
proof fn chains_are_apart(ruler: Ruler, board: Board, tour: Tour, vertex: Int, other: Int) {
  require ruler.fits(board), board.allows(tour), not board.is_complete()
  require ruler.has_vertex(vertex), ruler.has_vertex(other)
  require ruler.home(vertex) != ruler.home(other)
  claim tour.distance(ruler.head_of(board, tour, vertex), other) >= ruler.size(vertex)

  sketch = board.sketch()
  (a, b) = (ruler.head_of(board, tour, vertex), ruler.head_of(board, tour, other))
  followers_agree(board.wiring(), board.history, tour)
  has_own_places(tour)
  chain_has_tail(ruler, board, tour, vertex)
  chain_has_tail(ruler, board, tour, other)
  comes_first(sketch, tour, a, sketch.far_end(b))
  comes_first(sketch, tour, b, sketch.far_end(a))
}

// Whether the loop has each vertex of the origin's chain at the place that the gap gives it.
pub spec fn Ruler.settles(self, gap: Gap, tour: Tour) -> Bool {
  gap.fits(self) and every vertex in 0..@count() {
    if @place(gap, vertex) is some(place) { tour.place(vertex) == place }
  }
}

pub proof fn gap_is_settled(ruler: Ruler, board: Board, gap: Gap, tour: Tour) {
  require gap.is_in(board, ruler, tour)
  claim ruler.settles(gap, tour)
  claim tour.places.size == ruler.count() and tour.places.all_distinct(place => place)

  followers_agree(board.wiring(), board.history, tour)
}

// Any other chain lies inside the gap, with its vertices in a row.
pub proof fn chain_is_in_gap(ruler: Ruler, board: Board, gap: Gap, tour: Tour, vertex: Int) {
  require gap.is_in(board, ruler, tour), not board.is_complete(), ruler.has_vertex(vertex)
  require ruler.home(vertex) != ruler.home(gap.goal)

  spec head = ruler.head_of(board, tour, vertex)
  claim is_head(board.sketch(), tour, head) and ruler.home(head) == ruler.home(vertex)
  claim head == ruler.ends(vertex)[0] or head == ruler.ends(vertex)[1]
  claim if is_head(board.sketch(), tour, vertex) { head == vertex }
  claim gap.first <= tour.place(head) and tour.place(head) + ruler.size(vertex) <= gap.end
  claim tour.place(vertex) == tour.place(head) + ruler.distance(head, vertex)
  claim tour.place(board.sketch().far_end(head)) == tour.place(head) + ruler.size(vertex) - 1

  followers_agree(board.wiring(), board.history, tour)
  has_own_places(tour)
  chain_has_head(ruler, board, tour, vertex)
  chain_has_tail(ruler, board, tour, vertex)
  chain_has_head(ruler, board, tour, gap.goal)
  chains_are_apart(ruler, board, tour, gap.goal, ruler.head_of(board, tour, vertex))
  chains_are_apart(ruler, board, tour, vertex, gap.goal)
}

// A vertex of another chain comes before the whole of this one, or after the whole of it.
pub proof fn chain_is_unbroken(
  ruler: Ruler,
  board: Board,
  gap: Gap,
  tour: Tour,
  vertex: Int,
  other: Int,
) {
  require gap.is_in(board, ruler, tour), not board.is_complete()
  require ruler.has_vertex(vertex), ruler.has_vertex(other)
  require ruler.home(vertex) != ruler.home(gap.goal), ruler.home(vertex) != ruler.home(other)

  spec place = tour.place(ruler.head_of(board, tour, vertex))
  claim not place <= tour.place(other) < place + ruler.size(vertex)

  chains_are_apart(ruler, board, tour, vertex, other)
}

// The place at which the loop enters a chain, where the origin's comes after all the others.
pub spec fn Gap.arrival(self, tour: Tour, head: Int) -> Int {
  if head == @goal { @end } else { tour.place(head) }
}

// What the loop does at the end of a chain that it leaves.
pub proof fn leaves_chain(ruler: Ruler, board: Board, gap: Gap, tour: Tour, tail: Int) {
  require gap.is_in(board, ruler, tour),
    not board.is_complete(),
    is_tail(board.sketch(), tour, tail)

  spec sketch = board.sketch()
  spec head = sketch.far_end(tail)
  spec next = tour.next(tail)
  claim board.ends.has(tail) and board.sides_at(tail).has(tour.exit(tail))
  claim board.wiring().has_side(tour.exit(tail)) and board.wiring().target(tour.exit(tail)) == next
  claim is_head(sketch, tour, next) and is_head(sketch, tour, head) and sketch.far_end(head) == tail
  claim ruler.home(head) == ruler.home(tail) and (tail == gap.tip) == (head == gap.goal)
  claim gap.arrival(tour, next)
    == if tail == gap.tip { gap.first } else { tour.place(head) + ruler.size(tail) }

  followers_agree(board.wiring(), board.history, tour)
  has_own_places(tour)
  chain_at(board.sketch(), tour, tail)
  passes_through(tour, tail)
  open_slots(board, tail)
  enters_chain(ruler, board, gap, tour, board.sketch().far_end(tail))
  chain_has_tail(ruler, board, tour, gap.goal)
}

// And at the end of one that it enters.
pub proof fn enters_chain(ruler: Ruler, board: Board, gap: Gap, tour: Tour, head: Int) {
  require gap.is_in(board, ruler, tour),
    not board.is_complete(),
    is_head(board.sketch(), tour, head)

  spec sketch = board.sketch()
  spec tail = sketch.far_end(head)
  claim board.ends.has(head) and board.sides_at(head).has(tour.entry(head))
  claim board.wiring().has_side(tour.entry(head))
  claim is_tail(sketch, tour, tour.previous(head)) and tour.next(tour.previous(head)) == head
  claim is_tail(sketch, tour, tail)
    and sketch.far_end(tail) == head
    and ruler.home(tail) == ruler.home(head)
  claim (head == gap.goal) == (ruler.home(head) == ruler.home(gap.goal))
    and (head == gap.goal) == (tail == gap.tip)
  claim ruler.head_of(board, tour, head) == head
  claim head == gap.goal
    or (gap.first <= tour.place(head)
      and tour.place(head) + ruler.size(head) <= gap.end
      and tour.place(tail) == tour.place(head) + ruler.size(head) - 1)

  followers_agree(board.wiring(), board.history, tour)
  chain_at(board.sketch(), tour, head)
  passes_through(tour, head)
  open_slots(board, head)
  chain_has_head(ruler, board, tour, head)
  chain_has_head(ruler, board, tour, gap.goal)
  chain_has_tail(ruler, board, tour, head)
  chain_has_tail(ruler, board, tour, gap.goal)
  if ruler.home(head) != ruler.home(gap.goal) { chain_is_in_gap(ruler, board, gap, tour, head) }
}

// A loop that has the origin at place 0 goes through one of the origin's gaps.
pub proof fn has_a_gap(ruler: Ruler, board: Board, tour: Tour, origin: Int, gaps: [Gap]) {
  require ruler.fits(board), board.allows(tour), ruler.has_vertex(origin), tour.place(origin) == 0
  require ruler.are_gaps(origin, gaps)
  claim any gap in gaps { gap.is_in(board, ruler, tour) }

  has_own_places(tour)
  chain_has_head(ruler, board, tour, origin)
}

pub spec fn Ruler.are_gaps(self, origin: Int, gaps: [Gap]) -> Bool {
  @has_vertex(origin)
    and (every gap in gaps {
      gap.fits(self) and gap.end == @count() - @distance(gap.goal, origin)
    })
    and (any gap in gaps { gap.goal == @ends(origin)[0] })
    and any gap in gaps { gap.goal == @ends(origin)[1] }
}

pub proof fn reversing_keeps_gap(ruler: Ruler, board: Board, gap: Gap, tour: Tour) {
  require gap.is_in(board, ruler, tour), not board.is_complete()
  claim gap.reversed(ruler.count()).is_in(board, ruler, tour.reversed())

  other = tour.reversed()
  followers_agree(board.wiring(), board.history, tour)
  has_own_places(tour)
  reversing_follows(tour, board.wiring(), board.history)
  enters_chain(ruler, board, gap, tour, gap.goal)
  gap_is_settled(ruler, board, gap, tour)
  prove is_head(board.sketch(), other, gap.tip)
  chain_has_head(ruler, board, other, gap.tip)
}
