// Why a loop that keeps a timetable enters no chain sooner than the sweep does.

part of earliest

// Whether the limits are for this board's vertices, and name chains in the gap by their homes.
spec fn Limits.fits(self, ruler: Ruler, gap: Gap) -> Bool {
  gap.fits(ruler) and @floors.size == ruler.count() and every rule in @before {
    is_home_in_gap(ruler, gap, rule.0) and is_home_in_gap(ruler, gap, rule.1)
  }
}

spec fn is_home_in_gap(ruler: Ruler, gap: Gap, vertex: Int) -> Bool {
  gap.fits(ruler)
    and ruler.has_vertex(vertex)
    and ruler.home(vertex) == vertex
    and vertex != ruler.home(gap.goal)
}

spec fn Sweep.fits(self, ruler: Ruler, gap: Gap) -> Bool {
  @places.size == ruler.count()
    and @is_reached.size == ruler.count()
    and @followers.size == ruler.count()
    and @waits.size == ruler.count()
    and @leaving.size == gap.end
    and are_in_gap(@places, gap)
    and (every homes in @followers {
      every home in homes { ruler.has_vertex(home) }
    })
    and every tails in @leaving {
      every tail in tails { ruler.has_vertex(tail) }
    }
}

pub spec fn are_in_gap(places: [Int], gap: Gap) -> Bool {
  every place in places { gap.first <= place <= gap.end }
}

// Whether the loop enters no chain in the gap sooner than these places.
pub spec fn is_no_sooner(board: Board, gap: Gap, tour: Tour, places: [Int]) -> Bool {
  every head, place in places {
    if is_head(board.sketch(), tour, head) and head != gap.goal { place <= tour.place(head) }
  }
}

// Whether the loop is done with one chain by the time that it enters another.
spec fn is_over_before(board: Board, ruler: Ruler, tour: Tour, rule: (Int, Int)) -> Bool {
  ruler.has_vertex(rule.0)
    and tour.place(ruler.head_of(board, tour, rule.0)) + ruler.size(rule.0)
      <= tour.place(ruler.head_of(board, tour, rule.1))
}

spec fn Limits.are_kept_by(self, board: Board, ruler: Ruler, gap: Gap, tour: Tour) -> Bool {
  is_no_sooner(board, gap, tour, @floors)
    and every rule in @before { is_over_before(board, ruler, tour, rule) }
}

proof fn head_leads_vertex(board: Board, ruler: Ruler, gap: Gap, tour: Tour, vertex: Int) {
  require gap.is_in(board, ruler, tour), not board.is_complete(), ruler.has_vertex(vertex)
  claim every end in ruler.ends(vertex) {
    if is_head(board.sketch(), tour, end) and end != gap.goal {
      tour.place(vertex) == tour.place(end) + ruler.distance(end, vertex)
    }
  } by {
    enters_chain(ruler, board, gap, tour, end)
    chain_is_in_gap(ruler, board, gap, tour, vertex)
  }
}

proof fn chains_keep_order(
  board: Board,
  ruler: Ruler,
  gap: Gap,
  tour: Tour,
  first: Int,
  second: Int,
) {
  require gap.is_in(board, ruler, tour), not board.is_complete()
  require ruler.has_vertex(first), ruler.has_vertex(second), tour.place(first) < tour.place(second)
  require ruler.home(first) != ruler.home(second)
  require ruler.home(first) != ruler.home(gap.goal), ruler.home(second) != ruler.home(gap.goal)
  claim is_over_before(board, ruler, tour, (ruler.home(first), ruler.home(second)))

  chain_is_in_gap(ruler, board, gap, tour, first)
  chain_is_in_gap(ruler, board, gap, tour, second)
  chain_is_unbroken(ruler, board, gap, tour, first, ruler.head_of(board, tour, second))
  chain_is_unbroken(ruler, board, gap, tour, second, first)
}

// The earliest place just after a chain.
spec fn finish(ruler: Ruler, places: [Int], vertex: Int) -> Int {
  if not ruler.has_vertex(vertex) or places.size != ruler.count() { return 0 }
  min(places[ruler.ends(vertex)[0]], places[ruler.ends(vertex)[1]]) + ruler.size(vertex)
}

// Whether each chain is released at once, or else just when one that has to come before it is over.
spec fn Limits.allow_releases(
  self,
  ruler: Ruler,
  gap: Gap,
  places: [Int],
  releases: [Int],
) -> Bool {
  releases.size == ruler.count() and every home, release in releases {
    release == gap.first
      or any rule in @before { rule.1 == home and release == finish(ruler, places, rule.0) }
  }
}

// Goes by induction along the loop, since each reason for a place is a chain that comes earlier.
proof fn head_is_no_sooner(
  limits: Limits,
  board: Board,
  ruler: Ruler,
  gap: Gap,
  tour: Tour,
  places: [Int],
  releases: [Int],
  head: Int,
) {
  require gap.is_in(board, ruler, tour), not board.is_complete(), limits.fits(ruler, gap)
  require limits.are_kept_by(board, ruler, gap, tour), places.size == ruler.count()
  require limits.allow_releases(ruler, gap, places, releases)
  require every end in board.ends.members {
    has_reason(board, ruler, gap, places, max(limits.floors[end], releases[ruler.home(end)]), end)
  }

  require is_head(board.sketch(), tour, head), head != gap.goal
  claim places[head] <= tour.place(head)
  decreases max(tour.place(head), 0)

  enters_chain(ruler, board, gap, tour, head)
  prove every rule in limits.before {
    if rule.1 == ruler.home(head) { finish(ruler, places, rule.0) <= tour.place(head) }
  } by {
    chain_is_in_gap(ruler, board, gap, tour, rule.0)
    head_is_no_sooner(
      limits,
      board,
      ruler,
      gap,
      tour,
      places,
      releases,
      ruler.head_of(board, tour, rule.0),
    )
  }

  floor = max(limits.floors[head], releases[ruler.home(head)])
  prove floor <= tour.place(head) and has_reason(board, ruler, gap, places, floor, head)

  tail = tour.previous(head)
  leaves_chain(ruler, board, gap, tour, tail)
  if tail != gap.tip {
    enters_chain(ruler, board, gap, tour, board.sketch().far_end(tail))
    head_is_no_sooner(
      limits,
      board,
      ruler,
      gap,
      tour,
      places,
      releases,
      board.sketch().far_end(tail),
    )
  }
}

spec fn has_reason(
  board: Board,
  ruler: Ruler,
  gap: Gap,
  places: [Int],
  floor: Int,
  head: Int,
) -> Bool {
  place = places.get(head) else return false
  place <= floor or every side in board.sides_at(head) {
    tail = board.wiring().target(side)
    if tail == gap.tip {
      floor > gap.first
    } else {
      ruler.has_vertex(tail)
        and places.get(board.sketch().far_end(tail)) is some(earlier)
        and place <= earlier + ruler.size(tail)
    }
  }
}
