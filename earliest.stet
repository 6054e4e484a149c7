// Works out how soon the loop can come to each chain, in linear time.
//
// It spreads out from the tip of the origin's chain, one place at a time. A chain that it reaches
// is only entered once the chains that have to come before it could be over, and not too early for
// a vertex whose place is given. So chains that wait for each other are never entered at all.

part proofs/earliest

import ./board { Board }
import ./proofs/chains { is_head }
import ./proofs/tour { Tour }
import ./ruler {
  Gap, Ruler, chain_is_in_gap, chain_is_unbroken, enters_chain, gap_is_settled, leaves_chain,
}
import ./timetable { Timetable }

// Returns, for each end of a chain in the gap, the earliest place at which the loop may enter the
// chain there. It's `gap.end` if it never may.
pub fn earliest_places(board: Board, ruler: Ruler, gap: Gap, timetable: Timetable) -> List<Int> {
  proved require ruler.fits(board) and gap.fits(ruler) and timetable.fits(ruler.count())
  proved require not board.is_complete()
  claim result.size == ruler.count() and are_in_gap(result, gap)
  claim every tour: Tour {
    if gap.is_in(board, ruler, tour) and timetable.is_kept_by(tour) {
      is_no_sooner(board, gap, tour, result)
    }
  }

  limits = Limits(board, ruler, gap, timetable)
  var sweep = Sweep(ruler, limits, gap)
  for side in board.open_sides(gap.tip) {
    // Nothing can come between the tip and the next chain, so there's no waiting here.
    head = board.target(side)
    if sweep.waits[ruler.home(head)] > 0 or limits.floors[head] > gap.first { continue }
    sweep.is_reached[head] = true
    sweep.enter(board, ruler, limits, gap, head, gap.first)
  }

  for place in gap.first..gap.end { sweep.spread(board, ruler, limits, gap, place) }
  if not limits.justify(board, ruler, gap, sweep.places) {
    panic("a chain was held up for nothing")
  }

  sweep.places
}

// What a timetable asks of the chains in a gap. `floors` has the earliest place to enter at each
// end, wherever the other chains go. `before` has pairs of chains, by their homes.
type Limits { floors: List<Int>, before: List<(Int, Int)> }

fn Limits.new(board: Board, ruler: Ruler, gap: Gap, timetable: Timetable) -> Limits {
  proved require gap.fits(ruler) and timetable.fits(ruler.count()) and not board.is_complete()
  claim result.fits(ruler, gap) and every tour: Tour {
    if gap.is_in(board, ruler, tour) and timetable.is_kept_by(tour) {
      result.are_kept_by(board, ruler, gap, tour)
    }
  }

  var limits = Limits { floors: List.filled(timetable.size, gap.first), before: [] }
  for end in ruler.ends(gap.tip) { limits.floors[end] = gap.end }
  prove every tour: Tour {
    if gap.is_in(board, ruler, tour) { is_no_sooner(board, gap, tour, limits.floors) }
  } by {
    prove every head, floor in limits.floors {
      if is_head(board.sketch(), tour, head) and head != gap.goal { floor <= tour.place(head) }
    } by {
      enters_chain(ruler, board, gap, tour, head)
    }
  }

  for (vertex, place) in timetable.places { limits.hold_back(board, ruler, gap, vertex, place) }
  for (first, second) in timetable.before { limits.put_before(board, ruler, gap, first, second) }

  limits
}

// Raises the floors of a vertex's chain, so that the vertex comes no earlier than `place`.
fn Limits.hold_back(edit self, board: Board, ruler: Ruler, gap: Gap, vertex: Int, place: Size) {
  proved require @fits(ruler, gap) and ruler.has_vertex(vertex) and not board.is_complete()
  claim @fits(ruler, gap)
  claim every tour: Tour {
    if gap.is_in(board, ruler, tour)
        and (old self).are_kept_by(board, ruler, gap, tour)
        and tour.place(vertex) >= place {
      @are_kept_by(board, ruler, gap, tour)
    }
  } by {
    if gap.is_in(board, ruler, tour) { head_leads_vertex(board, ruler, gap, tour, vertex) }
  }

  [a, b] = ruler.ends(vertex)
  @floors[a] = max(@floors[a], place - ruler.distance(a, vertex))
  @floors[b] = max(@floors[b], place - ruler.distance(b, vertex))
}

// A rule that ends in the origin's chain is left to the sweep that goes the other way.
fn Limits.put_before(edit self, board: Board, ruler: Ruler, gap: Gap, first: Int, second: Int) {
  proved require @fits(ruler, gap) and ruler.has_vertex(first) and ruler.has_vertex(second)
  proved require not board.is_complete()
  claim @fits(ruler, gap) and every tour: Tour {
    if gap.is_in(board, ruler, tour)
        and (old self).are_kept_by(board, ruler, gap, tour)
        and tour.place(first) < tour.place(second) {
      @are_kept_by(board, ruler, gap, tour)
    }
  }

  if ruler.place(gap, second) is not none { return }
  if ruler.place(gap, first) is some(place) {
    prove every tour: Tour {
      if gap.is_in(board, ruler, tour) { tour.place(first) == place }
    } by {
      gap_is_settled(ruler, board, gap, tour)
    }

    @hold_back(board, ruler, gap, second, place + 1)
  } else if ruler.home(first) != ruler.home(second) {
    rule = (ruler.home(first), ruler.home(second))
    prove every tour: Tour {
      if gap.is_in(board, ruler, tour) and tour.place(first) < tour.place(second) {
        is_over_before(board, ruler, tour, rule)
      }
    } by {
      chains_keep_order(board, ruler, gap, tour, first, second)
    }

    @before.push(rule)
  } else {
    [a, b] = ruler.ends(first)
    if ruler.distance(a, first) >= ruler.distance(a, second) { @floors[a] = gap.end }
    if ruler.distance(b, first) >= ruler.distance(b, second) { @floors[b] = gap.end }
    prove every tour: Tour {
      if gap.is_in(board, ruler, tour)
          and (old self).are_kept_by(board, ruler, gap, tour)
          and tour.place(first) < tour.place(second) {
        is_no_sooner(board, gap, tour, @floors)
      }
    } by {
      head_leads_vertex(board, ruler, gap, tour, second)
    }
  }
}

// The sweep is unproved, so this checks that no place is later than a limit or the ways in make it.
fn Limits.justify(self, board: Board, ruler: Ruler, gap: Gap, places: [Int]) -> Bool {
  proved require @fits(ruler, gap) and ruler.fits(board) and not board.is_complete()
  proved require places.size == ruler.count() and are_in_gap(places, gap)
  claim every tour: Tour {
    if result and gap.is_in(board, ruler, tour) and @are_kept_by(board, ruler, gap, tour) {
      is_no_sooner(board, gap, tour, places)
    }
  }

  var releases = List.filled(places.size, gap.first)
  for (first, second) in @before {
    [a, b] = ruler.ends(first)
    releases[second] = max(releases[second], min(places[a], places[b]) + ruler.size(first))
  }

  for at, head in board.ends.members {
    invariant every end in board.ends.members[..at] {
      has_reason(board, ruler, gap, places, max(@floors[end], releases[ruler.home(end)]), end)
    }

    floor = max(@floors[head], releases[ruler.home(head)])
    if places[head] <= floor { continue }
    is_far = board.open_sides(head).all(side => {
      tail = board.target(side)
      if tail == gap.tip { return floor > gap.first }
      places[head] <= places[board.far_end(tail)] + ruler.size(tail)
    })

    if not is_far { return false }
  }

  prove every tour: Tour {
    if gap.is_in(board, ruler, tour) and @are_kept_by(board, ruler, gap, tour) {
      is_no_sooner(board, gap, tour, places)
    }
  } by {
    prove every head, place in places {
      if is_head(board.sketch(), tour, head) and head != gap.goal { place <= tour.place(head) }
    } by {
      head_is_no_sooner(self, board, ruler, gap, tour, places, releases, head)
    }
  }

  true
}

type Sweep {
  places: List<Int>,
  is_reached: List<Bool>,
  // By its home, the chains that are waiting for each chain, and how many it's waiting for itself.
  followers: List<List<Int>>,
  waits: List<Int>,
  // For each place, the ends that the loop may be leaving just before it.
  leaving: List<List<Int>>,
}

fn Sweep.new(ruler: Ruler, limits: Limits, gap: Gap) -> Sweep {
  proved require limits.fits(ruler, gap)
  claim result.fits(ruler, gap)

  count = limits.floors.size
  var followers = List.filled(count, List<Int>()), waits = List.filled(count, 0)
  for (first, second) in limits.before {
    followers[first].push(second)
    waits[second] += 1
  }

  Sweep {
    places: List.filled(count, gap.end),
    is_reached: List.filled(count, false),
    followers,
    waits,
    leaving: List.filled(gap.end, List<Int>()),
  }
}

// Goes on from each chain that can be over just before this place.
fn Sweep.spread(edit self, board: Board, ruler: Ruler, limits: Limits, gap: Gap, place: Int) {
  proved require @fits(ruler, gap) and limits.fits(ruler, gap) and ruler.fits(board)
  proved require gap.first <= place < gap.end
  claim @fits(ruler, gap)

  for tail in replace(edit @leaving[place], []) {
    for follower in replace(edit @followers[ruler.home(tail)], []) {
      @waits[follower] -= 1
      for head in ruler.ends(follower) { @enter(board, ruler, limits, gap, head, place) }
    }

    for side in board.open_sides(tail) {
      @is_reached[board.target(side)] = true
      @enter(board, ruler, limits, gap, board.target(side), place)
    }
  }
}

// Enters a chain at this end, unless that has been done or it has to wait.
fn Sweep.enter(
  edit self,
  board: Board,
  ruler: Ruler,
  limits: Limits,
  gap: Gap,
  head: Int,
  now: Int,
) {
  proved require @fits(ruler, gap) and limits.fits(ruler, gap) and ruler.fits(board)
  proved require ruler.has_vertex(head) and now >= gap.first
  claim @fits(ruler, gap)

  if @places[head] < gap.end or not @is_reached[head] or @waits[ruler.home(head)] > 0 { return }

  place = max(now, limits.floors[head])
  if place >= gap.end { return }
  @places[head] = place
  after = place + ruler.size(head)
  if after < gap.end { @leaving[after].push(board.far_end(head)) }
}
