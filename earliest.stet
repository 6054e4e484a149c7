// Works out how soon the loop can come to each chain, in linear time.
//
// It spreads out from the tip of the origin's chain, one place at a time. A chain that it reaches
// is only entered once the chains that have to come before it could be over, and not too early for
// a vertex whose place is given. So chains that wait for each other are never entered at all.

import ./board { Board }
import ./ruler { Gap, Ruler }
import ./timetable { Timetable }

// Returns, for each end of a chain in the gap, the earliest place at which the loop may enter the
// chain there. It's `gap.end` if it never may.
pub fn earliest_places(board: Board, ruler: Ruler, gap: Gap, timetable: Timetable) -> List<Int> {
  limits = Limits(ruler, gap, timetable)
  var sweep = Sweep(limits, gap)
  for side in board.open_sides(gap.tip) {
    // Nothing can come between the tip and the next chain, so there's no waiting here.
    head = board.target(side)
    if sweep.waits[ruler.home(head)] > 0 or limits.floors[head] > gap.first { continue }
    sweep.is_reached[head] = true
    sweep.enter(board, ruler, limits, gap, head, gap.first)
  }

  for place in gap.first..gap.end { sweep.spread(board, ruler, limits, gap, place) }
  if not limits.justify(board, ruler, gap, sweep.places) {
    panic("a chain was held up for nothing")
  }

  sweep.places
}

// What a timetable asks of the chains in a gap. `floors` has the earliest place to enter at each
// end, wherever the other chains go. `before` has pairs of chains, by their homes.
type Limits { floors: List<Int>, before: List<(Int, Int)> }

fn Limits.new(ruler: Ruler, gap: Gap, timetable: Timetable) -> Limits {
  var floors = List.filled(timetable.size, gap.first), before = List<(Int, Int)>()
  for end in ruler.ends(gap.tip) { floors[end] = gap.end }
  for (vertex, place) in timetable.places { hold_back(edit floors, ruler, vertex, place) }

  for (first, second) in timetable.before {
    if ruler.place(gap, second) is not none { continue }
    if ruler.place(gap, first) is some(place) {
      hold_back(edit floors, ruler, second, place + 1)
    } else if ruler.home(first) != ruler.home(second) {
      before.push((ruler.home(first), ruler.home(second)))
    } else {
      for end in ruler.ends(first) {
        if ruler.distance(end, first) >= ruler.distance(end, second) { floors[end] = gap.end }
      }
    }
  }

  Limits { floors, before }
}

// Raises the floors of a vertex's chain, so that the vertex comes no earlier than `place`.
fn hold_back(edit floors: [Int], ruler: Ruler, vertex: Int, place: Int) {
  for end in ruler.ends(vertex) {
    floors[end] = max(floors[end], place - ruler.distance(end, vertex))
  }
}

// The sweep is unproved, so this checks that no place is later than a limit or the ways in make it.
fn Limits.justify(self, board: Board, ruler: Ruler, gap: Gap, places: [Int]) -> Bool {
  var releases = List.filled(places.size, gap.first)
  for (first, second) in @before {
    [a, b] = ruler.ends(first)
    releases[second] = max(releases[second], min(places[a], places[b]) + ruler.size(first))
  }

  board.ends.members.all(head => {
    floor = max(@floors[head], releases[ruler.home(head)])
    places[head] <= floor or board.open_sides(head).all(side => {
      tail = board.target(side)
      if tail == gap.tip { return floor > gap.first }
      places[head] <= places[board.far_end(tail)] + ruler.size(tail)
    })
  })
}

type Sweep {
  places: List<Int>,
  is_reached: List<Bool>,
  // By its home, the chains that are waiting for each chain, and how many it's waiting for itself.
  followers: List<List<Int>>,
  waits: List<Int>,
  // For each place, the ends that the loop may be leaving just before it.
  leaving: List<List<Int>>,
}

fn Sweep.new(limits: Limits, gap: Gap) -> Sweep {
  count = limits.floors.size
  var followers = List.filled(count, List<Int>()), waits = List.filled(count, 0)
  for (first, second) in limits.before {
    followers[first].push(second)
    waits[second] += 1
  }

  Sweep {
    places: List.filled(count, gap.end),
    is_reached: List.filled(count, false),
    followers,
    waits,
    leaving: List.filled(gap.end, List<Int>()),
  }
}

// Goes on from each chain that can be over just before this place.
fn Sweep.spread(edit self, board: Board, ruler: Ruler, limits: Limits, gap: Gap, place: Int) {
  for tail in replace(edit @leaving[place], []) {
    for follower in replace(edit @followers[ruler.home(tail)], []) {
      @waits[follower] -= 1
      for head in ruler.ends(follower) { @enter(board, ruler, limits, gap, head, place) }
    }

    for side in board.open_sides(tail) {
      @is_reached[board.target(side)] = true
      @enter(board, ruler, limits, gap, board.target(side), place)
    }
  }
}

// Enters a chain at this end, unless that has been done or it has to wait.
fn Sweep.enter(
  edit self,
  board: Board,
  ruler: Ruler,
  limits: Limits,
  gap: Gap,
  head: Int,
  now: Int,
) {
  if @places[head] < gap.end or not @is_reached[head] or @waits[ruler.home(head)] > 0 { return }

  place = max(now, limits.floors[head])
  if place >= gap.end { return }
  @places[head] = place
  after = place + ruler.size(head)
  if after < gap.end { @leaving[after].push(board.far_end(head)) }
}
