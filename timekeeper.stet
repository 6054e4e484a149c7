// Finds the links on a board that no loop can take if it keeps a timetable.
//
// Until the rules have shown which way round the origin's chain goes, each way is judged by itself,
// and a link stays if either could take it.

import ./board { Board, Side, open_slots }
import ./layers { walked_links }
import ./proofs/chains { chain_at, followers_agree }
import ./proofs/tour { Tour, passes_through }
import ./ruler { Gap, Ruler, gap_is_settled, has_a_gap }
import ./timetable { Timetable, are_holders, has_holders }
import ./windows { Windows, marks_exits }

pub type Timekeeper { pub readonly origin: Int, pub readonly timetable: Timetable }

pub spec fn Timekeeper.fits(self, vertex_count: Int) -> Bool {
  0 <= @origin < vertex_count and @timetable.fits(vertex_count)
}

pub spec fn Timekeeper.admits(self, tour: Tour) -> Bool {
  opaque

  tour.place(@origin) == 0 and @timetable.is_kept_by(tour)
}

pub fn Timekeeper.new(origin: Int, take timetable: Timetable) -> Timekeeper {
  Timekeeper { origin, timetable }
}

// Says for each open link whether a loop that keeps the timetable could take it. Returns none if
// there's no such loop, which it never fails to see on a finished board.
pub fn Timekeeper.timely_links(self, board: Board) -> List<Bool>? {
  proved require @fits(board.vertices.size)
  claim if result is some(is_timely) { is_timely.size == board.side_count() / 2 }
  claim every tour: Tour {
    if board.allows(tour) and @admits(tour) {
      result is some(is_timely) and marks_exits(board, tour, is_timely)
    }
  }

  holders = try @timetable.holders()
  ruler = Ruler(board, @origin)
  gaps = ruler.gaps(@origin)
  var is_timely = List.filled(board.side_count() / 2, false), has_way = false
  for at, gap in gaps {
    invariant is_timely.size == board.side_count() / 2
    invariant every tour: Tour {
      if @admits(tour) and any done in gaps[..at] { done.is_in(board, ruler, tour) } {
        has_way and marks_exits(board, tour, is_timely)
      }
    }

    way = @way_through(board, ruler, gap, holders) else continue
    is_timely = List.filled_by(way.size, link => is_timely[link] or way[link])
    has_way = true
  }

  prove every tour: Tour {
    if board.allows(tour) and @admits(tour) {
      any gap in gaps { gap.is_in(board, ruler, tour) }
    }
  } by {
    has_a_gap(ruler, board, tour, @origin, gaps)
  }

  if has_way { is_timely } else { none }
}

// The same for just the loops that go through this gap.
fn Timekeeper.way_through(
  self,
  board: Board,
  ruler: Ruler,
  gap: Gap,
  holders: [Int?],
) -> List<Bool>? {
  proved require @fits(ruler.count()) and ruler.fits(board) and gap.fits(ruler)
  proved require are_holders(holders, ruler.count())
  claim if result is some(is_timely) { is_timely.size == board.side_count() / 2 }
  claim every tour: Tour {
    if gap.is_in(board, ruler, tour) and @admits(tour) and has_holders(tour, holders) {
      result is some(is_timely) and marks_exits(board, tour, is_timely)
    }
  } by {
    if gap.is_in(board, ruler, tour) { gap_is_settled(ruler, board, gap, tour) }
  }

  if not @timetable.allows_gap(ruler, gap) { return none }
  if board.is_complete() { return List.filled(board.side_count() / 2, true) }

  windows = Windows(board, ruler, gap, @timetable)
  has_given_places = holders[gap.first..gap.end].any(holder => holder is not none)
  walked = if has_given_places { walked_links(board, ruler, windows, holders) } else { none }
  is_timely = walked else windows.timely_links(board, ruler)
  if strands_a_chain(board, is_timely) { none } else { is_timely }
}

fn strands_a_chain(board: Board, is_timely: [Bool]) -> Bool {
  proved require is_timely.size == board.side_count() / 2
  claim every tour: Tour {
    if board.allows(tour) and marks_exits(board, tour, is_timely) { not result }
  }

  for end in board.ends.members {
    if board.open_sides(end).any(side => is_timely[side / 2]) { continue }
    prove every tour: Tour {
      not board.allows(tour) or not marks_exits(board, tour, is_timely)
    } by {
      if board.allows(tour) and marks_exits(board, tour, is_timely) {
        followers_agree(board.wiring(), board.history, tour)
        chain_at(board.sketch(), tour, end)
        passes_through(tour, end)
        used_link_is_marked(board, tour, is_timely, tour.entry(end))
      }
    }

    return true
  }

  false
}

pub proof fn used_link_is_marked(board: Board, tour: Tour, is_marked: [Bool], side: Side) {
  require board.allows(tour), marks_exits(board, tour, is_marked), board.wiring().has_side(side)
  claim if board.sketch().is_open(side) and tour.uses(side) { is_marked.get(side / 2) == true }

  vertex = board.wiring().source(side)
  passes_through(tour, vertex)
}
