// The range of places at which the loop may enter each chain, and the links that fit those ranges.

import ./board { Board }
import ./earliest { earliest_places, is_no_sooner }
import ./proofs/chains { is_head, is_tail }
import ./proofs/tour { Tour }
import ./ruler { Gap, Ruler, enters_chain, gap_is_settled, leaves_chain, reversing_keeps_gap }
import ./timetable { Timetable }

// The places from `first` to `last`. There may be none.
pub data Window { first: Int, last: Int }

pub fn Window.has(self, place: Int) -> Bool { @first <= place <= @last }

fn Window.meets(self, other: Window) -> Bool { max(@first, other.first) <= min(@last, other.last) }

// `entering` has a window for each end of a chain, for the loops that enter it at that end.
pub type Windows { pub readonly gap: Gap, pub readonly entering: List<Window> }

pub spec fn Windows.fits(self, board: Board, ruler: Ruler) -> Bool {
  ruler.fits(board)
    and @gap.fits(ruler)
    and not board.is_complete()
    and @entering.size == ruler.count()
    and every head, window in @entering {
      0 <= window.first <= @gap.end
        and (window.first == @gap.end or window.last + ruler.size(head) <= @gap.end)
        and window.last <= @gap.end
    }
}

// Whether the loop goes through the gap, and enters each chain within its window.
pub spec fn Windows.are_kept_by(self, board: Board, ruler: Ruler, tour: Tour) -> Bool {
  @gap.is_in(board, ruler, tour) and every head, window in @entering {
    if is_head(board.sketch(), tour, head) {
      window.first <= @gap.arrival(tour, head) <= window.last
    }
  }
}

// Whether each open link that the loop takes is marked.
pub spec fn marks_exits(board: Board, tour: Tour, is_marked: [Bool]) -> Bool {
  every tail in 0..board.vertices.size {
    if is_tail(board.sketch(), tour, tail) { is_marked.get(tour.exit(tail) / 2) == true }
  }
}

// The latest that a chain can come is found as the earliest, on the same loop walked backward.
pub fn Windows.new(board: Board, ruler: Ruler, gap: Gap, timetable: Timetable) -> Windows {
  proved require ruler.fits(board) and gap.fits(ruler) and timetable.fits(ruler.count())
  proved require not board.is_complete()
  claim result.fits(board, ruler) and every tour: Tour {
    if gap.is_in(board, ruler, tour) and timetable.is_kept_by(tour) {
      result.are_kept_by(board, ruler, tour)
    }
  }

  size = timetable.size
  forward = earliest_places(board, ruler, gap, timetable)
  backward = earliest_places(board, ruler, gap.reversed(size), timetable.reversed())

  var entering = List.filled_by(size, head => {
    Window { first: forward[head], last: size - backward[board.far_end(head)] - ruler.size(head) }
  })

  entering[gap.goal] = Window { first: gap.end, last: gap.end }
  windows = Windows { gap, entering }
  prove every tour: Tour {
    if gap.is_in(board, ruler, tour) and timetable.is_kept_by(tour) {
      windows.are_kept_by(board, ruler, tour)
    }
  } by {
    gap_is_settled(ruler, board, gap, tour)
    reversing_keeps_gap(ruler, board, gap, tour)
    prove every head, window in windows.entering {
      if is_head(board.sketch(), tour, head) {
        window.first <= gap.arrival(tour, head) <= window.last
      }
    } by {
      enters_chain(ruler, board, gap, tour, head)
    }
  }

  windows
}

// The places that the loop may go on to, when it leaves a chain at this end.
fn Windows.leaving(self, board: Board, ruler: Ruler, tail: Int) -> Window {
  proved require @fits(board, ruler) and ruler.has_vertex(tail)

  if tail == @gap.tip { return Window { first: @gap.first, last: @gap.first } }
  window = @entering[board.far_end(tail)]
  Window { first: window.first + ruler.size(tail), last: window.last + ruler.size(tail) }
}

// Says for each open link whether the loop could take it in time, one way or the other.
pub fn Windows.timely_links(self, board: Board, ruler: Ruler) -> List<Bool> {
  proved require @fits(board, ruler)
  claim result.size == board.side_count() / 2 and every tour: Tour {
    if @are_kept_by(board, ruler, tour) { marks_exits(board, tour, result) }
  }

  var is_timely = List.filled(board.side_count() / 2, false)
  for at, tail in board.ends.members {
    invariant every done in board.ends.members[..at] {
      every side in board.sides_at(done) {
        @is_marked_if_timely(board, ruler, is_timely, done, side)
      }
    }

    window = @leaving(board, ruler, tail)
    sides = board.open_sides(tail)
    for count, side in sides {
      invariant every done in board.ends.members[..at] {
        every other in board.sides_at(done) {
          @is_marked_if_timely(board, ruler, is_timely, done, other)
        }
      }

      invariant every other in sides[..count] {
        @is_marked_if_timely(board, ruler, is_timely, tail, other)
      }

      if window.meets(@entering[board.target(side)]) { is_timely[side / 2] = true }
    }
  }

  prove every tour: Tour {
    if @are_kept_by(board, ruler, tour) { marks_exits(board, tour, is_timely) }
  } by {
    prove every tail in 0..board.vertices.size {
      if is_tail(board.sketch(), tour, tail) { is_timely.get(tour.exit(tail) / 2) == true }
    } by {
      leaves_chain(ruler, board, @gap, tour, tail)
      prove @is_marked_if_timely(board, ruler, is_timely, tail, tour.exit(tail))
    }
  }

  is_timely
}

spec fn Windows.is_marked_if_timely(
  self,
  board: Board,
  ruler: Ruler,
  is_marked: [Bool],
  tail: Int,
  side: Int,
) -> Bool {
  if not @fits(board, ruler) or not ruler.has_vertex(tail) { return true }
  next = @entering.get(board.wiring().target(side)) else return true
  is_marked.get(side / 2) == true or not @leaving(board, ruler, tail).meets(next)
}
