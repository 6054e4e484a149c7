// The range of places at which the loop may enter each chain, and the links that fit those ranges.

import ./board { Board }
import ./earliest { earliest_places }
import ./ruler { Gap, Ruler }
import ./timetable { Timetable }

// The places from `first` to `last`. There may be none.
pub data Window { first: Int, last: Int }

pub fn Window.has(self, place: Int) -> Bool { @first <= place <= @last }

fn Window.meets(self, other: Window) -> Bool { max(@first, other.first) <= min(@last, other.last) }

// `entering` has a window for each end of a chain, for the loops that enter it at that end.
pub type Windows { pub readonly gap: Gap, pub readonly entering: List<Window> }

// The latest that a chain can come is found as the earliest, on the same loop walked backward.
pub fn Windows.new(board: Board, ruler: Ruler, gap: Gap, timetable: Timetable) -> Windows {
  size = timetable.size
  forward = earliest_places(board, ruler, gap, timetable)
  backward = earliest_places(board, ruler, gap.reversed(size), timetable.reversed())

  var entering = List.filled(size, Window { first: 1, last: 0 })
  for head in board.ends.members {
    last = size - backward[board.far_end(head)] - ruler.size(head)
    entering[head] = Window { first: forward[head], last }
  }

  entering[gap.goal] = Window { first: gap.end, last: gap.end }
  Windows { gap, entering }
}

// The places that the loop may go on to, when it leaves a chain at this end.
fn Windows.leaving(self, board: Board, ruler: Ruler, tail: Int) -> Window {
  if tail == @gap.tip { return Window { first: @gap.first, last: @gap.first } }
  window = @entering[board.far_end(tail)]
  Window { first: window.first + ruler.size(tail), last: window.last + ruler.size(tail) }
}

// Says for each open link whether the loop could take it in time, one way or the other.
pub fn Windows.timely_links(self, board: Board, ruler: Ruler) -> List<Bool> {
  var is_timely = List.filled(board.side_count() / 2, false)
  for tail in board.ends.members {
    window = @leaving(board, ruler, tail)
    for side in board.open_sides(tail) {
      if window.meets(@entering[board.target(side)]) { is_timely[side / 2] = true }
    }
  }

  is_timely
}
