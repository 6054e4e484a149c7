// Judges a board by a timetable.

import ./board { Board }
import ./ruler { Ruler }
import ./timetable { Timetable }

pub type Timekeeper { origin: Int, timetable: Timetable }

pub fn Timekeeper.new(origin: Int, take timetable: Timetable) -> Timekeeper {
  Timekeeper { origin, timetable }
}

// Returns false only if no loop on the board keeps the timetable. On a finished board it's exact.
pub fn Timekeeper.allows(self, board: Board) -> Bool {
  ruler = Ruler(board, @origin)
  ruler.gaps(@origin).any(gap => @timetable.allows_gap(ruler, gap))
}
