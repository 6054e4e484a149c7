// Finds the links on a board that no loop can take if it keeps a timetable.
//
// Until the rules have shown which way round the origin's chain goes, each way is judged by itself,
// and a link stays if either could take it.

import ./board { Board, Side }
import ./layers { walked_links }
import ./ruler { Gap, Ruler }
import ./timetable { Timetable }
import ./windows { Windows }

pub type Timekeeper { origin: Int, timetable: Timetable }

pub fn Timekeeper.new(origin: Int, take timetable: Timetable) -> Timekeeper {
  Timekeeper { origin, timetable }
}

// Returns a side of each open link that's ruled out, or none if no loop on the board keeps the
// timetable. It never passes a finished board that doesn't.
pub fn Timekeeper.untimely_sides(self, board: Board) -> List<Side>? {
  holders = try @timetable.holders()
  ruler = Ruler(board, @origin)
  gaps = ruler.gaps(@origin).filter(gap => @timetable.allows_gap(ruler, gap))
  if board.is_complete() {
    return if gaps.is_empty() { none } else { [] }
  }

  ways = gaps.filter_map(gap => @timely_links(board, ruler, gap, holders))
  if ways.is_empty() { return none }

  var untimely = List<Side>()
  for link in 0..board.side_count() / 2 {
    if board.is_open(2 * link) and not ways.any(is_timely => is_timely[link]) {
      untimely.push(2 * link)
    }
  }

  untimely
}

// Says for each open link whether a loop through this gap could take it. Returns none if that
// strands a chain.
fn Timekeeper.timely_links(
  self,
  board: Board,
  ruler: Ruler,
  gap: Gap,
  holders: [Int?],
) -> List<Bool>? {
  windows = Windows(board, ruler, gap, @timetable)
  has_given_places = holders[gap.first..gap.end].any(holder => holder is not none)
  walked = if has_given_places { walked_links(board, ruler, windows, holders) } else { none }
  is_timely = walked else windows.timely_links(board, ruler)
  if not board.ends.members.all(end => board.open_sides(end).any(side => is_timely[side / 2])) {
    return none
  }

  is_timely
}
