// Finds the links that a loop could take at exactly the right time, where some places are given.
//
// A window only says that a chain can be reached soon enough. But the loop can't stand still, and
// has to be at each given vertex just when it's due. So this lists all that the loop could be at,
// one place after another, as if it could come to a chain twice. Then it goes back from the goal,
// and keeps the links that led there.

import ./board { Board }
import ./ruler { Ruler }
import ./vertex_set { VertexSet }
import ./windows { Windows }

// Far from any given place the lists hold much of the board, and listing them all would take
// quadratic time. So a walk may only look at so many links for each place that it has passed, with
// a head start that covers most puzzles that are solved by hand. The numbers were chosen with the
// benchmark, and can't change the solutions.
const head_start = 32_768
const work_per_place = 64

// Says for each open link whether it's on such a walk. `holders` has the vertex that each place is
// given to. Returns none if finding out would take too long.
pub fn walked_links(board: Board, ruler: Ruler, windows: Windows, holders: [Int?]) -> List<Bool>? {
  leaving = try walk_forward(board, ruler, windows, holders)
  walk_back(board, ruler, windows, leaving)
}

// Returns, for each place, the ends that the loop may be leaving just before it.
fn walk_forward(board: Board, ruler: Ruler, windows: Windows, holders: [Int?]) -> List<List<Int>>? {
  gap = windows.gap
  var leaving = List.filled(gap.end + 1, List<Int>()), work = 0
  var heads = VertexSet.empty(board.vertices.size)
  leaving[gap.first].push(gap.tip)
  for place in gap.first..gap.end {
    heads.clear()
    for tail in leaving[place] {
      work += board.open_sides(tail).size
      for side in board.open_sides(tail) { heads.include(board.target(side)) }
    }

    limit = head_start + board.side_count() + work_per_place * (place - gap.first)
    for head in heads.members {
      if work > limit { return none }
      if not windows.entering[head].has(place) { continue }

      after = place + ruler.size(head)
      work += ruler.size(head)
      is_free = holders[place..after].all(holder => {
        vertex = holder else return true
        ruler.home(vertex) == ruler.home(head)
      })

      if is_free { leaving[after].push(board.far_end(head)) }
    }
  }

  leaving
}

fn walk_back(board: Board, ruler: Ruler, windows: Windows, leaving: [List<Int>]) -> List<Bool> {
  gap = windows.gap
  var entering = List.filled(gap.end + 1, List<Int>())
  var heads = VertexSet.empty(board.vertices.size)
  var is_walked = List.filled(board.side_count() / 2, false)
  entering[gap.end].push(gap.goal)
  for place in reverse gap.first..=gap.end {
    heads.clear()
    for head in entering[place] { heads.include(head) }

    for tail in leaving[place] {
      var leads_on = false
      for side in board.open_sides(tail) {
        if not heads.contains(board.target(side)) { continue }
        is_walked[side / 2] = true
        leads_on = true
      }

      if leads_on and tail != gap.tip {
        entering[place - ruler.size(tail)].push(board.far_end(tail))
      }
    }
  }

  is_walked
}
