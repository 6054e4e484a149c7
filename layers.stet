// Finds the links that a loop could take at exactly the right time, where some places are given.
//
// A window only says that a chain can be reached soon enough. But the loop can't stand still, and
// has to be at each given vertex just when it's due. So this lists all that the loop could be at,
// one place after another, as if it could come to a chain twice. Then it goes back from the goal,
// and keeps the links that led there.

part proofs/layers

import ./board { Board }
import ./proofs/chains { is_head, is_tail }
import ./proofs/tour { Tour }
import ./ruler { Gap, Ruler, chain_is_unbroken, chain_is_whole, enters_chain, leaves_chain }
import ./timetable { are_holders, has_holders }
import ./vertex_set { VertexSet }
import ./windows { Windows, marks_exits }

// Far from any given place the lists hold much of the board, and listing them all would take
// quadratic time. So a walk may only look at so many links for each place that it has passed, with
// a head start that covers most puzzles that are solved by hand. The numbers were chosen with the
// benchmark, and can't change the solutions.
const head_start = 32_768
const work_per_place = 64

// Says for each open link whether it's on such a walk. `holders` has the vertex that each place is
// given to. Returns none if finding out would take too long.
pub fn walked_links(board: Board, ruler: Ruler, windows: Windows, holders: [Int?]) -> List<Bool>? {
  proved require windows.fits(board, ruler) and are_holders(holders, ruler.count())
  claim if result is some(is_walked) { is_walked.size == board.side_count() / 2 }
  claim every tour: Tour {
    if windows.are_kept_by(board, ruler, tour)
        and has_holders(tour, holders)
        and result is some(is_walked) {
      marks_exits(board, tour, is_walked)
    }
  }

  leaving = try walk_forward(board, ruler, windows, holders)
  walk_back(board, ruler, windows, leaving)
}

// Returns, for each place, the ends that the loop may be leaving just before it.
fn walk_forward(board: Board, ruler: Ruler, windows: Windows, holders: [Int?]) -> List<List<Int>>? {
  proved require windows.fits(board, ruler) and are_holders(holders, ruler.count())
  claim if result is some(leaving) { are_tails(ruler, windows.gap, leaving) }
  claim every tour: Tour {
    if windows.are_kept_by(board, ruler, tour)
        and has_holders(tour, holders)
        and result is some(leaving) {
      has_tails(board, windows.gap, tour, leaving, windows.gap.end)
    }
  }

  gap = windows.gap
  var leaving = List.filled(gap.end + 1, List<Int>()), heads = VertexSet.empty(board.vertices.size)
  var allowance = head_start + board.side_count()
  leaving[gap.first].push(gap.tip)
  prove every tour: Tour {
    if gap.is_in(board, ruler, tour) { has_tails(board, gap, tour, leaving, gap.first) }
  } by {
    tip_comes_first(board, ruler, gap, tour, leaving)
  }

  for place in gap.first..gap.end {
    invariant are_tails(ruler, gap, leaving) and heads.capacity() == ruler.count()
    invariant 0
      <= allowance
      <= head_start + board.side_count() + work_per_place * (place - gap.first)
    invariant every tour: Tour {
      if windows.are_kept_by(board, ruler, tour) and has_holders(tour, holders) {
        has_tails(board, gap, tour, leaving, place)
      }
    }

    allowance += work_per_place
    link_count = gather_targets(board, leaving[place], edit heads)
    if link_count > allowance { return none }
    allowance -= link_count

    spec earlier = leaving
    for at, head in heads.members {
      invariant are_tails(ruler, gap, leaving) and extends(leaving, earlier)
      invariant every done in heads.members[..at] {
        is_passed(board, ruler, windows, holders, leaving, done, place)
      }

      if not windows.entering[head].has(place) { continue }
      if ruler.size(head) > allowance { return none }

      allowance -= ruler.size(head)
      if not avoids_rivals(ruler, holders, head, place) { continue }
      proof chain_is_whole(ruler, board, head)
      leaving[place + ruler.size(head)].push(board.far_end(head))
    }

    prove every tour: Tour {
      if windows.are_kept_by(board, ruler, tour) and has_holders(tour, holders) {
        has_tails(board, gap, tour, leaving, place + 1)
      }
    } by {
      forward_step(board, ruler, windows, holders, tour, earlier, leaving, heads.members, place)
    }
  }

  leaving
}

// Replaces `heads` with the vertices that open links lead to from these. Returns how many links
// that is.
fn gather_targets(board: Board, tails: [Int], edit heads: VertexSet) -> Int {
  proved require heads.capacity() == board.vertices.size
    and every tail in tails { board.wiring().has_vertex(tail) }
  claim heads.capacity() == board.vertices.size and result >= 0
  claim every tail in tails { leads_only_to(board, tail, heads.members) }

  var count = 0
  heads.clear()
  for tail in tails {
    sides = board.open_sides(tail)
    for seen, side in sides {
      invariant every done in sides[..seen] { heads.members.has(board.wiring().target(done)) }

      heads.include(board.target(side))
      count += 1
    }
  }

  count
}

// Whether a chain that's entered at this place would fill none that's given to another chain.
fn avoids_rivals(ruler: Ruler, holders: [Int?], head: Int, place: Int) -> Bool {
  proved require are_holders(holders, ruler.count()) and ruler.has_vertex(head)
  proved require 0 <= place and place + ruler.size(head) <= holders.size
  claim result or meets_rival(ruler, holders, head, place)

  for at in place..place + ruler.size(head) {
    if holders[at] is some(holder) and ruler.home(holder) != ruler.home(head) { return false }
  }

  true
}

fn walk_back(board: Board, ruler: Ruler, windows: Windows, leaving: [List<Int>]) -> List<Bool> {
  proved require windows.fits(board, ruler) and are_tails(ruler, windows.gap, leaving)
  claim result.size == board.side_count() / 2 and every tour: Tour {
    if windows.gap.is_in(board, ruler, tour)
        and has_tails(board, windows.gap, tour, leaving, windows.gap.end) {
      marks_exits(board, tour, result)
    }
  }

  gap = windows.gap
  var entering = List.filled(gap.end + 1, List<Int>()), heads = VertexSet.empty(board.vertices.size)
  var is_walked = List.filled(board.side_count() / 2, false)
  entering[gap.end].push(gap.goal)
  prove every tour: Tour {
    if gap.is_in(board, ruler, tour) {
      is_traced(board, gap, tour, entering, is_walked, gap.end + 1)
    }
  } by {
    goal_comes_last(board, ruler, gap, tour, entering, is_walked)
  }

  for place in reverse gap.first..gap.end + 1 {
    invariant are_heads(ruler, gap, entering) and heads.capacity() == ruler.count()
    invariant is_walked.size == board.side_count() / 2
    invariant every tour: Tour {
      if gap.is_in(board, ruler, tour) and has_tails(board, gap, tour, leaving, gap.end) {
        is_traced(board, gap, tour, entering, is_walked, place)
      }
    }

    heads.replace_with(entering[place])

    spec earlier = entering
    spec was_walked = is_walked
    for at, tail in leaving[place] {
      invariant are_heads(ruler, gap, entering)
        and extends(entering, earlier)
        and has_marks_of(is_walked, was_walked)
      invariant every done in leaving[place][..at] {
        is_followed(board, ruler, gap, heads.members, entering, is_walked, done, place)
      }

      leads_on = mark_links(board, tail, heads, edit is_walked)
      if leads_on and tail != gap.tip {
        entering[place - ruler.size(tail)].push(board.far_end(tail))
      }
    }

    prove every tour: Tour {
      if gap.is_in(board, ruler, tour) and has_tails(board, gap, tour, leaving, gap.end) {
        is_traced(board, gap, tour, entering, is_walked, place)
      }
    } by {
      backward_step(
        board, ruler, gap, tour, leaving, earlier, entering, was_walked, is_walked, heads.members,
        place,
      )
    }
  }

  prove every tour: Tour {
    if gap.is_in(board, ruler, tour) and has_tails(board, gap, tour, leaving, gap.end) {
      marks_exits(board, tour, is_walked)
    }
  } by {
    all_is_traced(board, ruler, gap, tour, entering, is_walked)
  }

  is_walked
}

// Marks the open links that lead from a vertex to one of `heads`, and says whether there are any.
fn mark_links(board: Board, tail: Int, heads: VertexSet, edit is_walked: [Bool]) -> Bool {
  proved require board.wiring().has_vertex(tail) and is_walked.size == board.side_count() / 2
  claim has_marks_of(is_walked, old is_walked) and every side in board.sides_at(tail) {
    if heads.has(board.wiring().target(side)) { result and is_walked.get(side / 2) == true }
  }

  var has_any = false
  for side in board.open_sides(tail) {
    if not heads.contains(board.target(side)) { continue }
    is_walked[side / 2] = true
    has_any = true
  }

  has_any
}
