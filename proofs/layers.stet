// Why a loop that keeps a timetable is one of the walks, both going forward and coming back.

part of layers

spec fn is_listed(lists: [List<Int>], place: Int, vertex: Int) -> Bool {
  lists.get(place) is some(list) and list.has(vertex)
}

spec fn extends(lists: [List<Int>], earlier: [List<Int>]) -> Bool {
  lists.size == earlier.size and every place, list in earlier {
    every vertex in list { is_listed(lists, place, vertex) }
  }
}

spec fn has_marks_of(marks: [Bool], earlier: [Bool]) -> Bool {
  marks.size == earlier.size and every link, is_marked in earlier { not is_marked or marks[link] }
}

spec fn are_tails(ruler: Ruler, gap: Gap, leaving: [List<Int>]) -> Bool {
  leaving.size == gap.end + 1 and every place, tails in leaving {
    every tail in tails {
      ruler.has_vertex(tail) and (tail == gap.tip or ruler.size(tail) <= place)
    }
  }
}

spec fn are_heads(ruler: Ruler, gap: Gap, entering: [List<Int>]) -> Bool {
  entering.size == gap.end + 1 and every heads in entering {
    every head in heads { ruler.has_vertex(head) }
  }
}

spec fn leads_only_to(board: Board, tail: Int, heads: [Int]) -> Bool {
  every side in board.sides_at(tail) { heads.has(board.wiring().target(side)) }
}

// Whether each chain that the loop enters before this place is listed where the loop leaves it.
spec fn has_tails(board: Board, gap: Gap, tour: Tour, leaving: [List<Int>], place: Int) -> Bool {
  opaque

  every tail in 0..board.vertices.size { has_tail(board, gap, tour, leaving, place, tail) }
}

spec fn has_tail(
  board: Board,
  gap: Gap,
  tour: Tour,
  leaving: [List<Int>],
  place: Int,
  tail: Int,
) -> Bool {
  if is_tail(board.sketch(), tour, tail)
      and (tail == gap.tip or tour.place(board.sketch().far_end(tail)) < place) {
    is_listed(leaving, gap.arrival(tour, tour.next(tail)), tail)
  }
}

// Whether a chain that may be entered here is listed where it would then be left.
spec fn is_passed(
  board: Board,
  ruler: Ruler,
  windows: Windows,
  holders: [Int?],
  leaving: [List<Int>],
  head: Int,
  place: Int,
) -> Bool {
  if not ruler.has_vertex(head) { return true }
  window = windows.entering.get(head) else return true
  after = place + ruler.size(head)
  is_listed(leaving, after, board.sketch().far_end(head))
    or not window.first <= place <= window.last
    or meets_rival(ruler, holders, head, place)
}

spec fn meets_rival(ruler: Ruler, holders: [Int?], head: Int, place: Int) -> Bool {
  opaque

  ruler.has_vertex(head) and any at in place..place + ruler.size(head) {
    holders.get(at) is some(some(holder))
      and ruler.has_vertex(holder)
      and ruler.home(holder) != ruler.home(head)
  }
}

proof fn tip_comes_first(board: Board, ruler: Ruler, gap: Gap, tour: Tour, leaving: [List<Int>]) {
  require gap.is_in(board, ruler, tour),
    not board.is_complete(),
    is_listed(leaving, gap.first, gap.tip)
  claim has_tails(board, gap, tour, leaving, gap.first)

  prove every tail in 0..board.vertices.size {
    has_tail(board, gap, tour, leaving, gap.first, tail)
  } by {
    if is_tail(board.sketch(), tour, tail) {
      leaves_chain(ruler, board, gap, tour, tail)
      enters_chain(ruler, board, gap, tour, board.sketch().far_end(tail))
    }
  }
}

proof fn forward_step(
  board: Board,
  ruler: Ruler,
  windows: Windows,
  holders: [Int?],
  tour: Tour,
  earlier: [List<Int>],
  leaving: [List<Int>],
  heads: [Int],
  place: Int,
) {
  require windows.are_kept_by(board, ruler, tour),
    windows.fits(board, ruler),
    has_holders(tour, holders)
  require has_tails(board, windows.gap, tour, earlier, place),
    extends(leaving, earlier),
    0 <= place < earlier.size
  require every tail in earlier[place] { leads_only_to(board, tail, heads) }
  require every head in heads {
    is_passed(board, ruler, windows, holders, leaving, head, place)
  }

  claim has_tails(board, windows.gap, tour, leaving, place + 1)

  (gap, sketch) = (windows.gap, board.sketch())
  prove every tail in 0..board.vertices.size {
    has_tail(board, gap, tour, leaving, place + 1, tail)
  } by {
    head = sketch.far_end(tail)
    if is_tail(sketch, tour, tail) and tail != gap.tip and tour.place(head) == place {
      previous = tour.previous(head)
      leaves_chain(ruler, board, gap, tour, tail)
      enters_chain(ruler, board, gap, tour, head)
      leaves_chain(ruler, board, gap, tour, previous)
      prove has_tail(board, gap, tour, earlier, place, previous)
      prove earlier[place].has(previous) and heads.has(head)
      prove every at in place..place + ruler.size(head) {
        if holders.get(at) is some(some(holder)) and ruler.has_vertex(holder) {
          ruler.home(holder) == ruler.home(head)
        }
      } by {
        if holders.get(at) is some(some(holder))
            and ruler.has_vertex(holder)
            and ruler.home(holder) != ruler.home(head) {
          chain_is_unbroken(ruler, board, gap, tour, head, holder)
        }
      }

      prove is_passed(board, ruler, windows, holders, leaving, head, place)
    }
  }
}

// Whether each link that the loop takes to this place or a later one is marked, and the chain that
// it leaves by that link is listed where the loop enters it.
spec fn is_traced(
  board: Board,
  gap: Gap,
  tour: Tour,
  entering: [List<Int>],
  is_walked: [Bool],
  place: Int,
) -> Bool {
  opaque

  is_listed(entering, gap.end, gap.goal) and every tail in 0..board.vertices.size {
    is_traced_at(board, gap, tour, entering, is_walked, place, tail)
  }
}

spec fn is_traced_at(
  board: Board,
  gap: Gap,
  tour: Tour,
  entering: [List<Int>],
  is_walked: [Bool],
  place: Int,
  tail: Int,
) -> Bool {
  head = board.sketch().far_end(tail)
  if is_tail(board.sketch(), tour, tail) and gap.arrival(tour, tour.next(tail)) >= place {
    is_walked.get(tour.exit(tail) / 2) == true
      and (tail == gap.tip or is_listed(entering, tour.place(head), head))
  }
}

spec fn is_followed(
  board: Board,
  ruler: Ruler,
  gap: Gap,
  heads: [Int],
  entering: [List<Int>],
  is_walked: [Bool],
  tail: Int,
  place: Int,
) -> Bool {
  ruler.has_vertex(tail) and every side in board.sides_at(tail) {
    if heads.has(board.wiring().target(side)) {
      is_walked.get(side / 2) == true
        and (tail == gap.tip
          or is_listed(entering, place - ruler.size(tail), board.sketch().far_end(tail)))
    }
  }
}

proof fn goal_comes_last(
  board: Board,
  ruler: Ruler,
  gap: Gap,
  tour: Tour,
  entering: [List<Int>],
  is_walked: [Bool],
) {
  require gap.is_in(board, ruler, tour),
    not board.is_complete(),
    is_listed(entering, gap.end, gap.goal)
  claim is_traced(board, gap, tour, entering, is_walked, gap.end + 1)

  prove every tail in 0..board.vertices.size {
    is_traced_at(board, gap, tour, entering, is_walked, gap.end + 1, tail)
  } by {
    if is_tail(board.sketch(), tour, tail) {
      leaves_chain(ruler, board, gap, tour, tail)
      enters_chain(ruler, board, gap, tour, tour.next(tail))
    }
  }
}

proof fn backward_step(
  board: Board,
  ruler: Ruler,
  gap: Gap,
  tour: Tour,
  leaving: [List<Int>],
  earlier: [List<Int>],
  entering: [List<Int>],
  was_walked: [Bool],
  is_walked: [Bool],
  heads: [Int],
  place: Int,
) {
  require gap.is_in(board, ruler, tour),
    not board.is_complete(),
    has_tails(board, gap, tour, leaving, gap.end)
  require is_traced(board, gap, tour, earlier, was_walked, place + 1)
  require extends(entering, earlier), has_marks_of(is_walked, was_walked)
  require 0 <= place < leaving.size,
    place < earlier.size,
    every head in earlier[place] { heads.has(head) }
  require every tail in leaving[place] {
    is_followed(board, ruler, gap, heads, entering, is_walked, tail, place)
  }

  claim is_traced(board, gap, tour, entering, is_walked, place)

  sketch = board.sketch()
  prove every tail in 0..board.vertices.size {
    is_traced_at(board, gap, tour, entering, is_walked, place, tail)
  } by {
    next = tour.next(tail)
    prove is_traced_at(board, gap, tour, earlier, was_walked, place + 1, tail)
    if is_tail(sketch, tour, tail) and gap.arrival(tour, next) == place {
      leaves_chain(ruler, board, gap, tour, tail)
      enters_chain(ruler, board, gap, tour, sketch.far_end(tail))
      enters_chain(ruler, board, gap, tour, next)
      leaves_chain(ruler, board, gap, tour, sketch.far_end(next))
      prove is_traced_at(board, gap, tour, earlier, was_walked, place + 1, sketch.far_end(next))
      prove has_tail(board, gap, tour, leaving, gap.end, tail)
      prove heads.has(next) and leaving[place].has(tail)
    }
  }
}

proof fn all_is_traced(
  board: Board,
  ruler: Ruler,
  gap: Gap,
  tour: Tour,
  entering: [List<Int>],
  is_walked: [Bool],
) {
  require gap.is_in(board, ruler, tour), not board.is_complete()
  require is_traced(board, gap, tour, entering, is_walked, gap.first)
  claim marks_exits(board, tour, is_walked)

  prove every tail in 0..board.vertices.size {
    if is_tail(board.sketch(), tour, tail) { is_walked.get(tour.exit(tail) / 2) == true }
  } by {
    leaves_chain(ruler, board, gap, tour, tail)
    enters_chain(ruler, board, gap, tour, tour.next(tail))
  }
}
