// What a search draws on: a board, and for a directed graph with many two-way edges, its outline.
// Whatever is settled on one is carried over to the other. If there are order rules, a timekeeper
// holds the board to them.

part proofs/drawing

import ./board { Board, Change, Fate, Side, is_tidy, opposite }
import ./layout { Layout }
import ./outline { Overlay, cast_is_a_loop, cast_uses, is_forward, is_simple_or_tiny, outline_of }
import ./proofs/sketch { changes_have_sides, flipped, link_has_two_ends, sketch_of }
import ./proofs/tour { Tour }
import ./timekeeper { Timekeeper, used_link_is_marked }

// One of a drawing's two boards.
pub type Sheet = board | outline

// A link that can be kept or dropped.
pub data Choice { sheet: Sheet, side: Side }

// A point in the history of both boards.
pub data Mark { board: Size, outline: Size }

pub fn Mark.on(self, sheet: Sheet) -> Size {
  match sheet {
    :board => @board
    :outline => @outline
  }
}

// After :narrowed, some links have been dropped, and there's more to deduce.
pub type Timing = on_time | narrowed | hopeless

pub type Drawing {
  pub readonly board: Board,
  // Where there's no outline, this has no vertices.
  pub readonly outline: Board,
  overlay: Overlay,
  pub readonly timekeeper: Timekeeper?,
  // How much of each history has been carried over.
  carried: Mark = Mark { board: 0, outline: 0 },
}
  claim is_tidy(@board.sketch()) and is_tidy(@outline.sketch())
  claim if @has_outline() { @overlay.fits(@board.wiring(), @outline.wiring()) }
  claim if @timekeeper is some(timekeeper) { timekeeper.fits(@board.vertices.size) }
  claim every method { @has_boards_of(old self) }

pub fn Drawing.new(
  take board: Board,
  layout: Layout,
  take timekeeper: Timekeeper? = none,
) -> Drawing {
  proved require is_tidy(board.sketch()) and board.wiring().has_vertex(layout.anchor())
  proved require is_simple_or_tiny(board.wiring())
  proved require if timekeeper is some(keeper) { keeper.fits(board.vertices.size) }
  claim identical(result.timekeeper, old timekeeper)
  claim result.board.wiring() == (old board).wiring()
    and (layout.is_split or not result.has_outline())
  claim every tour: Tour {
    result.allows(tour) == (result.covers(tour) and (old board).allows(tour))
  } by {
    if result.has_outline() and result.covers(tour) and result.board.allows(tour) {
      cast_is_a_loop(result.overlay, result.outline.wiring(), tour)
    }
  }

  found = if layout.is_split { outline_of(board, layout.lopsided_links(board)) } else { none }
  (outline, overlay) = found else (Board(0, []), Overlay.none())
  Drawing { board, outline, overlay, timekeeper }
}

pub fn Drawing.has_outline(self) -> Bool { @outline.vertices.size > 0 }

pub fn Drawing.board_on(self, sheet: Sheet) -> read Board {
  match sheet {
    :board => @board
    :outline => @outline
  }
}

// The sheet that guesses are made on. An outline is finished first.
pub fn Drawing.working_sheet(self) -> Sheet {
  if @has_outline() and not @outline.is_complete() { :outline } else { :board }
}

// Right after `deduce`, returns the vertex of this sheet that ran out of links, if any. A node of
// the outline did if either of its two vertices on the board did.
pub fn Drawing.starved_vertex(self, sheet: Sheet) -> Int? {
  starved = @board.starved_vertex()
  match sheet {
    :board => starved
    :outline => starved.map(vertex => vertex / 2) else @outline.starved_vertex()
  }
}

// Returns a point to undo to. Take it only once `deduce` has returned true.
pub fn Drawing.mark(self) -> Mark { Mark { board: @board.mark(), outline: @outline.mark() } }

pub fn Drawing.keep(edit self, choice: Choice) {
  proved require @is_open(choice)
  claim @extends(old self) and @has_kept(choice, (old self).mark())
  claim every tour: Tour {
    @allows(tour) == ((old self).allows(tour) and @uses(tour, choice))
  }

  match choice.sheet {
    :board => @board.keep(choice.side)
    :outline => @outline.keep(choice.side)
  }
}

// Keeps links that every loop uses. One that an earlier one rules out is left for a check to meet.
pub fn Drawing.keep_forced(edit self, choices: [Choice]) {
  proved require @forces(choices)
  claim @extends(old self) and every tour: Tour { @allows(tour) == (old self).allows(tour) }

  for choice in choices {
    if @board_on(choice.sheet).is_open(choice.side) { @keep(choice) }
  }
}

pub fn Drawing.drop(edit self, choice: Choice) {
  proved require @is_open(choice)
  claim @extends(old self)
  claim every tour: Tour {
    @allows(tour) == ((old self).allows(tour) and not @uses(tour, choice))
  }

  match choice.sheet {
    :board => @board.drop(choice.side)
    :outline => @outline.drop(choice.side)
  }
}

pub fn Drawing.undo_to(edit self, mark: Mark) {
  proved require @can_return_to(mark)
  claim (old self).extends(self) and @mark() == mark

  @board.undo_to(mark.board)
  @outline.undo_to(mark.outline)
  @carried = mark
}

// Deduces on both boards until neither has anything new for the other. Returns false if no loop is
// left, and then the drawing has to be undone before it's used again.
pub fn Drawing.deduce(edit self) -> Bool {
  claim @extends(old self) and every tour: Tour { @allows(tour) == (old self).allows(tour) }
  claim result or @is_hopeless()

  if not @has_outline() { return @board.deduce() }

  loop {
    invariant @extends(old self) and every tour: Tour { @allows(tour) == (old self).allows(tour) }
    decreases (
      max(@board.side_count() - @carried.board, 0),
      max(@outline.side_count() - @carried.outline, 0),
    )

    if not @board.deduce() or not @outline.deduce() { return false }
    proof {
      changes_have_sides(@board.wiring(), @board.history)
      changes_have_sides(@outline.wiring(), @outline.history)
    }

    if @board.history.get(@carried.board) is some(change) {
      shadow = @overlay.below(@board, @outline, change.side())
      @carried.board += 1
      if shadow is some(side) and not @reconcile(side) { return false }
    } else {
      side = @outline.history.get(@carried.outline)?.side() else return true
      @carried.outline += 1
      if not @reconcile(side) { return false }
    }
  }
}

// Drops the links that the order rules leave no time for. This reads the whole board.
pub fn Drawing.keep_time(edit self) -> Timing {
  claim @extends(old self) and every tour: Tour { @allows(tour) == (old self).allows(tour) }
  claim if result is :hopeless { @is_hopeless() }

  timekeeper = @timekeeper else return :on_time
  is_timely = timekeeper.timely_links(@board) else return :hopeless
  prove every tour: Tour {
    if @allows(tour) {
      every link in 0..is_timely.size {
        is_timely[link] or not @board.sketch().is_open(2 * link) or not tour.uses(2 * link)
      }
    }
  } by {
    prove every link in 0..is_timely.size {
      is_timely[link] or not @board.sketch().is_open(2 * link) or not tour.uses(2 * link)
    } by {
      used_link_is_marked(@board, tour, is_timely, 2 * link)
    }
  }

  mark = @board.mark()
  for link in 0..is_timely.size {
    invariant @extends(old self) and is_tidy(@board.sketch())
    invariant every later in link..is_timely.size {
      if @board.sketch().is_open(2 * later) { (old @board).sketch().is_open(2 * later) }
    }

    if not is_timely[link] and @board.is_open(2 * link) { @board.drop(2 * link) }
  }

  if @board.mark() == mark { :on_time } else { :narrowed }
}

// A link of the outline is used just when one of the two ways along it is. This settles whichever
// of the three follow from the others, and returns false if they disagree.
fn Drawing.reconcile(edit self, side: Side) -> Bool {
  proved require @has_outline() and @outline.wiring().has_side(side)
  claim @extends(old self) and @carried == old @carried
  claim every tour: Tour { @allows(tour) == (old self).allows(tour) }
  claim result or @is_hopeless()

  proof link_is_either_way(self, side)
  (there, back) = (@way_along(side), @way_along(opposite(side)))
  match (@outline.fate(side), there, back) {
    (:open, :kept, _) | (:open, _, :kept) => @outline.keep(side)
    (:open, :dropped, :dropped) => @outline.drop(side)
    (:kept, :open, :dropped) => @board.keep(@arc_along(side))
    (:kept, :dropped, :open) => @board.keep(@arc_along(opposite(side)))
    (:kept, :dropped, :dropped) | (:dropped, :kept, _) | (:dropped, _, :kept) => return false
    // Once that drop is carried over, this comes back for the other way.
    (:dropped, :open, _) => @board.drop(@arc_along(side))
    (:dropped, _, :open) => @board.drop(@arc_along(opposite(side)))
    else => {}
  }

  true
}

// The fate of going along a side of the outline. A way that the graph never had counts as dropped.
fn Drawing.way_along(self, side: Side) -> Fate {
  proved require @has_outline() and @outline.wiring().has_side(side)
  claim (result is :open) == (@overlay.arc(side) is some(arc) and @board.sketch().is_open(arc))
  claim every tour: Tour {
    if @board.allows(tour) and result is not :open {
      @overlay.goes_along(tour, side) == (result is :kept)
    }
  }

  arc = @overlay.above(@board, @outline, side) else return :dropped
  @board.fate(arc)
}

fn Drawing.arc_along(self, side: Side) -> Side {
  proved require @has_outline() and @outline.wiring().has_side(side)
  claim @overlay.arc(side) == result and @board.wiring().has_side(result)

  @overlay.above(@board, @outline, side) else panic("only a way that the graph has can be open")
}

// Whether the board bears out all that the outline has settled, as a complete one should.
pub fn Drawing.is_in_step(self) -> Bool {
  claim every tour: Tour {
    if result { @allows(tour) == (@covers(tour) and @board.allows(tour)) }
  }

  if not @has_outline() { return true }

  proof changes_have_sides(@outline.wiring(), @outline.history)
  for at, change in @outline.history {
    invariant every tour: Tour {
      if @covers(tour) and @board.allows(tour) {
        every done in @outline.history[..at] { @cast(tour).obeys(done) }
      }
    }

    proof link_is_either_way(self, change.side())
    ways = (@way_along(change.side()), @way_along(opposite(change.side())))
    is_borne_out = match change {
      :kept(_, _, _) => ways is (:kept, _) | (_, :kept)
      :dropped(_) => ways is (:dropped, :dropped)
    }

    if not is_borne_out { return false }
  }

  true
}
