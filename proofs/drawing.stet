// The loops that a drawing allows, now and at an earlier mark.

part of drawing

spec fn Drawing.cast(self, tour: Tour) -> Tour { @overlay.cast(@outline.wiring(), tour) }

// A drawing with an outline only speaks of the loops that follow the graph's directions, and one
// with a timekeeper of those that keep the order rules.
pub spec fn Drawing.covers(self, tour: Tour) -> Bool {
  (not @has_outline() or is_forward(tour))
    and if @timekeeper is some(timekeeper) { timekeeper.admits(tour) }
}

// Whether this loop can still be drawn.
pub spec fn Drawing.allows(self, tour: Tour) -> Bool {
  @covers(tour) and @board.allows(tour) and (not @has_outline() or @outline.allows(@cast(tour)))
}

pub spec fn Drawing.allowed_at(self, mark: Mark, tour: Tour) -> Bool {
  @covers(tour)
    and tour.follows(@board.wiring(), up_to(@board, mark.board))
    and (not @has_outline()
      or @cast(tour).follows(@outline.wiring(), up_to(@outline, mark.outline)))
}

spec fn up_to(board: Board, mark: Int) -> [Change] {
  board.history[..max(0, min(mark, board.history.size))]
}

pub spec fn Drawing.is_hopeless(self) -> Bool {
  every tour: Tour { not @allows(tour) }
}

pub spec fn Drawing.uses(self, tour: Tour, choice: Choice) -> Bool {
  if choice.sheet is :outline { @cast(tour).uses(choice.side) } else { tour.uses(choice.side) }
}

pub spec fn Drawing.has_sheet(self, sheet: Sheet) -> Bool { sheet is :board or @has_outline() }

spec fn Drawing.has_link(self, choice: Choice) -> Bool {
  @has_sheet(choice.sheet) and @board_on(choice.sheet).wiring().has_side(choice.side)
}

pub spec fn Drawing.is_open(self, choice: Choice) -> Bool {
  @has_link(choice) and @board_on(choice.sheet).sketch().is_open(choice.side)
}

// Whether every loop that can still be drawn uses all of these links.
pub spec fn Drawing.forces(self, choices: [Choice]) -> Bool {
  every choice in choices {
    @has_link(choice) and every tour: Tour {
      if @allows(tour) { @uses(tour, choice) }
    }
  }
}

pub spec fn Drawing.has_boards_of(self, other: Drawing) -> Bool {
  @board.wiring() == other.board.wiring()
    and @outline.wiring() == other.outline.wiring()
    and identical(@overlay, other.overlay)
    and identical(@timekeeper, other.timekeeper)
}

// Whether this is the earlier drawing with more changes, if any.
pub spec fn Drawing.extends(self, earlier: Drawing) -> Bool {
  @has_boards_of(earlier)
    and earlier.board.history.is_prefix_of(@board.history)
    and earlier.outline.history.is_prefix_of(@outline.history)
}

pub spec fn Drawing.can_return_to(self, mark: Mark) -> Bool {
  mark.board <= @board.history.size
    and mark.outline <= @outline.history.size
    and is_tidy(sketch_of(@board.wiring(), @board.history[..mark.board]))
    and is_tidy(sketch_of(@outline.wiring(), @outline.history[..mark.outline]))
}

// Whether the choice was open at the mark, and was the next thing to be kept on its board.
pub spec fn Drawing.has_kept(self, choice: Choice, mark: Mark) -> Bool {
  @can_return_to(mark)
    and @has_sheet(choice.sheet)
    and was_kept(@board_on(choice.sheet), choice.side, mark.on(choice.sheet))
}

spec fn was_kept(board: Board, side: Int, mark: Int) -> Bool {
  board.history.get(mark) is some(:kept(kept, _, _))
    and kept == side
    and board.wiring().has_side(side)
    and sketch_of(board.wiring(), board.history[..mark]).is_open(side)
}

proof fn link_is_either_way(drawing: Drawing, side: Int) {
  require drawing.has_outline(), drawing.outline.wiring().has_side(side)
  claim drawing.outline.wiring().has_side(flipped(side))
  claim every tour: Tour {
    if drawing.covers(tour) and drawing.board.allows(tour) {
      drawing.cast(tour).uses(side)
        == (drawing.overlay.goes_along(tour, side)
          or drawing.overlay.goes_along(tour, flipped(side)))
    }
  } by {
    cast_uses(drawing.overlay, drawing.outline.wiring(), tour, side)
  }
}
