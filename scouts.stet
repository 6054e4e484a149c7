// A scout for each sheet of a drawing, and what they do together.

import ./drawing { Drawing, Mark, Sheet }
import ./layout { Layout }
import ./scout { Outlook, Scout }

pub type Scouts { board: Scout, outline: Scout }

pub spec fn Scouts.fit(self, drawing: Drawing) -> Bool {
  @board.sheet is :board
    and @outline.sheet is :outline
    and @board.fits(drawing)
    and if drawing.has_outline() { @outline.fits(drawing) }
}

pub fn Scouts.new(drawing: Drawing, layout: Layout) -> Scouts {
  Scouts {
    board: Scout(drawing, :board, layout.anchor(), layout.is_split),
    outline: Scout(drawing, :outline, layout.anchor() / 2, is_split: false),
  }
}

pub fn Scouts.on(self, sheet: Sheet) -> edit Scout {
  match sheet {
    :board => @board
    :outline => @outline
  }
}

// Call this after deduction, before a check or a choice.
pub fn Scouts.advance(edit self, drawing: Drawing) {
  proved require @fit(drawing) and not drawing.board.is_complete()
  claim @fit(drawing)

  @board.advance(drawing)
  if drawing.working_sheet() is :outline { @outline.advance(drawing) }
}

// Checks the outline while it's being worked on, and then the board. Any bridges are those of the
// working sheet.
pub fn Scouts.check(edit self, drawing: Drawing, wants_bridges: Bool) -> Outlook {
  proved require @fit(drawing)
  claim @fit(drawing) and result.is_true_of(drawing)
  claim wants_bridges or result is not :bridged(_)

  if drawing.working_sheet() is :board { return @board.check(drawing, wants_bridges) }

  // The outline was clear when the board's check began, and nothing has been drawn since. So it's
  // left until last, which saves finding its bridges at every step in between.
  if @board.is_mid_check {
    on_board = @board.check(drawing)
    return if on_board is :clear { @outline.check(drawing, wants_bridges) } else { on_board }
  }

  on_outline = @outline.check(drawing, wants_bridges)
  if on_outline is :unfinished | :hopeless { return on_outline }
  on_board = @board.check(drawing)
  if on_board is :clear { on_outline } else { on_board }
}

// Call this whenever the drawing is undone.
pub fn Scouts.undo_to(edit self, mark: Mark) {
  @board.undo_to(mark)
  @outline.undo_to(mark)
}
