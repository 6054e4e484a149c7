// A scout for each sheet of a drawing, and what they do together.

import ./drawing { Drawing, Mark, Sheet }
import ./layout { Layout }
import ./scout { Outlook, Scout }

pub type Scouts { board: Scout, outline: Scout }

pub spec fn Scouts.fit(self, drawing: Drawing) -> Bool {
  @board.sheet is :board
    and @outline.sheet is :outline
    and @board.fits(drawing)
    and if drawing.has_outline() { @outline.fits(drawing) }
}

pub fn Scouts.new(drawing: Drawing, layout: Layout) -> Scouts {
  Scouts {
    board: Scout(drawing, :board, layout.anchor(), layout.is_split),
    outline: Scout(drawing, :outline, layout.anchor() / 2, is_split: false),
  }
}

pub fn Scouts.on(self, sheet: Sheet) -> edit Scout {
  match sheet {
    :board => @board
    :outline => @outline
  }
}

// Call this after deduction, before a check or a choice.
pub fn Scouts.advance(edit self, drawing: Drawing) {
  proved require @fit(drawing) and not drawing.board.is_complete()
  claim @fit(drawing)

  @board.advance(drawing)
  if drawing.working_sheet() is :outline { @outline.advance(drawing) }
}

// Checks the outline while it's being worked on, and then the board.
pub fn Scouts.check(edit self, drawing: Drawing) -> Outlook {
  proved require @fit(drawing)
  claim @fit(drawing)
  claim if result is :hopeless { drawing.is_hopeless() }

  outlook = if drawing.working_sheet() is :outline { @outline.check(drawing) } else { :clear }
  if outlook is :clear { @board.check(drawing) } else { outlook }
}

// Call this whenever the drawing is undone.
pub fn Scouts.undo_to(edit self, mark: Mark) {
  @board.undo_to(mark)
  @outline.undo_to(mark)
}
