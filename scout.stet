// A scout goes ahead on one sheet of a drawing. It checks that a loop can still be finished there,
// and picks the link to guess next.

import ./balance { Balance }
import ./board { Board, Side, opposite }
import ./cuts { Cuts }
import ./drawing { Choice, Drawing, Mark, Sheet }
import ./hot_spots { HotSpots }

pub type Outlook =
  | clear
  // It's clear, and each of these links is the only way between two parts of the board, apart from
  // the tip's chain.
  | bridged(List<Choice>)
  // Check again to go on.
  | unfinished
  | hopeless

pub spec fn Outlook.is_true_of(self, drawing: Drawing) -> Bool {
  match self {
    :bridged(bridges) => drawing.forces(bridges)
    :hopeless => drawing.is_hopeless()
    :clear | :unfinished => true
  }
}

// Where to guess: at the hot spots first, or only at the two ends of the tip's chain.
pub type Focus = hot_spots | chain

pub type Scout {
  pub readonly sheet: Sheet,
  // A vertex of the chain that the guesses extend, when no hot spot is open.
  pub tip: Int,
  // Whether its last check was :unfinished.
  pub readonly is_mid_check: Bool = false,
  balance: Balance,
  cuts: Cuts,
  hot_spots: HotSpots = HotSpots(),
}

pub spec fn Scout.fits(self, drawing: Drawing) -> Bool {
  drawing.has_sheet(@sheet) and @fits_board(drawing.board_on(@sheet))
}

spec fn Scout.fits_board(self, board: Board) -> Bool {
  board.wiring().has_vertex(@tip)
    and @balance.fits(board.wiring())
    and @balance.synced <= board.history.size
    and @cuts.fits(board)
}

pub fn Scout.new(drawing: Drawing, sheet: Sheet, tip: Int, is_split: Bool) -> Scout {
  claim result.sheet == sheet
  claim if drawing.board_on(sheet).wiring().has_vertex(tip) { result.fits(drawing) }

  size = drawing.board_on(sheet).vertices.size
  Scout { sheet, tip, balance: Balance(size), cuts: Cuts(size, is_split) }
}

// Moves the tip to an end of its chain. Call this after deduction, before a check or a choice.
pub fn Scout.advance(edit self, drawing: Drawing) {
  proved require @fits(drawing) and not drawing.board_on(@sheet).is_complete()
  claim @fits(drawing)

  @tip = drawing.board_on(@sheet).chain_end(@tip)
}

pub fn Scout.check(edit self, drawing: Drawing, wants_bridges: Bool = false) -> Outlook {
  proved require @fits(drawing)
  claim @fits(drawing) and result.is_true_of(drawing)
  claim wants_bridges or result is not :bridged(_)

  board = drawing.board_on(@sheet)
  verdict = @balance.mend(board)
  @is_mid_check = verdict is :unfinished
  match verdict {
    :unfinished => return :unfinished
    :unbalanced => return :hopeless
    :balanced => {}
  }

  if not wants_bridges {
    return if @cuts.allow(board, @tip) { :clear } else { :hopeless }
  }

  sides = @cuts.find_bridges(board, @tip) else return :hopeless
  if sides.is_empty() {
    :clear
  } else {
    :bridged(sides.map(side => Choice { sheet: @sheet, side }))
  }
}

// Links a vertex to the neighbor that has the fewest other ways in, as Warnsdorff's rule does. A
// tie goes to the link that the balance already counts on.
pub fn Scout.choose(self, drawing: Drawing, focus: Focus) -> Choice {
  proved require @fits(drawing)
  claim result.sheet == @sheet and drawing.is_open(result)

  board = drawing.board_on(@sheet)
  vertex = match focus {
    :hot_spots => @hottest(board) else @tip
    :chain => @narrower_end(board)
  }

  best = board.open_sides(vertex).min_by(side => {
    tokens = Int(@balance.carries(board, side)) + Int(@balance.carries(board, opposite(side)))
    (board.vertices[board.target(side)].open_count, -tokens)
  })

  side = best else panic("after deduction, each end of a chain has open links")
  Choice { sheet: @sheet, side }
}

fn Scout.hottest(self, board: Board) -> Int? {
  claim if result is some(spot) { board.wiring().has_vertex(spot) }

  @hot_spots.hottest(spot => {
    state = board.vertices.get(spot) else panic("only vertices are blamed")
    state.need > 0
  })
}

// Returns whichever end of the tip's chain has fewer open links.
fn Scout.narrower_end(self, board: Board) -> Int {
  proved require @fits_board(board)

  far = board.far_end(@tip)
  if board.vertices[far].open_count < board.vertices[@tip].open_count { far } else { @tip }
}

// Remembers a dead end, by the vertex that ran out of links and the guess that came last.
pub fn Scout.lay_blame(edit self, drawing: Drawing, guessed: Side) {
  proved require @fits(drawing) and drawing.board_on(@sheet).wiring().has_side(guessed)
  claim @fits(drawing)

  board = drawing.board_on(@sheet)
  @hot_spots.cool()
  if drawing.starved_vertex(@sheet) is some(vertex) { @hot_spots.blame(vertex) }
  @hot_spots.blame(board.source(guessed))
  @hot_spots.blame(board.target(guessed))
}

// Call this whenever the drawing is undone.
pub fn Scout.undo_to(edit self, mark: Mark) { @balance.undo_to(mark.on(@sheet)) }
