// Goes ahead on a board: it checks that a loop can still be finished there, and picks the link to
// guess next.

import ./balance { Balance }
import ./barriers { are_forced }
import ./board { Board, Side, opposite }
import ./cuts { Cuts }
import ./hot_spots { HotSpots }

// After :unfinished, check again to go on.
pub type Outlook = clear | unfinished | hopeless

// Where to guess: at the hot spots first, or only at the two ends of the tip's chain.
pub type Focus = hot_spots | chain

pub type Scout {
  // A vertex of the chain that the guesses extend, when no hot spot is open.
  pub tip: Int,
  balance: Balance,
  cuts: Cuts,
  hot_spots: HotSpots = HotSpots(),
}

pub spec fn Scout.fits(self, board: Board) -> Bool {
  board.wiring().has_vertex(@tip)
    and @balance.fits(board.wiring())
    and @balance.synced <= board.history.size
    and @cuts.fits(board)
}

pub fn Scout.new(board: Board, tip: Int, is_split: Bool) -> Scout {
  claim if board.wiring().has_vertex(tip) { result.fits(board) }

  Scout { tip, balance: Balance(board.vertices.size), cuts: Cuts(board.vertices.size, is_split) }
}

// Moves the tip to an end of its chain. Call this after deduction, before a check or a choice.
pub fn Scout.advance(edit self, board: Board) {
  proved require @fits(board) and not board.is_complete()
  claim @fits(board)

  @tip = board.chain_end(@tip)
}

pub fn Scout.check(edit self, board: Board) -> Outlook {
  proved require @fits(board)
  claim @fits(board)
  claim if result is :hopeless { board.is_hopeless() }

  match @balance.mend(board) {
    :unfinished => :unfinished
    :balanced if @cuts.allow(board, @tip) => :clear
    :balanced | :unbalanced => :hopeless
  }
}

// Right after a check that was :clear, returns each link that's the only way between two parts of
// the board, apart from the tip's chain.
pub fn Scout.bridges(self, board: Board) -> List<Side> {
  proved require @fits(board)
  claim are_forced(board, result)

  @cuts.bridges(board, @tip)
}

// Links a vertex to the neighbor that has the fewest other ways in, as Warnsdorff's rule does. A
// tie goes to the link that the balance already counts on.
pub fn Scout.choose(self, board: Board, focus: Focus) -> Side {
  proved require @fits(board)
  claim board.wiring().has_side(result) and board.sketch().is_open(result)

  vertex = match focus {
    :hot_spots => @hottest(board) else @tip
    :chain => @narrower_end(board)
  }

  best = board.open_sides(vertex).min_by(side => {
    tokens = Int(@balance.carries(board, side)) + Int(@balance.carries(board, opposite(side)))
    (board.vertices[board.target(side)].open_count, -tokens)
  })

  best else panic("after deduction, each end of a chain has open links")
}

fn Scout.hottest(self, board: Board) -> Int? {
  claim if result is some(spot) { board.wiring().has_vertex(spot) }

  @hot_spots.hottest(spot => {
    state = board.vertices.get(spot) else panic("only vertices are blamed")
    state.need > 0
  })
}

// Returns whichever end of the tip's chain has fewer open links.
fn Scout.narrower_end(self, board: Board) -> Int {
  proved require @fits(board)

  far = board.far_end(@tip)
  if board.vertices[far].open_count < board.vertices[@tip].open_count { far } else { @tip }
}

// Remembers a dead end, by the vertex that ran out of links and the guess that came last.
pub fn Scout.lay_blame(edit self, board: Board, starved: Int?, guessed: Side) {
  proved require @fits(board) and board.wiring().has_side(guessed)
  claim @fits(board)

  @hot_spots.cool()
  if starved is some(vertex) { @hot_spots.blame(vertex) }
  @hot_spots.blame(board.source(guessed))
  @hot_spots.blame(board.target(guessed))
}

// Call this whenever the board is undone.
pub fn Scout.undo_to(edit self, mark: Size) { @balance.undo_to(mark) }
