// A depth-first search over a board, which runs one step at a time.
//
// Each guess keeps a link, and taking the guess back drops that link. The two branches have no loop
// in common and leave none out, so every loop comes up exactly once.

import ./board { Board, Side }

type Guess { side: Side, mark: Size, tip: Int }

// What a step found. After :complete, the board shows the loop until the next step.
pub type Event = guessed | dead_end | complete

pub type Engine {
  pub readonly board: Board,
  // A vertex of the chain that the guesses extend.
  tip: Int,
  guesses: List<Guess> = [],
  must_backtrack: Bool = false,
}

pub fn Engine.new(take board: Board, anchor: Int) -> Engine { Engine { board, tip: anchor } }

// Whether every branch has been followed to its end.
pub fn Engine.is_exhausted(self) -> Bool { @must_backtrack and @guesses.is_empty() }

pub fn Engine.step(edit self) -> Event {
  require not @is_exhausted()

  if @must_backtrack { @backtrack() }
  event: Event = if not @board.deduce() {
    :dead_end
  } else if @board.is_complete() {
    :complete
  } else {
    :guessed
  }

  @must_backtrack = event is not :guessed
  if event is :guessed { @guess() }
  event
}

fn Engine.backtrack(edit self) {
  guess = @guesses.pop() else panic("an engine that isn't exhausted has a guess to take back")
  @board.undo_to(guess.mark)
  @board.drop(guess.side)
  @tip = guess.tip
}

// Extends the chain to the neighbor that has the fewest other ways in, as Warnsdorff's rule does.
fn Engine.guess(edit self) {
  @tip = @board.chain_end(@tip)
  side = @board.open_sides(@tip).min_by(side => @board.vertices[@board.target(side)].open_count)
    else panic("after deduction, each end of a chain has open links")
  @guesses.push(Guess { side, mark: @board.mark(), tip: @tip })
  @board.keep(side)
}
