// A depth-first search over a board, which runs one step at a time.
//
// Each guess keeps a link, and taking the guess back drops that link. The two branches have no loop
// in common and leave none out, so every loop comes up exactly once.

import ./balance { Balance }
import ./board { Board, Side }
import ./cuts { Cuts }
import ./layout { Layout }

type Guess { side: Side, mark: Size, tip: Int }

// What a step found. After :complete, the board shows the loop until the next step. After
// :unfinished, the next step goes on examining the same board.
pub type Event = unfinished | promising | dead_end | complete

pub type Engine {
  pub readonly board: Board,
  // A vertex of the chain that the guesses extend.
  tip: Int,
  balance: Balance,
  cuts: Cuts,
  guesses: List<Guess> = [],
  must_backtrack: Bool = false,
}

pub fn Engine.new(take board: Board, layout: Layout) -> Engine {
  cuts = Cuts(board.vertices.size, layout.is_split)
  balance = Balance(board.vertices.size)
  Engine { board, tip: layout.anchor(), balance, cuts }
}

// Whether every branch has been followed to its end.
pub fn Engine.is_exhausted(self) -> Bool { @must_backtrack and @guesses.is_empty() }

pub fn Engine.step(edit self) -> Event {
  require not @is_exhausted()

  if @must_backtrack { @backtrack() }
  event = @examine()
  @must_backtrack = event is :dead_end | :complete
  if event is :promising { @guess() }
  event
}

fn Engine.examine(edit self) -> Event {
  if not @board.deduce() { return :dead_end }
  if @board.is_complete() { return :complete }
  match @balance.mend(@board) {
    :unbalanced => return :dead_end
    :unfinished => return :unfinished
    :balanced => {}
  }

  @tip = @board.chain_end(@tip)
  if @cuts.allow(@board, @tip) { :promising } else { :dead_end }
}

fn Engine.backtrack(edit self) {
  guess = @guesses.pop() else panic("an engine that isn't exhausted has a guess to take back")
  @board.undo_to(guess.mark)
  @balance.undo_to(guess.mark)
  @board.drop(guess.side)
  @tip = guess.tip
}

// Extends the chain to the neighbor that has the fewest other ways in, as Warnsdorff's rule does.
fn Engine.guess(edit self) {
  side = @board.open_sides(@tip).min_by(side => @board.vertices[@board.target(side)].open_count)
    else panic("after deduction, each end of a chain has open links")
  @guesses.push(Guess { side, mark: @board.mark(), tip: @tip })
  @board.keep(side)
}
