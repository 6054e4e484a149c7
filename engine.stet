// A depth-first search over a board, which runs one step at a time.
//
// Each guess keeps a link, and refuting the guess drops that link. The two branches have no loop in
// common and leave none out, so every loop comes up exactly once.
//
// The checks for balance and cuts can read the whole board, so making them after every guess would
// take quadratic time. While they keep passing, the search takes longer strides between them. When
// a stride meets a dead end, it's walked again in shorter ones, to find the guess that's at fault.

part proofs/engine

import ./board { Board, Side, is_tidy }
import ./layout { Layout }
import ./proofs/sketch { sketch_of }
import ./proofs/tour { Tour }
import ./scout { Scout }

type Guess { side: Side, mark: Size, tip: Int }

// What a step found. After :dead_end or :complete, the board shows it until the next step.
pub type Event = ongoing | dead_end | complete

// What the next step begins by doing.
type Plan = examine | guess | retrace | refute

pub type Engine {
  pub readonly board: Board,
  scout: Scout,
  guesses: List<Guess> = [],
  plan: Plan = :examine,
  pace: Pace = Pace {},
}
  claim is_tidy(@board.sketch())
  claim every guess in @guesses { guess.is_on(@board) }
  claim every j in 0..@guesses.size {
    every i in 0..j { @guesses[i].mark < @guesses[j].mark }
  }
  // Nothing under the unchecked guesses has been ruled out, so they can be walked again.
  claim @pace.stride >= 0
    and 0 <= @pace.unchecked <= @guesses.size
    and (@plan is not :retrace or @pace.unchecked > 1)
  claim @plan is :refute or @can_retrace()
  claim @scout.fits(@board)
  claim every method { @board.wiring() == old @board.wiring() }

// Whether the search has yet to come to this loop.
pub spec fn Engine.awaits(self, tour: Tour) -> Bool {
  (@plan is not :refute and @board.allows(tour)) or is_set_aside(@board, @guesses, tour)
}

// Whether a board's history has this guess at its mark.
spec fn Guess.is_on(self, board: Board) -> Bool {
  board.history.get(@mark) is some(:kept(side, _, _))
    and side == @side
    and board.wiring().has_side(side)
    and board.wiring().has_vertex(@tip)
    and sketch_of(board.wiring(), board.history[..@mark]).is_open(side)
    and is_tidy(sketch_of(board.wiring(), board.history[..@mark]))
}

// `unchecked` counts the guesses since the last check or refutation, which have led to no solution.
type Pace { stride: Int = 1, unchecked: Int = 0, passes: Int = 0 }

fn Pace.is_check_due(self) -> Bool { @stride == 1 or @unchecked >= @stride }

fn Pace.pass(edit self) {
  proved require @is_check_due() and @stride >= 0 and @unchecked <= 1 << 56

  @unchecked = 0
  @passes += 1
  if @passes % 2 == 0 { @stride *= 2 }
}

pub fn Engine.new(take board: Board, layout: Layout) -> Engine {
  proved require is_tidy(board.sketch()) and board.wiring().has_vertex(layout.anchor())
  claim every tour: Tour { result.awaits(tour) == board.allows(tour) }

  scout = Scout(board, layout.anchor(), layout.is_split)
  Engine { board, scout }
}

// Whether every branch has been followed to its end.
pub fn Engine.is_exhausted(self) -> Bool {
  claim if result {
    every tour: Tour { not @awaits(tour) }
  }

  @plan is :refute and @guesses.is_empty()
}

pub fn Engine.step(edit self) -> Event {
  require not @is_exhausted()

  // A loop stops being awaited just when the board shows it, and is never awaited again.
  claim every tour: Tour {
    @awaits(tour) == ((old self).awaits(tour) and not @has_reached(result, tour))
  }

  claim every tour: Tour {
    if @has_reached(result, tour) { (old self).awaits(tour) }
  }

  claim if result is :complete { @board.chain_count == 0 }

  match @plan {
    :examine => {}
    :guess => @guess()
    :retrace => @retrace()
    :refute => @refute()
  }

  @examine()
}

pub spec fn Engine.has_reached(self, event: Event, tour: Tour) -> Bool {
  event is :complete and @board.allows(tour)
}

// Deduces what it can from the board, and plans the next step.
fn Engine.examine(edit self) -> Event {
  proved require @plan is not :refute
  claim every tour: Tour {
    @awaits(tour) == ((old self).awaits(tour) and not @has_reached(result, tour))
  }

  claim every tour: Tour {
    if @has_reached(result, tour) { (old self).awaits(tour) }
  }

  claim if result is :complete { @board.chain_count == 0 }

  is_alive = @board.deduce()
  proof later_changes_keep_guesses(old @board, @board, @guesses)
  if not is_alive { return @meet_dead_end() }
  if @board.is_complete() {
    @plan = :refute
    return :complete
  }

  @scout.advance(@board)
  @plan = :guess
  if not @pace.is_check_due() { return :ongoing }

  match @scout.check(@board) {
    :unfinished => @plan = :examine
    :clear => @pace.pass()
    :hopeless => return @meet_dead_end()
  }

  :ongoing
}

fn Engine.meet_dead_end(edit self) -> Event {
  proved require @plan is not :refute and @board.is_hopeless()
  claim result is :dead_end and every tour: Tour { @awaits(tour) == (old self).awaits(tour) }

  @plan = if @pace.unchecked > 1 { :retrace } else { :refute }
  if @plan is :refute and @guesses.last() is some(latest) {
    @scout.lay_blame(@board, @board.starved_vertex(), latest.side)
  }

  :dead_end
}

fn Engine.guess(edit self) {
  proved require @plan is not :refute
  claim @plan == old @plan and every tour: Tour { @awaits(tour) == (old self).awaits(tour) }

  side = @scout.choose(@board)
  @guesses.push(Guess { side, mark: @board.mark(), tip: @scout.tip })
  @pace.unchecked += 1
  @board.keep(side)
  proof guessing_splits(old @board, @board, old @guesses, @guesses[@guesses.size - 1])
}

// Withdraws the unchecked guesses without ruling anything out, and sets off again at half the
// stride.
fn Engine.retrace(edit self) {
  proved require @plan is :retrace
  claim @plan is not :refute and every tour: Tour { @awaits(tour) == (old self).awaits(tour) }

  _ = @withdraw(@pace.unchecked, stride: @pace.unchecked / 2)
  proof withdrawing_merges(old @board, @board, old @guesses, @guesses.size)
  @guess()
}

fn Engine.refute(edit self) {
  proved require @plan is :refute and not @guesses.is_empty()
  claim @plan is not :refute and every tour: Tour { @awaits(tour) == (old self).awaits(tour) }

  side = @withdraw(1, stride: 1)
  spec undone = @board
  proof withdrawing_merges(old @board, undone, old @guesses, @guesses.size)
  @board.drop(side)
  proof later_changes_keep_guesses(undone, @board, @guesses)
}

// Undoes the latest guesses, and starts a new pace. Returns the link that the earliest had kept.
fn Engine.withdraw(edit self, count: Int, stride: Int) -> Side {
  proved require 0 < count <= @guesses.size and stride >= 0
  claim @guesses == (old @guesses)[..old @guesses.size - count]
    and result == (old @guesses)[@guesses.size].side
  claim @board.history == (old @board.history)[..(old @guesses)[@guesses.size].mark]
  claim @board.wiring().has_side(result) and @board.sketch().is_open(result)
  claim @plan is :examine and @pace.unchecked == 0

  earliest = @guesses[@guesses.size - count]
  @guesses.truncate(@guesses.size - count)
  @board.undo_to(earliest.mark)
  @scout.undo_to(earliest.mark, earliest.tip)
  @plan = :examine
  @pace = Pace { stride }
  earliest.side
}
