// A depth-first search over a board, which runs one step at a time.
//
// Each guess keeps a link, and refuting the guess drops that link. The two branches have no loop in
// common and leave none out, so every loop comes up exactly once. Where the board has an outline,
// the guesses finish that first, and leave it to deduction to say which way each link is taken.
//
// The checks for order, balance and cuts can read the whole board, so making them after every guess
// would take quadratic time. While they keep passing, the search takes longer strides between them.
// When a stride meets a dead end, it's walked again in shorter ones, to find the guess at fault.
//
// An early guess can also be at fault in a way that no check sees, and then the branches under it
// may be too many to finish. So after a long run of dead ends, the search withdraws every guess
// made since the last solution, and begins again at the hot spots. Order rules say most about the
// vertices next to the origin's chain, so with those every other try only extends that.

part proofs/engine

import ./board { Board, is_tidy }
import ./drawing { Choice, Drawing, Mark, Timing }
import ./layout { Layout }
import ./outline { is_simple_or_tiny }
import ./patience { Patience }
import ./proofs/tour { Tour }
import ./scout { Focus }
import ./scouts { Scouts }
import ./timekeeper { Timekeeper }

// `tip` is that of the scout who made the choice.
type Guess { choice: Choice, mark: Mark, tip: Int }

// What a step found. After :dead_end or :complete, the board shows it until the next step.
pub type Event = ongoing | dead_end | complete

// What the next step begins by doing.
type Plan = examine | guess | retrace | restart | refute

pub type Engine {
  pub readonly drawing: Drawing,
  scouts: Scouts,
  guesses: List<Guess> = [],
  // How many of the latest guesses were made since the last solution.
  fruitless: Int = 0,
  plan: Plan = :examine,
  pace: Pace = Pace {},
  focus: Focus = :hot_spots,
  patience: Patience,
}
  claim every guess in @guesses { guess.is_on(@drawing) }
  claim are_in_order(@guesses)
  claim @pace.stride >= 0 and 0 <= @pace.unchecked <= @fruitless <= @guesses.size
  claim (@plan is not :retrace or @pace.unchecked > 1) and (@plan is not :restart or @fruitless > 1)
  // No loop under the fruitless guesses has been reached, so they can be walked again.
  claim every guess in @guesses[@guesses.size - @fruitless..] { @can_return_to(guess) }
  claim @scouts.fit(@drawing)
  claim every method { @drawing.has_boards_of(old @drawing) }

// Whether the search has yet to come to this loop.
pub spec fn Engine.awaits(self, tour: Tour) -> Bool {
  (@plan is not :refute and @drawing.allows(tour)) or is_set_aside(@drawing, @guesses, tour)
}

// `unchecked` counts the guesses since the last check or refutation, which have led to no solution.
type Pace { stride: Int = 1, unchecked: Int = 0, passes: Int = 0 }

fn Pace.is_check_due(self) -> Bool { @stride == 1 or @unchecked >= @stride }

fn Pace.pass(edit self) {
  proved require @is_check_due() and @stride >= 0 and @unchecked <= 1 << 56

  @unchecked = 0
  @passes += 1
  if @passes % 2 == 0 { @stride *= 2 }
}

pub fn Engine.new(take board: Board, layout: Layout, take timekeeper: Timekeeper?) -> Engine {
  proved require is_tidy(board.sketch()) and board.wiring().has_vertex(layout.anchor())
  proved require is_simple_or_tiny(board.wiring())
  proved require if timekeeper is some(keeper) { keeper.fits(board.vertices.size) }
  claim identical(result.drawing.timekeeper, old timekeeper)
  claim result.drawing.board.wiring() == (old board).wiring()
  claim layout.is_split or not result.drawing.has_outline()
  claim every tour: Tour {
    result.awaits(tour) == (result.drawing.covers(tour) and (old board).allows(tour))
  }

  drawing = Drawing(board, layout, timekeeper)
  scouts = Scouts(drawing, layout)
  Engine { drawing, scouts, patience: Patience(drawing.board.vertices.size) }
}

// Whether every branch has been followed to its end.
pub fn Engine.is_exhausted(self) -> Bool {
  claim if result {
    every tour: Tour { not @awaits(tour) }
  }

  @plan is :refute and @guesses.is_empty()
}

pub fn Engine.step(edit self) -> Event {
  require not @is_exhausted()

  // A loop stops being awaited just when the board shows it, and is never awaited again.
  claim every tour: Tour {
    @awaits(tour) == ((old self).awaits(tour) and not @has_reached(result, tour))
  }

  claim every tour: Tour {
    if @has_reached(result, tour) { (old self).awaits(tour) }
  }

  claim if result is :complete { @drawing.board.chain_count == 0 }

  match @plan {
    :examine => {}
    :guess => @guess()
    :retrace => @retrace()
    :restart => @restart()
    :refute => @refute()
  }

  @examine()
}

pub spec fn Engine.has_reached(self, event: Event, tour: Tour) -> Bool {
  event is :complete and @drawing.covers(tour) and @drawing.board.allows(tour)
}

// Deduces what it can from the board, and plans the next step.
fn Engine.examine(edit self) -> Event {
  proved require @plan is not :refute
  claim every tour: Tour {
    @awaits(tour) == ((old self).awaits(tour) and not @has_reached(result, tour))
  }

  claim every tour: Tour {
    if @has_reached(result, tour) { (old self).awaits(tour) }
  }

  claim if result is :complete { @drawing.board.chain_count == 0 }

  is_alive = @drawing.deduce()
  is_due = @pace.is_check_due() or @drawing.board.is_complete()
  timing = if not is_alive {
    Timing.hopeless
  } else if is_due {
    @drawing.keep_time()
  } else {
    :on_time
  }

  proof later_changes_keep_guesses(old @drawing, @drawing, @guesses)
  if timing is :hopeless { return @meet_dead_end() }
  if timing is :narrowed {
    @plan = :examine
    return :ongoing
  }

  if @drawing.board.is_complete() { return @reach_loop() }

  @scouts.advance(@drawing)
  @plan = :guess
  if not @pace.is_check_due() { return :ongoing }

  // Bridges are only looked for while there are no guesses, as that would slow every other check.
  match @scouts.check(@drawing, wants_bridges: @guesses.is_empty()) {
    :clear => @pace.pass()
    :bridged(bridges) => @keep_bridges(bridges)
    :unfinished => @plan = :examine
    :hopeless => return @meet_dead_end()
  }

  :ongoing
}

fn Engine.keep_bridges(edit self, bridges: [Choice]) {
  proved require @plan is :guess and @guesses.is_empty() and @drawing.forces(bridges)
  claim every tour: Tour { @awaits(tour) == (old self).awaits(tour) }

  @drawing.keep_forced(bridges)
  @plan = :examine
}

fn Engine.reach_loop(edit self) -> Event {
  proved require @plan is not :refute
  claim result is :complete and identical(@drawing, old @drawing)
  claim every tour: Tour {
    @awaits(tour) == ((old self).awaits(tour) and not @has_reached(result, tour))
  }

  claim every tour: Tour {
    if @has_reached(result, tour) { (old self).awaits(tour) }
  }

  if not @drawing.is_in_step() { panic("a finished board disagrees with its outline") }
  proof guesses_are_obeyed(@drawing, @guesses)
  @plan = :refute
  @fruitless = 0
  @pace.unchecked = 0
  @patience.renew()
  :complete
}

fn Engine.meet_dead_end(edit self) -> Event {
  proved require @plan is not :refute and @drawing.is_hopeless()
  claim result is :dead_end and every tour: Tour { @awaits(tour) == (old self).awaits(tour) }

  if @pace.unchecked > 1 {
    @plan = :retrace
    return :dead_end
  }

  @lay_blame()
  @plan = if @patience.runs_out() and @fruitless > 1 { :restart } else { :refute }
  :dead_end
}

fn Engine.lay_blame(edit self) {
  latest = @guesses.last()?.choice else return
  @scouts.on(latest.sheet).lay_blame(@drawing, latest.side)
}

fn Engine.guess(edit self) {
  proved require @plan is not :refute
  claim @plan == old @plan and every tour: Tour { @awaits(tour) == (old self).awaits(tour) }

  scout = @scouts.on(@drawing.working_sheet())
  choice = scout.choose(@drawing, @focus)
  @guesses.push(Guess { choice, mark: @drawing.mark(), tip: scout.tip })
  @fruitless += 1
  @pace.unchecked += 1
  @drawing.keep(choice)
  proof guessing_splits(old @drawing, @drawing, old @guesses, @guesses[@guesses.size - 1])
}

// Withdraws the unchecked guesses without ruling anything out, and sets off again at half the
// stride.
fn Engine.retrace(edit self) {
  proved require @plan is :retrace
  claim @plan is not :refute and every tour: Tour { @awaits(tour) == (old self).awaits(tour) }

  _ = @withdraw(@pace.unchecked, stride: @pace.unchecked / 2)
  proof withdrawing_merges(old @drawing, @drawing, old @guesses, @guesses.size)
  @guess()
}

fn Engine.restart(edit self) {
  proved require @plan is :restart
  claim @plan is not :refute and every tour: Tour { @awaits(tour) == (old self).awaits(tour) }

  @focus = if @drawing.timekeeper is not none and @focus is :hot_spots {
    :chain
  } else {
    :hot_spots
  }

  _ = @withdraw(@fruitless, stride: 1)
  proof withdrawing_merges(old @drawing, @drawing, old @guesses, @guesses.size)
}

fn Engine.refute(edit self) {
  proved require @plan is :refute and not @guesses.is_empty()
  claim @plan is not :refute and every tour: Tour { @awaits(tour) == (old self).awaits(tour) }

  choice = @withdraw(1, stride: 1)
  spec undone = @drawing
  proof withdrawing_merges(old @drawing, undone, old @guesses, @guesses.size)
  @drawing.drop(choice)
  proof later_changes_keep_guesses(undone, @drawing, @guesses)
}

// Undoes the latest guesses, and starts a new pace. Returns the link that the earliest had kept.
fn Engine.withdraw(edit self, count: Int, stride: Int) -> Choice {
  proved require 0 < count <= @guesses.size and stride >= 0
  claim @guesses == (old @guesses)[..old @guesses.size - count]
    and result == (old @guesses)[@guesses.size].choice
  claim (old @drawing).extends(@drawing) and @drawing.mark() == (old @guesses)[@guesses.size].mark
  claim @drawing.is_open(result)
  claim @plan is :examine and @pace.unchecked == 0

  earliest = @guesses[@guesses.size - count]
  @guesses.truncate(@guesses.size - count)
  @fruitless = max(@fruitless - count, 0)
  @drawing.undo_to(earliest.mark)
  proof {
    undoing_keeps_guesses(old @drawing, @drawing, old @guesses, @guesses.size)
    withdrawing_merges(old @drawing, @drawing, old @guesses, @guesses.size)
  }

  @scouts.undo_to(earliest.mark)
  @scouts.on(earliest.choice.sheet).tip = earliest.tip
  @plan = :examine
  @pace = Pace { stride }

  earliest.choice
}
