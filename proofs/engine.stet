// How guessing, refuting and retracing share out the loops that a search has yet to come to.

part of engine

// Whether the loop was allowed just before the guess was made.
spec fn Guess.follows_up_to(self, board: Board, tour: Tour) -> Bool {
  tour.follows(board.wiring(), board.history[..min(@mark, board.history.size)])
}

// Whether the loop is in a branch that refuting one of the guesses will open.
spec fn is_set_aside(board: Board, guesses: [Guess], tour: Tour) -> Bool {
  opaque

  any guess in guesses {
    guess.follows_up_to(board, tour) and not tour.uses(guess.side)
  }
}

spec fn Engine.can_retrace(self) -> Bool {
  earliest = @guesses.get(@guesses.size - @pace.unchecked) else return true
  every tour: Tour {
    if earliest.follows_up_to(@board, tour) { @awaits(tour) }
  }
}

proof fn later_changes_keep_guesses(before: Board, after: Board, guesses: [Guess]) {
  require after.wiring() == before.wiring(), before.history.is_prefix_of(after.history)
  require every guess in guesses { guess.is_on(before) }
  claim every guess in guesses {
    guess.is_on(after) and after.history[..guess.mark] == before.history[..guess.mark]
  }

  claim every tour: Tour {
    is_set_aside(after, guesses, tour) == is_set_aside(before, guesses, tour)
  }
}

proof fn guessing_splits(before: Board, after: Board, guesses: [Guess], guess: Guess) {
  require after.wiring() == before.wiring(), before.history.is_prefix_of(after.history)
  require guess.mark == before.history.size, every earlier in guesses { earlier.is_on(before) }
  claim after.history[..guess.mark] == before.history
  claim every earlier in guesses {
    earlier.is_on(after) and after.history[..earlier.mark] == before.history[..earlier.mark]
  }

  claim every tour: Tour {
    is_set_aside(after, guesses + [guess], tour)
      == (is_set_aside(before, guesses, tour)
        or (before.allows(tour) and not tour.uses(guess.side)))
  }
}

// Going back to just before guess number `at` allows every loop that it or a later one set aside.
proof fn withdrawing_merges(before: Board, after: Board, guesses: [Guess], at: Int) {
  require 0 <= at < guesses.size, every guess in guesses { guess.is_on(before) }
  require every j in 0..guesses.size {
    every i in 0..j { guesses[i].mark < guesses[j].mark }
  }

  require after.wiring() == before.wiring(), after.history == before.history[..guesses[at].mark]
  claim every tour: Tour {
    if before.allows(tour) { after.allows(tour) }
  }

  claim every tour: Tour {
    if is_set_aside(after, guesses[..at], tour) { is_set_aside(before, guesses, tour) }
  }

  claim every tour: Tour {
    if is_set_aside(before, guesses, tour) {
      is_set_aside(after, guesses[..at], tour)
        or (after.allows(tour) and (at + 1 < guesses.size or not tour.uses(guesses[at].side)))
    }
  }

  claim every tour: Tour {
    if after.allows(tour) and not tour.uses(guesses[at].side) {
      is_set_aside(before, guesses, tour)
    }
  }
}
