// How guessing, refuting and retracing share out the loops that a search has yet to come to.

part of engine

// Whether a drawing's history has this guess at its mark.
spec fn Guess.is_on(self, drawing: Drawing) -> Bool {
  drawing.has_kept(@choice, @mark) and drawing.board_on(@choice.sheet).wiring().has_vertex(@tip)
}

// Whether the guess had been made by the time of this mark.
spec fn Guess.precedes(self, later: Mark) -> Bool {
  @mark.board + Int(@choice.sheet is :board) <= later.board
    and @mark.outline + Int(@choice.sheet is :outline) <= later.outline
}

// Whether the loop is in a branch that refuting one of the guesses will open.
spec fn is_set_aside(drawing: Drawing, guesses: [Guess], tour: Tour) -> Bool {
  opaque

  any guess in guesses {
    drawing.allowed_at(guess.mark, tour) and not drawing.uses(tour, guess.choice)
  }
}

// Whether every loop that was allowed just before the guess is still awaited.
spec fn Engine.can_return_to(self, guess: Guess) -> Bool {
  every tour: Tour {
    if @drawing.allowed_at(guess.mark, tour) { @awaits(tour) }
  }
}

// Whether two drawings say the same of a guess, and of the loops that were allowed before it.
spec fn Guess.is_alike_on(self, a: Drawing, b: Drawing) -> Bool {
  @is_on(a) and @is_on(b) and every tour: Tour {
    a.allowed_at(@mark, tour) == b.allowed_at(@mark, tour)
      and a.uses(tour, @choice) == b.uses(tour, @choice)
  }
}

proof fn later_changes_keep_guesses(before: Drawing, after: Drawing, guesses: [Guess]) {
  require after.extends(before), every guess in guesses { guess.is_on(before) }
  claim every guess in guesses { guess.is_alike_on(before, after) }

  claim every tour: Tour {
    is_set_aside(after, guesses, tour) == is_set_aside(before, guesses, tour)
  }
}

proof fn guessing_splits(before: Drawing, after: Drawing, guesses: [Guess], guess: Guess) {
  require after.extends(before), guess.mark == before.mark()
  require every earlier in guesses { earlier.is_on(before) }
  claim every tour: Tour { after.allowed_at(guess.mark, tour) == before.allows(tour) }
  claim every earlier in guesses {
    earlier.is_alike_on(before, after) and earlier.precedes(guess.mark)
  }

  claim every tour: Tour {
    is_set_aside(after, guesses + [guess], tour)
      == (is_set_aside(before, guesses, tour)
        or (before.allows(tour) and not after.uses(tour, guess.choice)))
  }
}

// A loop that the drawing allows isn't also set aside.
proof fn guesses_are_obeyed(drawing: Drawing, guesses: [Guess]) {
  require every guess in guesses { guess.is_on(drawing) }
  claim every tour: Tour {
    if drawing.allows(tour) { not is_set_aside(drawing, guesses, tour) }
  }
}

// What a drawing allowed at a mark is what it allows once it's undone to there.
proof fn mark_recalls(earlier: Drawing, later: Drawing) {
  require later.extends(earlier)
  claim every tour: Tour {
    later.allowed_at(earlier.mark(), tour) == earlier.allows(tour)
  }
}

spec fn are_in_order(guesses: [Guess]) -> Bool {
  every j in 0..guesses.size {
    every i in 0..j { guesses[i].precedes(guesses[j].mark) }
  }
}

proof fn undoing_keeps_guesses(before: Drawing, after: Drawing, guesses: [Guess], at: Int) {
  require 0 <= at < guesses.size, every guess in guesses { guess.is_on(before) }
  require are_in_order(guesses), before.extends(after), after.mark() == guesses[at].mark
  claim every guess in guesses[..at] { guess.is_alike_on(after, before) }

  claim after.is_open(guesses[at].choice)
}

// Going back to just before guess number `at` allows every loop that it or a later one set aside.
proof fn withdrawing_merges(before: Drawing, after: Drawing, guesses: [Guess], at: Int) {
  require 0 <= at < guesses.size, every guess in guesses { guess.is_on(before) }
  require are_in_order(guesses), before.extends(after), after.mark() == guesses[at].mark

  spec choice = guesses[at].choice
  claim every tour: Tour {
    after.allows(tour) == before.allowed_at(guesses[at].mark, tour)
  }

  claim every tour: Tour {
    if before.allows(tour) { after.allows(tour) }
  }

  claim every tour: Tour {
    if is_set_aside(after, guesses[..at], tour) { is_set_aside(before, guesses, tour) }
  }

  claim every tour: Tour {
    if is_set_aside(before, guesses, tour) {
      is_set_aside(after, guesses[..at], tour)
        or (after.allows(tour) and (at + 1 < guesses.size or not after.uses(tour, choice)))
    }
  }

  claim every tour: Tour {
    if after.allows(tour) and not after.uses(tour, choice) { is_set_aside(before, guesses, tour) }
  }

  undoing_keeps_guesses(before, after, guesses, at)
  mark_recalls(after, before)
}
