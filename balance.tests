import random

fn Balance.settle(edit self, board: Board) -> Bool {
  loop {
    verdict = @mend(board)
    if verdict is not :unfinished { return verdict is :balanced }
  }
}

// Links each of the first vertices to each of the others.
fn two_teams(first: Int, others: Int) -> Board {
  Board(first + others, List.filled_by(first * others, at => (at / others, first + at % others)))
}

test "a loop that alternates between two teams needs them to be the same size" {
  others = each(3, 4, 5)
  var balance = Balance(4 + others)
  expect balance.settle(two_teams(4, others)) == (others == 4)
}

test "mending gives the verdict that starting afresh would" (seed: u32) {
  var rng = random.new(seed)
  links = List.filled_by(36, at => (at % 12, (at % 12 + 1 + rng.below(11)) % 12))
  var board = Board(12, links), balance = Balance(12), marks = List<Size>()
  for _ in 0..60 {
    var is_alive = board.deduce()
    if is_alive {
      var fresh = Balance(12)
      is_alive = balance.settle(board)
      expect is_alive == fresh.settle(board)
    }

    if not is_alive or board.is_complete() {
      mark = marks.pop() else return
      board.undo_to(mark)
      balance.undo_to(mark)
    }

    side = rng.below(2 * links.size)
    if not board.is_open(side) { continue }
    marks.push(board.mark())
    if rng.chance(0.3) { board.keep(side) } else { board.drop(side) }
  }
}
