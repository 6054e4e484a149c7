fn Board.side_between(self, a: Int, b: Int) -> Side? {
  try @open_sides(a).first_where(side => @target(side) == b)
}

fn Board.keep_between(edit self, a: Int, b: Int) {
  @keep(@side_between(a, b) else panic("no open link"))
}

fn complete_graph(size: Size) -> Board {
  var links = List<(Int, Int)>()
  for a in 0..size {
    for b in 0..a { links.push((a, b)) }
  }

  Board(size, links)
}

test "a vertex with two links forces both, which can settle the whole loop" {
  var board = Board(4, [(0, 1), (1, 2), (2, 3), (3, 0), (0, 2)])
  expect board.deduce() and board.is_complete()
  expect board.walk(0, 1) == [1, 2, 3] and board.walk(0, 3) == [3, 2, 1]
}

test "a vertex with one link is a dead end" {
  var board = Board(4, [(0, 1), (1, 2), (2, 0), (2, 3)])
  expect not board.deduce() and board.starved_vertex() == 3
}

test "two separate triangles aren't taken for a loop" {
  var board = Board(6, [(0, 1), (1, 2), (2, 0), (3, 4), (4, 5), (5, 3)])
  expect not board.deduce()
}

test "keeping links drops a third link at a vertex, and one that would close a loop too early" {
  var board = complete_graph(6)
  board.keep_between(0, 1)
  board.keep_between(1, 2)
  expect board.open_sides(1).is_empty()
  expect board.side_between(0, 2) is none and board.side_between(0, 3) is not none
  expect board.walk(0, 1) == [1, 2]
}

// All that a caller can see of each vertex.
fn Board.view(self) -> List<(List<Side>, List<Int>, Int?)> {
  List.filled_by(@vertices.size, vertex => {
    far_end: Int? = if @vertices[vertex].need > 0 { @vertices[vertex].far_end } else { none }
    (@open_sides(vertex).sorted(), @partners(vertex).list(), far_end)
  })
}

test "undoing brings back each earlier board" (moves: List<(u8, Bool)>) {
  var board = complete_graph(7), past = List<(Size, Board)>()
  expect board.deduce()
  for (pick, should_keep) in moves {
    side = Int(pick) % board.owners.size
    if not board.is_open(side) { continue }
    past.push((board.mark(), board))
    if should_keep { board.keep(side) } else { board.drop(side) }
    if not board.deduce() { break }
  }

  for (mark, earlier) in reverse past {
    board.undo_to(mark)
    expect board.view() == earlier.view() and board.chain_count == earlier.chain_count
  }
}
