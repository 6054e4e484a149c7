// The earliest places on a ring of eight with a shortcut from 1 to 5, going from 0 by way of 1.
fn on_ring(places: [(Int, Int)], before: [(Int, Int)], kept: [Int] = []) -> List<Int> {
  var board = Board(8, List.filled_by(8, vertex => (vertex, (vertex + 1) % 8)) + [(1, 5)])
  for link in [0] + kept { board.keep(2 * link) }
  gap = Gap { tip: 1, goal: 0, first: 2, end: 8 }
  earliest_places(board, Ruler(board, 0), gap, Timetable { size: 8, places, before })[2..].list()
}

test "with no rules, each vertex is as early as its distance from the tip allows" {
  expect on_ring([], []) == [2, 3, 3, 2, 3, 4]
}

test "a vertex waits for its place, and for those that come before it" {
  expect on_ring([(6, 5)], []) == [2, 3, 3, 2, 5, 6]
  expect on_ring([], [(3, 6)]) == [2, 3, 3, 2, 4, 5]
}

test "a vertex that has to wait can't come straight after the tip" {
  expect on_ring([], [(2, 5)]) == [2, 3, 4, 5, 6, 7]
}

test "a chain is never entered at the end that would break a rule within it" {
  expect on_ring([], [(3, 4)], kept: [3]) == [2, 3, 8, 2, 3, 4]
}

test "nothing comes between two vertices of one chain, so they wait for each other forever" {
  expect on_ring([], [(3, 6), (6, 4)], kept: [3]) == [2, 8, 8, 2, 8, 8]
}
