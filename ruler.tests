// A ring of six, whose first few links are kept.
fn ring(kept_count: Int) -> Board {
  var board = Board(6, List.filled_by(6, vertex => (vertex, (vertex + 1) % 6)))
  for link in 0..kept_count { board.keep(2 * link) }
  board
}

fn places(ruler: Ruler, origin: Int) -> List<List<Int?>> {
  ruler.gaps(origin).map(gap => List.filled_by(6, vertex => ruler.place(gap, vertex)))
}

test "a chain is measured from either end" {
  ruler = Ruler(ring(3), 0)
  expect ruler.size(2) == 4 and ruler.ends(2).sorted() == [0, 3]
  expect ruler.distance(0, 2) == 2 and ruler.distance(3, 2) == 1
  expect ruler.size(4) == 1 and ruler.ends(4) == [4, 4] and ruler.home(4) != ruler.home(5)
}

test "the origin's chain leaves a gap for each way round" {
  ruler = Ruler(ring(3), 1)
  expect ruler.gaps(1).has(Gap { tip: 3, goal: 0, first: 3, end: 5 })
  expect ruler.gaps(1).has(Gap { tip: 0, goal: 3, first: 2, end: 4 })
  expect places(ruler, 1).has([5, 0, 1, 2, none, none])
  expect places(ruler, 1).has([1, 0, 5, 4, none, none])
  expect ruler.gaps(5) == [Gap { tip: 5, goal: 5, first: 1, end: 6 }]
}

test "a finished loop gives every vertex a place" {
  both_ways = places(Ruler(ring(6), 2), 2)
  expect both_ways.has([4, 5, 0, 1, 2, 3]) and both_ways.has([2, 1, 0, 5, 4, 3])
}
