// Vertex 0 is linked to everything, so its chain is the one to take out.
fn wheel(size: Size, links: [(Int, Int)]) -> Board {
  Board(size, List.filled_by(size - 1, at => (0, at + 1)) + links)
}

test "a trap is one only if there's no way out of it" {
  links: List<(Int, Int)> = [(0, 1), (1, 2), (2, 0), (3, 4), (4, 5), (5, 3)]
  expect Barrier.trap.blocks(Board(6, links), [1, 1, 1, 0, 0, 0])
  expect not Barrier.trap.blocks(Board(6, links + [(2, 3)]), [1, 1, 1, 0, 0, 0])
  expect not Barrier.trap.blocks(Board(6, links), [each(u8(0), 1); 6])
}

test "an island has to be cut off, and leave something out" {
  expect Barrier.island(0).blocks(wheel(5, [(1, 2), (3, 4)]), [0, 1, 1, 0, 0])
  expect not Barrier.island(0).blocks(wheel(5, [(1, 2), (2, 3), (3, 4)]), [0, 1, 1, 0, 0])
  expect not Barrier.island(0).blocks(wheel(5, [(1, 2), (3, 4)]), [0, 1, 1, 1, 1])
}

test "a chain can serve two pockets if it's linked to both, but never three" {
  star = wheel(5, [(1, 4), (2, 4), (3, 4)])
  expect Barrier.pockets(0, [4, 4, 4]).blocks(star, [0, 1, 2, 3, 0])
  expect not Barrier.pockets(0, [4, 4]).blocks(star, [0, 1, 2, 0, 0])

  lopsided = Board(4, [(0, 1), (0, 3), (1, 3), (2, 3)])
  expect Barrier.pockets(0, [3, 3]).blocks(lopsided, [0, 1, 2, 0])
}

test "a bridge has to be the only link from its room to any higher one" {
  row: List<(Int, Int)> = [(1, 2), (2, 3), (3, 4)]
  expect bridges_between(wheel(5, row), [0, 0, 0, 1, 2], 0) == [10, 12]
  expect bridges_between(wheel(5, row + [each((1, 3), (1, 4))]), [0, 0, 0, 1, 2], 0) is none

  var joined = wheel(5, row + [(1, 4)])
  joined.keep(14)
  expect bridges_between(joined, [0, 0, 0, 1, 2], 0) is none
}
