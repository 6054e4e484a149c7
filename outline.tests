import ./board { opposite }
import ./layout { Layout }
import ./problem { Edge, Problem }

fn split_board(edges: [Edge]) -> Board {
  problem = Problem { node_count: 4, edges, is_directed: true, is_loop: true }
  Layout(problem).draw(problem) else panic("there are no rules to contradict each other")
}

test "two edges that face each other share a link, and a one-way edge has its own" {
  edges: List<Edge> = [(0, 1), (1, 0), (1, 2), (2, 1), (2, 3), (3, 2), (3, 0)]
  split = split_board(edges)
  (outline, overlay) = outline_of(split, excused: 0) else panic("most edges are two-way")
  expect outline.vertices.size == 4 and outline.side_count() == 2 * 4

  for side in 0..outline.side_count() {
    arc = overlay.above(split, outline, side)
    expect (arc is not none) == edges.has((outline.source(side), outline.target(side)))
    if arc is some(found) {
      expect overlay.below(split, outline, found) == side
      expect overlay.below(split, outline, opposite(found)) == opposite(side)
    }
  }
}

test "a graph of mostly one-way edges has no outline" {
  expect outline_of(split_board([(0, 1), (1, 0), (1, 2), (2, 3), (3, 0)]), excused: 0) is none
}

test "an outline needs three links in five to be two-way, apart from those that are excused" {
  three_of_five: List<Edge> = [(0, 1), (1, 0), (1, 2), (2, 1), (2, 3), (3, 2), (3, 0), (0, 2)]
  three_of_six = split_board(three_of_five + [(1, 3)])
  expect outline_of(split_board(three_of_five), excused: 0) is not none
  expect outline_of(three_of_six, excused: 0) is none
  expect outline_of(three_of_six, excused: 1) is not none
}
