import ./board { opposite }
import ./layout { Layout }
import ./problem { Edge, Problem }

fn split_board(edges: [Edge]) -> Board {
  problem = Problem { node_count: 4, edges, is_directed: true, is_loop: true }
  Layout(problem).draw(problem) else panic("there are no rules to contradict each other")
}

test "two edges that face each other share a link, and a one-way edge has its own" {
  edges: List<Edge> = [(0, 1), (1, 0), (1, 2), (2, 1), (2, 3), (3, 2), (3, 0)]
  split = split_board(edges)
  (outline, overlay) = outline_of(split) else panic("most edges are two-way")
  expect outline.vertices.size == 4 and outline.side_count() == 2 * 4

  for side in 0..outline.side_count() {
    arc = overlay.above(split, outline, side)
    expect (arc is not none) == edges.has((outline.source(side), outline.target(side)))
    if arc is some(found) {
      expect overlay.below(split, outline, found) == side
      expect overlay.below(split, outline, opposite(found)) == opposite(side)
    }
  }
}

test "a graph of mostly one-way edges has no outline" {
  expect outline_of(split_board([(0, 1), (1, 0), (1, 2), (2, 3), (3, 0)])) is none
}
