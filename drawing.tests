import ./layout { Layout }
import ./problem { Edge, Problem }

fn drawing_of(problem: Problem) -> Drawing {
  layout = Layout(problem)
  Drawing(layout.draw(problem) else panic("the rules don't contradict each other"), layout)
}

fn loop_drawing(node_count: Size, two_way: [Edge], one_way: [Edge]) -> Drawing {
  edges = two_way + two_way.map(((from, to)) => (to, from)) + one_way
  drawing_of(Problem { node_count, edges, is_directed: true, is_loop: true })
}

test "three corridors between two nodes are hopeless, which only the outline shows" {
  corridors: List<Edge> = [(0, 2), (2, 1), (0, 3), (3, 1), (0, 4), (4, 1)]
  var drawing = loop_drawing(5, corridors, [])
  var alone = copy drawing.board
  expect alone.deduce() and not drawing.deduce()
}

test "a ring is outlined at once, and one choice of direction then settles the board" {
  var drawing = loop_drawing(4, [(0, 1), (1, 2), (2, 3), (3, 0)], [])
  expect drawing.deduce() and drawing.outline.is_complete() and not drawing.is_in_step()

  (mark, side) = (drawing.mark(), drawing.board.open_sides(1)[0])
  choice = Choice { sheet: :board, side }
  drawing.keep(choice)
  expect drawing.deduce() and drawing.board.is_complete() and drawing.is_in_step()

  drawing.undo_to(mark)
  drawing.drop(choice)
  expect drawing.deduce() and drawing.board.is_complete() and drawing.is_in_step()
  expect drawing.board.fate(side) == :dropped
}

test "two one-way edges that face each other along a ring are hopeless" {
  var drawing = loop_drawing(6, [(1, 2), (2, 3), (4, 5), (5, 0)], [(0, 1), (4, 3)])
  expect drawing.has_outline() and not drawing.deduce()
}

test "the one-way links of a path's hub don't cost it its outline" {
  edges: List<Edge> = [(0, 1), (1, 0), (1, 2), (2, 1), (2, 3), (3, 2)]
  line = Problem { node_count: 4, edges, is_directed: true }
  expect drawing_of(each(Problem { ..line, start: 0 }, Problem { ..line, end: 0 })).has_outline()
}

test "a loop's highest node has its one-way links excused as a hub does, and no other node" {
  expect loop_drawing(4, [(0, 1), (1, 2), (2, 3)], [(3, 0), (3, 1), (0, 2)]).has_outline()
  expect not loop_drawing(4, [(3, 2), (2, 1), (1, 0)], [(0, 3), (0, 2), (3, 1)]).has_outline()
}
