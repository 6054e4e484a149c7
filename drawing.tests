import ./layout { Layout }
import ./problem { Edge, Problem }

fn loop_drawing(node_count: Size, two_way: [Edge], one_way: [Edge]) -> Drawing {
  edges = two_way + two_way.map(((from, to)) => (to, from)) + one_way
  problem = Problem { node_count, edges, is_directed: true, is_loop: true }
  Drawing(Layout(problem).draw(problem) else panic("there are no rules"), true)
}

test "three corridors between two rooms are hopeless, which only the outline shows" {
  corridors: List<Edge> = [(0, 2), (2, 1), (0, 3), (3, 1), (0, 4), (4, 1)]
  var drawing = loop_drawing(5, corridors, [])
  var alone = copy drawing.board
  expect alone.deduce() and not drawing.deduce()
}

test "a ring is outlined at once, and one choice of direction then settles the board" {
  var drawing = loop_drawing(4, [(0, 1), (1, 2), (2, 3), (3, 0)], [])
  expect drawing.deduce() and drawing.outline.is_complete() and not drawing.is_in_step()

  (mark, side) = (drawing.mark(), drawing.board.open_sides(1)[0])
  choice = Choice { sheet: :board, side }
  drawing.keep(choice)
  expect drawing.deduce() and drawing.board.is_complete() and drawing.is_in_step()

  drawing.undo_to(mark)
  drawing.drop(choice)
  expect drawing.deduce() and drawing.board.is_complete() and drawing.is_in_step()
  expect drawing.board.fate(side) == :dropped
}

test "two doors that face each other along a ring are hopeless" {
  var drawing = loop_drawing(6, [(1, 2), (2, 3), (4, 5), (5, 0)], [(0, 1), (4, 3)])
  expect drawing.has_outline() and not drawing.deduce()
}
