// Makes a puzzle with exactly one solution, and then shows how far one gets in a hopeless one.

import hamilton { Edge, Problem, Search, Uniqueness }

const width = 5

// A square board whose cells are numbered row by row, with an edge between neighbors.
fn board() -> Problem {
  var edges = List<Edge>()
  for cell in 0..width * width {
    if cell % width < width - 1 { edges.push((cell, cell + 1)) }
    if cell / width < width - 1 { edges.push((cell, cell + width)) }
  }

  Problem { node_count: width * width, edges }
}

fn decide(puzzle: Problem) -> Uniqueness {
  var search = Search(puzzle)
  loop {
    // A real program could show its progress between these calls, or give up.
    verdict = search.uniqueness(1_000)
    if verdict is not :undecided(_) { return verdict }
  }
}

// Puts up walls until the puzzle has only one solution, and returns that.
fn make_unique(edit puzzle: Problem) -> List<Int>? {
  loop {
    verdict = decide(puzzle)
    if verdict is :unique(path) { return path }
    :several(first, second) = verdict else return none
    wall = moves(first).first_where(move => not has_edge(moves(second), move))
    puzzle.banned.push(wall else panic("two solutions differ in an edge"))
  }
}

fn moves(path: [Int]) -> List<Edge> {
  List.filled_by(path.size - 1, at => (path[at], path[at + 1]))
}

fn has_edge(edges: [Edge], edge: Edge) -> Bool { edges.has(edge) or edges.has((edge.1, edge.0)) }

// Prints the walls, and in each cell the move on which the path reaches it.
fn draw(puzzle: Problem, path: [Int]) {
  for row in 0..width {
    var cells = "", walls_below = ""
    for cell in row * width..(row + 1) * width {
      label = if path.find(cell) is some(at) { "{at + 1}" } else { "." }
      cells.add(label.pad_start(3))
      cells.add(if has_edge(puzzle.banned, (cell, cell + 1)) { " |" } else { "  " })
      walls_below.add(if has_edge(puzzle.banned, (cell, cell + width)) { " --- " } else { "     " })
    }

    Console.print(cells.trim_end())
    Console.print(walls_below.trim_end())
  }
}

fn main() {
  var puzzle = Problem { ..board(), start: 0, end: 12 }
  if make_unique(edit puzzle) is some(path) {
    Console.print(
      "With {puzzle.banned.size} walls, one path leads from the corner to the center:\n"
    )
    draw(puzzle, path)
  }

  hopeless = Problem { ..board(), start: 1 }
  var search = Search(hopeless)
  if search.next(1_000) is :impossible {
    path = search.longest_partial()
    Console.print("No path from the second cell covers the board. This one covers {path.size}:\n")
    draw(hopeless, path)
  }
}
