// Times the search on several families of problems. An argument picks those whose name contains it.

import hamilton { Problem, Search }
import ./graphs {
  as_loop, both_ways, cubic, grid, hidato, hidden_loop, knight, maze, numbrix, one_way_grid,
  petersen, pickups, square_sums, with_corridor, zip,
}

const patience = 30s

// Looks for `wanted` solutions to each of `count` problems, and prints how many were settled in
// time, and how many solutions that found in all.
fn time(name: Str, count: Int, wanted: Int, make: fn(Int) -> Problem) {
  if not Env.args().all(word => name.contains(word)) { return }

  var settled = 0, found = 0, steps = 0, total = 0s
  for number in 0..count {
    problem = make(number)
    began = Clock.monotonic()
    var search = Search(problem)
    while search.found_count < wanted and not search.is_exhausted() {
      if Clock.monotonic() - began > patience { break }
      _ = search.next(100)
    }

    if search.found_count == wanted or search.is_exhausted() { settled += 1 }
    found += search.found_count
    steps += search.steps_taken
    total += Clock.monotonic() - began
  }

  costs = "each {steps / count} steps, {(total / count).ms()} ms"
  Console.print(
    "{name.pad_end(40)} {settled}/{count} settled, {found.with_commas()} found, {costs}"
  )
}

fn main() {
  time("grid loop, 100 by 100", 1, 1, _ => as_loop(grid(100, 100)))
  time("grid loop, 300 by 300", 1, 1, _ => as_loop(grid(300, 300)))
  time("grid loop, 1,000 by 1,000", 1, 1, _ => as_loop(grid(1_000, 1_000)))
  time("grid path, 1,000 by 1,000", 1, 1, _ => grid(1_000, 1_000))
  time("grid path, 31 by 31", 5, 1, n => Problem { ..grid(31, 31), start: 94 * n })
  time("knight loop, 8 to 80 wide", 10, 1, n => as_loop(knight(8 + 8 * n, 8 + 8 * n)))
  time("knight path, 31 by 31", 5, 1, n => Problem { ..knight(31, 31), start: 94 * n })
  time("square sums, 100 to 1,000", 10, 1, n => square_sums(100 + 100 * n))
  time("cubic, 1,000", 10, 1, seed => cubic(1_000, seed))
  time("cubic, 10,000", 5, 1, seed => cubic(10_000, seed))
  time("hidden loop, 1,000", 10, 1, seed => hidden_loop(1_000, 1_000, false, seed))
  time("hidden directed loop, 1,000", 10, 1, seed => hidden_loop(1_000, 2_000, true, seed))
  time("maze uniqueness, 12 by 12", 10, 2, seed => maze(12, 0.1, seed))
  time("maze uniqueness, 20 by 20", 10, 2, seed => maze(20, 0.2, seed))
  time("maze uniqueness, 40 by 40", 10, 2, seed => maze(40, 0.3, seed))
  time("maze uniqueness, 60 by 60", 10, 2, seed => maze(60, 0.3, seed))
  time(
    "maze, 40 by 40, and a long corridor",
    10,
    1,
    seed => with_corridor(maze(40, 0.3, seed), 200_000),
  )
  time("open maze, 30 by 30", 10, 1, seed => maze(30, 0.0, seed))
  time("directed maze uniqueness, 40 by 40", 10, 2, seed => both_ways(maze(40, 0.3, seed)))
  time("one-way grid uniqueness, 12 by 12", 10, 2, seed => one_way_grid(12, 0.1, seed))
  time("Numbrix uniqueness, 9 by 9", 100, 2, seed => numbrix(9, 14, seed))
  time("Hidato uniqueness, 8 by 8", 100, 2, seed => hidato(8, 20, seed))
  time("Zip uniqueness, 7 by 7", 100, 2, seed => zip(7, 10, seed))
  time("Zip uniqueness, 10 by 10", 10, 2, seed => zip(10, 16, seed))
  time("pickup uniqueness, 40 nodes", 15, 2, n => pickups(40, [1, 7, 18, 25 + n]))
  time("grid path with a rule, 1,000 by 1,000", 1, 1, _ => Problem {
    ..grid(1_000, 1_000),
    start: 0,
    before: [(500_000, 17)],
  })

  time("all knight loops, 6 by 6", 1, 10_000, _ => as_loop(knight(6, 6)))
  time("all grid loops, 9 by 6", 1, 400_000, _ => as_loop(grid(9, 6)))
  time("no grid loop, 11 by 11", 1, 1, _ => as_loop(grid(11, 11)))
  time("no knight loop, 4 by 10", 1, 1, _ => as_loop(knight(4, 10)))
  time("no Petersen loop, 70", 1, 1, _ => petersen(35))
}
