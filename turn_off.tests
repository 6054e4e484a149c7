// The line 0-1-2-3-4, where every node but the last has an edge to the end, 5. Node 6 is a spur.
fn comb() -> Problem {
  line: List<(Int, Int)> = [(0, 1), (1, 2), (2, 3), (3, 4)]
  Problem { node_count: 7, edges: line + [(0, 5), (1, 5), (2, 5), (3, 5), (3, 6)], end: 5 }
}

fn cut_line(problem: Problem) -> List<Int>? { cut_to_end(problem, [0, 1, 2, 3, 4]) }

test "the path to the end turns off at the last node that has an edge to the end" {
  expect cut_line(comb()) == [0, 1, 2, 3, 5]
  expect cut_line(Problem { ..comb(), banned: [(5, 3)] }) == [0, 1, 2, 5]
  expect cut_to_end(comb(), [0, 1]) == [0, 1, 5] and cut_to_end(comb(), [1, 5]) == [1, 5]
  expect cut_to_end(comb(), [4]) is none and cut_line(Problem { ..comb(), end: none }) is none
  expect cut_to_end(Problem { ..comb(), start: 0, before: [(1, 0)] }, []) is none
}

test "the path to the end doesn't turn off where it would pass a required edge by" {
  expect cut_line(Problem { ..comb(), required: [(4, 3)] }) == [0, 1, 2, 5]
  expect cut_line(Problem { ..comb(), required: [(2, 3)] }) == [0, 1, 2, 3, 5]
  expect cut_to_end(Problem { ..comb(), required: [(3, 6)] }, [1, 2, 3]) == [1, 2, 5]
  expect cut_to_end(Problem { ..comb(), required: [(3, 5)] }, [1, 2, 3]) == [1, 2, 3, 5]
}

test "a path to the end only leaves its first node's required edge if it could begin with that" {
  problem = Problem { ..comb(), required: [(0, 1), (1, 2), (2, 3), (3, 4)] }
  expect cut_line(problem) == [0, 5]
  expect cut_line(Problem { ..problem, start: 0 }) is none
  expect cut_line(Problem { ..problem, positions: [(0, 0)] }) is none
  expect cut_line(Problem { ..problem, is_directed: true }) is none
}

test "the path to the end only comes to the end by the end's required edge" {
  expect cut_to_end(Problem { ..comb(), required: [(3, 5)] }, [0, 1]) is none
  expect cut_line(Problem { ..comb(), required: [(5, 0)] }) == [0, 5]
}

test "the end comes at its own position, and at no other node's" {
  expect cut_line(Problem { ..comb(), positions: [(4, 4)] }) == [0, 1, 2, 5]
  expect cut_line(Problem { ..comb(), positions: [(5, 6)] }) is none
  expect cut_to_end(Problem { ..comb(), positions: [(5, 2)] }, [0, 1]) == [0, 1, 5]
  expect cut_to_end(Problem { ..comb(), positions: [(6, 2)] }, [0, 1]) == [0, 5]
}

test "the end comes after all that must come before it" {
  expect cut_line(Problem { ..comb(), before: [(3, 5)] }) == [0, 1, 2, 3, 5]
  expect cut_line(Problem { ..comb(), before: [(each(4, 5, 6), 5)] }) is none
}
