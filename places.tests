test "each node of a path has its position, and no other node has one" {
  places = places_in(4, [2, 0, 3]) else panic("the path repeats no node")
  expect [2, 0, 3].map(node => places.get(node) else -1) == [0, 1, 2]
  expect places.get(each(-1, 1, 4)) is none
}

test "a path that repeats a node or leaves the graph has no places" {
  expect places_in(4, [1, each(1, -1, 4)]) is none
}
