test "three vertices that share two neighbors are a crowd, until they get a third" {
  links: List<(Int, Int)> = [(0, 3), (0, 4), (1, 3), (1, 4), (2, 3), (2, 4)]
  trio = [true, true, true, false, false, false]
  expect is_crowd(Board(6, links), trio)
  expect not is_crowd(Board(6, links), [true, true, false, false, false, false])
  expect not is_crowd(Board(6, links + [(0, 5), (1, 5)]), trio)
}
