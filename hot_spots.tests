test "the vertex that's blamed most comes first, until that was long ago" {
  var spots = HotSpots()
  for vertex in [7, 7, 3] { spots.blame(vertex) }
  expect spots.hottest(_ => true) == 7 and spots.hottest(vertex => vertex != 7) == 3

  for _ in 0..100 { spots.cool() }
  spots.blame(5)
  expect spots.hottest(_ => true) == 5
}

test "the coolest vertices are forgotten" {
  var spots = HotSpots()
  for vertex in 0..=capacity {
    spots.cool()
    spots.blame(vertex)
  }

  expect spots.hottest(vertex => vertex == 0) is none and spots.hottest(vertex => vertex == 1) == 1
}
