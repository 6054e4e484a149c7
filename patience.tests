fn dead_ends_borne(edit patience: Patience) -> Int {
  var count = 1
  while not patience.runs_out() { count += 1 }
  count
}

test "each limit is larger than the last, even on the smallest board, until a solution" {
  var patience = Patience(each(0, 2, 1_000))
  limits = List.filled_by(10, _ => dead_ends_borne(edit patience))
  expect limits.is_sorted() and Set.of(limits).size == limits.size

  patience.renew()
  expect dead_ends_borne(edit patience) == limits[0]
}
