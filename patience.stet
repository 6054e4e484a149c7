// Says when a search has met so many dead ends that it should begin again.
//
// Beginning again costs about a step for each node, so the first limit is of that order. Each limit
// is half as large again as the last, so a search that has to try everything still ends, in a few
// times the steps. The numbers were chosen with the benchmark, and can't change the solutions.

const lowest_limit = 16

pub type Patience { first_limit: Size, limit: Size, dead_ends: Int = 0 }

pub fn Patience.new(vertex_count: Size) -> Patience {
  limit = max(vertex_count / 2, lowest_limit)
  Patience { first_limit: limit, limit }
}

// Call this at each solution.
pub fn Patience.renew(edit self) {
  @limit = @first_limit
  @dead_ends = 0
}

// Counts a dead end, and says whether that reaches the limit.
pub fn Patience.runs_out(edit self) -> Bool {
  @dead_ends += 1
  if @dead_ends < @limit { return false }
  @dead_ends = 0
  @limit = @limit.plus_capped(@limit / 2)
  true
}
