// Where each node is on a path, for the checks of solutions, partial paths and order rules.

// For each node of the graph, one more than its position, or 0 if it isn't on the path.
pub type Places { ranks: List<Size> }

// Whether a path stays in the graph, and repeats no node.
pub spec fn has_places(node_count: Int, path: [Int]) -> Bool {
  path.all_distinct(node => node) and every node in path { 0 <= node < node_count }
}

// Whether these are the places of each node on the path, and of no others.
pub spec fn Places.are_of(self, path: [Int]) -> Bool {
  (every at, node in path { @ranks.get(node) == at + 1 })
    and every node, rank in @ranks { rank == 0 or path.get(rank - 1) == node }
}

// Returns none if the path leaves the graph or repeats a node.
pub fn places_in(node_count: Size, path: [Int]) -> Places? {
  claim (result is not none) == has_places(node_count, path)
  claim if result is some(places) { places.are_of(path) }

  var ranks: List<Size> = List.filled(node_count, 0)
  for at, node in path {
    if not 0 <= node < node_count or ranks[node] != 0 { return none }
    ranks[node] = at + 1
  }

  Places { ranks }
}

// Returns a node's position, or none if it isn't on the path.
pub fn Places.get(self, node: Int) -> Int? {
  rank = try @ranks.get(node)
  if rank == 0 { none } else { rank - 1 }
}
