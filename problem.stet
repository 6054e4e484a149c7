// What a caller asks for, and the mistakes that a request can have.

// Two nodes. In a directed graph, the edge leads from the first to the second.
pub type Edge = (Int, Int)

// A graph whose nodes are the numbers in 0..node_count, and the rules that a solution has to keep.
pub data Problem {
  node_count: Size,
  // An edge that's listed twice counts once.
  edges: List<Edge>,
  is_directed: Bool = false,
  // Whether a solution has to return from its last node to its first.
  is_loop: Bool = false,
  // The first node of a path, or the node that a loop is written from.
  start: Int? = none,
  // The last node of a path.
  end: Int? = none,
  required: List<Edge> = [],
  banned: List<Edge> = [],
}

// Rules that merely contradict each other aren't errors. They make a problem impossible.
pub type ProblemError = unknown_node(Int) | required_edge_missing(Int, Int) | loop_has_end

ProblemError is Shown {
  fn text(self) -> Text {
    match self {
      :unknown_node(node) => "the graph has no node {node}"
      :required_edge_missing(from, to) => "the required edge ({from}, {to}) isn't in the graph"
      :loop_has_end => "a loop can't have an end node"
    }
  }
}

pub fn Problem.validate(self) fails ProblemError {
  for (from, to) in @edges + @required + @banned {
    @validate_node(from)
    @validate_node(to)
  }

  if @start is some(node) { @validate_node(node) }
  if @end is some(node) { @validate_node(node) }
  if @is_loop and @end is not none { fail :loop_has_end }

  // The caller may have meant to add such an edge, so "impossible" could mislead them.
  var missing = @keys(@required)
  for edge in @edges { _ = missing.swap_remove(@key(edge)) }
  if @required.first_where(edge => missing.has(@key(edge))) is some((from, to)) {
    fail :required_edge_missing(from, to)
  }
}

fn Problem.validate_node(self, node: Int) fails ProblemError {
  if not 0 <= node < @node_count { fail :unknown_node(node) }
}

// Returns the same value for every way of writing one edge.
pub fn Problem.key(self, edge: Edge) -> Edge {
  (from, to) = edge
  if @is_directed or from <= to { edge } else { (to, from) }
}

pub fn Problem.keys(self, edges: [Edge]) -> Set<Edge> { Set.of(edges.map(edge => @key(edge))) }

// Returns the key of each edge that isn't banned, once.
pub fn Problem.allowed_edges(self) -> List<Edge> { @keys(@edges).difference(@keys(@banned)).keys() }
