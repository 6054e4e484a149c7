// What a caller asks for, and the mistakes that a request can have.

// Two nodes. In a directed graph, the edge leads from the first to the second.
pub type Edge = (Int, Int)

// A graph whose nodes are the numbers in 0..node_count, and the rules that a solution has to keep.
pub data Problem {
  node_count: Size,
  // An edge that's listed twice counts once.
  edges: List<Edge>,
  is_directed: Bool = false,
  // Whether a solution has to return from its last node to its first.
  is_loop: Bool = false,
  // The first node of a path, or the node that a loop is written from.
  start: Int? = none,
  // The last node of a path.
  end: Int? = none,
  required: List<Edge> = [],
  banned: List<Edge> = [],
  // Each is a node and its position in a solution, whose first node is at position 0.
  positions: List<(Int, Int)> = [],
  // The first node of each pair comes before the second, though not necessarily just before.
  before: List<(Int, Int)> = [],
}

pub fn Problem.has_order_rules(self) -> Bool { @positions.size > 0 or @before.size > 0 }

// The node that a path has to begin at, if `start` or a position gives one. A loop has no ends.
pub fn Problem.first_node(self) -> Int? {
  if @is_loop { none } else { @start else @holder(0) }
}

pub fn Problem.last_node(self) -> Int? {
  if @is_loop { none } else { @end else @holder(@node_count - 1) }
}

// Returns one of the nodes that are given this position.
fn Problem.holder(self, position: Int) -> Int? {
  @positions.first_where(rule => rule.1 == position)?.0
}

// Whether only the order rules can tell a route from its reverse.
pub fn Problem.is_reversible(self) -> Bool {
  not @is_directed and (@is_loop or (@start is none and @end is none))
}

// The graphs that partial paths are grown in hold at most 2^30 nodes and 2^30 moves, and an
// undirected edge is two moves.
pub const max_nodes = 1 << 30
const max_edges = 1 << 29

// Rules that merely contradict each other aren't errors. They make a problem impossible.
pub type ProblemError =
  | unknown_node(Int)
  | required_edge_missing(Int, Int)
  | loop_has_end
  | too_large
  | position_out_of_range(Int)
  | ordered_loop_has_no_start

ProblemError is Shown {
  fn text(self) -> Text {
    match self {
      :unknown_node(node) => "the graph has no node {node}"
      :required_edge_missing(from, to) => "the required edge ({from}, {to}) isn't in the graph"
      :loop_has_end => "a loop can't have an end node"
      :too_large => "a graph can have at most {max_nodes} nodes and {max_edges} edges"
      :position_out_of_range(position) => "a solution has no position {position}"
      :ordered_loop_has_no_start => "a loop with order rules needs a start node to count from"
    }
  }
}

pub spec fn Problem.is_well_formed(self) -> Bool {
  not @is_too_large()
    and @has_nodes(@edges)
    and @has_nodes(@required)
    and @has_nodes(@banned)
    and (if @start is some(node) { @has_node(node) })
    and (if @end is some(node) { @has_node(node) })
    and not (@is_loop and @end is not none)
    and @has_nodes(@before)
    and (every rule in @positions { @has_node(rule.0) and @has_position(rule.1) })
    and not (@is_loop and @has_order_rules() and @start is none)
    and every edge in @required { @lists(@edges, edge) }
}

// Whether the problem really has the mistake that an error reports.
pub spec fn Problem.has_mistake(self, error: ProblemError) -> Bool {
  match error {
    :unknown_node(node) => @mentions(node) and not @has_node(node)
    :required_edge_missing(from, to) => @required.has((from, to)) and not @lists(@edges, (from, to))
    :loop_has_end => @is_loop and @end is not none
    :too_large => @is_too_large()
    :position_out_of_range(position) => not @has_position(position)
      and any rule in @positions { rule.1 == position }
    :ordered_loop_has_no_start => @is_loop and @has_order_rules() and @start is none
  }
}

spec fn Problem.is_too_large(self) -> Bool { @node_count > max_nodes or @edges.size > max_edges }

pub spec fn Problem.has_node(self, node: Int) -> Bool { 0 <= node < @node_count }

pub spec fn Problem.has_position(self, position: Int) -> Bool { 0 <= position < @node_count }

pub spec fn Problem.has_nodes(self, edges: [Edge]) -> Bool {
  every edge in edges { @has_node(edge.0) and @has_node(edge.1) }
}

spec fn Problem.mentions(self, node: Int) -> Bool {
  @start == node
    or @end == node
    or touches(@edges, node)
    or touches(@required, node)
    or touches(@banned, node)
    or touches(@before, node)
    or any rule in @positions { rule.0 == node }
}

spec fn touches(edges: [Edge], node: Int) -> Bool {
  any edge in edges { edge.0 == node or edge.1 == node }
}

// Whether a list has an edge, either way round if the graph is undirected.
pub spec fn Problem.lists(self, edges: [Edge], edge: Edge) -> Bool {
  edges.has(edge) or (not @is_directed and edges.has((edge.1, edge.0)))
}

pub fn Problem.validate(self) fails ProblemError {
  claim succeeds == @is_well_formed()
  claim if fails error { @has_mistake(error) }

  if @node_count > max_nodes or @edges.size > max_edges { fail :too_large }
  @validate_nodes(@edges)
  @validate_nodes(@required)
  @validate_nodes(@banned)
  if @start is some(node) { @validate_node(node) }
  if @end is some(node) { @validate_node(node) }
  if @is_loop and @end is not none { fail :loop_has_end }

  @validate_nodes(@before)
  for (node, position) in @positions {
    @validate_node(node)
    if not 0 <= position < @node_count { fail :position_out_of_range(position) }
  }

  if @is_loop and @has_order_rules() and @start is none { fail :ordered_loop_has_no_start }

  // The caller may have meant to add such an edge, so "impossible" could mislead them.
  var missing = @keys(@required)
  for done, edge in @edges {
    invariant every wanted in @required {
      missing.has(@key(wanted)) == not @lists(@edges[..done], wanted)
    }

    _ = missing.swap_remove(@key(edge))
  }

  if @required.first_where(edge => missing.has(@key(edge))) is some((from, to)) {
    fail :required_edge_missing(from, to)
  }
}

fn Problem.validate_nodes(self, edges: [Edge]) fails ProblemError {
  claim succeeds == @has_nodes(edges)
  claim if fails error {
    error is :unknown_node(node) and touches(edges, node) and not @has_node(node)
  }

  for (from, to) in edges {
    @validate_node(from)
    @validate_node(to)
  }
}

fn Problem.validate_node(self, node: Int) fails ProblemError {
  if not 0 <= node < @node_count { fail :unknown_node(node) }
}

// Returns the same value for every way of writing one edge.
pub fn Problem.key(self, edge: Edge) -> Edge {
  (from, to) = edge
  if @is_directed or from <= to { edge } else { (to, from) }
}

pub fn Problem.keys(self, edges: [Edge]) -> Set<Edge> {
  claim every key: Edge { result.has(key) == (key == @key(key) and @lists(edges, key)) }

  Set.of(edges.map(edge => @key(edge)))
}

// Returns the key of each edge that isn't banned, once.
pub fn Problem.allowed_edges(self) -> List<Edge> {
  claim result.all_distinct(key => key)
  claim every key: Edge {
    result.has(key) == (key == @key(key) and @lists(@edges, key) and not @lists(@banned, key))
  }

  @keys(@edges).difference(@keys(@banned)).keys()
}
