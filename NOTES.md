# Notes

## Open questions about the spec
- **Is an undirected path the same solution as its reverse?** SPEC.md says so only of loops. Here it
  is, since otherwise no undirected path with free ends could ever be unique.
- **Which rules does a partial path keep?** SPEC.md doesn't say. Here it keeps all that it can keep
  while unfinished, as the last rule below lists them.
- **How long does the "longest partial path found" have to be?** Here it's grown greedily from the
  search's deepest dead ends, so it can be far shorter than the longest that exists, and now and then
  shorter than a stretch that the search drew elsewhere. Asking more often can give a longer one.
- **What do endpoints mean for a loop?** Here `start` only says where the loop is written from, and
  `end` is refused.
- **How large may a graph be?** SPEC.md sets no limit. Here one of over 2^30 nodes or 2^29 edges is
  refused, since no partial path could be grown in it. A smaller one can still use up the memory, at
  250 bytes or more for each node.

## Rules that must always hold
1. Every solution visits each node exactly once, along the graph's edges, between my endpoints.
2. Every solution uses all my required edges and none of my banned ones.
3. I never get a solution twice, whether from another starting point or reversed in an undirected
   graph.
4. No solution is missed: "impossible", "no more" and "unique" are true when I'm told them.
5. Running out of budget is never reported as impossibility, and pausing changes no solution.
6. A partial path is one that I could really walk: it repeats no node, uses no banned edge, begins at
   my start, doesn't go on past my end, and passes through no node without taking its required edges.

## Other rules that a user would notice
- Rules that contradict each other make a problem impossible, and aren't an error. Examples are an
  edge that's both required and banned, and a path of several nodes whose start is its end.
- Banning an edge that isn't in the graph does nothing, and an edge that's listed twice counts once.
- An edge from a node to itself is only ever used by the loop of a one-node graph, which needs it.
- Two nodes have a loop only in a directed graph, with an edge each way.
- A graph with no nodes has one path, which is empty, and no loop.
- A loop is written from `start`, or else from node 0, and doesn't repeat that node at its end. An
  undirected one sets off toward the lower of that node's two neighbors on it.
- An undirected path with neither endpoint given is written from its lower end.
- The same problem always gives its solutions in the same order, whatever the budgets.
- A partial path never gets shorter from one call to the next. It needn't reach `end`, and if no
  move from `start` keeps the rules, it's just that node.
- A partial path makes no move that leaves one of its two nodes with more required edges than that
  node could still take.
