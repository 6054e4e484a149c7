# Notes

## Open questions about the spec
- **Can a path's node still take a required edge, if a clue puts it first or last?** Here it can't,
  just as if it were the start or the end, since no node can come before it or after it.

## Rules that must always hold
1. Every solution visits each node exactly once, along the graph's edges, between my endpoints.
2. Every solution uses all my required edges and none of my banned ones.
3. I never get a solution twice, whether from another starting point or reversed in an undirected
   graph.
4. No solution is missed: "impossible", "no more" and "unique" are true when I'm told them.
5. Running out of budget is never reported as impossibility, and pausing changes no solution.
6. A partial path is one that I could really walk: it repeats no node, uses no banned edge, begins
   at my start, doesn't go on past my end, and passes through no node without taking its required
   edges.
7. Every solution, as it's written, keeps all my order rules, and every partial path keeps them as
   far as it goes.
8. With order rules too, no solution is missed or given twice, whichever of its directions fit.
   "Impossible", "no more" and "unique" are true, whatever the budgets.
9. Whenever I'm given a partial path to my end, its last node is my end. Rules 6 and 7 hold for it.
10. Asking for that path takes no steps, and changes neither the solutions nor their order.
11. No partial path, of either kind, makes a move that leaves one of its two nodes with more
    required edges than it could still take.

## Other rules that a user would notice
- Rules that contradict each other make a problem impossible, and aren't an error. Examples are an
  edge that's both required and banned, and a path of several nodes whose start is its end.
- A circle of "before" rules (including a node before itself), two nodes at one position and one
  node at two positions are found impossible within one step, however large the graph.
- Banning an edge that isn't in the graph does nothing. An edge or a rule that's repeated counts
  once.
- An edge from a node to itself is only ever used by the loop of a one-node graph, which needs it.
- Two nodes have a loop only in a directed graph, with an edge each way.
- A graph with no nodes has one path, which is empty, and no loop.
- A loop is written from `start`, or else from node 0, and doesn't repeat that node at its end. An
  undirected one sets off toward the lower of that node's two neighbors on it.
- An undirected path with neither endpoint given is written from its lower end.
- Such a path, or an undirected loop, is a solution if either direction keeps all the order rules.
  If only one does, it's written that way, whatever the last two rules say. If both do, it counts
  once.
- The same problem always gives its solutions in the same order, whatever the budgets.
- The ordinary partial path never gets shorter from one call to the next. It needn't reach `end`,
  and if `start` may come first but no move from it keeps the rules, it's just that node.
- A partial path needn't be the longest that exists. It's grown greedily, and asking more often can
  give a longer one.
- A partial path's first node is at position 0. It holds no node away from its given position, fills
  no position that's given to another node, and holds no node unless all that must come before it
  are earlier in the path. If no node may come first, the ordinary one is empty, even with a start,
  and there's none to the end.
- Besides a move of a partial path, the node that it leaves could still take one edge in, and the
  node that it enters one edge out. A path's start could take none, and nor could its end. A loop's
  start is like any other node.
