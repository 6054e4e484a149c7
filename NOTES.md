# Notes

## Rules that must always hold
1. Every solution visits each node exactly once, along the graph's edges, between my endpoints. It
   uses all my required edges and none of my banned ones, and as it's written, it keeps all my order
   rules.
2. I never get a solution twice, whether from another starting point or reversed in an undirected
   graph, and none is missed. So "impossible", "no more" and "unique" are true when I'm told them,
   whatever the budgets, and whichever directions of a solution keep my order rules.
3. Running out of budget is never reported as impossibility. The same problem always gives the same
   solutions in the same order, whatever the budgets and whichever partial paths I ask for. Asking
   for one takes no steps.
4. A partial path, of either kind, is one that I could really walk:
   - It repeats no node, moves only along edges that aren't banned, begins at my start, and doesn't
     go on past my end. A path to my end has that as its last node.
   - It keeps my order rules as far as it goes, with its first node at position 0. So it holds no
     node away from its given position, fills no position that's given to another node, and holds no
     node unless all that must come before it are earlier in the path.
   - It passes through no node without taking its required edges.
   - No move leaves one of its two nodes with more required edges than it could still take. Besides
     the move, the node that it leaves could take one edge in, and the node that it enters one edge
     out. A path's start could take none, and nor could its end. A node that a clue puts first or
     last on a path is treated like the start or the end. A loop's start is like any other node.

## Other rules that a user would notice
- An edge that's both required and banned makes a problem impossible, and so does a path of several
  nodes whose start is its end. Neither is an error.
- A node that has to come before itself counts as a circle of "before" rules.
- Banning an edge that isn't in the graph does nothing. An edge or a rule that's repeated counts
  once.
- An edge from a node to itself is only ever used by the loop of a one-node graph, which needs it.
- Two nodes have a loop only in a directed graph, with an edge each way.
- A graph with no nodes has one path, which is empty, and no loop.
- A loop with no `start` is written from node 0. No loop repeats its first node at its end.
- Where both directions keep the order rules, an undirected loop sets off toward the lower of its
  first node's two neighbors, and an undirected path with neither endpoint given is written from its
  lower end.
- If `start` may come first but no move from it keeps the rules, the ordinary partial path is just
  that node. If no node may come first, that path is empty even with a `start`, and there's none to
  the end.
- Asking for a partial path more often can give a longer one.
