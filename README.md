# hamilton
This Stet package searches a sparse graph for a path or a loop that visits every node exactly once.
It's for puzzle makers and sequence planners, who have a few legal moves from each position and must
use every position. You give it the graph and your rules. It gives you solutions one at a time, says
whether there's only one, and otherwise offers the longest partial path that it found. Each call has
a budget of steps, and the next call goes on from where it stopped.

It's proved that no solution is missed or repeated, and every solution is checked against your rules
before you get it. How soon a search finishes is only tested, and some graphs outlast any budget.
[What's proved, and what's tested](#whats-proved-and-whats-tested) and [Limits](#limits) say more.

## A first search
Make a program and add the package to it, where DIR is this folder:

```sh
stet new my_puzzle tool empty
cd my_puzzle
stet add DIR puzzles/hamilton
```

Put this in src/main.stet. It lists the paths from node 0 that use the edge from 0 to 1.

```stet
import puzzles/hamilton { Problem, Search }

fn main() {
  // 0 - 1 - 2
  // |   |   |
  // 3 - 4 - 5
  edges: List<(Int, Int)> = [(0, 1), (1, 2), (3, 4), (4, 5), (0, 3), (1, 4), (2, 5)]
  var search = Search(Problem { node_count: 6, edges, start: 0, required: [(0, 1)] })
  loop {
    match search.next(1_000) {
      :found(order) => Console.print("{order}")  // [0, 1, 2, 5, 4, 3]
      :paused => Console.print("still looking")
      :no_more => break
      :impossible => {
        Console.print("no solution, but you can get as far as {search.longest_partial()}")
        break
      }
    }
  }
}
```

`stet run src/main.stet` then prints `[0, 1, 2, 5, 4, 3]`, which is the only such path.

For a longer example, run `stet run demo/main.stet` in this folder. It adds walls to a puzzle until
that has one solution, and draws it.

## Problems
A `Problem` holds the graph and your rules. Only `node_count` and `edges` have to be given.

| Field | Meaning |
|-|-|
| `node_count`, `edges` | The nodes are 0 to `node_count - 1`, and an edge is a pair of them. |
| `is_directed` | Whether an edge only leads from its first node to its second. False by default. |
| `is_loop` | Whether a solution has to return to its first node. False by default. |
| `start`, `end` | Optional ends of a path. A loop is written from `start`, and can't have an `end`. |
| `required`, `banned` | Edges that a solution must use, and edges that it mustn't. |
| `positions` | Pairs of a node and the position that it's at. A solution's first node is at position 0. |
| `before` | Pairs of nodes, whose first comes before the second, though not necessarily just before. |

A loop counts once wherever it starts. In an undirected graph, a loop or a path is also the same
solution as its reverse. Rules that contradict each other aren't an error, but make a problem
impossible. NOTES.md has the small print, such as what happens with very few nodes.

## Searches
`Search(problem)` begins a search. It fails with a `ProblemError` for any of six mistakes: an
unknown node, a required edge that isn't in the graph, a position outside 0 to `node_count - 1`, a
loop with an `end`, a loop with order rules and no `start`, or a graph that's [too large](#limits).

| Call | Result |
|-|-|
| `next(budget)` | `:found(order)`, `:paused`, `:no_more` after the last solution, or `:impossible` if there never was one. |
| `uniqueness(budget)` | `:unique(order)`, `:several(a, b)`, `:impossible`, or `:undecided(first)` if the budget ran out, where `first` may be none. You can mix it with `next`, which still returns every solution. |
| `longest_partial()` | A solution if one was found, or else a path that keeps the rules as far as it goes, from position 0. It's empty if no node may come first. A longer one may exist. |
| `partial_to_end()` | A partial path that finishes at `end`, or none. None doesn't mean that `end` can't be reached. |
| `steps_taken`, `found_count`, `is_exhausted()` | How far the search has come. |

A budget counts steps. A step makes or takes back a guess and deduces what follows, and an easy
problem needs about one for each node. To stop by the clock, call with a small budget in a loop.

## What's proved, and what's tested
The proofs cover calls that return, so they don't rule out a panic, or running out of memory.

**Proved:**
- No solution is missed. `:impossible` means that no path or loop keeps your rules, `:no_more` that
  `next` has returned every one, and `:unique` that there's no other. That holds whatever the
  budgets, however you mix the calls, and whichever directions of a solution keep your order rules.
- No solution is repeated. `next` never returns one twice, nor a rotated or reversed copy of one,
  and the two in `:several` really differ.
- A call takes no more steps than its budget, and only pauses once it has used them all.
- `Search(problem)` refuses just the problems that have one of the six mistakes listed under
  Searches, and its error names a mistake that the problem really has.
- The path from `longest_partial()` is never shorter than the last one, and is a solution once one
  has been found.
- A path from `partial_to_end()` finishes at `end`. It follows the path from `longest_partial()`,
  which is checked as below, and turns off as late as it can while keeping the same rules. It's only
  none if there's no `end`, or nowhere on that path to turn off.
- Asking for either path takes no steps, and leaves the search's place and its solutions as they
  were.
- No call runs forever, uses an index that's out of range, or overflows a sum (apart from counting
  by ones to 2^63). In a few places that's only because the code checks first, and would panic.

The proofs rely on the claims of Stet's own libraries, and on the checks below. `stet add` still
lists a few guards and loops as unproved, since its count doesn't use the claims that prove them.

**Checked on every call.** In these places unproved code proposes an answer, and a check decides.
The checks are proved to accept nothing wrong, and nothing gets past without one. If a bug ever
failed a check, the call would panic, and not give a wrong answer.
- Each solution visits every node exactly once, moves only along the graph's edges, has the
  endpoints that were asked for, uses every required edge and no banned one, keeps every order rule,
  and is written as NOTES.md says. For a graph of under two nodes, that it isn't a repeat is checked
  too.
- Each path from `longest_partial()` repeats no node, moves only along edges that aren't banned,
  begins at `start`, doesn't go on past `end`, and keeps the order rules as far as it goes. It takes
  the required edges of every node but its first and last, and leaves those two no more than they
  could still take. It's only empty if no node may come first.
- The search's own working loses no solution. That covers the branches that it abandons and the
  bridges that it keeps (barriers.stet, crowd.stet), its undirected copy of a directed graph
  (outline.stet), how soon and how late it could reach a node (ruler.stet, earliest.stet), and
  reading off a solution (layout.stet).

**Only tested:**
- That no call panics.
- That a search which is resumed often enough comes to an end, that it prunes well, and how long a
  step takes.
- That the solutions come in the same order whatever the budgets and whichever partial paths were
  asked for.
- That ends given as clues take the same steps as `start` and `end`.
- That a circle of `before` rules, two nodes at one position or one node at two is found impossible
  within one step.
- That the path from `longest_partial()` is a long one, on some kinds of graph.
- That `partial_to_end()` counts as just one call of `longest_partial()`, and how long it takes.

The tests compare the search with a brute-force solver on every undirected graph of up to five
nodes, every directed one of up to four, and random problems of up to 18, or 15 with order rules.
They also compare it with published counts for grids, knight's tours and other graphs, and run it on
random problems of up to 100 nodes.

## Order rules
`positions` and `before` are judged on a solution just as it's returned. This checks that a numbered
puzzle has only one solution:

```stet
import puzzles/hamilton { Problem, Search }

fn main() {
  // The cells    The clues
  //  0  1  2      .  .  .
  //  3  4  5      .  2  .
  //  6  7  8      .  3  0
  var edges = List<(Int, Int)>()
  for cell in 0..9 {
    if cell % 3 < 2 { edges.push((cell, cell + 1)) }
    if cell < 6 { edges.push((cell, cell + 3)) }
  }

  var search = Search(Problem { node_count: 9, edges, positions: [(8, 0), (4, 2), (7, 3)] })
  match search.uniqueness(1_000) {
    :unique(order) => Console.print("{order}")  // [8, 5, 4, 7, 6, 3, 0, 1, 2]
    :several(a, b) => Console.print("it needs a clue that tells {a} from {b}")
    :impossible => Console.print("the clues contradict each other")
    :undecided(_) => Console.print("still looking")
  }
}
```

An undirected loop, or an undirected path with neither endpoint given, is a solution if either
direction keeps all the order rules, and is written in a direction that does. A loop with order
rules needs a `start` to count from. A circle of `before` rules, two nodes at one position or one
node at two is found impossible within one step, however large the graph.

A clue for a path's first or last position takes the search just the steps that `start` or `end`
would. But only `end` gives a path to the end, and a partial path can't reach a node before its
position, even if that node is `end`.

## Partial paths
You can ask for a partial path at any time. It keeps the order rules as far as it goes, and takes
the required edges of each node that it passes through. It makes no move that leaves one of that
move's two nodes with more required edges than it could still take.

`longest_partial()` gives the ordinary partial path, which seldom finishes at `end`.
`partial_to_end()` asks for that path, and returns it if it does. Otherwise it keeps the path as far
as its last node that has an unbanned edge to `end`, and adds `end`. On the line 0-1-2-3-4-5, with
edges from 1 and 3 to the end, 6, it gives `[0, 1, 2, 3, 6]`.

That's still a partial path. If the edge 3-4 is required, it gives `[0, 1, 6]`, and if 4 has to come
before 6, it gives none. It only leaves `start`, or comes to `end`, by that node's required edge if
it has one. It also gives none if there's nowhere to turn off, and for a problem with no `end`, such
as a loop.

## Limits
**Size and memory.** A graph of over 2^30 nodes or 2^29 edges is refused, but memory runs out long
before that. A graph takes hundreds of bytes for each node, and ten million nodes take 2.5 GB even
with no edges.

**The time of a call.** At worst, a step takes time that's about proportional to the size of the
graph and its rules. With order rules, the slowest step on a large graph takes about three times as
long, and a step in a 9 by 9 numbered puzzle takes about 30 microseconds. `Search(problem)`,
`longest_partial()` and `partial_to_end()` take no budget, and run in about linear time.

**The time of a search.** These times are from bench/main.stet, on one core:

| Problem | Time |
|-|-|
| A knight's loop on boards 8 to 80 wide | 15 ms on average |
| A loop in a random graph of 10,000 nodes, with three edges at each | 0.1 s |
| Whether a 60 by 60 maze has one solution | 0.1 s |
| Whether a 12 by 12 grid with a tenth of its edges one-way has one solution, if it was built around a known path that they don't block | 10 ms |
| Whether a 9 by 9 Numbrix with 14 clues, or an 8 by 8 Hidato with 20, has one solution | 2 ms on average |
| Whether a 7 by 7 Zip with 10 checkpoints, or a round of 19 pickups and deliveries, has one solution | 1 ms on average |
| All 175,294 loops on a 9 by 6 grid | 0.5 s |
| A loop on a 1,000 by 1,000 grid | 5 s, in about 500 MB |
| A path on that grid with one `before` rule | 15 s |

The problem is NP-complete, so some graphs will outlast any budget, and they needn't be large:
- A 20 by 20 grid with a tenth of its edges one-way can. If the one-way edges face at random, even a
  10 by 10 grid can still be undecided after a million steps.
- So can a knight's path from an inner square of a 4 by 20 board, which is impossible.
- Order rules on a large board can stall a search too. Some 30 by 30 grids with one position or 180
  checkpoints, and some 20 by 20 with 70 clues, were unsettled after 10,000 steps.
- Where most edges of a directed graph are one-way, the search only sees a bridge that's one-way. A
  bridge is an edge that's the only way between two parts of the graph.

These problems look easy, and are slow:

| Problem | Time |
|-|-|
| Whether a directed ring of 40,000 nodes has one path, with a clue for its middle position | 4 minutes, or 0.05 s with the `start` that this implies |
| Whether a directed line of 20,000 nodes has one path, if each has another edge back to a random earlier node | 1 minute, or 0.03 s with a `start` |
| Two paths on a 4 by 25,000 grid, from a corner to its middle | Over a minute |
| A path through a row of 1,000 rooms of 4 by 4, joined by bridges | Up to about a second |
| A path on a 30 by 30 grid with each edge listed both ways, and the ends and a twentieth of a known path's moves required | Over 10 s, or under 1 s if it's undirected |
| A loop from 0 on a 10 by 10 grid, where 99 comes before 9 and 9 before 90, so that it would have to cross itself | Unsettled after 5 minutes |

**The length of a partial path.** It's grown greedily, depth first, so a longer one may exist. With
required edges or order rules, how far one can go from a node depends on how one came to it, so a
walk that backs out of a node may come to it again. The limit is 8 retries for each node, plus
300,000 divided by the problem's size, which counts its nodes, the moves that a path may make (two
for an undirected edge) and its `before` rules. That's about 800 retries on a 9 by 9 grid, where a
call takes a few milliseconds.

So a path can still stop at a rule that isn't at fault, if few of the ways to that rule keep it. In
100 puzzles of 9 by 9 with 14 right clues and a wrong one for the last position, where 79 nodes can
be walked, the median path had 68 and the shortest 28. On a 40 by 40 grid, a first clue at position
10 or 30 is sometimes missed altogether.

**The path to the end.** `partial_to_end()` only turns off from the ordinary partial path, and looks
for no other way there. So none doesn't mean that the end can't be reached, and the path may be
shorter than it was the last time, or may be gone.

## How it searches
The rest of this page is for someone who changes the package.

Every problem is recast as an undirected loop (layout.stet). The search keeps any edge that a node
can't do without, and drops any that would close a loop early (board.stet). It abandons a branch
that cuts the graph apart (cuts.stet), or where the nodes can't all get two edges, as on a
checkerboard with too many black squares (balance.stet). Before it guesses, it keeps each bridge
(cuts.stet). Where most edges of a directed graph go both ways, it settles which are used before it
settles their directions (outline.stet). After a long run of dead ends, it begins again where they
happened (patience.stet).

Clues for a path's first and last positions are searched as its ends (clues.stet). With other order
rules it also works out how soon and how late it could come to each part of the graph
(earliest.stet, windows.stet), and between given positions, where it could be at each move
(layers.stet). It drops the edges that it would never be in time for (timekeeper.stet).

A partial path begins as the longest stretch that the search has drawn (progress.stet). It's grown
by a walk (walker.stet) along the moves that the rules allow (moves.stet), and may then be cut back
to turn off for the end (turn_off.stet).

## How the proof goes
The claims are in hamilton.stet, and the terms that they use are defined in problem.stet,
solution.stet, order_rules.stet, spelling.stet, partial_path.stet and turn_off.stet.

1. A board always shows just what its history of kept and dropped links leads to, so undoing leaves
   no trace (proofs/sketch.stet, proofs/board.stet).
2. Deduction loses no loop that the board allowed (proofs/tour.stet, proofs/chains.stet), and a
   board that's given up on allows none (crowd.stet, proofs/barriers.stet). Every loop uses each
   bridge (proofs/barriers.stet).
3. A loop on a directed board casts one on its outline, so what's deduced on either holds for both
   (proofs/outline.stet, drawing.stet).
4. A link that's dropped for the order rules is on no loop that keeps them (proofs/ruler.stet,
   proofs/earliest.stet, proofs/layers.stet).
5. So the engine comes once to each loop on its board that keeps them (proofs/engine.stet).
6. Each solution is such a loop, and a finished board allows that of one solution only
   (clues.stet, proofs/rings.stet, proofs/layout.stet).
7. So each solution has either been found, once, or is still ahead (proofs/hamilton.stet).

A new way to choose guesses needs no proof. A new pruning rule has to prove `board.is_hopeless()`.
A program that imports the package proves some of this again, which takes under a minute the
first time. After you change a proof, run slow/import.sh to see that it still can.
