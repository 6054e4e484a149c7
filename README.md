# hamilton
A Stet package that searches a sparse graph for a path or a loop through every node exactly once. It
gives solutions one at a time, says whether there's only one, and otherwise offers the longest
partial path that it found. Each call has a budget, and the next call goes on from where it stopped.

Add it to your program with `stet add DIR puzzles/hamilton`, where DIR is this folder.

```stet
import puzzles/hamilton { Problem, Search }

fn main() {
  // 0 - 1 - 2
  // |   |   |
  // 3 - 4 - 5
  edges: List<(Int, Int)> = [(0, 1), (1, 2), (3, 4), (4, 5), (0, 3), (1, 4), (2, 5)]
  var search = Search(Problem { node_count: 6, edges, start: 0, required: [(0, 1)] })
  loop {
    match search.next(1_000) {
      :found(order) => Console.print("{order}")  // [0, 1, 2, 5, 4, 3]
      :paused => Console.print("still looking")
      :no_more => break
      :impossible => {
        Console.print("no solution, but you can get as far as {search.longest_partial()}")
        break
      }
    }
  }
}
```

demo/main.stet adds walls to a puzzle until it has one solution, and draws it. Build it with
`stet build demo/main.stet -o tmp/demo`.

## Problems
| Field | Meaning |
|-|-|
| `node_count`, `edges` | The nodes are 0 to `node_count - 1`, and an edge is a pair of them. |
| `is_directed` | Whether an edge only leads from its first node to its second. False by default. |
| `is_loop` | Whether a solution has to return to its first node. False by default. |
| `start`, `end` | Optional ends of a path. A loop is written from `start`, and can't have an `end`. |
| `required`, `banned` | Edges that a solution must use, and edges that it mustn't. |

A loop counts once wherever it starts. In an undirected graph, a loop or a path is also the same
solution as its reverse. NOTES.md has the small print, such as what happens with very few nodes.

## Searches
| Call | Result |
|-|-|
| `Search(problem)` | A search. It fails with a `ProblemError` for an unknown node, a required edge that isn't in the graph, a loop with an `end`, or a graph of over 2^30 nodes or 2^29 edges. |
| `next(budget)` | `:found(order)`, `:paused`, `:no_more` after the last solution, or `:impossible` if there never was one. |
| `uniqueness(budget)` | `:unique(order)`, `:several(a, b)`, `:impossible`, or `:undecided(first)` if the budget ran out, where `first` may be none. You can mix it with `next`, which still returns every solution. |
| `longest_partial()` | A solution if one was found, or else a path that keeps the rules as far as it goes. A longer one may exist. |
| `steps_taken`, `found_count`, `is_exhausted()` | How far the search has come. |

A budget counts steps. A step makes or takes back a guess and deduces what follows, in time that's
at worst about proportional to the graph's size. An easy problem needs about one step for each node.
To stop by the clock, call with a small budget in a loop. `Search(problem)` and `longest_partial()`
take no budget, and run in about linear time.

## How it searches
Every problem is recast as an undirected loop (layout.stet). The search keeps any edge that a node
can't do without, and drops any that would close a loop early (board.stet). It abandons a branch
that cuts the graph apart (cuts.stet), or where the nodes can't all get two edges, as on a
checkerboard with too many black squares (balance.stet).

The problem is NP-complete, so some graphs will outlast any budget. These times are from
bench/main.stet, on one core:

| Problem | Time |
|-|-|
| A knight's loop on boards 8 to 80 wide | 15 ms on average |
| A loop in a random graph of 10,000 nodes, with three edges at each | 0.1 s |
| Whether a 60 by 60 maze has one solution | 0.1 s |
| All 301,384 loops on a 9 by 6 grid | 0.5 s |
| A loop on a 1,000 by 1,000 grid | 5 s, in about 500 MB |

## What's proved, and what's tested
**Checked on every call:** each solution from `next` or `uniqueness` visits every node exactly once,
moves only along the graph's edges, has the endpoints that were asked for, and uses every required
edge and no banned one. It's proved that the check tests exactly that, and that no solution is
returned without it. If a bug in the search ever failed the check, the call would panic.

**Proved:** a call takes no more steps than its budget, and only pauses once it has used them all.
`:impossible`, `:no_more` and `:unique` are only said when the search has no branch left to try,
never because the budget ran out. That its pruning cuts off no solution is only tested.

**Only tested:** that no solution is missed or repeated, that pausing changes none, and all that's
said of partial paths. The tests compare the search with a brute-force solver on every undirected
graph of up to five nodes, every directed one of up to four, and random problems of up to 18. They
also compare it with published counts for grids, knight's tours and other graphs.
