# Reviews

## 2027-01-08, at dd45807
**No bug found:** no wrong solution, wrong verdict, broken partial path or panic.

### What I tried
All through a separate caller, judged by a model written from SPEC.md and NOTES.md. Grids are
numbered row by row from 0.
- 800,000 random problems of up to 9 nodes against brute force, and 115,000 of up to 50 nodes. They
  mixed every kind of rule, self-edges and repeated edges. Each ran twice, with other budgets, once
  asking for both partial paths at every pause and once mixing in `uniqueness`.
- 40,000 contradictions among order rules, each found within one step, and the room that a partial
  path leaves for required edges, on 27,000 problems.
- Puzzles built from a known path, up to 12 by 12, and every pair of endpoints on five small boards.
- Stars, wheels, rings, trees, acyclic graphs and strips of up to 100,000 nodes, also renumbered.
- The same problem said in two ways, no nodes, the extremes of Int, and a budget of 2^56.

### For the owner to decide
These are gaps that README.md or NOTES.md names, and that could hurt a user. The worst comes first.

1. **A path to the end can skip a required edge of the start or of the end.** With the edges 0-1, 1-2
   and 0-3, from 0 to 3, requiring 0-1, `partial_to_end()` gives `[0, 3]`. In the ticket's case 1
   with a node 7 and a required edge 7-6, it gives `[0, 1, 2, 3, 6]`. The ticket asks for both. But a
   required edge of any other node on the path is kept, against the ticket, so a planner may expect
   these to be. Should they give none?
2. **A numbered puzzle's partial path can be of no use.** A 4 by 4 grid with
   `positions: [(0, 2), (7, 15)]` is impossible, and gives `[3, 2]`, which doesn't reach the first
   clue. `[2, 1, 0, 4, 8, 12, 13, 14, 15, 11, 10, 9, 5, 6]` keeps the rules. In 200 puzzles of 9 by 9
   with one wrong clue, for the last position, the middle result had 18 nodes where 79 can be walked.
3. **One order rule can turn an easy problem into minutes of work.**
   - A directed ring of 40,000 nodes, as a path with `positions: [(0, 20_000)]`, takes 230 s to show
     that it has one solution. Said as `start: 20_000`, it takes 0.05 s. The time is quadratic.
   - A 16 by 16 grid with `positions: [(0, 0), (17, 255)]` takes 22 s to be found impossible. Given
     as `start` and `end`, such ends take one step, even at 20 by 20.
   - The board needn't be large. A loop from 0 on a 10 by 10 grid, with
     `before: [(99, 9), (9, 90)]`, would have to cross itself. It was still paused after five minutes.
4. **So can a long strip, or required edges in a directed graph.** A 4 by 25,000 grid from 0 to
   50,001 takes 78 s to give two solutions. A 30 by 30 grid with each edge listed both ways, and with
   the ends and a twentieth of the moves of a known path required, had given none after 10 s.
   Undirected, it takes under a second.
5. **Pinning the end's position can lose the path to it.** The ticket's case 1 with
   `positions: [(6, 6)]`, which only repeats `end`, gives none in place of `[0, 1, 2, 3, 6]`.
6. **Memory runs out long before `:too_large`.** Ten million nodes with no edges take 2.5 GB, so
   the 2^30 that are allowed would take about 270 GB. I didn't try that.
