# Reviews

## 2027-01-08, at dd45807
**No bug found:** no wrong solution, wrong verdict, broken partial path or panic.

### What I tried
All through a separate caller, judged by a model written from SPEC.md and NOTES.md. Grids are
numbered row by row from 0.
- 800,000 random problems of up to 9 nodes against brute force, and 115,000 of up to 50 nodes. They
  mixed every kind of rule, self-edges and repeated edges. Each ran twice, with other budgets, once
  asking for both partial paths at every pause and once mixing in `uniqueness`.
- 40,000 contradictions among order rules, each found within one step, and the room that a partial
  path leaves for required edges, on 27,000 problems.
- Puzzles built from a known path, up to 12 by 12, and every pair of endpoints on five small boards.
- Stars, wheels, rings, trees, acyclic graphs and strips of up to 100,000 nodes, also renumbered.
- The same problem said in two ways, no nodes, the extremes of Int, and a budget of 2^56.

### For the owner to decide
These are gaps that README.md or NOTES.md names, and that could hurt a user. The worst comes first.

1. **A path to the end can skip a required edge of the start or of the end.** With the edges 0-1, 1-2
   and 0-3, from 0 to 3, requiring 0-1, `partial_to_end()` gives `[0, 3]`. In the ticket's case 1
   with a node 7 and a required edge 7-6, it gives `[0, 1, 2, 3, 6]`. The ticket asks for both. But a
   required edge of any other node on the path is kept, against the ticket, so a planner may expect
   these to be. Should they give none?
2. **A numbered puzzle's partial path can be of no use.** A 4 by 4 grid with
   `positions: [(0, 2), (7, 15)]` is impossible, and gives `[3, 2]`, which doesn't reach the first
   clue. `[2, 1, 0, 4, 8, 12, 13, 14, 15, 11, 10, 9, 5, 6]` keeps the rules. In 200 puzzles of 9 by 9
   with one wrong clue, for the last position, the middle result had 18 nodes where 79 can be walked.
3. **One order rule can turn an easy problem into minutes of work.**
   - A directed ring of 40,000 nodes, as a path with `positions: [(0, 20_000)]`, takes 230 s to show
     that it has one solution. Said as `start: 20_000`, it takes 0.05 s. The time is quadratic.
   - A 16 by 16 grid with `positions: [(0, 0), (17, 255)]` takes 22 s to be found impossible. Given
     as `start` and `end`, such ends take one step, even at 20 by 20.
   - The board needn't be large. A loop from 0 on a 10 by 10 grid, with
     `before: [(99, 9), (9, 90)]`, would have to cross itself. It was still paused after five minutes.
4. **So can a long strip, or required edges in a directed graph.** A 4 by 25,000 grid from 0 to
   50,001 takes 78 s to give two solutions. A 30 by 30 grid with each edge listed both ways, and with
   the ends and a twentieth of the moves of a known path required, had given none after 10 s.
   Undirected, it takes under a second.
5. **Pinning the end's position can lose the path to it.** The ticket's case 1 with
   `positions: [(6, 6)]`, which only repeats `end`, gives none in place of `[0, 1, 2, 3, 6]`.
6. **Memory runs out long before `:too_large`.** Ten million nodes with no edges take 2.5 GB, so
   the 2^30 that are allowed would take about 270 GB. I didn't try that.

## 2027-01-08, at 1d0d5b9
**Two bugs: a slow verdict, and a wrong number in README.md.** I saw no wrong solution, wrong
verdict, broken partial path or panic.

### Bugs
1. **Three rooms in a row take nearly four minutes, where a millisecond would do.**
   - Input: an undirected path with no endpoints and no rules, on a grid 90 wide and 30 high,
     numbered row by row from 0. Walls make three rooms of 30 by 30: leave out every edge from column
     29 to 30 and from 59 to 60, except for the two doors, 29-30 and 689-690.
   - Right answer: `:impossible`, in seconds at most. Each door is the only edge between two parts of
     the graph, so every path uses it, and SPEC.md says that the package deduces forced edges and
     prunes by connectivity. The middle room then has to be covered from 30 to 689, which are on the
     same color. With the two doors in `required`, which rules out no path, the package says so in
     one step and 1 ms.
   - What it did: `:impossible` after 1,215,350 steps, in 222 s and 234 s on two runs. With doors in
     the same rows, rooms of 20 by 20 take 16 s, or 37 s with each edge listed both ways. Giving a
     `start` of 0 cuts the 222 s to 0.5 s.
   - README.md warns in general that some graphs outlast any budget. I count this one since the
     deduction is one that SPEC.md describes, and since such maps are ordinary: 101 of 160 random
     rows of three to five rooms, 8 to 24 cells on a side, were unsettled after 2 s. I saw no
     solvable one stall.
2. **README.md's table of times has "All 301,384 loops on a 9 by 6 grid".**
   - Input: that grid, as a loop, calling `next` until `:no_more`.
   - Right answer: 175,294, by a separate count that goes a cell at a time. 301,384 is the number
     for 8 by 7.
   - What it did: the search rightly gives 175,294, so a user who checks it against README.md will
     think that it misses solutions. bench/main.stet prints the same wrong number as its label.

### What I tried
All through programs that import the package, on what the last review left out.
- 8,000 problems of up to 1,000 nodes, built around a known path or loop with every kind of rule,
  and about half of them then spoiled. Each ran with two budgets, and a model judged the solutions
  and both partial paths.
- Today's package against the ones from before the last two tickets (08af808 and 3a10d9d), on 4,000
  problems each. The solutions, their order, the steps and the partial paths were all the same.
- Hypercubes, de Bruijn graphs, permutations, tori, king's and triangular boards, 13,500 grids with
  holes, rooms, one-way stages, a complete graph of 1,000 nodes, and half a million order rules.
- Every loop on five grids, against a separate count. The 4,638,576 on 8 by 8 ran in 14 MB.
- Copying a search at every step and finishing the copy, four searches in tasks, each error's text,
  the demo, the benchmark and slow/import.sh.

### For the owner to decide
1. **One required edge or `before` rule can make the partial path useless too.** README.md only
   warns of that for `positions`. Take 1,001 nodes, the line 0-1-…-999, the edges 0-2 and 1-4, and
   `start: 0`. With `required: [(3, 4)]`, or with `before: [(3, 5)]`, `longest_partial()` gives
   `[0, 2, 1, 4, 3]`, though the whole line of 1,000 nodes keeps the rules.
2. **Leaving out `start` can cost a minute in a directed graph.** A line of 20,000 nodes, each with
   one more edge back to a random earlier node, took 68 s to show that it has one path. With
   `start: 0` it takes 0.03 s.
