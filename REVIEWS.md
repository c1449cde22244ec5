# Reviews

## 2027-01-09, at cd88088
I found no wrong score, false bound, wrongly added barrier or panic. I did find three bugs, all under a limit on cost. In each, `is_best()` is rightly false with the default steps.

**What I tried,** through a caller of my own:
- 2.1 million random calls on up to 14 nodes, against trying every connected set. They mixed barriers, limits, a node to include, zero scores and costs, the largest amounts and any steps. Each was run again with its edges shuffled and repeated. All agreed.
- Rows of up to 100,000 nodes under a limit, against a sliding window. No bound was false, and every patch was within 0.01% of the best.
- Rings, ladders, trees, stars, dense graphs, checkerboards, plateaus and maps with known hot spots. Maps of a million cells with barriers took at most 18 s and 610 MB.
- Changing one argument at a time: the barrier, the limit, the unit of cost and the unit of score.

Each grid below joins a cell to the four beside it, and numbers rows and columns from 0.

### Bugs, worst first
**1. Under a limit, a barrier can hide the best hot spot, though it's nowhere near it.**
- Input: a grid of 300 by 300, where each cell costs 1. Column 10 scores -1,000, and the cell in row 5, column 5 scores 500. In rows 0 to 9, columns 290 to 299 score 9. In rows 150 to 299, columns 11 to 299 score 5. Every other cell scores -30. Call `find_patch_within(map, 100, Options { max_node_loss: 999 })`.
- Right answer: the square of 9s, which scores 900, costs 100 and has no barrier. With the option left out, that very square comes back, in 0.1 s with `max_steps: 0`. Barring a column that it doesn't touch shouldn't lose it.
- What it did: it returned the lone cell, which scores 500, with a bound of 993. Twenty times the steps gave the same in 34 s, and with unlimited steps I stopped it after 8 minutes. If you ask for two patches, the square comes second.
- It isn't down to ties: with up to 1 added to or taken from each 9 and 5 at random, it found 593 with the option and 905 without. It also returns 500 with no option, if column 10's edges are removed, so a map with an island has the same trouble.

**2. If every node has the same cost, a limit that isn't a multiple of it stalls the search.**
- Input: the map of the ticket's case 7 with no option, where each cell costs 100, and the limit is 5,050.
- Right answer: 450, called best, at once. Just the same sets fit as with a limit of 5,000, which gives that in 24 ms.
- What it did: it used up the default steps, and left 450 under a bound of 454. With unlimited steps I stopped it after 5 minutes.
- A small case: a grid of 7 by 7, where each cell scores 10 and costs 3. A limit of 48 gives 160, called best, in under 1 ms. A limit of 49 leaves 160 under 163, and with unlimited steps I stopped it after 200 s. A random grid of 20 by 20, with cells that cost 100, took 28 ms at 3,000 and over 20 s at 3,099.

**3. Under a limit, scaling up the scores can stall the search on a plateau.**
- Input: a grid of 300 by 300, where each cell scores 1,000,000 and costs 1, and the limit is 30. The notes tell callers to scale fractions, and this is 1.0 to six places.
- Right answer: 30,000,000, called best, at once, since no 30 cells can score more. With scores of 1, it says so in 0.2 s.
- What it did: it used up the default steps, and gave a bound of 30,000,631. With unlimited steps I stopped it after 3 minutes. Noisy maps weren't affected.

### For the owner to decide
These are gaps that README.md or NOTES.md names, and that could hurt a user.
- **A barrier that must be included is a bridge.** On case 7's map at 49, including the motorway's cell in row 50 gives the whole patch of 570 cells, on both sides of the motorway. Including its cell in row 0 gives 670 cells, also on both sides. Nothing in the result says so, and it's the kind of patch that the ticket calls unmanageable.
- **One kind of older program no longer compiles,** though the ticket says that they all do. `Options { must_include, max_steps } = options` is refused with `fields-left`.
- **A limit between two sizes of patch leaves a wide gap.** On a grid of 300 by 300 with four squares of 100 cells that score 9, and 0 elsewhere, a limit of 150 left 900 under a bound of 1,191. A caller can't tell that from bug 1, where the patch really is poor.
- **Barriers split a map into many patches, and each costs a whole search.** Listing all 11,169 patches of a noisy map of 90,000 cells, with the option at 0, took 18 s.
