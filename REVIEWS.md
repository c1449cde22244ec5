# Reviews

## 2027-01-09, at cd88088
I found no wrong score, false bound, wrongly added barrier or panic. I did find three bugs, all under a limit on cost. In each, `is_best()` is rightly false with the default steps.

**What I tried,** through a caller of my own:
- 2.1 million random calls on up to 14 nodes, against trying every connected set. They mixed barriers, limits, a node to include, zero scores and costs, the largest amounts and any steps. Each was run again with its edges shuffled and repeated. All agreed.
- Rows of up to 100,000 nodes under a limit, against a sliding window. No bound was false, and every patch was within 0.01% of the best.
- Rings, ladders, trees, stars, dense graphs, checkerboards, plateaus and maps with known hot spots. Maps of a million cells with barriers took at most 18 s and 610 MB.
- Changing one argument at a time: the barrier, the limit, the unit of cost and the unit of score.

Each grid below joins a cell to the four beside it, and numbers rows and columns from 0.

### Bugs, worst first
**1. Under a limit, a barrier can hide the best hot spot, though it's nowhere near it.**
- Input: a grid of 300 by 300, where each cell costs 1. Column 10 scores -1,000, and the cell in row 5, column 5 scores 500. In rows 0 to 9, columns 290 to 299 score 9. In rows 150 to 299, columns 11 to 299 score 5. Every other cell scores -30. Call `find_patch_within(map, 100, Options { max_node_loss: 999 })`.
- Right answer: the square of 9s, which scores 900, costs 100 and has no barrier. With the option left out, that very square comes back, in 0.1 s with `max_steps: 0`. Barring a column that it doesn't touch shouldn't lose it.
- What it did: it returned the lone cell, which scores 500, with a bound of 993. Twenty times the steps gave the same in 34 s, and with unlimited steps I stopped it after 8 minutes. If you ask for two patches, the square comes second.
- It isn't down to ties: with up to 1 added to or taken from each 9 and 5 at random, it found 593 with the option and 905 without. It also returns 500 with no option, if column 10's edges are removed, so a map with an island has the same trouble.

**2. If every node has the same cost, a limit that isn't a multiple of it stalls the search.**
- Input: the map of the ticket's case 7 with no option, where each cell costs 100, and the limit is 5,050.
- Right answer: 450, called best, at once. Just the same sets fit as with a limit of 5,000, which gives that in 24 ms.
- What it did: it used up the default steps, and left 450 under a bound of 454. With unlimited steps I stopped it after 5 minutes.
- A small case: a grid of 7 by 7, where each cell scores 10 and costs 3. A limit of 48 gives 160, called best, in under 1 ms. A limit of 49 leaves 160 under 163, and with unlimited steps I stopped it after 200 s. A random grid of 20 by 20, with cells that cost 100, took 28 ms at 3,000 and over 20 s at 3,099.

**3. Under a limit, scaling up the scores can stall the search on a plateau.**
- Input: a grid of 300 by 300, where each cell scores 1,000,000 and costs 1, and the limit is 30. The notes tell callers to scale fractions, and this is 1.0 to six places.
- Right answer: 30,000,000, called best, at once, since no 30 cells can score more. With scores of 1, it says so in 0.2 s.
- What it did: it used up the default steps, and gave a bound of 30,000,631. With unlimited steps I stopped it after 3 minutes. Noisy maps weren't affected.

### For the owner to decide
These are gaps that README.md or NOTES.md names, and that could hurt a user.
- **A barrier that must be included is a bridge.** On case 7's map at 49, including the motorway's cell in row 50 gives the whole patch of 570 cells, on both sides of the motorway. Including its cell in row 0 gives 670 cells, also on both sides. Nothing in the result says so, and it's the kind of patch that the ticket calls unmanageable.
- **One kind of older program no longer compiles,** though the ticket says that they all do. `Options { must_include, max_steps } = options` is refused with `fields-left`.
- **A limit between two sizes of patch leaves a wide gap.** On a grid of 300 by 300 with four squares of 100 cells that score 9, and 0 elsewhere, a limit of 150 left 900 under a bound of 1,191. A caller can't tell that from bug 1, where the patch really is poor.
- **Barriers split a map into many patches, and each costs a whole search.** Listing all 11,169 patches of a noisy map of 90,000 cells, with the option at 0, took 18 s.

## 2027-01-09, a second look, at f73a74d
I found no wrong score, false bound or panic. I found four more bugs, where the patch is far too poor or the search far too slow. In each, `is_best()` is rightly false with the default steps. The code hasn't changed since the review above, so its bugs are still open.

**What I tried,** through a caller of my own:
- 200,000 random networks of 16 to 400 nodes, with and without a limit. They mixed barriers, a node to include, zero scores and costs, amounts of any size and few steps. None panicked. With no limit, reversing and repeating the edges changed no patch.
- 240 maps, road networks, trees and graphs with hubs, of up to 40,000 nodes, many with uneven costs. I set the limit to a known patch's cost, raised it, and included a node of a known patch. No answer was 7% short of the known one.
- Maps of hills and squares with a node to include and a limit, against walking to a cell and growing greedily from there.
- Many hubs that share their gains, chains of small maps, knapsacks, free nodes, one huge score among small ones, and limits of up to all but one of a million cells.
- README.md's three examples, in a new project after `stet add`. They print what it says.

Grids are joined and numbered as above, and every node costs 1.

### Bugs, worst first
**1. With a limit and a node to include, a far hot spot hides a better one that's near.**
- Input: a grid of 300 by 300 with two hills, where a distance is rows plus columns. A cell scores the highest of -1, 10 × (10 - its distance from row 180, column 110), and 5 × (50 - its distance from row 230, column 240). Call `find_patch_within(map, 150, Options { must_include: 45150 })`, which includes row 150, column 150.
- Right answer: at least 4,890. With the second hill left out, a patch of 4,890 comes back in 65 ms and is called best. Adding that hill lowers no score, and changes none in that patch.
- What it did: it headed for the far hill, and returned 2,055 under a bound of 12,376. Twenty times the steps found 4,890 in 26 s, and with unlimited steps I stopped it after 4 minutes.
- README.md warns of a wide gap here, but in its example the bound is loose and the patch is within 7% of the best. This patch has 42% of it at most. Of 300 random maps with two hills, four were over 20% short.

**2. Under a limit, ten hubs that share their gains leave a patch of one node.**
- Input: nodes 0 to 9 score -10,000. Nodes 10 to 20,009 score 1, and each is joined to all of the first ten. The limit is 15,000.
- Right answer: 4,999, from any one hub and 14,999 gains. With eight hubs it finds that and calls it best. With no limit, it takes a hub and every gain in 0.1 s, even with `max_steps: 0`.
- What it did: after 0.8 s it returned one node, which scores 1, under a bound of 15,000. Nine or twenty hubs do the same, and so does including node 10. With 300 million steps it finds 4,999.
- The owner accepted a very poor patch for a million nodes with a costly hub, but this is 20,010 nodes.

**3. A limit that's one short of joining two gains stalls the search, and fills memory.**
- Input: a grid of 15 by 15, where two opposite corners score 1,000 and every other cell scores -1. The limit is 28.
- Right answer: 1,000, called best, at once, since joining the corners takes 29 cells. Limits of 27 and 29 are each settled in under 1 ms, and so is 28 if either corner must be included.
- What it did: it used up the default steps, and left 1,000 under a bound of 1,914. With unlimited steps I stopped it after 90 s, when it held 11.7 GB.
- A grid of 300 by 300 has the same gap at a limit of 100, if its two gains are in row and column 100, and row and column 150.

**4. With no limit, a chain of easy maps takes minutes to solve.**
- Input: 30 grids of 12 by 12, numbered one after another, where one edge joins each grid's last cell to the next one's first. Start with x = 1. For each cell in turn, set x to 48271 × x mod 2147483647, and score it x mod 211 - 140. Then set each grid's first and last cells to 1,000. The scores begin 1000, -76, 52, -58.
- Right answer: 88,728, called best, at once. Each grid alone is solved in under 1 ms, each of those patches has both corners, and they add up to that.
- What it did: the default steps left 88,707 under a bound of 88,902. Unlimited steps took 232 s, where the first 10 grids take 64 ms and the first 20 take 3 s. I stopped 40 grids after 40 s.

### For the owner to decide
- **A million nodes under a limit can need over twice the memory in README.md's table,** which gives 870 MB for the benchmark's networks. A grid of 1,000 by 1,000 where every cell scores 1 took 2.0 GB at a limit of 1,000, with the default steps. A row of a million nodes with random gains and costs took 2.4 GB.
