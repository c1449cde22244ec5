# bestpatch
Finds the connected set of nodes with the highest total score, in a graph where some scores are negative. A hot spot may be several good areas with a few bad nodes between them, and this package decides which of those are worth crossing. It returns the patch, its score and an upper bound, and then further patches that don't overlap it. You can also limit what each patch may cost, and how much a single node may lose.

Add it to a Stet program with `stet add PATH_TO_THIS_FOLDER local/bestpatch`. It needs no grants.

```stet
import local/bestpatch { Network, Options, find_patches }

fn main() {
  // Six nodes in a row. A node's number is its position among the scores.
  network = Network.new([9, -2, 6, -20, 4, -1], [(0, 1), (1, 2), (2, 3), (3, 4), (4, 5)])
  for patch in find_patches(network, 5) {
    verdict = if patch.is_best() { "the best" } else { "the best is at most {patch.upper_bound}" }
    Console.print("{patch.nodes} scores {patch.score}: {verdict}")
  }

  for patch in find_patches(network, 1, Options { must_include: 5 }) {
    Console.print("with node 5, {patch.nodes} scores {patch.score}")
  }
}
```
```text
[0, 1, 2] scores 13: the best
[4] scores 4: the best
with node 5, [4, 5] scores 3
```
demo/main.stet is a larger example, which draws the patches of an orchard.

## Limiting a patch's cost
Give each node a cost, such as its price or its area, and ask for the best patches that you can pay for. If you give none, every node costs 1. Each patch has the whole limit to itself, and a cost is never taken off a score. If every cost is a multiple of some amount, the limit works as if it were rounded down to a multiple of that amount.

```stet
import local/bestpatch { Network, find_patches_within }

fn main() {
  // There are two ways from node 0 to node 3. The one through node 1 loses less, but costs more.
  edges = [(0, 1), (1, 3), (0, 2), (2, 3)]
  network = Network.new([10, -1, -4, 9], edges).with_costs([1, 5, 2, 1])
  for max_cost in [7, 6, 3] {
    for patch in find_patches_within(network, 5, max_cost) {
      Console.print("within {max_cost}: {patch.nodes} scores {patch.score} and costs {patch.cost}")
    }
  }
}
```
```text
within 7: [0, 1, 3] scores 18 and costs 7
within 6: [0, 2, 3] scores 15 and costs 4
within 3: [0] scores 10 and costs 1
within 3: [3] scores 9 and costs 1
```

## Keeping out of deep losses
A patch will cross any loss, even a motorway, if enough lies beyond it. To stop that, set `max_node_loss` to the most that a single node may lose. A node that loses more is a *barrier*, so with 4, a score of -4 is allowed and -5 isn't. The search never adds a barrier to a patch, but may go around one.

```stet
import local/bestpatch { Network, Options, find_patches }

fn main() {
  // There are two ways from node 0 to node 4: through one deep loss, or two shallower ones.
  network = Network.new([10, -4, -3, -3, 9], [(0, 1), (1, 4), (0, 2), (2, 3), (3, 4)])
  for max_node_loss in [4, 3, 2] {
    for patch in find_patches(network, 5, Options { max_node_loss }) {
      Console.print("at {max_node_loss}: {patch.nodes} scores {patch.score}")
    }
  }
}
```
```text
at 4: [0, 1, 4] scores 15
at 3: [0, 2, 3, 4] scores 13
at 2: [0] scores 10
at 2: [4] scores 9
```
If the node that must be included is a barrier, the first patch still has it, and may spread from it on any side. It has no other barrier.

## Calls
| Call | What it does |
|-|-|
| `Network.new(scores, edges)` | Makes an undirected graph with an Int score on each node. It fails if an edge names a node that isn't there, if the scores without their signs add up to more than an Int holds, or if there are over 2^30 nodes or 2^29 edges. |
| `network.with_costs(costs)` | Returns the network with a cost of 0 or more on each node. It fails with a `CostError`, which is `:wrong_count`, `:negative_cost(node)`, or `:costs_too_large` if they add up to more than an Int holds. |
| `find_patch(network, options)` | Returns the first patch, or none if there's no node to choose: the network is empty, or it's all barriers and none must be included. |
| `find_patches(network, count, options)` | Returns up to `count` patches. Each further one comes from a new search of the nodes that are left, until none of those has a positive score. |
| `find_patch_within(network, max_cost, options)`, `find_patches_within(network, count, max_cost, options)` | The same, among the sets that fit, which are those that cost `max_cost` or less. There's no patch if no node that may be chosen fits, and further ones end when no gain that fits is left. They fail with a `LimitError`, which is `:negative_limit`, or `:too_costly(node)` if the node that must be included doesn't fit. |
| `patch.nodes`, `patch.score`, `patch.cost` | The patch's nodes in ascending order, and the sums of their scores and of their costs. |
| `patch.upper_bound` | A score that no other choice for this patch beats. For a further patch, the choices are those that avoid the earlier ones. Under a limit, they're those that fit. A set that needs the search to add a barrier is never a choice. |
| `patch.is_best()` | Whether the score meets the bound. |

The options may be left out.
- `must_include` is a node that the first patch has to have, whatever it loses. Its cost counts toward a limit. The call fails if there's no such node.
- `max_steps` limits the search for each patch. The default of 200 million is a few seconds' work. The first round is always finished, however low the limit. `Int.max_value()` searches until the patch is the best, which on a hard network may be until memory runs out.
- `max_node_loss` makes a barrier of each node whose score is negative and that loses more than this. It works with or without a limit on cost, and changes no node's score or cost. A value below 0 works as 0, and no value is refused. If you leave it out, there are no barriers.

**Look at `is_best()`.** The problem is NP-hard, so a large or tangled network can use up its steps. You then get the best patch that was found, and the bound says how much more there could be. That can happen at any size: a tangle of 128 nodes was left at 66 with a bound of 115.

**A patch can still be poor** in these places, and then its bound is far above it.
- On a large map with a costly hub that loses less than all the gains together. A million cells with such a hub gave 6,644, and ten times the default steps gave 156,294. A node that loses more than all the gains is set aside, and does no harm.
- Under a limit, where the best patch strings several small hot spots together, and a richer one is too far off or too large to pay. Of 210 maps with a node to include and a far hot spot, one was over a tenth short of the best that we know, at 2,697 against 3,790.
- Under a limit, where the best patch needs several out of many hubs. They're chosen one at a time, by the gains right beside them.

**Under a limit, a good patch can have a loose bound,** and the search then uses up its steps.
- The limit may fall just short of something rich, such as a hot spot that's far from the node that must be included. One such patch scores 4,890 under a bound of 11,974.
- Many hubs may share their gains. With ten, a best patch of 4,999 is left under a bound of 15,000.
- A great many sets may tie just under the bound. On a plateau of 49 cells that score 10 and cost 3, where one costs 4, a limit of 50 leaves 160 under 166. A plateau of scores in the millions also leaves a small gap.

**Ask for only the patches that you need.** Each one searches the whole network again, which takes at least 10 ms for every 100,000 nodes. So listing thousands of patches of a large network takes minutes or hours.

## How it works
It sets aside any barriers, and any node that loses as much as all the gains together. It then merges adjacent gains and discards dead ends, which solves a tree outright. The rest is searched by branch and bound. Dual ascent gives each bound, rules out edges, and guides a quick search for good patches. That code is in search/, and only proposes nodes. patch.stet then grows the patch along your own edges, and drops the nodes that score 0 and join nothing.

bench/main.stet times it on grids with hot spots, grids of noise, grids whose gains are faint, random graphs and graphs with hubs. These are its results for the first patch of two networks of each kind, on one core with the default steps.

| Nodes | Time | The bound is above the score by | With faint gains, by |
|-:|-|-|-|
| 1,000 | under 40 ms | nothing | nothing |
| 10,000 | up to 5 s | nothing for hot spots, and about 1% for the others | nothing |
| 100,000 | 3 to 8 s | 0.3% to 2.3% | 14% to 33% |
| 1,000,000 | 6 to 16 s, in 650 MB | 0.3% to 2.9% | 25% |

Under a limit, nothing is merged at first, and each connected part is searched at its own price. Each node is charged a toll for its cost, the search above finds the best set after tolls, and that gives a bound on the sets that fit. The price is moved until the bound is lowest, and a set that passes the limit is cut down to its best part that fits. A price can miss the hot spot that suits the limit, so the search also cuts down trees that reach every gain, and grows a patch from the best hub and from one hot spot after another. Branch and bound closes the gap, and afford.stet grows the patch. These are the benchmark's results with limits of 100 and 1,000 nodes.

| Nodes | Time | The bound is above the score by | With faint gains, by |
|-:|-|-|-|
| 1,000 | under 40 ms | nothing | nothing |
| 10,000 | up to 4 s | up to 2.9% | nothing |
| 100,000 | up to 6 s | up to 5.8% | up to 14% |
| 1,000,000 | 2 to 23 s, in 860 MB | 0.1% to 6.5% | 2% to 43% |

Other networks can take more memory. A million cells that all score 1 took 2 GB under a limit.

## What's proved, checked and tested
These are **proved** for every network, every limit and any options, however early the search stopped. A set *fits* if it costs no more than the limit, and with no limit, every set fits. The claims are in bestpatch.stet and network.stet, and their terms in rules.stet.
- Every patch is connected by your edges and has no node twice. Its score and its cost are exactly the sums over its nodes.
- No patch costs more than the limit.
- No patch has a barrier, unless that's the node that must be included. The first patch may then lie on both sides of it.
- No other choice for a patch scores more than its bound. A choice is a connected set that fits and keeps the rule on barriers. For the first patch, it has the node that must be included, if there is one. For a further patch, it avoids the earlier ones.
- A patch is called best exactly when its score meets its bound, and so no other choice beats it.
- No node with a positive score is left touching the first patch, unless adding it would pass the limit.
- The first patch has the node that must be included. A search fails only if there's no such node, it doesn't fit, or the limit is negative.
- No node is in two patches.
- You get a first patch if a node must be included, or if some node fits and isn't a barrier. You get fewer patches than you asked for only if every positive node that fits is in one of them.
- A node that scores 0 is in a patch only if the rest would fall apart without it, it must be included, or it's the whole patch.
- With a limit that the whole network fits, `find_patches_within` returns just what `find_patches` does.
- If every cost is a multiple of some amount, `find_patch_within` and `find_patches_within` return the same patches and bounds when the limit is rounded down to a multiple of that amount.
- With a `max_node_loss` that makes no node a barrier, each of the four calls returns just what it does with that left out.
- `Network.new` and `with_costs` fail for the reasons in the table above and no others, and each failure names one that's true. They always end, and never panic.
- A search always ends, though with unlimited steps that may take longer than anyone can wait, even on 49 nodes under a limit. It can only panic by failing one of the checks below, or by running out of memory or stack. Its one recursion is two levels deep.

The search's own work is **checked on every call**: that it proposes some nodes, that their score fits in an Int, and that the patch grown from them scores at least as much as the search said. Under a limit, it also checks that taking in the gains beside the patch raises its score. If a check failed, the call would panic, and it's only tested that this never happens. Two rules rest on these checks: that a further patch scores above 0, and that under a limit, no gain that fits is left touching the first patch.

These are **only tested**:
- That the patch is good and the bound is close. The proofs would allow a patch that's far too poor, and a bound that's far too high.
- That adding a node which loses more than all the gains together does no harm to a patch or its bound.
- That a search with no limit on its steps finds the best patch and says so, and how long any search takes.
- That when no gain fits and no node must be included, the first patch is the node that loses least among those that fit and aren't barriers.
- That costs make no difference to the patches or their bounds when there's no limit.
- That repeated edges, loops and the order of the edges make no difference.

The tests compare the first and further patches with three exact methods, with the search stopped at various points: trying every set on up to 12 nodes, Dreyfus and Wagner's method on tangled networks with up to 8 gains in a connected part, and a sweep along grids of up to 168 nodes with over 80 gains. They also try the largest scores allowed. On networks of thousands of nodes, with few steps or with costly hubs, they check that the gap between the score and the bound is under a tenth of all the gains.

Under a limit, they compare with trying every set on up to 12 nodes, including the largest scores and costs, and with the sweep on grids of 60. On maps of 40,000 to 100,000 nodes, they check the score and the bound against set figures.

With barriers, they compare with trying every set on up to 12 nodes and with the sweep on grids of 60, both with and without a limit. They also check the patches of a map of 90,000 cells that a motorway splits.

They also draw networks of the kinds that can mislead a search under a limit: those in several parts, those with hot spots near and far, and those with many hubs. Each patch has to score at least nine tenths of one that's known to be there.

The proof of the bound follows the search. Each step that changes a problem claims that if some solution beat a given score, one still does, and the ascent claims that none beats its bound. The tolls claim that a set that fits pays no more than the toll on the whole limit. Most of the lemmas are in search/proofs/, search/connected.stet and search/spanning.stet. They rely on the claims that Stet's own libraries make, such as those of its heap and its union-find.
