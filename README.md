# bestpatch
bestpatch is a Stet package that finds hot spots in a network, such as the part of an orchard that most needs pruning. You give it a graph with a score on each node, where a positive score is a *gain* and a negative one is a *loss*. It finds a *patch*, which is a connected set of nodes, with as high a total score as it can. A hot spot may be several good areas with a few bad nodes between them, and the package decides which of those are worth crossing.

With each patch you get its score and an upper bound, which no other choice beats. You can ask for further patches that don't overlap it, name a node that must be included, limit what a patch may cost, and limit how much a single node may lose.

## Finding the best patches
Make a program with `stet new DIR tool empty`. In that folder, add this package with `stet add PATH_TO_THIS_FOLDER local/bestpatch`. It needs no grants. Then put this in src/main.stet, and run it with `stet run`.

```stet
import local/bestpatch { Network, Options, find_patches }

fn main() {
  // Six nodes in a row. A node's number is its position among the scores.
  network = Network.new([9, -2, 6, -20, 4, -1], [(0, 1), (1, 2), (2, 3), (3, 4), (4, 5)])
  for patch in find_patches(network, 5) {
    verdict = if patch.is_best() { "the best" } else { "the best is at most {patch.upper_bound}" }
    Console.print("{patch.nodes} scores {patch.score}: {verdict}")
  }

  for patch in find_patches(network, 1, Options { must_include: 5 }) {
    Console.print("with node 5, {patch.nodes} scores {patch.score}")
  }
}
```
```text
[0, 1, 2] scores 13: the best
[4] scores 4: the best
with node 5, [4, 5] scores 3
```
For a larger example, run `stet run demo/main.stet` in this folder. It draws the patches of an orchard.

## Limiting a patch's cost
Give each node a cost, such as its price or its area, and ask for the best patches that you can pay for. If you give none, every node costs 1. Each patch has the whole limit to itself, and a cost is never taken off a score. If every cost is a multiple of some amount, the limit works as if it were rounded down to a multiple of that amount.

```stet
import local/bestpatch { Network, find_patches_within }

fn main() {
  // There are two ways from node 0 to node 3. The one through node 1 loses less, but costs more.
  edges = [(0, 1), (1, 3), (0, 2), (2, 3)]
  network = Network.new([10, -1, -4, 9], edges).with_costs([1, 5, 2, 1])
  for max_cost in [7, 6, 3] {
    for patch in find_patches_within(network, 5, max_cost) {
      Console.print("within {max_cost}: {patch.nodes} scores {patch.score} and costs {patch.cost}")
    }
  }
}
```
```text
within 7: [0, 1, 3] scores 18 and costs 7
within 6: [0, 2, 3] scores 15 and costs 4
within 3: [0] scores 10 and costs 1
within 3: [3] scores 9 and costs 1
```

## Keeping out of deep losses
A patch will cross any loss, even a motorway, if enough lies beyond it. To stop that, set `max_node_loss` to the most that a single node may lose. A node that loses more is a *barrier*, so with 4, a score of -4 is allowed and -5 isn't. The search never adds a barrier to a patch, but may go around one.

```stet
import local/bestpatch { Network, Options, find_patches }

fn main() {
  // There are two ways from node 0 to node 4: through one deep loss, or two shallower ones.
  network = Network.new([10, -4, -3, -3, 9], [(0, 1), (1, 4), (0, 2), (2, 3), (3, 4)])
  for max_node_loss in [4, 3, 2] {
    for patch in find_patches(network, 5, Options { max_node_loss }) {
      Console.print("at {max_node_loss}: {patch.nodes} scores {patch.score}")
    }
  }
}
```
```text
at 4: [0, 1, 4] scores 15
at 3: [0, 2, 3, 4] scores 13
at 2: [0] scores 10
at 2: [4] scores 9
```
If the node that must be included is a barrier, the first patch still has it, and may spread from it on any side. It has no other barrier.

## Calls
| Call | What it does |
|-|-|
| `Network.new(scores, edges)` | It makes an undirected graph with an Int score on each node, so you have to scale any fractions. Repeated edges, and edges from a node to itself, are allowed. It fails if an edge names a node that isn't there, if the scores without their signs add up to more than an Int holds, or if there are over 2^30 nodes or 2^29 edges. |
| `network.with_costs(costs)` | It returns the network with a cost of 0 or more on each node. It fails with a `CostError`, which is `:wrong_count`, `:negative_cost(node)`, or `:costs_too_large` if they add up to more than an Int holds. |
| `find_patch(network, options)` | It returns the first patch. If there's no gain and no node to include, that's the node that loses least. It returns none if there's no node to choose, because the network is empty, or it's all barriers and none must be included. |
| `find_patches(network, count, options)` | It returns up to `count` patches. Each further one comes from a new search of the nodes that are left, until none of those has a positive score. |
| `find_patch_within(network, max_cost, options)`, `find_patches_within(network, count, max_cost, options)` | They do the same among the sets that *fit*, which are those that cost `max_cost` or less. There's no patch if no node that may be chosen fits, and further ones end when no gain that fits is left. They fail with a `LimitError`, which is `:negative_limit`, or `:too_costly(node)` if the node that must be included doesn't fit. |
| `patch.nodes`, `patch.score`, `patch.cost` | These are the patch's nodes in ascending order, and the sums of their scores and of their costs. |
| `patch.upper_bound` | This is a score that no other choice for this patch beats. For a further patch, the choices are those that avoid the earlier ones. Under a limit, they're those that fit. A set that needs the search to add a barrier is never a choice. |
| `patch.is_best()` | It says whether the score meets the bound. |

The options may be left out.
- `must_include` is a node that the first patch has to have, whatever it loses. Its cost counts toward a limit. The call fails with `NoSuchNode` if there's no such node.
- `max_steps` limits the search for each patch, where a step is one look at a node or an edge. The default is 200 million, and `Int.max_value()` searches until the patch is the best.
- `max_node_loss` makes a barrier of each node whose score is negative and that loses more than this. It works with or without a limit on cost, and changes no node's score or cost. A value below 0 works as 0, and no value is refused. If you leave it out, there are no barriers.

## What to watch for
**Look at `is_best()`.** The problem is NP-hard, so a large or tangled network can use up its steps. You then get the best patch that was found, and the bound says how much more there could be. That can happen at any size: a tangle of 128 nodes was left at 66 with a bound of 115. More steps usually give a better patch, but they can give a worse one if neither is called best.

### Poor patches
A patch can be poor in these places, and then its bound is far above it.
- A large map may have a costly *hub*, which is a loss with a great many edges. A million cells with such a hub gave 6,644, and ten times the default steps gave 156,294. A node that loses more than all the gains together is set aside, and does no harm.
- Under a limit, the best patch may string several small hot spots together, while a richer one is too far off or too large to pay. Of 210 maps with a node to include and a far hot spot, one was over a tenth short of the best that we know, at 2,697 against 3,790.
- Under a limit, the best patch may need several out of many hubs. The search chooses them one at a time, by the gains right beside them.

### Loose bounds
In these places the patch may be good, but the search uses up its steps before it can call it best.
- With no limit, a long chain of easy maps can use up its steps. Thirty grids of 12 by 12, each joined to the next by one edge, gave 88,707 under a bound of 88,902. The best is 88,728, and each grid alone is solved at once.
- A limit may fall just short of something rich, such as a hot spot that's far from the node that must be included. One such patch scores 4,890 under a bound of 11,974.
- Under a limit, many hubs may share their gains. With ten, a best patch of 4,999 is left under a bound of 15,000.
- Under a limit, a great many sets may tie just under the bound. On a plateau of 49 cells that score 10 and cost 3, where one costs 4, a limit of 50 leaves 160 under 166. A plateau of scores in the millions also leaves a small gap.

### Time and memory
- The default steps are a few seconds' work, and they don't grow with the network.
- `max_steps` isn't a hard limit. However low it is, the search finishes its first round, which bounds the whole network and grows one good patch.
- With unlimited steps, a hard network may be searched until memory runs out, or for longer than anyone can wait. That can happen even on 49 nodes under a limit.
- Ask for only the patches that you need. Each one searches the whole network again, which takes at least 10 ms for every 100,000 nodes. So listing thousands of patches of a large network takes minutes or hours.
- Some networks take more memory than the tables below show. A million cells that all score 1 took 2 GB under a limit.

bench/main.stet times the search on grids with hot spots, grids of noise, grids whose gains are faint, random graphs and graphs with hubs. These are its results with no limit, for the first patch of two networks of each kind, on one core with the default steps.

| Nodes | Time | The bound is above the score by | With faint gains, by |
|-:|-|-|-|
| 1,000 | under 40 ms | nothing | nothing |
| 10,000 | up to 5 s | nothing for hot spots, and about 1% for the others | nothing |
| 100,000 | 3 to 8 s | 0.3% to 2.3% | 14% to 33% |
| 1,000,000 | 6 to 16 s, in 650 MB | 0.3% to 2.9% | 25% |

These are its results with limits of 100 and 1,000 nodes.

| Nodes | Time | The bound is above the score by | With faint gains, by |
|-:|-|-|-|
| 1,000 | under 40 ms | nothing | nothing |
| 10,000 | up to 4 s | up to 2.9% | nothing |
| 100,000 | up to 6 s | up to 5.8% | up to 14% |
| 1,000,000 | 2 to 23 s, in 860 MB | 0.1% to 6.5% | 2% to 43% |

## What's proved, checked and tested
These are **proved** for every network, every limit and any options, however early the search stopped. With no limit, every set fits. The claims are in bestpatch.stet, network.stet and patch.stet. Their terms are in rules.stet, apart from the method `Patch.is_sound`.
- Every patch is connected by your edges and has no node twice. Its score and its cost are exactly the sums over its nodes.
- No patch costs more than the limit.
- No patch has a barrier, unless that's the node that must be included. The first patch may then lie on both sides of it.
- No other choice for a patch scores more than its bound. A choice is a connected set that fits and keeps the rule on barriers. For the first patch, it has the node that must be included, if there is one. For a further patch, it avoids the earlier ones.
- A patch is called best exactly when its score meets its bound, and so no other choice beats it.
- No node with a positive score is left touching the first patch, unless adding it would pass the limit.
- The first patch has the node that must be included. A search fails only if there's no such node, it doesn't fit, or the limit is negative.
- No node is in two patches.
- You get a first patch if a node must be included, or if some node fits and isn't a barrier. You get fewer patches than you asked for only if every positive node that fits is in one of them.
- A node that scores 0 is in a patch only if the rest would fall apart without it, it must be included, or it's the whole patch.
- With a limit that the whole network fits, `find_patches_within` returns just what `find_patches` does.
- If every cost is a multiple of some amount, `find_patch_within` and `find_patches_within` return the same patches and bounds when the limit is rounded down to a multiple of that amount.
- With a `max_node_loss` that makes no node a barrier, each of the four calls returns just what it does with that left out.
- `Network.new` and `with_costs` fail for the reasons in the table above and no others, and each failure names one that's true. They always end, and never panic.
- A search always ends, though the proof doesn't say how soon. It can only panic by failing one of the checks below, or by running out of memory or stack. Its one recursion is two levels deep.

The search's own work is **checked on every call**: that it proposes some nodes, that their score fits in an Int, and that the patch grown from them scores at least as much as the search said. Under a limit, it also checks that taking in the gains beside the patch raises its score. If a check failed, the call would panic, and it's only tested that this never happens. Two rules rest on these checks: that a further patch scores above 0, and that under a limit, no gain that fits is left touching the first patch.

These are **only tested**:
- That the patch is good and the bound is close. The proofs would allow a patch that's far too poor, and a bound that's far too high.
- That adding a node which loses more than all the gains together does no harm to a patch or its bound.
- That a search with no limit on its steps finds the best patch and says so, and how long any search takes.
- That when no gain fits and no node must be included, the first patch is the node that loses least among those that fit and aren't barriers.
- That costs make no difference to the patches or their bounds when there's no limit.
- That repeated edges, loops and the order of the edges make no difference.

The tests compare the first and further patches with three exact methods, with the search stopped at various points: trying every set on up to 12 nodes, Dreyfus and Wagner's method on tangled networks with up to 8 gains in a connected part, and a sweep along grids of up to 168 nodes with over 80 gains. They also try the largest scores allowed. On networks of thousands of nodes, with few steps or with costly hubs, they check that the gap between the score and the bound is under a tenth of all the gains.

Under a limit, they compare with trying every set on up to 12 nodes, including the largest scores and costs, and with the sweep on grids of 60. On maps of 40,000 to 100,000 nodes, they check the score and the bound against set figures.

With barriers, they compare with trying every set on up to 12 nodes and with the sweep on grids of 60, both with and without a limit. They also check the patches of a map of 90,000 cells that a motorway splits.

They also draw networks of the kinds that can mislead a search under a limit: those in several parts, those with hot spots near and far, and those with many hubs. Each patch has to score at least nine tenths of one that's known to be there.

## A guide for the next programmer
A change has to pass `stet prove --thorough` and `stet test --thorough --scripts`. NOTES.md has the rules that must always hold.

bestpatch.stet lists the patches one at a time. For each, it asks search/ for a *proposal*, which is some nodes and a bound. patch.stet then grows the patch from those nodes along the caller's own edges, and drops the nodes that score 0 and join nothing. Under a limit, afford.stet keeps that growth within it.

The tests in tests/ are sorted by subject. They share the networks in maps.tests and draws.tests, the short calls in calls.tests, and the check in checks.tests. The three exact methods are in model.tests, medium.tests and grids.tests, and have to stay apart from each other and from the package's code.

### The search with no limit
search/search.stet is a branch and bound. It drops a problem whose bound can't beat the best patch so far, and splits any other on a *pivot*, into the solutions that have that node and those that lack it.
- A node is *excluded* if it's a barrier, doesn't fit by itself or is in an earlier patch, and otherwise it's *free*. ruin.stet also excludes the *ruinous* nodes, which lose as much as all the gains together.
- A *problem* (problem.stet) is the graph that's left to decide. Its *required* nodes are the node that must be included and those that a branch has settled on. A *goal* is a required node or a gain, and a *root* is the node that a tree grows from.
- simplify.stet merges adjacent gains and discards dead ends, which solves a tree outright. A *bundle* (bundles.stet) remembers which nodes were merged into one.
- An *ascent* (ascent.stet) bounds a problem by dual ascent. It also guides trees.stet to a good solution, and lets narrow.stet *narrow* the problem by ruling out edges and requiring nodes.
- A *blend* is a short search among just the goals and the nodes of two good solutions, which usually beats both.
- A *budget* (budget.stet) counts the steps. An *effort* is a number of steps for each node and arc, where an *arc* is one way along an edge.

### The search under a limit
search/limited.stet is a second branch and bound, which searches each connected part at its own price.
- A *capped* problem (capped.stet) also has costs, and the *room* that's left of the limit. Its nodes are never merged. A plain list of nodes is in one problem's own numbers, and `CallerNodes` is in the caller's.
- A *price* is the score that's charged for a unit of cost, and a node's *toll* (tolls.stet) is its cost at that price. A set that fits pays no more than the toll on all the room, so the best score after tolls, plus that amount, is a bound.
- A *quote* (prices.stet) runs the search with no limit at one price. It gives that bound and a *pick*, which is the best set that it found and may not fit.
- A *haggle* tries one price after another for the lowest bound. It closes in between a pick that passes the limit and one that leaves room.
- The *best fit* (knapsack.stet) cuts a pick down to its best part that fits, and a *filling* (greedy.stet) spends a set's room on its richest neighbors. Both are offered to best.stet, which keeps the best patch so far.

A price can miss the hot spot that suits the limit, so survey.stet also guesses at patches. No bound depends on its guesses.
- The *survey* takes the best fit of trees that reach every gain, and then sends out the scout.
- The *scout* (scout.stet) walks straight to the best hub and to one hot spot after another, and tries a filling at each.
- A *polish* is a short branch and bound on just the surroundings of one guess.

### The proofs
The proof of the bound follows the search. A set *wins* if it's a solution that scores more than a given *floor*, and a problem *beats* that floor if some set wins. Each step that changes a problem claims that if the problem beat a floor, it still does, and the ascent claims that no solution scores more than its bound. The tolls claim that a set that fits pays no more than the toll on the whole limit. Most of the lemmas are in search/proofs/, search/connected.stet and search/spanning.stet. They rely on the claims that Stet's own libraries make, such as those of its heap and its union-find.
