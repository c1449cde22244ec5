# bestpatch
Finds the connected set of nodes with the highest total score, in a graph where some scores are negative. A hot spot may be several good areas with a few bad nodes between them, and this package decides which of those are worth crossing. It returns the patch, its score and an upper bound, and then further patches that don't overlap it.

Add it to a Stet program with `stet add PATH_TO_THIS_FOLDER local/bestpatch`. It needs no grants.

```stet
import local/bestpatch { Network, Options, find_patches }

fn main() {
  // Six nodes in a row. A node's number is its position among the scores.
  network = Network.new([9, -2, 6, -20, 4, -1], [(0, 1), (1, 2), (2, 3), (3, 4), (4, 5)])
  for patch in find_patches(network, 5) {
    verdict = if patch.is_best() { "the best" } else { "the best is at most {patch.upper_bound}" }
    Console.print("{patch.nodes} scores {patch.score}: {verdict}")
  }

  for patch in find_patches(network, 1, Options { must_include: 5 }) {
    Console.print("with node 5, {patch.nodes} scores {patch.score}")
  }
}
```
```text
[0, 1, 2] scores 13: the best
[4] scores 4: the best
with node 5, [4, 5] scores 3
```
demo/main.stet is a larger example, which draws the patches of an orchard.

## Calls
| Call | What it does |
|-|-|
| `Network.new(scores, edges)` | Makes an undirected graph with an Int score on each node. It fails if an edge names a node that isn't there, if the scores without their signs add up to more than an Int holds, or if there are over 2^30 nodes or 2^29 edges. |
| `find_patch(network, options)` | Returns the first patch, or none if there are no nodes. |
| `find_patches(network, count, options)` | Returns up to `count` patches. Each further one comes from a new search of the nodes that are left, until none of those has a positive score. |
| `patch.nodes`, `patch.score` | The patch's nodes in ascending order, and the sum of their scores. |
| `patch.upper_bound` | A score that no other choice for this patch beats. For a further patch, the choices are those that avoid the earlier ones. |
| `patch.is_best()` | Whether the score meets the bound. |

The options may be left out.
- `must_include` is a node that the first patch has to have, whatever it costs. The call fails if there's no such node.
- `max_steps` limits the search for each patch. The default of 200 million is a few seconds' work. The first round is always finished, however low the limit. `Int.max_value()` searches until the patch is the best, which on a hard network may be until memory runs out.

**Look at `is_best()`.** The problem is NP-hard, so a large or tangled network can use up its steps. You then get the best patch that was found, and the bound says how much more there could be. That can happen at any size: a tangle of 128 nodes was left at 66 with a bound of 115. A million nodes with a costly hub may need ten times the default steps to get a good patch.

**Ask for only the patches that you need.** Each one searches the whole network again, which takes at least 10 ms for every 100,000 nodes. So listing thousands of patches of a large network takes minutes or hours.

## How it works
It merges adjacent gains and discards dead ends, which solves a tree outright. The rest is searched by branch and bound. Dual ascent gives each bound, rules out edges, and guides a quick search for good patches. That code is in search/, and only proposes nodes. patch.stet then grows the patch along your own edges, and drops the nodes that score 0 and join nothing.

bench/main.stet times it on grids with hot spots, grids of noise, grids whose gains are faint, random graphs and graphs with hubs. These are its results for the first patch of two networks of each kind, on one core with the default steps.

| Nodes | Time | The bound is above the score by | With faint gains, by |
|-:|-|-|-|
| 1,000 | under 40 ms | nothing | nothing |
| 10,000 | up to 5 s | nothing for hot spots, and about 1% for the others | nothing |
| 100,000 | 3 to 8 s | 0.3% to 2.3% | 14% to 33% |
| 1,000,000 | 6 to 16 s, in 650 MB | 0.3% to 2.9% | 25% |

## What's proved, checked and tested
These are **proved** for every network, however early the search stopped. The claims are in bestpatch.stet and network.stet, and their terms in rules.stet.
- Every patch is connected by your edges, has no node twice, and scores exactly the sum over its nodes.
- No connected set that could have been chosen in a patch's place scores more than its bound. For the first patch, those are the sets that have the node that must be included. For a further one, they're the sets that avoid the earlier patches.
- A patch is called best exactly when its score meets its bound, and so none of those sets beats it.
- No node with a positive score is left touching the first patch.
- The first patch has the node that must be included, and a search fails only if there's no such node.
- No node is in two patches. You get fewer patches than you asked for only if every positive node is in one of them.
- A node that scores 0 is in a patch only if the rest would fall apart without it, it must be included, or it's the whole patch.
- `Network.new` fails for the reasons in the table above and no others, and its failure names one that's true. It always ends, and never panics.
- A search always ends. No index in it is out of range, and no number overflows. It can only panic by failing the check below, or by running out of memory or stack. Its one recursion is two levels deep.

One thing is **checked on every call**: that the patch, grown from the nodes that the search proposes, scores at least as much as the search said. If it didn't, the call would panic, and it's only tested that this never happens. That a further patch scores above 0 rests on this check.

These are **only tested**:
- That the patch is good and the bound is close. The proofs would allow a patch that's far too poor, and a bound that's far too high.
- That a search with no limit on its steps finds the best patch and says so, and how long any search takes. The proof that it ends only shows that the steps run out.
- That repeated edges, loops and the order of the edges make no difference.

The tests compare the first and further patches with three exact methods, with the search stopped at various points: trying every set on up to 12 nodes, Dreyfus and Wagner's method on tangled networks with up to 8 gains in a connected part, and a sweep along grids of up to 168 nodes with over 80 gains. They also try the largest scores allowed. On networks of thousands of nodes, with few steps or with costly hubs, they check that the gap between the score and the bound is under a tenth of all the gains.

The proof of the bound follows the search. Each step that changes a problem claims that if some solution beat a given score, one still does, and the ascent claims that none beats its bound. The lemmas are in search/proofs/, search/connected.stet and search/spanning.stet. They rely on the claims that Stet's own libraries make, such as those of its heap and its union-find.
