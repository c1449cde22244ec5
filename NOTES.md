# Notes

## Open questions about the spec
None.

## Rules that must always hold
1. Every patch is connected.
2. A patch's score and its cost are exactly the sums over its nodes, each counted once.
3. No node with a positive score is left touching the first patch, unless adding it would pass the limit.
4. A patch is called best only when its score meets its bound.
5. No patch that fits the limit, and could have been chosen, scores more than the bound, however early the search stopped. One that needs the search to add a barrier couldn't have been chosen.
6. The node that I asked for is in the first patch, even if it's a barrier.
7. No node is in two patches.
8. A further patch scores above 0.
9. A node that scores 0 is in a patch only to join other nodes, because it must be included, or because it's the whole patch. It joins them if they aren't connected without it. That holds even if it costs nothing.
10. A valid network is never refused, and a search of one ends without a panic.
11. No patch costs more than the limit, and each has the whole limit to itself.
12. With no limit, or one that the whole network fits, costs make no difference to the patches or their bounds.
13. The search never adds a barrier to a patch. A barrier is a node whose score is negative, and that loses more than `max_node_loss`.
14. A `max_node_loss` that makes no node a barrier changes no patch or bound.
15. If every cost is a multiple of some amount, rounding the limit down to a multiple of that amount changes no patch or bound.

## Other rules
- The same network and options always give the same patches, on any machine. Which of two patches with equal scores is chosen isn't specified, and it needn't be the cheaper.
- Repeated edges, and edges from a node to itself, are accepted and make no difference to a patch. Nor does the order of the edges.
- A further patch may beat an earlier one that had a node to include or ran out of steps, and patches stay in the order that they were found.
- The search for each patch finishes its first round, which bounds the whole network and grows one good patch, even if that takes more than `max_steps`, or `max_steps` is 0 or less. Under a limit, that round tries up to twelve prices for a unit of cost and scouts the hot spots, in each connected part that may hold the best patch, so it takes several times as long.
- More steps usually give a better patch, but can give a worse one if neither is called best.
- A `count` of 0 or less gives no patches, but a bad limit or node to include still fails the call.
- If several things are wrong, the failure names the first of these. For costs: their number, a negative one, their total. For a search: a negative limit, a node to include that isn't there, one that doesn't fit.

### Settled by the owner
- A patch is never empty. When no gain fits, the first patch is the node that loses least among those that fit and aren't barriers. There's no patch only if there's no such node, and none that must be included.
- The problem is NP-hard, so each patch gets a budget of steps, which the caller can change.
- The default steps don't grow with the network, though a million nodes with a costly hub can then get a very poor patch. That isn't accepted for a hub that loses more than all the gains together.
- A patch needn't be the best on every network, so long as README.md says where it can be poor.
- `max_steps` isn't a hard limit, since the first round is always finished.
- Callers want a few patches, so the whole network is searched again for each.
- A further patch's bound covers the connected sets that avoid all the earlier patches. The node that must be included applies to the first patch alone.
- Scores are whole numbers, and callers scale fractions.
- The limit on cost is an argument of `find_patch_within` and `find_patches_within`, and not a field of `Options`, so that the calls with no limit keep the failures that they had.
- `Patch` has a `cost` field, though an older pattern that lists every field needs `..` for it.
- A barrier that must be included is in the first patch, which may spread from it on any side.
- `Options` may gain a field, though an older pattern that lists every field needs `..` for it.
