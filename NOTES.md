# Notes

## Open questions about the spec
None.

## Rules that must always hold
1. Every patch is connected and never empty, and its score and its cost are exactly the sums over its nodes, each counted once.
2. No node is in two patches, and a further patch scores above 0.
3. The node that must be included is in the first patch, even if it's a barrier. No patch has any other barrier, which is a node whose score is negative and that loses more than `max_node_loss`.
4. No patch costs more than the limit, and each has the whole limit to itself.
5. No node with a positive score is left touching the first patch, unless adding it would pass the limit.
6. A node that scores 0 is in a patch only because the others aren't connected without it, because it must be included, or because it's the whole patch. That holds even if it costs nothing.
7. No set that could have been chosen in a patch's place scores more than its bound, however early the search stopped, and a patch is called best only when its score meets that bound. Such a set is connected, keeps rules 3 and 4, and avoids the earlier patches.
8. None of these changes a patch or a bound: the costs, if there's no limit or the whole network fits it; a `max_node_loss` that makes no node a barrier; and rounding the limit down to a multiple of an amount that divides every cost.
9. A valid network is never refused, and a search of one ends without a panic.

## Other rules
- The same network and options always give the same patches, on any machine. Which of two patches with equal scores is chosen isn't specified, and it needn't be the cheaper.
- Patches stay in the order that they were found, so a further one may beat an earlier one that had a node to include or ran out of steps.
- A `max_steps` below 0 works as 0.
- A `count` of 0 or less gives no patches, but a bad limit or node to include still fails the call.
- If several things are wrong, the failure names the first of these. For costs: their number, a negative one, their total. For a search: a negative limit, a node to include that isn't there, one that doesn't fit.
- Under a limit, the first round tries up to twelve prices for a unit of cost and scouts the hot spots, in each connected part that may hold the best patch, so it takes several times as long.
- A patch needn't be the best on every network, so long as README.md says where it can be poor. The owner accepts a very poor patch from a million nodes with a costly hub, but not if that hub loses more than all the gains together.
- `Options` may gain a field, so a pattern that lists every field needs `..`.
