# Notes

## Open questions about the spec
- **May a patch be empty?** We say no. When no score is positive, the first patch is the node that loses least, and only a network with no nodes has no patch.
- **When does the search stop short of the best?** The spec has an upper bound, but names no limit. The problem is NP-hard, so each patch gets a budget of steps, which the caller can change.
- **Should the default steps grow with the network?** We keep them fixed, so that a call takes seconds. But a million nodes with a costly hub can then get a very poor patch: one such map got 3,516, and 160,569 with ten times the steps.
- **Should `max_steps` be a hard limit?** We say no: the first round is always finished, since stopping inside it can lose nearly all of the score. A caller who wants a quicker answer can't have one.
- **Will callers want thousands of patches?** We assume a few, and search the whole network again for each. All 4,552 patches of a map of 100,000 nodes take about a minute, and the time grows with the square of the size. To be faster, the search would have to keep its bounds from one patch to the next, which needs a new proof.
- **What does a further patch's bound cover?** We take it to cover the connected sets that avoid all the earlier patches. The node that must be included applies to the first patch alone, since patches don't overlap.
- **Are scores whole numbers?** We say yes, since a score has to be exactly a sum and exactly meet a bound. Callers scale fractions.

## Rules that must always hold
1. Every patch is connected.
2. A patch's score is exactly the sum over its nodes, each counted once.
3. No node with a positive score is left touching the first patch.
4. A patch is called best only when its score meets its bound.
5. No patch that could have been chosen scores more than the bound, however early the search stopped.
6. The node that I asked for is in the first patch.
7. No node is in two patches.
8. A further patch scores above 0.
9. A node that scores 0 is in a patch only to join other nodes, because it must be included, or because it's the whole patch. It joins them if they aren't connected without it.
10. A valid network is never refused, and a search of one ends without a panic.

## Other rules
- The same network and options always give the same patches, on any machine. Which of two patches with equal scores is chosen isn't specified.
- Repeated edges, and edges from a node to itself, are accepted and make no difference to a patch. Nor does the order of the edges.
- A further patch may beat an earlier one that had a node to include or ran out of steps, and patches stay in the order that they were found.
- The search for each patch finishes its first round, which bounds the whole network and grows one good patch, even if that takes more than `max_steps`, or `max_steps` is 0 or less.
- More steps usually give a better patch, but can give a worse one if neither is called best.
- A `count` of 0 or less gives no patches.
