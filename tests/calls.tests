// Short ways to call the package and to read what it returns.

import bestpatch { Network, Options, Patch, find_patch_within }

// A small map can be searched in full, so only the first round shows what a large one would get.
pub const first_round = Options { max_steps: 0 }

// The first patch, where there has to be one.
pub fn patch_within(network: Network, max_cost: Int, options: Options = Options {}) -> Patch {
  find_patch_within(network, max_cost, options) else panic("some node fits")
}

// The nodes and score of each patch, all of which have to be called best.
pub fn summary(patches: [Patch]) -> List<(List<Int>, Int)> {
  expect patches.all(patch => patch.is_best())
  patches.map(patch => (patch.nodes, patch.score))
}
