// Compares the search under a limit with the model, on networks small enough to try every set.

import bestpatch { Network, Options, find_patches, find_patches_within }
import random
import ./checks { check_within }
import ./draws { cluttered, inflate, joined_case, random_limit }
import ./model { Case, Limit }

fn check_each_way(edit rng: random.Rng, case: Case, limit: Limit) {
  for must_include in [none, some(rng.below(case.scores.size))] {
    for max_steps in [0, rng.below(20_000), Int.max_value()] {
      check_within(case, limit, Options { must_include, max_steps })
    }
  }
}

test "random networks agree with the model, wherever the search is stopped" (seed: u32) {
  var rng = random.new(seed)
  size = 1 + rng.below(12)
  case = joined_case(edit rng, size)
  limit = random_limit(edit rng, size)
  check_each_way(edit rng, case, limit)
}

test "so do those where half of the nodes score 0" (seed: u32) {
  var rng = random.new(seed)
  for _ in 0..5 {
    var case = joined_case(edit rng, 6 + rng.below(4))
    for edit score in case.scores {
      if rng.chance(0.5) { score = 0 }
    }

    limit = random_limit(edit rng, case.scores.size)
    check_each_way(edit rng, case, limit)
  }
}

test "so do those whose scores or costs are as large as they may be" (seed: u32) {
  var rng = random.new(seed), case = joined_case(edit rng, 9), limit = random_limit(edit rng, 9)
  if seed % 3 != 0 { inflate(edit rng, edit case.scores) }
  if seed % 3 != 1 { inflate(edit rng, edit limit.costs) }
  limit.max_cost = max(limit.costs[..5].sum() - rng.below(2), 0)
  check_each_way(edit rng, case, limit)
}

test "a limit that the whole network fits changes nothing, whatever the costs" (seed: u32) {
  var rng = random.new(seed)
  case = joined_case(edit rng, 40)
  costs = random_limit(edit rng, 40).costs
  plain = Network.new(case.scores, case.edges)
  options = Options { must_include: each(none, some(0)), max_steps: rng.below(3000) }
  expected = find_patches(plain, 9, options).map(patch => (patch.nodes, patch.upper_bound))
  for patches in [
    find_patches(plain.with_costs(costs), 9, options),
    find_patches_within(plain.with_costs(costs), 9, costs.sum(), options),
    find_patches_within(plain.with_costs(costs), 9, Int.max_value(), options),
  ] {
    expect patches.map(patch => (patch.nodes, patch.upper_bound)) == expected
  }
}

test "repeated edges, loops and the order of the edges make no difference" (seed: u32) {
  var rng = random.new(seed)
  case = joined_case(edit rng, 16)
  limit = random_limit(edit rng, 16)
  edges = cluttered(edit rng, case.edges)
  options = Options { max_steps: rng.below(20_000) }
  outcomes = [edges, case.edges].map(some_edges => {
    network = Network.new(case.scores, some_edges).with_costs(limit.costs)
    find_patches_within(network, 9, limit.max_cost, options)
  })

  expect outcomes[0] == outcomes[1]
}
