// Compares the search under a limit with the model, on networks small enough to try every set.

import bestpatch {
  LimitError, Network, Options, find_patch_within, find_patches, find_patches_within,
}
import random
import ./draws { cluttered, inflate, joined_case, random_limit }
import ./model { Case, Limit, bits_of }

fn check(case: Case, limit: Limit, must_include: Int?, max_steps: Int) {
  network = Network.new(case.scores, case.edges).with_costs(limit.costs)
  options = Options { must_include, max_steps }
  if must_include is some(node) and limit.costs[node] > limit.max_cost {
    expect find_patch_within(network, limit.max_cost, options) fails LimitError.too_costly(node)
    return
  }

  patches = find_patches_within(network, Int.max_value(), limit.max_cost, options)
  expect find_patch_within(network, limit.max_cost, options)?.nodes == patches.first()?.nodes
  expect patches.is_empty() == limit.costs.all(cost => cost > limit.max_cost)

  var taken = 0
  for at, patch in patches {
    needed = if at == 0 and must_include is some(node) { bits_of([node]) } else { 0 }
    best = case.best_score(needed, taken, limit) else panic("a patch was found")
    set = bits_of(patch.nodes)
    expect patch.nodes == Set.of(patch.nodes).keys().sorted()
    expect case.is_connected(set) and set & needed == needed and set & taken == 0
    expect limit.fits(set) and not case.has_needless_node(set, needed)
    expect patch.score == patch.nodes.sum(node => case.scores[node])
    expect patch.cost == patch.nodes.sum(node => limit.costs[node])
    expect patch.score <= best <= patch.upper_bound
    if max_steps == Int.max_value() { expect patch.is_best() }
    if at == 0 { expect not case.has_gain_touching_that_fits(set, limit) }
    if at > 0 { expect patch.score > 0 }
    taken |= set
  }

  expect case.best_score(0, taken, limit) is not some(left) or left <= 0
}

fn check_each_way(edit rng: random.Rng, case: Case, limit: Limit) {
  for must_include in [none, some(rng.below(case.scores.size))] {
    for max_steps in [0, rng.below(20_000), Int.max_value()] {
      check(case, limit, must_include, max_steps)
    }
  }
}

test "random networks agree with the model, wherever the search is stopped" (seed: u32) {
  var rng = random.new(seed)
  size = 1 + rng.below(12)
  case = joined_case(edit rng, size)
  limit = random_limit(edit rng, size)
  check_each_way(edit rng, case, limit)
}

test "so do those where half of the nodes score 0" (seed: u32) {
  var rng = random.new(seed)
  for _ in 0..5 {
    var case = joined_case(edit rng, 6 + rng.below(4))
    for edit score in case.scores {
      if rng.chance(0.5) { score = 0 }
    }

    limit = random_limit(edit rng, case.scores.size)
    check_each_way(edit rng, case, limit)
  }
}

test "so do those whose scores or costs are as large as they may be" (seed: u32) {
  var rng = random.new(seed), case = joined_case(edit rng, 9), limit = random_limit(edit rng, 9)
  if seed % 3 != 0 { inflate(edit rng, edit case.scores) }
  if seed % 3 != 1 { inflate(edit rng, edit limit.costs) }
  limit.max_cost = max(limit.costs[..5].sum() - rng.below(2), 0)
  check_each_way(edit rng, case, limit)
}

test "a limit that the whole network fits changes nothing, whatever the costs" (seed: u32) {
  var rng = random.new(seed)
  case = joined_case(edit rng, 40)
  costs = random_limit(edit rng, 40).costs
  plain = Network.new(case.scores, case.edges)
  options = Options { must_include: each(none, some(0)), max_steps: rng.below(3000) }
  expected = find_patches(plain, 9, options).map(patch => (patch.nodes, patch.upper_bound))
  for patches in [
    find_patches(plain.with_costs(costs), 9, options),
    find_patches_within(plain.with_costs(costs), 9, costs.sum(), options),
    find_patches_within(plain.with_costs(costs), 9, Int.max_value(), options),
  ] {
    expect patches.map(patch => (patch.nodes, patch.upper_bound)) == expected
  }
}

test "repeated edges, loops and the order of the edges make no difference" (seed: u32) {
  var rng = random.new(seed)
  case = joined_case(edit rng, 16)
  limit = random_limit(edit rng, 16)
  edges = cluttered(edit rng, case.edges)
  options = Options { max_steps: rng.below(20_000) }
  outcomes = [edges, case.edges].map(some_edges => {
    network = Network.new(case.scores, some_edges).with_costs(limit.costs)
    find_patches_within(network, 9, limit.max_cost, options)
  })

  expect outcomes[0] == outcomes[1]
}
