// Compares the search among barriers with the model, on networks small enough to try every set.

import bestpatch { Network, Options, find_patches, find_patches_within }
import random
import ./checks { check_unlimited, check_within }
import ./draws { inflate, joined_case, random_limit }
import ./model { Case }

// The option just allows some node's loss, or just bars it. If that node gains, it's below 0.
fn check_each_way(edit rng: random.Rng, case: Case) {
  size = case.scores.size
  limit = random_limit(edit rng, size)
  max_node_loss = -case.scores[rng.below(size)] - rng.below(2)
  for must_include in [none, some(rng.below(size))] {
    for max_steps in [0, rng.below(5000), Int.max_value()] {
      options = Options { must_include, max_steps, max_node_loss }
      check_unlimited(case, options, limit.costs)
      check_within(case, limit, options)
    }
  }
}

test "random networks agree with the model, wherever the search is stopped" (seed: u32) {
  var rng = random.new(seed)
  size = 1 + rng.below(12)
  case = joined_case(edit rng, size)
  check_each_way(edit rng, case)
}

test "so do those with many zeros, no gains, or the largest scores" (seed: u32) {
  var rng = random.new(seed), case = joined_case(edit rng, 9)
  match seed % 3 {
    0 => case.scores = case.scores.map(score => score * rng.below(2))
    1 => case.scores = case.scores.map(score => -score.abs())
    else => inflate(edit rng, edit case.scores)
  }

  check_each_way(edit rng, case)
}

test "an option that makes no node a barrier changes nothing" (seed: u32) {
  var rng = random.new(seed)
  case = joined_case(edit rng, 30)
  limit = random_limit(edit rng, 30)
  network = Network.new(case.scores, case.edges).with_costs(limit.costs)
  deepest = -(case.scores.min() else panic("there are nodes"))
  max_cost = max(limit.max_cost, limit.costs[0])
  plain = Options { must_include: each(none, some(0)), max_steps: rng.below(3000) }
  options = Options { ..plain, max_node_loss: each(deepest, Int.max_value()) }
  expect find_patches(network, 9, options) == find_patches(network, 9, plain)
  expect find_patches_within(network, 9, max_cost, options)
    == find_patches_within(network, 9, max_cost, plain)
}
