// Compares the search among barriers with the model, on networks small enough to try every set.

import bestpatch {
  Network, Options, Patch, find_patch, find_patch_within, find_patches, find_patches_within,
}
import random
import ./draws { inflate, joined_case, random_limit }
import ./model { Case, Limit, bits_of }

// These are all the patches that a call with these options gave.
fn check(patches: [Patch], case: Case, limit: Limit, options: Options) {
  var needed = if options.must_include is some(node) { bits_of([node]) } else { 0 }
  var banned = case.barriers(options.max_node_loss) & ~needed
  expect patches.is_empty() == (case.best_score(needed, banned, limit) is none)

  for at, patch in patches {
    best = case.best_score(needed, banned, limit) else panic("a patch was found")
    set = bits_of(patch.nodes)
    expect case.is_connected(set) and set & needed == needed and set & banned == 0
    expect limit.fits(set) and not case.has_needless_node(set, needed)
    expect patch.score == patch.nodes.sum(node => case.scores[node])
    expect patch.cost == patch.nodes.sum(node => limit.costs[node])
    expect patch.score <= best <= patch.upper_bound
    if options.max_steps == Int.max_value() { expect patch.is_best() }
    if at == 0 { expect not case.has_gain_touching_that_fits(set, limit) }
    if at > 0 { expect patch.score > 0 }
    (needed, banned) = (0, banned | set)
  }

  expect case.best_score(0, banned, limit) is not some(left) or left <= 0
}

fn check_each_call(case: Case, limit: Limit, options: Options) {
  network = Network.new(case.scores, case.edges).with_costs(limit.costs)
  patches = find_patches(network, Int.max_value(), options)
  check(patches, case, Limit { ..limit, max_cost: Int.max_value() }, options)
  expect find_patch(network, options)?.nodes == patches.first()?.nodes

  if options.must_include is some(node) and limit.costs[node] > limit.max_cost {
    expect find_patch_within(network, limit.max_cost, options) fails :too_costly(node)
    return
  }

  within = find_patches_within(network, Int.max_value(), limit.max_cost, options)
  check(within, case, limit, options)
  expect find_patch_within(network, limit.max_cost, options)?.nodes == within.first()?.nodes
}

// The option just allows some node's loss, or just bars it. If that node gains, it's below 0.
fn check_each_way(edit rng: random.Rng, case: Case) {
  size = case.scores.size
  limit = random_limit(edit rng, size)
  max_node_loss = -case.scores[rng.below(size)] - rng.below(2)
  for must_include in [none, some(rng.below(size))] {
    for max_steps in [0, rng.below(5000), Int.max_value()] {
      check_each_call(case, limit, Options { must_include, max_steps, max_node_loss })
    }
  }
}

test "random networks agree with the model, wherever the search is stopped" (seed: u32) {
  var rng = random.new(seed)
  size = 1 + rng.below(12)
  case = joined_case(edit rng, size)
  check_each_way(edit rng, case)
}

test "so do those with many zeros, no gains, or the largest scores" (seed: u32) {
  var rng = random.new(seed), case = joined_case(edit rng, 9)
  match seed % 3 {
    0 => case.scores = case.scores.map(score => score * rng.below(2))
    1 => case.scores = case.scores.map(score => -score.abs())
    else => inflate(edit rng, edit case.scores)
  }

  check_each_way(edit rng, case)
}

test "an option that makes no node a barrier changes nothing" (seed: u32) {
  var rng = random.new(seed)
  case = joined_case(edit rng, 30)
  limit = random_limit(edit rng, 30)
  network = Network.new(case.scores, case.edges).with_costs(limit.costs)
  deepest = -(case.scores.min() else panic("there are nodes"))
  max_cost = max(limit.max_cost, limit.costs[0])
  plain = Options { must_include: each(none, some(0)), max_steps: rng.below(3000) }
  options = Options { ..plain, max_node_loss: each(deepest, Int.max_value()) }
  expect find_patches(network, 9, options) == find_patches(network, 9, plain)
  expect find_patches_within(network, 9, max_cost, options)
    == find_patches_within(network, 9, max_cost, plain)
}
