// Checks how far the search under a limit gets on networks that are too large for the model.

import bestpatch { Network, Options, find_patch_within, find_patches, find_patches_within }
import random
import ../bench/networks { Kind, grid_edges, make }
import ./draws { inflate, joined_case, random_limit }
import ./maps { lehmer_numbers, three_squares }

test "three squares that a long row joins are listed one by one" {
  network = three_squares(has_motorway: false)
  expect find_patches(network, 5).map(patch => (patch.nodes.size, patch.score)) == [(570, 2370)]

  patches = find_patches_within(network, 3, max_cost: 100)
  expect patches.map(patch => (patch.score, patch.upper_bound))
    == [(900, 900), (700, 700), (500, 500)]
  for at, patch in patches {
    corner = 50 * 300 + 20 + 120 * at
    expect patch.nodes == List.filled_by(100, cell => corner + cell / 10 * 300 + cell % 10)
  }
}

fn four_hot_spots() -> Network {
  var scores = List<Int>()
  for node, x in lehmer_numbers(200 * 200) {
    is_hot = 20 <= node / 200 % 100 < 50 and 20 <= node % 100 < 50
    scores.push(x % 301 - 200 + if is_hot { 100 } else { 0 })
  }

  expect scores[..3] == [-89, 31, -62]
  Network.new(scores, grid_edges(200))
}

test "a noisy map's patch and bound are close, with a limit of 300" {
  set_time_limit(120s)
  patch = find_patch_within(four_hot_spots(), 300) else panic("every node fits")
  expect patch.cost <= 300 and patch.score >= 40_000 and 40_698 <= patch.upper_bound <= 42_000
}

test "and with a limit of 500, which is too much for one hot spot and too little for two" {
  set_time_limit(120s)
  patch = find_patch_within(four_hot_spots(), 500) else panic("every node fits")
  expect patch.cost <= 500 and patch.score >= 54_000 and 54_957 <= patch.upper_bound <= 64_000
}

// On such a map, each price picks either a small patch or one that sprawls far past the limit.
test "a patch of a map with gains all over uses its limit, and ends within 5% of its bound" {
  max_cost = each(500, 2000)
  patch = find_patch_within(make(:noise, 40_000, 1), max_cost, Options { max_steps: 0 })
    else panic("every node fits")
  expect patch.cost == max_cost and patch.upper_bound - patch.score <= patch.score / 20
}

// Twenty times the steps, with no survey or polish, found 5,493.
test "a patch that has to start far from the hot spots heads for one that it can afford" {
  set_time_limit(120s)
  options = Options { must_include: 33_292, max_steps: 80_000_000 }
  patch =
    find_patch_within(make(:hot_spots, 100_000, 1), 200, options) else panic("every node fits")
  expect patch.score >= 5000
}

test "a limit that the best patch is well within doesn't stop it from being called best" {
  network = make(each(Kind.all), 900, 1)
  best = find_patches(network, 1)[0]
  patch = find_patch_within(network, 899) else panic("every node fits")
  expect best.is_best() and patch.is_best() and patch.score == best.score
}

test "the patch and bound are as close when the scores and costs are as large as they may be" {
  plain = four_hot_spots()
  factor = Int.max_value() / plain.scores.sum(score => score.abs())
  cost = Int.max_value() / plain.scores.size
  network = Network.new(plain.scores.map(score => score * factor), plain.edges)
    .with_costs(plain.costs.map(_ => cost))
  patch =
    find_patch_within(network, 300 * cost, Options { max_steps: 0 }) else panic("every node fits")
  expect patch.score >= 40_000 * factor and 40_698 * factor <= patch.upper_bound <= 42_000 * factor
}

// A call panics if the search proposes a set that's not connected, or lacks the node to include.
// Small networks are settled before the scout or a polish has much to propose.
test "what the search proposes passes its check, on networks of hundreds of nodes" (seed: u32) {
  var rng = random.new(seed)
  size = rng.between(16, 300)
  var case = joined_case(edit rng, size), costs = random_limit(edit rng, size).costs
  if rng.chance(0.2) { inflate(edit rng, edit case.scores) }
  if rng.chance(0.2) { inflate(edit rng, edit costs) }
  options = Options {
    must_include: if rng.chance(0.5) { some(0) } else { none },
    max_steps: rng.below(300_000),
    max_node_loss: if rng.chance(0.3) { some(case.scores[1].abs()) } else { none },
  }

  max_cost = costs[..rng.between(1, size / 4)].sum()
  network = Network.new(case.scores, case.edges).with_costs(costs)
  for patch in find_patches_within(network, 3, max_cost, options) { expect patch.cost <= max_cost }
}
