// Checks how far the search gets on networks that are too large for the model.

import bestpatch { Network, Options, find_patch }
import random
import ../bench/networks { Kind, grid_edges, make }
import ./maps { with_hub }

test "each kind of network is solved at 400 nodes, in a small share of the usual steps" {
  network = make(each(Kind.all), 400, each(1, 2))
  expect find_patch(network, Options { max_steps: 2_000_000 })?.is_best() == true
}

test "a short search of a hard network ends within 2% of its bound" {
  network = make(:noise, 2500, 1)
  patch = find_patch(network, Options { max_steps: 1_000_000 }) else panic("there are nodes")
  expect not patch.is_best() and patch.upper_bound - patch.score <= patch.score / 50
}

// The default steps come to 50 a node on a map of 2,000 by 2,000.
test "a map that's large for its steps gets most of the score that a long search finds" {
  network = make(:faint, 40_000, 1)
  must_include = each(none, some(0))
  short = find_patch(network, Options { must_include, max_steps: 50 * 40_000 })
    else panic("there are nodes")
  long = find_patch(network, Options { must_include, max_steps: 500 * 40_000 })
    else panic("there are nodes")
  expect short.score >= long.score * 3 / 4
}

// A search that learned nothing would have the sum of the gains as its bound.
test "however few the steps, the gap to the bound is under a tenth of the gains" (
  seed: u32,
  kind: Kind,
) {
  var rng = random.new(seed)
  network = make(kind, 4900, seed)
  must_include = if rng.chance(0.5) { some(rng.below(4900)) } else { none }
  gains = network.scores.sum(score => max(score, 0))
  for max_steps in [0, rng.below(100 * 4900)] {
    patch = find_patch(network, Options { must_include, max_steps }) else panic("there are nodes")
    expect patch.upper_bound - patch.score < gains / 10
  }
}

test "thousands of small gains around two hubs don't use up the steps" {
  var scores: List<Int> = [each(-1000, -100_000), -200_000], edges = List<(Int, Int)>()
  for node in 2..4002 {
    scores.push(1)
    edges.extend([(0, node), (1, node)])
  }

  patch = find_patch(Network.new(scores, edges), Options { max_steps: 10_000_000 })
    else panic("there are nodes")
  expect patch.is_best() and patch.score == max(4000 + scores[0], 1)
}

test "a costly hub is taken when only thousands of gains together pay for it" {
  network = with_hub(make(:faint, 10_000, each(3, 1)), loss: 5000, stride: 2)
  best = find_patch(network, Options { must_include: 10_000 }) else panic("there are nodes")
  found = find_patch(network, Options { max_steps: 20_000_000 }) else panic("there are nodes")
  expect found.score == best.score
  expect found.is_best()

  hasty = find_patch(network, Options { max_steps: 0 }) else panic("there are nodes")
  expect hasty.score >= best.score * 9 / 10
}

test "hubs of any cost leave a gap of under a tenth of the gains" (seed: u32, kind: Kind) {
  set_time_limit(120s)
  var rng = random.new(seed), network = make(kind, 10_000, seed)
  gains = network.scores.sum(score => max(score, 0))
  for _ in 0..1 + rng.below(3) {
    network = with_hub(network, loss: rng.below(gains / 2), stride: 1 + rng.below(5))
  }

  must_include = if rng.chance(0.5) { some(rng.below(10_000)) } else { none }
  patch = find_patch(network, Options { must_include, max_steps: 40_000_000 })
    else panic("there are nodes")
  expect patch.upper_bound - patch.score < gains / 10
}

test "two gains in a neutral plain are joined by one shortest path" {
  side = 150
  var scores = List.filled(side * side, 0)
  (scores[0], scores[side * side - 1]) = (5, 7)
  patch = find_patch(Network.new(scores, grid_edges(side))) else panic("there are nodes")
  expect patch.is_best() and patch.score == 12 and patch.nodes.size == 2 * side - 1
}
