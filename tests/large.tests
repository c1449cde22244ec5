// Checks how far the search gets on networks that are too large for the model.

import bestpatch { Network, Options, find_patch }
import random
import ../bench/networks { Kind, grid_edges, make }

test "each kind of network is solved at 400 nodes, in a small share of the usual steps" {
  network = make(each(Kind.all), 400, each(1, 2))
  expect find_patch(network, Options { max_steps: 2_000_000 })?.is_best() == true
}

test "a short search of a hard network ends within 2% of its bound" {
  network = make(:noise, 2500, 1)
  patch = find_patch(network, Options { max_steps: 1_000_000 }) else panic("there are nodes")
  expect not patch.is_best() and patch.upper_bound - patch.score <= patch.score / 50
}

// The default steps come to 50 a node on a map of 2,000 by 2,000.
test "a map that's large for its steps gets most of the score that a long search finds" {
  network = make(:faint, 40_000, 1)
  must_include = each(none, some(0))
  short = find_patch(network, Options { must_include, max_steps: 50 * 40_000 })
    else panic("there are nodes")
  long = find_patch(network, Options { must_include, max_steps: 500 * 40_000 })
    else panic("there are nodes")
  expect short.score >= long.score * 3 / 4
}

// A search that learned nothing would have the sum of the gains as its bound.
test "however few the steps, the gap to the bound is under a tenth of the gains" (
  seed: u32,
  kind: Kind,
) {
  var rng = random.new(seed)
  network = make(kind, 4900, seed)
  must_include = if rng.chance(0.5) { some(rng.below(4900)) } else { none }
  gains = network.scores.sum(score => max(score, 0))
  for max_steps in [0, rng.below(100 * 4900)] {
    patch = find_patch(network, Options { must_include, max_steps }) else panic("there are nodes")
    expect patch.upper_bound - patch.score < gains / 10
  }
}

test "two gains in a neutral plain are joined by one shortest path" {
  side = 150
  var scores = List.filled(side * side, 0)
  (scores[0], scores[side * side - 1]) = (5, 7)
  patch = find_patch(Network.new(scores, grid_edges(side))) else panic("there are nodes")
  expect patch.is_best() and patch.score == 12 and patch.nodes.size == 2 * side - 1
}
