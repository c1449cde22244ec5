// The part of a limit that the costs can't add up to mustn't stall a search or change its answer.

import bestpatch { Network, Options }
import random
import ../bench/networks { Kind, grid_edges, make }
import ./calls { patch_within }
import ./maps { three_squares }

// The score and cost of the patch, which has to be called best.
fn best_within(network: Network, max_cost: Int) -> (Int, Int) {
  patch = patch_within(network, max_cost)
  expect patch.is_best()
  (patch.score, patch.cost)
}

test "a limit between two multiples of a map's one price gives the patch of the lower one" {
  set_time_limit(120s)
  map = three_squares(has_motorway: true).with_costs(List.filled(300 * 300, 100))
  for max_cost in [5050, 5099] {
    expect patch_within(map, max_cost) == patch_within(map, 5000)
  }

  expect best_within(map, 5000) == (450, 5000) and best_within(map, 5100) == (459, 5100)
}

test "such a limit doesn't stall the search of a plateau, with one price or two" {
  set_time_limit(120s)
  even = Network.new(List.filled(49, 10), grid_edges(7)).with_costs(List.filled(49, 3))
  for max_cost in [48, 49, 50] { expect best_within(even, max_cost) == (160, 48) }
  expect best_within(even, 51) == (170, 51)

  scores = List.filled_by(49, cell => if cell % 2 == 0 { 20 } else { 10 })
  mixed = Network.new(scores, grid_edges(7)).with_costs(scores.map(score => 10 * score))
  for max_cost in [2400, 2499] { expect best_within(mixed, max_cost) == (240, 2400) }
}

// The node to include and the barriers may have any price, since the search buys neither.
test "the part of a limit that no patch can spend changes no patch or bound" (
  seed: u32,
  kind: Kind,
) {
  var rng = random.new(seed)
  plain = make(kind, 100, seed)
  (price, most) = (rng.between(2, 1000), rng.between(1, 3))
  var costs = plain.costs.map(_ => price * rng.between(1, most))
  var options = Options { max_steps: rng.below(100_000) }, max_cost = price * rng.between(3, 30)
  if rng.chance(0.5) {
    must_include = rng.below(100)
    options = Options { ..options, must_include, max_node_loss: 130 }
    for node, score in plain.scores {
      if score < -130 or node == must_include { costs[node] = price + rng.below(price) }
    }

    max_cost += costs[must_include]
  }

  network = plain.with_costs(costs)
  expect patch_within(network, max_cost + rng.below(price), options)
    == patch_within(network, max_cost, options)
}
