// The owner's cases of networks that can mislead or stall a search. Unless one says otherwise, it
// has the default steps.

import bestpatch { Network, Options, Patch, find_patch }
import ../bench/networks { grid_edges }
import ./calls { patch_within }
import ./maps { lehmer_numbers, three_squares, with_hub }

test "a rich cell beyond a barrier, or on an island, doesn't hide the best hot spot" {
  set_time_limit(120s)
  scores = List.filled_by(300 * 300, node => match (node / 300, node % 300) {
    (_, 10) => -1000
    (5, 5) => 500
    (0..=9, 290..=299) => 9
    (150..=299, 11..=299) => 5
    else => -30
  })

  (max_node_loss, is_cut) = each<(Int?, Bool)>((999, false), (none, true), (none, false))
  edges = grid_edges(300).filter(((a, b)) => not is_cut or (a % 300 != 10 and b % 300 != 10))
  patch = patch_within(Network.new(scores, edges), 100, Options { max_node_loss })
  expect patch.score == 900
  expect patch.nodes == List.filled_by(100, cell => cell / 10 * 300 + 290 + cell % 10)
}

// The patch has to start between a small hill that's near, and perhaps a large one that's far.
fn walk_to_hills(max_cost: Int, has_far_hill: Bool = true) -> Patch {
  scores = List.filled_by(300 * 300, node => {
    (row, column) = (node / 300, node % 300)
    near = 10 * (10 - (row - 180).abs() - (column - 110).abs())
    far = 5 * (50 - (row - 230).abs() - (column - 240).abs())
    max(max(near, -1), if has_far_hill { far } else { -1 })
  })

  map = Network.new(scores, grid_edges(300))
  patch_within(map, max_cost, Options { must_include: 150 * 300 + 150 })
}

test "a far hot spot doesn't hide a better one that's near the node to include" {
  set_time_limit(120s)
  expect walk_to_hills(150, has_far_hill: each(false, true)).score == 4890
}

test "the far hot spot is taken when it's worth the walk" {
  set_time_limit(120s)
  (max_cost, least) = each((200, 13_095), (300, 34_885))
  expect walk_to_hills(max_cost).score >= least
}

// Each hub is joined to each of 20,000 gains, which come after the hubs.
fn shared_gains(hub_count: Size) -> Network {
  edges = List.filled_by(hub_count * 20_000, at => (at % hub_count, hub_count + at / hub_count))
  Network.new(List.filled(hub_count, -10_000) + List.filled(20_000, 1), edges)
}

test "hubs that share their gains leave a patch of one hub and all the gains that fit" {
  set_time_limit(120s)
  (hub_count, has_root) = each((10, false), (10, true), (8, false), (9, false), (20, false))
  options = Options { must_include: if has_root { 10 } else { none } }
  patch = patch_within(shared_gains(hub_count), 15_000, options)
  expect patch.score == 4999 and patch.nodes.size == 15_000
}

test "they still do if a small loss joins each gain to the next" {
  set_time_limit(120s)
  hubs = shared_gains(12)
  var scores = copy hubs.scores, edges = copy hubs.edges
  for gain in 13..hubs.scores.size {
    edges.extend([(gain - 1, scores.size), (gain, scores.size)])
    scores.push(-2)
  }

  expect patch_within(Network.new(scores, edges), 15_000).score == 4999
}

fn faint_map_with_ruinous_hub(side: Size) -> Network {
  scores = lehmer_numbers(side * side).map(x => x % 371 - 300)
  expect scores[..4] == [-259, 36, -22, -275]
  with_hub(Network.new(scores, grid_edges(side)), loss: 1_000_000_000, stride: 10)
}

test "a hub that's never worth taking doesn't ruin a map's patch" {
  options = Options { max_steps: 20_000_000 }
  patch = find_patch(faint_map_with_ruinous_hub(300), options) else panic("there are nodes")
  expect patch.score >= 13_500 and patch.upper_bound <= 18_000
}

test "nor that of a map of a million cells" {
  set_time_limit(120s)
  map = faint_map_with_ruinous_hub(1000)
  expect map.scores.sum(score => max(score, 0)) == 6_700_554
  patch = find_patch(map) else panic("there are nodes")
  expect patch.score >= 150_000 and patch.upper_bound <= 210_000
}

// The score and cost of the patch, which has to be called best.
fn best_within(network: Network, max_cost: Int) -> (Int, Int) {
  patch = patch_within(network, max_cost)
  expect patch.is_best()
  (patch.score, patch.cost)
}

test "a limit between two multiples of a map's one price gives the patch of the lower one" {
  set_time_limit(120s)
  map = three_squares(has_motorway: true).with_costs(List.filled(300 * 300, 100))
  for max_cost in [5050, 5099] {
    expect patch_within(map, max_cost) == patch_within(map, 5000)
  }

  expect best_within(map, 5000) == (450, 5000) and best_within(map, 5100) == (459, 5100)
}

test "such a limit doesn't stall the search of a plateau, with one price or two" {
  set_time_limit(120s)
  even = Network.new(List.filled(49, 10), grid_edges(7)).with_costs(List.filled(49, 3))
  for max_cost in [48, 49, 50] { expect best_within(even, max_cost) == (160, 48) }
  expect best_within(even, 51) == (170, 51)

  scores = List.filled_by(49, cell => if cell % 2 == 0 { 20 } else { 10 })
  mixed = Network.new(scores, grid_edges(7)).with_costs(scores.map(score => 10 * score))
  for max_cost in [2400, 2499] { expect best_within(mixed, max_cost) == (240, 2400) }
}
