// Under a limit, a hot spot that's too far off or too large mustn't hide one that suits the limit.
// A map that's drawn at random is compared with an easier one that lies inside it.

import bestpatch { Network, Options, Patch }
import random
import ../bench/networks { grid_edges }
import ./calls { first_round, patch_within }

// The patch has to start between a small hill that's near, and perhaps a large one that's far.
fn walk_to_hills(max_cost: Int, has_far_hill: Bool = true) -> Patch {
  scores = List.filled_by(300 * 300, node => {
    (row, column) = (node / 300, node % 300)
    near = 10 * (10 - (row - 180).abs() - (column - 110).abs())
    far = 5 * (50 - (row - 230).abs() - (column - 240).abs())
    max(max(near, -1), if has_far_hill { far } else { -1 })
  })

  map = Network.new(scores, grid_edges(300))
  patch_within(map, max_cost, Options { must_include: 150 * 300 + 150 })
}

test "a far hot spot doesn't hide a better one that's near the node to include" {
  set_time_limit(120s)
  expect walk_to_hills(150, has_far_hill: each(false, true)).score == 4890
}

test "the far hot spot is taken when it's worth the walk" {
  set_time_limit(120s)
  (max_cost, least) = each((200, 13_095), (300, 34_885))
  expect walk_to_hills(max_cost).score >= least
}

// The scores of a map of 40 by 40 with one hot spot, this far from the first cell.
fn hot_spot(edit rng: random.Rng, distance: Int, radius: Int, slope: Int) -> List<Int> {
  row = rng.between(max(distance - 39, 0), min(distance, 39))
  is_flat = rng.chance(0.3)
  List.filled_by(40 * 40, node => {
    height = radius - (node / 40 - row).abs() - (node % 40 - (distance - row)).abs()
    if height <= 0 { -1 } else if is_flat { slope * radius / 2 } else { slope * height }
  })
}

test "more hot spots never leave a much poorer patch, with a node to include" (seed: u32) {
  var rng = random.new(seed)
  max_cost = rng.between(30, 45)
  var spots: List<List<Int>> = [hot_spot(edit rng, max_cost + rng.between(3, 10), 14, 50)]
  for _ in 0..1 + rng.below(2) {
    spots.push(hot_spot(edit rng, rng.between(10, 20), rng.between(3, 5), rng.between(50, 100)))
  }

  options = Options { ..first_round, must_include: 0 }
  highest = List.filled_by(40 * 40, node => spots.map(spot => spot[node]).max() else -1)
  patch = patch_within(Network.new(highest, grid_edges(40)), max_cost, options)
  for spot in spots {
    alone = patch_within(Network.new(spot, grid_edges(40)), max_cost, options)
    expect patch.score >= alone.score * 9 / 10
  }
}

// A tree that joined all the small gains would take a long way round to the hill.
test "small gains here and there don't keep a patch from a hill that it can just reach" (
  seed: u32,
) {
  var rng = random.new(seed)
  hill = hot_spot(edit rng, distance: 36, radius: 4, slope: 200)
  far = hot_spot(edit rng, distance: 62, radius: 14, slope: 200)
  scores = List.filled_by(40 * 40, node => {
    max(max(hill[node], far[node]), if rng.chance(0.01) { 300 } else { -1 })
  })

  options = Options { ..first_round, must_include: 0 }
  patch = patch_within(Network.new(scores, grid_edges(40)), 52, options)
  alone = patch_within(Network.new(hill, grid_edges(40)), 52, options)
  expect patch.score >= alone.score * 9 / 10
}

test "a far hill doesn't hide a near hot spot whose gains don't touch" (seed: u32) {
  var rng = random.new(seed)
  far = hot_spot(edit rng, distance: 62, radius: 20, slope: 50)
  (top, left) = (rng.between(2, 6), rng.between(2, 6))
  near = List.filled_by(40 * 40, node => match (node / 40 - top, node % 40 - left) {
    (0 | 2 | 4 | 6, 0 | 2 | 4 | 6) => rng.between(150, 250)
    else => -rng.between(1, 5)
  })

  options = Options { ..first_round, must_include: 0 }
  both = List.filled_by(40 * 40, node => if far[node] > 0 { far[node] } else { near[node] })
  patch = patch_within(Network.new(both, grid_edges(40)), 50, options)
  alone = patch_within(Network.new(near, grid_edges(40)), 50, options)
  expect patch.score >= alone.score * 9 / 10
}
