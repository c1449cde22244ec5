// Draws networks of the kinds in hard_cases.tests. Each patch is compared with one that's known to
// be there, or with the patch of an easier network that lies inside the hard one.

import bestpatch { Network, Options, find_patches_within }
import random
import ../bench/networks { Kind, grid_edges, make }
import ./calls { patch_within }
import ./maps { with_hub }

// A small map can be searched in full, so only the first round shows what a large one would get.
const first_round = Options { max_steps: 0 }

// A wide plain that gains a little, and a hot spot for 16 nodes that's a square or four peaks.
fn plain_and_hot_spot(edit rng: random.Rng) -> Network {
  (top, left, has_peaks) = (rng.below(4), rng.below(20), rng.chance(0.5))
  scores = List.filled_by(24 * 24, node => {
    rng.between(-3, 3) + match (node / 24 - top, node % 24 - left) {
      (0 | 3, 0 | 3) if has_peaks => 600
      (0..=3, 0..=3) if not has_peaks => 90
      else => if node / 24 >= 14 { 50 } else { -150 }
    }
  })

  Network.new(scores, grid_edges(24))
}

// The parts as one network. If there's a barrier, each part is joined to it.
fn side_by_side(parts: [Network], barrier: Int?) -> Network {
  var scores: List<Int> = [barrier else -1], edges = List<(Int, Int)>()
  for part in parts {
    first = Int(scores.size)
    if barrier is not none { edges.push((0, first)) }
    edges.extend(part.edges.map(((a, b)) => (first + a, first + b)))
    scores.extend(part.scores)
  }

  Network.new(scores, edges)
}

test "a network in parts gets about as good a patch as any of its parts gets alone" (seed: u32) {
  var rng = random.new(seed)
  var parts: List<Network> = [plain_and_hot_spot(edit rng)]
  for _ in 0..1 + rng.below(3) {
    scores = List.filled_by(9, node => if node == 4 { rng.between(500, 1200) } else { -150 })
    parts.push(Network.new(scores, grid_edges(3)))
  }

  if rng.chance(0.3) { parts.push(plain_and_hot_spot(edit rng)) }
  rng.shuffle(edit parts)
  network = side_by_side(parts, if rng.chance(0.5) { some(-1000) } else { none })
  patch = patch_within(network, 16, Options { ..first_round, max_node_loss: 999 })
  for part in parts {
    expect patch.score >= patch_within(part, 16, first_round).score * 9 / 10
  }
}

// The scores of a map of 40 by 40 with one hot spot, this far from the first cell.
fn hot_spot(edit rng: random.Rng, distance: Int, radius: Int, slope: Int) -> List<Int> {
  row = rng.between(max(distance - 39, 0), min(distance, 39))
  is_flat = rng.chance(0.3)
  List.filled_by(40 * 40, node => {
    height = radius - (node / 40 - row).abs() - (node % 40 - (distance - row)).abs()
    if height <= 0 { -1 } else if is_flat { slope * radius / 2 } else { slope * height }
  })
}

test "more hot spots never leave a much poorer patch, with a node to include" (seed: u32) {
  var rng = random.new(seed)
  max_cost = rng.between(30, 45)
  var spots: List<List<Int>> = [hot_spot(edit rng, max_cost + rng.between(3, 10), 14, 50)]
  for _ in 0..1 + rng.below(2) {
    spots.push(hot_spot(edit rng, rng.between(10, 20), rng.between(3, 5), rng.between(50, 100)))
  }

  options = Options { ..first_round, must_include: 0 }
  highest = List.filled_by(40 * 40, node => spots.map(spot => spot[node]).max() else -1)
  patch = patch_within(Network.new(highest, grid_edges(40)), max_cost, options)
  for spot in spots {
    alone = patch_within(Network.new(spot, grid_edges(40)), max_cost, options)
    expect patch.score >= alone.score * 9 / 10
  }
}

// A tree that joined all the small gains would take a long way round to the hill.
test "small gains here and there don't keep a patch from a hill that it can just reach" (
  seed: u32,
) {
  var rng = random.new(seed)
  hill = hot_spot(edit rng, distance: 36, radius: 4, slope: 200)
  far = hot_spot(edit rng, distance: 62, radius: 14, slope: 200)
  scores = List.filled_by(40 * 40, node => {
    max(max(hill[node], far[node]), if rng.chance(0.01) { 300 } else { -1 })
  })

  options = Options { ..first_round, must_include: 0 }
  patch = patch_within(Network.new(scores, grid_edges(40)), 52, options)
  alone = patch_within(Network.new(hill, grid_edges(40)), 52, options)
  expect patch.score >= alone.score * 9 / 10
}

test "a far hill doesn't hide a near hot spot whose gains don't touch" (seed: u32) {
  var rng = random.new(seed)
  far = hot_spot(edit rng, distance: 62, radius: 20, slope: 50)
  (top, left) = (rng.between(2, 6), rng.between(2, 6))
  near = List.filled_by(40 * 40, node => match (node / 40 - top, node % 40 - left) {
    (0 | 2 | 4 | 6, 0 | 2 | 4 | 6) => rng.between(150, 250)
    else => -rng.between(1, 5)
  })

  options = Options { ..first_round, must_include: 0 }
  both = List.filled_by(40 * 40, node => if far[node] > 0 { far[node] } else { near[node] })
  patch = patch_within(Network.new(both, grid_edges(40)), 50, options)
  alone = patch_within(Network.new(near, grid_edges(40)), 50, options)
  expect patch.score >= alone.score * 9 / 10
}

test "however many hubs share the gains, a patch is about as good as any one hub's" (seed: u32) {
  var rng = random.new(seed)
  (hub_count, max_cost, richest) = (rng.between(2, 20), rng.between(60, 250), rng.between(1, 9))
  var scores = List.filled_by(300, _ => rng.between(1, richest)), edges = List<(Int, Int)>()
  if rng.chance(0.7) {
    for gain in 1..300 {
      edges.extend([(gain - 1, scores.size), (gain, scores.size)])
      scores.push(-rng.between(richest, 3 * richest))
    }
  }

  // Each hub loses a part of what its richest gains bring.
  var known = 0
  for _ in 0..hub_count {
    share = rng.between(3, 10)
    gains = List.filled_by(300, gain => gain).filter(gain => gain == 0 or rng.below(10) < share)
    worth = gains[1..].map(gain => scores[gain]).sorted().last_items(max_cost - 2).sum()
    loss = worth * rng.between(40, 80) / 100
    edges.extend(gains.map(gain => (gain, scores.size)))
    scores.push(-loss)
    known = max(known, scores[0] + worth - loss)
  }

  options = Options { ..first_round, must_include: if rng.chance(0.5) { 0 } else { none } }
  expect patch_within(Network.new(scores, edges), max_cost, options).score >= known * 9 / 10
}

test "nodes that lose more than all the gains together change no patch or bound" (
  seed: u32,
  kind: Kind,
) {
  var rng = random.new(seed)
  plain = make(kind, 900, seed)
  gains = plain.scores.sum(score => max(score, 0))
  var network = plain
  for _ in 0..1 + rng.below(3) {
    loss = gains + if rng.chance(0.5) { 1 } else { rng.between(1, 1 << 60) }
    network = with_hub(network, loss, stride: 1 + rng.below(10))
  }

  must_include = if rng.chance(0.5) { some(rng.below(900)) } else { none }
  options = Options { must_include, max_steps: rng.below(300_000) }
  max_cost = if rng.chance(0.5) { rng.between(1, 200) } else { Int.max_value() }
  expect find_patches_within(network, 2, max_cost, options)
    == find_patches_within(plain, 2, max_cost, options)
}

// The node to include and the barriers may have any price, since the search buys neither.
test "the part of a limit that no patch can spend changes no patch or bound" (
  seed: u32,
  kind: Kind,
) {
  var rng = random.new(seed)
  plain = make(kind, 100, seed)
  (price, most) = (rng.between(2, 1000), rng.between(1, 3))
  var costs = plain.costs.map(_ => price * rng.between(1, most))
  var options = Options { max_steps: rng.below(100_000) }, max_cost = price * rng.between(3, 30)
  if rng.chance(0.5) {
    root = rng.below(100)
    options = Options { ..options, must_include: root, max_node_loss: 130 }
    for node, score in plain.scores {
      if score < -130 or node == root { costs[node] = price + rng.below(price) }
    }

    max_cost += costs[root]
  }

  network = plain.with_costs(costs)
  expect patch_within(network, max_cost + rng.below(price), options)
    == patch_within(network, max_cost, options)
}
