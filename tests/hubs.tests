// A hub is a loss that's joined to a great many nodes, which can stall or mislead a search.

import bestpatch { Network, Options, find_patch, find_patch_within, find_patches_within }
import random
import ../bench/networks { Kind, grid_edges, make }
import ./calls { first_round, patch_within }
import ./maps { lehmer_numbers, with_hub }

// ### With no limit

test "thousands of small gains around two hubs don't use up the steps" {
  var scores: List<Int> = [each(-1000, -100_000), -200_000], edges = List<(Int, Int)>()
  for node in 2..4002 {
    scores.push(1)
    edges.extend([(0, node), (1, node)])
  }

  patch = find_patch(Network.new(scores, edges), Options { max_steps: 10_000_000 })
    else panic("there are nodes")
  expect patch.is_best() and patch.score == max(4000 + scores[0], 1)
}

test "a costly hub is taken when only thousands of gains together pay for it" {
  network = with_hub(make(:faint, 10_000, each(3, 1)), loss: 5000, stride: 2)
  best = find_patch(network, Options { must_include: 10_000 }) else panic("there are nodes")
  found = find_patch(network, Options { max_steps: 20_000_000 }) else panic("there are nodes")
  expect found.score == best.score
  expect found.is_best()

  hasty = find_patch(network, Options { max_steps: 0 }) else panic("there are nodes")
  expect hasty.score >= best.score * 9 / 10
}

test "hubs of any cost leave a gap of under a tenth of the gains" (seed: u32, kind: Kind) {
  set_time_limit(120s)
  var rng = random.new(seed), network = make(kind, 10_000, seed)
  gains = network.scores.sum(score => max(score, 0))
  for _ in 0..1 + rng.below(3) {
    network = with_hub(network, loss: rng.below(gains / 2), stride: 1 + rng.below(5))
  }

  must_include = if rng.chance(0.5) { some(rng.below(10_000)) } else { none }
  patch = find_patch(network, Options { must_include, max_steps: 40_000_000 })
    else panic("there are nodes")
  expect patch.upper_bound - patch.score < gains / 10
}

// ### Under a limit

// The hub only pays at a price that picks far more than the limit allows.
test "a costly hub doesn't use up the steps, whether or not the limit lets it pay" {
  set_time_limit(120s)
  network = with_hub(make(:faint, 100_000, 1), loss: 5000, stride: 2)
  (max_cost, has_hub) = each((50, false), (500, true))
  patch = find_patch_within(network, max_cost) else panic("every node fits")
  expect patch.is_best() and patch.nodes.has(network.scores.size - 1) == has_hub
}

// Each hub is joined to each of 20,000 gains, which come after the hubs.
fn shared_gains(hub_count: Size) -> Network {
  edges = List.filled_by(hub_count * 20_000, at => (at % hub_count, hub_count + at / hub_count))
  Network.new(List.filled(hub_count, -10_000) + List.filled(20_000, 1), edges)
}

test "hubs that share their gains leave a patch of one hub and all the gains that fit" {
  set_time_limit(120s)
  (hub_count, includes_a_gain) = each((10, false), (10, true), (8, false), (9, false), (20, false))
  options = Options { must_include: if includes_a_gain { 10 } else { none } }
  patch = patch_within(shared_gains(hub_count), 15_000, options)
  expect patch.score == 4999 and patch.nodes.size == 15_000
}

test "they still do if a small loss joins each gain to the next" {
  set_time_limit(120s)
  hubs = shared_gains(12)
  var scores = copy hubs.scores, edges = copy hubs.edges
  for gain in 13..hubs.scores.size {
    edges.extend([(gain - 1, scores.size), (gain, scores.size)])
    scores.push(-2)
  }

  expect patch_within(Network.new(scores, edges), 15_000).score == 4999
}

test "however many hubs share the gains, a patch is about as good as any one hub's" (seed: u32) {
  var rng = random.new(seed)
  (hub_count, max_cost, richest) = (rng.between(2, 20), rng.between(60, 250), rng.between(1, 9))
  var scores = List.filled_by(300, _ => rng.between(1, richest)), edges = List<(Int, Int)>()
  if rng.chance(0.7) {
    for gain in 1..300 {
      edges.extend([(gain - 1, scores.size), (gain, scores.size)])
      scores.push(-rng.between(richest, 3 * richest))
    }
  }

  // Each hub loses a part of what its richest gains bring.
  var known = 0
  for _ in 0..hub_count {
    share = rng.between(3, 10)
    gains = List.filled_by(300, gain => gain).filter(gain => gain == 0 or rng.below(10) < share)
    worth = gains[1..].map(gain => scores[gain]).sorted().last_items(max_cost - 2).sum()
    loss = worth * rng.between(40, 80) / 100
    edges.extend(gains.map(gain => (gain, scores.size)))
    scores.push(-loss)
    known = max(known, scores[0] + worth - loss)
  }

  options = Options { ..first_round, must_include: if rng.chance(0.5) { 0 } else { none } }
  expect patch_within(Network.new(scores, edges), max_cost, options).score >= known * 9 / 10
}

// ### Hubs that lose more than all the gains together

fn faint_map_with_ruinous_hub(side: Size) -> Network {
  scores = lehmer_numbers(side * side).map(x => x % 371 - 300)
  expect scores[..4] == [-259, 36, -22, -275]
  with_hub(Network.new(scores, grid_edges(side)), loss: 1_000_000_000, stride: 10)
}

test "a hub that's never worth taking doesn't ruin a map's patch" {
  options = Options { max_steps: 20_000_000 }
  patch = find_patch(faint_map_with_ruinous_hub(300), options) else panic("there are nodes")
  expect patch.score >= 13_500 and patch.upper_bound <= 18_000
}

test "nor that of a map of a million cells" {
  set_time_limit(120s)
  map = faint_map_with_ruinous_hub(1000)
  expect map.scores.sum(score => max(score, 0)) == 6_700_554
  patch = find_patch(map) else panic("there are nodes")
  expect patch.score >= 150_000 and patch.upper_bound <= 210_000
}

test "nodes that lose more than all the gains together change no patch or bound" (
  seed: u32,
  kind: Kind,
) {
  var rng = random.new(seed)
  plain = make(kind, 900, seed)
  gains = plain.scores.sum(score => max(score, 0))
  var network = plain
  for _ in 0..1 + rng.below(3) {
    loss = gains + if rng.chance(0.5) { 1 } else { rng.between(1, 1 << 60) }
    network = with_hub(network, loss, stride: 1 + rng.below(10))
  }

  must_include = if rng.chance(0.5) { some(rng.below(900)) } else { none }
  options = Options { must_include, max_steps: rng.below(300_000) }
  max_cost = if rng.chance(0.5) { rng.between(1, 200) } else { Int.max_value() }
  expect find_patches_within(network, 2, max_cost, options)
    == find_patches_within(plain, 2, max_cost, options)
}
