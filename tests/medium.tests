// Compares the package with a second exact method, on networks that have few gains but are large
// and tangled enough to make the search branch.

import bestpatch { Network, Options, find_patch, find_patches }
import random
import ./model { Case }

// Dreyfus and Wagner's method. `costs[set][node]` is the least that's lost by a connected set that
// has the node and those of the first `gain_count` nodes that are in `set`. Only those may gain.
fn best_score(case: Case, gain_count: Size, must_include: Int?) -> Int {
  losses = case.scores.map(score => i128(max(-score, 0)))
  var costs: List<List<i128>> = [[]], best = i128(Int.min_value())
  for set in 1..1 << gain_count {
    var row = List.filled(losses.size, i128(1) << 100), gains = i128(0)
    for gain in 0..gain_count {
      if set == 1 << gain { row[gain] = 0 }
      if (set >> gain) & 1 == 1 { gains += case.scores[gain] }
    }

    for part in 1..set {
      if part & set != part { continue }
      for node, loss in losses {
        row[node] = min(row[node], costs[part][node] + costs[set - part][node] - loss)
      }
    }

    spread(edit row, case.edges, losses)
    cost = if must_include is some(node) { row[node] } else { row.min() else panic("no nodes") }
    best = max(best, gains - cost)
    costs.push(row)
  }

  if must_include is some(node) { best = max(best, case.scores[node]) }
  Int(best)
}

fn spread(edit costs: List<i128>, edges: [(Int, Int)], losses: [i128]) {
  loop {
    before = copy costs
    for (a, b) in edges {
      costs[a] = min(costs[a], costs[b] + losses[a])
      costs[b] = min(costs[b], costs[a] + losses[b])
    }

    if costs == before { return }
  }
}

// Each loss serves a few gains at a similar price, as in a set cover, whose bounds are often loose.
fn tangled_case(edit rng: random.Rng, gain_count: Size, price: Int) -> Case {
  var scores = List.filled_by(gain_count, _ => 1 + rng.below(6 * price)), edges = List<(Int, Int)>()
  for node in gain_count..gain_count + 10 + rng.below(20) {
    scores.push(-2 * price - rng.below(price))
    for _ in 0..3 {
      edges.push((node, rng.below(if rng.chance(0.85) { gain_count } else { node })))
    }
  }

  Case { scores, edges }
}

fn check(case: Case, gain_count: Size, must_include: Int?) {
  check_against(best_score(case, gain_count, must_include), case, must_include)
}

fn check_against(best: Int, case: Case, must_include: Int?) {
  network = Network.new(case.scores, case.edges)
  for max_steps in [0, 300, 1000, 3000, 10_000, Int.max_value()] {
    patch = find_patch(network, Options { must_include, max_steps }) else panic("there are nodes")
    expect patch.score <= best <= patch.upper_bound
    if max_steps == Int.max_value() { expect patch.is_best() }
  }
}

test "tangled networks agree with Dreyfus and Wagner's method" (seed: u32) {
  var rng = random.new(seed)
  case = tangled_case(edit rng, 8, price: [1, 4, 100][seed % 3])
  check(case, 8, if rng.chance(0.5) { rng.below(case.scores.size) } else { none })
}

// A taken node is cut off and scores 0, so it beats no patch that gains.
test "so do their further patches" (seed: u32) {
  var rng = random.new(seed), case = tangled_case(edit rng, 8, price: 4)
  for edit score in case.scores[..8] { score = 1 + score / 3 }
  max_steps = if rng.chance(0.5) { rng.below(1000) } else { Int.max_value() }
  options = Options { must_include: rng.below(case.scores.size), max_steps }
  for at, patch in find_patches(Network.new(case.scores, case.edges), 4, options) {
    if at > 0 {
      expect patch.score <= best_score(case, 8, none) <= patch.upper_bound
    }

    if max_steps == Int.max_value() { expect patch.is_best() }
    for node in patch.nodes { case.scores[node] = 0 }
    case.edges.retain(((a, b)) => not patch.nodes.has(a) and not patch.nodes.has(b))
  }
}

// The islands are searched side by side, so their merges are interleaved.
test "so does the best of several islands" (seed: u32) {
  var rng = random.new(seed), scores = List<Int>(), edges = List<(Int, Int)>(), best = 0
  for _ in 0..4 {
    island = tangled_case(edit rng, 7, price: 4)
    best = max(best, best_score(island, 7, none))
    for (a, b) in island.edges { edges.push((scores.size + a, scores.size + b)) }
    scores.extend(island.scores)
  }

  check_against(best, Case { scores, edges }, none)
}

test "so do those whose scores are as large as they may be" (seed: u32) {
  var rng = random.new(seed), case = tangled_case(edit rng, 6, price: 100)
  for _ in 0..rng.below(3) { case.scores[rng.below(case.scores.size)] *= 1_000_000 }
  factor = Int.max_value() / case.scores.sum(score => score.abs())
  for edit score in case.scores { score *= factor }
  check(case, 6, if rng.chance(0.5) { rng.below(case.scores.size) } else { none })
}

test "a single loss may be as large as an Int" {
  case = Case {
    scores: [0, -Int.max_value(), 0, 0],
    edges: [(0, 1), (1, 2), (2, 3), (3, 0), (1, 3)],
  }

  network = Network.new(case.scores, case.edges)
  expect find_patch(network, Options { must_include: 1 })?.score == -Int.max_value()
  expect find_patch(network)?.score == 0
}
