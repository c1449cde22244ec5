// Compares every patch with a third exact method, on long grids that have dozens of gains.

import bestpatch { Network, Options, Patch, find_patches, find_patches_within }
import random
import ./model { Case, Limit }

// For each of the last few nodes, 0 if it's out of the set, and otherwise the number of its piece.
type Front = List<Int>

// Sweeps along the nodes, and keeps the best score for each way that a set can cross the front, at
// each cost. No edge may join nodes that are more than `width` apart.
fn swept_best(
  case: Case,
  width: Size,
  must_include: Int?,
  is_banned: [Bool],
  limit: Limit? = none,
) -> Int? {
  var bests = Map.of_pairs([((List.filled(width, 0), 0), 0)]), best: Int? = none
  for node, score in case.scores {
    joined = case.edges
      .filter(((a, b)) => max(a, b) == node and a != b)
      .map(((a, b)) => min(a, b) - node + width)
    var next = Map<(Front, Int), Int>()
    for (front, spent), so_far in bests {
      if must_include != node { keep(edit next, front + [0], spent, so_far) }
      cost = if limit is some(Limit { costs, .. }) { spent + costs[node] } else { 0 }
      if is_banned[node] or cost > (limit?.max_cost else 0) { continue }

      pieces = joined.map(at => front[at])
      grown = front.map(piece => if piece > 0 and pieces.has(piece) { -1 } else { piece }) + [-1]
      keep(edit next, grown, cost, so_far + score)
      is_whole = grown.all(piece => piece <= 0) and (must_include else 0) <= node
      if is_whole { best = max(best else Int.min_value(), so_far + score) }
    }

    bests = next
  }

  best
}

// Moves the front on by one node, unless that would leave a piece behind that nothing can join.
fn keep(edit bests: Map<(Front, Int), Int>, pieces: [Int], cost: Int, score: Int) {
  if pieces[0] != 0 and not pieces[1..].has(pieces[0]) { return }
  var seen: List<Int> = [0], front = Front()
  for piece in pieces[1..] {
    seen.push_unique(piece)
    front.push(seen.find(piece) else panic("it was just added"))
  }

  edit best = bests.get_or_insert((front, cost), score)
  best = max(best, score)
}

type Kind = noise | checkered | ties | tangled

fn grid(edit rng: random.Rng, kind: Kind, width: Size, length: Size) -> Case {
  scores = List.filled_by(width * length, node => {
    is_light = (node % width + node / width) % 2 == 0
    match kind {
      :noise => rng.between(-140, 70)
      :checkered | :tangled => if is_light { rng.between(1, 30) } else { -rng.between(25, 45) }
      :ties => if is_light { rng.between(0, 2) } else { -2 }
    }
  })

  var edges = List<(Int, Int)>()
  for node in 0..scores.size {
    if node % width > 0 { edges.push((node - 1, node)) }
    if node >= width { edges.push((node - width, node)) }
    if kind is :tangled and node >= 3 and rng.chance(0.3) { edges.push((node - 3, node)) }
  }

  Case { scores, edges }
}

// Compares the first few patches of a call, which had these options and this limit, with the sweep.
// If there's no limit, each node has to cost 1.
fn check(patches: [Patch], case: Case, width: Size, options: Options, limit: Limit? = none) {
  var must_include = options.must_include
  var is_banned = case.scores.map(score => options.max_node_loss is some(most) and -score > most)
  if must_include is some(node) { is_banned[node] = false }
  for patch in patches {
    best = swept_best(case, width, must_include, is_banned, limit) else panic("a patch was found")
    expect not patch.nodes.any(node => is_banned[node])
    expect patch.cost <= (limit?.max_cost else case.scores.size)
    expect patch.score <= best <= patch.upper_bound
    if options.max_steps == Int.max_value() { expect patch.is_best() }
    for node in patch.nodes { is_banned[node] = true }
    must_include = none
  }
}

test "the sweep agrees with trying every set" (seed: u32, kind: Kind) {
  var rng = random.new(seed)
  case = grid(edit rng, kind, 3, 3)
  (must_include, banned) = (rng.below(9), rng.below(1 << 9))
  is_banned = List.filled_by(9, node => (banned >> node) & 1 == 1)
  expect swept_best(case, 3, none, is_banned) == case.best_score(none, banned)
  expect swept_best(case, 3, must_include, is_banned) == case.best_score(must_include, banned)

  limit = Limit { costs: List.filled_by(9, _ => rng.below(4)), max_cost: rng.below(12) }
  expect swept_best(case, 3, none, is_banned, limit) == case.best_score(none, banned, limit)
  expect swept_best(case, 3, must_include, is_banned, limit)
    == case.best_score(must_include, banned, limit)
}

test "each patch of a grid of 100 nodes agrees with the sweep" (seed: u32, kind: Kind) {
  set_time_limit(120s)
  var rng = random.new(seed)
  case = grid(edit rng, kind, 5, 20)
  must_include = if rng.chance(0.5) { some(rng.below(100)) } else { none }
  for max_steps in [rng.below(10_000), Int.max_value()] {
    options = Options { must_include, max_steps }
    check(find_patches(Network.new(case.scores, case.edges), 3, options), case, 5, options)
  }
}

test "so does each patch of a wider grid, with over 80 gains" {
  set_time_limit(120s)
  var rng = random.new(1)
  case = grid(edit rng, each(Kind.checkered, :tangled), 6, 28)
  expect case.scores.count(score => score > 0) > 80
  options = Options { max_steps: each(20_000, Int.max_value()) }
  check(find_patches(Network.new(case.scores, case.edges), 3, options), case, 6, options)
}

test "each patch of a grid of 60 nodes agrees with the sweep, under a limit" (
  seed: u32,
  kind: Kind,
) {
  set_time_limit(120s)
  var rng = random.new(seed)
  case = grid(edit rng, kind, 3, 20)
  costs = List.filled_by(60, _ => if seed % 2 == 0 { 1 } else { rng.below(4) })
  limit = Limit { costs, max_cost: rng.between(3, 20) }
  network = Network.new(case.scores, case.edges).with_costs(costs)
  must_include = if rng.chance(0.5) { some(rng.below(60)) } else { none }
  for max_steps in [rng.below(100_000), Int.max_value()] {
    options = Options { must_include, max_steps }
    check(find_patches_within(network, 2, limit.max_cost, options), case, 3, options, limit)
  }
}

test "each patch of a grid with barriers agrees with the sweep, with or without a limit" (
  seed: u32,
  kind: Kind,
) {
  set_time_limit(120s)
  var rng = random.new(seed), case = grid(edit rng, kind, 3, 20)
  for _ in 0..12 { case.scores[rng.below(60)] = -rng.between(3, 60) }
  max_node_loss = case.scores[rng.below(60)].abs()
  max_cost = if rng.chance(0.5) { rng.between(3, 20) } else { 60 }
  limit: Limit? = if max_cost < 60 { Limit { costs: List.filled(60, 1), max_cost } } else { none }
  network = Network.new(case.scores, case.edges)
  must_include = if rng.chance(0.5) { some(rng.below(60)) } else { none }
  for max_steps in [rng.below(100_000), Int.max_value()] {
    options = Options { must_include, max_steps, max_node_loss }
    check(find_patches_within(network, 2, max_cost, options), case, 3, options, limit)
  }
}
