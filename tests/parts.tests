// Under a limit, one connected part of a network mustn't hide a better patch in another.

import bestpatch { Network, Options }
import random
import ../bench/networks { grid_edges }
import ./calls { first_round, patch_within }

test "a rich cell beyond a barrier, or on an island, doesn't hide the best hot spot" {
  set_time_limit(120s)
  scores = List.filled_by(300 * 300, node => match (node / 300, node % 300) {
    (_, 10) => -1000
    (5, 5) => 500
    (0..=9, 290..=299) => 9
    (150..=299, 11..=299) => 5
    else => -30
  })

  (max_node_loss, is_cut) = each<(Int?, Bool)>((999, false), (none, true), (none, false))
  edges = grid_edges(300).filter(((a, b)) => not is_cut or (a % 300 != 10 and b % 300 != 10))
  patch = patch_within(Network.new(scores, edges), 100, Options { max_node_loss })
  expect patch.score == 900
  expect patch.nodes == List.filled_by(100, cell => cell / 10 * 300 + 290 + cell % 10)
}

// A wide plain that gains a little, and a hot spot for 16 nodes that's a square or four peaks.
fn plain_and_hot_spot(edit rng: random.Rng) -> Network {
  (top, left, has_peaks) = (rng.below(4), rng.below(20), rng.chance(0.5))
  scores = List.filled_by(24 * 24, node => {
    rng.between(-3, 3) + match (node / 24 - top, node % 24 - left) {
      (0 | 3, 0 | 3) if has_peaks => 600
      (0..=3, 0..=3) if not has_peaks => 90
      else => if node / 24 >= 14 { 50 } else { -150 }
    }
  })

  Network.new(scores, grid_edges(24))
}

// The parts as one network. If there's a barrier, each part is joined to it.
fn side_by_side(parts: [Network], barrier: Int?) -> Network {
  var scores: List<Int> = [barrier else -1], edges = List<(Int, Int)>()
  for part in parts {
    first = Int(scores.size)
    if barrier is not none { edges.push((0, first)) }
    edges.extend(part.edges.map(((a, b)) => (first + a, first + b)))
    scores.extend(part.scores)
  }

  Network.new(scores, edges)
}

test "a network in parts gets about as good a patch as any of its parts gets alone" (seed: u32) {
  var rng = random.new(seed)
  var parts: List<Network> = [plain_and_hot_spot(edit rng)]
  for _ in 0..1 + rng.below(3) {
    scores = List.filled_by(9, node => if node == 4 { rng.between(500, 1200) } else { -150 })
    parts.push(Network.new(scores, grid_edges(3)))
  }

  if rng.chance(0.3) { parts.push(plain_and_hot_spot(edit rng)) }
  rng.shuffle(edit parts)
  network = side_by_side(parts, if rng.chance(0.5) { some(-1000) } else { none })
  patch = patch_within(network, 16, Options { ..first_round, max_node_loss: 999 })
  for part in parts {
    expect patch.score >= patch_within(part, 16, first_round).score * 9 / 10
  }
}
