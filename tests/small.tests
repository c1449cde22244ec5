// Compares the package with the model, on networks small enough to try every set of nodes.

import bestpatch { Network, Options, find_patches }
import random
import ./checks { check_unlimited }
import ./draws { cluttered, random_case }
import ./model { Case }

test "random networks agree with the model, wherever the search is stopped" (seed: u32) {
  var rng = random.new(seed)
  case = random_case(edit rng, 1 + rng.below(12))
  for must_include in [none, some(rng.below(case.scores.size))] {
    for max_steps in [0, rng.below(1000), Int.max_value()] {
      check_unlimited(case, Options { must_include, max_steps })
    }
  }
}

test "so do those where half of the nodes score 0" (seed: u32) {
  var rng = random.new(seed)
  for _ in 0..10 {
    var case = random_case(edit rng, 6 + rng.below(5))
    for edit score in case.scores {
      if rng.chance(0.5) { score = 0 }
    }

    for must_include in [none, some(rng.below(case.scores.size))] {
      for max_steps in [0, Int.max_value()] {
        check_unlimited(case, Options { must_include, max_steps })
      }
    }
  }
}

test "repeated edges, loops and the order of the edges make no difference" (seed: u32) {
  var rng = random.new(seed)
  for _ in 0..100 {
    var case = random_case(edit rng, 20)
    for edit score in case.scores {
      if rng.chance(0.6) { score = 0 }
    }

    edges = cluttered(edit rng, case.edges)
    options = Options { must_include: rng.below(20), max_steps: rng.below(2000) }
    expect outcome(case.scores, edges, options) == outcome(case.scores, case.edges, options)
  }
}

fn outcome(scores: [Int], edges: [(Int, Int)], options: Options) -> List<(List<Int>, Int)> {
  find_patches(Network.new(scores, edges), 9, options)
    .map(patch => (patch.nodes, patch.upper_bound))
}

test "every network of four nodes with small scores agrees with the model" {
  pairs = [(0, 1), (0, 2), (0, 3), (1, 2), (1, 3), (2, 3)]
  for chosen in 0..1 << pairs.size {
    var edges = List<(Int, Int)>()
    for at, pair in pairs {
      if (chosen >> at) & 1 == 1 { edges.push(pair) }
    }

    for digits in 0..256 {
      case = Case {
        scores: List.filled_by(4, node => [-2, -1, 0, 2][(digits >> (2 * node)) & 3]),
        edges,
      }

      for must_include in [none, some(0)] {
        check_unlimited(case, Options { must_include, max_steps: Int.max_value() })
      }
    }
  }
}
