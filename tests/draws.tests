// Draws random networks and limits, in the model's terms.

import random
import ./model { Case, Limit }

// Gains are seldom joined to each other, since merging would leave little to search.
pub fn random_case(edit rng: random.Rng, size: Size) -> Case {
  scale = rng.choice([2, 10, 1000]) else panic("there are scales")
  scores = List.filled_by(size, _ => {
    if rng.chance(0.4) { rng.below(2 * scale) } else { -rng.below(scale + 1) }
  })

  var edges = List<(Int, Int)>()
  for _ in 0..size + rng.below(2 * size) {
    (a, b) = (rng.below(size), rng.below(size))
    if scores[a] < 0 or scores[b] < 0 or rng.chance(0.1) { edges.push((a, b)) }
  }

  Case { scores, edges }
}

// A search under a limit has to split stretches of gains, so some are added.
pub fn joined_case(edit rng: random.Rng, size: Size) -> Case {
  var case = random_case(edit rng, size)
  for _ in 0..rng.below(size) { case.edges.push((rng.below(size), rng.below(size))) }
  case
}

pub fn random_limit(edit rng: random.Rng, size: Size) -> Limit {
  (low, high) = rng.choice([(1, 1), (0, 2), (1, 5), (0, 1000)]) else panic("there are ranges")
  costs = List.filled_by(size, _ => rng.between(low, high))
  Limit { max_cost: rng.between(0, costs.sum() * 2 / 3), costs }
}

// Makes a few of the amounts far larger than the rest, and then their total as large as it may be.
pub fn inflate(edit rng: random.Rng, edit amounts: [Int]) {
  for _ in 0..rng.below(3) { amounts[rng.below(amounts.size)] *= 1_000_000 }
  factor = Int.max_value() / max(amounts.sum(amount => amount.abs()), 1)
  for edit amount in amounts {
    amount *= factor
    amount -= amount.sign() * rng.below(2)
  }
}

// The same edges in a random order, with each repeated backward and a loop at one end.
pub fn cluttered(edit rng: random.Rng, plain: [(Int, Int)]) -> List<(Int, Int)> {
  var edges = plain + plain.map(((a, b)) => (b, a)) + plain.map(((a, _)) => (a, a))
  rng.shuffle(edit edges)
  edges
}
