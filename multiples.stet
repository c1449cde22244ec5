// If every cost is a multiple of some amount, so is every total, and the rest of a limit can't be
// spent. A bound that counted on it would never meet the best score.

import ./rules { amount_of, total }

// The limit, rounded down to a multiple of the largest amount that divides every cost.
internal fn spendable(costs: [Int], limit: Int) -> Int {
  proved require limit >= 0, every cost in costs { cost >= 0 }
  claim 0 <= result <= limit, fit_alike(costs, limit, result)

  // A node that's too much to add under the rounded limit is too much under the limit itself.
  claim every nodes: List<Int> {
    every added: Int {
      if total(costs, nodes) + amount_of(costs, added) > result {
        total(costs, nodes) + amount_of(costs, added) > limit
      }
    }
  }

  claim never panics
  claim terminates

  unit = common_unit(costs)
  rounded = limit - limit % unit
  prove every nodes: List<Int> {
    if total(costs, nodes) <= limit { total(costs, nodes) <= rounded }
  } by {
    total_is_multiple(costs, nodes, unit)
  }

  rounded
}

// This is 1 if nothing has a cost.
fn common_unit(costs: [Int]) -> Int {
  proved require every cost in costs { cost >= 0 }
  claim result > 0, are_multiples(costs, result)
  claim every amount: Int {
    if are_multiples(costs, amount) and costs.sum() > 0 { result % amount == 0 }
  }

  claim never panics
  claim terminates

  var unit = 0
  for at, cost in costs {
    invariant unit >= 0,
      if unit == 0 {
        every i in 0..at { costs[i] == 0 }
      } else {
        are_multiples(costs[..at], unit)
      }

    invariant every amount: Int {
      if are_multiples(costs, amount) { unit % amount == 0 }
    }

    spec before = unit
    unit = unit.gcd(cost)
    prove every i in 0..at {
      if before > 0 { costs[i] % unit == 0 }
    }

    if unit == 1 { return 1 }
  }

  max(unit, 1)
}

// The same nodes fit each of these limits.
internal spec fn fit_alike(costs: [Int], a: Int, b: Int) -> Bool {
  every nodes: List<Int> { (total(costs, nodes) <= a) == (total(costs, nodes) <= b) }
}

internal spec fn are_multiples(costs: [Int], amount: Int) -> Bool {
  amount > 0 and every cost in costs { cost % amount == 0 }
}

// Rounding to a smaller amount first makes no difference.
internal proof fn rounds_alike(costs: [Int], limit: Int, amount: Int) {
  require limit >= 0, are_multiples(costs, amount), every cost in costs { cost >= 0 }

  spec rounded = limit - limit % amount
  claim 0 <= rounded <= limit
  claim (costs.sum() <= rounded) == (costs.sum() <= limit)
  claim every cost in costs { (cost <= rounded) == (cost <= limit) }
  claim if costs.sum() > limit { spendable(costs, rounded) == spendable(costs, limit) }

  all = range_list(0, costs.size)
  total_is_multiple(costs, all, amount)
  prove total(costs, all) == costs.sum()

  if costs.sum() > limit { rounding_twice(limit, amount, common_unit(costs)) }
}

proof fn rounding_twice(limit: Int, small: Int, large: Int) {
  require limit >= 0, small > 0, large > 0, large % small == 0

  spec once = limit - limit % small
  claim once - once % large == limit - limit % large
}

proof fn total_is_multiple(costs: [Int], nodes: [Int], amount: Int) {
  require are_multiples(costs, amount), every cost in costs { cost >= 0 }
  decreases nodes.size
  claim total(costs, nodes) >= 0, total(costs, nodes) % amount == 0

  if nodes.last() is some(last) {
    rest = nodes[..nodes.size - 1]
    total_is_multiple(costs, rest, amount)
  }
}
