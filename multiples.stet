// If every cost is a multiple of some amount, so is every total, and the rest of a limit can't be
// spent. A bound that counted on it would never meet the best score.

// The limit, rounded down to a multiple of the largest amount that divides every cost.
internal fn spendable(costs: [Int], limit: Int) -> Int {
  proved require limit >= 0, every cost in costs { cost >= 0 }
  claim 0 <= result <= limit
  claim never panics
  claim terminates

  limit - limit % common_unit(costs)
}

// This is 1 if nothing has a cost.
fn common_unit(costs: [Int]) -> Int {
  proved require every cost in costs { cost >= 0 }
  claim result > 0, every cost in costs { cost % result == 0 }
  claim never panics
  claim terminates

  var unit = 0
  for cost in costs {
    unit = unit.gcd(cost)
    if unit == 1 { break }
  }

  max(unit, 1)
}
