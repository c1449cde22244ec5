// Bounds a problem that has a limit by one that has none, which is Lagrangian relaxation.
//
// Each node is charged a toll in proportion to its cost, so that a set that fits pays no more than
// the toll on the whole limit. Its score is then at most its score after tolls, plus that amount.
// Any price gives a true bound, and the right one usually gives a close one.

import ./capped { Capped }
import ./problem { Node, Problem }

// A toll is seldom a whole number, so scores are first multiplied by `span / stake`. Every rounding
// is in a solution's favor.
pub type Tolls {
  // No solution scores more than this, and no loss that's larger is worth crossing.
  stake: Int,
  // As large as it can be without a total overflowing.
  span: Int,
  // The toll on the whole limit.
  full_toll: Int,
  room: Int,
} where stake > 0 and 0 < span <= 1 << 60 and 0 <= full_toll <= span and room >= 0

// The price is the score that's charged for each unit of cost.
pub fn Tolls.new(capped: Capped, price: F64) -> Tolls {
  stake = max(capped.problem.nodes.sum(node => node.ceiling().abs()), 1)
  span = (1 << 60) / (capped.costs.size + 1)
  full_toll = (price * F64(capped.room) / F64(stake) * F64(span)).to_int_clamped(0, span)
  Tolls { stake, span, full_toll, room: capped.room }
}

// The problem with each score scaled, and its toll taken off.
internal fn Tolls.charge(self, capped: Capped) -> Problem {
  nodes = List.filled_by(capped.costs.size, at => {
    node = capped.problem.nodes[at]
    score = @scaled(node.score) - @toll(capped.costs[at])
    Node { score, bundle: at, is_required: node.is_required }
  })

  Problem.new(nodes, capped.problem.links)
}

fn Tolls.scaled(self, score: Int) -> Int {
  max(score, -@stake).mul_div(@span, @stake, :ceiling) else panic("it's within the span")
}

fn Tolls.toll(self, cost: Int) -> Int {
  @full_toll.mul_div(min(cost, @room), max(@room, 1), :floor)
    else panic("it's a share of the full toll")
}

// The most that a set that fits can score, if no set scores more than this after tolls.
pub fn Tolls.upper_bound(self, after_tolls: Int) -> i128 {
  ((i128(after_tolls) + @full_toll) * @stake).floor_div(@span)
}
