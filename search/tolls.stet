// Bounds a problem that has a limit by one that has none, which is Lagrangian relaxation.
//
// Each node is charged a toll in proportion to its cost, so that a set that fits pays no more than
// the toll on the whole limit. Its score is then at most its score after tolls, plus that amount.
// Any price gives a true bound, and the right one usually gives a close one.

part proofs/tolls

import ../rules { NodeSet }
import ./capped { Capped, total_over }
import ./problem { Node, Problem, are_bundled, has_summable_scores, score, size_of }

// A toll is seldom a whole number, so scores are first multiplied by `span / stake`. Every rounding
// is in a solution's favor.
pub type Tolls {
  // No solution scores more than this, and no loss that's larger is worth crossing.
  stake: Int,
  // As large as it can be without a total overflowing.
  span: Int,
  // The toll on the whole limit.
  full_toll: Int,
  room: Int,
} where stake > 0 and 0 < span <= 1 << 60 and 0 <= full_toll <= span and room >= 0

// The price is the score that's charged for each unit of cost.
pub fn Tolls.new(capped: Capped, price: F64) -> Tolls {
  claim result.suit(capped)
  claim never panics
  claim terminates

  stake = stake_of(capped.problem)
  span = (1 << 60) / (capped.costs.size + 1)
  full_toll = (price * F64(capped.room) / F64(stake) * F64(span)).to_int_clamped(0, span)
  Tolls { stake, span, full_toll, room: capped.room }
}

fn stake_of(problem: Problem) -> Int {
  claim result > 0, every node in problem.nodes { node.score <= result }
  claim never panics

  var stake = 0
  for at, node in problem.nodes {
    invariant 0 <= stake <= size_of(problem.nodes[..at]),
      every i in 0..at { problem.nodes[i].score <= stake }

    stake += node.ceiling().abs()
  }

  max(stake, 1)
}

// The problem with each score scaled, and its toll taken off.
internal fn Tolls.charge(self, capped: Capped) -> Problem {
  proved require @suit(capped)
  claim result.nodes.size == capped.costs.size, are_bundled(result.nodes, result.nodes.size)
  claim every floor: Int {
    every after_tolls: Int {
      if capped.beats(floor)
          and not result.beats(after_tolls)
          and (after_tolls >= 0 or any node in capped.problem.nodes { node.is_required }) {
        @allow(floor + 1, after_tolls)
      }
    }
  }

  claim never panics
  claim terminates

  scores = capped.problem.nodes.map(node => @scaled(node.score))
  tolls = capped.costs.map(cost => @toll(cost))
  nodes = List.filled_by(scores.size, at => {
    Node {
      score: scores[at] - tolls[at],
      bundle: at,
      is_required: capped.problem.nodes[at].is_required,
    }
  })

  proof charged_scores_are_summable(nodes, @span)
  charged = Problem.new(nodes, capped.problem.links)
  proof winners_pay_no_more(self, capped, scores, tolls, charged)
  charged
}

fn Tolls.scaled(self, score: Int) -> Int {
  proved require score <= @stake
  claim -@span <= result <= @span, @span * score <= @stake * result
  claim never panics

  max(score, -@stake).mul_div(@span, @stake, :ceiling) else panic("it's within the span")
}

fn Tolls.toll(self, cost: Int) -> Int {
  proved require cost >= 0
  claim 0 <= result <= @full_toll, max(@room, 1) * result <= @full_toll * cost
  claim never panics

  @full_toll.mul_div(min(cost, @room), max(@room, 1), :floor)
    else panic("it's a share of the full toll")
}

// The most that a set that fits can score, if no set scores more than this after tolls.
pub fn Tolls.upper_bound(self, after_tolls: Int) -> i128 {
  claim every total: Int {
    if @allow(total, after_tolls) { total <= result }
  }

  claim never panics

  ((i128(after_tolls) + @full_toll) * @stake).floor_div(@span)
}
