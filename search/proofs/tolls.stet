// Why a set that fits scores no more than its score after tolls, plus the toll on the whole limit.

part of tolls

pub spec fn Tolls.suit(self, capped: Capped) -> Bool {
  @room == capped.room
    and @span * capped.costs.size <= 1 << 60
    and every node in capped.problem.nodes { node.score <= @stake }
}

// A set that fits could score this total, and no more than `after_tolls` once it had paid.
pub spec fn Tolls.allow(self, total: Int, after_tolls: Int) -> Bool {
  opaque

  @span * total <= @stake * (after_tolls + @full_toll)
}

proof fn charged_scores_are_summable(nodes: [Node], span: Int) {
  require span * nodes.size <= 1 << 60,
    every node in nodes { -2 * span <= node.score <= span },
    span > 0
  claim has_summable_scores(nodes)

  sum_bounds(nodes, node => max(node.score, -node.score), 0, 2 * span)
}

proof fn totals_keep_ratio(a: Int, xs: [Int], b: Int, ys: [Int], set: NodeSet) {
  require xs.size == ys.size, every at in 0..xs.size { a * xs[at] <= b * ys[at] }
  claim a * total_over(xs, set) <= b * total_over(ys, set)

  all = range_list(0, xs.size)
  sum_scaled(
    all,
    a,
    at => if set.has(at) { xs[at] } else { 0 },
    at => if set.has(at) { a * xs[at] } else { 0 },
  )
  sum_scaled(
    all,
    b,
    at => if set.has(at) { ys[at] } else { 0 },
    at => if set.has(at) { b * ys[at] } else { 0 },
  )
  sum_le(
    all,
    at => if set.has(at) { a * xs[at] } else { 0 },
    at => if set.has(at) { b * ys[at] } else { 0 },
  )
}

spec fn Tolls.turn(self, capped: Capped, scores: [Int], tolls: [Int], charged: Problem) -> Bool {
  @room == capped.room
    and scores.size == tolls.size == charged.nodes.size == capped.costs.size
    and identical(charged.links, capped.problem.links)
    and (every at in 0..scores.size {
      @span * capped.problem.nodes[at].score <= @stake * scores[at]
    })
    and (every at in 0..scores.size { max(@room, 1) * tolls[at] <= @full_toll * capped.costs[at] })
    and every at, node in charged.nodes {
      node.score == scores[at] - tolls[at]
        and node.is_required == capped.problem.nodes[at].is_required
    }
}

proof fn set_pays_no_more(
  rates: Tolls,
  capped: Capped,
  scores: [Int],
  tolls: [Int],
  charged: Problem,
  set: NodeSet,
  total: Int,
  after_tolls: Int,
) {
  require rates.turn(capped, scores, tolls, charged), total_over(capped.costs, set) <= capped.room
  require total <= score(capped.problem.nodes, set), score(charged.nodes, set) <= after_tolls
  claim rates.allow(total, after_tolls)

  plain = capped.problem.nodes.map(node => node.score)
  totals_keep_ratio(rates.span, plain, rates.stake, scores, set)
  totals_keep_ratio(max(rates.room, 1), tolls, rates.full_toll, capped.costs, set)
  prove score(charged.nodes, set) == total_over(scores, set) - total_over(tolls, set)

  // The set fits, so its tolls come to no more than the full toll.
  prove rates.full_toll * total_over(capped.costs, set) <= rates.full_toll * max(rates.room, 1)
  prove total_over(tolls, set) <= rates.full_toll

  // And its scaled scores are what it has left after them, plus what it paid.
  prove rates.span * total <= rates.span * total_over(plain, set)

  // So the bound after tolls limits them.
  prove rates.stake * total_over(scores, set) <= rates.stake * (after_tolls + rates.full_toll)
}

proof fn winners_pay_no_more(
  rates: Tolls,
  capped: Capped,
  scores: [Int],
  tolls: [Int],
  charged: Problem,
) {
  require rates.turn(capped, scores, tolls, charged)
  claim every floor: Int {
    every after_tolls: Int {
      if capped.beats(floor)
          and not charged.beats(after_tolls)
          and (after_tolls >= 0 or any node in capped.problem.nodes { node.is_required }) {
        rates.allow(floor + 1, after_tolls)
      }
    }
  } by {
    prove every set: NodeSet {
      if capped.is_won_by(set, floor) { rates.allow(floor + 1, after_tolls) }
    } by {
      prove not charged.is_won_by(set, after_tolls)
      set_pays_no_more(rates, capped, scores, tolls, charged, set, floor + 1, after_tolls)
    }
  }
}
