// The best patch so far under a limit. The branch and bound and the survey both offer it what they
// find, and it only keeps what fits and scores more.

import ../rules { are_below }
import ./budget { Budget }
import ./capped { CallerNodes, Capped, Pick }
import ./knapsack { best_fit }
import ./search { wrong_proposal }

pub type Best {
  // The number of nodes in the caller's network.
  pub readonly node_count: Size,
  pub readonly nodes: CallerNodes,
  pub readonly score: Int,
}
  claim are_below(@nodes.numbers, @node_count)

// The patch of this one node, given the caller's scores.
internal fn Best.lone(scores: [Int], node: Int) -> Best {
  proved require 0 <= node < scores.size
  claim result.node_count == scores.size, result.score == scores[node]

  Best { node_count: scores.size, nodes: CallerNodes { numbers: [node] }, score: scores[node] }
}

internal fn Best.offer(edit self, capped: Capped, pick: Pick) {
  proved require are_below(capped.names, @node_count), are_below(pick.nodes, capped.costs.size)
  claim @is_after(old self)
  claim never panics except [wrong_proposal]
  claim terminates

  if pick.nodes.is_empty() or pick.cost > capped.room or pick.score <= @score { return }
  score = Int.of(pick.score) else wrong_proposal()
  self = Best { node_count: @node_count, nodes: capped.to_caller(pick.nodes), score }
}

// Offers the best fit that can be made from these nodes, and returns it.
internal fn Best.offer_best_fit(
  edit self,
  capped: Capped,
  nodes: [Int],
  price: F64,
  edit budget: Budget,
) -> ignorable Pick {
  proved require are_below(capped.names, @node_count), are_below(nodes, capped.costs.size)
  claim @is_after(old self), budget.is_after(old budget), are_below(result.nodes, capped.costs.size)
  claim never panics except [wrong_proposal]
  claim terminates

  fitted = capped.pick(best_fit(capped, nodes, price, edit budget))
  @offer(capped, fitted)
  fitted
}

// Offers a problem whose nodes are all required and within reach, and so are its one solution.
internal fn Best.offer_whole(edit self, capped: Capped) {
  proved require are_below(capped.names, @node_count)
  claim @is_after(old self), @score >= capped.problem.ceiling()
  claim never panics
  claim terminates

  score = capped.problem.ceiling()
  if score <= @score { return }
  self = Best { node_count: @node_count, nodes: CallerNodes { numbers: capped.names }, score }
}

pub spec fn Best.is_after(self, earlier: Best) -> Bool {
  @node_count == earlier.node_count and @score >= earlier.score
}
