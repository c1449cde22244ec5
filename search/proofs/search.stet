// Why any solution that beats the best so far is under the bound of a branch that's still open.

part of search

spec fn Branch.covers(self, floor: Int) -> Bool { @problem.beats(floor) and floor < @upper_bound }

spec fn any_covers(branches: [Branch], floor: Int) -> Bool {
  any branch in branches { branch.covers(floor) }
}

spec fn is_open(open: [OpenBranch], floor: Int) -> Bool {
  any one in open { one.branch.covers(floor) }
}

// The largest Int stands for no bound at all.
spec fn is_under(floor: Int, bound: Int) -> Bool { floor < bound or bound == Int.max_value() }

spec fn is_pending(pending: [(Problem, Int)], floor: Int) -> Bool {
  any one in pending { one.0.beats(floor) and is_under(floor, one.1) }
}

spec fn any_beats(problems: [Problem], floor: Int) -> Bool {
  any problem in problems { problem.beats(floor) }
}

proof fn small_part_is_settled(part: Problem, floor: Int) {
  require part.beats(floor)
  claim any node in part.nodes { node.is_goal() }
  claim if part.nodes.size == 1 { part.nodes[0].score > floor }

  unfold part.beats(floor)
  prove every set: NodeSet {
    if part.is_won_by(set, floor) {
      (any node in part.nodes { node.is_goal() })
        and if part.nodes.size == 1 { part.nodes[0].score > floor }
    }
  } by {
    winner_has_goal(part, set, floor)
    if part.nodes.size == 1 { scores_alone(part.nodes, set, 0) }
  }
}

proof fn hints_change_nothing(before: Problem, after: Problem, floor: Int) {
  require identical(after.links, before.links),
    are_alike(after.nodes, before.nodes),
    before.beats(floor)
  claim after.beats(floor)

  unfold before.beats(floor)
  prove every set: NodeSet {
    if before.is_won_by(set, floor) { after.beats(floor) }
  } by {
    win_carries_over(before, after, set, floor)
  }
}

// With no gain to be had, a set scores no more than any one of its nodes.
proof fn losses_only_take_away(network: Network, is_taken: [Bool], nodes: [Int], highest: Int) {
  require highest <= 0,
    every node, score in network.scores { is_taken.get(node) != false or score <= highest }
  claim not is_rival(network, is_taken, none, nodes, highest)

  if is_rival(network, is_taken, none, nodes, highest) {
    prove total(network.scores, nodes[1..]) <= 0
    prove total(network.scores, nodes)
      == network.scores[nodes[0]] + total(network.scores, nodes[1..])
  }
}
