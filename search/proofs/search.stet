// Why any solution that beats the best so far is under the bound of a branch that's still open.

part of search

spec fn Branch.covers(self, floor: Int) -> Bool { @problem.beats(floor) and floor < @upper_bound }

spec fn any_covers(branches: [Branch], floor: Int) -> Bool {
  any branch in branches { branch.covers(floor) }
}

spec fn is_open(open: [OpenBranch], floor: Int) -> Bool {
  any one in open { one.branch.covers(floor) }
}

// The largest Int stands for no bound at all.
spec fn is_under(floor: Int, bound: Int) -> Bool { floor < bound or bound == Int.max_value() }

spec fn is_pending(pending: [(Problem, Int)], floor: Int) -> Bool {
  any one in pending { one.0.beats(floor) and is_under(floor, one.1) }
}

spec fn any_beats(problems: [Problem], floor: Int) -> Bool {
  any problem in problems { problem.beats(floor) }
}

proof fn pushing_adds_pending(pending: [(Problem, Int)], problem: Problem, bound: Int) {
  claim every floor: Int {
    if is_pending(pending, floor) or (problem.beats(floor) and floor < bound) {
      is_pending(pending + [(problem, bound)], floor)
    }
  }
}

proof fn pushing_adds_cover(branches: [Branch], branch: Branch) {
  claim every floor: Int {
    if any_covers(branches, floor) or branch.covers(floor) {
      any_covers(branches + [branch], floor)
    }
  }
}

proof fn hints_change_nothing(before: Problem, after: Problem) {
  require identical(after.links, before.links), are_alike(after.nodes, before.nodes)
  claim every floor: Int {
    if before.beats(floor) { after.beats(floor) }
  }

  prove every floor: Int {
    every set: NodeSet {
      if before.is_won_by(set, floor) { after.beats(floor) }
    }
  }
}

// ### Why it ends without a panic

spec fn Branch.is_in_range(self, bundle_count: Int) -> Bool {
  0 <= @pivot < @problem.nodes.size and are_bundled(@problem.nodes, bundle_count)
}

spec fn are_in_range(pending: [(Problem, Int)], branches: [Branch], bundle_count: Int) -> Bool {
  (every one in pending { are_bundled(one.0.nodes, bundle_count) })
    and every branch in branches { branch.is_in_range(bundle_count) }
}

// Rolling back to a branch's checkpoint keeps its bundles, and those of the branches below it.
spec fn Search.is_in_range(self) -> Bool {
  are_below(@best.nodes, @bundles.node_count) and every j, one in @open {
    @bundles.node_count + one.checkpoint <= @bundles.count()
      and one.branch.is_in_range(@bundles.node_count + one.checkpoint)
      and every i in 0..j { @open[i].checkpoint <= one.checkpoint }
  }
}

spec fn Search.is_after(self, earlier: Search) -> Bool {
  @is_blend == earlier.is_blend
    and @budget.is_after(earlier.budget)
    and @bundles.extends(earlier.bundles)
}

spec fn Search.has_spent_since(self, earlier: Search) -> Bool {
  @budget.left() < earlier.budget.left() or @budget.left() == 0
}
