// Why no solution scores more than an ascent's bound.

part of ascent

// All that an Ascent promises about the problem that it was made for.
pub spec fn Ascent.is_right_for(self, nodes: [Node], links: Links) -> Bool {
  are_costs(@entry_costs, links.targets.size)
    and are_costs(@exit_costs, links.targets.size)
    and are_mirrored(links, @entry_costs, @exit_costs)
    and are_costs(@gains_left, nodes.size)
    and -(1 << 100) <= @upper_bound <= 1 << 100
    and are_root_costs(@root_costs, nodes)
    and every tree: Spanning {
      if tree.is_tree(links)
          and has_required(nodes, tree.set)
          and @root_costs.get(tree.root) is some(some(cost)) {
        score(nodes, tree.set)
            + cost
            + tree.cost(links, @entry_costs)
            + missed(@gains_left, tree.set)
          <= @upper_bound
      }
    }
}

// Leaving a node for its neighbor costs what entering that neighbor from it does.
pub spec fn are_mirrored(links: Links, entry_costs: [Int], exit_costs: [Int]) -> Bool {
  opaque

  every a in 0..links.node_count() {
    every i, b in links.row(a) {
      every j in 0..links.row(b).size {
        if links.row(b)[j] == a {
          exit_costs.get(links.start(a) + i) == entry_costs.get(links.start(b) + j)
        }
      }
    }
  }
}

// Every solution has a node that may be its root.
pub spec fn are_root_costs(costs: [Int?], nodes: [Node]) -> Bool {
  costs.size == nodes.size
    and (every cost in costs { (cost else 0) >= 0 })
    and ((any at, node in nodes { node.is_required and costs[at] is not none })
      or every at, node in nodes {
        if node.is_goal() { costs[at] is not none }
      })
}

pub spec fn names_a_required(nodes: [Node], root: Int?) -> Bool {
  if root is some(at) { 0 <= at < nodes.size and nodes[at].is_required }
}

pub proof fn ascent_carries_over(ascent: Ascent, before: [Node], after: [Node], links: Links) {
  require ascent.is_right_for(before, links), are_alike(after, before)
  claim ascent.is_right_for(after, links)
}

pub spec fn Ascent.has_tree(self, problem: Problem, floor: Int) -> Bool {
  any tree: Spanning {
    tree.is_tree(problem.links)
      and problem.is_won_by(tree.set, floor)
      and @root_costs.get(tree.root) is some(some(_))
  }
}

pub proof fn winner_has_tree(problem: Problem, ascent: Ascent, floor: Int) {
  require are_root_costs(ascent.root_costs, problem.nodes), problem.beats(floor)
  claim ascent.has_tree(problem, floor)

  links = problem.links
  prove every set: NodeSet {
    if problem.is_won_by(set, floor) { ascent.has_tree(problem, floor) }
  } by {
    // A winner has a goal, and so it has a node that may be the root.
    winner_has_goal(problem, set, floor)
    prove every root in 0..problem.nodes.size {
      if set.has(root) and ascent.root_costs[root] is not none { ascent.has_tree(problem, floor) }
    } by {
      has_spanning_tree(links, set, root)
      prove every tree: Spanning {
        if tree.is_tree(links)
            and (every node in 0..problem.nodes.size { tree.set.has(node) == set.has(node) }) {
          problem.is_won_by(tree.set, floor)
        }
      } by {
        tree_is_joined_up(links, tree, links)
      }
    }
  }
}

pub proof fn costs_are_not_negative(links: Links, tree: Spanning, costs: [Int], funds: [Int]) {
  require every cost in costs { cost >= 0 }, every fund in funds { fund >= 0 }
  claim tree.cost(links, costs) >= 0, missed(funds, tree.set) >= 0
}

proof fn bound_holds(problem: Problem, ascent: Ascent) {
  require ascent.is_right_for(problem.nodes, problem.links)
  claim every floor: Int {
    if problem.beats(floor) { floor < ascent.upper_bound }
  } by {
    winner_has_tree(problem, ascent, floor)
    prove every tree: Spanning {
      tree.cost(problem.links, ascent.entry_costs) >= 0 and missed(ascent.gains_left, tree.set) >= 0
    }
  }
}

// ### The climb

// A solution falls short of the ceiling by the charges that its root doesn't escape, and by what's
// still uncharged of its arcs and of the gains that it misses.
spec fn is_charged_fairly(
  problem: Problem,
  costs: [Int],
  funds: [Int],
  loads: [i128],
  total_charge: Int,
) -> Bool {
  opaque

  every tree: Spanning {
    if tree.is_tree(problem.links) and has_required(problem.nodes, tree.set) {
      score(problem.nodes, tree.set)
          + tree.cost(problem.links, costs)
          + missed(funds, tree.set)
          + total_charge
          - (loads.get(tree.root) else 0)
        <= ceiling_of(problem.nodes)
    }
  }
}

spec fn Climb.is_right_for(self, problem: Problem) -> Bool {
  are_costs(@arc_costs, problem.links.targets.size)
    and are_costs(@funds, problem.nodes.size)
    and @loads.size == problem.nodes.size
    and is_charged_fairly(problem, @arc_costs, @funds, @loads, @total_charge)
}

spec fn Climb.queues_only(self, count: Int) -> Bool {
  @statuses.size == count
    and @waiters.size == count
    and (every turn in @turns.items() { 0 <= turn.1 < count })
    and every others in @waiters {
      every other in others { 0 <= other < count }
    }
}

spec fn Climb.has_room(self) -> Bool {
  0 <= @total_charge <= 1 << 93 and every load in @loads { 0 <= load <= @total_charge }
}

// Each charge comes out of the funds, which start at no more than an Int for each of 2^30 nodes.
spec fn Climb.is_in_range(self, count: Int) -> Bool {
  @queues_only(count) and @has_room() and @total_charge + @funds.sum() <= 1 << 93
}

// Each arc into one of the first `count` nodes costs that node's loss.
spec fn cost_losses(problem: Problem, costs: [Int], count: Int) -> Bool {
  0 <= count <= problem.nodes.size
    and costs.size == problem.links.start(count)
    and every node in 0..count {
      every arc in problem.links.start(node)..problem.links.start(node + 1) {
        costs.get(arc) == problem.nodes[node].loss()
      }
    }
}

proof fn starts_fairly(problem: Problem, costs: [Int], funds: [Int], loads: [i128]) {
  require cost_losses(problem, costs, problem.nodes.size),
    funds.size == problem.nodes.size,
    every load in loads { load == 0 }
  require every at, node in problem.nodes { node.is_required or funds[at] == max(node.score, 0) }
  claim is_charged_fairly(problem, costs, funds, loads, 0)

  nodes = problem.nodes
  links = problem.links
  prove every tree: Spanning {
    if tree.is_tree(links) and has_required(nodes, tree.set) {
      score(nodes, tree.set) + tree.cost(links, costs) + missed(funds, tree.set)
        <= ceiling_of(nodes)
    }
  } by {
    prove every at in 0..nodes.size {
      tree.entry_cost(links, costs, at) == if tree.is_child(at) { nodes[at].loss() } else { 0 }
    }
  }
}

// An arc is charged for the radius that the region gained between taking in one end and the other.
spec fn Region.has_charged(self, links: Links, before: [Int], after: [Int], node: Int) -> Bool {
  every arc in links.start(node)..links.start(node + 1) {
    arc < min(before.size, after.size)
      and after[arc] == before[arc] - max(@level(links.targets[arc]) - @level(node), 0)
  }
}

spec fn is_uncharged(links: Links, before: [Int], after: [Int], node: Int) -> Bool {
  every arc in links.start(node)..links.start(node + 1) {
    arc < min(before.size, after.size) and after[arc] == before[arc]
  }
}

proof fn tree_pays_its_way(
  links: Links,
  region: Region,
  before: [Int],
  after: [Int],
  tree: Spanning,
  node: Int,
) {
  require every other in 0..links.node_count() { region.has_charged(links, before, after, other) }
  require tree.is_tree(links), 0 <= node < links.node_count(), tree.set.has(node)
  claim tree.cost(links, before) - tree.cost(links, after)
    >= region.level(tree.root) - region.level(node)

  all = range_list(0, links.node_count())
  heights = all.map(other => region.level(other))
  weights =
    all.map(other => tree.entry_cost(links, before, other) - tree.entry_cost(links, after, other))

  descent_is_covered(links, tree, heights, weights, node)
}

proof fn turn_is_fair(problem: Problem, before: Climb, after: Climb) {
  spec region = after.region
  spec count = problem.nodes.size

  require before.is_right_for(problem), region.distances.size == count, after.loads.size == count
  require region.is_paid_for(before.funds, after.funds),
    after.total_charge == before.total_charge + region.radius
  require every node in 0..count {
    region.has_charged(problem.links, before.arc_costs, after.arc_costs, node)
  }

  require every node in 0..count {
    after.loads[node] == before.loads[node] + region.radius - region.level(node)
  }

  claim is_charged_fairly(problem, after.arc_costs, after.funds, after.loads, after.total_charge)

  links = problem.links
  prove every tree: Spanning {
    if tree.is_tree(links) {
      tree.cost(links, before.arc_costs)
          - tree.cost(links, after.arc_costs)
          + missed(before.funds, tree.set)
          - missed(after.funds, tree.set)
        >= region.level(tree.root)
    }
  } by {
    prove every node in 0..count {
      if tree.set.has(node) {
        tree.cost(links, before.arc_costs) - tree.cost(links, after.arc_costs)
          >= region.level(tree.root) - region.level(node)
      }
    } by {
      tree_pays_its_way(links, region, before.arc_costs, after.arc_costs, tree, node)
    }

    // The tree's arcs pay from its root in to its innermost node, and the goals that it misses pay
    // for the rest of the way in.
    prove region.is_met_within(
      tree.set,
      missed(before.funds, tree.set) - missed(after.funds, tree.set),
    )
  }
}

proof fn opposites_mirror(links: Links, opposites: [Int], entry_costs: [Int], exit_costs: [Int]) {
  require links.is_simple(),
    every node in 0..links.node_count() {
      links.are_opposites(opposites, node, links.row(node).size)
    }

  require exit_costs.size == opposites.size,
    every arc, opposite in opposites { entry_costs.get(opposite) == exit_costs[arc] }
  claim are_mirrored(links, entry_costs, exit_costs)
}
