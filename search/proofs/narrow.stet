// Why narrowing keeps a solution that's as good as any that beats the floor.

part of narrow

// None of the node's first `count` arcs is a short cut.
pub spec fn is_relaxed(
  links: Links,
  lengths: [Int],
  distances: [Int],
  node: Int,
  count: Int,
) -> Bool {
  0 <= count <= links.row(node).size and every at in 0..count {
    (distances.get(links.row(node)[at]) else 0)
      <= (distances.get(node) else 0) + (lengths.get(links.start(node) + at) else 0)
  }
}

spec fn are_within(distances: [Int], starts: [Int?], count: Int) -> Bool {
  0 <= count <= min(distances.size, starts.size) and every node in 0..count {
    if starts[node] is some(start) { distances[node] <= start }
  }
}

// No path from a start is shorter than the distance of the node that it ends at.
pub spec fn understate(distances: [Int], links: Links, starts: [Int?], lengths: [Int]) -> Bool {
  distances.size == links.node_count()
    and are_within(distances, starts, distances.size)
    and every node in 0..distances.size {
      is_relaxed(links, lengths, distances, node, links.row(node).size)
    }
}

// The cost of the tree's path from its root to a node.
spec fn depth(links: Links, costs: [Int], tree: Spanning, node: Int) -> Int {
  decreases tree.rank(node)

  parent = tree.parent(links, node)
  if tree.is_child(node) and tree.rank(parent) < tree.rank(node) {
    depth(links, costs, tree, parent) + tree.entry_cost(links, costs, node)
  } else {
    0
  }
}

proof fn depth_is_within_cost(links: Links, costs: [Int], tree: Spanning, node: Int) {
  require tree.is_tree(links),
    every cost in costs { cost >= 0 },
    0 <= node < links.node_count(),
    tree.set.has(node)
  claim depth(links, costs, tree, node) <= tree.cost(links, costs)

  all = range_list(0, links.node_count())
  heights = all.map(other => -depth(links, costs, tree, other))
  weights = all.map(other => tree.entry_cost(links, costs, other))
  descent_is_covered(links, tree, heights, weights, node)
}

proof fn is_no_farther_than_depth(
  links: Links,
  ascent: Ascent,
  from_root: [Int],
  tree: Spanning,
  node: Int,
) {
  require links.is_two_way(),
    tree.is_tree(links),
    0 <= node < links.node_count(),
    tree.set.has(node)
  require are_mirrored(links, ascent.entry_costs, ascent.exit_costs),
    understate(from_root, links, ascent.root_costs, ascent.exit_costs)
  decreases tree.rank(node)
  claim from_root[node] <= from_root[tree.root] + depth(links, ascent.entry_costs, tree, node)

  if node != tree.root {
    parent = tree.parent(links, node)
    is_no_farther_than_depth(links, ascent, from_root, tree, parent)
  }
}

// What an ascent's distances say about each edge.
spec data Paths { ascent: Ascent, from_root: List<Int>, to_goal: List<Int>, lead: Int }

spec fn Paths.may_cross(self, from: Int, cost: Int?, to: Int) -> Bool {
  (@from_root.get(from) else 0) + (cost else 0) + (@to_goal.get(to) else 0) < @lead
}

spec fn Paths.keeps(self, node: Int, other: Int, arc: Int) -> Bool {
  @may_cross(node, @ascent.exit_costs.get(arc), other)
    or @may_cross(other, @ascent.entry_costs.get(arc), node)
}

spec fn Paths.select(self, before: Links, after: Links) -> Bool {
  after.node_count() == before.node_count() and every node in 0..before.node_count() {
    before.is_selection(
      after.row(node),
      node,
      before.row(node).size,
      (from, to, arc) => @keeps(from, to, arc),
    )
  }
}

proof fn keeps_both_ways(paths: Paths, before: Links, after: Links) {
  require before.is_simple(),
    paths.select(before, after),
    are_mirrored(before, paths.ascent.entry_costs, paths.ascent.exit_costs)
  claim after.is_simple()

  prove every a in 0..before.node_count() {
    every i, b in before.row(a) {
      if paths.keeps(a, b, before.start(a) + i) { after.joins(b, a) }
    }
  }
}

spec fn Paths.are_right_for(self, problem: Problem) -> Bool {
  @ascent.is_right_for(problem.nodes, problem.links)
    and understate(@from_root, problem.links, @ascent.root_costs, @ascent.exit_costs)
    and @to_goal.size == problem.nodes.size
    and (every at, node in problem.nodes {
      if node.is_goal() { @to_goal[at] <= 0 }
    })
    and every node in 0..@to_goal.size {
      is_relaxed(problem.links, @ascent.entry_costs, @to_goal, node, problem.links.row(node).size)
    }
}

// A winning tree's goals, and the nodes on the way to them, are near enough to a goal to be kept.
// The others only lose.
proof fn win_survives_narrowing(
  paths: Paths,
  problem: Problem,
  after: Problem,
  tree: Spanning,
  floor: Int,
) {
  spec ascent = paths.ascent

  require paths.are_right_for(problem),
    paths.select(problem.links, after.links),
    paths.lead >= ascent.upper_bound - floor
  require tree.is_tree(problem.links),
    problem.is_won_by(tree.set, floor),
    ascent.root_costs.get(tree.root) is some(some(_))
  require is_as_strict(after.nodes, problem.nodes)
  require every at, node in after.nodes {
    if node.is_required {
      problem.nodes[at].is_required or ascent.gains_left[at] >= paths.lead
    }
  }

  claim after.beats(floor)

  links = problem.links
  count = links.node_count()
  costs = ascent.entry_costs
  limit = tree.cost(links, costs)
  costs_are_not_negative(links, tree, costs, ascent.gains_left)
  prove paths.from_root[tree.root] + limit < paths.lead

  // Every goal is within the limit, and so is the parent of any node that is.
  useful = nodes_where(
    count,
    node => tree.set.has(node)
      and (node == tree.root
        or depth(links, costs, tree, node) + (paths.to_goal.get(node) else 0) <= limit),
  )
  pruned = Spanning { ..tree, set: useful }
  prove every node in 0..count {
    if tree.set.has(node) and problem.nodes[node].is_goal() { useful.has(node) }
  } by {
    depth_is_within_cost(links, costs, tree, node)
  }

  prove every node in 0..count {
    if pruned.is_child(node) { pruned.parent(links, node) == tree.parent(links, node) }
  }

  prove every node in 0..count {
    if pruned.is_child(node) {
      useful.has(tree.parent(links, node)) and after.links.joins(node, tree.parent(links, node))
    }
  } by {
    parent = tree.parent(links, node)
    is_no_farther_than_depth(links, ascent, paths.from_root, tree, parent)
    prove is_relaxed(links, costs, paths.to_goal, node, links.row(node).size)
    prove paths.to_goal[parent] <= paths.to_goal[node] + tree.entry_cost(links, costs, node)
    prove depth(links, costs, tree, node)
      == depth(links, costs, tree, parent) + tree.entry_cost(links, costs, node)
    prove paths.keeps(node, parent, links.start(node) + tree.slot(node))
  }

  prove pruned.is_tree(links),
    has_branches(links, pruned, links),
    has_branches(links, pruned, after.links)
  tree_is_joined_up(links, pruned, links)
  tree_is_joined_up(links, pruned, after.links)
  sum_le(
    range_list(0, count),
    at => if tree.set.has(at) { problem.nodes[at].score } else { 0 },
    at => if useful.has(at) { problem.nodes[at].score } else { 0 },
  )
  prove problem.is_won_by(useful, floor)

  costs_are_not_negative(links, pruned, costs, ascent.gains_left)
  prove missed(ascent.gains_left, useful) < paths.lead
  prove every at in 0..count {
    useful.has(at) or ascent.gains_left[at] <= missed(ascent.gains_left, useful)
  } by {
    unfold missed(ascent.gains_left, useful)
  }

  win_carries_over(problem, after, useful, floor)
}

proof fn wins_survive_narrowing(paths: Paths, problem: Problem, narrower: Problem, floor: Int) {
  require paths.are_right_for(problem),
    paths.select(problem.links, narrower.links),
    paths.lead == paths.ascent.upper_bound - floor
  require is_as_strict(narrower.nodes, problem.nodes)
  require every at, node in narrower.nodes {
    if node.is_required {
      problem.nodes[at].is_required or paths.ascent.gains_left[at] >= paths.lead
    }
  }

  claim every higher: Int {
    if higher >= floor and problem.beats(higher) { narrower.beats(higher) }
  } by {
    winner_has_tree(problem, paths.ascent, higher)
    prove every tree: Spanning {
      if tree.is_tree(problem.links)
          and problem.is_won_by(tree.set, higher)
          and paths.ascent.root_costs.get(tree.root) is some(some(_)) {
        narrower.beats(higher)
      }
    } by {
      win_survives_narrowing(paths, problem, narrower, tree, higher)
    }
  }
}
