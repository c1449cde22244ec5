// Why each way of changing a capped problem keeps a solution that fits, and is as good as any.

part of capped

pub spec fn total_over(amounts: [Int], set: NodeSet) -> Int {
  range_list(0, amounts.size).sum(at => if set.has(at) { amounts[at] } else { 0 })
}

// The set is a solution that fits, and scores more than the floor.
pub spec fn Capped.is_won_by(self, set: NodeSet, floor: Int) -> Bool {
  @problem.is_won_by(set, floor) and total_over(@costs, set) <= @room
}

pub spec fn Capped.beats(self, floor: Int) -> Bool {
  opaque

  any set: NodeSet { @is_won_by(set, floor) }
}

pub spec fn Capped.beats_with(self, node: Int, floor: Int) -> Bool {
  any set: NodeSet { set.has(node) and @is_won_by(set, floor) }
}

pub spec fn Capped.has_names_of(self, other: Capped) -> Bool {
  every name in @names { other.names.has(name) }
}

pub proof fn ceiling_holds(capped: Capped) {
  spec nodes = capped.problem.nodes
  claim every floor: Int {
    if capped.beats(floor) { floor < ceiling_of(nodes) }
  }
}

// A set costs the same once a node of it is paid for, less that node's cost.
proof fn paying_takes_off(costs: [Int], node: Int, set: NodeSet) {
  require 0 <= node < costs.size, set.has(node), every cost in costs { cost >= 0 }
  claim total_over(costs.with_item_at(node, 0), set) == total_over(costs, set) - costs[node]
  claim total_over(costs, set) >= costs[node]
}

proof fn node_is_paid_for(capped: Capped, node: Int) {
  require 0 <= node < capped.costs.size

  spec costs = capped.costs
  claim every set: NodeSet {
    if set.has(node) {
      total_over(costs.with_item_at(node, 0), set) == total_over(costs, set) - costs[node]
        and total_over(costs, set) >= costs[node]
    }
  } by {
    paying_takes_off(costs, node, set)
  }
}

proof fn rivals_fit(
  network: Network,
  is_excluded: [Bool],
  must_include: Int?,
  max_cost: Int,
  costs: [Int],
  room: Int,
) {
  require if must_include is some(node) {
    0 <= node < network.costs.size
      and costs == network.costs.with_item_at(node, 0)
      and room == max_cost - network.costs[node]
  } else {
    costs == network.costs and room == max_cost
  }

  claim every floor: Int {
    every rival: List<Int> {
      if is_rival(network, is_excluded, must_include, rival, floor)
          and total(network.costs, rival) <= max_cost {
        total_over(costs, set_of(rival, network.scores.size)) <= room
      }
    }
  } by {
    set = set_of(rival, network.scores.size)
    sums_as_set(rival, costs.size, at => amount_of(network.costs, at))
    if must_include is some(node) { paying_takes_off(network.costs, node, set) }
  }
}

spec fn Capped.has_costs_from(self, costs: [Int]) -> Bool {
  are_bundled(@problem.nodes, costs.size)
    and are_traced(@problem.nodes)
    and (every cost in costs { cost >= 0 })
    and every at, node in @problem.nodes { @costs[at] == costs[node.bundle] }
}

proof fn costs_no_more_than_sources(capped: Capped, costs: [Int], set: NodeSet, sources: NodeSet) {
  require capped.has_costs_from(costs), comes_from(capped.problem.nodes, set, sources)
  claim total_over(capped.costs, set) <= total_over(costs, sources)

  members = capped.problem.nodes.map(node => node.bundle)
  sums_as_set(members, costs.size, at => if sources.has(at) { amount_of(costs, at) } else { 0 })
  prove total_over(capped.costs, set)
    <= members.sum(at => if sources.has(at) { amount_of(costs, at) } else { 0 })
}

proof fn total_over_is_a_total(costs: [Int], set: NodeSet) {
  claim total_over(costs, set) == total(costs, range_list(0, costs.size).filter(at => set.has(at)))
}

proof fn traced_winners_fit(capped: Capped, costs: [Int], room: Int) {
  require capped.has_costs_from(costs), fit_alike(capped.costs, room, capped.room)
  claim every floor: Int {
    every sources: NodeSet {
      if capped.problem.is_won_among(sources, floor) and total_over(costs, sources) <= room {
        capped.beats(floor)
      }
    }
  } by {
    prove every set: NodeSet {
      if capped.problem.is_won_by(set, floor) and comes_from(capped.problem.nodes, set, sources) {
        capped.is_won_by(set, floor)
      }
    } by {
      costs_no_more_than_sources(capped, costs, set, sources)
      total_over_is_a_total(capped.costs, set)
    }
  }
}

// Going along an arc adds no more to the distance than the cost of the node that it enters.
spec fn are_within_costs(links: Links, costs: [Int], distances: [Int]) -> Bool {
  distances.size == costs.size == links.node_count() and every a in 0..costs.size {
    every b in links.row(a) {
      0 <= b < costs.size and distances[b] <= distances[a] + costs[b]
    }
  }
}

// A tree pays for every node on the way from its root to this one.
proof fn tree_pays_for_distance(
  links: Links,
  costs: [Int],
  distances: [Int],
  tree: Spanning,
  node: Int,
) {
  require links.is_two_way(),
    are_within_costs(links, costs, distances),
    every cost in costs { cost >= 0 }
  require tree.is_tree(links), 0 <= node < costs.size, tree.set.has(node)
  claim distances[node] - distances[tree.root] <= total_over(costs, tree.set)

  all = range_list(0, costs.size)
  heights = all.map(at => -distances[at])
  weights = all.map(at => if tree.set.has(at) { costs[at] } else { 0 })

  descent_is_covered(links, tree, heights, weights, node)
}

proof fn winners_are_near(
  capped: Capped,
  root: Int,
  starts: [Int?],
  lengths: [Int],
  distances: [Int],
  is_near: [Bool],
) {
  spec links = capped.problem.links
  spec count = capped.costs.size

  require 0 <= root < count,
    capped.problem.nodes[root].is_required,
    starts.size == count,
    starts[root] == 0
  require lengths.size == links.targets.size,
    every arc, length in lengths { capped.costs.get(links.targets[arc]) == length }
  require understate(distances, links, starts, lengths)
  require is_near == distances.map(distance => distance <= capped.room)

  claim every floor: Int {
    every set: NodeSet {
      if capped.is_won_by(set, floor) { is_within(set, count, is_near) }
    }
  } by {
    has_spanning_tree(links, set, root)
    prove every tree: Spanning {
      every node in 0..count {
        if tree.is_tree(links)
            and tree.root == root
            and (every other in 0..count { tree.set.has(other) == set.has(other) })
            and set.has(node) {
          distances[node] <= capped.room
        }
      }
    } by {
      tree_pays_for_distance(links, capped.costs, distances, tree, node)
    }
  }
}
