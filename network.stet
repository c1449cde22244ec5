// The caller's graph, checked once so that the rest of the package can rely on it.

import ./rules { amount_of, are_joined, is_connected, is_node_set, is_stray, magnitude, total }

// The search keeps each node's number in 32 bits.
pub const max_nodes = 1 << 30
const max_edges = 1 << 29

// An undirected graph with a score and a cost on each node. A node's number is its position in
// `scores`.
pub type Network {
  pub readonly scores: List<Int>,
  pub readonly costs: List<Int>,
  pub readonly edges: List<(Int, Int)>,
  internal readonly neighbors: List<List<Int>>,
}
  claim @neighbors.size == @scores.size <= max_nodes, magnitude(@scores) <= Int.max_value()
  claim lists_only(@neighbors, @edges) and lists_all(@neighbors, @edges)
  claim @costs.size == @scores.size, @costs.sum() <= Int.max_value()
  claim every cost in @costs { cost >= 0 }

pub type NetworkError = bad_edge(Int) | scores_too_large | too_many_nodes | too_many_edges

pub NetworkError is Shown {
  fn text(self) -> Text {
    match self {
      :bad_edge(position) => "edge {position} names a node that isn't in the network"
      :scores_too_large => "the scores, without their signs, add up to more than an Int holds"
      :too_many_nodes => "the network has more than {max_nodes} nodes"
      :too_many_edges => "the network has more than {max_edges} edges"
    }
  }
}

// These aren't cases of NetworkError, since callers of `Network.new` match on all of those.
pub type CostError = wrong_count | negative_cost(Int) | costs_too_large

pub CostError is Shown {
  fn text(self) -> Text {
    match self {
      :wrong_count => "the number of costs isn't the number of nodes"
      :negative_cost(node) => "node {node} has a negative cost"
      :costs_too_large => "the costs add up to more than an Int holds"
    }
  }
}

// An edge joins its two nodes both ways. Repeated edges, and edges from a node to itself, are
// allowed and change nothing. Every node costs 1.
pub fn Network.new(take scores: List<Int>, take edges: List<(Int, Int)>) -> Network
    fails NetworkError {
  claim if succeeds { result.scores == old scores and result.edges == old edges }
  claim if succeeds {
    every cost in result.costs { cost == 1 }
  }

  // It's refused for these reasons and no others, and the failure names one that's true.
  spec has_too_many_nodes = (old scores).size > 1 << 30
  spec has_too_many_edges = (old edges).size > 1 << 29
  spec are_scores_too_large = magnitude(old scores) >= 1 << 63
  claim fails
    == (has_too_many_nodes
      or has_too_many_edges
      or are_scores_too_large
      or any edge in edges { is_stray(edge, scores.size) })
  claim if fails :too_many_nodes { has_too_many_nodes }
  claim if fails :too_many_edges { has_too_many_edges }
  claim if fails :scores_too_large { are_scores_too_large }
  claim if fails :bad_edge(at) { edges.get(at) is some(edge) and is_stray(edge, scores.size) }
  claim never panics
  claim terminates

  if scores.size > max_nodes { fail :too_many_nodes }
  if edges.size > max_edges { fail :too_many_edges }
  if not are_summable(scores) { fail :scores_too_large }

  var neighbors = List.filled(scores.size, List<Int>())
  for position, (a, b) in edges {
    if not (0 <= a < scores.size and 0 <= b < scores.size) { fail :bad_edge(position) }
    neighbors[a].push(b)
    neighbors[b].push(a)
  }

  // Ties are settled by the order of these, which mustn't depend on that of the edges.
  for edit list in neighbors { list.sort() }

  costs = List.filled(scores.size, 1)
  Network { scores, costs, edges, neighbors }
}

// The same network with a cost for each node, such as its price or its area.
pub fn Network.with_costs(take self, take costs: List<Int>) -> Network fails CostError {
  claim if succeeds {
    result.costs == old costs and result.scores == old @scores and result.edges == old @edges
  }

  // It's refused for these reasons and no others, and the failure names one that's true.
  spec is_count_wrong = (old costs).size != (old @scores).size
  spec are_costs_too_large = (old costs).sum() >= 1 << 63
  claim fails == (is_count_wrong or are_costs_too_large or any cost in old costs { cost < 0 })
  claim if fails :wrong_count { is_count_wrong }
  claim if fails :costs_too_large { are_costs_too_large }
  claim if fails :negative_cost(node) { (old costs).get(node) is some(cost) and cost < 0 }
  claim never panics
  claim terminates

  if costs.size != @scores.size { fail :wrong_count }
  if costs.find_where(cost => cost < 0) is some(node) { fail :negative_cost(node) }
  if not are_summable(costs) { fail :costs_too_large }
  Network { ..self, costs }
}

// If this holds, then no total of these scores or costs overflows, nor does the gap between two.
fn are_summable(amounts: [Int]) -> Bool {
  claim result == (magnitude(amounts) <= Int.max_value())

  var room = Int.max_value()
  for at, amount in amounts {
    invariant 0 <= room == Int.max_value() - magnitude(amounts[..at])

    if amount > room or amount < -room { return false }
    room -= amount.abs()
  }

  true
}

pub spec fn lists_only(neighbors: [List<Int>], edges: [(Int, Int)]) -> Bool {
  every a in 0..neighbors.size {
    every b in neighbors[a] { 0 <= b < neighbors.size and are_joined(edges, a, b) }
  }
}

pub spec fn lists_all(neighbors: [List<Int>], edges: [(Int, Int)]) -> Bool {
  every (a, b) in edges {
    0 <= a < neighbors.size
      and 0 <= b < neighbors.size
      and neighbors[a].has(b)
      and neighbors[b].has(a)
  }
}

// The neighbor lists name only nodes, and each edge is in them both ways.
internal spec fn is_two_way(neighbors: [List<Int>]) -> Bool {
  every a in 0..neighbors.size {
    every b in neighbors[a] { 0 <= b < neighbors.size and neighbors[b].has(a) }
  }
}

internal proof fn has_two_way_lists(network: Network) { claim is_two_way(network.neighbors) }

// These nodes could be chosen as a patch, and score more than the floor.
pub spec fn is_rival(
  network: Network,
  is_excluded: [Bool],
  must_include: Int?,
  nodes: [Int],
  floor: Int,
) -> Bool {
  is_node_set(nodes, network.scores.size)
    and is_connected(network.edges, nodes)
    and (every node in nodes { is_excluded.get(node) == false })
    and (if must_include is some(node) { nodes.has(node) })
    and total(network.scores, nodes) > floor
}

pub spec fn has_rival(
  network: Network,
  is_excluded: [Bool],
  must_include: Int?,
  floor: Int,
) -> Bool {
  any nodes: List<Int> { is_rival(network, is_excluded, must_include, nodes, floor) }
}

// One of those rivals costs no more than the limit.
pub spec fn has_rival_within(
  network: Network,
  is_excluded: [Bool],
  must_include: Int?,
  max_cost: Int,
  floor: Int,
) -> Bool {
  any nodes: List<Int> {
    is_rival(network, is_excluded, must_include, nodes, floor)
      and total(network.costs, nodes) <= max_cost
  }
}

// The amounts are a network's scores or its costs.
internal proof fn total_is_within_magnitude(amounts: [Int], nodes: [Int]) {
  require is_node_set(nodes, amounts.size)
  claim -magnitude(amounts) <= total(amounts, nodes) <= magnitude(amounts)
}
