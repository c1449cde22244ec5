// The terms that the package's public claims are written in, and those on lists of nodes that its
// modules share. They speak only of what a caller passes in and gets back, and not of the search.

part proofs/rules

import ./bestpatch { Options }
import ./network { Network }
import ./patch { Patch }

// ### Lists of nodes

pub spec fn are_below(nodes: [Int], count: Int) -> Bool {
  every node in nodes { 0 <= node < count }
}

pub spec fn is_ascending(nodes: [Int]) -> Bool {
  every j in 0..nodes.size {
    every i in 0..j { nodes[i] < nodes[j] }
  }
}

pub spec fn has_no_repeats(nodes: [Int]) -> Bool {
  every j in 0..nodes.size {
    every i in 0..j { nodes[i] != nodes[j] }
  }
}

// The nodes are all in the network, in ascending order, and none is there twice.
pub spec fn is_node_set(nodes: [Int], node_count: Int) -> Bool {
  are_below(nodes, node_count) and is_ascending(nodes)
}

// ### Edges

// Any set of nodes, as a flag for each.
pub spec data NodeSet { flags: List<Bool> }

pub spec fn NodeSet.has(self, node: Int) -> Bool {
  opaque

  claim if result { 0 <= node < @flags.size }

  @flags.get(node) == true
}

pub spec fn nodes_where(count: Int, is_member: fn(Int) -> Bool) -> NodeSet {
  opaque

  claim result.flags.size == max(count, 0)
  claim every node in 0..count { result.has(node) == is_member(node) }

  NodeSet { flags: range_list(0, count).map(is_member) }
}

pub spec fn is_stray(edge: (Int, Int), node_count: Int) -> Bool {
  min(edge.0, edge.1) < 0 or max(edge.0, edge.1) >= node_count
}

pub spec fn are_joined(edges: [(Int, Int)], a: Int, b: Int) -> Bool {
  edges.has((a, b)) or edges.has((b, a))
}

// However the nodes are split into two sides, some edge between two of them crosses the split.
pub spec fn is_connected(edges: [(Int, Int)], nodes: [Int]) -> Bool {
  nodes.size > 0 and every side: NodeSet {
    is_crossed(edges, nodes, side) or every node in nodes { side.has(node) == side.has(nodes[0]) }
  }
}

pub spec fn is_crossed(edges: [(Int, Int)], nodes: [Int], side: NodeSet) -> Bool {
  any a in nodes {
    any b in nodes { are_joined(edges, a, b) and side.has(a) != side.has(b) }
  }
}

// ### Scores and costs

// The amounts are a network's scores or its costs.
pub spec fn amount_of(amounts: [Int], node: Int) -> Int { amounts.get(node) else 0 }

pub spec fn total(amounts: [Int], nodes: [Int]) -> Int {
  nodes.sum(node => amount_of(amounts, node))
}

pub spec fn magnitude(amounts: [Int]) -> Int { amounts.sum(amount => max(amount, -amount)) }

// No edge leads from one of the nodes to a gain that isn't one of them.
pub spec fn touches_no_gain(scores: [Int], edges: [(Int, Int)], nodes: [Int]) -> Bool {
  every (a, b) in edges {
    (if nodes.has(a) and amount_of(scores, b) > 0 { nodes.has(b) })
      and (if nodes.has(b) and amount_of(scores, a) > 0 { nodes.has(a) })
  }
}

// Any gain that an edge leads to from one of the nodes is one of them, or would pass the limit.
pub spec fn touches_no_gain_within(
  scores: [Int],
  costs: [Int],
  edges: [(Int, Int)],
  nodes: [Int],
  max_cost: Int,
) -> Bool {
  every a in nodes {
    every b in 0..scores.size {
      if are_joined(edges, a, b) and scores[b] > 0 {
        nodes.has(b) or total(costs, nodes) + amount_of(costs, b) > max_cost
      }
    }
  }
}

// Without this node, the others fall apart or there are none.
pub spec fn holds_together(edges: [(Int, Int)], nodes: [Int], node: Int) -> Bool {
  not is_connected(edges, nodes.filter(other => other != node))
}

// Each node that scores 0 holds the others together, unless it's the one that's excused.
pub spec fn needs_its_zeros(
  scores: [Int],
  edges: [(Int, Int)],
  nodes: [Int],
  excused: Int?,
) -> Bool {
  every node in nodes {
    if amount_of(scores, node) == 0 and excused != node { holds_together(edges, nodes, node) }
  }
}

// ### Options and patches

pub spec fn names_no_node(graph: Network, options: Options) -> Bool {
  options.must_include is some(node) and (node < 0 or node >= graph.scores.size)
}

pub spec fn is_too_costly(graph: Network, options: Options, max_cost: Int) -> Bool {
  options.must_include is some(node) and graph.costs.get(node) is some(cost) and cost > max_cost
}

pub spec fn fits(cost: Int, max_cost: Int?) -> Bool {
  if max_cost is some(limit) { cost <= limit }
}

pub spec fn is_barrier(graph: Network, options: Options, node: Int) -> Bool {
  score = amount_of(graph.scores, node)
  options.max_node_loss is some(most) and score < 0 and -score > most
}

pub spec fn adds_no_barrier(
  graph: Network,
  options: Options,
  must_include: Int?,
  nodes: [Int],
) -> Bool {
  every node in nodes { must_include == node or not is_barrier(graph, options, node) }
}

// The only barrier in any patch is the node that must be included, in the first.
pub spec fn avoid_barriers(graph: Network, options: Options, patches: [Patch]) -> Bool {
  every at, found in patches {
    adds_no_barrier(graph, options, if at == 0 { options.must_include } else { none }, found.nodes)
  }
}

// The node fits by itself, and isn't a barrier unless it must be included.
pub spec fn may_choose(graph: Network, options: Options, node: Int, max_cost: Int?) -> Bool {
  fits(amount_of(graph.costs, node), max_cost)
    and (options.must_include == node or not is_barrier(graph, options, node))
}

pub spec fn has_choice(graph: Network, options: Options, max_cost: Int?) -> Bool {
  any node in 0..graph.scores.size { may_choose(graph, options, node, max_cost) }
}

pub spec fn leaves_no_gain(graph: Network, found: Patch, max_cost: Int?) -> Bool {
  if max_cost is some(limit) {
    touches_no_gain_within(graph.scores, graph.costs, graph.edges, found.nodes, limit)
  } else {
    touches_no_gain(graph.scores, graph.edges, found.nodes)
  }
}

pub spec fn is_valid_first(graph: Network, options: Options, first: Patch, max_cost: Int?) -> Bool {
  leaves_no_gain(graph, first, max_cost)
    and needs_its_zeros(graph.scores, graph.edges, first.nodes, options.must_include)
    and if options.must_include is some(node) { first.nodes.has(node) }
}

pub spec fn is_valid_further(graph: Network, further: Patch) -> Bool {
  further.score > 0 and needs_its_zeros(graph.scores, graph.edges, further.nodes, none)
}

// No connected set scores more, if it fits, has the node to include and no other barrier, and
// avoids the earlier patches.
pub spec fn is_bound(
  graph: Network,
  options: Options,
  must_include: Int?,
  earlier: [Patch],
  bound: Int,
  max_cost: Int?,
) -> Bool {
  every nodes: List<Int> {
    if is_node_set(nodes, graph.scores.size)
        and is_connected(graph.edges, nodes)
        and fits(total(graph.costs, nodes), max_cost)
        and (if must_include is some(node) { nodes.has(node) })
        and adds_no_barrier(graph, options, must_include, nodes)
        and (every node in nodes { not is_in_any(earlier, node) }) {
      total(graph.scores, nodes) <= bound
    }
  }
}

pub spec fn are_bounded(
  graph: Network,
  options: Options,
  patches: [Patch],
  max_cost: Int?,
) -> Bool {
  every at, found in patches {
    is_bound(
      graph,
      options,
      if at == 0 { options.must_include } else { none },
      patches[..at],
      found.upper_bound,
      max_cost,
    )
  }
}

pub spec fn are_sound(graph: Network, patches: [Patch]) -> Bool {
  every found in patches { found.is_sound(graph) }
}

pub spec fn are_apart(patches: [Patch]) -> Bool {
  every j in 0..patches.size {
    every i in 0..j {
      every node in patches[j].nodes { not patches[i].nodes.has(node) }
    }
  }
}

pub spec fn is_in_any(patches: [Patch], node: Int) -> Bool {
  any found in patches { found.nodes.has(node) }
}
