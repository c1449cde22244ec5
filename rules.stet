// The terms that the claims use. They speak only of the caller's own scores and edges.

// Any set of nodes, as a flag for each.
pub spec data NodeSet { flags: List<Bool> }

pub spec fn NodeSet.has(self, node: Int) -> Bool {
  opaque

  claim if result { 0 <= node < @flags.size }

  @flags.get(node) == true
}

pub spec fn nodes_where(count: Int, is_member: fn(Int) -> Bool) -> NodeSet {
  opaque

  claim result.flags.size == max(count, 0)
  claim every node in 0..count { result.has(node) == is_member(node) }

  NodeSet { flags: range_list(0, count).map(is_member) }
}

pub spec fn are_joined(edges: [(Int, Int)], a: Int, b: Int) -> Bool {
  edges.has((a, b)) or edges.has((b, a))
}

// However the nodes are split into two sides, some edge between two of them crosses the split.
pub spec fn is_connected(edges: [(Int, Int)], nodes: [Int]) -> Bool {
  nodes.size > 0 and every side: NodeSet {
    is_crossed(edges, nodes, side) or every node in nodes { side.has(node) == side.has(nodes[0]) }
  }
}

pub spec fn is_crossed(edges: [(Int, Int)], nodes: [Int], side: NodeSet) -> Bool {
  any a in nodes {
    any b in nodes { are_joined(edges, a, b) and side.has(a) != side.has(b) }
  }
}

// The nodes are all in the network, in ascending order, and none is there twice.
pub spec fn is_node_set(nodes: [Int], node_count: Int) -> Bool {
  (every node in nodes { 0 <= node < node_count }) and every j in 0..nodes.size {
    every i in 0..j { nodes[i] < nodes[j] }
  }
}

// The amounts are a network's scores or its costs.
pub spec fn amount_of(amounts: [Int], node: Int) -> Int { amounts.get(node) else 0 }

pub spec fn total(amounts: [Int], nodes: [Int]) -> Int {
  nodes.sum(node => amount_of(amounts, node))
}

// No edge leads from one of the nodes to a gain that isn't one of them.
pub spec fn touches_no_gain(scores: [Int], edges: [(Int, Int)], nodes: [Int]) -> Bool {
  every (a, b) in edges {
    (if nodes.has(a) and amount_of(scores, b) > 0 { nodes.has(b) })
      and (if nodes.has(b) and amount_of(scores, a) > 0 { nodes.has(a) })
  }
}

// Any gain that an edge leads to from one of the nodes is one of them, or would pass the limit.
pub spec fn touches_no_gain_within(
  scores: [Int],
  costs: [Int],
  edges: [(Int, Int)],
  nodes: [Int],
  max_cost: Int,
) -> Bool {
  every a in nodes {
    every b in 0..scores.size {
      if are_joined(edges, a, b) and scores[b] > 0 {
        nodes.has(b) or total(costs, nodes) + amount_of(costs, b) > max_cost
      }
    }
  }
}

// Without this node, the others fall apart or there are none.
pub spec fn holds_together(edges: [(Int, Int)], nodes: [Int], node: Int) -> Bool {
  not is_connected(edges, nodes.filter(other => other != node))
}

// Each node that scores 0 holds the others together, unless it's the one that's excused.
pub spec fn needs_its_zeros(
  scores: [Int],
  edges: [(Int, Int)],
  nodes: [Int],
  excused: Int?,
) -> Bool {
  every node in nodes {
    if amount_of(scores, node) == 0 and excused != node { holds_together(edges, nodes, node) }
  }
}

pub proof fn joining_keeps_connected(edges: [(Int, Int)], nodes: [Int], inside: Int, added: Int) {
  require is_connected(edges, nodes), nodes.has(inside), are_joined(edges, inside, added)
  claim is_connected(edges, nodes + [added])
}

pub proof fn reordering_keeps_connected(edges: [(Int, Int)], before: [Int], after: [Int]) {
  require is_connected(edges, before), is_permutation(before, after)
  claim is_connected(edges, after)
}

pub proof fn reordering_keeps_zeros_needed(
  scores: [Int],
  edges: [(Int, Int)],
  before: [Int],
  after: [Int],
  excused: Int,
) {
  require needs_its_zeros(scores, edges, before, excused), is_permutation(before, after)
  claim needs_its_zeros(scores, edges, after, excused)

  prove every node in after {
    if holds_together(edges, before, node) { holds_together(edges, after, node) }
  } by {
    if not holds_together(edges, after, node) {
      reordering_keeps_connected(
        edges,
        after.filter(other => other != node),
        before.filter(other => other != node),
      )
    }
  }
}

pub proof fn sums_as_set(members: [Int], count: Int, weight: fn(Int) -> Int) {
  require (every j in 0..members.size {
    every i in 0..j { members[i] < members[j] }
  }),
    every member in members { 0 <= member < count }
  decreases members.size
  claim members.sum(weight)
    == range_list(0, count).sum(at => if members.has(at) { weight(at) } else { 0 })

  if members.last() is some(last) {
    rest = members[..members.size - 1]
    sums_as_set(rest, count, weight)
    sum_differs_at(
      range_list(0, count),
      last,
      at => if members.has(at) { weight(at) } else { 0 },
      at => if rest.has(at) { weight(at) } else { 0 },
    )
  }
}
