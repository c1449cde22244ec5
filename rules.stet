// The terms that the claims use. They speak only of the caller's own scores and edges.

pub spec fn are_joined(edges: [(Int, Int)], a: Int, b: Int) -> Bool {
  edges.has((a, b)) or edges.has((b, a))
}

// However the nodes are split into two sides, some edge between two of them crosses the split.
pub spec fn is_connected(edges: [(Int, Int)], nodes: [Int]) -> Bool {
  nodes.size > 0 and every side: Set<Int> {
    is_crossed(edges, nodes, side) or every node in nodes { side.has(node) == side.has(nodes[0]) }
  }
}

pub spec fn is_crossed(edges: [(Int, Int)], nodes: [Int], side: Set<Int>) -> Bool {
  any a in nodes {
    any b in nodes { are_joined(edges, a, b) and side.has(a) != side.has(b) }
  }
}

// The nodes are all in the network, in ascending order, and none is there twice.
pub spec fn is_node_set(scores: [Int], nodes: [Int]) -> Bool {
  (every node in nodes { 0 <= node < scores.size }) and every j in 0..nodes.size {
    every i in 0..j { nodes[i] < nodes[j] }
  }
}

pub spec fn score_of(scores: [Int], node: Int) -> Int { scores.get(node) else 0 }

pub spec fn total(scores: [Int], nodes: [Int]) -> Int { nodes.sum(node => score_of(scores, node)) }

// No edge leads from one of the nodes to a gain that isn't one of them.
pub spec fn touches_no_gain(scores: [Int], edges: [(Int, Int)], nodes: [Int]) -> Bool {
  every (a, b) in edges {
    (if nodes.has(a) and score_of(scores, b) > 0 { nodes.has(b) })
      and (if nodes.has(b) and score_of(scores, a) > 0 { nodes.has(a) })
  }
}

pub proof fn joining_keeps_connected(edges: [(Int, Int)], nodes: [Int], inside: Int, added: Int) {
  require is_connected(edges, nodes), nodes.has(inside), are_joined(edges, inside, added)
  claim is_connected(edges, nodes + [added])
}

pub proof fn reordering_keeps_connected(edges: [(Int, Int)], before: [Int], after: [Int]) {
  require is_connected(edges, before), is_permutation(before, after)
  claim is_connected(edges, after)
}
