// Why each neutral node that's kept is needed.

part of neutral

// The node cuts off this side, which is after it and touches nothing before it.
spec fn strands(
  neighbors: [List<Int>],
  is_kept: [Bool],
  positions: [Int],
  node: Int,
  side: NodeSet,
) -> Bool {
  cuts_off(neighbors, is_kept, node, side)
    and positions.size == neighbors.size
    and every a in 0..neighbors.size {
      if side.has(a) {
        positions[a] > positions[node]
          and every b in neighbors[a] { b == node or (positions.get(b) else 0) > positions[node] }
      }
    }
}

spec fn strands_some(neighbors: [List<Int>], is_kept: [Bool], positions: [Int], node: Int) -> Bool {
  any side: NodeSet { strands(neighbors, is_kept, positions, node, side) }
}

spec fn Pieces.reach_of(self, node: Int) -> Int { @reaches.get(@sets.smallest_in_set(node)) else 0 }

spec fn Pieces.are_together(self, a: Int, b: Int) -> Bool {
  @sets.smallest_in_set(a) == @sets.smallest_in_set(b)
}

// Pieces only merge, and reach further back.
spec fn Pieces.extends(self, earlier: Pieces) -> Bool {
  @reaches.size == earlier.reaches.size and every a in 0..@reaches.size {
    @reach_of(a) <= earlier.reach_of(a) and every b in 0..@reaches.size {
      if earlier.are_together(a, b) { @are_together(a, b) }
    }
  }
}

spec fn Pieces.covers(self, a: Int, b: Int, is_kept: [Bool], positions: [Int]) -> Bool {
  0 <= b < min(positions.size, is_kept.size)
    and @reach_of(a) <= positions[b]
    and if is_kept[b] { @are_together(a, b) }
}

spec fn Pieces.is_right(self, neighbors: [List<Int>], is_kept: [Bool], positions: [Int]) -> Bool {
  every a in 0..neighbors.size {
    every b in neighbors[a] {
      if is_kept.get(a) == true { @covers(a, b, is_kept, positions) }
    }
  }
}

proof fn finds_stranded(
  pieces: Pieces,
  neighbors: [List<Int>],
  is_kept: [Bool],
  positions: [Int],
  node: Int,
) {
  require neighbors.size == is_kept.size == positions.size,
    0 <= node < neighbors.size,
    is_two_way(neighbors)
  require pieces.is_right(neighbors, is_kept, positions)
  require every other in 0..is_kept.size {
    if is_kept[other] { positions[other] > positions[node] }
  }

  require every other in 0..is_kept.size {
    if positions[other] == positions[node] { other == node }
  }

  require any other in neighbors[node] {
    is_kept[other] and pieces.reach_of(other) >= positions[node]
  }

  claim strands_some(neighbors, is_kept, positions, node)

  if neighbors[node].first_where(
    other => is_kept[other] and pieces.reach_of(other) >= positions[node]
  ) is some(member) {
    side = nodes_where(
      neighbors.size,
      other => is_kept.get(other) == true and pieces.are_together(other, member),
    )
    prove strands(neighbors, is_kept, positions, node, side)
  }
}

// `nodes` are what's reached from the first of `grown`, through those that are kept.
internal proof fn kept_zeros_are_needed(
  network: Network,
  is_kept: [Bool],
  grown: [Int],
  nodes: [Int],
) {
  require grown.size > 0,
    are_zeros_cuts(network, is_kept, grown),
    nodes.has(grown[0]),
    is_kept.size == network.scores.size
  require every node in nodes { grown.has(node) and is_kept.get(node) == true }
  require every node in nodes {
    every other in network.neighbors[node] {
      if is_kept[other] { nodes.has(other) }
    }
  }

  spec seed = grown[0]
  claim needs_its_zeros(network.scores, network.edges, nodes, seed)

  prove every node in nodes {
    every side: NodeSet {
      if node != seed and cuts_off(network.neighbors, is_kept, node, side) and not side.has(seed) {
        holds_together(network.edges, nodes, node)
      }
    }
  }
}
