// Finds which of a patch's neutral nodes, those that score 0, it needs in order to stay connected.

part proofs/neutral

import graph { UnionFind }
import ./network { Network, has_two_way_lists, is_two_way }
import ./rules { NodeSet, has_no_repeats, holds_together, needs_its_zeros, nodes_where }

// The connected pieces of the nodes that have been kept so far.
type Pieces {
  sets: UnionFind,
  // For the root of each set, the earliest position of a node that the set touches. A set's
  // root is its lowest member.
  reaches: List<Int>,
}

// Flags the nodes to keep. Each node but the first has to touch an earlier one, and the first is
// always kept. They're judged last to first, so the earlier ones are still connected, and a neutral
// node is needed only if some piece of later ones touches none of those.
internal fn needed_nodes(network: Network, nodes: [Int]) -> List<Bool> {
  proved require nodes.size > 0, every node in nodes { 0 <= node < network.scores.size }
  proved require has_no_repeats(nodes)
  claim result.size == network.scores.size, result[nodes[0]]
  claim every node in 0..result.size {
    if result[node] { nodes.has(node) }
  }

  claim every node in nodes { result[node] or network.scores[node] == 0 }
  claim are_zeros_cuts(network, result, nodes)
  claim never panics
  claim terminates

  proof has_two_way_lists(network)
  count = network.scores.size
  var positions = List.filled(count, Int(nodes.size))
  for at, node in nodes {
    invariant positions.size == count, every i in 0..at { positions[nodes[i]] == i }
    invariant every other in 0..count {
      positions[other] == nodes.size or nodes.get(positions[other]) == other
    }

    positions[node] = at
  }

  var is_kept = List.filled(count, false)
  var pieces = Pieces { sets: UnionFind.new(), reaches: List.filled(count, Int(nodes.size)) }
  for at, node in reverse nodes {
    invariant every other in 0..count {
      if is_kept[other] { at <= positions[other] < nodes.size }
    }

    invariant pieces.is_right(network.neighbors, is_kept, positions)
    invariant every i in max(at, 1)..nodes.size {
      if is_kept[nodes[i]] and network.scores[nodes[i]] == 0 {
        strands_some(network.neighbors, is_kept, positions, nodes[i])
      }
    }

    neighbors = network.neighbors[node]
    if at > 0 and network.scores[node] == 0 and not pieces.has_stranded(neighbors, is_kept, at) {
      continue
    }

    prove if at > 0 and network.scores[node] == 0 {
      strands_some(network.neighbors, is_kept, positions, node)
    } by {
      finds_stranded(pieces, network.neighbors, is_kept, positions, node)
    }

    pieces.add(node, neighbors, is_kept, positions)
    is_kept[node] = true
  }

  is_kept
}

// Whether one of these nodes is kept, in a piece that touches nothing before this position.
fn Pieces.has_stranded(edit self, nodes: [Int], is_kept: [Bool], position: Int) -> Bool {
  proved require is_kept.size == @reaches.size, every node in nodes { 0 <= node < is_kept.size }
  claim @reaches == old @reaches,
    every node: Int {
      @sets.smallest_in_set(node) == (old @sets).smallest_in_set(node)
    }

  claim if result {
    any node in nodes { is_kept[node] and @reach_of(node) >= position }
  }

  for node in nodes {
    if is_kept[node] and @reaches[@sets.find(node)] >= position { return true }
  }

  false
}

// Keeps a node, which joins the pieces of its neighbors that are kept.
fn Pieces.add(edit self, node: Int, neighbors: [Int], is_kept: [Bool], positions: [Int]) {
  proved require is_kept.size == @reaches.size == positions.size, 0 <= node < is_kept.size
  proved require every other in neighbors { 0 <= other < is_kept.size }
  claim @extends(old self)
  claim every other in neighbors { @covers(node, other, is_kept, positions) }

  for neighbor in neighbors {
    @touch(node, positions[neighbor])
    if is_kept[neighbor] { @join(node, neighbor) }
  }
}

fn Pieces.touch(edit self, node: Int, position: Int) {
  proved require 0 <= node < @reaches.size
  claim @extends(old self), @reach_of(node) <= position

  root = @sets.find(node)
  @reaches[root] = min(@reaches[root], position)
}

fn Pieces.join(edit self, a: Int, b: Int) {
  proved require 0 <= a < @reaches.size, 0 <= b < @reaches.size
  claim @extends(old self), @are_together(a, b)

  (root_a, root_b) = (@sets.find(a), @sets.find(b))
  _ = @sets.union(a, b)
  @reaches[min(root_a, root_b)] = min(@reaches[root_a], @reaches[root_b])
}

// Each neutral node that's kept, other than the first, cuts some side off from the first.
internal spec fn are_zeros_cuts(network: Network, is_kept: [Bool], nodes: [Int]) -> Bool {
  every at in 1..nodes.size {
    if is_kept.get(nodes[at]) == true and network.scores.get(nodes[at]) == 0 {
      any side: NodeSet {
        cuts_off(network.neighbors, is_kept, nodes[at], side) and not side.has(nodes[0])
      }
    }
  }
}

// The node has a kept neighbor on this side, and is the only kept node off it that the side
// touches.
internal spec fn cuts_off(
  neighbors: [List<Int>],
  is_kept: [Bool],
  node: Int,
  side: NodeSet,
) -> Bool {
  0 <= node < neighbors.size
    and not side.has(node)
    and (any other in neighbors[node] { side.has(other) and is_kept.get(other) == true })
    and every a in 0..neighbors.size {
      every b in neighbors[a] {
        if side.has(a) and is_kept.get(b) == true { b == node or side.has(b) }
      }
    }
}
