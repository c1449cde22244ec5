// Finds which of a patch's neutral nodes, those that score 0, it needs in order to stay connected.

import graph { UnionFind }
import ./network { Network }

// The connected groups of the nodes that have been kept so far.
type Groups {
  sets: UnionFind,
  // For the root of each set, the earliest position of a node that the set touches. A set's
  // root is its lowest member.
  reaches: List<Int>,
}

// Flags the nodes to keep. Each node but the first has to touch an earlier one, and the first is
// always kept. They're judged last to first, so the earlier ones are still connected, and a neutral
// node is needed only if some group of later ones touches none of those.
internal fn needed_nodes(network: Network, nodes: [Int]) -> List<Bool> {
  count = network.scores.size
  var positions = List.filled(count, Int(nodes.size))
  for at, node in nodes { positions[node] = at }

  var is_kept = List.filled(count, false)
  var groups = Groups { sets: UnionFind.new(), reaches: List.filled(count, Int(nodes.size)) }
  for at, node in reverse nodes {
    neighbors = network.neighbors[node]
    if at > 0 and network.scores[node] == 0 and not groups.has_stranded(neighbors, is_kept, at) {
      continue
    }

    groups.add(node, neighbors, is_kept, positions)
    is_kept[node] = true
  }

  is_kept
}

// Whether one of these nodes is kept, in a group that touches nothing before this position.
fn Groups.has_stranded(edit self, nodes: [Int], is_kept: [Bool], position: Int) -> Bool {
  for node in nodes {
    if is_kept[node] and @reaches[@sets.find(node)] >= position { return true }
  }

  false
}

// Keeps a node, which joins the groups of its neighbors that are kept.
fn Groups.add(edit self, node: Int, neighbors: [Int], is_kept: [Bool], positions: [Int]) {
  for neighbor in neighbors {
    @touch(node, positions[neighbor])
    if is_kept[neighbor] { @join(node, neighbor) }
  }
}

fn Groups.touch(edit self, node: Int, position: Int) {
  root = @sets.find(node)
  @reaches[root] = min(@reaches[root], position)
}

fn Groups.join(edit self, a: Int, b: Int) {
  (root_a, root_b) = (@sets.find(a), @sets.find(b))
  _ = @sets.union(a, b)
  @reaches[min(root_a, root_b)] = min(@reaches[root_a], @reaches[root_b])
}
