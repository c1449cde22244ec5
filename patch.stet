// Builds the patches that callers get. The search only proposes nodes. The patch is grown from that
// proposal along the caller's own edges, so it's connected and rightly scored whatever was
// proposed.

import ./network { Network, has_rival, total_is_within_magnitude }
import ./neutral { kept_zeros_are_needed, needed_nodes }
import ./rules {
  amount_of, has_no_repeats, is_connected, is_node_set, joining_keeps_connected, magnitude,
  needs_its_zeros, reordering_keeps_connected, reordering_keeps_zeros_needed, total,
  touches_no_gain,
}

pub type Patch {
  // In ascending order, and never empty.
  pub readonly nodes: List<Int>,
  pub readonly score: Int,
  pub readonly cost: Int,
  // No patch that could have been chosen in this one's place scores more than this.
  pub readonly upper_bound: Int,
} where score <= upper_bound

// Whether no other patch can beat this one. If not, it may still be the best, but the search
// stopped before it could tell.
pub fn Patch.is_best(self) -> Bool {
  claim result == (@score >= @upper_bound)

  @score == @upper_bound
}

// The patch is a connected set of the network's nodes, and has the sums of their scores and costs.
pub spec fn Patch.is_sound(self, network: Network) -> Bool {
  is_node_set(@nodes, network.scores.size)
    and is_connected(network.edges, @nodes)
    and @score == total(network.scores, @nodes)
    and @cost == total(network.costs, @nodes)
}

// Spreads from the seed through the free nodes that are proposed or have a positive score, and
// excludes them. It leaves out any that scores 0 and isn't needed to join the others.
internal fn grow(
  network: Network,
  seed: Int,
  is_proposed: [Bool],
  edit is_excluded: [Bool],
  upper_bound: Int,
) -> Patch {
  proved require is_proposed.size == is_excluded.size,
    not has_rival(network, is_excluded, seed, upper_bound)
  proved require is_excluded.size == network.scores.size,
    0 <= seed < is_excluded.size,
    not is_excluded[seed]
  claim result.is_sound(network) and result.nodes.has(seed)
  claim excludes_just(result.nodes, old is_excluded, is_excluded)
  claim needs_its_zeros(network.scores, network.edges, result.nodes, seed)
  claim every node in result.nodes {
    node == seed or is_proposed.get(node) == true or network.scores[node] > 0
  }

  claim result.upper_bound == upper_bound
  claim if every node, score in network.scores { score <= 0 or not (old is_excluded)[node] } {
    touches_no_gain(network.scores, network.edges, result.nodes)
  }

  claim never panics
  claim terminates

  var nodes = spread(network, seed, is_proposed, edit is_excluded)
  if nodes.any(node => network.scores[node] == 0) {
    is_needed = needed_nodes(network, nodes)
    mark(nodes, edit is_excluded, false)
    prove is_excluded == old is_excluded
    spec grown = nodes
    nodes = spread(network, seed, is_needed, edit is_excluded)
    prove is_closed(network, is_needed, old is_excluded, grown)
    proof kept_zeros_are_needed(network, is_needed, grown, nodes)
  }

  spec unsorted = nodes
  nodes.sort()
  proof reordering_keeps_connected(network.edges, unsorted, nodes)
  proof reordering_keeps_zeros_needed(network.scores, network.edges, unsorted, nodes, seed)
  (score, cost) = (sum_over(network.scores, nodes), sum_over(network.costs, nodes))
  Patch { nodes, score, cost, upper_bound }
}

fn sum_over(amounts: [Int], nodes: [Int]) -> Int {
  proved require is_node_set(nodes, amounts.size), magnitude(amounts) <= Int.max_value()
  claim result == total(amounts, nodes)
  claim never panics

  var sum = 0
  for at, node in nodes {
    invariant sum == total(amounts, nodes[..at])

    proof total_is_within_magnitude(amounts, nodes[..at + 1])
    sum += amounts[node]
  }

  sum
}

fn spread(network: Network, seed: Int, is_proposed: [Bool], edit is_excluded: [Bool]) -> List<Int> {
  proved require is_proposed.size == is_excluded.size
  proved require is_excluded.size == network.scores.size,
    0 <= seed < is_excluded.size,
    not is_excluded[seed]
  claim result.first() == seed and is_connected(network.edges, result) and has_no_repeats(result)
  claim every node in result {
    node == seed or is_welcome(network.scores, is_proposed, node)
  }

  claim is_within_every_closed(network, is_proposed, old is_excluded, seed, result)
  claim excludes_just(result, old is_excluded, is_excluded)
  claim every node in result {
    are_welcome_excluded(network.scores, is_proposed, network.neighbors[node], is_excluded)
  }

  claim never panics
  claim terminates

  var nodes: List<Int> = [seed], visited = 0
  is_excluded[seed] = true
  while visited < nodes.size {
    decreases is_excluded.count(excluded => not excluded) + nodes.size - visited

    spec work = is_excluded.count(excluded => not excluded) + nodes.size
    node = nodes[visited]
    for at, neighbor in network.neighbors[node] {
      invariant is_excluded.count(excluded => not excluded) + nodes.size == work
      invariant excludes_just(nodes, old is_excluded, is_excluded)
      invariant is_within_every_closed(network, is_proposed, old is_excluded, seed, nodes)

      invariant are_welcome_excluded(
        network.scores,
        is_proposed,
        network.neighbors[node][..at],
        is_excluded,
      )

      if not is_excluded[neighbor] and (is_proposed[neighbor] or network.scores[neighbor] > 0) {
        proof joining_keeps_connected(network.edges, nodes, node, neighbor)
        is_excluded[neighbor] = true
        nodes.push(neighbor)
      }
    }

    visited += 1
  }

  nodes
}

internal fn mark(nodes: [Int], edit flags: [Bool], value: Bool) {
  proved require every node in nodes { 0 <= node < flags.size }
  claim every node in 0..flags.size {
    flags[node] == if nodes.has(node) { value } else { (old flags)[node] }
  }

  claim never panics
  claim terminates

  for node in nodes { flags[node] = value }
}

// These nodes were all free before, and they're the only ones that have been excluded since.
internal spec fn excludes_just(nodes: [Int], before: [Bool], after: [Bool]) -> Bool {
  after.size == before.size
    and (every node in nodes { 0 <= node < before.size and not before[node] })
    and every node in 0..after.size { after[node] == (before[node] or nodes.has(node)) }
}

spec fn is_welcome(scores: [Int], is_proposed: [Bool], node: Int) -> Bool {
  is_proposed.get(node) == true or amount_of(scores, node) > 0
}

spec fn are_welcome_excluded(
  scores: [Int],
  is_proposed: [Bool],
  nodes: [Int],
  is_excluded: [Bool],
) -> Bool {
  every node in nodes {
    if is_welcome(scores, is_proposed, node) { is_excluded.get(node) == true }
  }
}

// A spread that's inside these nodes can't leave them.
spec fn is_closed(
  network: Network,
  is_proposed: [Bool],
  is_excluded: [Bool],
  nodes: [Int],
) -> Bool {
  every node in nodes {
    0 <= node < network.neighbors.size and every other in network.neighbors[node] {
      if is_excluded.get(other) == false and is_welcome(network.scores, is_proposed, other) {
        nodes.has(other)
      }
    }
  }
}

spec fn is_within_every_closed(
  network: Network,
  is_proposed: [Bool],
  is_excluded: [Bool],
  seed: Int,
  nodes: [Int],
) -> Bool {
  every closed: List<Int> {
    if closed.has(seed) and is_closed(network, is_proposed, is_excluded, closed) {
      every node in nodes { closed.has(node) }
    }
  }
}
