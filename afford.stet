// Builds a patch within a limit on its cost. It only ever adds a node that fits, so the limit is
// kept whatever was proposed.

import ./network { Network, has_rival_within }
import ./patch { Patch, takes_just }
import ./rules { is_connected, needs_its_zeros, total }
import ./search/search { wrong_proposal }

// Spreads from the seed through the free nodes that are proposed, and then through the gains that
// still fit, and marks them as taken. It leaves out any that scores 0 and joins nothing.
internal fn grow(
  network: Network,
  seed: Int,
  is_proposed: [Bool],
  edit is_taken: [Bool],
  max_cost: Int,
  upper_bound: Int,
) -> Patch {
  proved require is_proposed.size == is_taken.size == network.scores.size
  proved require 0 <= seed < is_taken.size, not is_taken[seed], network.costs[seed] <= max_cost
  proved require not has_rival_within(network, is_taken, seed, max_cost, upper_bound)
  claim result.is_sound(network) and result.nodes.has(seed)
  claim result.cost <= max_cost, result.upper_bound == upper_bound
  claim takes_just(result.nodes, old is_taken, is_taken)
  claim needs_its_zeros(network.scores, network.edges, result.nodes, seed)
  claim every node in result.nodes {
    node == seed or is_proposed.get(node) == true or network.scores[node] > 0
  }

  claim every node in result.nodes {
    every other in network.neighbors[node] {
      is_taken[other] or network.scores[other] <= 0 or result.cost + network.costs[other] > max_cost
    }
  }

  claim never panics except [wrong_proposal]
  claim terminates

  is_gain = network.scores.map(score => score > 0)
  proposed = spread(network, [seed], is_proposed, is_taken, max_cost - network.costs[seed])
  var found = pared(network, seed, proposed, upper_bound)

  // A new gain can make a neutral node needless, and dropping that can make room for another gain.
  loop {
    decreases upper_bound - found.score

    nodes = spread(network, found.nodes, is_gain, is_taken, max_cost - found.cost)
    if nodes.size == found.nodes.size { break }
    richer = pared(network, seed, nodes, upper_bound)
    if richer.score <= found.score { wrong_proposal() }
    found = richer
  }

  for node in found.nodes { is_taken[node] = true }
  found
}

// Adds each free node that's welcome and touches the others, if there's still room for its cost.
fn spread(
  network: Network,
  start: [Int],
  is_welcome: [Bool],
  is_taken: [Bool],
  room: Int,
) -> List<Int> {
  var nodes = copy start, is_closed = copy is_taken, room_left = room, visited = 0
  for node in start { is_closed[node] = true }
  while visited < nodes.size {
    for neighbor in network.neighbors[nodes[visited]] {
      if is_welcome[neighbor] and not is_closed[neighbor] and network.costs[neighbor] <= room_left {
        is_closed[neighbor] = true
        room_left -= network.costs[neighbor]
        nodes.push(neighbor)
      }
    }

    visited += 1
  }

  nodes
}

// The patch of these nodes, less the neutral ones that it can do without.
fn pared(network: Network, seed: Int, nodes: [Int], upper_bound: Int) -> Patch {
  var is_outside = List.filled(network.scores.size, true)
  for node in nodes { is_outside[node] = false }
  is_inside = is_outside.map(outside => not outside)
  patch.grow(network, seed, is_inside, edit is_outside, upper_bound)
}
