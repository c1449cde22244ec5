// Builds a patch within a limit on its cost. It only ever adds a node that fits, so the limit is
// kept whatever was proposed.

import ./network { Network, has_rival, has_rival_within, is_rival }
import ./patch { Patch, excludes_just, mark }
import ./rules { amount_of, is_node_set, needs_its_zeros, total }
import ./search/search { wrong_proposal }

// Spreads from the seed through the free nodes that are proposed, and then through the gains that
// still fit, and excludes them. It leaves out any that scores 0 and joins nothing.
internal fn grow_within(
  network: Network,
  seed: Int,
  is_proposed: [Bool],
  edit is_excluded: [Bool],
  max_cost: Int,
  upper_bound: Int,
) -> Patch {
  proved require is_proposed.size == is_excluded.size == network.scores.size
  proved require 0 <= seed < is_excluded.size,
    not is_excluded[seed],
    network.costs[seed] <= max_cost
  proved require not has_rival_within(network, is_excluded, seed, max_cost, upper_bound)
  claim result.is_sound(network) and result.nodes.has(seed)
  claim result.cost <= max_cost, result.upper_bound == upper_bound
  claim excludes_just(result.nodes, old is_excluded, is_excluded)
  claim needs_its_zeros(network.scores, network.edges, result.nodes, seed)
  claim every node in result.nodes {
    node == seed or is_proposed.get(node) == true or network.scores[node] > 0
  }

  claim every node in result.nodes {
    every other in network.neighbors[node] {
      is_excluded[other]
        or network.scores[other] <= 0
        or result.cost + network.costs[other] > max_cost
    }
  }

  claim never panics except [wrong_proposal]
  claim terminates

  is_gain = network.scores.map(score => score > 0)
  proposed =
    spread_within(network, [seed], is_proposed, is_excluded, max_cost - network.costs[seed])
  var found = pared(network, seed, proposed, is_excluded, max_cost, upper_bound)

  // A new gain can make a neutral node needless, and dropping that can make room for another gain.
  loop {
    invariant found.is_sound(network),
      found.nodes.has(seed),
      found.cost <= max_cost,
      found.upper_bound == upper_bound
    invariant every node in found.nodes {
      not is_excluded[node] and (node == seed or is_proposed[node] or network.scores[node] > 0)
    }

    decreases upper_bound - found.score

    nodes = spread_within(network, found.nodes, is_gain, is_excluded, max_cost - found.cost)
    if nodes.size == found.nodes.size { break }
    richer = pared(network, seed, nodes, is_excluded, max_cost, upper_bound)
    if richer.score <= found.score { wrong_proposal() }
    found = richer
  }

  mark(found.nodes, edit is_excluded, true)
  found
}

// Adds each free node that's welcome and touches the others, if there's still room for its cost.
fn spread_within(
  network: Network,
  start: [Int],
  is_welcome: [Bool],
  is_excluded: [Bool],
  room: Int,
) -> List<Int> {
  proved require is_welcome.size == is_excluded.size == network.scores.size, room >= 0
  proved require every node in start { 0 <= node < is_excluded.size }
  claim result.size >= start.size, result[..start.size] == start
  claim total(network.costs, result) <= total(network.costs, start) + room
  claim every node in result {
    start.has(node) or (is_excluded.get(node) == false and is_welcome[node])
  }

  claim if result.size == start.size {
    every node in start {
      are_passed_over(network, network.neighbors[node], start, is_welcome, is_excluded, room)
    }
  }

  claim never panics
  claim terminates

  var nodes = copy start, is_closed = copy is_excluded, room_left = room, visited = 0
  mark(start, edit is_closed, true)
  while visited < nodes.size {
    invariant is_closed.size == is_excluded.size,
      every node in 0..is_closed.size { is_closed[node] == (is_excluded[node] or nodes.has(node)) }
    invariant room_left >= 0,
      total(network.costs, nodes) + room_left == total(network.costs, start) + room
    invariant every node in nodes {
      start.has(node) or (is_excluded.get(node) == false and is_welcome[node])
    }

    decreases is_closed.count(closed => not closed) + nodes.size - visited

    spec work = is_closed.count(closed => not closed) + nodes.size
    neighbors = network.neighbors[nodes[visited]]
    for at, neighbor in neighbors {
      invariant is_closed.count(closed => not closed) + nodes.size == work
      invariant room_left >= 0,
        total(network.costs, nodes) + room_left == total(network.costs, start) + room

      invariant if nodes.size == start.size {
        are_passed_over(network, neighbors[..at], start, is_welcome, is_excluded, room)
      }

      if is_welcome[neighbor] and not is_closed[neighbor] and network.costs[neighbor] <= room_left {
        is_closed[neighbor] = true
        room_left -= network.costs[neighbor]
        nodes.push(neighbor)
      }
    }

    visited += 1
  }

  nodes
}

// The patch of these nodes, less the neutral ones that it can do without.
fn pared(
  network: Network,
  seed: Int,
  nodes: [Int],
  is_excluded: [Bool],
  max_cost: Int,
  upper_bound: Int,
) -> Patch {
  proved require is_excluded.size == network.scores.size,
    every node in nodes { is_excluded.get(node) == false }
  proved require nodes.has(seed), total(network.costs, nodes) <= max_cost
  proved require not has_rival_within(network, is_excluded, seed, max_cost, upper_bound)
  claim result.is_sound(network),
    result.nodes.has(seed),
    every node in result.nodes { nodes.has(node) }
  claim result.cost <= max_cost, result.upper_bound == upper_bound
  claim needs_its_zeros(network.scores, network.edges, result.nodes, seed)
  claim never panics
  claim terminates

  var is_outside = List.filled(is_excluded.size, true)
  mark(nodes, edit is_outside, false)
  is_inside = is_outside.map(outside => not outside)
  prove every part: List<Int> {
    if is_node_set(part, network.scores.size) and every node in part { nodes.has(node) } {
      total(network.costs, part) <= max_cost
    }
  } by {
    part_costs_no_more(network.costs, part, nodes)
  }

  patch.grow(network, seed, is_inside, edit is_outside, upper_bound)
}

// Each of these candidates is one of the nodes, or isn't welcome, free and affordable.
spec fn are_passed_over(
  network: Network,
  candidates: [Int],
  nodes: [Int],
  is_welcome: [Bool],
  is_excluded: [Bool],
  room: Int,
) -> Bool {
  every node in candidates {
    nodes.has(node)
      or is_welcome.get(node) != true
      or is_excluded.get(node) != false
      or amount_of(network.costs, node) > room
  }
}

proof fn part_costs_no_more(costs: [Int], part: [Int], nodes: [Int]) {
  require is_node_set(part, costs.size),
    every node in part { nodes.has(node) },
    every cost in costs { cost >= 0 }
  decreases part.size
  claim total(costs, part) <= total(costs, nodes)

  if part.last() is some(last) and nodes.find(last) is some(at) {
    part_costs_no_more(costs, part[..part.size - 1], nodes.without(at))
  }
}
