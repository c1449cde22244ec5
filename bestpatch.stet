// Finds the connected set of nodes with the highest total score, in a graph where some scores are
// negative.

pub module

import ./network { has_rival, is_rival }
import ./patch
import ./rules { is_connected, is_node_set, needs_its_zeros, total, touches_no_gain }
import ./search/search

pub type Network = network.Network
pub type NetworkError = network.NetworkError
pub type CostError = network.CostError
pub type Patch = patch.Patch

pub data Options {
  // A node that the first patch has to have, whatever it costs.
  must_include: Int? = none,
  // The search for each patch stops after about this many looks at a node or an edge, and settles
  // for the best that it has found. However low this is, it finishes its first round, which takes
  // some tens of steps for each node and edge.
  max_steps: Int = 200_000_000,
}

pub data NoSuchNode { node: Int }

pub NoSuchNode is Shown {
  fn text(self) -> Text { "node {@node} has to be included, but isn't in the network" }
}

// Returns the best patch that the search finds, or none if the network has no nodes.
pub fn find_patch(graph: Network, options: Options = Options {}) -> Patch? fails NoSuchNode {
  claim fails == names_no_node(graph, options)
  claim if succeeds { (result is none) == graph.scores.is_empty() }
  claim if succeeds and result is some(first) {
    first.is_sound(graph) and is_fit_to_lead(graph, options, first)
  }

  // No connected set that has the node to be included scores more than the bound.
  claim if succeeds and result is some(first) {
    is_bound(graph, options.must_include, [], first.upper_bound)
  }

  // So nothing beats a patch that's called best.
  claim if succeeds and result is some(first) and first.is_best() {
    is_bound(graph, options.must_include, [], first.score)
  }

  claim never panics except [search.wrong_proposal, "deep recursion"]
  claim terminates

  var found = find_patches(graph, 1, options)
  found.pop()
}

// Returns up to `count` patches that don't overlap. The first is the one from `find_patch`, and
// each further one is the best that's found among the nodes that are left. It stops early once none
// of those has a positive score.
pub fn find_patches(graph: Network, count: Int, options: Options = Options {}) -> List<Patch>
    fails NoSuchNode {
  claim fails == names_no_node(graph, options)
  claim if succeeds { are_sound(graph, result) and are_apart(result) }
  claim if succeeds and result.size > 0 { is_fit_to_lead(graph, options, result[0]) }
  claim if succeeds {
    every at in 1..result.size { is_fit_to_follow(graph, result[at]) }
  }

  // No connected set that could have been chosen in a patch's place scores more than its bound.
  claim if succeeds { are_bounded(graph, options, result) }

  // There's no shortage of patches: one at least, and then more for as long as a gain is left.
  claim if succeeds { result.size <= max(count, 0) }
  claim if succeeds and count > 0 and graph.scores.size > 0 { result.size > 0 }
  claim if succeeds and result.size < count {
    every node, score in graph.scores { score <= 0 or is_in_any(result, node) }
  }

  // It ends, and only panics if the search fails its own check. The recursion is two levels deep.
  claim never panics except [search.wrong_proposal, "deep recursion"]
  claim terminates

  if options.must_include is some(node) and not 0 <= node < graph.scores.size {
    fail NoSuchNode { node }
  }

  var patches = List<Patch>(), is_taken = List.filled(graph.scores.size, false)
  while patches.size < count and highest_free_node(graph.scores, is_taken) is some(highest) {
    invariant every node in 0..is_taken.size { is_taken[node] == is_in_any(patches, node) }
    invariant if patches.size > 0 { is_fit_to_lead(graph, options, patches[0]) }
    invariant every at in 1..patches.size { is_fit_to_follow(graph, patches[at]) }
    invariant are_bounded(graph, options, patches)

    if patches.size > 0 and graph.scores[highest] <= 0 { break }
    root = if patches.is_empty() { options.must_include } else { none }
    proposal =
      search.propose(graph, is_taken, root else highest, root is not none, options.max_steps)
    prove every nodes: List<Int> {
      not is_rival(graph, is_taken, root, nodes, proposal.upper_bound)
    }

    prove is_bound(graph, root, patches, proposal.upper_bound)

    // A patch always keeps its seed, so that mustn't be a neutral node that it could do without.
    seed = root else first_free_gain(graph, is_taken, proposal.nodes) else highest
    found = take_patch(graph, proposal, seed, edit is_taken)
    prove if root is none and graph.scores[seed] == 0 {
      every node in found.nodes { node == seed }
    }

    prove needs_its_zeros(graph.scores, graph.edges, found.nodes, root)
    spec earlier = patches
    patches.push(found)
    prove every at in 0..earlier.size { patches[..at] == earlier[..at] },
      patches[..earlier.size] == earlier
  }

  patches
}

fn highest_free_node(scores: [Int], is_taken: [Bool]) -> Int? {
  proved require is_taken.size == scores.size
  claim if result is some(node) { 0 <= node < scores.size }
  claim every node, score in scores {
    is_taken[node] or (result is some(highest) and score <= scores[highest])
  }

  var highest: Int? = none
  for node, score in scores {
    if not is_taken[node] and (highest is not some(other) or score > scores[other]) {
      highest = node
    }
  }

  highest
}

fn first_free_gain(graph: Network, is_taken: [Bool], nodes: [Int]) -> Int? {
  nodes.first_where(node => not is_taken[node] and graph.scores[node] > 0)
}

fn take_patch(
  graph: Network,
  proposal: search.Proposal,
  seed: Int,
  edit is_taken: [Bool],
) -> Patch {
  proved require is_taken.size == graph.scores.size, 0 <= seed < is_taken.size, not is_taken[seed]
  proved require every node in proposal.nodes { 0 <= node < is_taken.size }
  proved require not has_rival(graph, is_taken, seed, proposal.upper_bound)
  claim result.score >= proposal.score, result.upper_bound == proposal.upper_bound
  claim result.is_sound(graph) and result.nodes.has(seed)
  claim patch.takes_just(result.nodes, old is_taken, is_taken)
  claim needs_its_zeros(graph.scores, graph.edges, result.nodes, seed)
  claim every node in result.nodes {
    node == seed or proposal.nodes.has(node) or graph.scores[node] > 0
  }

  claim if not (old is_taken).has(true) { touches_no_gain(graph.scores, graph.edges, result.nodes) }
  claim never panics except [search.wrong_proposal]
  claim terminates

  var is_proposed = List.filled(graph.scores.size, false)
  for node in proposal.nodes {
    invariant every other in 0..is_proposed.size {
      if is_proposed[other] { proposal.nodes.has(other) }
    }

    is_proposed[node] = true
  }

  grown = patch.grow(graph, seed, is_proposed, edit is_taken, proposal.upper_bound)
  if grown.score < proposal.score { search.wrong_proposal() }
  grown
}

// The claims above are written in these terms, and those of rules.stet.

spec fn names_no_node(graph: Network, options: Options) -> Bool {
  options.must_include is some(node) and (node < 0 or node >= graph.scores.size)
}

spec fn is_fit_to_lead(graph: Network, options: Options, first: Patch) -> Bool {
  touches_no_gain(graph.scores, graph.edges, first.nodes)
    and needs_its_zeros(graph.scores, graph.edges, first.nodes, options.must_include)
    and if options.must_include is some(node) { first.nodes.has(node) }
}

spec fn is_fit_to_follow(graph: Network, further: Patch) -> Bool {
  further.score > 0 and needs_its_zeros(graph.scores, graph.edges, further.nodes, none)
}

// No connected set that has the needed node, and avoids the earlier patches, scores more.
spec fn is_bound(graph: Network, needed: Int?, earlier: [Patch], bound: Int) -> Bool {
  every nodes: List<Int> {
    if is_node_set(graph.scores, nodes)
        and is_connected(graph.edges, nodes)
        and (if needed is some(node) { nodes.has(node) })
        and (every node in nodes { not is_in_any(earlier, node) }) {
      total(graph.scores, nodes) <= bound
    }
  }
}

spec fn are_bounded(graph: Network, options: Options, patches: [Patch]) -> Bool {
  every at, found in patches {
    is_bound(
      graph,
      if at == 0 { options.must_include } else { none },
      patches[..at],
      found.upper_bound,
    )
  }
}

spec fn are_sound(graph: Network, patches: [Patch]) -> Bool {
  every found in patches { found.is_sound(graph) }
}

spec fn are_apart(patches: [Patch]) -> Bool {
  every j in 0..patches.size {
    every i in 0..j {
      every node in patches[j].nodes { not patches[i].nodes.has(node) }
    }
  }
}

spec fn is_in_any(patches: [Patch], node: Int) -> Bool {
  any found in patches { found.nodes.has(node) }
}
