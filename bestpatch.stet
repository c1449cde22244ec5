// Finds the connected set of nodes with the highest total score, in a graph where some scores are
// negative.

pub module

import ./network
import ./patch
import ./search/search

pub type Network = network.Network
pub type NetworkError = network.NetworkError
pub type Patch = patch.Patch

pub data Options {
  // A node that the first patch has to have, whatever it costs.
  must_include: Int? = none,
  // The search for each patch stops after about this many looks at a node or an edge, and settles
  // for the best that it has found. One pass over the network is made however low this is.
  max_steps: Int = 200_000_000,
}

pub data NoSuchNode { node: Int }

pub NoSuchNode is Shown {
  fn text(self) -> Text { "node {@node} has to be included, but isn't in the network" }
}

// Returns the best patch that the search finds, or none if the network has no nodes.
pub fn find_patch(graph: Network, options: Options = Options {}) -> Patch? fails NoSuchNode {
  var found = find_patches(graph, 1, options)
  found.pop()
}

// Returns up to `count` patches that don't overlap. The first is the one from `find_patch`, and
// each further one is the best that's found among the nodes that are left. It stops early once none
// of those has a positive score.
pub fn find_patches(graph: Network, count: Int, options: Options = Options {}) -> List<Patch>
    fails NoSuchNode {
  if options.must_include is some(node) and not 0 <= node < graph.scores.size {
    fail NoSuchNode { node }
  }

  var patches = List<Patch>(), is_taken = List.filled(graph.scores.size, false)
  while patches.size < count and highest_free_node(graph.scores, is_taken) is some(highest) {
    if patches.size > 0 and graph.scores[highest] <= 0 { break }
    root = if patches.is_empty() { options.must_include } else { none }
    proposal =
      search.propose(graph, is_taken, root else highest, root is not none, options.max_steps)
    patches.push(take_patch(graph, proposal, root else proposal.nodes[0], edit is_taken))
  }

  patches
}

fn highest_free_node(scores: [Int], is_taken: [Bool]) -> Int? {
  var highest: Int? = none
  for node, score in scores {
    if not is_taken[node] and (highest is not some(other) or score > scores[other]) {
      highest = node
    }
  }

  highest
}

fn take_patch(
  graph: Network,
  proposal: search.Proposal,
  seed: Int,
  edit is_taken: [Bool],
) -> Patch {
  var is_proposed = List.filled(graph.scores.size, false)
  for node in proposal.nodes { is_proposed[node] = true }
  grown = patch.grow(graph, seed, is_proposed, edit is_taken, proposal.upper_bound)
  if grown.score < proposal.score { panic("the search proposes connected nodes, rightly scored") }
  grown
}
