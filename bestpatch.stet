// Finds the connected set of nodes with the highest total score, in a graph where some scores are
// negative.

pub module

import ./network
import ./patch
import ./search/search

pub type Network = network.Network
pub type NetworkError = network.NetworkError
pub type Patch = patch.Patch

pub data Options {
  // A node that the patch has to have, whatever it costs.
  must_include: Int? = none,
  // The search stops after about this many looks at a node or an edge, and returns the best patch
  // that it has found.
  max_steps: Int = 200_000_000,
}

pub data NoSuchNode { node: Int }

pub NoSuchNode is Shown {
  fn text(self) -> Text { "node {@node} has to be included, but isn't in the network" }
}

// Returns the best patch that the search finds, or none if the network has no nodes.
pub fn find_patch(graph: Network, options: Options = Options {}) -> Patch? fails NoSuchNode {
  if options.must_include is some(node) and not 0 <= node < graph.scores.size {
    fail NoSuchNode { node }
  }

  start = try (options.must_include else graph.scores.find_max_by(score => score))
  var is_taken = List.filled(graph.scores.size, false)
  proposal =
    search.propose(graph, is_taken, start, options.must_include is not none, options.max_steps)

  var is_proposed = List.filled(graph.scores.size, false)
  for node in proposal.nodes { is_proposed[node] = true }
  seed = options.must_include else proposal.nodes[0]
  patch.grow(graph, seed, is_proposed, edit is_taken, proposal.upper_bound)
}
