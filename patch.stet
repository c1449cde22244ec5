// Builds the patches that callers get. The search only proposes nodes. The patch is grown from that
// proposal along the caller's own edges, so it's connected and rightly scored whatever was
// proposed.

import ./network { Network }

pub type Patch {
  // In ascending order, and never empty.
  pub readonly nodes: List<Int>,
  pub readonly score: Int,
  // No patch that could have been chosen in this one's place scores more than this.
  pub readonly upper_bound: Int,
} where score <= upper_bound

// Whether no other patch can beat this one. If not, it may still be the best, but the search
// stopped before it could tell.
pub fn Patch.is_best(self) -> Bool { @score == @upper_bound }

// Spreads from the seed through the free nodes that are proposed or have a positive score, and
// marks them as taken.
internal fn grow(
  network: Network,
  seed: Int,
  is_proposed: [Bool],
  edit is_taken: [Bool],
  upper_bound: Int,
) -> Patch {
  var nodes: List<Int> = [seed], visited = 0
  is_taken[seed] = true
  while visited < nodes.size {
    for neighbor in network.neighbors[nodes[visited]] {
      if not is_taken[neighbor] and (is_proposed[neighbor] or network.scores[neighbor] > 0) {
        is_taken[neighbor] = true
        nodes.push(neighbor)
      }
    }

    visited += 1
  }

  nodes.sort()
  score = nodes.sum(node => network.scores[node])
  Patch { nodes, score, upper_bound }
}
