// Sets aside the nodes that lose as much as all the gains together. No good patch has one, but one
// that's a hub would stall the search.

import ../network { Network }

// Flags the nodes that are taken or ruinous. No set with a ruinous node beats the start alone.
internal fn taken_or_ruinous(network: Network, is_taken: [Bool], start: Int) -> List<Bool> {
  proved require is_taken.size == network.scores.size, 0 <= start < is_taken.size
  claim result.size == is_taken.size
  claim never panics
  claim terminates

  var gains = 0
  for node, score in network.scores {
    if node != start and not is_taken[node] { gains += max(score, 0) }
  }

  List.filled_by(is_taken.size, node => {
    is_taken[node] or (node != start and network.scores[node] <= -gains)
  })
}
