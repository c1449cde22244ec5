// Sets aside the nodes that lose as much as all the gains together. No good patch has one, but one
// that's a hub would stall the search.

import ../network { Network, is_rival }
import ../rules { amount_of, magnitude, sums_as_set }

// Flags the nodes that are excluded or ruinous. `start` is the lone node that the search has to
// beat.
internal fn excluded_or_ruinous(network: Network, is_excluded: [Bool], start: Int) -> List<Bool> {
  proved require is_excluded.size == network.scores.size, 0 <= start < is_excluded.size
  claim result.size == is_excluded.size

  // Nothing that beats the start alone is lost.
  claim every must_include: Int? {
    every floor: Int {
      every nodes: List<Int> {
        if is_rival(network, is_excluded, must_include, nodes, floor)
            and floor >= network.scores[start]
            and (must_include == start or network.scores[start] >= 0) {
          is_rival(network, result, must_include, nodes, floor)
        }
      }
    }
  } by {
    prove every node in nodes {
      network.scores[node] + other_gains(network.scores, is_excluded, start, is_excluded.size) > 0
        or node == start
    } by {
      if node != start {
        gains_pay_for_node(network, is_excluded, start, must_include, nodes, floor, node)
      }
    }
  }

  claim never panics
  claim terminates

  var gains = 0
  for node, score in network.scores {
    invariant gains == other_gains(network.scores, is_excluded, start, node)
    invariant 0 <= gains <= magnitude(network.scores[..node])

    if node != start and not is_excluded[node] { gains += max(score, 0) }
  }

  List.filled_by(is_excluded.size, node => {
    is_excluded[node] or (node != start and network.scores[node] <= -gains)
  })
}

spec fn other_gain(scores: [Int], is_excluded: [Bool], start: Int, node: Int) -> Int {
  if node != start and is_excluded.get(node) == false { max(amount_of(scores, node), 0) } else { 0 }
}

spec fn other_gains(scores: [Int], is_excluded: [Bool], start: Int, count: Int) -> Int {
  range_list(0, count).sum(node => other_gain(scores, is_excluded, start, node))
}

// A set that beats the start has to pay for any one of its losses out of the other gains.
proof fn gains_pay_for_node(
  network: Network,
  is_excluded: [Bool],
  start: Int,
  must_include: Int?,
  nodes: [Int],
  floor: Int,
  node: Int,
) {
  spec scores = network.scores

  require is_excluded.size == scores.size, 0 <= start < scores.size, nodes.has(node), node != start
  require is_rival(network, is_excluded, must_include, nodes, floor), floor >= scores[start]
  require must_include == start or scores[start] >= 0

  claim amount_of(scores, node) + other_gains(scores, is_excluded, start, scores.size) > 0

  // Without that node, the set scores at most the start's score and all the other gains.
  all = range_list(0, scores.size)
  most = all.map(at => if at == start {
    scores[start]
  } else {
    other_gain(scores, is_excluded, start, at)
  })

  rest = all.map(at => if nodes.has(at) and at != node { scores[at] } else { 0 })
  sums_as_set(nodes, scores.size, at => amount_of(scores, at))
  sum_differs_at(
    all,
    node,
    at => if nodes.has(at) { amount_of(scores, at) } else { 0 },
    at => rest[at],
  )
  sum_le(all, at => rest[at], at => most[at])
  sum_differs_at(all, start, at => most[at], at => other_gain(scores, is_excluded, start, at))
}
