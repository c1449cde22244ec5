// What follows from the terms, for any network.

part of rules

pub proof fn joining_keeps_connected(edges: [(Int, Int)], nodes: [Int], inside: Int, added: Int) {
  require is_connected(edges, nodes), nodes.has(inside), are_joined(edges, inside, added)
  claim is_connected(edges, nodes + [added])
}

pub proof fn reordering_keeps_connected(edges: [(Int, Int)], before: [Int], after: [Int]) {
  require is_connected(edges, before), is_permutation(before, after)
  claim is_connected(edges, after)
}

pub proof fn reordering_keeps_zeros_needed(
  scores: [Int],
  edges: [(Int, Int)],
  before: [Int],
  after: [Int],
  excused: Int,
) {
  require needs_its_zeros(scores, edges, before, excused), is_permutation(before, after)
  claim needs_its_zeros(scores, edges, after, excused)

  prove every node in after {
    if holds_together(edges, before, node) { holds_together(edges, after, node) }
  } by {
    if not holds_together(edges, after, node) {
      reordering_keeps_connected(
        edges,
        after.filter(other => other != node),
        before.filter(other => other != node),
      )
    }
  }
}

pub proof fn sums_as_set(members: [Int], count: Int, weight: fn(Int) -> Int) {
  require is_node_set(members, count)
  decreases members.size
  claim members.sum(weight)
    == range_list(0, count).sum(at => if members.has(at) { weight(at) } else { 0 })

  if members.last() is some(last) {
    rest = members[..members.size - 1]
    sums_as_set(rest, count, weight)
    sum_differs_at(
      range_list(0, count),
      last,
      at => if members.has(at) { weight(at) } else { 0 },
      at => if rest.has(at) { weight(at) } else { 0 },
    )
  }
}
