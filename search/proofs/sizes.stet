// Why no total of a problem's scores overflows, and each of its bundles exists.

part of problem

pub spec fn size_of(nodes: [Node]) -> Int { nodes.sum(node => max(node.score, -node.score)) }

// The scores, without their signs, add up to no more than an Int holds.
pub spec fn has_summable_scores(nodes: [Node]) -> Bool {
  opaque

  claim if result {
    every node in nodes { node.score > Int.min_value() }
  }

  size_of(nodes) <= Int.max_value()
}

pub spec fn ceiling_of(nodes: [Node]) -> Int {
  nodes.sum(node => if node.is_required { node.score } else { max(node.score, 0) })
}

pub proof fn same_scores_are_summable(after: [Node], before: [Node]) {
  require has_summable_scores(before),
    after.size == before.size,
    every at in 0..after.size { after[at].score == before[at].score }
  claim has_summable_scores(after)
}

spec fn size_at(nodes: [Node], at: Int) -> Int {
  if nodes.get(at) is some(node) { max(node.score, -node.score) } else { 0 }
}

proof fn part_is_summable(nodes: [Node], members: [Int]) {
  require has_summable_scores(nodes),
    is_ascending(members),
    every at in members { 0 <= at < nodes.size }
  claim members.sum(at => size_at(nodes, at)) <= Int.max_value()
  claim -Int.max_value() <= members.sum(at => ceiling_at(nodes, at)) <= Int.max_value()

  sums_as_set(members, nodes.size, at => size_at(nodes, at))
  prove size_of(nodes) == range_list(0, nodes.size).sum(at => size_at(nodes, at))
  prove members.sum(at => size_at(nodes, at)) + members.sum(at => ceiling_at(nodes, at)) >= 0
}

pub spec fn are_bundled(nodes: [Node], bundle_count: Int) -> Bool {
  every node in nodes { 0 <= node.bundle < bundle_count }
}

pub spec fn has_bundles_of(after: [Node], before: [Node]) -> Bool {
  every at in 0..after.size {
    any other in 0..before.size { after[at].bundle == before[other].bundle }
  }
}

// They differ only in their hints.
pub spec fn are_alike(after: [Node], before: [Node]) -> Bool {
  after.size == before.size and every at in 0..before.size {
    after[at].score == before[at].score
      and after[at].is_required == before[at].is_required
      and after[at].bundle == before[at].bundle
  }
}

// The neighbor has all that the dead end had to offer.
pub spec fn is_folded(after: [Node], before: [Node], end: Int, neighbor: Int) -> Bool {
  after.size == before.size
    and 0 <= end < before.size
    and 0 <= neighbor < before.size
    and not after[end].is_required
    and after[neighbor].is_required == (before[neighbor].is_required or before[end].is_required)
    and after[neighbor].score
      == before[neighbor].score + (if before[end].is_goal() { before[end].score } else { 0 })
    and every at in 0..before.size { at == end or at == neighbor or after[at] == before[at] }
}
