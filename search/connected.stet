// What it means for a set of a problem's nodes to be connected, and what keeps one so.

import ../rules { NodeSet, nodes_where }
import ./links { Links }

// No edge between two of the set's nodes crosses from this side to the other.
pub spec fn is_sealed(links: Links, set: NodeSet, side: NodeSet) -> Bool {
  every a in 0..links.node_count() {
    every b in links.row(a) {
      if set.has(a) and set.has(b) { side.has(a) == side.has(b) }
    }
  }
}

pub spec fn is_on_one_side(count: Int, set: NodeSet, side: NodeSet) -> Bool {
  every a in 0..count {
    every b in 0..count {
      if set.has(a) and set.has(b) { side.has(a) == side.has(b) }
    }
  }
}

pub spec fn is_joined_up(links: Links, set: NodeSet) -> Bool {
  opaque

  every side: NodeSet {
    if is_sealed(links, set, side) { is_on_one_side(links.node_count(), set, side) }
  }
}

// The same set, with this node put in or taken out.
pub spec fn changed(set: NodeSet, count: Int, node: Int, is_in: Bool) -> NodeSet {
  opaque

  claim every other in 0..count {
    result.has(other) == if other == node { is_in } else { set.has(other) }
  }

  nodes_where(count, other => if other == node { is_in } else { set.has(other) })
}

pub proof fn keeps_to_one_side(links: Links, set: NodeSet, side: NodeSet) {
  require is_joined_up(links, set)
  claim if is_sealed(links, set, side) { is_on_one_side(links.node_count(), set, side) }
}

pub proof fn is_alone(links: Links, set: NodeSet, node: Int) {
  require links.is_simple(), is_joined_up(links, set), 0 <= node < links.node_count(), set.has(node)
  require every other in links.row(node) { not set.has(other) }
  claim every other in 0..links.node_count() { set.has(other) == (other == node) }

  side = nodes_where(links.node_count(), other => other == node)
  prove is_sealed(links, set, side)
  keeps_to_one_side(links, set, side)
}

pub proof fn needs_no_dead_end(links: Links, set: NodeSet, end: Int) {
  require links.is_simple(), is_joined_up(links, set), 0 <= end < links.node_count()
  require every a in links.row(end) {
    every b in links.row(end) {
      if set.has(a) and set.has(b) { a == b }
    }
  }

  spec count = links.node_count()
  spec rest = changed(set, count, end, false)
  claim is_joined_up(links, rest)

  neighbor = links.row(end).first_where(other => set.has(other)) else end
  prove every side: NodeSet {
    if is_sealed(links, rest, side) { is_on_one_side(count, rest, side) }
  } by {
    wider = changed(side, count, end, side.has(neighbor))
    prove is_sealed(links, set, wider)
  }
}

pub proof fn may_take_neighbor(links: Links, set: NodeSet, added: Int, neighbor: Int) {
  require links.is_simple(),
    is_joined_up(links, set),
    links.joins(added, neighbor),
    set.has(neighbor)

  spec count = links.node_count()
  spec more = changed(set, count, added, true)
  claim is_joined_up(links, more)
}

// The other links have every edge between two of the set's nodes.
pub spec fn keeps_edges(before: Links, after: Links, set: NodeSet) -> Bool {
  after.node_count() == before.node_count() and every a in 0..before.node_count() {
    every b in before.row(a) {
      if set.has(a) and set.has(b) { after.joins(a, b) }
    }
  }
}

pub proof fn needs_only_its_edges(before: Links, after: Links, set: NodeSet) {
  require is_joined_up(before, set), keeps_edges(before, after, set)
  claim is_joined_up(after, set)
}
