// Why links that are made from simple ones are simple too.

part of links

spec fn are_in_order(starts: [Size]) -> Bool {
  every j in 0..starts.size {
    every i in 0..j { starts[i] <= starts[j] }
  }
}

// Some edge joins these two groups.
spec fn Links.touch(self, labels: [Int?], from: Int, to: Int) -> Bool {
  any a in 0..labels.size {
    any b in 0..labels.size {
      is_label(labels[a], from) and is_label(labels[b], to) and @joins(a, b)
    }
  }
}

// The row has the groups of these nodes, other than its own.
spec fn are_listed(nodes: [Int], labels: [Int?], group: Int, row: [Int]) -> Bool {
  every node in nodes {
    if 0 <= node < labels.size and labels[node] is some(other) { other == group or row.has(other) }
  }
}

spec fn Links.is_row_of(self, row: [Int], labels: [Int?], group: Int) -> Bool {
  is_ascending(row)
    and (every other in row { other != group and @touch(labels, group, other) })
    and every node, label in labels {
      if is_label(label, group) { are_listed(@row(node), labels, group, row) }
    }
}

proof fn contraction_is_simple(links: Links, merged: Links, labels: [Int?]) {
  require links.is_two_way(), labels.size == links.node_count()
  require every label in labels {
    if label is some(group) { 0 <= group < merged.node_count() }
  }

  require every group in 0..merged.node_count() {
    links.is_row_of(merged.row(group), labels, group)
  }

  claim merged.is_simple(), links.maps_into(merged, labels)
}

proof fn part_is_simple(links: Links, part: Links, members: [Int], positions: [Int]) {
  require links.is_simple(), links.is_part(members, positions), part.node_count() == members.size
  require every i in 0..members.size {
    is_renumbering(part.row(i), links.row(members[i]), positions)
  }

  claim part.is_simple()

  prove every i in 0..members.size {
    every at in 0..part.row(i).size {
      0 <= part.row(i)[at] < members.size and members[part.row(i)[at]] == links.row(members[i])[at]
    }
  }

  prove every i in 0..members.size {
    every j in 0..members.size { part.joins(i, j) == links.joins(members[i], members[j]) }
  }
}

// Just the first `count` of the row are below the limit.
spec fn is_split_at(row: [Int], count: Int, limit: Int) -> Bool {
  0 <= count <= row.size and every at in 0..row.size { (row[at] < limit) == (at < count) }
}

proof fn finds_next_arc(links: Links, node: Int, at: Int, count: Int) {
  require links.is_simple(), 0 <= at < links.row(node).size

  spec target = links.row(node)[at]
  claim not links.row(node)[..at].has(target)
  claim if is_split_at(links.row(target), count, node) {
    count < links.row(target).size
      and links.row(target)[count] == node
      and is_split_at(links.row(target), count + 1, node + 1)
  }
}

pub proof fn targets_are_nodes(links: Links) {
  require links.is_two_way()
  claim every target in links.targets { target < links.node_count() }

  first_targets_are_nodes(links, links.node_count())
}

proof fn first_targets_are_nodes(links: Links, count: Int) {
  require links.is_two_way(), 0 <= count <= links.node_count()
  decreases count
  claim every arc in 0..links.start(count) { links.targets[arc] < links.node_count() }

  if count > 0 { first_targets_are_nodes(links, count - 1) }
}
