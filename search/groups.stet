// Sorts nodes into numbered groups, and lists the members of each.

import ../rules { is_ascending }

pub type Groups {
  // The group of each node, if it has one.
  pub readonly labels: List<Int?>,
  // Each group's members are chained together, in ascending order, and a chain ends in a number
  // that's past the last node.
  first: List<Int>,
  next: List<Int>,
}
  claim @next.size == @labels.size
  claim every label in @labels {
    if label is some(group) { 0 <= group < @first.size }
  }
  claim every group, member in @first { is_next_member(@labels, group, 0, member) }
  claim every node, label in @labels {
    if label is some(group) { is_next_member(@labels, group, node + 1, @next[node]) }
  }

internal fn Groups.new(take labels: List<Int?>, count: Size) -> Groups {
  proved require every label in labels {
    if label is some(group) { 0 <= group < count }
  }

  claim result.labels == old labels and result.count() == count
  claim never panics
  claim terminates

  var first = List.filled(count, Int(labels.size)), next = List.filled(labels.size, 0)
  for node, label in reverse labels {
    invariant every group in 0..count { is_next_member(labels, group, node, first[group]) }

    if label is some(group) { next[node] = replace(edit first[group], node) }
  }

  Groups { labels, first, next }
}

pub inline fn Groups.count(self) -> Size { @first.size }

// Replaces what's in `members`, so that one list can serve for every group.
internal fn Groups.list_members(self, group: Int, edit members: List<Int>) {
  proved require 0 <= group < @count()
  claim are_members(members, @labels, group)
  claim never panics
  claim terminates

  members.clear()
  var node = @first[group]
  while node < @labels.size {
    invariant 0 <= node <= @labels.size, node == @labels.size or @labels[node] == group

    decreases @labels.size - node

    prove 0 <= node < @next.size, members.size <= node
    members.push(node)
    node = @next[node]
  }
}

pub proof fn ascending_list_is_short(nodes: [Int], count: Int) {
  require is_ascending(nodes), count >= 0, every node in nodes { 0 <= node < count }
  claim nodes.size <= count

  prove every at in 0..nodes.size { nodes[at] >= at }
}

pub spec fn are_members(members: [Int], labels: [Int?], group: Int) -> Bool {
  is_ascending(members)
    and (every member in members {
      0 <= member < labels.size and is_label(labels[member], group)
    })
    and every node, label in labels {
      if is_label(label, group) { members.has(node) }
    }
}

pub spec fn is_label(label: Int?, group: Int) -> Bool { label is some(own) and own == group }

// This is the group's first member from `start` on, or else just past the last node.
spec fn is_next_member(labels: [Int?], group: Int, start: Int, member: Int) -> Bool {
  0 <= start <= member <= labels.size
    and (member == labels.size or is_label(labels[member], group))
    and every node in start..member { not is_label(labels[node], group) }
}
