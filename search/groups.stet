// Sorts nodes into numbered groups, and lists the members of each.

pub type Groups {
  // The group of each node, if it has one.
  pub readonly labels: List<Int?>,
  // Each group's members are chained together, in ascending order, and a chain ends in a number
  // that's past the last node.
  first: List<Int>,
  next: List<Int>,
}

pub fn Groups.new(take labels: List<Int?>, count: Size) -> Groups {
  var first = List.filled(count, Int(labels.size)), next = List.filled(labels.size, 0)
  for node, label in reverse labels {
    if label is some(group) { next[node] = replace(edit first[group], node) }
  }

  Groups { labels, first, next }
}

pub inline fn Groups.count(self) -> Size { @first.size }

// Replaces what's in `members`, so that one list can serve for every group.
pub fn Groups.list_members(self, group: Int, edit members: List<Int>) {
  members.clear()
  var node = @first[group]
  while node < @labels.size {
    members.push(node)
    node = @next[node]
  }
}
