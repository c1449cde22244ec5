// The edges of a problem. Each is two arcs, one each way, and a node's arcs are side by side in one
// list, so that other lists can hold a cost for each.

part proofs/links

import graph { UnionFind }
import ../network { max_nodes }
import ../rules { is_ascending }
import ./groups { Groups, ascending_list_is_short, is_label }

// The arcs of node n lead to `targets[starts[n]..starts[n + 1]]`.
pub type Links { starts: List<Size> = [0], pub readonly targets: List<u32> = [] }
  claim 0 < @starts.size <= max_nodes + 1
    and @starts[0] == 0
    and @starts[@starts.size - 1] == @targets.size
  claim are_in_order(@starts)

internal fn Links.of_lists(neighbors: [List<Int>]) -> Links {
  proved require neighbors.size <= max_nodes, every list in neighbors { are_nodes(list) }
  claim result.node_count() == neighbors.size
  claim every node in 0..neighbors.size { result.row(node) == neighbors[node] }
  claim never panics
  claim terminates

  var links = Links {}
  for node, list in neighbors {
    invariant links.node_count() == node,
      every earlier in 0..node { links.row(earlier) == neighbors[earlier] }

    links.add_node(list)
  }

  links
}

pub inline fn Links.node_count(self) -> Int { @starts.size - 1 }

// Where a node's arcs begin. They end where the next node's begin.
pub inline fn Links.first_edge(self, node: Int) -> Int {
  claim 0 <= node <= @node_count(), result == @start(node)

  @starts[node]
}

pub inline fn Links.successors(self, node: Int) -> [u32] {
  claim 0 <= node < @node_count(), result.size == @row(node).size
  claim every at in 0..result.size { result[at] == @row(node)[at] }

  @targets[@starts[node]..@starts[node + 1]]
}

fn Links.add_node(edit self, neighbors: [Int]) {
  proved require @node_count() < max_nodes, are_nodes(neighbors)
  spec added = (old self).node_count()
  claim @node_count() == added + 1, @row(added) == neighbors
  claim every node in 0..added { @row(node) == (old self).row(node) }
  claim never panics
  claim terminates

  for neighbor in neighbors { @targets.push(u32(neighbor)) }

  @starts.push(@targets.size)
}

// `should_keep` is given an arc's source, its target and its position. It has to say the same of
// an edge's two arcs.
internal fn Links.filter_edges(self, should_keep: fn(Int, Int, Int) -> Bool) -> Links {
  proved require @is_two_way()
  claim result.node_count() == @node_count()
  claim every node in 0..@node_count() {
    @is_selection(result.row(node), node, @row(node).size, should_keep)
  }

  var kept = Links {}, neighbors = List<Int>()
  for node in 0..@node_count() {
    invariant kept.node_count() == node
    invariant every earlier in 0..node {
      @is_selection(kept.row(earlier), earlier, @row(earlier).size, should_keep)
    }

    neighbors.clear()
    first_arc = @first_edge(node)
    for at, neighbor in @successors(node) {
      invariant @is_selection(neighbors, node, at, should_keep)

      if should_keep(node, neighbor, first_arc + at) { neighbors.push(neighbor) }
    }

    kept.add_node(neighbors)
  }

  kept
}

// Merges the nodes that have the same group, and drops those that have none.
internal fn Links.contracted(self, groups: Groups) -> Links {
  proved require groups.count() <= max_nodes
  proved require @is_two_way(), groups.labels.size == @node_count()
  claim result.node_count() == groups.count(), result.is_simple(), @maps_into(result, groups.labels)
  claim never panics
  claim terminates

  var merged = Links {}, members = List<Int>(), neighbors = List<Int>()
  for group in 0..groups.count() {
    invariant merged.node_count() == group

    @list_neighbors(groups, group, edit members, edit neighbors)
    merged.add_node(neighbors)
  }

  proof contraction_is_simple(self, merged, groups.labels)
  merged
}

inline fn Links.list_neighbors(
  self,
  groups: Groups,
  group: Int,
  edit members: List<Int>,
  edit neighbors: List<Int>,
) {
  proved require @is_two_way(), groups.labels.size == @node_count(), 0 <= group < groups.count()
  claim @is_row_of(neighbors, groups.labels, group)

  groups.list_members(group, edit members)
  neighbors.clear()
  for done, node in members {
    invariant every other in neighbors { other != group and @touch(groups.labels, group, other) }
    invariant every i in 0..done {
      are_listed(@row(members[i]), groups.labels, group, neighbors)
    }

    for at, neighbor in @successors(node) {
      invariant are_listed(@row(node)[..at], groups.labels, group, neighbors)

      if groups.labels[neighbor] is some(other) and other != group { neighbors.push(other) }
    }
  }

  spec unsorted = neighbors
  neighbors.sort()
  neighbors.dedup()
  prove every other in unsorted { neighbors.has(other) },
    every other in neighbors { unsorted.has(other) }
}

// The connected parts. Each has the number of its lowest node, and the other groups are empty.
internal fn Links.components(self) -> Groups {
  proved require @is_two_way()
  claim result.labels.size == @node_count(), @is_split_by(result.labels)
  claim never panics
  claim terminates

  var sets = UnionFind.new(), labels = List<Int?>()
  for node in 0..@node_count() {
    for other in @successors(node) {
      invariant every a in 0..node {
        every b in @row(a) {
          if b < a { sets.smallest_in_set(a) == sets.smallest_in_set(b) }
        }
      }

      if other < node { _ = sets.union(node, other) }
    }
  }

  spec joined = sets
  for node in 0..@node_count() {
    invariant every a: Int { sets.smallest_in_set(a) == joined.smallest_in_set(a) }
    invariant labels.size == node,
      every a in 0..node { is_label(labels[a], joined.smallest_in_set(a)) }

    labels.push(sets.find(node))
  }

  Groups.new(labels, @node_count())
}

// The links of one connected part. `positions` says where each of its members is in that list.
internal fn Links.among(self, members: [Int], positions: [Int]) -> Links {
  proved require @is_simple(), @is_part(members, positions)
  claim result.node_count() == members.size, result.is_simple()
  claim every i in 0..members.size { is_renumbering(result.row(i), @row(members[i]), positions) }
  claim never panics
  claim terminates

  proof ascending_list_is_short(members, @node_count())
  var part = Links {}, neighbors = List<Int>()
  for done, node in members {
    invariant part.node_count() == done

    neighbors.clear()
    for at, neighbor in @successors(node) {
      invariant is_renumbering(neighbors, @row(node)[..at], positions)

      neighbors.push(positions[neighbor])
    }

    part.add_node(neighbors)
  }

  proof part_is_simple(self, part, members, positions)
  part
}

// For each arc, the position of the one that goes back.
internal fn Links.opposite_arcs(self) -> List<Int> {
  proved require @is_simple()
  claim result.size == @targets.size, every arc in result { 0 <= arc < result.size }
  claim every node in 0..@node_count() { @are_opposites(result, node, @row(node).size) }
  claim never panics
  claim terminates

  // Neighbors are in order, so the arcs into a node are met in the order of the arcs out of it.
  var next_arcs = List.filled_by(@node_count(), node => @first_edge(node))
  var opposites = List<Int>()
  for node in 0..@node_count() {
    invariant every arc in opposites { 0 <= arc < @targets.size }
    invariant opposites.size == @start(node), next_arcs.size == @node_count()
    invariant every earlier in 0..node { @are_opposites(opposites, earlier, @row(earlier).size) }
    invariant every other in 0..@node_count() {
      is_split_at(@row(other), next_arcs[other] - @start(other), node)
    }

    for at, target in @successors(node) {
      invariant every arc in opposites { 0 <= arc < @targets.size }
      invariant opposites.size == @start(node) + at, next_arcs.size == @node_count()
      invariant every earlier in 0..node { @are_opposites(opposites, earlier, @row(earlier).size) }
      invariant @are_opposites(opposites, node, at)
      invariant every other in 0..@node_count() {
        is_split_at(
          @row(other),
          next_arcs[other] - @start(other),
          node + Int(@row(node)[..at].has(other)),
        )
      }

      proof finds_next_arc(self, node, at, next_arcs[target] - @start(target))
      opposites.push(next_arcs[target])
      next_arcs[target] += 1
    }
  }

  opposites
}

// The claims are written in these terms.

pub spec fn are_nodes(nodes: [Int]) -> Bool {
  every node in nodes { 0 <= node < max_nodes }
}

pub spec fn Links.start(self, node: Int) -> Int {
  claim 0 <= result <= @targets.size

  @starts.get(node) else 0
}

// The nodes that a node's arcs lead to.
pub spec fn Links.row(self, node: Int) -> [Int] {
  opaque

  claim result.size == if 0 <= node < @node_count() { @start(node + 1) - @start(node) } else { 0 }
  claim every at in 0..result.size { result[at] == @targets[@start(node) + at] }

  if 0 <= node < @node_count() {
    @targets[@start(node)..@start(node + 1)].map(target => Int(target))
  } else {
    []
  }
}

pub spec fn Links.joins(self, a: Int, b: Int) -> Bool { @row(a).has(b) }

pub spec fn Links.is_two_way(self) -> Bool {
  every a in 0..@node_count() {
    every b in @row(a) { 0 <= b < @node_count() and @joins(b, a) }
  }
}

// A node's neighbors are also in ascending order, with no repeats, and don't include itself.
pub spec fn Links.is_simple(self) -> Bool {
  opaque

  claim if result { @is_two_way() }

  @is_two_way() and every a in 0..@node_count() { is_ascending(@row(a)) and not @joins(a, a) }
}

// The row has those of a node's first `count` arcs that pass, in their order.
pub spec fn Links.is_selection(
  self,
  row: [Int],
  node: Int,
  count: Int,
  passes: fn(Int, Int, Int) -> Bool,
) -> Bool {
  0 <= count <= @row(node).size
    and (if is_ascending(@row(node)) { is_ascending(row) })
    and (every at in 0..count {
      if passes(node, @row(node)[at], @start(node) + at) { row.has(@row(node)[at]) }
    })
    and every other in row {
      any at in 0..count {
        @row(node)[at] == other and passes(node, other, @start(node) + at)
      }
    }
}

// Each edge between two groups is an edge of the other links, whose nodes are the groups.
pub spec fn Links.maps_into(self, other: Links, labels: [Int?]) -> Bool {
  labels.size == @node_count() and every a in 0..labels.size {
    every b in @row(a) {
      if labels[a] is some(from) and 0 <= b < labels.size and labels[b] is some(to) {
        from == to or other.joins(from, to)
      }
    }
  }
}

// Every node is in a group, and no edge leaves one.
pub spec fn Links.is_split_by(self, labels: [Int?]) -> Bool {
  every a in 0..labels.size {
    labels[a] is not none and every b in @row(a) { 0 <= b < labels.size and labels[b] == labels[a] }
  }
}

// No edge leaves these members, and `positions` says where each is among them.
pub spec fn Links.is_part(self, members: [Int], positions: [Int]) -> Bool {
  is_ascending(members) and positions.size == @node_count() and every at, node in members {
    0 <= node < positions.size
      and positions[node] == at
      and every other in @row(node) { members.has(other) }
  }
}

pub spec fn is_renumbering(after: [Int], before: [Int], positions: [Int]) -> Bool {
  after.size == before.size and every at in 0..after.size {
    0 <= before[at] < positions.size and after[at] == positions[before[at]]
  }
}

// For each of a node's first `count` arcs, the list has the position of one that goes back.
pub spec fn Links.are_opposites(self, arcs: [Int], node: Int, count: Int) -> Bool {
  0 <= count <= @row(node).size
    and @start(node) + count <= arcs.size
    and every at in 0..count { @leads(arcs[@start(node) + at], @row(node)[at], node) }
}

pub spec fn Links.leads(self, arc: Int, from: Int, to: Int) -> Bool {
  0 <= arc - @start(from) < @row(from).size and @row(from)[arc - @start(from)] == to
}
