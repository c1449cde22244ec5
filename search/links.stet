// The edges of a problem. Each is two arcs, one each way, and a node's arcs are side by side in one
// list, so that other lists can hold a cost for each.

import graph { UnionFind }
import ./groups { Groups }

// The arcs of node n lead to `targets[starts[n]..starts[n + 1]]`.
pub type Links { starts: List<u32> = [0], pub readonly targets: List<u32> = [] }

pub fn Links.of_lists(neighbors: [List<Int>]) -> Links {
  var links = Links {}
  for list in neighbors { links.add_node(list) }
  links
}

pub inline fn Links.node_count(self) -> Int { @starts.size - 1 }

// Where a node's arcs begin. They end where the next node's begin.
pub inline fn Links.first_edge(self, node: Int) -> Int { @starts[node] }

pub inline fn Links.successors(self, node: Int) -> [u32] {
  @targets[@starts[node]..@starts[node + 1]]
}

fn Links.add_node(edit self, neighbors: [Int]) {
  for neighbor in neighbors { @targets.push(u32(neighbor)) }
  @starts.push(u32(@targets.size))
}

// `should_keep` is given an arc's source, its target and its position.
pub fn Links.filter_edges(self, should_keep: fn(Int, Int, Int) -> Bool) -> Links {
  var result = Links {}, neighbors = List<Int>()
  for node in 0..@node_count() {
    neighbors.clear()
    for arc in @first_edge(node)..@first_edge(node + 1) {
      if should_keep(node, @targets[arc], arc) { neighbors.push(@targets[arc]) }
    }

    result.add_node(neighbors)
  }

  result
}

// Merges the nodes that have the same group, and drops those that have none.
pub fn Links.contracted(self, groups: Groups) -> Links {
  var result = Links {}, members = List<Int>(), neighbors = List<Int>()
  for group in 0..groups.count() {
    groups.list_members(group, edit members)
    neighbors.clear()
    for node in members {
      for neighbor in @successors(node) {
        if groups.labels[neighbor] is some(other) and other != group { neighbors.push(other) }
      }
    }

    neighbors.sort()
    neighbors.dedup()
    result.add_node(neighbors)
  }

  result
}

// The connected parts. Each has the number of its lowest node, and the other groups are empty.
pub fn Links.components(self) -> Groups {
  var sets = UnionFind.new(), labels = List<Int?>()
  for node in 0..@node_count() {
    for other in @successors(node) {
      if other < node { _ = sets.union(node, other) }
    }
  }

  for node in 0..@node_count() { labels.push(sets.find(node)) }
  Groups.new(labels, @node_count())
}

// The links of one connected part. `positions` says where each of its members is in that list.
pub fn Links.among(self, members: [Int], positions: [Int]) -> Links {
  var result = Links {}, neighbors = List<Int>()
  for node in members {
    neighbors.clear()
    for neighbor in @successors(node) { neighbors.push(positions[neighbor]) }
    result.add_node(neighbors)
  }

  result
}

// For each arc, the position of the one that goes back.
pub fn Links.opposite_arcs(self) -> List<Int> {
  // Neighbors are in order, so the arcs into a node are met in the order of the arcs out of it.
  var next_arcs = List.filled_by(@node_count(), node => @first_edge(node))
  var opposites = List<Int>()
  for node in 0..@node_count() {
    for target in @successors(node) {
      opposites.push(next_arcs[target])
      next_arcs[target] += 1
    }
  }

  opposites
}
