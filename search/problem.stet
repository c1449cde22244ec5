// What's left to decide at one point of the search: a graph whose nodes each stand for a connected
// group of the caller's nodes. A solution is a connected set that has every required node.

import graph { Graph }

// The distance of a node that hasn't been reached. No total of a network's losses is larger.
pub const far = Int.max_value()

pub data Node {
  score: Int,
  bundle: Int,
  is_required: Bool = false,
  // Whether the last good solution that was found on this branch used the node. It's only a hint.
  is_favored: Bool = false,
}

// Whether a solution that touches this node may as well have it.
pub fn Node.is_wanted(self) -> Bool { @is_required or @score >= 0 }

// What a solution gives up by leaving this node out, or pays to have it. A required node has
// neither, since there's no choice to make.
pub fn Node.gain(self) -> Int {
  if @is_required { 0 } else { max(@score, 0) }
}

pub fn Node.loss(self) -> Int {
  if @is_required { 0 } else { max(-@score, 0) }
}

// Whether this node is a reason for a solution to reach it.
pub fn Node.is_goal(self) -> Bool { @is_required or @score > 0 }

// The most that this node can add to a solution.
pub fn Node.ceiling(self) -> Int {
  if @is_required { @score } else { @gain() }
}

// Each edge is in `links` as two arcs, one each way. A node's neighbors are in ascending order,
// with no repeats, and don't include itself.
pub data Problem { nodes: List<Node>, links: Graph }

// The problem of finding a patch among the nodes that aren't taken.
pub fn Problem.of(scores: [Int], neighbors: [List<Int>], is_taken: [Bool], root: Int?) -> Problem {
  nodes = List.filled_by(scores.size, at => {
    Node { score: scores[at], bundle: at, is_required: root == at }
  })

  // Restricting it also puts the neighbors in order.
  Problem { nodes, links: Graph.of_lists(neighbors) }.restricted(is_taken.map(taken => not taken))
}

// A measure of the work that one pass over the problem takes.
pub fn Problem.size(self) -> Int { @nodes.size + @links.targets.size }

// The score that a solution would have if it reached every gain for free.
pub fn Problem.ceiling(self) -> Int { @nodes.sum(node => node.ceiling()) }

pub fn Problem.required_count(self) -> Int { @nodes.count(node => node.is_required) }

pub fn Problem.favor(edit self, solution: [Int]) {
  for edit node in @nodes { node.is_favored = false }
  for node in solution { @nodes[node].is_favored = true }
}

// The problem on just these nodes. Each has its position in this problem as its bundle.
pub fn Problem.restricted(self, is_kept: [Bool]) -> Problem {
  var nodes = List<Node>(), groups = List<Int?>()
  for at, node in @nodes {
    groups.push(if is_kept[at] { nodes.size } else { none })
    if is_kept[at] { nodes.push(Node { ..node, bundle: at }) }
  }

  links = contracted(@links, groups, nodes.size)
  Problem { nodes, links }
}

// For each arc, the position of the one that goes back.
pub fn Problem.opposite_arcs(self) -> List<Int> {
  // Neighbors are in order, so the arcs into a node are met in the order of the arcs out of it.
  var next_arcs = List.filled_by(@nodes.size, node => Int(@links.first_edge(node)))
  var opposites = List<Int>()
  for target in @links.targets {
    opposites.push(next_arcs[target])
    next_arcs[target] += 1
  }

  opposites
}

// The solutions that have this node.
pub fn Problem.requiring(take self, node: Int) -> Problem {
  @nodes[node].is_required = true
  self
}

// The solutions that lack this node, apart from those that would plainly gain by adding it.
pub fn Problem.without(self, node: Int) -> Problem {
  var is_dropped = List.filled(@nodes.size, false)
  is_dropped[node] = true
  if @nodes[node].is_wanted() {
    for neighbor in @links.successors(node) { is_dropped[neighbor] = true }
  }

  // A dropped node only loses its edges, and `simplify` does the rest.
  links = @links.filter_edges((from, edge) => not is_dropped[from] and not is_dropped[edge.target])
  Problem { nodes: @nodes, links }
}

// Merges the nodes that have the same group, and drops those that have none.
pub fn contracted(links: Graph, groups: [Int?], group_count: Size) -> Graph {
  // Each group's members are chained together.
  var first = List<Int?>.filled(group_count, none), next = List<Int?>.filled(groups.size, none)
  for node, group in groups {
    if group is some(at) { next[node] = replace(edit first[at], node) }
  }

  var result = Graph.new(), neighbors = List<Int>()
  for group in 0..group_count {
    neighbors.clear()
    var member = first[group]
    while member is some(node) {
      for neighbor in links.successors(node) {
        if groups[neighbor] is some(other) and other != group { neighbors.push(other) }
      }

      member = next[node]
    }

    neighbors.sort()
    neighbors.dedup()
    result.add_all(neighbors)
    result.end_node()
  }

  result
}

// The connected parts that have all the required nodes, and enough gains to beat `floor`.
pub fn Problem.parts_above(self, floor: Int) -> List<Problem> {
  components = @links.connected_components()
  required_count = @required_count()
  var parts = List<Problem>(), position = List.filled(@nodes.size, 0)
  for component in 0..components.count {
    members = components.members(component)
    if members.count(node => @nodes[node].is_required) < required_count { continue }
    if members.sum(node => @nodes[node].ceiling()) <= floor { continue }

    for at, node in members { position[node] = at }
    var links = Graph.new()
    for node in members {
      for neighbor in @links.successors(node) { links.add(position[neighbor]) }
      links.end_node()
    }

    parts.push(Problem { nodes: members.map(node => @nodes[node]), links })
  }

  parts
}
