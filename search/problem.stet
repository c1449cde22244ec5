// What's left to decide at one point of the search: a graph whose nodes each stand for a connected
// group of the caller's nodes. A solution is a connected set that has every required node.

import ./groups { Groups }
import ./links { Links }

// The distance of a node that hasn't been reached. No total of a network's losses is larger.
pub const far = Int.max_value()

pub data Node {
  score: Int,
  bundle: Int,
  is_required: Bool = false,
  // Whether the last good solution that was found on this branch used the node. It's only a hint.
  is_favored: Bool = false,
}

// Whether a solution that touches this node may as well have it.
pub fn Node.is_wanted(self) -> Bool { @is_required or @score >= 0 }

// What a solution gives up by leaving this node out, or pays to have it. A required node has
// neither, since there's no choice to make.
pub fn Node.gain(self) -> Int {
  if @is_required { 0 } else { max(@score, 0) }
}

pub fn Node.loss(self) -> Int {
  if @is_required { 0 } else { max(-@score, 0) }
}

// Whether this node is a reason for a solution to reach it.
pub fn Node.is_goal(self) -> Bool { @is_required or @score > 0 }

// The most that this node can add to a solution.
pub fn Node.ceiling(self) -> Int {
  if @is_required { @score } else { @gain() }
}

// A node's neighbors are in ascending order, with no repeats, and don't include itself.
pub data Problem { nodes: List<Node>, links: Links }

// The problem of finding a patch among the nodes that aren't taken.
pub fn Problem.of(scores: [Int], neighbors: [List<Int>], is_taken: [Bool], root: Int?) -> Problem {
  nodes = List.filled_by(scores.size, at => {
    Node { score: scores[at], bundle: at, is_required: root == at }
  })

  // Restricting it also puts the neighbors in order.
  restrict(nodes, Links.of_lists(neighbors), is_taken.map(taken => not taken))
}

// A measure of the work that one pass over the problem takes.
pub fn Problem.size(self) -> Int { @nodes.size + @links.targets.size }

// The score that a solution would have if it reached every gain for free.
pub fn Problem.ceiling(self) -> Int { @nodes.sum(node => node.ceiling()) }

pub fn Problem.required_count(self) -> Int { @nodes.count(node => node.is_required) }

pub fn Problem.favor(edit self, solution: [Int]) {
  for edit node in @nodes { node.is_favored = false }
  for node in solution { @nodes[node].is_favored = true }
}

// The problem on just these nodes. Each has its position in this problem as its bundle.
pub fn Problem.restricted(self, is_kept: [Bool]) -> Problem { restrict(@nodes, @links, is_kept) }

fn restrict(nodes: [Node], links: Links, is_kept: [Bool]) -> Problem {
  var kept = List<Node>(), labels = List<Int?>()
  for at, node in nodes {
    labels.push(if is_kept[at] { kept.size } else { none })
    if is_kept[at] { kept.push(Node { ..node, bundle: at }) }
  }

  groups = Groups.new(labels, kept.size)
  Problem { nodes: kept, links: links.contracted(groups) }
}

// The solutions that have this node.
pub fn Problem.requiring(take self, node: Int) -> Problem {
  @nodes[node].is_required = true
  self
}

// The solutions that lack this node, apart from those that would plainly gain by adding it.
pub fn Problem.without(self, node: Int) -> Problem {
  var is_dropped = List.filled(@nodes.size, false)
  is_dropped[node] = true
  if @nodes[node].is_wanted() {
    for neighbor in @links.successors(node) { is_dropped[neighbor] = true }
  }

  // A dropped node only loses its edges, and `simplify` does the rest.
  links = @links.filter_edges((from, to, _) => not is_dropped[from] and not is_dropped[to])
  Problem { nodes: @nodes, links }
}

// The connected parts that have all the required nodes, and enough gains to beat `floor`.
pub fn Problem.parts_above(self, floor: Int) -> List<Problem> {
  components = @links.components()
  required_count = @required_count()
  var parts = List<Problem>(), members = List<Int>(), positions = List.filled(@nodes.size, 0)
  for component in 0..components.count() {
    components.list_members(component, edit members)
    if members.is_empty() { continue }
    if members.count(node => @nodes[node].is_required) < required_count { continue }
    if members.sum(node => @nodes[node].ceiling()) <= floor { continue }

    for at, node in members { positions[node] = at }
    links = @links.among(members, positions)
    parts.push(Problem { nodes: members.map(node => @nodes[node]), links })
  }

  parts
}
