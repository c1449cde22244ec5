// What's left to decide at one point of the search: a graph whose nodes each stand for a connected
// group of the caller's nodes. A solution is a connected set that has every required node.

part proofs/problem, proofs/sizes

import ../network { Network, is_rival }
import ../rules {
  NodeSet, amount_of, are_joined, is_ascending, is_crossed, nodes_where, sums_as_set, total,
}
import ./bundles { Bundles }
import ./connected {
  changed, is_joined_up, is_on_one_side, is_sealed, may_take_neighbor, needs_only_its_edges,
}
import ./groups { Groups, are_members, is_label }
import ./links { Links, is_renumbering }

// The distance of a node that hasn't been reached. No total of a network's losses is larger.
pub const far = Int.max_value()

pub data Node {
  score: Int,
  bundle: Int,
  is_required: Bool = false,
  // Whether the last good solution that was found on this branch used the node. It's only a hint.
  is_favored: Bool = false,
}

// Whether a solution that touches this node may as well have it.
pub fn Node.is_wanted(self) -> Bool { @is_required or @score >= 0 }

// What a solution gives up by leaving this node out, or pays to have it. A required node has
// neither, since there's no choice to make.
pub fn Node.gain(self) -> Int {
  if @is_required { 0 } else { max(@score, 0) }
}

pub fn Node.loss(self) -> Int {
  if @is_required { 0 } else { max(-@score, 0) }
}

// Whether this node is a reason for a solution to reach it.
pub fn Node.is_goal(self) -> Bool { @is_required or @score > 0 }

// The most that this node can add to a solution.
pub fn Node.ceiling(self) -> Int {
  if @is_required { @score } else { @gain() }
}

internal fn Node.absorb(edit self, other: Node, edit bundles: Bundles) {
  proved require 0 <= @bundle < bundles.count(), 0 <= other.bundle < bundles.count()

  @score += other.score
  @bundle = bundles.join(@bundle, other.bundle)
  @is_required = @is_required or other.is_required
  @is_favored = @is_favored or other.is_favored
}

pub type Problem { pub readonly nodes: List<Node>, pub readonly links: Links }
  where nodes.size == links.node_count()
  claim @links.is_simple(), has_summable_scores(@nodes)

internal inline fn Problem.new(take nodes: List<Node>, take links: Links) -> Problem {
  proved require links.is_simple(), has_summable_scores(nodes), nodes.size == links.node_count()
  claim result.nodes == old nodes, identical(result.links, old links)

  Problem { nodes, links }
}

// The problem of finding a patch among the nodes that aren't excluded.
internal fn Problem.of(network: Network, is_excluded: [Bool], must_include: Int?) -> Problem {
  proved require is_excluded.size == network.scores.size
  claim are_bundled(result.nodes, network.scores.size), are_traced(result.nodes)
  claim every floor: Int {
    every rival: List<Int> {
      if is_rival(network, is_excluded, must_include, rival, floor)
          and (floor >= 0 or must_include is not none) {
        result.is_won_among(set_of(rival, network.scores.size), floor)
      }
    }
  }

  claim never panics
  claim terminates

  nodes = List.filled_by(network.scores.size, at => {
    Node { score: network.scores[at], bundle: at, is_required: must_include == at }
  })

  // Restricting it also puts the neighbors in order.
  links = Links.of_lists(network.neighbors)
  is_free = is_excluded.map(excluded => not excluded)
  proof rivals_win(network, is_excluded, must_include, nodes, links, is_free)
  restrict(nodes, links, is_free)
}

// A measure of the work that one pass over the problem takes.
pub fn Problem.size(self) -> Int { @nodes.size + @links.targets.size }

// The score that a solution would have if it reached every gain for free.
pub fn Problem.ceiling(self) -> Int {
  claim result == ceiling_of(@nodes), result > Int.min_value()
  claim never panics

  var ceiling = 0
  for at, node in @nodes {
    invariant ceiling == ceiling_of(@nodes[..at]), max(ceiling, -ceiling) <= size_of(@nodes[..at])

    ceiling += node.ceiling()
  }

  ceiling
}

pub fn Problem.required_count(self) -> Int { @nodes.count(node => node.is_required) }

internal fn Problem.favor(edit self, solution: [Int]) {
  proved require every node in solution { 0 <= node < @nodes.size }
  claim identical(@links, old @links), are_alike(@nodes, old @nodes)
  claim never panics

  for edit node in @nodes { node.is_favored = false }
  for node in solution { @nodes[node].is_favored = true }
}

// Adds a dead end to its neighbor, if it's worth having, and leaves it with nothing.
internal inline fn Problem.fold(edit self, at: Int, neighbor: Int, edit bundles: Bundles) {
  proved require at != neighbor, 0 <= at < @nodes.size, 0 <= neighbor < @nodes.size
  proved require are_bundled(@nodes, bundles.count())
  claim identical(@links, old @links), is_folded(@nodes, old @nodes, at, neighbor)
  claim @nodes.count(node => node.is_required)
    == (old @nodes).count(node => node.is_required)
      - Int((old @nodes)[at].is_required and (old @nodes)[neighbor].is_required)
  claim are_bundled(@nodes, bundles.count()), bundles.extends(old bundles)
  claim never panics

  end = @nodes[at]
  @nodes[at] = Node { ..end, score: 0, is_required: false }
  if end.is_goal() { @nodes[neighbor].absorb(end, edit bundles) }
}

// The problem on just these nodes. Each has its position in this problem as its bundle.
internal fn Problem.restricted(self, is_kept: [Bool]) -> Problem {
  proved require is_kept.size == @nodes.size
  claim are_bundled(result.nodes, @nodes.size), are_traced(result.nodes)
  claim keeps_winners(@nodes, @links, is_kept, result)

  restrict(@nodes, @links, is_kept)
}

fn restrict(nodes: [Node], links: Links, is_kept: [Bool]) -> Problem {
  proved require has_summable_scores(nodes), is_kept.size == nodes.size
  proved require links.is_two_way(), links.node_count() == nodes.size
  claim are_bundled(result.nodes, nodes.size), are_traced(result.nodes)
  claim keeps_winners(nodes, links, is_kept, result)
  claim never panics
  claim terminates

  var kept = List<Node>(), labels = List<Int?>()
  for at, node in nodes {
    invariant labels.size == at,
      is_merger(kept, nodes, labels),
      labels_each(labels, is_kept, kept.size)
    invariant kept.size <= at, size_of(kept) <= size_of(nodes[..at]), are_bundled(kept, at)

    // Each kept node remembers where it came from, so a winner can be traced back.
    invariant are_traced(kept), name_their_sources(kept, labels)

    label: Int? = if is_kept[at] { kept.size } else { none }
    spec so_far = kept
    if is_kept[at] { kept.push(Node { ..node, bundle: at }) }
    proof merger_grows(kept, so_far, nodes, labels, label)
    labels.push(label)
  }

  groups = Groups.new(labels, kept.size)
  problem = Problem { nodes: kept, links: links.contracted(groups) }
  proof winners_are_traced(nodes, links, is_kept, problem, groups.labels)
  problem
}

// The solutions that have this node.
internal fn Problem.requiring(take self, node: Int) -> Problem {
  proved require 0 <= node < @nodes.size
  claim has_bundles_of(result.nodes, old @nodes)
  claim every floor: Int {
    if (old self).beats_with(node, floor) { result.beats(floor) }
  }

  claim result.nodes.size == old @nodes.size
  claim every floor: Int {
    every set: NodeSet {
      if set.has(node) and (old self).is_won_by(set, floor) { result.is_won_by(set, floor) }
    }
  }

  claim never panics
  claim terminates

  @nodes[node].is_required = true
  self
}

// The solutions that lack this node, apart from those that would plainly gain by adding it.
internal fn Problem.without(self, node: Int) -> Problem {
  proved require 0 <= node < @nodes.size
  claim result.nodes == @nodes
  claim every floor: Int {
    if @beats(floor) { result.beats(floor) or @beats_with(node, floor) }
  }

  claim never panics
  claim terminates

  var is_dropped = List.filled(@nodes.size, false)
  is_dropped[node] = true
  if @nodes[node].is_wanted() {
    for neighbor in @links.successors(node) { is_dropped[neighbor] = true }
  }

  // A dropped node only loses its edges, and `simplify` does the rest.
  links = @links.filter_edges(
    (from, to, _) => is_dropped.get(from) == false and is_dropped.get(to) == false
  )
  prove every a in 0..@nodes.size {
    every b in 0..@nodes.size {
      links.joins(a, b) == (@links.joins(a, b) and not is_dropped[a] and not is_dropped[b])
    }
  }

  lacking = Problem { nodes: @nodes, links }
  proof wins_survive_dropping(self, lacking, node, is_dropped)
  lacking
}

// The connected parts that have all the required nodes, and enough gains to beat `floor`.
pub fn Problem.parts_above(self, floor: Int) -> List<Problem> {
  claim every part in result { has_bundles_of(part.nodes, @nodes) }
  claim if are_traced(@nodes) {
    every part in result { are_traced(part.nodes) }
  }

  claim every higher: Int {
    every sources: NodeSet {
      if higher >= floor and @is_won_among(sources, higher) {
        any part in result { part.is_won_among(sources, higher) }
      }
    }
  }

  claim never panics
  claim terminates

  components = @links.components()
  required_count = @required_count()
  var parts = List<Problem>(), members = List<Int>(), positions = List.filled(@nodes.size, 0)
  for component in 0..components.count() {
    invariant every higher: Int {
      every set: NodeSet {
        every earlier in 0..component {
          if higher >= floor
              and @is_won_by(set, higher)
              and is_inside(set, components.labels, earlier) {
            any part in parts { part.inherits(@nodes, set, higher) }
          }
        }
      }
    }

    components.list_members(component, edit members)
    proof winning_parts_pass(self, components.labels, component, members)
    if @may_beat(members, required_count, floor) { parts.push(@part(members, edit positions)) }
  }

  proof winners_are_in_parts(self, components)
  proof heirs_win(self, parts, floor)
  parts
}

inline fn Problem.may_beat(self, members: [Int], required_count: Int, floor: Int) -> Bool {
  proved require is_ascending(members), every node in members { 0 <= node < @nodes.size }
  claim never panics
  claim result == is_promising(@nodes, members, required_count, floor)

  var required = 0, ceiling = 0
  for at, node in members {
    invariant ceiling == members[..at].sum(other => ceiling_at(@nodes, other))

    proof part_is_summable(@nodes, members[..at + 1])
    required += Int(@nodes[node].is_required)
    ceiling += @nodes[node].ceiling()
  }

  not members.is_empty() and required >= required_count and ceiling > floor
}

// The problem on one connected part. `positions` is scratch space, with an item for each node.
fn Problem.part(self, members: [Int], edit positions: [Int]) -> Problem {
  proved require positions.size == @nodes.size, is_ascending(members)
  proved require every node in members {
    0 <= node < @nodes.size and every other in @links.row(node) { members.has(other) }
  }

  claim has_bundles_of(result.nodes, @nodes), if are_traced(@nodes) { are_traced(result.nodes) }
  claim every floor: Int {
    every set: NodeSet {
      if @is_won_by(set, floor) and is_among(set, @nodes.size, members) {
        result.inherits(@nodes, set, floor)
      }
    }
  }

  claim never panics
  claim terminates

  for at, node in members {
    invariant every i in 0..at { positions[members[i]] == i }

    positions[node] = at
  }

  nodes = members.map(node => @nodes[node])
  proof part_is_summable(@nodes, members)
  part = Problem { nodes, links: @links.among(members, positions) }
  proof winning_parts_win(self, part, members, positions)
  part
}
