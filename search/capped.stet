// A problem whose solutions also have to fit a limit on their cost. Its nodes are never merged,
// since the best solution may have only a part of a stretch of gains.

part proofs/capped

import ../multiples { fit_alike, spendable }
import ../network { Network, has_rival_within, is_rival }
import ../rules { NodeSet, amount_of, are_below, sums_as_set, total }
import ./budget { Budget }
import ./choices { root_of }
import ./links { Links, targets_are_nodes }
import ./narrow { distances, is_relaxed, understate }
import ./problem {
  Problem, are_bundled, are_traced, ceiling_of, comes_from, is_within, score, set_of,
}
import ./spanning { Spanning, descent_is_covered, has_spanning_tree }

// How many edges away a patch's surroundings reach.
const radius = 4

pub type Capped {
  pub readonly problem: Problem,
  // A required node is already paid for, and costs nothing more.
  pub readonly costs: List<Int>,
  // The caller's number for each node.
  pub readonly names: List<Int>,
  // What's left of the limit, or as much of that as the costs can add up to.
  pub readonly room: Int,
}
  claim @costs.size == @names.size == @problem.nodes.size, @room >= 0
  claim every cost in @costs { cost >= 0 }

// A connected set of a problem's nodes that has the required ones, but may not fit.
pub data Pick { nodes: List<Int>, score: Total, cost: Total }

// Nodes by the caller's numbers, which mean the same in every problem. A plain list of nodes is in
// one problem's own numbers.
pub data CallerNodes { numbers: List<Int> }

// Wide enough for a sum over any list.
pub type Total = i128 where -(1 << 120) <= it <= 1 << 120

// The problem of finding a patch that fits among the nodes that aren't excluded, for each connected
// part of them that may beat the floor. The richest is first.
internal fn Capped.parts_of(
  network: Network,
  is_excluded: [Bool],
  must_include: Int?,
  max_cost: Int,
  floor: Int,
) -> List<Capped> {
  proved require is_excluded.size == network.scores.size, max_cost >= 0
  proved require if must_include is some(node) {
    0 <= node < is_excluded.size and network.costs[node] <= max_cost
  }

  claim every part in result { are_below(part.names, network.scores.size) }
  claim every higher: Int {
    if has_rival_within(network, is_excluded, must_include, max_cost, higher)
        and higher >= floor
        and (higher >= 0 or must_include is not none) {
      any part in result { part.beats(higher) }
    }
  }

  claim never panics
  claim terminates

  var costs = copy network.costs, room = max_cost
  if must_include is some(node) { room -= replace(edit costs[node], 0) }
  proof rivals_fit(network, is_excluded, must_include, max_cost, costs, room)
  var problems = Problem.of(network, is_excluded, must_include).parts_above(floor)
  problems.sort_by_int(problem => -problem.ceiling())

  names = List.filled_by(costs.size, node => node)
  var parts = List<Capped>()
  spec all = problems
  for at, problem in take problems {
    invariant every higher: Int {
      every sources: NodeSet {
        if total_over(costs, sources) <= room
            and any i in 0..at { all[i].is_won_among(sources, higher) } {
          any part in parts { part.beats(higher) }
        }
      }
    }

    parts.push(traced(problem, costs, names, room))
  }

  parts
}

// The solutions that have only these nodes. Every required node has to be one of them.
fn Capped.restricted(self, is_kept: [Bool]) -> Capped {
  proved require is_kept.size == @costs.size
  claim result.has_names_of(self)
  claim every floor: Int {
    every set: NodeSet {
      if @is_won_by(set, floor) and is_within(set, @costs.size, is_kept) { result.beats(floor) }
    }
  }

  claim never panics
  claim terminates

  traced(@problem.restricted(is_kept), @costs, @names, @room)
}

// Each of the problem's bundles is a position among these costs and names.
fn traced(take problem: Problem, costs: [Int], names: [Int], room: Int) -> Capped {
  proved require are_bundled(problem.nodes, costs.size), are_traced(problem.nodes)
  proved require names.size == costs.size, room >= 0, every cost in costs { cost >= 0 }
  claim every name in result.names { names.has(name) }
  claim every floor: Int {
    every sources: NodeSet {
      if (old problem).is_won_among(sources, floor) and total_over(costs, sources) <= room {
        result.beats(floor)
      }
    }
  }

  claim never panics
  claim terminates

  // The nodes that are left may share a price, though those that are gone or paid for don't.
  own_costs = problem.nodes.map(node => costs[node.bundle])
  capped = Capped {
    room: spendable(own_costs, room),
    costs: own_costs,
    names: problem.nodes.map(node => names[node.bundle]),
    problem,
  }

  proof traced_winners_fit(capped, costs, room)
  capped
}

// The solutions that have this node, or none if it doesn't fit.
internal fn Capped.requiring(take self, node: Int) -> Capped? {
  proved require 0 <= node < @costs.size
  claim if result is some(having) { having.names == old @names }
  claim every floor: Int {
    if (old self).beats_with(node, floor) { result is some(having) and having.beats(floor) }
  }

  claim never panics
  claim terminates

  proof node_is_paid_for(self, node)
  if @costs[node] > @room { return none }
  @room -= replace(edit @costs[node], 0)
  @problem = @problem.requiring(node)
  self
}

// The solutions that lack this node, which isn't required.
internal fn Capped.without(self, node: Int) -> Capped {
  proved require 0 <= node < @costs.size
  claim result.has_names_of(self)
  claim every floor: Int {
    if @beats(floor) { result.beats(floor) or @beats_with(node, floor) }
  }

  claim never panics
  claim terminates

  @restricted(List.filled_by(@costs.size, other => other != node))
}

// Drops the nodes that it costs too much to reach from a required one. It's none if there's plainly
// no solution.
internal fn Capped.within_reach(self) -> Capped? {
  claim if result is some(near) { near.has_names_of(self) }
  claim every floor: Int {
    if @beats(floor) { result is some(near) and near.beats(floor) }
  }

  claim never panics
  claim terminates

  root = root_of(@problem, 0) else return self
  proof targets_are_nodes(@problem.links)
  lengths = @problem.links.targets.map(node => @costs[node])
  starts = List.filled_by(@costs.size, node => if node == root { some(0) } else { none })
  from_root = distances(@problem, starts, lengths)
  is_near = from_root.map(distance => distance <= @room)
  proof winners_are_near(self, root, starts, lengths, from_root, is_near)
  for at, node in @problem.nodes {
    if node.is_required and not is_near[at] { return none }
  }

  @restricted(is_near)
}

// The problem on a patch and its surroundings. These are cut
// short at a quarter of the nodes, and it's none if even the nearest are too many.
internal fn Capped.around(self, patch: CallerNodes, edit budget: Budget) -> Capped? {
  claim if result is some(core) { core.has_names_of(self) }
  claim budget.is_after(old budget)
  claim never panics
  claim terminates

  members = Set.of(patch.numbers)
  var is_near = @names.map(name => members.has(name))
  for distance in 0..radius {
    invariant is_near.size == @costs.size, budget.is_after(old budget)

    budget.spend(@problem.size())
    wider = List.filled_by(is_near.size, at => {
      is_near[at] or @problem.links.successors(at).any(other => is_near[other])
    })

    if wider.count(near => near) > wider.size / 4 {
      if distance == 0 { return none }
      break
    }

    is_near = wider
  }

  @restricted(is_near)
}

internal fn Capped.pick(self, take nodes: List<Int>) -> Pick {
  proved require are_below(nodes, @costs.size)
  claim result.nodes == old nodes
  claim never panics
  claim terminates

  var score = i128(0), cost = i128(0)
  for node in nodes {
    score += @problem.nodes[node].score
    cost += @costs[node]
  }

  Pick { nodes, score, cost }
}

internal fn Capped.to_caller(self, nodes: [Int]) -> CallerNodes {
  proved require are_below(nodes, @names.size)
  claim every number in result.numbers { @names.has(number) }

  CallerNodes { numbers: nodes.map(node => @names[node]) }
}
