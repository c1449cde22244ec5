// A problem whose solutions also have to fit a limit on their cost. Its nodes are never merged,
// since the best solution may have only a part of a stretch of gains.

import ../network { Network }
import ./budget { Budget }
import ./choices { root_of }
import ./links { targets_are_nodes }
import ./narrow { distances }
import ./problem { Problem }

// How many edges away a patch's surroundings reach.
const radius = 4

pub type Capped {
  pub readonly problem: Problem,
  // A required node is already paid for, and costs nothing more.
  pub readonly costs: List<Int>,
  // The caller's number for each node.
  pub readonly names: List<Int>,
  // What's left of the limit.
  pub readonly room: Int,
}
  claim @costs.size == @names.size == @problem.nodes.size, @room >= 0
  claim every cost in @costs { cost >= 0 }

// A connected set of a problem's nodes that has the required ones, but may not fit.
pub data Pick { nodes: List<Int> = [], score: i128 = 0, cost: i128 = 0 }

// The problem of finding a patch that fits among the nodes that aren't taken.
internal fn Capped.of(network: Network, is_taken: [Bool], root: Int?, max_cost: Int) -> Capped {
  problem = Problem.of(network, is_taken, root)
  names = problem.nodes.map(node => node.bundle)
  costs = names.map(node => if root == node { 0 } else { network.costs[node] })
  room = if root is some(node) { max_cost - network.costs[node] } else { max_cost }
  Capped { problem, costs, names, room }
}

// The solutions that have only these nodes. Every required node has to be one of them.
internal fn Capped.restricted(self, is_kept: [Bool]) -> Capped {
  problem = @problem.restricted(is_kept)
  Capped {
    costs: problem.nodes.map(node => @costs[node.bundle]),
    names: problem.nodes.map(node => @names[node.bundle]),
    problem,
    room: @room,
  }
}

// The solutions that have this node, or none if it doesn't fit.
internal fn Capped.requiring(take self, node: Int) -> Capped? {
  Capped { problem, costs, names, room } = take self
  if costs[node] > room { return none }
  var unpaid = costs
  paid = replace(edit unpaid[node], 0)
  Capped { problem: problem.requiring(node), costs: unpaid, names, room: room - paid }
}

// The solutions that lack this node, which isn't required.
internal fn Capped.without(self, node: Int) -> Capped {
  @restricted(List.filled_by(@costs.size, other => other != node))
}

// Drops the nodes that it costs too much to reach from a required one. It's none if there's plainly
// no solution.
internal fn Capped.within_reach(take self) -> Capped? {
  root = root_of(@problem, 0) else return self
  proof targets_are_nodes(@problem.links)
  lengths = @problem.links.targets.map(node => @costs[node])
  starts = List.filled_by(@costs.size, node => if node == root { some(0) } else { none })
  is_near = distances(@problem, starts, lengths).map(distance => distance <= @room)
  for at, node in @problem.nodes {
    if node.is_required and not is_near[at] { return none }
  }

  @restricted(is_near)
}

// The problem on a solution, given in the caller's numbers, and its surroundings. These are cut
// short at a quarter of the nodes, and it's none if even the nearest are too many.
internal fn Capped.around(self, solution: [Int], edit budget: Budget) -> Capped? {
  members = Set.of(solution)
  var is_near = @names.map(name => members.has(name))
  for distance in 0..radius {
    budget.spend(@problem.size())
    wider = List.filled_by(is_near.size, at => {
      is_near[at] or @problem.links.successors(at).any(other => is_near[other])
    })

    if wider.count(near => near) > wider.size / 4 {
      if distance == 0 { return none }
      break
    }

    is_near = wider
  }

  @restricted(is_near)
}

internal fn Capped.pick(self, take nodes: List<Int>) -> Pick {
  var score = i128(0), cost = i128(0)
  for node in nodes {
    score += @problem.nodes[node].score
    cost += @costs[node]
  }

  Pick { nodes, score, cost }
}
