// A problem whose solutions also have to fit a limit on their cost. Its nodes are never merged,
// since the best solution may have only a part of a stretch of gains.

import ../network { Network }
import ./choices { root_of }
import ./links { targets_are_nodes }
import ./narrow { distances }
import ./problem { Problem }

pub type Capped {
  pub readonly problem: Problem,
  pub readonly costs: List<Int>,
  // The caller's number for each node.
  pub readonly names: List<Int>,
  pub readonly max_cost: Int,
}
  claim @costs.size == @names.size == @problem.nodes.size, @max_cost >= 0
  claim every cost in @costs { cost >= 0 }

// The problem of finding a patch that fits among the nodes that aren't taken.
internal fn Capped.of(network: Network, is_taken: [Bool], root: Int?, max_cost: Int) -> Capped {
  problem = Problem.of(network, is_taken, root)
  names = problem.nodes.map(node => node.bundle)
  Capped { costs: names.map(node => network.costs[node]), problem, names, max_cost }
}

// The solutions that have only these nodes. Every required node has to be one of them.
internal fn Capped.restricted(self, is_kept: [Bool]) -> Capped {
  problem = @problem.restricted(is_kept)
  Capped {
    costs: problem.nodes.map(node => @costs[node.bundle]),
    names: problem.nodes.map(node => @names[node.bundle]),
    problem,
    max_cost: @max_cost,
  }
}

// The solutions that have this node.
internal fn Capped.requiring(take self, node: Int) -> Capped {
  Capped { ..self, problem: @problem.requiring(node) }
}

// The solutions that lack this node, which isn't required.
internal fn Capped.without(self, node: Int) -> Capped {
  @restricted(List.filled_by(@costs.size, other => other != node))
}

// What's left of the limit after the required nodes, or none if they don't fit.
pub fn Capped.room(self) -> Int? {
  var room = @max_cost
  for at, node in @problem.nodes {
    if not node.is_required { continue }
    if @costs[at] > room { return none }
    room -= @costs[at]
  }

  room
}

// Drops the nodes that it costs too much to reach from a required one. It's none if there's plainly
// no solution.
internal fn Capped.within_reach(take self) -> Capped? {
  room = try @room()
  root = root_of(@problem, 0) else return self
  proof targets_are_nodes(@problem.links)
  lengths = @problem.links.targets.map(node => {
    if @problem.nodes[node].is_required { 0 } else { @costs[node] }
  })

  starts = List.filled_by(@costs.size, node => if node == root { some(0) } else { none })
  is_near = distances(@problem, starts, lengths).map(distance => distance <= room)
  for at, node in @problem.nodes {
    if node.is_required and not is_near[at] { return none }
  }

  @restricted(is_near)
}
