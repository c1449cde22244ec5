// The search's rules of thumb. They decide how fast it is, and never whether it's right.

import ./ascent { Ascent, are_costs, names_a_required }
import ./budget { Steps }
import ./links { targets_are_nodes }
import ./problem { Problem, far }

// Each root gives a different bound and rules out different edges, so we vary the choice.
pub fn root_of(problem: Problem, turn: Steps) -> Int? {
  claim names_a_required(problem.nodes, result)
  claim never panics
  claim terminates

  var required = List<Int>()
  for at, node in problem.nodes {
    if node.is_required { required.push(at) }
  }

  if required.is_empty() { none } else { required[turn % required.size] }
}

// Whether another ascent is likely to pay for itself before we branch.
pub fn is_much_narrower(after: Problem, before: Problem) -> Bool {
  before.size() - after.size() > before.size() / 32
    or after.required_count() > before.required_count()
}

// The arcs that an ascent charged in full are the likeliest to be in a best solution, so a tree
// keeps to those. An ascent that was cut short has too few of them.
internal fn lengths_of(problem: Problem, ascent: Ascent) -> List<Int> {
  proved require ascent.exit_costs.size == problem.links.targets.size
  claim are_costs(result, problem.links.targets.size)
  claim never panics

  proof targets_are_nodes(problem.links)
  List.filled_by(ascent.exit_costs.size, arc => {
    is_closed = ascent.is_complete and ascent.exit_costs[arc] > 0
    if is_closed { far } else { problem.nodes[problem.links.targets[arc]].loss() }
  })
}

// The node with the most edges, of those that aren't required. It's the likeliest to have stalled
// an ascent.
internal fn hub_of(problem: Problem) -> Int {
  proved require problem.nodes.size > 0
  claim 0 <= result < problem.nodes.size
  claim never panics
  claim terminates

  ranks = List.filled_by(problem.nodes.size, at => {
    (not problem.nodes[at].is_required, problem.links.successors(at).size)
  })

  ranks.find_max_by(rank => rank) else panic("a part has nodes")
}

// If the ascent stalled we split on the hub, since it would stall the later ones too. With no root
// yet, we split on the likeliest one. Otherwise it's the favored node that the most fully charged
// arcs leave, since the bound leans on that junction most.
internal fn pivot_of(problem: Problem, ascent: Ascent) -> Int {
  proved require problem.nodes.size > 0, ascent.is_right_for(problem.nodes, problem.links)
  claim 0 <= result < problem.nodes.size
  claim never panics
  claim terminates

  if not ascent.is_complete { return hub_of(problem) }
  is_rooted = problem.required_count() > 0
  ranks = List.filled_by(problem.nodes.size, at => {
    node = problem.nodes[at]
    exits = ascent.exit_costs[problem.links.first_edge(at)..problem.links.first_edge(at + 1)]
    if is_rooted {
      (not node.is_required, node.is_favored, Int(exits.count(cost => cost == 0)), node.loss())
    } else {
      (true, ascent.root_costs[at] == 0, node.score, 0)
    }
  })

  ranks.find_max_by(rank => rank) else panic("a part has nodes")
}
