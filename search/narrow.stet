// Uses what an ascent left uncharged to rule out edges and to require nodes, wherever doing
// otherwise would cost a solution its whole lead over the best patch so far.

import ./ascent { Ascent }
import ./frontier { Frontier }
import ./problem { Problem }

// Returns a problem that has a best solution of this one, if that scores more than `floor`.
pub fn narrowed(problem: Problem, ascent: Ascent, floor: Int) -> Problem {
  lead = ascent.upper_bound - floor
  from_root = distances(problem, ascent.root_costs, ascent.exit_costs)
  goals = problem.nodes.map(node => if node.is_goal() { some(0) } else { none })
  to_goal = distances(problem, goals, ascent.entry_costs)

  // A best solution needs no dead ends, so each of its edges is on a path from its root to a goal.
  links = problem.links.filter_edges((node, other, arc) => {
    is_below(lead, from_root[node], ascent.exit_costs[arc], to_goal[other])
      or is_below(lead, from_root[other], ascent.entry_costs[arc], to_goal[node])
  })

  var nodes = copy problem.nodes
  for at, gain in ascent.gains_left {
    if gain >= lead { nodes[at].is_required = true }
  }

  Problem.new(nodes, links)
}

// The three parts of a path may overlap, so their total may not fit in an Int.
fn is_below(limit: Int, before: Int, arc: Int, after: Int) -> Bool {
  i128(before) + i128(arc) + i128(after) < limit
}

// How far each node is from the nearest start, where a start may begin at a distance of its own.
fn distances(problem: Problem, starts: [Int?], lengths: [Int]) -> List<Int> {
  var frontier = Frontier.new(problem.nodes.size)
  for node, start in starts {
    if start is some(distance) { _ = frontier.reach(node, 0, distance) }
  }

  while frontier.pop() is some(node) {
    first_arc = problem.links.first_edge(node)
    for at, neighbor in problem.links.successors(node) {
      _ = frontier.reach(neighbor, frontier.distances[node], lengths[first_arc + at])
    }
  }

  frontier.distances
}
