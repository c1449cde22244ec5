// Shrinks a problem by merging adjacent gains and discarding dead ends.
//
// The best solution is then either a solution of the smaller problem, or a lone node that was met
// on the way. The exception is when nothing is required and nothing gains, so the search has to
// start out with a patch that's as good as any single node.

import graph { UnionFind }
import ./bundles { Bundles }
import ./groups { Groups }
import ./problem { Node, Problem }

pub data Simplified { problem: Problem, best_lone_node: Node? }

pub fn simplify(take problem: Problem, edit bundles: Bundles) -> Simplified {
  var best_lone_node: Node? = none
  loop {
    size_before = problem.size()
    var is_gone = List.filled(problem.nodes.size, false)
    peel_dead_ends(edit problem, edit is_gone, edit best_lone_node, edit bundles)
    problem = merged(problem, is_gone, edit bundles)

    // Stopping once a round gains little keeps the total work near that of the first round.
    if size_before - problem.size() <= size_before / 16 { break }
  }

  Simplified { problem, best_lone_node }
}

// A solution that has a dead end is that node alone, or else has its one neighbor too. So a dead
// end that's worth having is folded into its neighbor, and any other is dropped.
fn peel_dead_ends(
  edit problem: Problem,
  edit is_gone: [Bool],
  edit best_lone_node: Node?,
  edit bundles: Bundles,
) {
  var degrees = List.filled_by(is_gone.size, node => Int(problem.links.successors(node).size))
  var required_count = problem.required_count(), dead_ends = List<Int>()
  for node, degree in degrees {
    if degree <= 1 { dead_ends.push(node) }
  }

  while dead_ends.pop() is some(at) {
    end = problem.nodes[at]
    is_solution = required_count == Int(end.is_required)
    if is_solution and (best_lone_node is not some(best) or end.score > best.score) {
      best_lone_node = end
    }

    neighbor = problem.links.successors(at).first_where(other => not is_gone[other]) else {
      // A required node that's cut off stays, to show that the other nodes hold no solution.
      is_gone[at] = not end.is_required
      continue
    }

    is_gone[at] = true
    if end.is_goal() {
      if end.is_required and problem.nodes[neighbor].is_required { required_count -= 1 }
      absorb(edit problem.nodes[neighbor], end, edit bundles)
    }

    degrees[neighbor] -= 1
    if degrees[neighbor] == 1 { dead_ends.push(neighbor) }
  }
}

// Merges neighbors that a best solution has both or neither of: two that are wanted, or two losses
// on a stretch with no side turnings, which is only worth entering to cross it.
fn merged(problem: Problem, is_gone: [Bool], edit bundles: Bundles) -> Problem {
  is_on_stretch = List.filled_by(is_gone.size, at => {
    not problem.nodes[at].is_wanted()
      and problem.links.successors(at).count(other => not is_gone[other]) == 2
  })

  var sets = UnionFind.new()
  for at, node in problem.nodes {
    if is_gone[at] { continue }
    for other in problem.links.successors(at) {
      if other > at or is_gone[other] { continue }
      are_wanted = node.is_wanted() and problem.nodes[other].is_wanted()
      if are_wanted or (is_on_stretch[at] and is_on_stretch[other]) { _ = sets.union(at, other) }
    }
  }

  // A set's root is its lowest member, so it gets its group before the others need it.
  var nodes = List<Node>(), groups = List<Int?>.filled(is_gone.size, none)
  for at, node in problem.nodes {
    if is_gone[at] { continue }
    if groups[sets.find(at)] is some(group) {
      groups[at] = group
      absorb(edit nodes[group], node, edit bundles)
    } else {
      groups[at] = nodes.size
      nodes.push(node)
    }
  }

  links = problem.links.contracted(Groups.new(groups, nodes.size))
  Problem.new(nodes, links)
}

fn absorb(edit node: Node, other: Node, edit bundles: Bundles) {
  node.score += other.score
  node.bundle = bundles.join(node.bundle, other.bundle)
  node.is_required = node.is_required or other.is_required
  node.is_favored = node.is_favored or other.is_favored
}
