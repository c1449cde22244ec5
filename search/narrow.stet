// Uses what an ascent left uncharged to rule out edges and to require nodes, wherever doing
// otherwise would cost a solution its whole lead over the best patch so far.

part proofs/narrow

import ../rules { nodes_where }
import ./ascent { Ascent, are_costs, are_mirrored, costs_are_not_negative, missed, winner_has_tree }
import ./frontier { Frontier }
import ./links { Links }
import ./problem {
  Problem, has_bundles_of, is_as_strict, same_scores_are_summable, win_carries_over,
}
import ./spanning { Spanning, descent_is_covered, has_branches, tree_is_joined_up }

// Returns a problem that has a best solution of this one, if that scores more than `floor`.
internal fn narrowed(problem: Problem, ascent: Ascent, floor: Int) -> Problem {
  proved require ascent.is_right_for(problem.nodes, problem.links)
  claim has_bundles_of(result.nodes, problem.nodes), result.nodes.size == problem.nodes.size
  claim every higher: Int {
    if higher >= floor and problem.beats(higher) { result.beats(higher) }
  }

  claim never panics
  claim terminates

  lead = ascent.upper_bound - floor
  from_root = distances(problem, ascent.root_costs, ascent.exit_costs)
  goals = problem.nodes.map(node => if node.is_goal() { some(0) } else { none })
  to_goal = distances(problem, goals, ascent.entry_costs)

  // A best solution needs no dead ends, so each of its edges is on a path from its root to a goal.
  links = problem.links.filter_edges((node, other, arc) => {
    is_below(lead, from_root[node], ascent.exit_costs[arc], to_goal[other])
      or is_below(lead, from_root[other], ascent.entry_costs[arc], to_goal[node])
  })

  spec paths = Paths { ascent, from_root, to_goal, lead }
  prove paths.are_right_for(problem)
  prove paths.select(problem.links, links)
  proof keeps_both_ways(paths, problem.links, links)

  var nodes = copy problem.nodes
  for at, gain in ascent.gains_left {
    invariant is_as_strict(nodes, problem.nodes),
      every other, node in nodes { node.bundle == problem.nodes[other].bundle }
    invariant every other, node in nodes {
      if node.is_required {
        problem.nodes[other].is_required or ascent.gains_left[other] >= lead
      }
    }

    if gain >= lead { nodes[at].is_required = true }
  }

  proof same_scores_are_summable(nodes, problem.nodes)
  narrower = Problem.new(nodes, links)
  proof wins_survive_narrowing(paths, problem, narrower, floor)
  narrower
}

// The three parts of a path may overlap, so their total may be more than an Int holds.
fn is_below(limit: i128, before: Int, arc: Int, after: Int) -> Bool {
  i128(before) + i128(arc) + i128(after) < limit
}

// How far each node is from the nearest start, where a start may begin at a distance of its own.
internal fn distances(problem: Problem, starts: [Int?], lengths: [Int]) -> List<Int> {
  spec count = problem.nodes.size
  spec links = problem.links
  proved require starts.size == count, are_costs(lengths, links.targets.size)
  proved require every start in starts { (start else 0) >= 0 }
  claim understate(result, links, starts, lengths)
  claim never panics
  claim terminates

  var frontier = Frontier.new(problem.nodes.size)
  for node, start in starts {
    invariant frontier.distances.size == count, are_within(frontier.distances, starts, node)
    invariant every other in 0..count {
      frontier.is_queued(other) or frontier.distances[other] == Int.max_value()
    }

    if start is some(distance) { _ = frontier.reach(node, 0, distance) }
  }

  while frontier.pop() is some(node) {
    invariant frontier.distances.size == count, are_within(frontier.distances, starts, count)
    invariant every other in 0..count {
      frontier.is_queued(other)
        or is_relaxed(links, lengths, frontier.distances, other, links.row(other).size)
    }

    decreases frontier.work_left()

    spec work_before = frontier.work_left()
    first_arc = problem.links.first_edge(node)
    for at, neighbor in problem.links.successors(node) {
      invariant frontier.distances.size == count,
        are_within(frontier.distances, starts, count),
        frontier.work_left() <= work_before
      invariant every other in 0..count {
        frontier.is_queued(other)
          or is_relaxed(
            links,
            lengths,
            frontier.distances,
            other,
            if other == node { at } else { links.row(other).size },
          )
      }

      _ = frontier.reach(neighbor, frontier.distances[node], lengths[first_arc + at])
    }
  }

  frontier.distances
}
