// Shrinks a problem by merging adjacent gains and discarding dead ends.
//
// The best solution is then either a solution of the smaller problem, or a lone node that was met
// on the way. The exception is when nothing is required and nothing gains, which is answered
// without a search.

part proofs/simplify

import graph { UnionFind }
import ../rules { NodeSet, nodes_where }
import ./bundles { Bundles }
import ./connected { changed, is_alone, needs_no_dead_end }
import ./groups { Groups }
import ./links { Links }
import ./problem {
  Node, Problem, are_bundled, has_required, is_folded, is_merger, merger_grows, score,
  score_changes, size_of, survives, win_survives_merger,
}

pub data Simplified { problem: Problem, best_lone_node: Node? }

internal fn simplify(take problem: Problem, edit bundles: Bundles) -> Simplified {
  proved require are_bundled(problem.nodes, bundles.count())
  claim bundles.extends(old bundles), are_in(bundles, result.problem, result.best_lone_node)
  claim every floor: Int {
    if (old problem).beats(floor) {
      result.problem.beats(floor) or lone_beats(result.best_lone_node, floor)
    }
  }

  claim never panics
  claim terminates

  var best_lone_node: Node? = none
  loop {
    decreases problem.size()

    size_before = problem.size()
    var is_gone = List.filled(problem.nodes.size, false)
    proof none_is_gone(problem, is_gone)
    peel_dead_ends(edit problem, edit is_gone, edit best_lone_node, edit bundles)
    problem = merged(problem, is_gone, edit bundles)

    // Stopping once a round gains little keeps the total work near that of the first round.
    if size_before - problem.size() <= size_before / 16 { break }
  }

  Simplified { problem, best_lone_node }
}

// A solution that has a dead end is that node alone, or else has its one neighbor too. So a dead
// end that's worth having is folded into its neighbor, and any other is dropped.
fn peel_dead_ends(
  edit problem: Problem,
  edit is_gone: [Bool],
  edit best_lone_node: Node?,
  edit bundles: Bundles,
) {
  proved require are_in(bundles, problem, best_lone_node)
  proved require is_gone.size == problem.nodes.size, not is_gone.has(true)
  claim bundles.extends(old bundles), are_in(bundles, problem, best_lone_node)
  claim is_gone.size == problem.nodes.size
  claim keeps_wins(old problem, old is_gone, old best_lone_node, problem, is_gone, best_lone_node)
  claim never panics
  claim terminates

  var degrees = List.filled_by(is_gone.size, node => Int(problem.links.successors(node).size))
  proof degrees_start_full(problem.links, is_gone)
  var required_count = problem.required_count(), dead_ends = List<Int>()
  for node, degree in degrees {
    invariant are_dead_ends(dead_ends, degrees, is_gone), every end in dead_ends { end < node }

    if degree <= 1 { dead_ends.push(node) }
  }

  while dead_ends.pop() is some(at) {
    invariant identical(problem.links, old problem.links),
      degrees.size == is_gone.size == problem.nodes.size
    invariant required_count == problem.nodes.count(node => node.is_required)
    invariant are_degrees(degrees, problem.links, is_gone),
      are_dead_ends(dead_ends, degrees, is_gone)
    invariant keeps_wins(
      old problem,
      old is_gone,
      old best_lone_node,
      problem,
      is_gone,
      best_lone_node,
    )
    invariant bundles.extends(old bundles), are_in(bundles, problem, best_lone_node)
    decreases (is_gone.count(gone => not gone), dead_ends.size)

    proof degrees_fall(problem.links, is_gone, at)
    note_lone_node(problem, at, required_count, edit best_lone_node)
    neighbor = neighbor_left(problem.links, is_gone, at) else {
      proof wins_survive_cutting_off(problem, is_gone, best_lone_node, at)

      // A required node that's cut off stays, to show that the other nodes hold no solution.
      if not problem.nodes[at].is_required { is_gone[at] = true }
      continue
    }

    proof dead_end_has_one_neighbor(problem.links, is_gone, at, neighbor)
    spec before = problem
    if problem.nodes[at].is_required and problem.nodes[neighbor].is_required { required_count -= 1 }
    prove neighbor != at by { unfold problem.links.is_simple() }
    problem.fold(at, neighbor, edit bundles)
    proof wins_survive_folding(before, problem, is_gone, best_lone_node, at, neighbor)
    is_gone[at] = true
    degrees[neighbor] -= 1
    if degrees[neighbor] == 1 { dead_ends.push(neighbor) }
  }
}

inline fn note_lone_node(problem: Problem, at: Int, required_count: Int, edit best: Node?) {
  proved require required_count == problem.nodes.count(node => node.is_required)
  proved require 0 <= at < problem.nodes.size
  claim has_noted(best, problem.nodes, at), best == old best or best == problem.nodes[at]
  claim every floor: Int {
    if lone_beats(old best, floor) { lone_beats(best, floor) }
  }

  end = problem.nodes[at]
  is_solution = required_count == Int(end.is_required)
  if is_solution and (best is not some(other) or end.score > other.score) { best = end }
}

inline fn neighbor_left(links: Links, is_gone: [Bool], at: Int) -> Int? {
  claim if result is some(neighbor) {
    links.joins(at, neighbor) and is_gone.get(neighbor) == false
  } else {
    every other in links.row(at) { is_gone.get(other) == true }
  }

  for other in links.successors(at) {
    if not is_gone[other] { return other }
  }

  none
}

// Merges neighbors that a best solution has both or neither of: two that are wanted, or two losses
// on a stretch with no side turnings, which is only worth entering to cross it.
fn merged(problem: Problem, is_gone: [Bool], edit bundles: Bundles) -> Problem {
  proved require are_bundled(problem.nodes, bundles.count())
  proved require is_gone.size == problem.nodes.size
  claim bundles.extends(old bundles), are_bundled(result.nodes, bundles.count())
  claim every floor: Int {
    if beats_without(problem, is_gone, floor) { result.beats(floor) }
  }

  claim never panics
  claim terminates

  is_on_stretch = stretches(problem, is_gone)
  var sets = sets_to_merge(problem, is_gone, is_on_stretch)

  // A set's root is its lowest member, so it gets its group before the others need it.
  var nodes = List<Node>(), labels = List<Int?>()
  for at, node in problem.nodes {
    invariant labels.size == at, is_merger(nodes, problem.nodes, labels)
    invariant are_sets_tied(problem, is_gone, is_on_stretch, sets),
      are_groups_tied(problem, is_gone, is_on_stretch, labels)
    invariant nodes.size <= at, size_of(nodes) <= size_of(problem.nodes[..at])
    invariant bundles.extends(old bundles), are_bundled(nodes, bundles.count())

    prove size_of(problem.nodes[..at + 1]) <= Int.max_value()
    spec so_far = nodes
    var label: Int? = none
    if not is_gone[at] {
      root = sets.find(at)
      if root < at and labels[root] is some(group) {
        label = group
        nodes[group].absorb(node, edit bundles)
      } else {
        label = nodes.size
        nodes.push(node)
      }
    }

    proof merger_grows(nodes, so_far, problem.nodes, labels, label)
    labels.push(label)
  }

  groups = Groups.new(labels, nodes.size)
  smaller = Problem.new(nodes, problem.links.contracted(groups))
  prove every floor: Int {
    if beats_without(problem, is_gone, floor) { smaller.beats(floor) }
  } by {
    win_survives_merging(problem, smaller, is_gone, is_on_stretch, groups.labels, floor)
  }

  smaller
}

fn stretches(problem: Problem, is_gone: [Bool]) -> List<Bool> {
  proved require is_gone.size == problem.nodes.size
  claim are_stretches(problem, is_gone, result)
  claim never panics
  claim terminates

  var flags = List<Bool>()
  for at, node in problem.nodes {
    flags.push(not node.is_wanted() and count_left(problem.links, is_gone, at) == 2)
  }

  flags
}

inline fn count_left(links: Links, is_gone: [Bool], node: Int) -> Int {
  claim result == degree_left(links, is_gone, node)

  var count = 0
  for other in links.successors(node) { count += Int(not is_gone[other]) }

  count
}

fn sets_to_merge(problem: Problem, is_gone: [Bool], is_on_stretch: [Bool]) -> UnionFind {
  proved require is_on_stretch.size == is_gone.size
  proved require is_gone.size == problem.nodes.size
  claim are_sets_tied(problem, is_gone, is_on_stretch, result)
  claim never panics
  claim terminates

  var sets = UnionFind.new()
  for at, node in problem.nodes {
    if is_gone[at] { continue }
    for other in problem.links.successors(at) {
      if other > at or is_gone[other] { continue }
      are_wanted = node.is_wanted() and problem.nodes[other].is_wanted()
      if are_wanted or (is_on_stretch[at] and is_on_stretch[other]) { _ = sets.union(at, other) }
    }
  }

  sets
}
