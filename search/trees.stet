// Finds a good solution quickly, which gives the bounds something to beat. It joins goals to a tree
// one at a time by their cheapest paths, and then cuts off the limbs that don't pay for themselves.

import ../rules { are_below, magnitude }
import ./ascent { are_costs }
import ./budget { Budget, Steps }
import ./frontier { Frontier }
import ./problem { Problem }

// Each new path brings nodes nearer to the tree, so they're visited again, which could take
// quadratic time. After this many steps for each node and arc, paths are measured from the tree as
// it was then.
const max_effort = 32

pub data Solution { nodes: List<Int>, score: Int }

// Each node is in `order` after its parent. The root is its own parent.
pub data Tree { order: List<Int>, parents: List<Int> }

// `lengths` has one for each arc, which is `far` if it mustn't be used. There's no solution if that
// cuts off a required node.
internal fn grow_solution(
  problem: Problem,
  root: Int,
  edit budget: Budget,
  lengths: [Int],
) -> Solution? {
  proved require 0 <= root < problem.nodes.size, are_costs(lengths, problem.links.targets.size)
  claim if result is some(solution) { are_below(solution.nodes, problem.nodes.size) }
  claim budget.is_after(old budget)
  claim never panics
  claim terminates

  tree = grow_tree(problem, root, edit budget, lengths)
  if tree.order.count(node => problem.nodes[node].is_required) < problem.required_count() {
    return none
  }

  best_subtree(problem, tree)
}

internal fn grow_tree(problem: Problem, root: Int, edit budget: Budget, lengths: [Int]) -> Tree {
  proved require 0 <= root < problem.nodes.size, are_costs(lengths, problem.links.targets.size)
  claim result.is_within(problem.nodes.size), budget.is_after(old budget)
  claim never panics
  claim terminates

  count = problem.nodes.size
  var tree = Tree { order: [root], parents: List.filled(count, root) }
  var frontier = Frontier.new(count), is_in_tree = List.filled(count, false), steps: Steps = 0
  is_in_tree[root] = true
  _ = frontier.reach(root, 0, 0)
  while frontier.pop() is some(node) {
    invariant tree.is_within(count), frontier.distances.size == count, is_in_tree.size == count
    decreases frontier.work_left()

    spec work_before = frontier.work_left()
    if problem.nodes[node].is_goal() {
      path_start = tree.order.size
      var at = node
      while not is_in_tree[at] {
        invariant tree.is_within(count), frontier.distances.size == count, is_in_tree.size == count
        invariant 0 <= at < count,
          path_start <= tree.order.size,
          frontier.work_left() <= work_before
        decreases is_in_tree.count(is_in => not is_in)

        is_in_tree[at] = true
        tree.order.push(at)
        if steps < max_effort * problem.size() { _ = frontier.reach(at, 0, 0) }
        at = tree.parents[at]
      }

      tree.order[path_start..].reverse()
    }

    first_arc = problem.links.first_edge(node)
    for at, neighbor in problem.links.successors(node) {
      invariant tree.is_within(count),
        frontier.distances.size == count,
        frontier.work_left() <= work_before

      steps = steps.saturating_add(1)
      if is_in_tree[neighbor] { continue }
      if frontier.reach(neighbor, frontier.distances[node], lengths[first_arc + at]) {
        tree.parents[neighbor] = node
      }
    }
  }

  budget.spend(steps.saturating_add(count))
  tree
}

// The best connected part of the tree that has all of the tree's required nodes.
fn best_subtree(problem: Problem, tree: Tree) -> Solution {
  proved require tree.is_within(problem.nodes.size)
  claim are_below(result.nodes, problem.nodes.size)
  claim never panics
  claim terminates

  // Each node becomes the best limb that hangs from it. Its total is then moved up to its parent,
  // so that no score is counted in two of these.
  var limbs = copy problem.nodes, totals = problem.nodes.map(node => node.score)
  for node in reverse tree.order[1..] {
    invariant limbs.size == problem.nodes.size,
      totals.size == limbs.size,
      magnitude(totals) <= Int.max_value()

    limbs[node].score = replace(edit totals[node], 0)
    if limbs[node].is_goal() {
      parent = tree.parents[node]
      totals[parent] += limbs[node].score
      limbs[parent].is_required |= limbs[node].is_required
    }
  }

  root = tree.order[0]
  limbs[root].score = totals[root]

  // Of two limbs that tie, the one that hangs lower has fewer needless nodes.
  highest = tree.order.reversed().max_by(node => limbs[node].score) else panic("a tree has a root")
  top = if limbs[root].is_required { root } else { highest }
  var nodes: List<Int> = [top], is_kept = List.filled(limbs.size, false)
  is_kept[top] = true
  for node in tree.order[1..] {
    if is_kept[tree.parents[node]] and limbs[node].is_goal() {
      is_kept[node] = true
      nodes.push(node)
    }
  }

  Solution { nodes, score: limbs[top].score }
}

spec fn Tree.is_within(self, count: Int) -> Bool {
  @order.size > 0
    and @parents.size == count
    and are_below(@order, count)
    and are_below(@parents, count)
}
