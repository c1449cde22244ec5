// Finds a good solution quickly, which gives the bounds something to beat. It joins goals to a tree
// one at a time by their cheapest paths, and then cuts off the limbs that don't pay for themselves.

import ./budget { Budget }
import ./frontier { Frontier }
import ./problem { Problem }

// Each new path brings nodes nearer to the tree, so they're visited again, which could take
// quadratic time. After this many steps for each node and arc, paths are measured from the tree as
// it was then.
const max_effort = 32

pub data Solution { nodes: List<Int>, score: Int }

// Each node is in `order` after its parent. The root is its own parent.
data Tree { order: List<Int>, parents: List<Int> }

// `length_of` is given an arc's position and the node that it enters, and returns none for an arc
// that mustn't be used. There's no solution if that cuts off a required node.
pub fn grow_solution(
  problem: Problem,
  root: Int,
  edit budget: Budget,
  length_of: fn(Int, Int) -> Int?,
) -> Solution? {
  tree = grow_tree(problem, root, edit budget, length_of)
  if tree.order.count(node => problem.nodes[node].is_required) < problem.required_count() {
    return none
  }

  best_subtree(problem, tree)
}

fn grow_tree(
  problem: Problem,
  root: Int,
  edit budget: Budget,
  length_of: fn(Int, Int) -> Int?,
) -> Tree {
  count = problem.nodes.size
  var tree = Tree { order: [root], parents: List.filled(count, root) }
  var frontier = Frontier.new(count), is_in_tree = List.filled(count, false), steps = 0
  is_in_tree[root] = true
  _ = frontier.reach(root, 0, 0)
  while frontier.pop() is some(node) {
    if problem.nodes[node].is_goal() {
      path_start = tree.order.size
      var at = node
      while not is_in_tree[at] {
        is_in_tree[at] = true
        tree.order.push(at)
        if steps < max_effort * problem.size() { _ = frontier.reach(at, 0, 0) }
        at = tree.parents[at]
      }

      tree.order[path_start..].reverse()
    }

    first_arc = problem.links.first_edge(node)
    for at, neighbor in problem.links.successors(node) {
      steps += 1
      if is_in_tree[neighbor] { continue }
      length = length_of(first_arc + at, neighbor) else continue
      if frontier.reach(neighbor, frontier.distances[node], length) {
        tree.parents[neighbor] = node
      }
    }
  }

  budget.spend(count + steps)
  tree
}

// The best connected part of the tree that has all of the tree's required nodes.
fn best_subtree(problem: Problem, tree: Tree) -> Solution {
  // Each node becomes the best limb that hangs from it.
  var limbs = copy problem.nodes
  for node in reverse tree.order[1..] {
    if limbs[node].is_goal() {
      limbs[tree.parents[node]].score += limbs[node].score
      limbs[tree.parents[node]].is_required |= limbs[node].is_required
    }
  }

  // Of two limbs that tie, the one that hangs lower has fewer needless nodes.
  root = tree.order[0]
  highest = tree.order.reversed().max_by(node => limbs[node].score) else panic("a tree has a root")
  top = if limbs[root].is_required { root } else { highest }
  var nodes: List<Int> = [top], is_kept = List.filled(limbs.size, false)
  is_kept[top] = true
  for node in tree.order[1..] {
    if is_kept[tree.parents[node]] and limbs[node].is_goal() {
      is_kept[node] = true
      nodes.push(node)
    }
  }

  Solution { nodes, score: limbs[top].score }
}
