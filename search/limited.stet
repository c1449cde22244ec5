// The branch and bound for a patch whose cost is limited. Each branch splits a problem into the
// solutions that have some node and those that lack it.
//
// The branch with the highest bound goes first, so that the patch's bound falls as the steps go by.

import ../network { Network }
import ./budget { Budget }
import ./capped { Capped }
import ./search { Proposal }
import ./trees { Solution }

type Search {
  // In the caller's numbers.
  best: Solution,
  budget: Budget,
  // Every solution that beats the best so far is in one of these branches.
  open: Heap<Branch> = Heap(),
}

data Branch { capped: Capped, upper_bound: Int }

// Searches the nodes that aren't taken, each of which has to fit by itself. `start` is the node
// that has to be included, if `is_start_required`, and otherwise the one with the highest score.
pub fn propose(
  network: Network,
  is_taken: [Bool],
  start: Int,
  is_start_required: Bool,
  max_cost: Int,
  max_steps: Int,
) -> Proposal {
  // With nothing to gain and nothing required, the answer is one node, whatever the limit.
  start_score = network.scores[start]
  if not is_start_required and start_score <= 0 {
    return search.propose(network, is_taken, start, false, max_steps)
  }

  best = Solution { nodes: [start], score: start_score }
  var state = Search { best, budget: Budget.new(max_steps) }
  root: Int? = if is_start_required { start } else { none }
  state.run(Capped.of(network, is_taken, root, max_cost))

  var upper_bound = state.best.score
  for branch in state.open.unordered() { upper_bound = max(upper_bound, branch.upper_bound) }
  Proposal { nodes: state.best.nodes, score: state.best.score, upper_bound }
}

fn Search.run(edit self, take capped: Capped) {
  upper_bound = capped.problem.ceiling()
  @explore(Branch { capped, upper_bound })
  while not @budget.is_spent() and @open.pop(is_higher) is some(branch) {
    decreases (@budget.left(), @open.size)

    if branch.upper_bound > @best.score { @explore(branch) }
  }
}

fn is_higher(a: Branch, b: Branch) -> Bool { a.upper_bound > b.upper_bound }

// Bounds a branch, and splits it if it may still beat the best so far.
fn Search.explore(edit self, take branch: Branch) {
  @budget.spend(4 * branch.capped.problem.size())
  capped = branch.capped.within_reach() else return
  upper_bound = min(branch.upper_bound, capped.problem.ceiling())
  if upper_bound <= @best.score { return }

  pivot = capped.problem.nodes.find_max_by(node => (not node.is_required, node.score)) else return
  if capped.problem.nodes[pivot].is_required {
    @best = Solution { nodes: capped.names, score: capped.problem.ceiling() }
    return
  }

  @open.push(Branch { capped: capped.without(pivot), upper_bound }, is_higher)
  @open.push(Branch { capped: capped.requiring(pivot), upper_bound }, is_higher)
}
