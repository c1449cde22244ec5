// The branch and bound. Each branch splits a problem into the solutions that have some node and
// those that lack it, and a problem is dropped once its bound can't beat the best patch so far.
//
// It goes depth first, so its memory doesn't grow with the time that it's given.

import ../network { Network }
import ./ascent { Ascent, ascend }
import ./budget { Budget }
import ./bundles { Bundles }
import ./narrow { narrowed }
import ./problem { Problem }
import ./simplify { simplify }
import ./trees { grow_solution }

pub data Proposal { nodes: List<Int>, score: Int, upper_bound: Int }

type Search {
  best_nodes: List<Int>,
  best_score: Int,
  bundles: Bundles,
  budget: Budget,
  // Every solution that beats the best so far is matched or beaten by one in these branches.
  open: List<OpenBranch> = [],
}

// A problem that has been bounded and narrowed, and the node to split it on.
data Branch { problem: Problem, upper_bound: Int, pivot: Int }

// Bundles that were made after the checkpoint are of no more use once this branch has its turn.
data OpenBranch { branch: Branch, checkpoint: Size }

// Searches the nodes that aren't taken. `start` is the node that has to be included, if
// `is_start_required`, and otherwise the free node with the highest score.
pub fn propose(
  network: Network,
  is_taken: [Bool],
  start: Int,
  is_start_required: Bool,
  max_steps: Int,
) -> Proposal {
  var search = Search {
    best_nodes: [start],
    best_score: network.scores[start],
    bundles: Bundles.new(network.scores.size),
    budget: Budget.new(max_steps),
  }

  root: Int? = if is_start_required { start } else { none }
  whole = Problem.of(network.scores, network.neighbors, is_taken, root)
  search.open_branches([whole], Int.max_value())
  while not search.budget.is_spent()
      and search.open.pop() is some(OpenBranch { branch, checkpoint }) {
    search.bundles.roll_back(checkpoint)
    search.split(branch)
  }

  var upper_bound = search.best_score
  for open in search.open { upper_bound = max(upper_bound, open.branch.upper_bound) }
  Proposal { nodes: search.best_nodes, score: search.best_score, upper_bound }
}

fn Search.split(edit self, take branch: Branch) {
  Branch { problem, upper_bound, pivot } = take branch
  if upper_bound <= @best_score { return }
  lacking = problem.without(pivot)
  @open_branches([lacking, problem.requiring(pivot)], upper_bound)
}

// Bounds the problems, and opens a branch for each part that may still beat the best so far.
fn Search.open_branches(edit self, take problems: List<Problem>, known_bound: Int) {
  var pending = problems.map(problem => (problem, known_bound)), branches = List<Branch>()
  while pending.pop() is some((problem, bound)) {
    for part in @parts_of(problem) {
      ascent = ascend(part, root_of(part, @budget.spent), edit @budget)
      upper_bound = min(bound, ascent.upper_bound)
      if upper_bound <= @best_score { continue }
      @try_trees(part, ascent)
      if upper_bound <= @best_score { continue }

      narrower = narrowed(part, ascent, @best_score)
      @budget.spend(3 * part.size())
      if not @budget.is_spent() and is_much_narrower(narrower, part) {
        pending.push((narrower, upper_bound))
      } else {
        branches.push(Branch { pivot: pivot_of(part, ascent), problem: narrower, upper_bound })
      }
    }
  }

  // The branch with the highest bound goes on top.
  branches.sort_by(branch => branch.upper_bound)
  for branch in take branches {
    @open.push(OpenBranch { branch, checkpoint: @bundles.checkpoint() })
  }
}

// Simplifies a problem, and returns the connected parts that still need a search.
fn Search.parts_of(edit self, take problem: Problem) -> List<Problem> {
  @budget.spend(problem.size())
  simplified = simplify(problem, edit @bundles)
  if simplified.best_lone_node is some(node) { @offer([node.bundle], node.score) }

  var parts = simplified.problem.parts_above(@best_score)
  for part in parts {
    if part.nodes is [node] { @offer([node.bundle], node.score) }
  }

  // A part with no goal can't beat the single node that the search started with.
  parts.retain(part => part.nodes.size > 1 and part.nodes.any(node => node.is_goal()))
  parts
}

// The arcs that the ascent charged in full are the likeliest to be in a best solution, so one tree
// keeps to those. An ascent that was cut short has few of them, so the other may use any arc.
fn Search.try_trees(edit self, problem: Problem, ascent: Ascent) {
  root = ascent.root_costs.find(0) else panic("some root has the highest bound")
  for is_guided in [true, false] {
    found = grow_solution(problem, root, edit @budget, (arc, node) => {
      if is_guided and ascent.exit_costs[arc] > 0 { none } else { problem.nodes[node].loss() }
    })

    if found is some(solution) {
      @offer(solution.nodes.map(node => problem.nodes[node].bundle), solution.score)
    }
  }
}

fn Search.offer(edit self, take bundles: List<Int>, score: Int) {
  if score <= @best_score { return }
  @best_nodes = @bundles.unpack(bundles)
  @best_score = score
}

// Each root gives a different bound and rules out different edges, so we vary the choice.
fn root_of(problem: Problem, turn: Int) -> Int? {
  var required = List<Int>()
  for at, node in problem.nodes {
    if node.is_required { required.push(at) }
  }

  if required.is_empty() { none } else { required[turn % required.size] }
}

// Whether another ascent is likely to pay for itself before we branch.
fn is_much_narrower(after: Problem, before: Problem) -> Bool {
  before.size() - after.size() > before.size() / 32
    or after.required_count() > before.required_count()
}

// With no root yet, we split on the likeliest one. Otherwise it's the node that the most fully
// charged arcs leave, since the bound leans on that junction most.
fn pivot_of(problem: Problem, ascent: Ascent) -> Int {
  is_rooted = problem.required_count() > 0
  ranks = List.filled_by(problem.nodes.size, at => {
    node = problem.nodes[at]
    exits = ascent.exit_costs[problem.links.first_edge(at)..problem.links.first_edge(at + 1)]
    if node.is_required { return (-1, 0) }
    if not is_rooted { return (Int(ascent.root_costs[at] == 0), node.score) }
    (Int(exits.count(cost => cost == 0)), node.loss())
  })

  ranks.find_max_by(rank => rank) else panic("a part has nodes")
}
