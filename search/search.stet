// The branch and bound. Each branch splits a problem into the solutions that have some node and
// those that lack it, and a problem is dropped once its bound can't beat the best patch so far.
//
// It goes depth first, so it only holds the problems that lie beside one line of choices.

import ../network { Network }
import ./ascent { Ascent, ascend }
import ./budget { Budget }
import ./bundles { Bundles }
import ./choices { is_much_narrower, pivot_of, root_of }
import ./narrow { narrowed }
import ./problem { Problem }
import ./simplify { simplify }
import ./trees { Solution, grow_solution }

// The steps that a blend may take, for each of its nodes and arcs.
const blend_effort = 40

pub data Proposal { nodes: List<Int>, score: Int, upper_bound: Int }

type Search {
  best: Solution,
  bundles: Bundles,
  budget: Budget,
  // A blend is a search of its own, which starts no further ones.
  is_blend: Bool = false,
  // Every solution that beats the best so far is matched or beaten by one in these branches.
  open: List<OpenBranch> = [],
}

// A problem that has been bounded and narrowed, and the node to split it on.
data Branch { problem: Problem, upper_bound: Int, pivot: Int }

// Bundles that were made after the checkpoint are of no more use once this branch has its turn.
data OpenBranch { branch: Branch, checkpoint: Size }

// Searches the nodes that aren't taken. `start` is the node that has to be included, if
// `is_start_required`, and otherwise the free node with the highest score.
pub fn propose(
  network: Network,
  is_taken: [Bool],
  start: Int,
  is_start_required: Bool,
  max_steps: Int,
) -> Proposal {
  proved require 0 <= start < network.scores.size
  claim result.score >= network.scores[start]
  claim if not is_start_required and network.scores[start] <= 0 { result.nodes == [start] }

  // With nothing to gain and nothing required, every further node only takes away.
  start_score = network.scores[start]
  if not is_start_required and start_score <= 0 {
    return Proposal { nodes: [start], score: start_score, upper_bound: start_score }
  }

  var search = Search {
    best: Solution { nodes: [start], score: start_score },
    bundles: Bundles.new(network.scores.size),
    budget: Budget.new(max_steps),
  }

  root: Int? = if is_start_required { start } else { none }
  search.run(Problem.of(network, is_taken, root))

  var upper_bound = search.best.score
  for open in search.open { upper_bound = max(upper_bound, open.branch.upper_bound) }
  Solution { nodes, score } = trimmed(network, search.best.nodes, root)
  Proposal { nodes, score: max(score, search.best.score), upper_bound }
}

// Merging sweeps up nodes that score 0, which would bury a hot spot in its neutral surroundings. So
// this joins the solution's goals again, by as few of its other nodes as it readily can.
fn trimmed(network: Network, nodes: [Int], root: Int?) -> Solution {
  var is_outside = List.filled(network.scores.size, true), budget = Budget.new(0)
  for node in nodes { is_outside[node] = false }
  problem = Problem.of(network, is_outside, root)
  start = problem.nodes.find_max_by(node => (node.is_required, node.score))
    else panic("a solution has nodes")
  tree =
    grow_solution(problem, start, edit budget, (_, node) => Int(not problem.nodes[node].is_goal()))
  solution = tree else panic("a solution is connected")
  Solution { nodes: solution.nodes.map(node => problem.nodes[node].bundle), score: solution.score }
}

// allow(may-not-terminate): only a blend calls this again, and a blend starts no others.
fn Search.run(edit self, take problem: Problem) {
  claim @best.score >= old @best.score

  @open_branches([problem], Int.max_value())
  while not @budget.is_spent() and @open.pop() is some(OpenBranch { branch, checkpoint }) {
    @bundles.roll_back(checkpoint)
    @split(branch)
  }
}

fn Search.split(edit self, take branch: Branch) {
  Branch { problem, upper_bound, pivot } = take branch
  if upper_bound <= @best.score { return }
  lacking = problem.without(pivot)
  @open_branches([lacking, problem.requiring(pivot)], upper_bound)
}

// Bounds the problems, and opens a branch for each part that may still beat the best so far. Every
// part gets one look even if the budget is spent, so that none is left without a bound.
fn Search.open_branches(edit self, take problems: List<Problem>, known_bound: Int) {
  claim @best.score >= old @best.score

  var pending = problems.map(problem => (problem, known_bound)), branches = List<Branch>()
  while pending.pop() is some((problem, bound)) {
    var parts = @parts_of(problem)
    for edit part in parts {
      ascent = ascend(part, root_of(part, @budget.spent), edit @budget)
      upper_bound = min(bound, ascent.upper_bound)
      if upper_bound > @best.score { @look_for_solution(edit part, ascent) }
      if upper_bound <= @best.score { continue }

      narrower = narrowed(part, ascent, @best.score)
      @budget.spend(3 * part.size())
      if not @budget.is_spent() and is_much_narrower(narrower, part) {
        pending.push((narrower, upper_bound))
      } else {
        branches.push(Branch { problem: narrower, upper_bound, pivot: pivot_of(part, ascent) })
      }
    }
  }

  // The branch with the highest bound goes on top.
  branches.sort_by(branch => branch.upper_bound)
  for branch in take branches {
    @open.push(OpenBranch { branch, checkpoint: @bundles.checkpoint() })
  }
}

// Simplifies a problem, and returns the connected parts that still need a search, richest first.
fn Search.parts_of(edit self, take problem: Problem) -> List<Problem> {
  @budget.spend(problem.size())
  simplified = simplify(problem, edit @bundles)
  if simplified.best_lone_node is some(node) { @offer([node.bundle], node.score) }

  var parts = simplified.problem.parts_above(@best.score)
  parts.sort_by_int(part => -part.ceiling())
  for part in parts {
    if part.nodes is [node] { @offer([node.bundle], node.score) }
  }

  // A part with no goal can't beat the single node that the search started with.
  parts.retain(part => part.nodes.size > 1 and part.nodes.any(node => node.is_goal()))
  parts
}

// The arcs that an ascent charged in full are the likeliest to be in a best solution, so the tree
// keeps to those. An ascent that was cut short has too few of them.
fn Search.look_for_solution(edit self, edit problem: Problem, ascent: Ascent) {
  claim @best.score >= old @best.score

  root = ascent.root_costs.find(0) else panic("some root has the highest bound")
  tree = grow_solution(problem, root, edit @budget, (arc, node) => {
    if ascent.is_complete and ascent.exit_costs[arc] > 0 {
      none
    } else {
      problem.nodes[node].loss()
    }
  })

  var solution = tree else return
  if not @is_blend and not @budget.is_spent() { solution = @blend(problem, solution) }
  problem.favor(solution.nodes)
  @offer(solution.nodes.map(node => problem.nodes[node].bundle), solution.score)
}

// Two good solutions each go wrong in different places, so a short search among just their nodes
// usually beats both.
fn Search.blend(edit self, problem: Problem, take solution: Solution) -> Solution {
  var is_kept = problem.nodes.map(node => node.is_favored or node.is_goal())
  for node in solution.nodes { is_kept[node] = true }
  core = problem.restricted(is_kept)
  var search = Search {
    best: solution,
    bundles: Bundles.new(problem.nodes.size),
    budget: Budget.new(blend_effort * core.size()),
    is_blend: true,
  }

  search.run(core)
  @budget.spend(search.budget.spent)
  search.best
}

fn Search.offer(edit self, take bundles: List<Int>, score: Int) {
  if score > @best.score { @best = Solution { nodes: @bundles.unpack(bundles), score } }
}
