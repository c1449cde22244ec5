// The branch and bound for a patch whose cost is limited. Each branch splits a problem into the
// solutions that have some node and those that lack it.
//
// The branch with the highest bound goes first, so that the patch's bound falls as the steps go by.

import ../network { Network }
import ./budget { Budget }
import ./capped { Capped, Pick }
import ./knapsack { best_fit }
import ./prices { Haggle, first_price }
import ./search { Proposal, wrong_proposal }
import ./trees { Solution }

// The most prices that are tried on one visit to a branch.
const max_rounds = 12

// A branch is split once its bound has had this many steps for each node and arc.
const max_effort = 1000

type Search {
  // In the caller's numbers.
  best: Solution,
  budget: Budget,
  // Every solution that beats the best so far is in one of these branches.
  open: Heap<Branch> = Heap(),
}

// The price and the effort are what the branch's bound starts from.
data Branch { capped: Capped, upper_bound: Int, price: F64, effort: Int = 0 }

// Searches the nodes that aren't taken, each of which has to fit by itself. `start` is the node
// that has to be included, if `is_start_required`, and otherwise the one with the highest score.
pub fn propose(
  network: Network,
  is_taken: [Bool],
  start: Int,
  is_start_required: Bool,
  max_cost: Int,
  max_steps: Int,
) -> Proposal {
  // With nothing to gain and nothing required, the answer is one node, whatever the limit.
  start_score = network.scores[start]
  if not is_start_required and start_score <= 0 {
    return search.propose(network, is_taken, start, false, max_steps)
  }

  best = Solution { nodes: [start], score: start_score }
  var state = Search { best, budget: Budget.new(max_steps) }
  root: Int? = if is_start_required { start } else { none }
  state.run(Capped.of(network, is_taken, root, max_cost))

  var upper_bound = state.best.score
  for branch in state.open.unordered() { upper_bound = max(upper_bound, branch.upper_bound) }
  Proposal { nodes: state.best.nodes, score: state.best.score, upper_bound }
}

fn Search.run(edit self, take capped: Capped) {
  @explore(Branch { upper_bound: capped.problem.ceiling(), price: first_price(capped), capped })
  while not @budget.is_spent() and @open.pop(is_higher) is some(branch) {
    decreases (@budget.left(), @open.size)

    if branch.upper_bound > @best.score { @explore(branch) }
  }
}

fn is_higher(a: Branch, b: Branch) -> Bool { a.upper_bound > b.upper_bound }

// Bounds a branch, and splits it if it may still beat the best so far.
fn Search.explore(edit self, take branch: Branch) {
  @budget.spend(4 * branch.capped.problem.size())
  capped = branch.capped.within_reach() else return
  var upper_bound = min(branch.upper_bound, capped.problem.ceiling())
  if upper_bound <= @best.score { return }

  var haggle = Haggle.new(branch.price)
  for _ in 0..max_rounds {
    quote = prices.quote(capped, haggle.price, branch.effort, edit @budget)
    @offer(capped, quote.pick)
    if min(quote.upper_bound, upper_bound) <= @best.score { return }
    upper_bound = Int(min(quote.upper_bound, upper_bound))
    haggle.note(quote, capped.room, @best.score)
    if haggle.is_settled { break }
  }

  price = haggle.best_price
  for side in [haggle.over, haggle.under] {
    if side is some(pick) {
      @offer(capped, capped.pick(best_fit(capped, pick.nodes, price, edit @budget)))
    }
  }

  if upper_bound <= @best.score { return }
  if haggle.needs_more_effort(@best.score) and branch.effort < max_effort {
    @open.push(Branch { capped, upper_bound, price, effort: 4 * branch.effort + 100 }, is_higher)
    return
  }

  pivot = haggle.pivot(capped) else {
    @offer(capped, capped.pick(List.filled_by(capped.costs.size, node => node)))
    return
  }

  @open.push(Branch { capped: capped.without(pivot), upper_bound, price }, is_higher)
  if capped.requiring(pivot) is some(having) {
    @open.push(Branch { capped: having, upper_bound, price }, is_higher)
  }
}

fn Search.offer(edit self, capped: Capped, pick: Pick) {
  if pick.nodes.is_empty() or pick.cost > capped.room or pick.score <= @best.score { return }
  score = Int.of(pick.score) else wrong_proposal()
  @best = Solution { nodes: pick.nodes.map(node => capped.names[node]), score }
}
