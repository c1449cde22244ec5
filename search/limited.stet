// The branch and bound for a patch whose cost is limited. Each branch splits a problem into the
// solutions that have some node and those that lack it.
//
// The branch with the highest bound goes first, so that the patch's bound falls as the steps go by.

import ../network { Network }
import ./budget { Budget }
import ./capped { Capped, Pick }
import ./knapsack { best_fit }
import ./prices { Haggle, first_price }
import ./search { Proposal, wrong_proposal }
import ./trees { Solution }

// The most prices that are tried on one visit to a branch.
const max_rounds = 12

// A patch is polished while it gets better, up to this many times, and each has this many steps for
// each node and arc around it.
const max_polishes = 4
const polish_effort = 1000

type Search {
  // In the caller's numbers.
  best: Solution,
  budget: Budget,
  // Every solution that beats the best so far is in one of these branches.
  open: Heap<Branch> = Heap(),
}

// The price and the effort are what the branch's bound starts from.
data Branch { capped: Capped, upper_bound: Int, price: F64, effort: Int = 0 }

// Searches the nodes that aren't taken, each of which has to fit by itself. `start` is the node
// that has to be included, if `is_start_required`, and otherwise the one with the highest score.
pub fn propose(
  network: Network,
  is_taken: [Bool],
  start: Int,
  is_start_required: Bool,
  max_cost: Int,
  max_steps: Int,
) -> Proposal {
  // With nothing to gain and nothing required, the answer is one node, whatever the limit.
  start_score = network.scores[start]
  if not is_start_required and start_score <= 0 {
    return search.propose(network, is_taken, start, false, max_steps)
  }

  best = Solution { nodes: [start], score: start_score }
  var state = Search { best, budget: Budget.new(max_steps) }
  root: Int? = if is_start_required { start } else { none }
  whole = Capped.of(network, is_taken, root, max_cost)
  state.start(whole)
  if state.open.peek()?.price is some(price) {
    state.survey(whole, price)
    state.polish(whole)
  }

  state.run()

  var upper_bound = state.best.score
  for branch in state.open.unordered() { upper_bound = max(upper_bound, branch.upper_bound) }
  Proposal { nodes: state.best.nodes, score: state.best.score, upper_bound }
}

fn Search.start(edit self, take capped: Capped) {
  @explore(Branch { upper_bound: capped.problem.ceiling(), price: first_price(capped), capped })
}

// A price picks the gains that pay best in the long run, which may be too far off for the limit. So
// this looks through a tree that reaches every gain.
fn Search.survey(edit self, whole: Capped, price: F64) {
  capped = whole.within_reach() else return
  @offer_best_fit(capped, prices.join_every_gain(capped, price, edit @budget), price)
}

// A short search of the best patch's surroundings finds the price that suits them, and can afford
// many more branches than one of the whole network.
fn Search.polish(edit self, whole: Capped) {
  for _ in 0..max_polishes {
    if @budget.is_spent() { return }
    core = whole.around(@best.nodes, edit @budget) else return
    steps = @budget.allow(polish_effort, core.problem.size(), share: 4)
    var local = Search { best: @best, budget: Budget.new(steps) }
    local.start(core)
    local.run()
    @budget.spend(local.budget.spent)
    if local.best.score <= @best.score { return }
    @best = local.best
  }
}

fn Search.run(edit self) {
  while not @budget.is_spent() and @open.pop(is_higher) is some(branch) {
    decreases (@budget.left(), @open.size)

    if branch.upper_bound > @best.score { @explore(branch) }
  }
}

fn is_higher(a: Branch, b: Branch) -> Bool { a.upper_bound > b.upper_bound }

// Bounds a branch, and splits it if it may still beat the best so far.
fn Search.explore(edit self, take branch: Branch) {
  @budget.spend(4 * branch.capped.problem.size())
  capped = branch.capped.within_reach() else return
  var upper_bound = min(branch.upper_bound, capped.problem.ceiling())
  if upper_bound <= @best.score { return }

  var haggle = Haggle.new(branch.price)
  for _ in 0..max_rounds {
    quote = prices.quote(capped, haggle.price, branch.effort, edit @budget)
    @offer(capped, quote.pick)
    if min(quote.upper_bound, upper_bound) <= @best.score { return }
    upper_bound = Int(min(quote.upper_bound, upper_bound))
    haggle.note(quote, capped.room, @best.score)
    if haggle.is_settled { break }
  }

  price = haggle.best_price
  if haggle.over is some(pick) { @offer_best_fit(capped, pick.nodes, price) }
  if haggle.under is some(pick) { @offer_best_fit(capped, pick.nodes, price) }
  if upper_bound <= @best.score { return }
  if haggle.needs_more_effort(@best.score) {
    effort = max(branch.effort.saturating_mul(5), 100)
    @open.push(Branch { capped, upper_bound, price, effort }, is_higher)
    return
  }

  pivot = haggle.pivot(capped) else {
    @offer(capped, capped.pick(List.filled_by(capped.costs.size, node => node)))
    return
  }

  @open.push(Branch { capped: capped.without(pivot), upper_bound, price }, is_higher)
  if capped.requiring(pivot) is some(having) {
    @open.push(Branch { capped: having, upper_bound, price }, is_higher)
  }
}

fn Search.offer_best_fit(edit self, capped: Capped, nodes: [Int], price: F64) {
  fitted = best_fit(capped, nodes, price, edit @budget)
  @offer(capped, capped.pick(fitted))
}

fn Search.offer(edit self, capped: Capped, pick: Pick) {
  if pick.nodes.is_empty() or pick.cost > capped.room or pick.score <= @best.score { return }
  score = Int.of(pick.score) else wrong_proposal()
  @best = Solution { nodes: pick.nodes.map(node => capped.names[node]), score }
}
