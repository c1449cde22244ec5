// The branch and bound for a patch whose cost is limited. Each branch splits a problem into the
// solutions that have some node and those that lack it.
//
// The branch with the highest bound goes first, so that the patch's bound falls as the steps go by.

import ../network { Network, has_rival_within }
import ./budget { Budget }
import ./capped { Capped, Pick, ceiling_holds }
import ./greedy { filled }
import ./knapsack { best_fit }
import ./prices { Haggle, first_price }
import ./ruin { excluded_or_ruinous }
import ./scout { scout }
import ./search { Proposal, is_highest, wrong_proposal }
import ./trees { Solution, are_below }

// The most prices that are tried on one visit to a branch.
const max_rounds = 12

// A patch is polished while it gets better, up to this many times, and each has this many steps for
// each node and arc around it.
const max_polishes = 4
const polish_effort = 1000

type Search {
  node_count: Size,
  // In the caller's numbers.
  best: Solution,
  budget: Budget,
  // Every solution that beats the best so far is in one of these branches.
  open: Heap<Branch> = Heap(),
}

// The price and the effort are what the branch's bound starts from.
data Branch { capped: Capped, upper_bound: Int, price: F64, effort: Int = 0 }

// Searches the nodes that aren't excluded, each of which has to fit by itself. The best so far
// starts as the node that must be included, or else as `highest`, the free node with the highest
// score.
pub fn propose(
  network: Network,
  is_excluded: [Bool],
  must_include: Int?,
  highest: Int,
  max_cost: Int,
  max_steps: Int,
) -> Proposal {
  require is_excluded.size == network.scores.size,
    0 <= (must_include else highest) < network.scores.size
  require network.costs[must_include else highest] <= max_cost
  claim are_below(result.nodes, network.scores.size)
  claim if must_include is not none or is_highest(network.scores, is_excluded, highest) {
    not has_rival_within(network, is_excluded, must_include, max_cost, result.upper_bound)
  }

  claim result.score >= network.scores[must_include else highest]
  claim if must_include is none and network.scores[highest] <= 0 { result.nodes == [highest] }
  claim never panics except [wrong_proposal, "deep recursion"]
  claim terminates

  start = must_include else highest
  start_score = network.scores[start]

  // With nothing to gain and nothing required, the answer is one node, whatever the limit.
  if must_include is none and start_score <= 0 {
    return search.propose(network, is_excluded, none, highest, max_steps)
  }

  best = Solution { nodes: [start], score: start_score }
  var state = Search { node_count: is_excluded.size, best, budget: Budget.new(max_steps) }
  is_set_aside = excluded_or_ruinous(network, is_excluded, start)

  // Each part is searched at its own price, since one that suits a rich part may hide a hot spot in
  // another.
  parts = Capped.parts_of(network, is_set_aside, must_include, max_cost, start_score)
  for at, part in parts {
    invariant state.is_in_range(),
      state.node_count == is_excluded.size,
      state.best.score >= start_score
    invariant every floor: Int {
      if floor >= state.best.score and any i in 0..at { parts[i].beats(floor) } {
        state.is_open(floor)
      }
    }

    price = state.start(part) else continue
    state.survey(part, price)
  }

  state.run()

  var upper_bound = state.best.score
  for at, branch in state.open.unordered() {
    invariant upper_bound >= state.best.score,
      every i in 0..at { state.open.items()[i].upper_bound <= upper_bound }

    upper_bound = max(upper_bound, branch.upper_bound)
  }

  Proposal { nodes: state.best.nodes, score: state.best.score, upper_bound }
}

// Opens a problem's first branches, and returns their price. It's none if there's nothing to gain.
fn Search.start(edit self, take capped: Capped) -> ignorable F64? {
  proved require @is_in_range(), are_below(capped.names, @node_count)
  claim @is_in_range(), @is_after(old self)
  claim every floor: Int {
    if floor >= @best.score and ((old capped).beats(floor) or (old self).is_open(floor)) {
      @is_open(floor)
    }
  }

  claim never panics except [wrong_proposal, "deep recursion"]
  claim terminates

  proof ceiling_holds(capped)
  if capped.problem.ceiling() <= @best.score { return none }
  @explore(Branch { upper_bound: capped.problem.ceiling(), price: first_price(capped), capped })
}

// A price picks the gains that pay best in the long run, which may be too far off for the limit. So
// this looks for patches in other ways, starting with a tree that reaches every gain.
fn Search.survey(edit self, part: Capped, price: F64) {
  proved require @is_in_range(), are_below(part.names, @node_count)
  claim @is_in_range(), @is_after(old self), identical(@open, old @open)
  claim never panics except [wrong_proposal, "deep recursion"]
  claim terminates

  near = part.within_reach() else return
  @offer_best_fit(near, prices.join_every_gain(near, price, edit @budget), price)
  @polish(part, @best.nodes)

  // The best so far may have spent so much on its walk that poorer gains, if nearer, would beat it.
  par = prices.par_price(near, @best.score)
  if par < price {
    joined = @offer_best_fit(near, prices.join_every_gain(near, par, edit @budget), par)
    @polish(part, joined)
  }

  // A tree's way to one hot spot may wind through the others, so this goes straight to each.
  scouted = scout(near, price, @best.score, edit @budget)
  @offer(near, near.pick(scouted))
  fitted = @offer_best_fit(near, scouted, price)
  @polish(part, fitted)
}

// A short search of a patch's surroundings finds the price that suits them, and can afford many
// more branches than one of the whole part. The patch is in the caller's numbers.
fn Search.polish(edit self, part: Capped, take patch: List<Int>) {
  proved require @is_in_range(), are_below(part.names, @node_count)
  claim @is_in_range(), @is_after(old self), identical(@open, old @open)
  claim never panics except [wrong_proposal, "deep recursion"]
  claim terminates

  for _ in 0..max_polishes {
    if patch.is_empty() or @budget.is_spent() { return }
    core = part.around(patch, edit @budget) else return
    steps = @budget.allow(polish_effort, core.problem.size(), share: 4)
    var local = Search { node_count: @node_count, best: @best, budget: Budget.new(steps) }
    local.start(core)
    local.run()
    @budget.spend(local.budget.spent)
    if local.best.score <= @best.score { return }
    @best = local.best
    patch = @best.nodes
  }
}

fn Search.run(edit self) {
  proved require @is_in_range()
  claim @is_in_range(), @is_after(old self)
  claim every floor: Int {
    if floor >= @best.score and (old self).is_open(floor) { @is_open(floor) }
  }

  claim never panics except [wrong_proposal, "deep recursion"]
  claim terminates

  while not @budget.is_spent() and @open.pop(is_higher) is some(branch) {
    // Whatever could still beat the best so far is under the bound of an open branch.
    invariant every floor: Int {
      if floor >= @best.score and (old self).is_open(floor) { @is_open(floor) }
    }

    invariant @is_in_range(), @is_after(old self)
    decreases (@budget.left(), @open.size)

    if branch.upper_bound > @best.score { @explore(branch) }
  }
}

fn is_higher(a: Branch, b: Branch) -> Bool { a.upper_bound > b.upper_bound }

// Bounds a branch. If it may still beat the best so far, this splits it and returns its price.
fn Search.explore(edit self, branch: Branch) -> ignorable F64? {
  proved require @is_in_range(), are_below(branch.capped.names, @node_count)
  claim @is_in_range(), @is_after(old self)
  claim @budget.left() < (old @budget).left() or @budget.left() == 0
  claim every floor: Int {
    if floor >= @best.score and (branch.covers(floor) or (old self).is_open(floor)) {
      @is_open(floor)
    }
  }

  claim never panics except [wrong_proposal, "deep recursion"]
  claim terminates

  @budget.spend(4 * branch.capped.problem.size())
  capped = try branch.capped.within_reach()
  proof ceiling_holds(capped)
  var narrower = Branch {
    ..branch,
    upper_bound: min(branch.upper_bound, capped.problem.ceiling()),
    capped,
  }

  haggle = @tighten(edit narrower)
  if narrower.upper_bound <= @best.score { return none }
  if haggle.needs_more_effort(@best.score) {
    narrower.effort = max(narrower.effort.saturating_mul(5), 100)
    @add(narrower)
  } else if haggle.pivot(narrower.capped) is some(pivot) {
    @split(narrower, pivot)
  } else {
    // Every node is required and within reach, so together they're the one solution.
    @best = Solution { nodes: narrower.capped.names, score: narrower.capped.problem.ceiling() }
    return none
  }

  haggle.best_price
}

// Lowers a branch's bound by trying one price after another, and offers what those pick.
fn Search.tighten(edit self, edit branch: Branch) -> Haggle {
  proved require @is_in_range(), are_below(branch.capped.names, @node_count)
  claim @is_in_range(), @is_after(old self), identical(@open, old @open)
  claim identical(branch.capped, old branch.capped), branch.upper_bound <= old branch.upper_bound
  claim result.is_within(branch.capped.costs.size)
  claim every floor: Int {
    if floor >= @best.score and (old branch).covers(floor) { branch.covers(floor) }
  }

  claim never panics except [wrong_proposal, "deep recursion"]
  claim terminates

  var haggle = Haggle.new(branch.price)
  for _ in 0..max_rounds {
    invariant haggle.is_within(branch.capped.costs.size),
      branch.upper_bound <= old branch.upper_bound

    if branch.upper_bound <= @best.score or haggle.is_settled { break }
    quote = prices.quote(branch.capped, haggle.price, branch.effort, edit @budget)
    @offer(branch.capped, quote.pick)
    branch.upper_bound = Int(min(max(quote.upper_bound, @best.score), branch.upper_bound))
    haggle.note(quote, branch.capped.room, @best.score)
    if branch.effort == 0 and quote.stalling_hub(branch.capped) is some(hub) {
      haggle.note_hub(hub, quote, @budget)
    }
  }

  branch.price = haggle.best_price
  if branch.upper_bound <= @best.score { return haggle }
  if haggle.over is some(pick) { @offer_best_fit(branch.capped, pick.nodes, branch.price) }
  if haggle.under is some(pick) {
    @offer_best_fit(branch.capped, pick.nodes, branch.price)

    // The best fit is rough where thousands of gains hang from one hub.
    @offer(branch.capped, branch.capped.pick(filled(branch.capped, pick.nodes, edit @budget)))
  }

  haggle
}

fn Search.split(edit self, take branch: Branch, pivot: Int) {
  proved require @is_in_range(), are_below(branch.capped.names, @node_count)
  proved require 0 <= pivot < branch.capped.costs.size
  claim @is_in_range(), identical(self, Search { ..old self, open: @open })
  claim every floor: Int {
    if (old branch).covers(floor) or (old self).is_open(floor) { @is_open(floor) }
  }

  claim never panics
  claim terminates

  Branch { capped, upper_bound, price, effort: _ } = take branch
  @add(Branch { capped: capped.without(pivot), upper_bound, price })
  if capped.requiring(pivot) is some(having) { @add(Branch { capped: having, upper_bound, price }) }
}

fn Search.add(edit self, take branch: Branch) {
  proved require @is_in_range(), are_below(branch.capped.names, @node_count)
  claim @is_in_range(), identical(self, Search { ..old self, open: @open })
  claim every floor: Int {
    if (old branch).covers(floor) or (old self).is_open(floor) { @is_open(floor) }
  }

  claim never panics
  claim terminates

  @open.push(branch, is_higher)
}

// Returns what it offered, in the caller's numbers.
fn Search.offer_best_fit(
  edit self,
  capped: Capped,
  nodes: [Int],
  price: F64,
) -> ignorable List<Int> {
  proved require @is_in_range(), are_below(capped.names, @node_count)
  proved require are_below(nodes, capped.costs.size)
  claim @is_in_range(), @is_after(old self), identical(@open, old @open)
  claim never panics except [wrong_proposal]
  claim terminates

  fitted = best_fit(capped, nodes, price, edit @budget)
  @offer(capped, capped.pick(fitted))
  fitted.map(node => capped.names[node])
}

fn Search.offer(edit self, capped: Capped, pick: Pick) {
  proved require @is_in_range(), are_below(capped.names, @node_count)
  proved require are_below(pick.nodes, capped.costs.size)
  claim @is_in_range(), @is_after(old self), identical(@open, old @open)
  claim never panics except [wrong_proposal]
  claim terminates

  if pick.nodes.is_empty() or pick.cost > capped.room or pick.score <= @best.score { return }
  score = Int.of(pick.score) else wrong_proposal()
  @best = Solution { nodes: pick.nodes.map(node => capped.names[node]), score }
}

// The claims are written in these terms.

spec fn Branch.covers(self, floor: Int) -> Bool { @capped.beats(floor) and floor < @upper_bound }

spec fn Search.is_open(self, floor: Int) -> Bool {
  any branch in @open.items() { branch.covers(floor) }
}

spec fn Search.is_in_range(self) -> Bool {
  are_below(@best.nodes, @node_count)
    and every branch in @open.items() { are_below(branch.capped.names, @node_count) }
}

spec fn Search.is_after(self, earlier: Search) -> Bool {
  @node_count == earlier.node_count
    and @best.score >= earlier.best.score
    and @budget.is_after(earlier.budget)
}
