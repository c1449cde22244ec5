// The branch and bound for a patch whose cost is limited. Each branch splits a problem into the
// solutions that have some node and those that lack it.
//
// The branch with the highest bound goes first, so that the patch's bound falls as the steps go by.

import ../network { Network, has_rival_within }
import ../rules { are_below }
import ./best { Best }
import ./budget { Budget }
import ./capped { Capped, ceiling_holds }
import ./greedy { filled }
import ./prices { Haggle, first_price }
import ./ruin { excluded_or_ruinous }
import ./search { Proposal, is_highest, wrong_proposal }
import ./survey { survey }

// The most prices that are tried on one visit to a branch.
const max_rounds = 12

// The steps that a visit is charged for each node and arc. Finding what's within reach, choosing a
// pivot and making two branches count no steps of their own.
const visit_effort = 4

// A branch's quotes start with only their first round. If that's what leaves its bound loose, they
// get this many steps for each node and arc, and then this many times more on each visit. Growing
// so fast keeps the earlier visits cheap beside the last.
const first_quote_effort = 100
const quote_effort_growth = 5

type Search {
  best: Best,
  budget: Budget,
  // Every solution that beats the best so far is in one of these branches.
  open: Heap<Branch> = Heap(),
}

// The price and the effort are what the branch's bound starts from.
data Branch { capped: Capped, upper_bound: Int, price: F64, effort: Int = 0 }

// Searches the nodes that aren't excluded, each of which has to fit by itself. The best so far
// starts as the node that must be included, or else as `highest`, the free node with the highest
// score.
pub fn propose(
  network: Network,
  is_excluded: [Bool],
  must_include: Int?,
  highest: Int,
  max_cost: Int,
  max_steps: Int,
) -> Proposal {
  require is_excluded.size == network.scores.size,
    0 <= (must_include else highest) < network.scores.size
  require network.costs[must_include else highest] <= max_cost
  claim are_below(result.nodes, network.scores.size)
  claim if must_include is not none or is_highest(network.scores, is_excluded, highest) {
    not has_rival_within(network, is_excluded, must_include, max_cost, result.upper_bound)
  }

  claim result.score >= network.scores[must_include else highest]
  claim if must_include is none and network.scores[highest] <= 0 { result.nodes == [highest] }
  claim never panics except [wrong_proposal, "deep recursion"]
  claim terminates

  start = must_include else highest
  start_score = network.scores[start]

  // With nothing to gain and nothing required, the answer is one node, whatever the limit.
  if must_include is none and start_score <= 0 {
    return search.propose(network, is_excluded, none, highest, max_steps)
  }

  var state = Search { best: Best.lone(network.scores, start), budget: Budget.new(max_steps) }
  is_set_aside = excluded_or_ruinous(network, is_excluded, start)

  // Each part is searched at its own price, since one that suits a rich part may hide a hot spot in
  // another.
  parts = Capped.parts_of(network, is_set_aside, must_include, max_cost, start_score)
  for at, part in parts {
    invariant state.is_in_range(),
      state.best.node_count == is_excluded.size,
      state.best.score >= start_score
    invariant every floor: Int {
      if floor >= state.best.score and any i in 0..at { parts[i].beats(floor) } {
        state.is_open(floor)
      }
    }

    price = state.start(part) else continue
    survey(part, price, edit state.best, edit state.budget)
  }

  state.run()

  var upper_bound = state.best.score
  for at, branch in state.open.unordered() {
    invariant upper_bound >= state.best.score,
      every i in 0..at { state.open.items()[i].upper_bound <= upper_bound }

    upper_bound = max(upper_bound, branch.upper_bound)
  }

  Proposal { nodes: state.best.nodes.numbers, score: state.best.score, upper_bound }
}

// Searches a problem only for a better patch, in steps of its own, and keeps no bound.
internal fn improve(take capped: Capped, edit best: Best, max_steps: Int, edit budget: Budget) {
  proved require are_below(capped.names, best.node_count)
  claim best.is_after(old best), budget.is_after(old budget)
  claim never panics except [wrong_proposal, "deep recursion"]
  claim terminates

  var state = Search { best, budget: Budget.new(max_steps) }
  state.start(capped)
  state.run()
  budget.spend(state.budget.spent)
  best = state.best
}

// Opens a problem's first branches, and returns their price. It's none if there's nothing to gain.
fn Search.start(edit self, take capped: Capped) -> ignorable F64? {
  proved require @is_in_range(), are_below(capped.names, @best.node_count)
  claim @is_in_range(), @is_after(old self)
  claim every floor: Int {
    if floor >= @best.score and ((old capped).beats(floor) or (old self).is_open(floor)) {
      @is_open(floor)
    }
  }

  claim never panics except [wrong_proposal, "deep recursion"]
  claim terminates

  proof ceiling_holds(capped)
  if capped.problem.ceiling() <= @best.score { return none }
  @explore(Branch { upper_bound: capped.problem.ceiling(), price: first_price(capped), capped })
}

fn Search.run(edit self) {
  proved require @is_in_range()
  claim @is_in_range(), @is_after(old self)
  claim every floor: Int {
    if floor >= @best.score and (old self).is_open(floor) { @is_open(floor) }
  }

  claim never panics except [wrong_proposal, "deep recursion"]
  claim terminates

  while not @budget.is_spent() and @open.pop(is_higher) is some(branch) {
    // Whatever could still beat the best so far is under the bound of an open branch.
    invariant every floor: Int {
      if floor >= @best.score and (old self).is_open(floor) { @is_open(floor) }
    }

    invariant @is_in_range(), @is_after(old self)
    decreases (@budget.left(), @open.size)

    if branch.upper_bound > @best.score { @explore(branch) }
  }
}

fn is_higher(a: Branch, b: Branch) -> Bool { a.upper_bound > b.upper_bound }

// Bounds a branch. If it may still beat the best so far, this splits it and returns its price.
fn Search.explore(edit self, branch: Branch) -> ignorable F64? {
  proved require @is_in_range(), are_below(branch.capped.names, @best.node_count)
  claim @is_in_range(), @is_after(old self)
  claim @budget.left() < (old @budget).left() or @budget.left() == 0
  claim every floor: Int {
    if floor >= @best.score and (branch.covers(floor) or (old self).is_open(floor)) {
      @is_open(floor)
    }
  }

  claim never panics except [wrong_proposal, "deep recursion"]
  claim terminates

  @budget.spend(visit_effort * branch.capped.problem.size())
  capped = try branch.capped.within_reach()
  proof ceiling_holds(capped)
  var narrower = Branch {
    ..branch,
    upper_bound: min(branch.upper_bound, capped.problem.ceiling()),
    capped,
  }

  haggle = @tighten(edit narrower)
  if narrower.upper_bound <= @best.score { return none }
  if haggle.needs_more_effort(@best.score) {
    narrower.effort = max(narrower.effort.saturating_mul(quote_effort_growth), first_quote_effort)
    @add(narrower)
  } else if haggle.pivot(narrower.capped) is some(pivot) {
    @split(narrower, pivot)
  } else {
    @best.offer_whole(narrower.capped)
    return none
  }

  haggle.best_price
}

// Lowers a branch's bound by trying one price after another, and offers what those pick.
fn Search.tighten(edit self, edit branch: Branch) -> Haggle {
  proved require @is_in_range(), are_below(branch.capped.names, @best.node_count)
  claim @is_in_range(), @is_after(old self), identical(@open, old @open)
  claim identical(branch.capped, old branch.capped), branch.upper_bound <= old branch.upper_bound
  claim result.is_within(branch.capped.costs.size)
  claim every floor: Int {
    if floor >= @best.score and (old branch).covers(floor) { branch.covers(floor) }
  }

  claim never panics except [wrong_proposal, "deep recursion"]
  claim terminates

  var haggle = Haggle.new(branch.price)
  for _ in 0..max_rounds {
    invariant haggle.is_within(branch.capped.costs.size),
      branch.upper_bound <= old branch.upper_bound

    if branch.upper_bound <= @best.score or haggle.is_settled { break }
    quote = prices.quote(branch.capped, haggle.price, branch.effort, edit @budget)
    @best.offer(branch.capped, quote.pick)
    branch.upper_bound = Int(min(max(quote.upper_bound, @best.score), branch.upper_bound))
    haggle.note(quote, branch.capped.room, @best.score)
    if branch.effort == 0 and quote.stalling_hub(branch.capped) is some(hub) {
      haggle.note_hub(hub, quote, @budget)
    }
  }

  branch.price = haggle.best_price
  if branch.upper_bound <= @best.score { return haggle }
  if haggle.over is some(pick) {
    @best.offer_best_fit(branch.capped, pick.nodes, branch.price, edit @budget)
  }

  if haggle.under is some(pick) {
    @best.offer_best_fit(branch.capped, pick.nodes, branch.price, edit @budget)

    // The best fit is rough where thousands of gains hang from one hub.
    @best.offer(branch.capped, branch.capped.pick(filled(branch.capped, pick.nodes, edit @budget)))
  }

  haggle
}

fn Search.split(edit self, take branch: Branch, pivot: Int) {
  proved require @is_in_range(), are_below(branch.capped.names, @best.node_count)
  proved require 0 <= pivot < branch.capped.costs.size
  claim @is_in_range(), identical(self, Search { ..old self, open: @open })
  claim every floor: Int {
    if (old branch).covers(floor) or (old self).is_open(floor) { @is_open(floor) }
  }

  claim never panics
  claim terminates

  Branch { capped, upper_bound, price, effort: _ } = take branch
  @add(Branch { capped: capped.without(pivot), upper_bound, price })
  if capped.requiring(pivot) is some(having) { @add(Branch { capped: having, upper_bound, price }) }
}

fn Search.add(edit self, take branch: Branch) {
  proved require @is_in_range(), are_below(branch.capped.names, @best.node_count)
  claim @is_in_range(), identical(self, Search { ..old self, open: @open })
  claim every floor: Int {
    if (old branch).covers(floor) or (old self).is_open(floor) { @is_open(floor) }
  }

  claim never panics
  claim terminates

  @open.push(branch, is_higher)
}

// The claims are written in these terms.

spec fn Branch.covers(self, floor: Int) -> Bool { @capped.beats(floor) and floor < @upper_bound }

spec fn Search.is_open(self, floor: Int) -> Bool {
  any branch in @open.items() { branch.covers(floor) }
}

spec fn Search.is_in_range(self) -> Bool {
  every branch in @open.items() { are_below(branch.capped.names, @best.node_count) }
}

spec fn Search.is_after(self, earlier: Search) -> Bool {
  @best.is_after(earlier.best) and @budget.is_after(earlier.budget)
}
