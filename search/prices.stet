// Looks for the price of a unit of cost that gives the lowest bound. Too low a price picks a set
// that passes the limit, and too high a one picks a set that leaves room, so it closes in between
// the last of each.

import ../rules { are_below }
import ./budget { Budget }
import ./capped { Capped, Pick }
import ./choices { hub_of }
import ./links { targets_are_nodes }
import ./search { solve }
import ./tolls { Tolls }
import ./trees { grow_tree }

// A first round that takes more steps than this, for each node and arc, has probably stalled.
const usual_effort = 32

// The price first moves by this factor. It's small, since a branch starts from a price that's
// usually close.
const first_stride = 1.25

// If the picks still leave room when the stride has grown past this, the limit may not matter at
// all. Dividing would never reach a price of 0, so that's tried next.
const max_stride = 4.0

// No stride lifts a price of 0, so it goes to this share of the price at which its pick would break
// even. That leaves the richer nodes of the pick worth having.
const share_of_break_even = 0.25

// A haggle is settled once no price can close more than this share of the gap between the bound and
// the best so far. The rest of the gap needs a split or more effort.
const negligible_share = 1.0 / 32.0

// The best set that was found at one price, and the bound that the price gives.
pub data Quote { pick: Pick, upper_bound: i128, is_cut_short: Bool, steps: Int }

// The search has `effort` steps for each node and arc, beyond which it only finishes its first
// round.
internal fn quote(capped: Capped, price: F64, effort: Int, edit budget: Budget) -> Quote {
  claim are_below(result.pick.nodes, capped.costs.size), budget.is_after(old budget)
  claim every floor: Int {
    if capped.beats(floor) { floor < result.upper_bound }
  }

  claim never panics except ["deep recursion"]
  claim terminates

  tolls = Tolls.new(capped, price)
  floor = if capped.problem.required_count() > 0 { -Int.max_value() } else { 0 }
  steps = budget.allow(effort, capped.problem.size(), share: 1)
  spent_before = budget.spent
  proposal = solve(tolls.charge(capped), floor, steps, edit budget)
  prove every score: Int {
    if capped.beats(score) { tolls.allow(score + 1, proposal.upper_bound) }
  }

  Quote {
    upper_bound: tolls.upper_bound(proposal.upper_bound),
    pick: capped.pick(proposal.nodes),
    is_cut_short: proposal.score < proposal.upper_bound,
    steps: budget.spent - spent_before,
  }
}

// The hub that stalled a quote's search, if one did. It would stall those at other prices too.
pub fn Quote.stalling_hub(self, capped: Capped) -> Int? {
  claim if result is some(node) { 0 <= node < capped.costs.size }
  claim never panics
  claim terminates

  size = capped.problem.size()
  if not @is_cut_short or capped.costs.is_empty() or @steps / usual_effort <= size { return none }
  hub = hub_of(capped.problem)
  is_large = capped.problem.links.successors(hub).size > size.isqrt()
  if is_large and not capped.problem.nodes[hub].is_required { hub } else { none }
}

// A connected set with every node that gains at this price, of those that can be reached from a
// required one, or else from the richest.
internal fn join_every_gain(capped: Capped, price: F64, edit budget: Budget) -> List<Int> {
  claim are_below(result, capped.costs.size), budget.is_after(old budget)
  claim never panics
  claim terminates

  priced = Tolls.new(capped, price).charge(capped)
  root = priced.nodes.find_max_by(node => (node.is_required, node.score)) else return []
  proof targets_are_nodes(priced.links)
  lengths = priced.links.targets.map(node => priced.nodes[node].loss())
  grow_tree(priced, root, edit budget, lengths).order
}

// The price that would be right if a set didn't have to be connected.
pub fn first_price(capped: Capped) -> F64 {
  claim never panics
  claim terminates

  var gains = List<(F64, Int)>(), room = capped.room
  for at, node in capped.problem.nodes {
    cost = capped.costs[at]
    if node.score > 0 and cost > 0 { gains.push((F64(node.score) / F64(cost), cost)) }
  }

  gains.sort_by(((worth, _)) => -worth)
  for (worth, cost) in gains {
    if cost > room { return worth }
    room -= cost
  }

  0.0
}

// A set that fits can only beat this score if it has a node that gains at this price.
pub fn par_price(capped: Capped, score: Int) -> F64 {
  claim never panics
  claim terminates

  required = capped.problem.nodes.sum(node => if node.is_required { F64(node.score) } else { 0.0 })
  (F64(score) - required) / F64(max(capped.room, 1))
}

pub type Haggle {
  // The one to try next.
  pub readonly price: F64,
  pub readonly is_settled: Bool = false,
  // The last picks that passed the limit and that fitted.
  pub readonly over: Pick? = none,
  pub readonly under: Pick? = none,
  // The lowest bound so far, its price, and what it would be if its pick were the best there is.
  lowest: F64 = F64.infinity(),
  pub readonly best_price: F64,
  promise: F64 = 0.0,
  was_cut_short: Bool = false,
  // It's split on before any other node.
  pub readonly hub: Int? = none,
  // While every pick is on one side, the price moves by this factor, which grows.
  stride: F64 = first_stride,
}

pub fn Haggle.new(price: F64) -> Haggle { Haggle { price, best_price: price } }

// Takes in the quote for the price, and chooses the next.
pub fn Haggle.note(edit self, quote: Quote, room: Int, best_score: Int) {
  claim @over == old @over or @over == quote.pick, @under == old @under or @under == quote.pick
  claim @hub == old @hub
  claim never panics
  claim terminates

  pick = quote.pick
  worth = worth_of(pick, @price, room)
  if F64(quote.upper_bound) < @lowest {
    (@lowest, @best_price, @promise) = (F64(quote.upper_bound), @price, worth)
    @was_cut_short = quote.is_cut_short
  }

  if pick.cost > room { @over = pick } else { @under = pick }
  if @over is some(over) and @under is some(under) {
    // No price gives a bound below the worth of these two, at the price where they tie.
    last_price = @price
    @price = max(F64(over.score - under.score) / F64(over.cost - under.cost), 0.0)
    least = worth_of(under, @price, room)
    gap = @lowest - F64(best_score)
    @is_settled = @price == last_price or @promise - least <= gap * negligible_share
  } else if pick.cost > room {
    @price = if @price > 0.0 {
      @price * @stride
    } else {
      F64(pick.score).abs() / F64(pick.cost) * share_of_break_even
    }
  } else {
    @is_settled = @price == 0.0 or pick.cost == room
    @price = if @stride > max_stride { 0.0 } else { @price / @stride }
  }

  // The stride grows faster and faster, so a price that's far out takes only a few rounds.
  @stride *= @stride.sqrt()
}

// Stops for a hub, if the steps that are left are enough for the branches with and without it.
pub fn Haggle.note_hub(edit self, hub: Int, quote: Quote, budget: Budget) {
  claim @over == old @over, @under == old @under, @hub == hub
  claim never panics

  @hub = hub
  @is_settled |= budget.allow(quote.steps, 1, share: 2) == quote.steps
}

// A pick's score, with the room that it leaves sold at the price, or what it lacks bought.
fn worth_of(pick: Pick, price: F64, room: Int) -> F64 {
  F64(pick.score) + price * F64(room - pick.cost)
}

// Whether most of the gap is there because the searches stopped short, and not for the limit.
// Scores are whole numbers, so half a point isn't worth more effort.
pub fn Haggle.needs_more_effort(self, best_score: Int) -> Bool {
  @hub is none and @was_cut_short and @lowest - @promise > max(@promise - F64(best_score), 0.5)
}

// The node to split on, or none if all are required. The bound is a mix of two picks, so it's best
// to part them, at a junction. With no root yet, any node of the larger pick will give one.
internal fn Haggle.pivot(self, capped: Capped) -> Int? {
  proved require @is_within(capped.costs.size)
  claim if result is some(node) { 0 <= node < capped.costs.size }
  claim never panics
  claim terminates

  if @hub is some(hub) { return hub }
  is_over = members_of(@over, capped.costs.size)
  is_under = members_of(@under, capped.costs.size)
  is_rooted = capped.problem.required_count() > 0
  ranks = List.filled_by(is_over.size, at => {
    node = capped.problem.nodes[at]
    ways = capped.problem.links.successors(at).count(other => is_over[other] or is_under[other])
    is_added = is_over[at] and not (is_rooted and is_under[at])
    (not node.is_required, is_added, is_under[at] and not is_over[at], Int(ways), node.score)
  })

  pivot = try ranks.find_max_by(rank => rank)
  if capped.problem.nodes[pivot].is_required { none } else { pivot }
}

fn members_of(pick: Pick?, count: Size) -> List<Bool> {
  var is_member = List.filled(count, false)
  if pick is some(Pick { nodes, .. }) {
    for node in nodes { is_member[node] = true }
  }

  is_member
}

pub spec fn Haggle.is_within(self, count: Int) -> Bool {
  (if @hub is some(node) { 0 <= node < count })
    and (if @over is some(pick) { are_below(pick.nodes, count) })
    and if @under is some(pick) { are_below(pick.nodes, count) }
}
