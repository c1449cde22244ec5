// Guesses at good patches under a limit. A guess can only raise the best so far, so no bound
// depends on what's here.

import ../rules { are_below }
import ./best { Best }
import ./budget { Budget }
import ./capped { CallerNodes, Capped }
import ./limited { improve }
import ./prices { join_every_gain, par_price }
import ./scout { scout }
import ./search { wrong_proposal }

// A patch is polished while it gets better, up to this many times. Each has this many steps for
// each node and arc around it, but no more than one in so many of the steps that are left.
const max_polishes = 4
const polish_effort = 1000
const polish_share = 4

// A price picks the gains that pay best in the long run, which may be too far off for the limit. So
// this looks for patches in other ways, starting with a tree that reaches every gain.
internal fn survey(part: Capped, price: F64, edit best: Best, edit budget: Budget) {
  proved require are_below(part.names, best.node_count)
  claim best.is_after(old best), budget.is_after(old budget)
  claim never panics except [wrong_proposal, "deep recursion"]
  claim terminates

  near = part.within_reach() else return
  best.offer_best_fit(near, join_every_gain(near, price, edit budget), price, edit budget)
  polish(part, best.nodes, edit best, edit budget)

  // The best so far may have spent so much on its walk that poorer gains, if nearer, would beat it.
  par = par_price(near, best.score)
  if par < price {
    joined = best.offer_best_fit(near, join_every_gain(near, par, edit budget), par, edit budget)
    polish(part, near.to_caller(joined.nodes), edit best, edit budget)
  }

  // A tree's way to one hot spot may wind through the others, so this goes straight to each.
  scouted = scout(near, price, best.score, edit budget)
  best.offer(near, near.pick(scouted))
  fitted = best.offer_best_fit(near, scouted, price, edit budget)
  polish(part, near.to_caller(fitted.nodes), edit best, edit budget)
}

// A short search of a patch's surroundings finds the price that suits them, and can afford many
// more branches than one of the whole part.
fn polish(part: Capped, take patch: CallerNodes, edit best: Best, edit budget: Budget) {
  proved require are_below(part.names, best.node_count)
  claim best.is_after(old best), budget.is_after(old budget)
  claim never panics except [wrong_proposal, "deep recursion"]
  claim terminates

  for _ in 0..max_polishes {
    if patch.numbers.is_empty() or budget.is_spent() { return }
    core = part.around(patch, edit budget) else return
    steps = budget.allow(polish_effort, core.problem.size(), polish_share)
    score_before = best.score
    improve(core, edit best, steps, edit budget)
    if best.score <= score_before { return }
    patch = best.nodes
  }
}
