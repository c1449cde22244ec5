// Spends the room that a connected set leaves, on one neighbor after another, richest first.
//
// Amounts are floats where they only guide the choice.

import ./budget { Budget }
import ./capped { Capped }
import ./trees { are_below }

pub data Filling { nodes: List<Int>, score: F64 }

// The set with what's worth adding to it, or no nodes if it doesn't fit.
internal fn filled(capped: Capped, nodes: [Int], edit budget: Budget) -> List<Int> {
  proved require are_below(nodes, capped.costs.size)
  claim are_below(result, capped.costs.size), budget.is_after(old budget)
  claim never panics
  claim terminates

  var met_by = List<Int?>.filled(capped.costs.size, none)
  fill(capped, nodes, 0, edit met_by, edit budget)?.nodes else []
}

// Adds neighbors until none fits, and keeps them up to where the score was highest. It's none if
// the set doesn't fit to begin with. Each node that it meets gets its mark, which has to be a new
// one, so that many fillings can share a list.
internal fn fill(
  capped: Capped,
  take nodes: List<Int>,
  mark: Int,
  edit met_by: [Int?],
  edit budget: Budget,
) -> Filling? {
  proved require are_below(nodes, capped.costs.size), met_by.size == capped.costs.size
  claim if result is some(filling) { are_below(filling.nodes, capped.costs.size) }
  claim budget.is_after(old budget)
  claim never panics
  claim terminates

  var room = capped.room, score = 0.0
  for node in nodes {
    if capped.costs[node] > room { return none }
    met_by[node] = mark
    room -= capped.costs[node]
    score += F64(capped.problem.nodes[node].score)
  }

  var border = Heap<(F64, Int)>(), scanned = 0, best_score = score, best_size = nodes.size
  loop {
    invariant are_below(nodes, met_by.size),
      every entry in border.items() { 0 <= entry.1 < met_by.size }
    decreases (met_by.count(by => by != mark) + border.size, nodes.size - scanned)

    if nodes.get(scanned) is some(node) {
      spec work = met_by.count(by => by != mark) + border.size
      neighbors = capped.problem.links.successors(node)
      budget.spend(1 + neighbors.size)
      for other in neighbors {
        invariant met_by.count(by => by != mark) + border.size == work

        if met_by[other] == mark { continue }
        met_by[other] = mark
        border.push((appeal(capped, other, room, met_by, edit budget), other), is_richer)
      }

      scanned += 1
    } else {
      (_, node) = border.pop(is_richer) else break
      if capped.costs[node] > room { continue }
      nodes.push(node)
      room -= capped.costs[node]
      score += F64(capped.problem.nodes[node].score)
      if score > best_score { (best_score, best_size) = (score, nodes.size) }
    }
  }

  nodes.truncate(best_size)
  Filling { nodes, score: best_score }
}

fn is_richer(a: (F64, Int), b: (F64, Int)) -> Bool { a.0 > b.0 }

// A loss is as rich as it would be with the gains that it opens up, which are those that its
// filling hasn't met.
fn appeal(capped: Capped, node: Int, room: Int, met_by: [Int?], edit budget: Budget) -> F64 {
  proved require 0 <= node < met_by.size == capped.costs.size
  claim budget.is_after(old budget)
  claim never panics
  claim terminates

  (score, cost) = (F64(capped.problem.nodes[node].score), F64(capped.costs[node]))
  if score > 0.0 { return per_cost(score, cost) }
  budget.spend(capped.problem.links.successors(node).size)
  (more_score, more_cost) =
    gains_beside(capped, node, F64(room) - cost, gain => met_by[gain] != met_by[node])
  per_cost(score + more_score, cost + more_cost)
}

// The score and the cost of the richest new gains beside a node that fit in the room.
internal fn gains_beside(
  capped: Capped,
  node: Int,
  room: F64,
  is_new: fn(Int) -> Bool,
) -> (F64, F64) {
  proved require 0 <= node < capped.costs.size

  var gains = List<(F64, F64)>()
  for other in capped.problem.links.successors(node) {
    gain = capped.problem.nodes[other].score
    if gain > 0 and is_new(other) { gains.push((F64(gain), F64(capped.costs[other]))) }
  }

  gains.sort_by(((gain, its_cost)) => -per_cost(gain, its_cost))

  var score = 0.0, cost = 0.0
  for (gain, its_cost) in gains {
    if cost + its_cost <= room { (score, cost) = (score + gain, cost + its_cost) }
  }

  (score, cost)
}

internal fn richness(capped: Capped, node: Int) -> F64 {
  proved require 0 <= node < capped.costs.size

  per_cost(F64(capped.problem.nodes[node].score), F64(capped.costs[node]))
}

// What's free counts as very cheap.
fn per_cost(score: F64, cost: F64) -> F64 { score / max(cost, 0.001) }
