// Spends the room that a connected set leaves, on one neighbor after another, richest first.
//
// Amounts are floats where they only guide the choice.

import ../rules { are_below }
import ./budget { Budget }
import ./capped { Capped }

pub data Filling { nodes: List<Int>, score: F64 }

// The nodes that the last filling met. Many fillings can share one, since it's cleared in no longer
// than they took to add.
pub type Met { is_met: List<Bool>, pub readonly nodes: List<Int> = [] }
  claim are_below(@nodes, @is_met.size)

pub fn Met.new(node_count: Size) -> Met {
  claim result.node_count() == node_count

  Met { is_met: List.filled(node_count, false) }
}

// Says whether the node is new.
inline fn Met.add(edit self, node: Int) -> ignorable Bool {
  proved require 0 <= node < @node_count()
  claim @node_count() == (old self).node_count(), @left() == (old self).left() - Int(result)

  if @is_met[node] { return false }
  @is_met[node] = true
  @nodes.push(node)
  true
}

fn Met.clear(edit self) {
  claim @node_count() == (old self).node_count()

  for node in @nodes { @is_met[node] = false }
  @nodes.clear()
}

// The set with what's worth adding to it, or no nodes if it doesn't fit.
internal fn filled(capped: Capped, nodes: [Int], edit budget: Budget) -> List<Int> {
  proved require are_below(nodes, capped.costs.size)
  claim are_below(result, capped.costs.size), budget.is_after(old budget)
  claim never panics
  claim terminates

  var met = Met.new(capped.costs.size)
  fill(capped, nodes, edit met, edit budget)?.nodes else []
}

// Adds neighbors until none fits, and keeps them up to where the score was highest. It's none if
// the set doesn't fit to begin with.
internal fn fill(
  capped: Capped,
  take nodes: List<Int>,
  edit met: Met,
  edit budget: Budget,
) -> Filling? {
  proved require are_below(nodes, capped.costs.size), met.node_count() == capped.costs.size
  claim if result is some(filling) { are_below(filling.nodes, capped.costs.size) }
  claim met.node_count() == capped.costs.size, budget.is_after(old budget)
  claim never panics
  claim terminates

  met.clear()
  var room = capped.room, score = 0.0
  for node in nodes {
    if capped.costs[node] > room { return none }
    met.add(node)
    room -= capped.costs[node]
    score += F64(capped.problem.nodes[node].score)
  }

  var border = Heap<(F64, Int)>(), scanned = 0, best_score = score, best_size = nodes.size
  loop {
    invariant met.node_count() == capped.costs.size,
      are_below(nodes, capped.costs.size),
      every entry in border.items() { 0 <= entry.1 < capped.costs.size }
    decreases (met.left() + border.size, nodes.size - scanned)

    if nodes.get(scanned) is some(node) {
      spec work = met.left() + border.size
      neighbors = capped.problem.links.successors(node)
      budget.spend(1 + neighbors.size)
      for other in neighbors {
        invariant met.left() + border.size == work

        if not met.add(other) { continue }
        border.push((appeal(capped, other, room, met, edit budget), other), is_richer)
      }

      scanned += 1
    } else {
      (_, node) = border.pop(is_richer) else break
      if capped.costs[node] > room { continue }
      nodes.push(node)
      room -= capped.costs[node]
      score += F64(capped.problem.nodes[node].score)
      if score > best_score { (best_score, best_size) = (score, nodes.size) }
    }
  }

  nodes.truncate(best_size)
  Filling { nodes, score: best_score }
}

fn is_richer(a: (F64, Int), b: (F64, Int)) -> Bool { a.0 > b.0 }

// A loss is as rich as it would be with the gains that it opens up, which are those that its
// filling hasn't met.
fn appeal(capped: Capped, node: Int, room: Int, met: Met, edit budget: Budget) -> F64 {
  proved require 0 <= node < met.node_count() == capped.costs.size
  claim budget.is_after(old budget)
  claim never panics
  claim terminates

  (score, cost) = (F64(capped.problem.nodes[node].score), F64(capped.costs[node]))
  if score > 0.0 { return per_cost(score, cost) }
  budget.spend(capped.problem.links.successors(node).size)
  (more_score, more_cost) =
    gains_beside(capped, node, F64(room) - cost, gain => not met.is_met[gain])
  per_cost(score + more_score, cost + more_cost)
}

// The score and the cost of the richest new gains beside a node that fit in the room.
internal fn gains_beside(
  capped: Capped,
  node: Int,
  room: F64,
  is_new: fn(Int) -> Bool,
) -> (F64, F64) {
  proved require 0 <= node < capped.costs.size

  var gains = List<(F64, F64)>()
  for other in capped.problem.links.successors(node) {
    gain = capped.problem.nodes[other].score
    if gain > 0 and is_new(other) { gains.push((F64(gain), F64(capped.costs[other]))) }
  }

  gains.sort_by(((gain, its_cost)) => -per_cost(gain, its_cost))

  var score = 0.0, cost = 0.0
  for (gain, its_cost) in gains {
    if cost + its_cost <= room { (score, cost) = (score + gain, cost + its_cost) }
  }

  (score, cost)
}

internal fn richness(capped: Capped, node: Int) -> F64 {
  proved require 0 <= node < capped.costs.size

  per_cost(F64(capped.problem.nodes[node].score), F64(capped.costs[node]))
}

// What's free counts as very cheap.
fn per_cost(score: F64, cost: F64) -> F64 { score / max(cost, 0.001) }

pub spec fn Met.node_count(self) -> Int { @is_met.size }

spec fn Met.left(self) -> Int { @is_met.count(is_met => not is_met) }
