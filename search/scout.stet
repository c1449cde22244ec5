// Looks for a hot spot that suits the limit, wherever it is. It tries one place after another, by
// walking there from the required node and spending what's left on the richest nodes around.
//
// Amounts are floats where they only guide the choice.

import ./budget { Budget }
import ./capped { Capped }
import ./choices { root_of }
import ./frontier { Frontier }
import ./tolls { Tolls }
import ./trees { are_below }

// The steps that the trials may take between them, for each node and arc.
const max_effort = 8

// The way to a node from the required one. If none is required, it's that node alone.
data Route { previous: Int?, score: F64, cost: F64 }

data Trial { nodes: List<Int>, score: F64 }

// Returns the best set that it finds that fits, or no nodes if no place seems able to beat the
// floor. At most one node may be required.
internal fn scout(capped: Capped, price: F64, floor: Int, edit budget: Budget) -> List<Int> {
  claim are_below(result, capped.costs.size), budget.is_after(old budget)
  claim never panics
  claim terminates

  routes = routes_of(capped, price)
  budget.spend(capped.problem.size())

  var best = Trial { nodes: [], score: -F64.infinity() }
  var met_by = List<Int?>.filled(routes.size, none)
  max_spent = budget.spent.saturating_add(max_effort * capped.problem.size())
  for (promise, place) in places_of(capped, routes, floor) {
    if promise <= best.score or budget.spent >= max_spent { break }

    // A trial that came this near has had its chance of what's here.
    if met_by[place] is not none { continue }
    trial = try_place(capped, routes, place, edit met_by, edit budget) else continue
    if trial.score > best.score { best = trial }
  }

  best.nodes
}

// The routes that lose least after tolls, by Dijkstra's algorithm.
fn routes_of(capped: Capped, price: F64) -> List<Route?> {
  claim are_routes(result, capped.costs.size)
  claim never panics
  claim terminates

  count = capped.costs.size
  root =
    root_of(capped.problem, 0) else return List.filled_by(count, node => some(alone(capped, node)))
  priced = Tolls.new(capped, price).charge(capped)
  var routes = List<Route?>.filled(count, none), frontier = Frontier.new(count)
  routes[root] = alone(capped, root)
  _ = frontier.reach(root, 0, 0)
  while frontier.pop() is some(node) and routes[node] is some(so_far) {
    decreases frontier.work_left()

    for other in priced.links.successors(node) {
      if frontier.reach(other, frontier.distances[node], priced.nodes[other].loss()) {
        step = alone(capped, other)
        routes[other] = Route {
          previous: node,
          score: so_far.score + step.score,
          cost: so_far.cost + step.cost,
        }
      }
    }
  }

  routes
}

fn alone(capped: Capped, node: Int) -> Route {
  Route {
    previous: none,
    score: F64(capped.problem.nodes[node].score),
    cost: F64(capped.costs[node]),
  }
}

// The places that promise more than the floor, best first. A place's promise is what it would score
// if all around it were as rich.
fn places_of(capped: Capped, routes: [Route?], floor: Int) -> List<(F64, Int)> {
  proved require routes.size == capped.costs.size
  claim every (_, place) in result { 0 <= place < routes.size }
  claim never panics
  claim terminates

  var places = List<(F64, Int)>()
  for node, found in routes {
    route = found else continue
    room = F64(capped.room) - route.cost
    promise = route.score + room * max(richness(capped, node), 0.0)
    if room >= 0.0 and promise > F64(floor) { places.push((promise, node)) }
  }

  places.sort_by(((promise, _)) => -promise)
  places
}

// The score for each unit of cost. A node that's free counts as very cheap.
fn richness(capped: Capped, node: Int) -> F64 {
  F64(capped.problem.nodes[node].score) / max(F64(capped.costs[node]), 0.001)
}

// Takes the route to a place, if that fits, and then the richest neighbor that fits until none
// does. It keeps the nodes up to where the score was highest, and marks all that it met.
fn try_place(
  capped: Capped,
  routes: [Route?],
  place: Int,
  edit met_by: [Int?],
  edit budget: Budget,
) -> Trial? {
  proved require are_routes(routes, capped.costs.size), 0 <= place < met_by.size == routes.size
  claim if result is some(trial) { are_below(trial.nodes, routes.size) }
  claim budget.is_after(old budget)
  claim never panics
  claim terminates

  var nodes = List<Int>(), room = capped.room, score = 0.0, next: Int? = place
  while next is some(node) and met_by[node] != place {
    decreases met_by.count(by => by != place)

    if capped.costs[node] > room { return none }
    met_by[node] = place
    nodes.push(node)
    room -= capped.costs[node]
    score += F64(capped.problem.nodes[node].score)
    next = routes[node]?.previous
  }

  var border = Heap<(F64, Int)>(), scanned = 0, best_score = score, best_size = nodes.size
  loop {
    decreases (met_by.count(by => by != place) + border.size, nodes.size - scanned)

    if nodes.get(scanned) is some(node) {
      neighbors = capped.problem.links.successors(node)
      budget.spend(1 + neighbors.size)
      for other in neighbors {
        if met_by[other] != place { border.push((richness(capped, other), other), is_richer) }
        met_by[other] = place
      }

      scanned += 1
    } else {
      (_, node) = border.pop(is_richer) else break
      if capped.costs[node] > room { continue }
      nodes.push(node)
      room -= capped.costs[node]
      score += F64(capped.problem.nodes[node].score)
      if score > best_score { (best_score, best_size) = (score, nodes.size) }
    }
  }

  nodes.truncate(best_size)
  Trial { nodes, score: best_score }
}

fn is_richer(a: (F64, Int), b: (F64, Int)) -> Bool { a.0 > b.0 }

spec fn are_routes(routes: [Route?], count: Int) -> Bool {
  routes.size == count and every route in routes {
    if route is some(Route { previous: some(node), .. }) { 0 <= node < count }
  }
}
