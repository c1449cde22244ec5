// Looks for a hot spot that suits the limit, wherever it is. It tries one place after another, by
// walking there from the required node and spending what's left on the richest nodes around.
//
// Amounts are floats where they only guide the choice.

import ../rules { are_below }
import ./budget { Budget }
import ./capped { Capped }
import ./choices { root_of }
import ./frontier { Frontier }
import ./greedy { Filling, Met, fill, gains_beside, richness }
import ./tolls { Tolls }

// The steps that the trials may take between them, for each node and arc.
const max_effort = 8

// The way to a node from the required one. If none is required, it's that node alone.
data Route { previous: Int?, score: F64, cost: F64 }

// Returns the best set that it finds that fits, or no nodes. Apart from one hub, it only tries the
// places that seem able to beat the floor. At most one node may be required.
internal fn scout(capped: Capped, price: F64, floor: Int, edit budget: Budget) -> List<Int> {
  claim are_below(result, capped.costs.size), budget.is_after(old budget)
  claim never panics
  claim terminates

  routes = routes_of(capped, price)
  budget.spend(capped.problem.size())

  // The hub's trial rules out no place, since its route may cross a hot spot that deserves its own.
  var best = Filling { nodes: [], score: -F64.infinity() }, met = Met.new(routes.size)
  if best_hub(capped, routes) is some(hub) {
    best = fill(capped, nodes_to(hub, routes), edit met, edit budget) else best
  }

  var is_tried = List.filled(routes.size, false)
  max_spent = budget.spent.saturating_add(max_effort * capped.problem.size())
  for (promise, place) in places_of(capped, routes, floor) {
    if promise <= best.score or budget.spent >= max_spent { break }
    if is_tried[place] { continue }
    trial = fill(capped, nodes_to(place, routes), edit met, edit budget)

    // A trial has had its chance of each place that it came near.
    for node in met.nodes { is_tried[node] = true }
    if trial is some(filling) and filling.score > best.score { best = filling }
  }

  best.nodes
}

// The routes that lose least after tolls, by Dijkstra's algorithm.
fn routes_of(capped: Capped, price: F64) -> List<Route?> {
  claim are_routes(result, capped.costs.size)
  claim never panics
  claim terminates

  count = capped.costs.size
  root =
    root_of(capped.problem, 0) else return List.filled_by(count, node => some(alone(capped, node)))
  priced = Tolls.new(capped, price).charge(capped)
  var routes = List<Route?>.filled(count, none), frontier = Frontier.new(count)
  routes[root] = alone(capped, root)
  _ = frontier.reach(root, 0, 0)
  while frontier.pop() is some(node) and routes[node] is some(so_far) {
    decreases frontier.work_left()

    for other in priced.links.successors(node) {
      if frontier.reach(other, frontier.distances[node], priced.nodes[other].loss()) {
        step = alone(capped, other)
        routes[other] = Route {
          previous: node,
          score: so_far.score + step.score,
          cost: so_far.cost + step.cost,
        }
      }
    }
  }

  routes
}

fn alone(capped: Capped, node: Int) -> Route {
  Route {
    previous: none,
    score: F64(capped.problem.nodes[node].score),
    cost: F64(capped.costs[node]),
  }
}

fn nodes_to(place: Int, routes: [Route?]) -> List<Int> {
  proved require are_routes(routes, routes.size), 0 <= place < routes.size
  claim are_below(result, routes.size)
  claim never panics
  claim terminates

  var nodes: List<Int> = [place], at = place
  while nodes.size < routes.size and routes[at]?.previous is some(previous) {
    nodes.push(previous)
    at = previous
  }

  nodes
}

// The loss that scores most with its route and the gains beside it. Many small gains may pay for a
// hub, though none of them would lead there.
fn best_hub(capped: Capped, routes: [Route?]) -> Int? {
  proved require routes.size == capped.costs.size
  claim if result is some(node) { 0 <= node < routes.size }
  claim never panics
  claim terminates

  var hub: Int? = none, best_score = -F64.infinity()
  for node, found in routes {
    route = found else continue
    if capped.problem.nodes[node].score > 0 or route.cost > F64(capped.room) { continue }
    (gain, _) = gains_beside(capped, node, F64(capped.room) - route.cost, _ => true)
    if route.score + gain > best_score { (hub, best_score) = (node, route.score + gain) }
  }

  hub
}

// The places that promise more than the floor, best first. A place's promise is what it would score
// if all around it were as rich.
fn places_of(capped: Capped, routes: [Route?], floor: Int) -> List<(F64, Int)> {
  proved require routes.size == capped.costs.size
  claim every (_, place) in result { 0 <= place < routes.size }
  claim never panics
  claim terminates

  var places = List<(F64, Int)>()
  for node, found in routes {
    route = found else continue
    room = F64(capped.room) - route.cost
    promise = route.score + room * max(richness(capped, node), 0.0)
    if room >= 0.0 and promise > F64(floor) { places.push((promise, node)) }
  }

  places.sort_by(((promise, _)) => -promise)
  places
}

spec fn are_routes(routes: [Route?], count: Int) -> Bool {
  routes.size == count and every route in routes {
    if route is some(Route { previous: some(node), .. }) { 0 <= node < count }
  }
}
