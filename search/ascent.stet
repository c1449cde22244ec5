// Bounds a problem by dual ascent, after Wong (1984) and Leitner and others (2018).
//
// Think of a solution as a tree that grows out from a root, where an arc costs the loss of the node
// that it enters. Take any region that holds a gain but not the root. A solution either misses that
// gain, or pays for an arc into the region. So we can take an equal amount off the gain and off
// each of those arcs, and every solution falls short of the problem's ceiling by that much. Each
// goal widens such a region around itself, until it meets the root or has spent its gain.
//
// If nothing is required there's no fixed root. A solution may then be rooted at any of its goals,
// and escapes the charges of the regions around that one.

part proofs/ascent, proofs/region

import ../rules { NodeSet }
import ./budget { Budget, Steps }
import ./links { Links }
import ./problem { Node, Problem, are_alike, ceiling_of, far, has_required, score, winner_has_goal }
import ./spanning { Spanning, descent_is_covered, has_spanning_tree, tree_is_joined_up }

// The steps that an ascent may take, for each node and arc. About ten is usual, but a hub that many
// small gains reach is scanned once for each, and then it's quicker to branch on the hub.
const max_effort = 64

// A solution's score is at most `upper_bound`, less what's left of the costs of its root and its
// arcs, and less what's left of each gain that it misses.
pub data Ascent {
  is_complete: Bool,
  upper_bound: i128,
  // This is none for a node that can't be the root.
  root_costs: List<Int?>,
  // For each of a node's edges, the costs of entering the node by it and of leaving by it.
  entry_costs: List<Int>,
  exit_costs: List<Int>,
  // This means nothing for a required node, which no solution misses.
  gains_left: List<Int>,
}

// A goal waits while another one's region lies inside its own, since charges on the smaller region
// use up fewer arcs.
type Status = idle | active | waiting | rooted

type Ending = paused | spent | met_root | met_active(Int)

type Climb {
  // For each of a node's edges, the cost of entering the node by it.
  arc_costs: List<Int>,
  // What each goal can still be charged. A required node can be charged any amount.
  funds: List<Int>,
  total_charge: i128 = 0,
  // The total charge of the regions that hold each node.
  loads: List<i128>,
  statuses: List<Status>,
  waiters: List<List<Int>>,
  // The active goals, each with the size that its region last had.
  turns: Heap<(Int, Int)> = Heap(),
  region: Region,
}

// The region that's being widened, by Dijkstra's algorithm run backward from its goal. Its lists
// are kept from turn to turn, so that a turn takes no longer than its region is large.
type Region {
  radius: Int = 0,
  // The radius at which each node joined, or will join unless a cheaper arc turns up.
  distances: List<Int>,
  is_member: List<Bool>,
  members: List<Int> = [],
  border: Heap<(Int, Int)> = Heap(),
  // The goals in the region that have funds left. The last one pays first.
  payers: List<Int> = [],
  // The number of nodes and arcs that have been looked at.
  size: Steps = 0,
}

// The problem has to be connected, and the root has to be a required node if there are any. The
// bound still holds if the ascent is cut short. One that may overspend is only cut short by
// `max_effort`.
internal fn ascend(
  problem: Problem,
  root: Int?,
  edit budget: Budget,
  may_overspend: Bool = false,
) -> Ascent {
  proved require names_a_required(problem.nodes, root)
  claim result.is_right_for(problem.nodes, problem.links), budget.is_after(old budget)
  claim every floor: Int {
    if problem.beats(floor) { floor < result.upper_bound }
  }

  claim if any node in problem.nodes { node.is_goal() } { result.root_costs.has(0) }
  claim never panics
  claim terminates

  var climb = Climb.new(problem, root)
  max_spent = budget.spent.saturating_add(max_effort * problem.size())
  while (may_overspend or not budget.is_spent()) and budget.spent < max_spent {
    invariant climb.is_right_for(problem), climb.region.is_clear(problem.nodes.size)
    invariant climb.is_in_range(problem.nodes.size), budget.is_after(old budget)
    decreases max_spent - budget.spent

    (size, goal) = climb.turns.pop(comes_first) else break
    climb.take_turn(problem, goal, size)
    budget.spend(climb.region.size)
    climb.region.clear()
  }

  ascent = climb.finish(problem, root)
  proof bound_holds(problem, ascent)
  ascent
}

fn comes_first(a: (Int, Int), b: (Int, Int)) -> Bool { a.0 < b.0 }

fn Climb.new(problem: Problem, root: Int?) -> Climb {
  claim result.is_in_range(problem.nodes.size)
  claim result.is_right_for(problem), result.region.is_clear(problem.nodes.size)
  claim never panics
  claim terminates

  count = problem.nodes.size
  var climb = Climb {
    arc_costs: [],
    funds: problem.nodes.map(node => if node.is_required { far } else { node.gain() }),
    loads: List.filled(count, i128(0)),
    statuses: List.filled(count, Status.idle),
    waiters: List.filled(count, List<Int>()),
    region: Region { distances: List.filled(count, far), is_member: List.filled(count, false) },
  }

  for at, node in problem.nodes {
    invariant cost_losses(problem, climb.arc_costs, at), every cost in climb.arc_costs { cost >= 0 }
    invariant climb.queues_only(count)

    degree = problem.links.successors(at).size
    climb.arc_costs.grow_by(degree, node.loss())
    if root == at {
      climb.statuses[at] = :rooted
    } else if node.is_goal() {
      climb.activate(at, degree)
    }
  }

  proof starts_fairly(problem, climb.arc_costs, climb.funds, climb.loads)
  prove climb.funds.sum() <= count * far
  climb
}

fn Climb.activate(edit self, goal: Int, size: Int) {
  proved require @queues_only(@statuses.size), 0 <= goal < @statuses.size
  claim @queues_only(old @statuses.size),
    identical(self, Climb { ..old self, statuses: @statuses, turns: @turns })

  @statuses[goal] = :active
  @turns.push((size, goal), comes_first)
}

fn Climb.take_turn(edit self, problem: Problem, goal: Int, last_size: Int) {
  proved require @is_in_range(problem.nodes.size), 0 <= goal < problem.nodes.size
  proved require @is_right_for(problem), @region.is_clear(problem.nodes.size)
  claim @is_in_range(problem.nodes.size)
  claim @is_right_for(problem), @region.is_sound(problem.nodes.size)
  claim never panics
  claim terminates

  ending = @widen(problem, goal, last_size)
  proof radius_is_paid(@region, old @funds, @funds)
  @charge_region(problem)
  proof turn_is_fair(problem, old self, self)
  match ending {
    :paused => @activate(goal, @region.size)
    :met_active(other) => {
      @statuses[goal] = :waiting
      @waiters[other].push(goal)
    }
    :spent | :met_root => @retire(goal, ending)
  }
}

// A turn pauses once the region has grown by a fixed share, so that small regions go first, yet a
// large one is only rebuilt a few times.
fn Climb.widen(edit self, problem: Problem, goal: Int, last_size: Int) -> Ending {
  spec count = problem.nodes.size
  spec links = problem.links
  proved require @region.is_clear(count),
    are_costs(@arc_costs, links.targets.size),
    are_costs(@funds, count)
  proved require @statuses.size == count, 0 <= goal < count
  claim if result is :met_active(other) { 0 <= other < count }
  claim @region.is_sound(count), @region.is_settled(links, @arc_costs)
  claim are_costs(@funds, count), @region.is_paid_for(old @funds, @funds)
  claim identical(self, Climb { ..old self, region: @region, funds: @funds })
  claim never panics
  claim terminates

  @region.admit(goal)
  @region.payers.push(goal)
  var scanned = 0
  loop {
    invariant @region.is_sound(count),
      @region.is_scanned(links, @arc_costs, scanned),
      @region.has_payers_inside()
    invariant are_costs(@funds, count), @region.is_paid_for(old @funds, @funds)
    decreases count - @region.members.size

    while @region.members.get(scanned) is some(node) {
      invariant @region.is_sound(count),
        @region.is_scanned(links, @arc_costs, scanned),
        @region.has_payers_inside()
      decreases count - scanned

      match @statuses[node] {
        :rooted => return :met_root
        :active => if node != goal { return :met_active(node) }
        :waiting => if @funds[node] > 0 { @region.payers.push(node) }
        :idle => {}
      }

      @region.scan(problem, @arc_costs, node)
      scanned += 1
    }

    // A region with no border holds every node, and so it holds the root, whichever that is.
    next = @region.nearest() else return :met_root
    distance = @region.distances[next]
    has_grown = @region.radius > 0 and @region.size > last_size.saturating_add(last_size / 2)
    if has_grown and distance > @region.radius { return :paused }
    has_funds = @region.pay_to_reach(distance, edit @funds, proof_only(old @funds))
    if not has_funds { return :spent }
    @region.admit(next)
  }
}

// Widens the region as far toward the distance as its funds go, and says whether any are left.
fn Region.pay_to_reach(
  edit self,
  distance: Int,
  edit funds: [Int],
  at_start: ProofOnly<List<Int>>,
) -> Bool {
  spec count = old @distances.size
  proved require @is_sound(count),
    @has_payers_inside(),
    @radius <= distance,
    @has_none_nearer(distance)
  proved require are_costs(funds, count), @is_paid_for(at_start, funds)
  claim @is_sound(count),
    @has_payers_inside(),
    are_costs(funds, count),
    @is_paid_for(at_start, funds)
  claim identical(self, Region { ..old self, radius: @radius, payers: @payers })
  claim never panics
  claim terminates

  while @payers.last() is some(payer) {
    invariant old @radius <= @radius <= distance,
      @has_payers_inside(),
      are_costs(funds, count),
      @is_paid_for(at_start, funds)
    decreases @payers.size

    payment = min(distance - @radius, funds[payer])
    spec before = funds
    @radius += payment
    funds[payer] -= payment
    prove every set: NodeSet {
      @is_met_within(set, missed(at_start, set) - missed(funds, set))
    } by {
      payment_is_missed(before, payer, payment, set)
    }

    if funds[payer] > 0 { return true }
    _ = @payers.pop()
  }

  false
}

// Each arc is charged for as long as it led into the region from outside.
fn Climb.charge_region(edit self, problem: Problem) {
  spec count = problem.nodes.size
  spec links = problem.links
  proved require @region.is_sound(count), @region.is_settled(links, @arc_costs)
  proved require are_costs(@arc_costs, links.targets.size), @loads.size == count
  proved require @has_room()
  claim identical(self, Climb {
    ..old self,
    arc_costs: @arc_costs,
    loads: @loads,
    total_charge: @total_charge,
  })

  claim @total_charge == old @total_charge + @region.radius
  claim are_costs(@arc_costs, links.targets.size), @loads.size == count
  claim every node in 0..count { @region.has_charged(links, old @arc_costs, @arc_costs, node) }
  claim every node in 0..count {
    @loads[node] == (old @loads)[node] + @region.radius - @region.level(node)
  }

  claim never panics
  claim terminates

  radius = @region.radius
  @total_charge += radius
  for done, node in @region.members {
    invariant are_costs(@arc_costs, links.targets.size), @loads.size == count
    invariant every other in 0..count {
      if @region.members[..done].has(other) {
        @region.has_charged(links, old @arc_costs, @arc_costs, other)
      } else {
        is_uncharged(links, old @arc_costs, @arc_costs, other)
      }
    }

    invariant every other in 0..count {
      @loads[other]
        == (old @loads)[other]
          + if @region.members[..done].has(other) { radius - @region.level(other) } else { 0 }
    }

    joined = @region.distances[node]
    if joined == radius {
      prove every other in 0..count {
        @region.members[..done].has(other) or @region.level(other) == radius
      }

      break
    }

    prove not @region.members[..done].has(node)
    prove @region.is_relaxed(links, @arc_costs, node, links.row(node).size)
    @loads[node] += radius - joined
    @region.charge_arcs(problem.links, node, edit @arc_costs)
  }
}

inline fn Region.charge_arcs(self, links: Links, node: Int, edit costs: List<Int>) {
  proved require are_costs(costs, links.targets.size),
    @distances.size == links.node_count(),
    @distance(node) <= @radius
  proved require @is_relaxed(links, costs, node, links.row(node).size)
  claim are_costs(costs, links.targets.size), @has_charged(links, old costs, costs, node)
  claim every other in 0..links.node_count() {
    other == node or is_uncharged(links, old costs, costs, other)
  }

  joined = @distances[node]
  first_arc = links.first_edge(node)
  for at, neighbor in links.successors(node) {
    invariant are_costs(costs, links.targets.size)
    invariant every arc in 0..costs.size {
      costs[arc]
        == (old costs)[arc]
          - if first_arc <= arc < first_arc + at {
            max(@level(links.targets[arc]) - joined, 0)
          } else {
            0
          }
    }

    costs[first_arc + at] -= max(min(@distances[neighbor], @radius) - joined, 0)
  }
}

// The goals that waited for this one share its way to the root. If it has none, they carry on.
fn Climb.retire(edit self, goal: Int, ending: Ending) {
  proved require @queues_only(@funds.size), 0 <= goal < @funds.size
  claim @queues_only(@funds.size)
  claim identical(self, Climb { ..old self, statuses: @statuses, waiters: @waiters, turns: @turns })
  claim never panics
  claim terminates

  var pending: List<Int> = [goal]
  while pending.pop() is some(node) {
    invariant @queues_only(@funds.size), every other in pending { 0 <= other < @funds.size }

    decreases pending.size + @waiters.sum(others => others.size)

    if ending is :spent and @funds[node] > 0 {
      @activate(node, @region.size)
    } else {
      @statuses[node] = if ending is :spent { :idle } else { :rooted }
      pending.append(replace(edit @waiters[node], []))
    }
  }
}

fn Climb.finish(take self, problem: Problem, root: Int?) -> Ascent {
  proved require @has_room()
  proved require @is_right_for(problem), names_a_required(problem.nodes, root)
  claim if any node in problem.nodes { node.is_goal() } { result.root_costs.has(0) }
  claim result.is_right_for(problem.nodes, problem.links)
  claim never panics
  claim terminates

  var refunds = List<i128?>.filled(problem.nodes.size, none), best_refund = i128(0)
  for at, node in problem.nodes {
    invariant refunds.size == problem.nodes.size, 0 <= best_refund <= @total_charge
    invariant (any other in 0..at { refunds[other] == best_refund })
      or (best_refund == 0 and every refund in refunds { refund is none })
    invariant every other, refund in refunds {
      if refund is some(amount) { amount == @loads[other] and amount <= best_refund }
    }

    if root == at or (root is none and node.is_goal()) {
      refunds[at] = @loads[at]
      best_refund = max(best_refund, @loads[at])
    }
  }

  // A cost is a distance, and none is counted beyond `far`.
  root_costs = refunds.map(refund => refund.map(amount => Int(min(best_refund - amount, far))))

  opposites = problem.links.opposite_arcs()
  exit_costs = opposites.map(arc => @arc_costs[arc])
  ceiling = problem.ceiling()
  prove are_root_costs(root_costs, problem.nodes)
  proof opposites_mirror(problem.links, opposites, @arc_costs, exit_costs)
  proof unfold is_charged_fairly(problem, @arc_costs, @funds, @loads, @total_charge)
  Ascent {
    is_complete: @turns.is_empty(),
    upper_bound: i128(ceiling) - @total_charge + best_refund,
    root_costs,
    exit_costs,
    entry_costs: take @arc_costs,
    gains_left: take @funds,
  }
}

fn Region.admit(edit self, node: Int) {
  proved require @is_sound(@distances.size), @is_member.get(node) == false
  claim @is_sound(@distances.size), @extends(old self), @members == old @members + [node]

  @distances[node] = @radius
  @is_member[node] = true
  @members.push(node)
}

// Admits the neighbors that can enter a member for free, and puts the others on the border.
fn Region.scan(edit self, problem: Problem, arc_costs: [Int], node: Int) {
  spec links = problem.links
  proved require @is_sound(problem.nodes.size), are_costs(arc_costs, links.targets.size)
  proved require @is_member.get(node) == true, @distance(node) == @radius
  claim @is_sound(problem.nodes.size), @extends(old self)
  claim @is_relaxed(links, arc_costs, node, links.row(node).size)
  claim never panics
  claim terminates

  first_arc = problem.links.first_edge(node)
  neighbors = problem.links.successors(node)
  @size = @size.saturating_add(1 + neighbors.size)
  for at, neighbor in neighbors {
    if @is_member[neighbor] { continue }
    cost = arc_costs[first_arc + at]
    if cost == 0 {
      @admit(neighbor)
    } else if cost < @distances[neighbor] - @radius {
      @approach(neighbor, @radius + cost)
    }
  }
}

inline fn Region.approach(edit self, node: Int, distance: Int) {
  proved require @is_sound(@distances.size),
    @is_member.get(node) == false,
    @radius <= distance < @distance(node)
  claim @is_sound(@distances.size), @extends(old self), @distance(node) == distance

  @distances[node] = distance
  @border.push((distance, node), comes_first)
}

// The node that's next to join. It stays on the border until it has.
fn Region.nearest(edit self) -> Int? {
  proved require @is_sound(@distances.size)
  claim @is_sound(@distances.size), identical(self, Region { ..old self, border: @border })
  claim if result is some(node) {
    @is_member.get(node) == false and @has_none_nearer(@distance(node))
  }

  claim never panics
  claim terminates

  while @border.peek() is some((_, node)) {
    decreases @border.items().size

    prove is_minimum(@border.items()[0], @border.items(), comes_first)
    if not @is_member[node] { return node }
    @border.pop(comes_first)
  }

  none
}

fn Region.clear(edit self) {
  proved require @is_sound(@distances.size)
  claim @is_clear(old @distances.size)
  claim never panics
  claim terminates

  for at, node in @members {
    invariant every i in 0..at {
      @distance(@members[i]) == far and @is_member.get(@members[i]) == false
    }

    invariant every other in 0..@distances.size {
      (@distances[other] == far and not @is_member[other])
        or (@distances[other] == (old @distances)[other]
          and @is_member[other] == (old @is_member)[other])
    }

    @distances[node] = far
    @is_member[node] = false
  }

  for at, (_, node) in @border.unordered() {
    invariant every other in 0..@distances.size {
      @distances[other] == far
        or any i in at..@border.items().size { @border.items()[i].1 == other }
    }

    @distances[node] = far
  }

  @members.clear()
  @border.clear()
  @payers.clear()
  @radius = 0
  @size = 0
}
