// Turns a pick that passes the limit, or leaves room, into one that makes good use of it. It spans
// the pick and the gains beside it with a tree, and works up from the leaves to the best part of
// that tree that fits.
//
// Scores are floats here, since they only guide the choice.

import ../rules { are_below }
import ./budget { Budget }
import ./bundles { Bundles }
import ./capped { Capped }
import ./links { targets_are_nodes }

// The most ways of taking a limb that are kept. Up to this many different costs, none is lost.
const max_ways = 256

type WayCount = Int where 1 <= it <= max_ways

// A node of the tree, and its parent's position, which is before its own.
data Twig { node: Int, parent: Int }

// One way to take a node and some of what hangs from it.
data Way { cost: Int, score: F64, bundle: Int }

// The ways are in ascending order of both cost and score.
data Limb { ways: List<Way>, size: WayCount = 1, is_required: Bool }

// The pick has to be connected, and have the required nodes. It returns no nodes if no part of the
// tree that has those fits.
internal fn best_fit(capped: Capped, pick: [Int], price: F64, edit budget: Budget) -> List<Int> {
  proved require are_below(pick, capped.costs.size)
  claim are_below(result, capped.costs.size), budget.is_after(old budget)
  claim never panics
  claim terminates

  tree = tree_around(capped, pick, price)
  budget.spend(capped.problem.size())
  var bundles = Bundles.new(capped.costs.size), best: Way? = none
  var limbs = tree.map(twig => {
    node = capped.problem.nodes[twig.node]
    way = Way { cost: capped.costs[twig.node], score: F64(node.score), bundle: twig.node }
    Limb { ways: if way.cost <= capped.room { [way] } else { [] }, is_required: node.is_required }
  })

  is_rooted = capped.problem.required_count() > 0
  while limbs.pop() is some(limb) {
    invariant limbs.size <= tree.size,
      bundles.node_count == capped.costs.size,
      budget.is_after(old budget)
    invariant every other in limbs { other.is_in_range(capped.room, bundles.count()) }
    invariant if best is some(way) { 0 <= way.bundle < bundles.count() }
    decreases limbs.size

    if (limbs.is_empty() or not is_rooted) and limb.ways.last() is some(way) {
      if best is not some(other) or way.score > other.score { best = way }
    }

    if limbs.is_empty() { break }
    limbs[tree[limbs.size].parent].graft(limb, capped.room, price, edit bundles, edit budget)
  }

  if best is some(way) { bundles.unpack([way.bundle]) } else { [] }
}

// By Prim's algorithm, from a required node if there is one. It takes the richest edges first, and
// the pick's before any others, so that the nodes that are worth least end up as leaves.
fn tree_around(capped: Capped, pick: [Int], price: F64) -> List<Twig> {
  proved require are_below(pick, capped.costs.size)
  claim is_in_order(result, capped.costs.size)
  claim never panics
  claim terminates

  proof targets_are_nodes(capped.problem.links)
  nodes = capped.problem.nodes
  root = pick.max_by(node => (nodes[node].is_required, nodes[node].score)) else return []
  worths = List.filled_by(nodes.size, at => F64(nodes[at].score) - price * F64(capped.costs[at]))
  var is_picked = List.filled(nodes.size, false), is_in_tree = List.filled(nodes.size, false)
  for node in pick { is_picked[node] = true }

  var tree = List<Twig>(), edges = Heap<(Bool, F64, Twig)>()
  edges.push((true, 0.0, Twig { node: root, parent: 0 }), is_richer)
  while edges.pop(is_richer) is some((_, _, twig)) {
    invariant is_in_tree.size == nodes.size, is_in_order(tree, nodes.size)
    invariant every edge in edges.items() { edge.2.may_follow(tree.size, nodes.size) }
    decreases (is_in_tree.count(is_in => not is_in), edges.size)

    if is_in_tree[twig.node] { continue }
    is_in_tree[twig.node] = true
    for other in capped.problem.links.successors(twig.node) {
      invariant every edge in edges.items() { edge.2.may_follow(tree.size + 1, nodes.size) }

      if is_in_tree[other] { continue }
      if is_picked[other] or (is_picked[twig.node] and nodes[other].score > 0) {
        worth = worths[twig.node] + worths[other]
        edges.push((is_picked[other], worth, Twig { node: other, parent: tree.size }), is_richer)
      }
    }

    tree.push(twig)
  }

  tree
}

fn is_richer(a: (Bool, F64, Twig), b: (Bool, F64, Twig)) -> Bool { (a.0, a.1) > (b.0, b.1) }

// Adds the ways that also take some of a limb that hangs from this one. Of those whose costs are
// close, it keeps the one that's worth most at the price.
fn Limb.graft(
  edit self,
  child: Limb,
  room: Int,
  price: F64,
  edit bundles: Bundles,
  edit budget: Budget,
) {
  proved require @is_in_range(room, bundles.count()), child.is_in_range(room, bundles.count())
  claim @is_in_range(room, bundles.count()),
    bundles.extends(old bundles),
    budget.is_after(old budget)
  claim never panics
  claim terminates

  additions = child.ways.filter(way => child.is_required or way.score > 0.0)
  if additions.is_empty() and not child.is_required { return }
  @is_required |= child.is_required
  @size = min(@size + child.size, max_ways)
  budget.spend(@ways.size.saturating_mul(additions.size + 1) / 2)

  (own_low, own_high) = cost_range(@ways)
  (added_low, added_high) = cost_range(additions)
  low = if child.is_required { own_low.saturating_add(added_low) } else { own_low }
  high = min(own_high.saturating_add(added_high), room)
  var shelf = Shelf.new(min(low, high), high, min(4 * @size, max_ways), price)
  for own in @ways {
    invariant shelf.is_in_range(room, bundles.count()), shelf.low <= low, shelf.high == high

    if not child.is_required { shelf.offer(own, none) }
    for addition in additions {
      if addition.cost > room - own.cost { break }
      way = Way { ..own, cost: own.cost + addition.cost, score: own.score + addition.score }
      shelf.offer(way, addition.bundle)
    }
  }

  @ways.clear()
  for slot in shelf.slots {
    (way, added) = slot else continue
    if @ways.last() is some(last) and way.score <= last.score { continue }
    bundle = if added is some(other) { bundles.join(way.bundle, other) } else { way.bundle }
    @ways.push(Way { ..way, bundle })
  }
}

// The lowest and the highest cost, which are both 0 if there are no ways.
fn cost_range(ways: [Way]) -> (Int, Int) {
  proved require every way in ways { way.cost >= 0 }
  claim 0 <= result.0 <= result.1, every way in ways { result.0 <= way.cost <= result.1 }

  (ways.min_by(way => way.cost)?.cost else 0, ways.max_by(way => way.cost)?.cost else 0)
}

// A slot for each span of costs. Each holds a way, and the bundle that has yet to be joined to it.
type Shelf { low: Int, high: Int, width: Int, price: F64, slots: List<(Way, Int?)?> }

// The lowest cost has a slot to itself, since it may be the only way through to a richer limb.
fn Shelf.new(low: Int, high: Int, slot_count: WayCount, price: F64) -> Shelf {
  proved require 0 <= low <= high
  claim result.low == low, result.high == high, result.has_a_slot_for_each_cost()
  claim every slot in result.slots { slot is none }
  claim never panics

  width = max((high - low).ceil_div(slot_count), 1)
  Shelf { low, high, width, price, slots: List.filled(min(high - low, slot_count) + 1, none) }
}

inline fn Shelf.offer(edit self, way: Way, added: Int?) {
  proved require @has_a_slot_for_each_cost(), @low <= way.cost <= @high
  proved require every slot in @slots {
    if slot is some((other, _)) { other.cost >= 0 }
  }

  claim identical(self, Shelf { ..old self, slots: @slots }), @slots.size == old @slots.size
  claim every at, slot in @slots {
    identical(slot, (old @slots)[at]) or identical(slot, some((way, added)))
  }

  claim never panics

  edit slot = @slots[(way.cost - @low).ceil_div(@width)]
  if slot is not some((other, _)) or way.score - other.score > @price * F64(way.cost - other.cost) {
    slot = (way, added)
  }
}

// The claims are written in these terms.

spec fn Twig.may_follow(self, earlier_count: Int, node_count: Int) -> Bool {
  0 <= @node < node_count and 0 <= @parent < max(earlier_count, 1)
}

spec fn is_in_order(tree: [Twig], node_count: Int) -> Bool {
  every at, twig in tree { twig.may_follow(at, node_count) }
}

spec fn Way.is_in_range(self, room: Int, bundle_count: Int) -> Bool {
  0 <= @cost <= room and 0 <= @bundle < bundle_count
}

spec fn Limb.is_in_range(self, room: Int, bundle_count: Int) -> Bool {
  room >= 0 and every way in @ways { way.is_in_range(room, bundle_count) }
}

spec fn Shelf.has_a_slot_for_each_cost(self) -> Bool {
  @low >= 0 and @width > 0 and @high - @low <= (@slots.size - 1) * @width
}

spec fn Shelf.is_in_range(self, room: Int, bundle_count: Int) -> Bool {
  @has_a_slot_for_each_cost() and every slot in @slots {
    if slot is some((way, added)) {
      way.is_in_range(room, bundle_count)
        and if added is some(bundle) { 0 <= bundle < bundle_count }
    }
  }
}
