// Turns a pick that passes the limit, or leaves room, into one that makes good use of it. It spans
// the pick and the gains beside it with a tree, and works up from the leaves to the best part of
// that tree that fits.
//
// Scores are floats here, since they only guide the choice.

import ./budget { Budget }
import ./bundles { Bundles }
import ./capped { Capped }

// The most ways of taking a limb that are kept. Up to this many different costs, none is lost.
const max_ways = 256

// A node of the tree, and its parent's position, which is before its own.
data Twig { node: Int, parent: Int }

// One way to take a node and some of what hangs from it.
data Way { cost: Int, score: F64, bundle: Int }

// The ways are in ascending order of both cost and score.
data Limb { ways: List<Way>, size: Int = 1, is_required: Bool }

// The pick has to be connected, and have the required nodes. It returns no nodes if no part of the
// tree that has those fits.
internal fn best_fit(capped: Capped, pick: [Int], price: F64, edit budget: Budget) -> List<Int> {
  tree = tree_around(capped, pick, price)
  budget.spend(capped.problem.size())
  var bundles = Bundles.new(capped.costs.size), best: Way? = none
  var limbs = tree.map(twig => {
    node = capped.problem.nodes[twig.node]
    way = Way { cost: capped.costs[twig.node], score: F64(node.score), bundle: twig.node }
    Limb { ways: if way.cost <= capped.room { [way] } else { [] }, is_required: node.is_required }
  })

  is_rooted = capped.problem.required_count() > 0
  while limbs.pop() is some(limb) {
    if (limbs.is_empty() or not is_rooted) and limb.ways.last() is some(way) {
      if best is not some(other) or way.score > other.score { best = way }
    }

    if limbs.is_empty() { break }
    limbs[tree[limbs.size].parent].graft(limb, capped.room, price, edit bundles, edit budget)
  }

  if best is some(way) { bundles.unpack([way.bundle]) } else { [] }
}

// By Prim's algorithm, from a required node if there is one. It takes the richest edges first, and
// the pick's before any others, so that the nodes that are worth least end up as leaves.
fn tree_around(capped: Capped, pick: [Int], price: F64) -> List<Twig> {
  nodes = capped.problem.nodes
  root = pick.max_by(node => (nodes[node].is_required, nodes[node].score)) else return []
  worths = List.filled_by(nodes.size, at => F64(nodes[at].score) - price * F64(capped.costs[at]))
  var is_picked = List.filled(nodes.size, false), is_in_tree = List.filled(nodes.size, false)
  for node in pick { is_picked[node] = true }

  var tree = List<Twig>(), edges = Heap<(Bool, F64, Twig)>()
  edges.push((true, 0.0, Twig { node: root, parent: 0 }), is_richer)
  while edges.pop(is_richer) is some((_, _, twig)) {
    if is_in_tree[twig.node] { continue }
    is_in_tree[twig.node] = true
    for other in capped.problem.links.successors(twig.node) {
      if is_in_tree[other] { continue }
      if is_picked[other] or (is_picked[twig.node] and nodes[other].score > 0) {
        worth = worths[twig.node] + worths[other]
        edges.push((is_picked[other], worth, Twig { node: other, parent: tree.size }), is_richer)
      }
    }

    tree.push(twig)
  }

  tree
}

fn is_richer(a: (Bool, F64, Twig), b: (Bool, F64, Twig)) -> Bool { (a.0, a.1) > (b.0, b.1) }

// Adds the ways that also take some of a limb that hangs from this one. Of those whose costs are
// close, it keeps the one that's worth most at the price.
fn Limb.graft(
  edit self,
  child: Limb,
  room: Int,
  price: F64,
  edit bundles: Bundles,
  edit budget: Budget,
) {
  additions = child.ways.filter(way => child.is_required or way.score > 0.0)
  if additions.is_empty() and not child.is_required { return }
  @is_required |= child.is_required
  @size = min(@size + child.size, max_ways)
  budget.spend(@ways.size * (additions.size + 1) / 2)

  own_ways = replace(edit @ways, [])
  least = own_ways.first()?.cost else return
  low = if child.is_required { least.saturating_add(additions.first()?.cost else 0) } else { least }
  high = (own_ways.last()?.cost else 0).saturating_add(additions.last()?.cost else 0)
  var shelf = Shelf.new(min(low, room), min(high, room), min(4 * @size, max_ways), price)
  for own in own_ways {
    if not child.is_required { shelf.offer(own, none) }
    for addition in additions {
      if addition.cost > room - own.cost { break }
      way = Way { ..own, cost: own.cost + addition.cost, score: own.score + addition.score }
      shelf.offer(way, addition.bundle)
    }
  }

  for slot in shelf.slots {
    (way, added) = slot else continue
    if @ways.last() is some(last) and way.score <= last.score { continue }
    bundle = if added is some(other) { bundles.join(way.bundle, other) } else { way.bundle }
    @ways.push(Way { ..way, bundle })
  }
}

// A slot for each span of costs. Each holds a way, and the bundle that has yet to be joined to it.
type Shelf { low: Int, width: Int, price: F64, slots: List<(Way, Int?)?> }

// The lowest cost has a slot to itself, since it may be the only way through to a richer limb.
fn Shelf.new(low: Int, high: Int, slot_count: Int, price: F64) -> Shelf {
  width = max((high - low).ceil_div(slot_count), 1)
  Shelf { low, width, price, slots: List.filled((high - low).ceil_div(width) + 1, none) }
}

inline fn Shelf.offer(edit self, way: Way, added: Int?) {
  edit slot = @slots[(way.cost - @low).ceil_div(@width)]
  if slot is not some((other, _)) or way.score - other.score > @price * F64(way.cost - other.cost) {
    slot = (way, added)
  }
}
