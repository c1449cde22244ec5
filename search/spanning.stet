// A connected set, seen as a tree that grows out from a root. The bounds are argued in these terms.

import ../rules { NodeSet, nodes_where }
import ./connected { changed, is_joined_up, is_sealed }
import ./links { Links }

// Each node but the root has a parent of lower rank. Its slot says which of its neighbors that is.
pub spec data Spanning { root: Int, set: NodeSet, slots: List<Int>, ranks: List<Int> }

pub spec fn Spanning.is_child(self, node: Int) -> Bool { @set.has(node) and node != @root }

pub spec fn Spanning.slot(self, node: Int) -> Int { @slots.get(node) else 0 }

pub spec fn Spanning.rank(self, node: Int) -> Int { max(@ranks.get(node) else 0, 0) }

pub spec fn Spanning.parent(self, links: Links, node: Int) -> Int {
  opaque

  claim if 0 <= @slot(node) < links.row(node).size { result == links.row(node)[@slot(node)] }

  links.row(node).get(@slot(node)) else -1
}

pub spec fn Spanning.has_parent(self, links: Links, node: Int) -> Bool {
  parent = @parent(links, node)
  0 <= @slot(node) < links.row(node).size
    and 0 <= parent < links.node_count()
    and @set.has(parent)
    and @rank(parent) < @rank(node)
}

pub spec fn Spanning.is_tree(self, links: Links) -> Bool {
  count = links.node_count()
  @slots.size == count
    and @ranks.size == count
    and 0 <= @root < count
    and @set.has(@root)
    and every node in 0..count {
      if @is_child(node) { @has_parent(links, node) }
    }
}

// The cost of entering a node from its parent.
pub spec fn Spanning.entry_cost(self, links: Links, costs: [Int], node: Int) -> Int {
  if @is_child(node) { costs.get(links.start(node) + @slot(node)) else 0 } else { 0 }
}

pub spec fn Spanning.cost(self, links: Links, costs: [Int]) -> Int {
  range_list(0, links.node_count()).sum(node => @entry_cost(links, costs, node))
}

pub spec fn is_spanned(links: Links, set: NodeSet, root: Int) -> Bool {
  any tree: Spanning {
    tree.is_tree(links)
      and tree.root == root
      and every node in 0..links.node_count() { tree.set.has(node) == set.has(node) }
  }
}

pub proof fn has_spanning_tree(links: Links, set: NodeSet, root: Int) {
  require links.is_two_way(),
    is_joined_up(links, set),
    0 <= root < links.node_count(),
    set.has(root)
  claim is_spanned(links, set, root)

  count = links.node_count()
  zeros = range_list(0, count).map(_ => 0)
  grows_to_span(links, set, Spanning {
    root,
    set: nodes_where(count, node => node == root),
    slots: zeros,
    ranks: zeros,
  })
}

spec fn count_outside(set: NodeSet, count: Int) -> Int {
  claim result >= 0

  range_list(0, count).count(node => not set.has(node))
}

proof fn grows_to_span(links: Links, set: NodeSet, tree: Spanning) {
  require links.is_two_way(), is_joined_up(links, set), tree.is_tree(links)
  require every node in 0..links.node_count() {
    if tree.set.has(node) { set.has(node) }
  }

  decreases count_outside(tree.set, links.node_count())
  claim is_spanned(links, set, tree.root)

  count = links.node_count()
  prove every node in 0..count {
    every slot in 0..links.row(node).size {
      if set.has(node) and not tree.set.has(node) and tree.set.has(links.row(node)[slot]) {
        is_spanned(links, set, tree.root)
      }
    }
  } by {
    larger = Spanning {
      root: tree.root,
      set: changed(tree.set, count, node, true),
      slots: tree.slots.with_item_at(node, slot),
      ranks: tree.ranks.with_item_at(node, tree.rank(links.row(node)[slot]) + 1),
    }

    grows_to_span(links, set, larger)
  }

  if not is_spanned(links, set, tree.root) { prove is_sealed(links, set, tree.set) }
}

proof fn is_on_side_of_root(links: Links, tree: Spanning, other: Links, side: NodeSet, node: Int) {
  require tree.is_tree(links), has_branches(links, tree, other), is_sealed(other, tree.set, side)
  require 0 <= node < links.node_count(), tree.set.has(node)
  decreases tree.rank(node)
  claim side.has(node) == side.has(tree.root)

  if node != tree.root {
    is_on_side_of_root(links, tree, other, side, tree.parent(links, node))
  }
}

// The other links join each of the tree's nodes to its parent.
pub spec fn has_branches(links: Links, tree: Spanning, other: Links) -> Bool {
  other.node_count() == links.node_count() and every node in 0..links.node_count() {
    if tree.is_child(node) { other.joins(node, tree.parent(links, node)) }
  }
}

pub proof fn tree_is_joined_up(links: Links, tree: Spanning, other: Links) {
  require tree.is_tree(links), has_branches(links, tree, other)
  claim is_joined_up(other, tree.set)

  prove every side: NodeSet {
    every node in 0..links.node_count() {
      if is_sealed(other, tree.set, side) and tree.set.has(node) {
        side.has(node) == side.has(tree.root)
      }
    }
  } by {
    is_on_side_of_root(links, tree, other, side, node)
  }
}

// Going down an arc lowers the height by no more than the child's weight.
pub spec fn covers_descents(links: Links, tree: Spanning, heights: [Int], weights: [Int]) -> Bool {
  heights.size == weights.size == links.node_count() and every node in 0..weights.size {
    weights[node] >= 0
      and if tree.is_child(node) {
        (heights.get(tree.parent(links, node)) else 0) - heights[node] <= weights[node]
      }
  }
}

// A path from the root enters each node at most once, so it can't descend by more than the total.
pub proof fn descent_is_covered(
  links: Links,
  tree: Spanning,
  heights: [Int],
  weights: [Int],
  node: Int,
) {
  require tree.is_tree(links),
    covers_descents(links, tree, heights, weights),
    0 <= node < weights.size,
    tree.set.has(node)
  claim heights[tree.root] - heights[node]
    <= range_list(0, weights.size).sum(other => weights[other])

  descent_is_covered_above(links, tree, heights, weights, node)
}

spec fn weight_up_to(tree: Spanning, weights: [Int], rank: Int) -> Int {
  range_list(0, weights.size).sum(node => if tree.rank(node) <= rank { weights[node] } else { 0 })
}

proof fn descent_is_covered_above(
  links: Links,
  tree: Spanning,
  heights: [Int],
  weights: [Int],
  node: Int,
) {
  require tree.is_tree(links),
    covers_descents(links, tree, heights, weights),
    0 <= node < weights.size,
    tree.set.has(node)
  decreases tree.rank(node)
  claim heights[tree.root] - heights[node] <= weight_up_to(tree, weights, tree.rank(node))

  if node != tree.root {
    parent = tree.parent(links, node)
    descent_is_covered_above(links, tree, heights, weights, parent)
    all = range_list(0, weights.size)
    sum_differs_at(
      all,
      node,
      other => if tree.rank(other) <= tree.rank(node) { weights[other] } else { 0 },
      other => if tree.rank(other) <= tree.rank(node) and other != node {
        weights[other]
      } else {
        0
      },
    )
    sum_le(
      all,
      other => if tree.rank(other) <= tree.rank(parent) { weights[other] } else { 0 },
      other => if tree.rank(other) <= tree.rank(node) and other != node {
        weights[other]
      } else {
        0
      },
    )
  }
}
