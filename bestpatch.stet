// Finds the connected set of nodes with the highest total score, in a graph where some scores are
// negative.

pub module

import ./afford
import ./multiples { rounds_alike, spendable }
import ./network { has_rival, has_rival_within, total_is_within_magnitude }
import ./patch
import ./rules {
  adds_no_barrier, are_apart, are_bounded, are_sound, avoid_barriers, fits, has_choice, is_barrier,
  is_bound, is_in_any, is_node_set, is_too_costly, is_valid_first, is_valid_further, leaves_no_gain,
  may_choose, names_no_node, needs_its_zeros, total,
}
import ./search/limited
import ./search/search

pub type Network = network.Network
pub type NetworkError = network.NetworkError
pub type CostError = network.CostError
pub type Patch = patch.Patch

pub data Options {
  // A node that the first patch has to have, whatever it loses.
  must_include: Int? = none,
  // The search for each patch stops after about this many looks at a node or an edge, and settles
  // for the best that it has found. However low this is, it finishes its first round, which takes
  // some tens of steps for each node and edge, or some hundreds under a limit on the cost.
  max_steps: Int = 200_000_000,
  // The most that a single node may lose. One that loses more is a barrier, which the search never
  // adds to a patch, though it may be the node that must be included. Below 0, this works as 0.
  max_node_loss: Int? = none,
}

pub data NoSuchNode { node: Int }

pub NoSuchNode is Shown {
  fn text(self) -> Text { "node {@node} has to be included, but isn't in the network" }
}

pub type LimitError = negative_limit | too_costly(Int)

pub LimitError is Shown {
  fn text(self) -> Text {
    match self {
      :negative_limit => "the limit on a patch's cost is negative"
      :too_costly(node) => "node {node} has to be included, but costs more than the limit"
    }
  }
}

// Returns the best patch that the search finds, or none if it has no node to choose.
pub fn find_patch(graph: Network, options: Options = Options {}) -> Patch? fails NoSuchNode {
  claim fails == names_no_node(graph, options)
  claim if succeeds { (result is none) == not has_choice(graph, options, none) }
  claim if succeeds and result is some(first) {
    first.is_sound(graph) and is_valid_first(graph, options, first, none)
  }

  // The search adds no barrier.
  claim if succeeds and result is some(first) {
    adds_no_barrier(graph, options, options.must_include, first.nodes)
  }

  // No connected set that has the node to be included, and no other barrier, scores more than the
  // bound.
  claim if succeeds and result is some(first) {
    is_bound(graph, options, options.must_include, [], first.upper_bound, none)
  }

  // So nothing beats a patch that's called best.
  claim if succeeds and result is some(first) and first.is_best() {
    is_bound(graph, options, options.must_include, [], first.score, none)
  }

  claim never panics except [search.wrong_proposal, "deep recursion"]
  claim terminates

  var found = find_patches(graph, 1, options)
  found.pop()
}

// Returns up to `count` patches that don't overlap. The first is the one from `find_patch`, and
// each further one is the best that's found among the nodes that are left. It stops early once none
// of those has a positive score.
pub fn find_patches(graph: Network, count: Int, options: Options = Options {}) -> List<Patch>
    fails NoSuchNode {
  claim fails == names_no_node(graph, options)
  claim if succeeds { are_sound(graph, result) and are_apart(result) }
  claim if succeeds and result.size > 0 { is_valid_first(graph, options, result[0], none) }
  claim if succeeds {
    every at in 1..result.size { is_valid_further(graph, result[at]) }
  }

  claim if succeeds { avoid_barriers(graph, options, result) }

  // No connected set that could have been chosen in a patch's place scores more than its bound.
  claim if succeeds { are_bounded(graph, options, result, none) }

  // There's no shortage of patches: one if any node may be chosen, and more while a gain is left.
  claim if succeeds { result.size <= max(count, 0) }
  claim if succeeds and count > 0 and has_choice(graph, options, none) { result.size > 0 }
  claim if succeeds and result.size < count {
    every node, score in graph.scores { score <= 0 or is_in_any(result, node) }
  }

  // It ends, and only panics if the search fails its own check. The recursion is two levels deep.
  claim never panics except [search.wrong_proposal, "deep recursion"]
  claim terminates

  check_included(graph, options)
  list_patches(graph, count, in_effect(graph, options), none)
}

// Returns the best patch that the search finds among those that cost `max_cost` or less, or none if
// no node that it may choose does.
pub fn find_patch_within(graph: Network, max_cost: Int, options: Options = Options {}) -> Patch?
    fails NoSuchNode | LimitError {
  claim fails
    == (max_cost < 0 or names_no_node(graph, options) or is_too_costly(graph, options, max_cost))
  claim if succeeds { (result is none) == not has_choice(graph, options, max_cost) }
  claim if succeeds and result is some(first) {
    first.is_sound(graph)
      and first.cost <= max_cost
      and is_valid_first(graph, options, first, max_cost)
  }

  // The search adds no barrier.
  claim if succeeds and result is some(first) {
    adds_no_barrier(graph, options, options.must_include, first.nodes)
  }

  // No connected set that fits, and has the node to be included and no other barrier, scores more
  // than the bound.
  claim if succeeds and result is some(first) {
    is_bound(graph, options, options.must_include, [], first.upper_bound, max_cost)
  }

  claim never panics except [search.wrong_proposal, "deep recursion"]
  claim terminates

  var found = find_patches_within(graph, 1, max_cost, options)
  found.pop()
}

// Like `find_patches`, but each patch costs `max_cost` or less. It stops early once no gain that
// fits is left.
pub fn find_patches_within(
  graph: Network,
  count: Int,
  max_cost: Int,
  options: Options = Options {},
) -> List<Patch> fails NoSuchNode | LimitError {
  claim fails
    == (max_cost < 0 or names_no_node(graph, options) or is_too_costly(graph, options, max_cost))
  claim if fails :negative_limit { max_cost < 0 }
  claim if fails :too_costly(node) {
    options.must_include == node and is_too_costly(graph, options, max_cost)
  }

  claim if fails NoSuchNode { node } {
    options.must_include == node and names_no_node(graph, options)
  }

  claim if succeeds { are_sound(graph, result) and are_apart(result) }

  // No patch costs more than the limit.
  claim if succeeds {
    every found in result { total(graph.costs, found.nodes) <= max_cost }
  }

  // No gain that would still fit is left touching the first patch.
  claim if succeeds and result.size > 0 { is_valid_first(graph, options, result[0], max_cost) }
  claim if succeeds {
    every at in 1..result.size { is_valid_further(graph, result[at]) }
  }

  claim if succeeds { avoid_barriers(graph, options, result) }

  // No connected set that fits, and could have been chosen in a patch's place, scores more than its
  // bound.
  claim if succeeds { are_bounded(graph, options, result, max_cost) }

  // There's no shortage of patches: one if any node may be chosen, and more while a gain that fits
  // is left.
  claim if succeeds { result.size <= max(count, 0) }
  claim if succeeds and count > 0 and has_choice(graph, options, max_cost) { result.size > 0 }
  claim if succeeds and result.size < count {
    every node, score in graph.scores {
      score <= 0 or graph.costs[node] > max_cost or is_in_any(result, node)
    }
  }

  // A limit that the whole network fits changes nothing.
  claim if succeeds and graph.costs.sum() <= max_cost {
    result == find_patches(graph, count, options)
  }

  claim never panics except [search.wrong_proposal, "deep recursion"]
  claim terminates

  if max_cost < 0 { fail LimitError.negative_limit }
  check_included(graph, options)
  if options.must_include is some(node) and graph.costs[node] > max_cost {
    fail LimitError.too_costly(node)
  }

  // A limit that the whole network fits rules nothing out, so the quicker search will do.
  prove every nodes: List<Int> {
    if is_node_set(nodes, graph.scores.size) { total(graph.costs, nodes) <= graph.costs.sum() }
  } by {
    total_is_within_magnitude(graph.costs, nodes)
  }

  limit: Int? = if graph.costs.sum() > max_cost { spendable(graph.costs, max_cost) } else { none }
  list_patches(graph, count, in_effect(graph, options), limit)
}

// If `max_node_loss` makes no node a barrier, each call returns what it does with that left out.
pub proof fn no_barrier_no_change(graph: Network, count: Int, max_cost: Int, options: Options) {
  require every node in 0..graph.scores.size { not is_barrier(graph, options, node) }

  spec left_out = Options { ..options, max_node_loss: none }
  claim if find_patch(graph, left_out) returns first { find_patch(graph, options) == first }
  claim if find_patches(graph, count, left_out) returns patches {
    find_patches(graph, count, options) == patches
  }

  claim if find_patch_within(graph, max_cost, left_out) returns first {
    find_patch_within(graph, max_cost, options) == first
  }

  claim if find_patches_within(graph, count, max_cost, left_out) returns patches {
    find_patches_within(graph, count, max_cost, options) == patches
  }
}

// If every cost is a multiple of some amount, rounding the limit down to a multiple of that amount
// changes no patch or bound.
pub proof fn rounded_limit_no_change(
  graph: Network,
  count: Int,
  max_cost: Int,
  options: Options,
  amount: Int,
) {
  require amount > 0, max_cost >= 0, every cost in graph.costs { cost % amount == 0 }

  spec rounded = max_cost - max_cost % amount
  claim if find_patch_within(graph, max_cost, options) returns first {
    find_patch_within(graph, rounded, options) == first
  }

  claim if find_patches_within(graph, count, max_cost, options) returns patches {
    find_patches_within(graph, count, rounded, options) == patches
  }

  rounds_alike(graph.costs, max_cost, amount)
}

// A `max_node_loss` that makes no node a barrier is dropped, so the search is the very same one.
fn in_effect(graph: Network, options: Options) -> Options {
  if graph.scores.any(score => loses_too_much(score, options)) { return options }
  Options { ..options, max_node_loss: none }
}

fn check_included(graph: Network, options: Options) fails NoSuchNode {
  if options.must_include is some(node) and not 0 <= node < graph.scores.size {
    fail NoSuchNode { node }
  }
}

fn list_patches(graph: Network, count: Int, options: Options, max_cost: Int?) -> List<Patch> {
  proved require not names_no_node(graph, options)
  proved require if max_cost is some(limit) {
    limit >= 0 and not is_too_costly(graph, options, limit)
  }

  claim are_sound(graph, result) and are_apart(result)
  claim every found in result { fits(found.cost, max_cost) }
  claim if result.size > 0 { is_valid_first(graph, options, result[0], max_cost) }
  claim every at in 1..result.size { is_valid_further(graph, result[at]) }
  claim avoid_barriers(graph, options, result)
  claim are_bounded(graph, options, result, max_cost)
  claim result.size <= max(count, 0)
  claim if count > 0 and has_choice(graph, options, max_cost) { result.size > 0 }
  claim if result.size < count {
    every node, score in graph.scores {
      score <= 0 or not fits(graph.costs[node], max_cost) or is_in_any(result, node)
    }
  }

  claim never panics except [search.wrong_proposal, "deep recursion"]
  claim terminates

  // A node is excluded if it's a barrier, doesn't fit by itself, or is in an earlier patch. Any
  // other is free.
  var is_excluded = excluded_at_first(graph, options, max_cost)
  var patches = List<Patch>()
  while patches.size < count and highest_free_node(graph.scores, is_excluded) is some(highest) {
    invariant is_excluded.size == graph.scores.size,
      every node in 0..is_excluded.size {
        is_excluded[node]
          == (is_in_any(patches, node) or not may_choose(graph, options, node, max_cost))
      }

    // Each patch keeps its rules and its bound as more are added.
    invariant (if patches.size > 0 { is_valid_first(graph, options, patches[0], max_cost) }),
      (every at in 1..patches.size { is_valid_further(graph, patches[at]) }),
      are_bounded(graph, options, patches, max_cost)

    // A patch has only free nodes, and the one barrier that starts free goes to the first patch.
    invariant avoid_barriers(graph, options, patches)

    if patches.size > 0 and graph.scores[highest] <= 0 { break }
    must_include = if patches.is_empty() { options.must_include } else { none }
    proposal = if max_cost is some(limit) {
      limited.propose(graph, is_excluded, must_include, highest, limit, options.max_steps)
    } else {
      search.propose(graph, is_excluded, must_include, highest, options.max_steps)
    }

    // Any other choice for this patch has only free nodes, so the search's bound covers it.
    prove is_bound(graph, options, must_include, patches, proposal.upper_bound, max_cost)

    // A patch always keeps its seed, so that mustn't be a neutral node that it could do without.
    seed = must_include else first_free_gain(graph, is_excluded, proposal.nodes) else highest
    found = take_patch(graph, proposal, seed, edit is_excluded, max_cost)

    prove needs_its_zeros(graph.scores, graph.edges, found.nodes, must_include)
    patches.push(found)
  }

  patches
}

fn excluded_at_first(graph: Network, options: Options, max_cost: Int?) -> List<Bool> {
  claim result.size == graph.scores.size
  claim every node in 0..result.size {
    result[node] == not may_choose(graph, options, node, max_cost)
  }

  claim never panics
  claim terminates

  var is_excluded = graph.costs.map(cost => max_cost is some(limit) and cost > limit)
  for node, score in graph.scores {
    if loses_too_much(score, options) and options.must_include != node { is_excluded[node] = true }
  }

  is_excluded
}

fn loses_too_much(score: Int, options: Options) -> Bool {
  options.max_node_loss is some(most) and score < -max(most, 0)
}

fn highest_free_node(scores: [Int], is_excluded: [Bool]) -> Int? {
  proved require is_excluded.size == scores.size
  claim if result is some(node) { 0 <= node < scores.size and not is_excluded[node] }
  claim every node, score in scores {
    is_excluded[node] or (result is some(highest) and score <= scores[highest])
  }

  var highest: Int? = none
  for node, score in scores {
    if not is_excluded[node] and (highest is not some(other) or score > scores[other]) {
      highest = node
    }
  }

  highest
}

fn first_free_gain(graph: Network, is_excluded: [Bool], nodes: [Int]) -> Int? {
  nodes.first_where(node => not is_excluded[node] and graph.scores[node] > 0)
}

fn take_patch(
  graph: Network,
  proposal: search.Proposal,
  seed: Int,
  edit is_excluded: [Bool],
  max_cost: Int?,
) -> Patch {
  proved require is_excluded.size == graph.scores.size,
    0 <= seed < is_excluded.size,
    not is_excluded[seed]
  proved require every node in proposal.nodes { 0 <= node < is_excluded.size }
  proved require if max_cost is some(limit) {
    graph.costs[seed] <= limit
      and not has_rival_within(graph, is_excluded, seed, limit, proposal.upper_bound)
  } else {
    not has_rival(graph, is_excluded, seed, proposal.upper_bound)
  }

  claim fits(result.cost, max_cost)
  claim result.score >= proposal.score, result.upper_bound == proposal.upper_bound
  claim result.is_sound(graph) and result.nodes.has(seed)
  claim patch.excludes_just(result.nodes, old is_excluded, is_excluded)
  claim needs_its_zeros(graph.scores, graph.edges, result.nodes, seed)
  claim every node in result.nodes {
    node == seed or proposal.nodes.has(node) or graph.scores[node] > 0
  }

  claim if every node in 0..is_excluded.size {
    if graph.scores[node] > 0 {
      (old is_excluded)[node] == not fits(graph.costs[node], max_cost)
    }
  } {
    leaves_no_gain(graph, result, max_cost)
  }

  claim never panics except [search.wrong_proposal]
  claim terminates

  var is_proposed = List.filled(graph.scores.size, false)
  for node in proposal.nodes {
    invariant every other in 0..is_proposed.size {
      if is_proposed[other] { proposal.nodes.has(other) }
    }

    is_proposed[node] = true
  }

  grown = if max_cost is some(limit) {
    afford.grow_within(graph, seed, is_proposed, edit is_excluded, limit, proposal.upper_bound)
  } else {
    patch.grow(graph, seed, is_proposed, edit is_excluded, proposal.upper_bound)
  }

  if grown.score < proposal.score { search.wrong_proposal() }
  grown
}
