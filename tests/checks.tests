// Checks a small network's patches against the model, which tries every set of nodes.

import bestpatch {
  LimitError, Network, Options, Patch, find_patch, find_patch_within, find_patches,
  find_patches_within,
}
import ./model { Case, Limit, bits_of }

// Checks the calls that have no limit. If no costs are given, the network keeps those of 1.
pub fn check_unlimited(case: Case, options: Options, costs: [Int]? = none) {
  var network = Network.new(case.scores, case.edges)
  if costs is some(given) { network = network.with_costs(given) }
  patches = find_patches(network, Int.max_value(), options)
  expect find_patch(network, options) == patches.first()

  no_limit = Limit { costs: costs else List.filled(case.scores.size, 1), max_cost: Int.max_value() }
  check_patches(patches, case, no_limit, options)
}

pub fn check_within(case: Case, limit: Limit, options: Options) {
  network = Network.new(case.scores, case.edges).with_costs(limit.costs)
  if options.must_include is some(node) and limit.costs[node] > limit.max_cost {
    expect find_patch_within(network, limit.max_cost, options) fails LimitError.too_costly(node)
    return
  }

  patches = find_patches_within(network, Int.max_value(), limit.max_cost, options)
  expect find_patch_within(network, limit.max_cost, options) == patches.first()
  check_patches(patches, case, limit, options)
}

// These are all the patches that a call with these options gave.
fn check_patches(patches: [Patch], case: Case, limit: Limit, options: Options) {
  var must_include = options.must_include
  var banned = case.barriers(options.max_node_loss)
  if must_include is some(node) { banned &= ~bits_of([node]) }
  expect patches.is_empty() == (case.best_score(must_include, banned, limit) is none)

  for at, patch in patches {
    best = case.best_score(must_include, banned, limit) else panic("a patch was found")
    set = bits_of(patch.nodes)
    expect patch.nodes == Set.of(patch.nodes).keys().sorted()
    expect case.is_connected(set) and set & banned == 0 and limit.fits(set)
    if must_include is some(node) { expect patch.nodes.has(node) }
    expect not case.has_needless_node(set, must_include)
    expect patch.score == patch.nodes.sum(node => case.scores[node])
    expect patch.cost == patch.nodes.sum(node => limit.costs[node])
    expect patch.score <= best <= patch.upper_bound
    expect patch.is_best() == (patch.score == patch.upper_bound)
    if options.max_steps == Int.max_value() { expect patch.is_best() }
    if at == 0 { expect not case.has_gain_touching_that_fits(set, limit) }
    if at > 0 { expect patch.score > 0 }
    (must_include, banned) = (none, banned | set)
  }

  expect case.best_score(none, banned, limit) is not some(left) or left <= 0
}
