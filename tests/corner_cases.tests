// The owner's cases for the corners where two rules meet, and for the failures.

import bestpatch {
  CostError, LimitError, Network, NetworkError, NoSuchNode, Options, find_patch, find_patch_within,
  find_patches, find_patches_within,
}
import ./calls { summary }
import ./maps { row_of }

test "a node that loses more than all the gains is in a patch only if it must be included" {
  row = row_of([4, -100, 3])
  expect summary(find_patches(row, 5)) == [([0], 4), ([2], 3)]

  options = Options { must_include: 1 }
  expect summary(find_patches(row, 5, options)) == [([0, 1, 2], -93)]
  expect summary(find_patches_within(row, 5, 2, options)) == [([0, 1], -96), ([2], 3)]
}

test "under a limit, the first patch stays on the poorer island if the node to include is there" {
  islands = Network.new([2, -1, 3, 50, 40], [(0, 1), (1, 2), (3, 4)])
  options = Options { must_include: 0 }
  expect summary(find_patches_within(islands, 5, 3, options)) == [([0, 1, 2], 4), ([3, 4], 90)]
  expect summary(find_patches_within(islands, 5, 2, options)) == [([0], 2), ([3, 4], 90), ([2], 3)]
}

test "a loss that costs nothing is crossed only if the gain beyond it fits" {
  row = row_of([5, -1, 4, -1, 3]).with_costs([6, 0, 4, 0, 6])
  patches = find_patches_within(row, 5, each(10, 11))
  expect summary(patches) == [([0, 1, 2], 8), ([4], 3)]
  expect patches.map(patch => patch.cost) == [10, 6]
  expect summary(find_patches_within(row, 5, 9)) == [([0], 5), ([2], 4), ([4], 3)]
  expect summary(find_patches_within(row, 5, 5)) == [([2], 4)]
}

test "if nothing has a cost, a limit of 0 rules nothing out" {
  patches = find_patches_within(row_of([5, -1, 4, -1, 3]).with_costs([0, 0, 0, 0, 0]), 5, 0)
  expect summary(patches) == [([0, 1, 2, 3, 4], 10)] and patches[0].cost == 0
}

test "fewer than 0 steps work as 0" {
  row = row_of([9, -2, 6, -20, 4, -1])
  (options, no_steps) = (Options { max_steps: each(-5, Int.min_value()) }, Options { max_steps: 0 })
  patches = find_patches(row, 5, options)
  expect patches == find_patches(row, 5, no_steps)
  expect summary(patches) == [([0, 1, 2], 13), ([4], 4)]

  within = find_patches_within(row, 5, 2, options)
  expect within == find_patches_within(row, 5, 2, no_steps)
  expect within.map(patch => (patch.nodes, patch.score)) == [([0], 9), ([2], 6), ([4], 4)]
}

test "asking for no patches gives none, but the node to include still has to exist" {
  pair = row_of([1, 2])
  expect find_patches(pair, -1).is_empty()
  expect find_patches(pair, 0, Options { must_include: 2 }) fails NoSuchNode { node: 2 }
}

test "a network with no nodes has none to include" {
  (empty, options) = (Network.new([], []), Options { must_include: 0 })
  expect find_patch(empty, options) fails NoSuchNode { node: 0 }
  expect find_patches(empty, 5, options) fails NoSuchNode { node: 0 }
  expect find_patch_within(empty, 5, options) fails NoSuchNode { node: 0 }
  expect find_patches_within(empty, 5, 5, options) fails NoSuchNode { node: 0 }
}

test "if several things are wrong, the failure names the first" {
  (row, largest) = (row_of([1, 2, 3]), Int.max_value())
  expect row.with_costs([-1, 1]) fails :wrong_count
  expect row.with_costs([largest, largest, -1]) fails :negative_cost(2)
  expect find_patches_within(row, 5, -1, Options { must_include: 7 }) fails :negative_limit
}

expect "{CostError.wrong_count}" == "the number of costs isn't the number of nodes"
expect "{CostError.costs_too_large}" == "the costs add up to more than an Int holds"
expect "{LimitError.negative_limit}" == "the limit on a patch's cost is negative"

expect "{NetworkError.scores_too_large}"
  == "the scores, without their signs, add up to more than an Int holds"
