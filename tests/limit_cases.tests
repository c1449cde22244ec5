// The owner's cases for the limit on a patch's cost.

import bestpatch {
  LimitError, Network, NoSuchNode, Options, find_patch_within, find_patches_within,
}
import ./maps { row_of }

// The nodes, score and cost of each patch, all of which have to be called best.
fn listed(
  network: Network,
  max_cost: Int,
  must_include: Int? = none,
) -> List<(List<Int>, Int, Int)> {
  patches = find_patches_within(network, 5, max_cost, Options { must_include })
  expect patches.all(patch => patch.is_best())
  patches.map(patch => (patch.nodes, patch.score, patch.cost))
}

fn square() -> Network {
  Network.new([10, -1, -4, 9], [(0, 1), (1, 3), (0, 2), (2, 3)]).with_costs([1, 5, 2, 1])
}

test "a loss is crossed only if the patch then fits" {
  row = row_of([9, -2, 6, -20, 4, -1])
  expect listed(row, 3) == [([0, 1, 2], 13, 3), ([4], 4, 1)]
  expect listed(row, 2) == [([0], 9, 1), ([2], 6, 1), ([4], 4, 1)]
}

test "a patch may be only a part of a stretch of gains" {
  expect listed(row_of([5, 1, 1, 7, 2]), 2) == [([3, 4], 9, 2), ([0, 1], 6, 2), ([2], 1, 1)]
}

test "a way that loses more is taken if the better one costs too much" {
  expect listed(square(), 7) == [([0, 1, 3], 18, 7)]
  expect listed(square(), 6) == [([0, 2, 3], 15, 4)]
  expect listed(square(), 3) == [([0], 10, 1), ([3], 9, 1)]
  expect listed(square(), 0).is_empty()
  expect find_patch_within(square(), 0) is none
}

test "the node that must be included counts toward the first patch's cost" {
  expect listed(square(), 6, must_include: 1) == [([0, 1], 9, 6), ([3], 9, 1)]
  expect listed(square(), 5, must_include: 1) == [([1], -1, 5), ([0, 2, 3], 15, 4)]
}

test "the node that must be included has to exist and fit, however many patches are asked for" {
  count = each(5, 1, 0, -1)
  expect find_patches_within(square(), count, 4, Options {
    must_include: 1,
  }) fails LimitError.too_costly(1)

  expect find_patches_within(square(), count, 4, Options { must_include: 4 }) fails NoSuchNode {
    node: 4,
  }
}

test "a node that scores 0 and costs nothing is only in a patch to join others, or alone" {
  star = Network.new([0, 7, 5, 5], [(0, 1), (0, 2), (0, 3)]).with_costs([0, 3, 2, 2])
  expect listed(star, 4) == [([0, 2, 3], 10, 4), ([1], 7, 3)]
  expect listed(star, 0) == [([0], 0, 0)]

  found = listed(star, 3)
  expect found[0] == ([1], 7, 3) and found[1..].sorted() == [([2], 5, 2), ([3], 5, 2)]
}

test "if no gain fits, the patch is the node that loses least among those that do" {
  expect listed(row_of([9, -1, -5, -3]).with_costs([3, 3, 1, 2]), 2) == [([3], -3, 2)]
}

test "a negative limit is refused" {
  expect find_patches_within(row_of([1, 2]), each(5, 0), -1) fails LimitError.negative_limit
  expect find_patch_within(Network.new([], []), -1) fails LimitError.negative_limit
}

test "the costs may add up to the largest Int" {
  largest = 9223372036854775806
  expect listed(row_of([1, 2]).with_costs([largest, 1]), largest)
    == [([1], 2, 1), ([0], 1, largest)]
}

expect "{LimitError.too_costly(1)}" == "node 1 has to be included, but costs more than the limit"
