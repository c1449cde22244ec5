// The owner's cases for the most that a single node may lose, and the corners that they leave out.

import bestpatch { Network, Options, find_patch, find_patches, find_patches_within }
import ./calls { summary }
import ./maps { row_of, three_squares }

fn listed(
  network: Network,
  max_node_loss: Int?,
  must_include: Int? = none,
) -> List<(List<Int>, Int)> {
  summary(find_patches(network, 5, Options { must_include, max_node_loss }))
}

fn ring() -> Network {
  Network.new([10, -4, -3, -3, 9], [(0, 1), (1, 4), (0, 2), (2, 3), (3, 4)])
}

test "a loss is crossed only if it's no deeper than the option allows" {
  row = row_of([9, -2, 6, -5, 8])
  expect listed(row, each(none, some(5))) == [([0, 1, 2, 3, 4], 16)]
  expect listed(row, each(4, 2)) == [([0, 1, 2], 13), ([4], 8)]
  expect listed(row, 1) == [([0], 9), ([4], 8), ([2], 6)]
}

test "a barrier isn't crossed from the node that must be included" {
  expect listed(row_of([9, -2, 6, -5, 8]), 4, must_include: 4) == [([4], 8), ([0, 1, 2], 13)]
}

test "a patch may go around a barrier" {
  expect listed(ring(), 4) == [([0, 1, 4], 15)]
  expect listed(ring(), 3) == [([0, 2, 3, 4], 13)]
  expect listed(ring(), 2) == [([0], 10), ([4], 9)]
}

test "under a limit, it goes around only if the longer way fits" {
  options = Options { max_node_loss: 3 }
  around = find_patches_within(ring(), 5, 4, options)
  expect summary(around) == [([0, 2, 3, 4], 13)] and around[0].cost == 4
  expect summary(find_patches_within(ring(), 5, 3, options)) == [([0], 10), ([4], 9)]
}

test "a value below 0 works as 0, and no value is refused" {
  row = row_of([4, 0, 3, -1, 5])
  expect listed(row, each(0, -6, Int.min_value())) == [([0, 1, 2], 7), ([4], 5)]
  expect listed(row, Int.max_value()) == [([0, 1, 2, 3, 4], 11)]
}

test "with no gain, the patch is the allowed node that loses least, if there is one" {
  pair = row_of([-3, -7])
  expect listed(pair, 3) == [([0], -3)]
  expect listed(pair, 2).is_empty()
  expect find_patch(pair, Options { max_node_loss: 2 }) is none
}

test "there's no patch if each node is either a barrier or too costly" {
  pair = row_of([-3, -7]).with_costs([2, 1])
  expect summary(find_patches_within(pair, 5, 1, Options { max_node_loss: 7 })) == [([1], -7)]
  expect find_patches_within(pair, 5, 1, Options { max_node_loss: 6 }).is_empty()
}

test "a barrier that must be included is in the first patch, and no other is" {
  row = row_of([9, -2, 6, -5, 8])
  expect listed(row, 1, must_include: 3) == [([2, 3, 4], 9), ([0], 9)]
  expect listed(row_of([-3, -7]), 2, must_include: 1) == [([1], -7)]

  options = Options { must_include: 3, max_node_loss: 1 }
  expect summary(find_patches_within(row, 5, 2, options)) == [([3, 4], 3), ([0], 9), ([2], 6)]
}

test "the deepest loss that a network may have is allowed only by the largest value" {
  lone = row_of([-Int.max_value()])
  expect listed(lone, Int.max_value()) == [([0], -Int.max_value())]
  expect listed(lone, Int.max_value() - 1).is_empty()
}

test "a motorway that's a barrier splits a map's patch in two" {
  map = three_squares(has_motorway: true)
  expect listed(map, 50).map(((nodes, score)) => (nodes.size, score)) == [(570, 2319)]
  expect listed(map, 49).map(((nodes, score)) => (nodes.size, score)) == [(379, 1379), (190, 990)]
}
