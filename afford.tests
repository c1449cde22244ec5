fn grown(network: Network, seed: Int, proposed: [Int], max_cost: Int) -> List<Int> {
  count = network.scores.size
  var is_excluded = List.filled(count, false)
  is_proposed = List.filled_by(count, node => proposed.has(node))
  found = grow_within(network, seed, is_proposed, edit is_excluded, max_cost, 1000)
  expect is_excluded == List.filled_by(count, node => found.nodes.has(node))
  found.nodes
}

fn path() -> Network {
  Network.new([1, 4, -1, 9, 2], [(0, 1), (1, 2), (2, 3), (3, 4)])
}

test "the proposed nodes go in before the gains that weren't" {
  expect grown(path(), 1, [1, 2, 3], max_cost: 3) == [1, 2, 3]
  expect grown(path(), 1, [1, 2, 3], max_cost: 5) == [0, 1, 2, 3, 4]
}

test "the limit is kept even if the proposal passes it" {
  expect grown(path(), 1, [1, 2, 3], max_cost: 2) == [1, 2]
}

test "a gain that doesn't fit is passed over for one that does" {
  expect grown(path().with_costs([5, 1, 1, 1, 2]), 1, [1, 2, 3], max_cost: 6) == [1, 2, 3, 4]
}

test "a neutral node that a gain makes needless leaves room for another gain" {
  edges = [(0, 1), (1, 2), (2, 3), (3, 0), (2, 4)]
  square = Network.new([4, 0, 3, 2, 1], edges).with_costs([1, 2, 1, 1, 2])
  expect grown(square, 0, [0, 1, 2], max_cost: 5) == [0, 2, 3, 4]
}

test "a neutral node that joins nothing is left out, even if it costs nothing" {
  pair = Network.new([4, 0], [(0, 1)]).with_costs([1, 0])
  expect grown(pair, 0, [0, 1], max_cost: 1) == [0]
}
