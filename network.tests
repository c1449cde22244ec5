test "an edge joins its nodes both ways" {
  network = Network.new([5, -1, 2], [(0, 1), (2, 1)])
  expect network.neighbors == [[1], [0, 2], [1]]
}

test "an edge to a node that isn't there is refused" {
  expect Network.new([5, -1], [(0, 1), each((1, 2), (2, 1), (-1, 0), (0, -1))]) fails :bad_edge(1)
}

test "scores are refused only if their magnitudes add up to more than an Int holds" {
  largest = Int.max_value()
  expect Network.new([largest - 1, each(1, -1)], []) succeeds
  expect Network.new([-largest, 0], []) succeeds
  expect Network.new([largest, each(1, -1)], []) fails :scores_too_large
  expect Network.new([Int.min_value()], []) fails :scores_too_large
}

test "costs are refused if one is negative, their number is wrong or their total is too large" {
  pair = Network.new([1, 2], [(0, 1)])
  expect pair.with_costs([1, -1]) fails :negative_cost(1)
  expect pair.with_costs([1, 1, 1]) fails :wrong_count
  expect pair.with_costs([]) fails :wrong_count
  expect pair.with_costs([9223372036854775807, 1]) fails :costs_too_large
  expect pair.with_costs([9223372036854775806, 1]) succeeds
  expect pair.with_costs([0, 0]) succeeds
}

expect "{CostError.negative_cost(3)}" == "node 3 has a negative cost"
expect "{NetworkError.bad_edge(3)}" == "edge 3 names a node that isn't in the network"
