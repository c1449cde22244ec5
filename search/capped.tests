import ./samples { capped_of, ring }

test "a node is out of reach if the cheapest way to it passes the limit" {
  capped = capped_of([1, 1, 1, 1, 1, 1], ring(6), [1, 5, 1, 2, 1, 1], max_cost: 5, must_include: 0)
  expect capped.within_reach()?.names == [0, 3, 4, 5]
}

test "the required nodes are paid for once, wherever they are" {
  capped = capped_of([1, 1, 1, 1, 1, 1], ring(6), [1, 1, 2, 1, 1, 1], max_cost: 4, must_include: 0)
  expect capped.requiring(2)?.within_reach()?.names == [0, 1, 2, 5]
}

test "there's no solution if the required nodes don't fit, or can't be joined" {
  capped = capped_of([1, 1, 1, 1, 1, 1], ring(6), [1, 1, 1, 1, 1, 1], each(1, 3), must_include: 0)
  expect capped.requiring(3)?.within_reach() is none
}

test "a patch's surroundings reach four edges out, or as far as a quarter of the nodes" {
  var budget = Budget.new(0)
  large = capped_of(List.filled(99, 1), ring(99), List.filled(99, 1), max_cost: 5)
  expect large.around(CallerNodes { numbers: [10, 11] }, edit budget)?.names
    == [6, 7, 8, 9, 10, 11, 12, 13, 14, 15]

  small = capped_of(List.filled(20, 1), ring(20), List.filled(20, 1), max_cost: 5)
  expect small.around(CallerNodes { numbers: [10, 11] }, edit budget)?.names == [9, 10, 11, 12]
  expect small.around(CallerNodes { numbers: [10, 11, 12, 13] }, edit budget) is none
}

test "a network's parts come richest first, without those that can't beat the floor" {
  network = Network.new([3, 1, -9, 2, 7, 4], [(0, 1), (1, 2), (2, 3), (3, 4)])
  is_excluded = [false, false, true, false, false, false]
  expect Capped.parts_of(network, is_excluded, none, 2, 3).map(part => part.names)
    == [[3, 4], [0, 1], [5]]
  expect Capped.parts_of(network, is_excluded, none, 2, 4).map(part => part.names) == [[3, 4]]
  expect Capped.parts_of(network, is_excluded, 0, 2, 3).map(part => part.names) == [[0, 1]]
}
