test "a node is ruinous if the free gains, other than the start's, can't pay for it" {
  network = Network.new([50, 4, 3, 9, -6, -7, -8], [])
  is_excluded = [false, false, false, true, false, false, false]
  expect excluded_or_ruinous(network, is_excluded, 0)
    == [false, false, false, true, false, true, true]
}

test "the start is never ruinous" {
  expect excluded_or_ruinous(Network.new([-9, 1, -9], []), [false; 3], 0) == [false, false, true]
}
