test "a node is ruinous if the free gains, other than the start's, can't pay for it" {
  network = Network.new([50, 4, 3, 9, -6, -7, -8], [])
  is_taken = [false, false, false, true, false, false, false]
  expect taken_or_ruinous(network, is_taken, 0) == [false, false, false, true, false, true, true]
}

test "the start is never ruinous" {
  expect taken_or_ruinous(Network.new([-9, 1, -9], []), [false; 3], 0) == [false, false, true]
}
