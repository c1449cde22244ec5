fn path() -> Network {
  Network.new([4, -1, 3, 2, -5, 9], [(0, 1), (1, 2), (2, 3), (3, 4), (4, 5)])
}

fn flags(nodes: [Int]) -> List<Bool> { List.filled_by(6, node => nodes.has(node)) }

test "a patch takes in the gains that touch it, and no proposed node that it can't reach" {
  var is_excluded = flags([])
  patch = grow(path(), 1, flags([1, 5]), edit is_excluded, 12)
  expect patch.nodes == [0, 1, 2, 3] and patch.score == 8
  expect is_excluded == flags([0, 1, 2, 3])
}

test "a patch doesn't spread through a node that's excluded" {
  var is_excluded = flags([2])
  expect grow(path(), 0, flags([0, 1, 2, 3]), edit is_excluded, 4).nodes == [0, 1]
}

test "a patch is best only when its score meets its bound" {
  expect Patch { nodes: [5], score: 9, cost: 1, upper_bound: 9 }.is_best()
  expect not Patch { nodes: [5], score: 9, cost: 1, upper_bound: 10 }.is_best()
}

test "a gain that's taken in can make a proposed neutral node needless" {
  square = Network.new([4, 0, 3, 2], [(0, 1), (1, 2), (2, 3), (3, 0)])
  var is_excluded = List.filled(4, false)
  expect grow(square, 0, [true, true, true, false], edit is_excluded, 9).nodes == [0, 2, 3]
  expect is_excluded == [true, false, true, true]
}

test "of two neutral nodes that could each go, the same one stays whatever the order of the edges" {
  edges = [(0, 1), (1, 2), (2, 3), (3, 0)]
  square = Network.new([4, 0, 3, 0], if each(true, false) { edges.reversed() } else { edges })
  var is_excluded = List.filled(4, false)
  expect grow(square, 0, List.filled(4, true), edit is_excluded, 7).nodes == [0, 1, 2]
}
