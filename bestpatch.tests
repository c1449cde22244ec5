import ./tests/maps { row_of }

fn best_nodes(graph: Network, must_include: Int? = none) -> List<Int> {
  found = find_patch(graph, Options { must_include }) else panic("there are nodes")
  expect found.is_best()
  found.nodes
}

test "a costly stretch is crossed only if what's beyond it pays for that" {
  expect best_nodes(row_of([9, -2, -3, 6])) == [0, 1, 2, 3]
  expect best_nodes(row_of([9, -2, -3, 4])) == [0]
}

test "gains share the cost of a junction that none of them could pay for alone" {
  star = Network.new([-7, 5, 4, 4], [(0, 1), (0, 2), (0, 3)])
  expect best_nodes(star) == [0, 1, 2, 3]
}

test "the node that must be included is, whatever it costs" {
  expect best_nodes(row_of([9, -20, -1, 3, -5]), must_include: 4) == [3, 4]
}

test "with no gains, the patch is the node that loses least" {
  expect best_nodes(row_of([-4, -2, -3])) == [1]
}

test "a network with no nodes has no patch" { expect find_patch(Network.new([], [])) is none }

test "the node that must be included has to exist" {
  node = each(-1, 2)
  expect find_patch(row_of([1, 2]), Options { must_include: node }) fails NoSuchNode { .. }
}

test "further patches come best first, until there are enough or no gain is left" {
  graph = row_of([3, -9, 5, -1, 4, -9, 6, -9])
  expect find_patches(graph, 9).map(found => found.nodes) == [[2, 3, 4], [6], [0]]
  expect find_patches(graph, 2).map(found => found.score) == [8, 6]
  expect find_patches(graph, 0).is_empty()
}

test "only the first patch has the node that must be included, so a further one may beat it" {
  found = find_patches(row_of([3, -9, 5]), 9, Options { must_include: 0 })
  expect found.map(each_one => (each_one.nodes, each_one.upper_bound)) == [([0], 3), ([2], 5)]
}

test "a node that scores 0 is only in a patch to join other nodes" {
  ring = List.filled_by(8, node => (node, (node + 1) % 8))
  graph = Network.new([5, 0, 4, 0, 0, 0, 0, 0], ring)
  expect best_nodes(graph) == [0, 1, 2]
  expect best_nodes(graph, must_include: 7) == [0, 1, 2, 7]
  expect best_nodes(Network.new(List.filled(8, 0), ring)) == [0]
}

test "a node that scores 0 is left out when a later path makes it needless" {
  edges = [(0, 1), (2, 3), (4, 5), (0, 2), (1, 3), (2, 4), (3, 5)]
  expect best_nodes(Network.new([0, 38, 0, 0, -1, 37], edges), must_include: 2) == [1, 2, 3, 5]
}

// The ring doesn't shrink, so simplifying stops as soon as the triangle is one node.
test "an island that merges into one node is still a patch" {
  ring = List.filled_by(100, node => (node, (node + 1) % 100))
  scores = List.filled_by(100, node => if node % 2 == 0 { 5 } else { -9 }) + [2, 2, 2]
  graph = Network.new(scores, ring + [(100, 101), (101, 102), (102, 100)])
  expect best_nodes(graph) == [100, 101, 102]
}

test "a patch reports its cost, which is never taken off its score" {
  graph = Network.new([10, -1, -4, 9], [(0, 1), (1, 3), (0, 2), (2, 3)])
  expect find_patch(graph)?.cost == 3

  found = find_patches(graph.with_costs([1, 5, 2, 1]), 5)
  expect found.map(one => (one.nodes, one.score, one.cost)) == [([0, 1, 3], 18, 7)]
}

expect "{NoSuchNode { node: 7 }}" == "node 7 has to be included, but isn't in the network"
