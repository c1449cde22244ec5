import ./samples { lists_of, problem_of }

fn scores_of(parts: [Problem]) -> List<List<Int>> {
  parts.map(part => part.nodes.map(node => node.score))
}

test "a problem leaves out excluded nodes, repeated edges and loops" {
  network = Network.new([1, 2, 3], [(0, 2), (0, 1), (0, 0), (0, 2)])
  problem = Problem.of(network, [false, true, false], 2)
  expect problem.nodes
    == [Node { score: 1, bundle: 0 }, Node { score: 3, bundle: 2, is_required: true }]
  expect lists_of(problem.links) == [[1], [0]]
}

test "a part is kept only if its gains could beat the floor" {
  problem = problem_of([4, 9, -7, -1, 3], [(0, 2), (2, 4), (1, 3)])
  expect scores_of(problem.parts_above(6)) == [[4, -7, 3], [9, -1]]
  expect scores_of(problem.parts_above(7)) == [[9, -1]]
  expect lists_of(problem.parts_above(6)[0].links) == [[1], [0, 2], [1]]
}

test "a part is kept only if it has every required node" {
  problem = problem_of([4, 9, -7, -1, 3], [(0, 2), (2, 4), (1, 3)], must_include: 2)
  expect scores_of(problem.parts_above(-1)) == [[4, -7, 3]]
  expect problem.requiring(1).parts_above(-100).is_empty()
}
