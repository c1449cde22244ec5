import ./samples { problem_of, ring }

// The caller's nodes that are in each node that's left, and in the best lone node.
data Outcome { left: List<List<Int>>, lone: List<Int> }

fn outcome(scores: [Int], edges: [(Int, Int)], must_include: Int? = none) -> Outcome {
  var bundles = Bundles.new(scores.size)
  simplified = simplify(problem_of(scores, edges, must_include), edit bundles)
  Outcome {
    left: simplified.problem.nodes.map(node => bundles.unpack([node.bundle]).sorted()),
    lone: if simplified.best_lone_node is some(node) {
      bundles.unpack([node.bundle]).sorted()
    } else {
      []
    },
  }
}

test "adjacent gains are merged, and so are the losses along a stretch" {
  expect outcome([5, 0, 2, -1, -3, 6, -9], ring(7)).left == [[0, 1, 2], [3, 4], [5], [6]]
}

test "a dead end is dropped if it loses, and folded into its neighbor if it gains" {
  edges = ring(4) + [(1, 4), (4, 5), (3, 6), (6, 7)]
  expect outcome([9, -5, 9, -5, -3, 2, -3, 4], edges).left == [[0], [1], [2], [3, 6, 7]]
}

test "a tree is solved outright" {
  edges = [(0, 1), (1, 2), (1, 3), (3, 4), (0, 5), (5, 6)]
  expect outcome([5, -2, 4, -3, 2, -1, 3], edges) == Outcome { left: [], lone: [0, 1, 2, 5, 6] }
}

test "a gain that's folded away still counts as a patch of its own" {
  expect outcome([1, -9, 1, -9, 7], ring(4) + [(1, 4)]).lone == [4]
}

test "a required dead end is kept though it loses" {
  expect outcome([-4, -1, 9, 20], [(0, 1), (1, 2)], must_include: 0).lone == [0, 1, 2]
  expect outcome([-4, -10, 9], [(0, 1), (1, 2)], must_include: 0).lone == [0]
}

test "required nodes that are folded together count as a patch before they're folded further" {
  scores = [-1, -1, -1, -9, 4, -1, 3]
  problem = problem_of(scores, ring(3) + [(2, 3), (3, 4), (4, 5), (5, 6)], must_include: 6)
  var bundles = Bundles.new(scores.size)
  expect simplify(problem.requiring(4), edit bundles).best_lone_node?.score == 6
}
