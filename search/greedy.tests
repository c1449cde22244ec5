import ./samples { capped_of }

fn filled_from(nodes: [Int], scores: [Int], edges: [(Int, Int)], max_cost: Int) -> List<Int> {
  var budget = Budget.new(0)
  filled(capped_of(scores, edges, scores.map(_ => 1), max_cost), nodes, edit budget).sorted()
}

test "the room goes to the richest gains, and a set that doesn't fit gives nothing" {
  star = [(0, 1), (0, 2), (0, 3), (0, 4)]
  expect filled_from([0, 1], [-5, 1, 2, 4, 3], star, 4) == [0, 1, 3, 4]
  expect filled_from([0, 1], [-5, 1, 2, 4, 3], star, 1).is_empty()
}

test "a second hub is taken before a small loss that leads to nothing new" {
  edges = [(0, 2), (0, 3), (0, 4), (1, 4), (1, 5), (1, 6), (2, 7), (3, 7)]
  expect filled_from([0], [-5, -6, 4, 4, 4, 4, 4, -1], edges, 7) == [0, 1, 2, 3, 4, 5, 6]
}

test "a filling isn't held back by the nodes that an earlier one met" {
  row = capped_of([1, 2, 3, 4], [(0, 1), (1, 2), (2, 3)], [1, 1, 1, 1], max_cost: 2)
  var budget = Budget.new(0), met = Met.new(4)
  expect fill(row, [0], edit met, edit budget)?.nodes == [0, 1] and met.nodes == [0, 1, 2]
  expect fill(row, [3], edit met, edit budget)?.nodes == [3, 2] and met.nodes == [3, 2, 1]
}
