import ./samples { capped_of, ring }

test "a pick is kept by the caller's numbers, if it fits and scores more" {
  scores = [1, 2, 3, 4, 5]
  part = capped_of(scores, ring(5), [1, 1, 1, 1, 1], max_cost: 2).without(0)
  var best = Best.lone(scores, 4)
  best.offer(part, part.pick(each([1, 2, 3], [0, 1])))
  expect best.nodes.numbers == [4] and best.score == 5

  best.offer(part, part.pick([1, 2]))
  expect best.nodes.numbers == [2, 3] and best.score == 7
}
