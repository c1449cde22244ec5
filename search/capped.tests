import ./samples { capped_of, ring }

test "a node is out of reach if the cheapest way to it passes the limit" {
  capped = capped_of([1, 1, 1, 1, 1, 1], ring(6), [1, 5, 1, 2, 1, 1], max_cost: 5, root: 0)
  expect capped.within_reach()?.names == [0, 3, 4, 5]
}

test "the required nodes are paid for once, wherever they are" {
  capped = capped_of([1, 1, 1, 1, 1, 1], ring(6), [1, 1, 2, 1, 1, 1], max_cost: 4, root: 0)
  expect capped.requiring(2)?.within_reach()?.names == [0, 1, 2, 5]
}

test "there's no solution if the required nodes don't fit, or can't be joined" {
  capped = capped_of([1, 1, 1, 1, 1, 1], ring(6), [1, 1, 1, 1, 1, 1], each(1, 3), root: 0)
  expect capped.requiring(3)?.within_reach() is none
}
