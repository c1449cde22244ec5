import ./samples { capped_of, ring }

fn bound_at(price: F64, scores: [Int], max_cost: Int, must_include: Int? = none) -> i128 {
  var budget = Budget.new(1000)
  capped = capped_of(scores, ring(4), [2, 2, 2, 2], max_cost, must_include)
  quote(capped, price, 100, edit budget).upper_bound
}

test "with no price, the bound is the best score of any set" {
  expect bound_at(0.0, [5, 1, 7, -4], max_cost: 4) == 13
}

test "the right price brings the bound down to the best score of a set that fits" {
  expect bound_at(0.5, [5, 7, 1, -4], max_cost: 4) == 12
}

test "too high a price gives a loose bound" {
  expect bound_at(4.1, [5, 7, 6, -4], max_cost: 4) == 16
}

test "the whole limit is never priced above all the gains" {
  expect bound_at(100.0, [5, 7, 6, -4], max_cost: 4) == 18
}

test "a required node pays no toll, and its cost isn't sold again" {
  expect bound_at(2.6, [5, 7, 1, -4], max_cost: 4, must_include: 2) == 8
}

test "the first price is that of the first gain that wouldn't fit, best value first" {
  expect first_price(capped_of([6, 8, 3, -4], ring(4), [3, 2, 3, 1], max_cost: 4)) == 2.0
  expect first_price(capped_of([6, 8, 3, -4], ring(4), [3, 2, 3, 1], max_cost: 8)) == 0.0
}

test "the par price spreads a score over the room that the required node leaves" {
  expect par_price(capped_of([6, 8, 3, -4], ring(4), [3, 2, 3, 1], max_cost: 4), 10) == 2.5
  expect par_price(capped_of([6, 8, 3, -4], ring(4), [3, 2, 3, 1], 5, must_include: 3), 10) == 3.5
}
