import random
import ./samples { capped_of }

fn fitted(capped: Capped, pick: [Int]) -> List<Int> {
  var budget = Budget.new(0)
  best_fit(capped, pick, 1.0, edit budget).sorted()
}

fn path(size: Size) -> List<(Int, Int)> { List.filled_by(size - 1, node => (node, node + 1)) }

test "a pick that passes the limit is cut down to its best part, wherever that is" {
  capped = capped_of([9, -5, 1, 6, 7], path(5), [1, 1, 1, 1, 1], max_cost: 3)
  expect fitted(capped, [0, 1, 2, 3, 4]) == [2, 3, 4]
}

test "a pick that leaves room takes in the gains beside it" {
  capped = capped_of([2, 9, 3, 8], path(4), [1, 1, 1, 1], max_cost: 2)
  expect fitted(capped, [1]) == [1, 2]
}

test "the required nodes are kept, or else nothing is" {
  capped = capped_of([9, 1, -1, -2, -3], path(5), [1, 1, 1, 1, 1], max_cost: 4, must_include: 2)
  expect capped.requiring(4).map(both => fitted(both, [0, 1, 2, 3, 4])) == [1, 2, 3, 4]

  tight = capped_of([9, 1, -1, -2, -3], path(5), [1, 1, 1, 1, 1], max_cost: 2, must_include: 2)
  expect tight.requiring(4).map(both => fitted(both, [0, 1, 2, 3, 4]).size) == 0
}

test "of thousands of leaves with all kinds of cost, it takes nearly the best" {
  var rng = random.new(1)
  scores = List.filled_by(3000, _ => rng.between(1, 1000))
  costs = List.filled_by(3000, _ => rng.between(1, 1000))
  capped =
    capped_of(scores, List.filled_by(2999, leaf => (0, leaf + 1)), costs, 500_000, must_include: 0)
  pick = capped.pick(fitted(capped, List.filled_by(3000, node => node)))

  // No set that fits scores more than this, whatever the price.
  ceiling = scores[0]
    + capped.room
    + List.filled_by(2999, at => max(scores[at + 1] - costs[at + 1], 0)).sum()
  expect pick.cost <= capped.room and pick.score >= ceiling * 99 / 100
}
