import ./samples { capped_of, ring }

fn scouted(
  scores: [Int],
  costs: [Int],
  max_cost: Int,
  must_include: Int?,
  floor: Int = 0,
) -> List<Int> {
  var budget = Budget.new(0)
  scout(
    capped_of(scores, ring(scores.size), costs, max_cost, must_include),
    1.0,
    floor,
    edit budget,
  ).sorted()
}

test "it walks to the hot spot that pays best within the limit, and not to the richest node" {
  scores = [0, -1, 5, 6, -9, -9, 8, -1, -1]
  expect scouted(scores, List.filled(9, 1), 4, must_include: 0) == [0, 1, 2, 3]
}

test "it crosses a loss, and keeps the nodes only up to where the score was highest" {
  expect scouted([9, -2, 6, -3, -8, -8], List.filled(6, 1), 5, must_include: none) == [0, 1, 2]
}

test "a node that doesn't fit is passed over, and one that's free isn't" {
  expect scouted([9, 8, -9, 1, 1], [1, 2, 1, 0, 1], 2, must_include: 0) == [0, 3, 4]
}

test "it finds nothing if no place promises more than the floor" {
  expect scouted([3, 3, 3], [1, 1, 1], 2, must_include: none, floor: 6).is_empty()
}

test "a route that passes the limit by less than a float can tell isn't taken" {
  large = 1 << 60
  expect scouted([0, -1, 9, -5], [0, large, 1, large], large, must_include: 0, floor: -9) == [0]
}

test "a hub is judged by the richest of its gains that fit" {
  edges = [(0, 2), (0, 3), (0, 4), (0, 5), (0, 6), (1, 4), (1, 5), (1, 6)]
  capped = capped_of([-9, -1, 9, 9, 3, 3, 3], edges, List.filled(7, 1), max_cost: 3)
  expect best_hub(capped, routes_of(capped, 1.0)) == 0
}
