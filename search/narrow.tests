import ./ascent { ascend }
import ./budget { Budget }
import ./samples { lists_of, problem_of, ring }

// The best solution is 0, 1 and 2, for 11. Going round by 3 scores 8.
fn narrowed_ring(floor: Int) -> Problem {
  problem = problem_of([5, -3, 9, -6], ring(4), must_include: 0)
  var budget = Budget.new(1000)
  narrowed(problem, ascend(problem, 0, edit budget), floor)
}

test "a detour is ruled out once it can't beat the floor" {
  expect lists_of(narrowed_ring(7).links) == [[1, 3], [0, 2], [1, 3], [0, 2]]
  expect lists_of(narrowed_ring(8).links) == [[1], [0, 2], [1], []]
}

test "a gain is required once a solution can't beat the floor without it" {
  expect not narrowed_ring(4).nodes[2].is_required
  expect narrowed_ring(5).nodes[2].is_required
}

test "each edge of a path that costs nearly an Int is judged without overflow" {
  expect not is_below(Int.max_value(), Int.max_value(), 1, Int.max_value())
}
