import ./samples { problem_of, ring }

fn bound_of(scores: [Int], edges: [(Int, Int)], must_include: Int?, max_steps: Int = 1000) -> i128 {
  var budget = Budget.new(max_steps)
  ascend(problem_of(scores, edges, must_include), must_include, edit budget).upper_bound
}

test "the bound charges for the cheaper way round to a gain" {
  expect bound_of([5, -3, 9, -4], ring(4), each(none, some(0))) == 11
}

test "the bound charges no more for a gain than it's worth" {
  expect bound_of([5, -30, 9, -40], ring(4), 0) == 5
  expect bound_of([5, -30, 9, -40], ring(4), none) == 9
}

test "gains that share a junction are charged for it once between them" {
  expect bound_of([-7, 5, 4, 4], [(0, 1), (0, 2), (0, 3)], each(none, some(1))) == 6
}

test "a required node is charged in full, though it gains nothing" {
  problem = problem_of([5, -30, -1, -40], ring(4), 0).requiring(2)
  var budget = Budget.new(1000)
  expect ascend(problem, 0, edit budget).upper_bound == -26
}

test "with no steps to spend, the bound is the sum of the gains" {
  expect bound_of([5, -3, 9, -4], ring(4), none, max_steps: 0) == 14
}
