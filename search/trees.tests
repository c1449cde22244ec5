import ./problem { far }
import ./samples { problem_of, ring }

fn solution_of(problem: Problem, root: Int, closed_node: Int? = none) -> (List<Int>, Int)? {
  var budget = Budget.new(0)
  lengths = problem.links.targets.map(node => {
    if closed_node == Int(node) { far } else { problem.nodes[node].loss() }
  })

  solution = try grow_solution(problem, root, edit budget, lengths)
  (solution.nodes.sorted(), solution.score)
}

test "a goal is joined by its cheapest path that's open" {
  problem = problem_of([5, -3, 9, -4], ring(4))
  expect solution_of(problem, 0) == ([0, 1, 2], 11)
  expect solution_of(problem, 0, closed_node: 1) == ([0, 2, 3], 10)
}

test "a path may start from any node of an earlier one" {
  edges = [(0, 1), (1, 2), (1, 3), (3, 4), (0, 5), (5, 4)]
  expect solution_of(problem_of([9, -5, 9, -2, 9, -6], edges), 0) == ([0, 1, 2, 3, 4], 20)
}

test "the root is cut off with any limb that doesn't pay, unless it's required" {
  expect solution_of(problem_of([1, -3, 9, -4], ring(4)), 0) == ([2], 9)
  expect solution_of(problem_of([1, -3, 9, -4], ring(4), must_include: 0), 0) == ([0, 1, 2], 7)
}

test "there's no solution if a required node can't be reached" {
  expect solution_of(problem_of([1, -3, 9], [(0, 1), (1, 2)], must_include: 2), 0, closed_node: 1)
    is none
}

// A row of goals, each of which brings the hub, node 0, a little nearer. Its own arcs are closed,
// so it offers no short cuts, but they are looked at on each visit.
test "a hub that keeps coming nearer doesn't take quadratic time" {
  goal_count = 500
  var scores: List<Int> = [-1], edges = List<(Int, Int)>()
  for at in 0..goal_count {
    goal = scores.size
    scores.extend([2000, -1000, at - 2 - goal_count, -5000])
    edges.extend([(goal, goal + 1), (goal, goal + 2), (goal + 2, 0), (goal + 3, 0)])
    if at > 0 { edges.push((goal - 3, goal)) }
  }

  problem = problem_of(scores, edges)
  var budget = Budget.new(0)
  var lengths = problem.links.targets.map(node => problem.nodes[node].loss())
  for arc in 0..problem.links.first_edge(1) { lengths[arc] = far }
  solution = grow_solution(problem, 1, edit budget, lengths)
  expect solution?.score == 2000 * goal_count - 1000 * (goal_count - 1)
  expect budget.spent <= (max_effort + 2) * problem.size()
}

test "a neutral node isn't left at the top when the root is cut off" {
  expect solution_of(problem_of([1, -3, 0, 9], [(0, 1), (1, 2), (2, 3)]), 0) == ([3], 9)
}
