import ./samples { lists_of, problem_of, ring }

test "a merged node has the neighbors of all its members" {
  links = problem_of([0, 0, 0, 0, 0], ring(5)).links
  expect lists_of(links.contracted(Groups.new([0, 0, 1, none, 2], 3))) == [[1, 2], [0], [0]]
}

test "a connected part has the number of its lowest node" {
  expect Links.of_lists([[3], [], [3], [0, 2]]).components().labels == [0, 1, 0, 0]
}

test "each arc is paired with the one that goes back" {
  expect Links.of_lists([[1, 2], [0, 2], [0, 1]]).opposite_arcs() == [2, 4, 0, 5, 1, 3]
}
