// Why peeling and merging keep a solution that's as good as any that the problem had.

part of simplify

spec fn avoids(set: NodeSet, is_gone: [Bool]) -> Bool {
  every at, gone in is_gone { not (gone and set.has(at)) }
}

// Some solution beats the floor without the nodes that are gone.
spec fn beats_without(problem: Problem, is_gone: [Bool], floor: Int) -> Bool {
  opaque

  any set: NodeSet { problem.is_won_by(set, floor) and avoids(set, is_gone) }
}

pub spec fn lone_beats(node: Node?, floor: Int) -> Bool {
  node is some(lone) and lone.score > floor
}

pub spec fn are_in(bundles: Bundles, problem: Problem, lone: Node?) -> Bool {
  are_bundled(problem.nodes, bundles.count())
    and if lone is some(node) { 0 <= node.bundle < bundles.count() }
}

// ### Dead ends

spec fn degree_left(links: Links, is_gone: [Bool], node: Int) -> Int {
  opaque

  links.row(node).count(other => is_gone.get(other) == false)
}

spec fn are_degrees(degrees: [Int], links: Links, is_gone: [Bool]) -> Bool {
  every node, degree in degrees {
    if is_gone.get(node) == false { degree == degree_left(links, is_gone, node) }
  }
}

spec fn are_dead_ends(ends: [Int], degrees: [Int], is_gone: [Bool]) -> Bool {
  every j, end in ends {
    0 <= end < degrees.size
      and degrees[end] <= 1
      and is_gone.get(end) == false
      and every i in 0..j { ends[i] != end }
  }
}

spec fn keeps_wins(
  before: Problem,
  was_gone: [Bool],
  lone_before: Node?,
  after: Problem,
  is_gone: [Bool],
  lone: Node?,
) -> Bool {
  every floor: Int {
    if beats_without(before, was_gone, floor) or lone_beats(lone_before, floor) {
      beats_without(after, is_gone, floor) or lone_beats(lone, floor)
    }
  }
}

spec fn has_at_most(links: Links, is_gone: [Bool], node: Int, neighbor: Int) -> Bool {
  every other in links.row(node) { other == neighbor or is_gone.get(other) == true }
}

proof fn dead_end_has_one_neighbor(links: Links, is_gone: [Bool], node: Int, neighbor: Int) {
  require links.is_two_way(),
    is_gone.size == links.node_count(),
    degree_left(links, is_gone, node) <= 1
  require links.joins(node, neighbor), is_gone.get(neighbor) == false
  claim has_at_most(links, is_gone, node, neighbor)
}

proof fn degree_falls(links: Links, is_gone: [Bool], end: Int, node: Int) {
  require links.is_simple(),
    is_gone.size == links.node_count(),
    is_gone.get(end) == false,
    0 <= node < is_gone.size

  spec after = is_gone.with_item_at(end, true)
  claim degree_left(links, after, node)
    == degree_left(links, is_gone, node) - Int(links.joins(end, node))
}

// The lone node is at least as good as the dead end, if that's a solution by itself.
spec fn has_noted(lone: Node?, nodes: [Node], end: Int) -> Bool {
  0 <= end < nodes.size
    and (lone_beats(lone, nodes[end].score - 1)
      or any at in 0..nodes.size { at != end and nodes[at].is_required })
}

proof fn lone_end_wins(problem: Problem, lone: Node?, end: Int, set: NodeSet, floor: Int) {
  require problem.is_won_by(set, floor), has_noted(lone, problem.nodes, end), set.has(end)
  require every other in problem.links.row(end) { not set.has(other) }
  claim lone_beats(lone, floor)

  is_alone(problem.links, set, end)
}

proof fn win_survives_cutting_off(
  problem: Problem,
  is_gone: [Bool],
  lone: Node?,
  end: Int,
  floor: Int,
) {
  require is_gone.size == problem.nodes.size, has_noted(lone, problem.nodes, end)
  require every other in problem.links.row(end) { is_gone.get(other) == true }
  claim if beats_without(problem, is_gone, floor) {
    lone_beats(lone, floor) or beats_without(problem, is_gone.with_item_at(end, true), floor)
  }

  prove every set: NodeSet {
    if problem.is_won_by(set, floor) and avoids(set, is_gone) and set.has(end) {
      lone_beats(lone, floor)
    }
  } by {
    lone_end_wins(problem, lone, end, set, floor)
  }
}

proof fn win_survives_folding(
  before: Problem,
  after: Problem,
  is_gone: [Bool],
  lone: Node?,
  end: Int,
  neighbor: Int,
  set: NodeSet,
  floor: Int,
) {
  require before.is_won_by(set, floor), avoids(set, is_gone), is_gone.size == before.nodes.size
  require identical(after.links, before.links),
    is_folded(after.nodes, before.nodes, end, neighbor),
    end != neighbor
  require has_noted(lone, before.nodes, end), has_at_most(before.links, is_gone, end, neighbor)
  claim lone_beats(lone, floor) or beats_without(after, is_gone.with_item_at(end, true), floor)

  if set.has(end) and not set.has(neighbor) {
    lone_end_wins(before, lone, end, set, floor)
  } else {
    count = is_gone.size
    rest = changed(set, count, end, false)
    needs_no_dead_end(before.links, set, end)
    score_changes(before.nodes, set, end, false)
    sum_differs_at(
      range_list(0, count),
      neighbor,
      at => if rest.has(at) { after.nodes[at].score } else { 0 },
      at => if rest.has(at) { before.nodes[at].score } else { 0 },
    )
    prove score(after.nodes, rest) >= score(before.nodes, set)
    prove has_required(after.nodes, rest)
  }
}

// ### Merging

spec fn are_stretches(problem: Problem, is_gone: [Bool], is_on_stretch: [Bool]) -> Bool {
  is_gone.size == is_on_stretch.size == problem.nodes.size and every at in 0..is_gone.size {
    if is_on_stretch[at] {
      not problem.nodes[at].is_wanted() and degree_left(problem.links, is_gone, at) == 2
    }
  }
}

// The set doesn't end partway along a stretch.
spec fn crosses_stretches(
  links: Links,
  is_gone: [Bool],
  is_on_stretch: [Bool],
  set: NodeSet,
) -> Bool {
  every at, is_on in is_on_stretch {
    every other in links.row(at) {
      if is_on and set.has(at) and is_gone.get(other) == false { set.has(other) }
    }
  }
}

spec fn member_count(set: NodeSet, count: Int) -> Int {
  claim result >= 0

  range_list(0, count).count(at => set.has(at))
}

proof fn drops_half_stretch(
  problem: Problem,
  is_gone: [Bool],
  set: NodeSet,
  floor: Int,
  end: Int,
  missed: Int,
) {
  require problem.is_won_by(set, floor), avoids(set, is_gone), is_gone.size == problem.nodes.size
  require problem.links.joins(end, missed),
    set.has(end),
    not set.has(missed),
    is_gone.get(missed) == false
  require not problem.nodes[end].is_wanted(), degree_left(problem.links, is_gone, end) == 2

  spec rest = changed(set, is_gone.size, end, false)
  claim problem.is_won_by(rest, floor),
    member_count(rest, is_gone.size) < member_count(set, is_gone.size)

  links = problem.links
  degree_falls(links, is_gone, missed, end)

  needs_no_dead_end(links, set, end)
  score_changes(problem.nodes, set, end, false)
}

spec fn beats_by_crossing(
  problem: Problem,
  is_gone: [Bool],
  is_on_stretch: [Bool],
  floor: Int,
) -> Bool {
  any set: NodeSet {
    problem.is_won_by(set, floor)
      and avoids(set, is_gone)
      and crosses_stretches(problem.links, is_gone, is_on_stretch, set)
  }
}

proof fn some_winner_crosses(
  problem: Problem,
  is_gone: [Bool],
  is_on_stretch: [Bool],
  set: NodeSet,
  floor: Int,
) {
  require problem.is_won_by(set, floor),
    avoids(set, is_gone),
    are_stretches(problem, is_gone, is_on_stretch)
  decreases member_count(set, is_gone.size)
  claim beats_by_crossing(problem, is_gone, is_on_stretch, floor)

  prove every at in 0..is_gone.size {
    every other in problem.links.row(at) {
      if is_on_stretch[at] and set.has(at) and is_gone.get(other) == false and not set.has(other) {
        beats_by_crossing(problem, is_gone, is_on_stretch, floor)
      }
    }
  } by {
    drops_half_stretch(problem, is_gone, set, floor, at, other)
    some_winner_crosses(
      problem,
      is_gone,
      is_on_stretch,
      changed(set, is_gone.size, at, false),
      floor,
    )
  }
}

spec fn may_merge(
  problem: Problem,
  is_gone: [Bool],
  is_on_stretch: [Bool],
  a: Int,
  b: Int,
) -> Bool {
  problem.links.joins(a, b)
    and is_gone.get(a) == false
    and is_gone.get(b) == false
    and ((problem.nodes[a].is_wanted() and problem.nodes[b].is_wanted())
      or (is_on_stretch.get(a) == true and is_on_stretch.get(b) == true))
}

spec fn splits_no_pair(
  problem: Problem,
  is_gone: [Bool],
  is_on_stretch: [Bool],
  side: NodeSet,
) -> Bool {
  every a in 0..is_gone.size {
    every b in 0..is_gone.size {
      if may_merge(problem, is_gone, is_on_stretch, a, b) { side.has(a) == side.has(b) }
    }
  }
}

// A chain of pairs that may merge leads from one of these nodes to the other.
spec fn are_tied(problem: Problem, is_gone: [Bool], is_on_stretch: [Bool], a: Int, b: Int) -> Bool {
  every side: NodeSet {
    if splits_no_pair(problem, is_gone, is_on_stretch, side) { side.has(a) == side.has(b) }
  }
}

spec fn are_sets_tied(
  problem: Problem,
  is_gone: [Bool],
  is_on_stretch: [Bool],
  sets: UnionFind,
) -> Bool {
  every at in 0..is_gone.size {
    are_tied(problem, is_gone, is_on_stretch, at, sets.smallest_in_set(at))
  }
}

spec fn are_groups_tied(
  problem: Problem,
  is_gone: [Bool],
  is_on_stretch: [Bool],
  labels: [Int?],
) -> Bool {
  every a, label in labels {
    (label is none) == (is_gone.get(a) == true) and every b in 0..labels.size {
      if label is not none and labels[b] == label {
        are_tied(problem, is_gone, is_on_stretch, a, b)
      }
    }
  }
}

proof fn crossing_set_survives(
  problem: Problem,
  is_gone: [Bool],
  is_on_stretch: [Bool],
  labels: [Int?],
  set: NodeSet,
) {
  require are_stretches(problem, is_gone, is_on_stretch), labels.size == is_gone.size
  require are_groups_tied(problem, is_gone, is_on_stretch, labels)
  require avoids(set, is_gone),
    has_required(problem.nodes, set),
    crosses_stretches(problem.links, is_gone, is_on_stretch, set)
  claim survives(set, problem.nodes, labels)

  side = nodes_where(
    is_gone.size,
    at => set.has(at) or (problem.nodes.get(at) is some(node) and node.is_wanted()),
  )
  prove splits_no_pair(problem, is_gone, is_on_stretch, side)
}

proof fn win_survives_merging(
  problem: Problem,
  after: Problem,
  is_gone: [Bool],
  is_on_stretch: [Bool],
  labels: [Int?],
  floor: Int,
) {
  require are_stretches(problem, is_gone, is_on_stretch), labels.size == is_gone.size
  require are_groups_tied(problem, is_gone, is_on_stretch, labels),
    beats_without(problem, is_gone, floor)
  require is_merger(after.nodes, problem.nodes, labels),
    problem.links.maps_into(after.links, labels)
  claim after.beats(floor)

  prove every set: NodeSet {
    if problem.is_won_by(set, floor) and avoids(set, is_gone) {
      beats_by_crossing(problem, is_gone, is_on_stretch, floor)
    }
  } by {
    some_winner_crosses(problem, is_gone, is_on_stretch, set, floor)
  }

  prove every set: NodeSet {
    if problem.is_won_by(set, floor)
        and avoids(set, is_gone)
        and crosses_stretches(problem.links, is_gone, is_on_stretch, set) {
      after.beats(floor)
    }
  } by {
    crossing_set_survives(problem, is_gone, is_on_stretch, labels, set)
    win_survives_merger(problem.nodes, problem.links, after, labels, set, floor)
  }
}

// ### The same, for every node or floor at once

proof fn none_is_gone(problem: Problem, is_gone: [Bool]) {
  require not is_gone.has(true)
  claim every floor: Int {
    if problem.beats(floor) { beats_without(problem, is_gone, floor) }
  }
}

proof fn degrees_start_full(links: Links, is_gone: [Bool]) {
  require links.is_two_way(), is_gone.size == links.node_count(), not is_gone.has(true)
  claim every node in 0..is_gone.size { links.row(node).size == degree_left(links, is_gone, node) }
}

proof fn degrees_fall(links: Links, is_gone: [Bool], at: Int) {
  require links.is_simple(), is_gone.size == links.node_count(), is_gone.get(at) == false
  claim every node in 0..is_gone.size {
    degree_left(links, is_gone.with_item_at(at, true), node)
      == degree_left(links, is_gone, node) - Int(links.joins(at, node))
  }
}

proof fn wins_survive_cutting_off(problem: Problem, is_gone: [Bool], lone: Node?, at: Int) {
  require is_gone.size == problem.nodes.size, has_noted(lone, problem.nodes, at)
  require every other in problem.links.row(at) { is_gone.get(other) == true }
  claim every floor: Int {
    if beats_without(problem, is_gone, floor) {
      lone_beats(lone, floor) or beats_without(problem, is_gone.with_item_at(at, true), floor)
    }
  } by {
    win_survives_cutting_off(problem, is_gone, lone, at, floor)
  }
}

proof fn wins_survive_folding(
  before: Problem,
  after: Problem,
  was_gone: [Bool],
  lone: Node?,
  at: Int,
  neighbor: Int,
) {
  require was_gone.size == before.nodes.size, identical(after.links, before.links), at != neighbor
  require is_folded(after.nodes, before.nodes, at, neighbor)
  require has_noted(lone, before.nodes, at), has_at_most(before.links, was_gone, at, neighbor)
  claim every floor: Int {
    if beats_without(before, was_gone, floor) {
      lone_beats(lone, floor) or beats_without(after, was_gone.with_item_at(at, true), floor)
    }
  }

  prove every floor: Int {
    every set: NodeSet {
      if before.is_won_by(set, floor) and avoids(set, was_gone) {
        lone_beats(lone, floor) or beats_without(after, was_gone.with_item_at(at, true), floor)
      }
    }
  } by {
    win_survives_folding(before, after, was_gone, lone, at, neighbor, set, floor)
  }
}
