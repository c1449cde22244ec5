// Why each way of changing a problem keeps a solution that's as good as any that it had.

part of problem

pub spec fn score(nodes: [Node], set: NodeSet) -> Int {
  range_list(0, nodes.size).sum(at => if set.has(at) { nodes[at].score } else { 0 })
}

pub spec fn has_required(nodes: [Node], set: NodeSet) -> Bool {
  every at, node in nodes {
    if node.is_required { set.has(at) }
  }
}

// The set is a solution that scores more than the floor. If nothing is required, the search only
// looks for solutions that gain, so a floor below 0 doesn't count.
pub spec fn wins(nodes: [Node], links: Links, set: NodeSet, floor: Int) -> Bool {
  is_joined_up(links, set)
    and has_required(nodes, set)
    and score(nodes, set) > floor
    and (floor >= 0 or any node in nodes { node.is_required })
}

pub spec fn Problem.is_won_by(self, set: NodeSet, floor: Int) -> Bool {
  wins(@nodes, @links, set, floor)
}

pub spec fn Problem.beats(self, floor: Int) -> Bool {
  opaque

  any set: NodeSet { @is_won_by(set, floor) }
}

pub proof fn winner_has_goal(problem: Problem, set: NodeSet, floor: Int) {
  require problem.is_won_by(set, floor)
  claim any at in 0..problem.nodes.size { set.has(at) and problem.nodes[at].is_goal() }
}

pub proof fn score_changes(nodes: [Node], set: NodeSet, at: Int, is_in: Bool) {
  require 0 <= at < nodes.size
  claim score(nodes, changed(set, nodes.size, at, is_in))
    == score(nodes, set)
      + (if is_in { nodes[at].score } else { 0 })
      - (if set.has(at) { nodes[at].score } else { 0 })
}

// The scores are the same, and what was required still is.
pub spec fn is_as_strict(after: [Node], before: [Node]) -> Bool {
  after.size == before.size and every at in 0..before.size {
    after[at].score == before[at].score and if before[at].is_required { after[at].is_required }
  }
}

pub proof fn win_carries_over(before: Problem, after: Problem, set: NodeSet, floor: Int) {
  require before.is_won_by(set, floor), is_as_strict(after.nodes, before.nodes)
  require has_required(after.nodes, set), is_joined_up(after.links, set)
  claim after.beats(floor)
}

// ### Merging and dropping nodes

pub spec fn group_score(nodes: [Node], labels: [Int?], group: Int) -> Int {
  range_list(0, min(nodes.size, labels.size))
    .sum(at => if is_label(labels[at], group) { nodes[at].score } else { 0 })
}

// Each node of `after` stands for the nodes of `before` that have it as their label. There may not
// be a label for each of those yet.
pub spec fn is_merger(after: [Node], before: [Node], labels: [Int?]) -> Bool {
  labels.size <= before.size
    and (every at, label in labels {
      if label is some(group) {
        0 <= group < after.size and if before[at].is_required { after[group].is_required }
      }
    })
    and (every group, node in after { node.score == group_score(before, labels, group) })
    and every group, node in after {
      if node.is_required {
        any at in 0..labels.size { is_label(labels[at], group) and before[at].is_required }
      }
    }
}

pub proof fn group_score_grows(nodes: [Node], labels: [Int?], label: Int?, group: Int) {
  require labels.size < nodes.size
  claim group_score(nodes, labels + [label], group)
    == group_score(nodes, labels, group)
      + if is_label(label, group) { nodes[labels.size].score } else { 0 }
}

// One more node is dropped, starts a group of its own, or is added to a group.
pub spec fn is_next_merger(after: [Node], so_far: [Node], node: Node, label: Int?) -> Bool {
  group = label else -1
  after.size == max(so_far.size, group + 1)
    and (label is none or 0 <= group <= so_far.size)
    and every at, merged in after {
      if at == so_far.size {
        merged.score == node.score and merged.is_required == node.is_required
      } else if at == group {
        merged.score == so_far[at].score + node.score
          and merged.is_required == (so_far[at].is_required or node.is_required)
      } else {
        merged == so_far[at]
      }
    }
}

pub proof fn merger_grows(
  after: [Node],
  so_far: [Node],
  before: [Node],
  labels: [Int?],
  label: Int?,
) {
  require is_merger(so_far, before, labels), labels.size < before.size
  require is_next_merger(after, so_far, before[labels.size], label)
  claim is_merger(after, before, labels + [label])

  prove every group in 0..after.size {
    after[group].score == group_score(before, labels + [label], group)
  } by {
    group_score_grows(before, labels, label, group)
  }
}

pub spec fn is_in_group_of(labels: [Int?], at: Int, groups: NodeSet) -> Bool {
  0 <= at < labels.size and labels[at] is some(group) and groups.has(group)
}

// Adding up the first few groups is the same as adding up their members.
proof fn adds_up_by_groups(nodes: [Node], labels: [Int?], groups: NodeSet, count: Int) {
  require labels.size == nodes.size, count >= 0
  decreases count
  claim range_list(0, count)
      .sum(group => if groups.has(group) { group_score(nodes, labels, group) } else { 0 })
    == range_list(0, nodes.size)
      .sum(at => if is_in_group_of(labels, at, groups) and (labels[at] else 0) < count {
        nodes[at].score
      } else {
        0
      })

  if count > 0 {
    adds_up_by_groups(nodes, labels, groups, count - 1)
    prove range_list(0, nodes.size)
          .sum(at => if is_in_group_of(labels, at, groups) and (labels[at] else 0) < count {
            nodes[at].score
          } else {
            0
          })
        == range_list(0, nodes.size)
            .sum(at => if is_in_group_of(labels, at, groups) and (labels[at] else 0) < count - 1 {
              nodes[at].score
            } else {
              0
            })
          + if groups.has(count - 1) { group_score(nodes, labels, count - 1) } else { 0 } by {
      cases groups.has(count - 1)
    }
  }
}

// The groups that have a node of the set.
pub spec fn image(set: NodeSet, labels: [Int?], count: Int) -> NodeSet {
  opaque

  claim every group in 0..count {
    result.has(group) == any at in 0..labels.size { set.has(at) and is_label(labels[at], group) }
  }

  nodes_where(count, group => any at in 0..labels.size {
    set.has(at) and is_label(labels[at], group)
  })
}

// None of the set's nodes is dropped, and any node that's merged with one of them costs nothing.
pub spec fn survives(set: NodeSet, nodes: [Node], labels: [Int?]) -> Bool {
  labels.size == nodes.size and every a in 0..nodes.size {
    if set.has(a) {
      labels[a] is not none and every b in 0..nodes.size {
        if labels[b] == labels[a] { set.has(b) or nodes[b].score >= 0 }
      }
    }
  }
}

proof fn image_is_joined_up(before: Links, after: Links, labels: [Int?], set: NodeSet) {
  require before.is_two_way(), is_joined_up(before, set), before.maps_into(after, labels)
  require every at, label in labels {
    if set.has(at) { label is some(group) and 0 <= group < after.node_count() }
  }

  spec groups = image(set, labels, after.node_count())
  claim is_joined_up(after, groups)

  prove every side: NodeSet {
    if is_sealed(after, groups, side) { is_on_one_side(after.node_count(), groups, side) }
  } by {
    members = nodes_where(labels.size, at => is_in_group_of(labels, at, side))
    prove every at in 0..labels.size {
      if set.has(at) { is_in_group_of(labels, at, groups) }
    }

    prove is_sealed(before, set, members)
  }
}

proof fn image_scores_as_much(after: [Node], before: [Node], labels: [Int?], set: NodeSet) {
  require is_merger(after, before, labels), survives(set, before, labels)

  spec groups = image(set, labels, after.size)
  claim score(after, groups) >= score(before, set)

  adds_up_by_groups(before, labels, groups, after.size)
}

pub proof fn win_survives_merger(
  nodes: [Node],
  links: Links,
  after: Problem,
  labels: [Int?],
  set: NodeSet,
  floor: Int,
) {
  require links.is_two_way(), wins(nodes, links, set, floor), survives(set, nodes, labels)
  require is_merger(after.nodes, nodes, labels), links.maps_into(after.links, labels)
  claim after.beats(floor)

  image_is_joined_up(links, after.links, labels, set)
  image_scores_as_much(after.nodes, nodes, labels, set)
}

pub spec fn is_within(set: NodeSet, count: Int, is_kept: [Bool]) -> Bool {
  every at in 0..count {
    if set.has(at) { is_kept.get(at) == true }
  }
}

// Each kept node has a label of its own.
spec fn labels_each(labels: [Int?], is_kept: [Bool], count: Int) -> Bool {
  every at, label in labels {
    (label is not none) == (is_kept.get(at) == true)
      and if label is some(group) {
        group < count and every other in 0..at { not is_label(labels[other], group) }
      }
  }
}

// ### Tracing a winner back to the nodes that it came from

// Each node's bundle is its position in a larger problem, and they're in the same order.
pub spec fn are_traced(nodes: [Node]) -> Bool {
  every j in 0..nodes.size {
    every i in 0..j { nodes[i].bundle < nodes[j].bundle }
  }
}

spec fn name_their_sources(kept: [Node], labels: [Int?]) -> Bool {
  every at, label in labels {
    if label is some(group) { 0 <= group < kept.size and kept[group].bundle == at }
  }
}

// Each of the set's nodes came from one of these.
pub spec fn comes_from(nodes: [Node], set: NodeSet, sources: NodeSet) -> Bool {
  every at, node in nodes {
    if set.has(at) { sources.has(node.bundle) }
  }
}

pub spec fn Problem.is_won_among(self, sources: NodeSet, floor: Int) -> Bool {
  opaque

  claim if result { @beats(floor) }

  any set: NodeSet { @is_won_by(set, floor) and comes_from(@nodes, set, sources) }
}

// Every winner came from somewhere, so a claim that traces winners covers them all.
pub proof fn winners_have_sources(problem: Problem, bundle_count: Int) {
  require are_bundled(problem.nodes, bundle_count)

  spec all = nodes_where(bundle_count, _ => true)
  claim every floor: Int {
    if problem.beats(floor) { problem.is_won_among(all, floor) }
  }
}

pub spec fn keeps_winners(nodes: [Node], links: Links, is_kept: [Bool], after: Problem) -> Bool {
  every floor: Int {
    every set: NodeSet {
      if wins(nodes, links, set, floor) and is_within(set, nodes.size, is_kept) {
        after.is_won_among(set, floor)
      }
    }
  }
}

proof fn winners_are_traced(
  nodes: [Node],
  links: Links,
  is_kept: [Bool],
  after: Problem,
  labels: [Int?],
) {
  require links.is_two_way(),
    labels.size == nodes.size,
    labels_each(labels, is_kept, after.nodes.size)
  require is_merger(after.nodes, nodes, labels), links.maps_into(after.links, labels)
  require name_their_sources(after.nodes, labels)
  claim keeps_winners(nodes, links, is_kept, after)

  prove every floor: Int {
    every set: NodeSet {
      if wins(nodes, links, set, floor) and is_within(set, nodes.size, is_kept) {
        after.is_won_among(set, floor)
      }
    }
  } by {
    image_is_joined_up(links, after.links, labels, set)
    image_scores_as_much(after.nodes, nodes, labels, set)

    // The winner is the set itself, in the new numbers.
    prove after.is_won_by(image(set, labels, after.nodes.size), floor)
  }
}

// ### From the caller's network

pub spec fn set_of(nodes: [Int], count: Int) -> NodeSet {
  opaque

  claim every at in 0..count { result.has(at) == nodes.has(at) }

  nodes_where(count, at => nodes.has(at))
}

spec fn stand_for(nodes: [Node], links: Links, network: Network, must_include: Int?) -> Bool {
  nodes.size == network.scores.size == links.node_count()
    and (every at, node in nodes {
      node.score == network.scores[at] and node.is_required == is_label(must_include, at)
    })
    and every at in 0..nodes.size { links.row(at) == network.neighbors[at] }
}

proof fn rival_wins(
  network: Network,
  is_excluded: [Bool],
  must_include: Int?,
  rival: [Int],
  floor: Int,
  nodes: [Node],
  links: Links,
) {
  require is_rival(network, is_excluded, must_include, rival, floor),
    stand_for(nodes, links, network, must_include)
  require floor >= 0 or must_include is not none

  spec set = set_of(rival, nodes.size)
  claim wins(nodes, links, set, floor)

  prove every side: NodeSet {
    if is_sealed(links, set, side) { is_on_one_side(nodes.size, set, side) }
  } by {
    prove every a in rival {
      every b in rival {
        if are_joined(network.edges, a, b) { links.joins(a, b) }
      }
    }

    prove not is_crossed(network.edges, rival, side)
  }

  sums_as_set(rival, nodes.size, at => amount_of(network.scores, at))
  prove if must_include is some(at) { nodes[at].is_required }
}

// ### Branching

proof fn win_survives_dropping(
  problem: Problem,
  after: Problem,
  node: Int,
  is_dropped: [Bool],
  set: NodeSet,
  floor: Int,
) {
  require problem.is_won_by(set, floor),
    after.nodes == problem.nodes,
    0 <= node < problem.nodes.size
  require is_dropped.size == problem.nodes.size
  require every at in 0..is_dropped.size {
    if is_dropped[at] {
      at == node or (problem.nodes[node].is_wanted() and problem.links.joins(node, at))
    }
  }

  require every a in 0..is_dropped.size {
    every b in problem.links.row(a) {
      is_dropped[a] or is_dropped.get(b) == true or after.links.joins(a, b)
    }
  }

  claim after.beats(floor) or problem.beats_with(node, floor)

  if set.has(node) {} else if range_list(0, is_dropped.size)
        .first_where(at => is_dropped[at] and set.has(at))
      is some(neighbor) {
    may_take_neighbor(problem.links, set, node, neighbor)
  } else {
    prove every at in 0..is_dropped.size { not (is_dropped[at] and set.has(at)) }

    needs_only_its_edges(problem.links, after.links, set)
  }
}

pub spec fn Problem.beats_with(self, node: Int, floor: Int) -> Bool {
  any set: NodeSet { set.has(node) and @is_won_by(set, floor) }
}

// ### Connected parts

// This problem has a winner that's made of the bundles of a set of these nodes.
spec fn Problem.inherits(self, nodes: [Node], set: NodeSet, floor: Int) -> Bool {
  opaque

  any own: NodeSet {
    @is_won_by(own, floor) and has_bundles_from(@nodes, own, nodes, set)
  }
}

spec fn has_bundles_from(after: [Node], own: NodeSet, before: [Node], set: NodeSet) -> Bool {
  every at, node in after {
    if own.has(at) {
      any other in 0..before.size { set.has(other) and before[other].bundle == node.bundle }
    }
  }
}

proof fn heirs_win(problem: Problem, parts: [Problem], floor: Int) {
  require every higher: Int {
    every set: NodeSet {
      if higher >= floor and problem.is_won_by(set, higher) {
        any part in parts { part.inherits(problem.nodes, set, higher) }
      }
    }
  }

  claim every higher: Int {
    every sources: NodeSet {
      if higher >= floor and problem.is_won_among(sources, higher) {
        any part in parts { part.is_won_among(sources, higher) }
      }
    }
  }

  prove every higher: Int {
    every set: NodeSet {
      every part in parts {
        if part.inherits(problem.nodes, set, higher) {
          every sources: NodeSet {
            if comes_from(problem.nodes, set, sources) { part.is_won_among(sources, higher) }
          }
        }
      }
    }
  }
}

spec fn is_inside(set: NodeSet, labels: [Int?], group: Int) -> Bool {
  every at, label in labels {
    if set.has(at) { is_label(label, group) }
  }
}

spec fn is_among(set: NodeSet, count: Int, members: [Int]) -> Bool {
  every at in 0..count {
    if set.has(at) { members.has(at) }
  }
}

proof fn winner_is_in_one_part(problem: Problem, components: Groups, set: NodeSet, floor: Int) {
  require problem.is_won_by(set, floor), components.labels.size == problem.nodes.size
  require problem.links.is_split_by(components.labels)
  claim any group in 0..components.count() { is_inside(set, components.labels, group) }

  labels = components.labels
  prove every at in 0..labels.size {
    if set.has(at) and labels[at] is some(group) { is_inside(set, labels, group) }
  } by {
    side = nodes_where(labels.size, other => labels.get(other) == labels.get(at))
    prove is_sealed(problem.links, set, side)
  }
}

spec fn ceiling_at(nodes: [Node], at: Int) -> Int {
  if nodes.get(at) is some(node) {
    if node.is_required { node.score } else { max(node.score, 0) }
  } else {
    0
  }
}

spec fn required_at(nodes: [Node], at: Int) -> Int { Int(nodes.get(at)?.is_required == true) }

spec fn is_promising(nodes: [Node], members: [Int], required_count: Int, floor: Int) -> Bool {
  members.size > 0
    and members.sum(at => required_at(nodes, at)) >= required_count
    and members.sum(at => ceiling_at(nodes, at)) > floor
}

proof fn winning_part_passes(
  problem: Problem,
  labels: [Int?],
  group: Int,
  members: [Int],
  set: NodeSet,
  floor: Int,
) {
  require labels.size == problem.nodes.size, are_members(members, labels, group)
  require problem.is_won_by(set, floor), is_inside(set, labels, group)

  spec nodes = problem.nodes
  claim members.size > 0
  claim members.sum(at => required_at(nodes, at)) >= nodes.count(node => node.is_required)
  claim members.sum(at => ceiling_at(nodes, at)) > floor

  winner_has_goal(problem, set, floor)
  sums_as_set(members, nodes.size, at => required_at(nodes, at))
  prove nodes.count(node => node.is_required)
    == range_list(0, nodes.size).sum(at => required_at(nodes, at))
  sums_as_set(members, nodes.size, at => ceiling_at(nodes, at))
  sum_le(
    range_list(0, nodes.size),
    at => if set.has(at) { nodes[at].score } else { 0 },
    at => if members.has(at) { ceiling_at(nodes, at) } else { 0 },
  )
}

proof fn winning_part_wins(
  problem: Problem,
  part: Problem,
  members: [Int],
  positions: [Int],
  set: NodeSet,
  floor: Int,
) {
  require problem.is_won_by(set, floor), problem.links.is_part(members, positions)
  require every at in 0..problem.nodes.size {
    if set.has(at) { members.has(at) }
  }

  require part.nodes.size == members.size
  require every i in 0..members.size {
    part.nodes[i] == problem.nodes[members[i]]
      and is_renumbering(part.links.row(i), problem.links.row(members[i]), positions)
  }

  claim part.inherits(problem.nodes, set, floor)

  labels = range_list(0, positions.size)
    .map(at => if members.has(at) { some(positions[at]) } else { none })
  prove every at in 0..labels.size {
    if labels[at] is some(i) { 0 <= i < members.size and members[i] == at }
  }

  prove every i in 0..members.size { is_label(labels[members[i]], i) }
  prove every i in 0..members.size { part.nodes[i].score == group_score(problem.nodes, labels, i) }

  prove is_merger(part.nodes, problem.nodes, labels)
  own = image(set, labels, members.size)
  image_is_joined_up(problem.links, part.links, labels, set)
  image_scores_as_much(part.nodes, problem.nodes, labels, set)
  prove part.is_won_by(own, floor), has_bundles_from(part.nodes, own, problem.nodes, set)
}

// ### The same, for every set and floor at once

proof fn rivals_win(
  network: Network,
  is_excluded: [Bool],
  must_include: Int?,
  nodes: [Node],
  links: Links,
  is_free: [Bool],
) {
  require stand_for(nodes, links, network, must_include),
    is_free == is_excluded.map(excluded => not excluded)
  claim every floor: Int {
    every rival: List<Int> {
      if is_rival(network, is_excluded, must_include, rival, floor)
          and (floor >= 0 or must_include is not none) {
        wins(nodes, links, set_of(rival, nodes.size), floor)
          and is_within(set_of(rival, nodes.size), nodes.size, is_free)
      }
    }
  } by {
    rival_wins(network, is_excluded, must_include, rival, floor, nodes, links)
  }
}

proof fn wins_survive_dropping(problem: Problem, lacking: Problem, node: Int, is_dropped: [Bool]) {
  require lacking.nodes == problem.nodes,
    0 <= node < problem.nodes.size,
    is_dropped.size == problem.nodes.size
  require every at in 0..is_dropped.size {
    if is_dropped[at] {
      at == node or (problem.nodes[node].is_wanted() and problem.links.joins(node, at))
    }
  }

  require every a in 0..is_dropped.size {
    every b in problem.links.row(a) {
      is_dropped[a] or is_dropped.get(b) == true or lacking.links.joins(a, b)
    }
  }

  claim every floor: Int {
    every set: NodeSet {
      if problem.is_won_by(set, floor) { lacking.beats(floor) or problem.beats_with(node, floor) }
    }
  } by {
    win_survives_dropping(problem, lacking, node, is_dropped, set, floor)
  }
}

proof fn winning_parts_pass(problem: Problem, labels: [Int?], group: Int, members: [Int]) {
  require labels.size == problem.nodes.size, are_members(members, labels, group)
  claim every floor: Int {
    every set: NodeSet {
      if problem.is_won_by(set, floor) and is_inside(set, labels, group) {
        is_promising(problem.nodes, members, problem.nodes.count(node => node.is_required), floor)
      }
    }
  } by {
    winning_part_passes(problem, labels, group, members, set, floor)
  }
}

proof fn winners_are_in_parts(problem: Problem, components: Groups) {
  require components.labels.size == problem.nodes.size, problem.links.is_split_by(components.labels)
  claim every floor: Int {
    every set: NodeSet {
      if problem.is_won_by(set, floor) {
        any group in 0..components.count() { is_inside(set, components.labels, group) }
      }
    }
  } by {
    winner_is_in_one_part(problem, components, set, floor)
  }
}

proof fn winning_parts_win(problem: Problem, part: Problem, members: [Int], positions: [Int]) {
  require problem.links.is_part(members, positions), part.nodes.size == members.size
  require every i in 0..members.size {
    part.nodes[i] == problem.nodes[members[i]]
      and is_renumbering(part.links.row(i), problem.links.row(members[i]), positions)
  }

  claim every floor: Int {
    every set: NodeSet {
      if problem.is_won_by(set, floor) and is_among(set, problem.nodes.size, members) {
        part.inherits(problem.nodes, set, floor)
      }
    }
  } by {
    winning_part_wins(problem, part, members, positions, set, floor)
  }
}
