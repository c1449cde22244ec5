// The branch and bound. Each branch splits a problem into the solutions that have some node and
// those that lack it, and a problem is dropped once its bound can't beat the best patch so far.
//
// It goes depth first, so it only holds the problems that lie beside one line of choices.

part proofs/search

import ../network { Network, has_rival }
import ../rules { NodeSet, are_below }
import ./ascent { Ascent, ascend, ascent_carries_over }
import ./budget { Budget }
import ./bundles { Bundles }
import ./choices { hub_of, is_much_narrower, lengths_of, pivot_of, root_of }
import ./links { targets_are_nodes }
import ./narrow { narrowed }
import ./problem { Problem, are_alike, are_bundled, winners_have_sources }
import ./ruin { excluded_or_ruinous }
import ./simplify { simplify }
import ./trees { Solution, grow_solution }

// The steps that a blend may take, for each of its nodes and arcs.
const blend_effort = 40

pub data Proposal { nodes: List<Int>, score: Int, upper_bound: Int }

type Search {
  best: Solution,
  bundles: Bundles,
  budget: Budget,
  // A blend is a search of its own, which starts no further ones.
  is_blend: Bool = false,
  // Every solution that beats the best so far is matched or beaten by one in these branches.
  open: List<OpenBranch> = [],
}

// A problem that has been bounded and narrowed, and the node to split it on.
data Branch { problem: Problem, upper_bound: Int, pivot: Int }

// Bundles that were made after the checkpoint are of no more use once this branch has its turn.
data OpenBranch { branch: Branch, checkpoint: Size }

// Searches the nodes that aren't excluded. The best so far starts as the node that must be
// included, or else as `highest`, the free node with the highest score.
pub fn propose(
  network: Network,
  is_excluded: [Bool],
  must_include: Int?,
  highest: Int,
  max_steps: Int,
) -> Proposal {
  require is_excluded.size == network.scores.size,
    0 <= (must_include else highest) < network.scores.size
  claim are_below(result.nodes, network.scores.size)
  claim if must_include is not none or is_highest(network.scores, is_excluded, highest) {
    not has_rival(network, is_excluded, must_include, result.upper_bound)
  }

  claim result.score >= network.scores[must_include else highest]
  claim if must_include is none and network.scores[highest] <= 0 { result.nodes == [highest] }
  claim never panics except [wrong_proposal, "deep recursion"]
  claim terminates

  start = must_include else highest
  start_score = network.scores[start]

  // With nothing to gain and nothing required, every further node only takes away.
  if must_include is none and start_score <= 0 {
    return Proposal { nodes: [start], score: start_score, upper_bound: start_score }
  }

  var search = Search {
    best: Solution { nodes: [start], score: start_score },
    bundles: Bundles.new(network.scores.size),
    budget: Budget.new(max_steps),
  }

  search.run(Problem.of(network, excluded_or_ruinous(network, is_excluded, start), must_include))

  Solution { nodes, score } = trimmed(network, search.best.nodes, must_include)
  Proposal { nodes, score: max(score, search.best.score), upper_bound: search.upper_bound() }
}

// Searches a problem whose bundles are its own nodes. If it finds nothing that scores more than the
// floor, it proposes no nodes.
internal fn solve(
  take problem: Problem,
  floor: Int,
  max_steps: Int,
  edit budget: Budget,
) -> Proposal {
  proved require are_bundled(problem.nodes, problem.nodes.size)
  claim are_below(result.nodes, old problem.nodes.size), budget.is_after(old budget)
  claim result.upper_bound >= floor
  claim every higher: Int {
    if higher >= result.upper_bound { not (old problem).beats(higher) }
  }

  claim never panics except ["deep recursion"]
  claim terminates

  var search = Search {
    best: Solution { nodes: [], score: floor },
    bundles: Bundles.new(problem.nodes.size),
    budget: Budget.new(max_steps),
  }

  search.run(problem)
  budget.spend(search.budget.spent)
  Proposal { upper_bound: search.upper_bound(), nodes: search.best.nodes, score: search.best.score }
}

fn Search.upper_bound(self) -> Int {
  claim result >= @best.score, every open in @open { open.branch.upper_bound <= result }

  var upper_bound = @best.score
  for open in @open { upper_bound = max(upper_bound, open.branch.upper_bound) }

  upper_bound
}

// Merging sweeps up nodes that score 0, which would bury a hot spot in its neutral surroundings. So
// this joins the solution's goals again, by as few of its other nodes as it readily can.
fn trimmed(network: Network, nodes: [Int], must_include: Int?) -> Solution {
  proved require are_below(nodes, network.scores.size)
  claim are_below(result.nodes, network.scores.size)
  claim never panics except [wrong_proposal]
  claim terminates

  var is_outside = List.filled(network.scores.size, true), budget = Budget.new(0)
  for node in nodes { is_outside[node] = false }
  problem = Problem.of(network, is_outside, must_include)
  root = problem.nodes.find_max_by(node => (node.is_required, node.score)) else wrong_proposal()
  proof targets_are_nodes(problem.links)
  lengths = problem.links.targets.map(node => Int(not problem.nodes[node].is_goal()))
  tree = grow_solution(problem, root, edit budget, lengths)
  solution = tree else wrong_proposal()
  Solution { nodes: solution.nodes.map(node => problem.nodes[node].bundle), score: solution.score }
}

// The bound is proved, but the nodes that the search proposes are only checked.
pub fn wrong_proposal() -> never { panic("the search proposes connected nodes, rightly scored") }

// allow(deep-input): only a blend calls this again, and a blend starts no others.
fn Search.run(edit self, take problem: Problem) {
  proved require @is_in_range(), are_bundled(problem.nodes, @bundles.count())
  decreases (Int(not @is_blend), 6)
  claim @is_in_range(), @bundles.node_count == old @bundles.node_count
  claim @best.score >= old @best.score
  claim every floor: Int {
    if floor >= @best.score and (old problem).beats(floor) { is_open(@open, floor) }
  }

  claim never panics except ["deep recursion"]
  claim terminates

  @open_branches([problem], Int.max_value())
  while not @budget.is_spent() and @open.pop() is some(OpenBranch { branch, checkpoint }) {
    // Whatever could still beat the best so far is under the bound of an open branch.
    invariant every floor: Int {
      if floor >= @best.score and (old problem).beats(floor) { is_open(@open, floor) }
    }

    invariant @is_in_range(),
      @bundles.node_count == old @bundles.node_count,
      @is_blend == old @is_blend
    decreases (@budget.left(), @open.size)

    @bundles.roll_back(checkpoint)
    @split(branch)
  }
}

fn Search.split(edit self, take branch: Branch) {
  proved require branch.is_in_range(@bundles.count())
  proved require @is_in_range()
  decreases (Int(not @is_blend), 5)
  claim @is_in_range(), @is_after(old self)
  claim @has_spent_since(old self) or @open.size == old @open.size
  claim @best.score >= old @best.score
  claim every floor: Int {
    if floor >= @best.score and ((old branch).covers(floor) or is_open(old @open, floor)) {
      is_open(@open, floor)
    }
  }

  claim never panics except ["deep recursion"]
  claim terminates

  Branch { problem, upper_bound, pivot } = take branch
  if upper_bound <= @best.score { return }
  lacking = problem.without(pivot)
  @open_branches([lacking, problem.requiring(pivot)], upper_bound)
}

// Bounds the problems, and opens a branch for each part that may still beat the best so far. Every
// part gets one look even if the budget is spent, so that none is left without a bound.
fn Search.open_branches(edit self, take problems: List<Problem>, known_bound: Int) {
  proved require problems.size > 0,
    every problem in problems { are_bundled(problem.nodes, @bundles.count()) }
  proved require @is_in_range()
  decreases (Int(not @is_blend), 4)
  claim @is_in_range(), @is_after(old self)
  claim @has_spent_since(old self)
  claim @best.score >= old @best.score
  claim every floor: Int {
    if is_open(old @open, floor) { is_open(@open, floor) }
  }

  claim every floor: Int {
    if floor >= @best.score and is_under(floor, known_bound) and any_beats(old problems, floor) {
      is_open(@open, floor)
    }
  }

  claim never panics except ["deep recursion"]
  claim terminates

  var pending = problems.map(problem => (problem, known_bound)), branches = List<Branch>()
  spec at_start = pending
  prove every floor: Int {
    if is_under(floor, known_bound) and any_beats(old problems, floor) {
      is_pending(at_start, floor)
    }
  }

  while pending.pop() is some((problem, bound)) {
    invariant every floor: Int {
      if floor >= @best.score and is_pending(at_start, floor) {
        is_pending(pending, floor) or any_covers(branches, floor)
      }
    }

    invariant @is_in_range(), @is_after(old self), are_in_range(pending, branches, @bundles.count())
    invariant pending.size > 0 or @has_spent_since(old self)
    decreases (@budget.left(), pending.size)

    spec before = self
    spec pending_count = pending.size
    var parts = @parts_of(problem)
    spec simplified = self
    spec all_parts = parts
    for at, part in take parts {
      invariant every floor: Int {
        if floor >= @best.score and is_pending(at_start, floor) {
          is_pending(pending, floor)
            or any_covers(branches, floor)
            or (is_under(floor, bound)
              and any i in at..all_parts.size { all_parts[i].beats(floor) })
        }
      }

      invariant @is_in_range(),
        @is_after(simplified),
        are_in_range(pending, branches, @bundles.count())
      invariant before.budget.left() > 0 or pending.size == pending_count

      @bound_part(part, bound, edit pending, edit branches)
    }
  }

  // The branch with the highest bound goes on top.
  branches.sort_by(branch => branch.upper_bound)
  spec sorted = branches

  for at, branch in take branches {
    invariant every floor: Int {
      if is_open(old @open, floor) or any i in 0..at { sorted[i].covers(floor) } {
        is_open(@open, floor)
      }
    }

    @open.push(OpenBranch { branch, checkpoint: @bundles.checkpoint() })
  }
}

// Drops a part that can't beat the best so far. Any other is narrowed, and then either waits for
// another look or becomes a branch.
fn Search.bound_part(
  edit self,
  take part: Problem,
  bound: Int,
  edit pending: List<(Problem, Int)>,
  edit branches: List<Branch>,
) {
  proved require needs_search(part), are_bundled(part.nodes, @bundles.count())
  proved require are_in_range(pending, branches, @bundles.count())
  proved require @is_in_range()
  decreases (Int(not @is_blend), 3)
  claim @is_in_range(), @is_after(old self)
  claim are_in_range(pending, branches, @bundles.count())
  claim (old @budget).left() > 0 or pending.size == old pending.size
  claim @best.score >= old @best.score, identical(@open, old @open)
  claim every floor: Int {
    if is_pending(old pending, floor)
        or any_covers(old branches, floor)
        or (floor >= @best.score and is_under(floor, bound) and (old part).beats(floor)) {
      is_pending(pending, floor) or any_covers(branches, floor)
    }
  }

  claim never panics except ["deep recursion"]
  claim terminates

  // An ascent that's cut short gives a loose bound and is no guide to a good tree. That's only
  // bearable when there are earlier ones to fall back on, as there always are for a blend.
  is_first_look = bound == Int.max_value() and not @is_blend
  ascent = ascend(part, root_of(part, @budget.spent), edit @budget, may_overspend: is_first_look)

  // Whatever the part can beat is under both bounds.
  prove every floor: Int {
    if is_under(floor, bound) and (old part).beats(floor) { floor < min(bound, ascent.upper_bound) }
  }

  if min(bound, ascent.upper_bound) <= @best.score { return }
  upper_bound = Int(min(bound, ascent.upper_bound))
  @look_for_solution(edit part, ascent)
  if upper_bound <= @best.score { return }

  proof ascent_carries_over(ascent, (old part).nodes, part.nodes, part.links)
  proof hints_change_nothing(old part, part)
  narrower = narrowed(part, ascent, @best.score)

  // The narrower problem stands in for the part, under the same bound.
  prove every floor: Int {
    if floor >= @best.score and is_under(floor, bound) and (old part).beats(floor) {
      narrower.beats(floor) and floor < upper_bound
    }
  }

  @budget.spend(3 * part.size())
  if not @budget.is_spent() and is_much_narrower(narrower, part) {
    proof pushing_adds_pending(pending, narrower, upper_bound)
    pending.push((narrower, upper_bound))
  } else {
    branch = Branch { problem: narrower, upper_bound, pivot: pivot_of(part, ascent) }
    proof pushing_adds_cover(branches, branch)
    branches.push(branch)
  }
}

// Simplifies a problem, and returns the connected parts that still need a search, richest first.
fn Search.parts_of(edit self, take problem: Problem) -> List<Problem> {
  proved require are_bundled(problem.nodes, @bundles.count())
  proved require @is_in_range()
  claim @is_in_range(), @is_after(old self)
  claim @has_spent_since(old self)
  claim every part in result {
    needs_search(part) and are_bundled(part.nodes, @bundles.count())
  }

  claim @best.score >= old @best.score, identical(@open, old @open)
  claim every floor: Int {
    if floor >= @best.score and (old problem).beats(floor) { any_beats(result, floor) }
  }

  claim never panics
  claim terminates

  @budget.spend(problem.size())
  simplified = simplify(problem, edit @bundles)
  if simplified.best_lone_node is some(node) { @offer([node.bundle], node.score) }

  proof winners_have_sources(simplified.problem, @bundles.count())
  var parts = simplified.problem.parts_above(@best.score)
  spec before = self
  parts.sort_by_int(part => -part.ceiling())

  for part in parts {
    invariant @best.score >= before.best.score,
      identical(self, Search { ..before, best: @best }),
      @is_in_range()

    if part.nodes is [node] { @offer([node.bundle], node.score) }
  }

  // A part with no goal gains nothing, and the search started with a patch that does.
  prove every floor: Int {
    every part in parts {
      if floor >= @best.score and part.beats(floor) { needs_search(part) }
    }
  }

  parts.retain(needs_search)
  parts
}

fn needs_search(part: Problem) -> Bool {
  part.nodes.size > 1 and part.nodes.any(node => node.is_goal())
}

fn Search.look_for_solution(edit self, edit problem: Problem, ascent: Ascent) {
  proved require ascent.is_right_for(problem.nodes, problem.links), ascent.root_costs.has(0)
  proved require are_bundled(problem.nodes, @bundles.count())
  proved require @is_in_range()
  decreases (Int(not @is_blend), 2)
  claim @is_in_range(), @is_after(old self)
  claim @best.score >= old @best.score, identical(@open, old @open)
  claim identical(problem.links, old problem.links), are_alike(problem.nodes, old problem.nodes)
  claim never panics except ["deep recursion"]
  claim terminates

  root = ascent.root_costs.find(0) else panic("some root has the highest bound")
  tree = grow_solution(problem, root, edit @budget, lengths_of(problem, ascent))
  var solution = tree else return

  // A hub may pay only if many gains share it, so that no cheapest path goes through it. An ascent
  // that finishes would have shown that.
  if not ascent.is_complete {
    hub_tree = grow_solution(problem, hub_of(problem), edit @budget, ascent.exit_costs)
    if hub_tree is some(other) and other.score > solution.score { solution = other }
  }

  if not @is_blend and not @budget.is_spent() { solution = @blend(problem, solution) }
  problem.favor(solution.nodes)
  @offer(solution.nodes.map(node => problem.nodes[node].bundle), solution.score)
}

// Two good solutions each go wrong in different places, so a short search among just their nodes
// usually beats both.
fn Search.blend(edit self, problem: Problem, take solution: Solution) -> Solution {
  proved require not @is_blend, are_below(solution.nodes, problem.nodes.size)
  decreases (Int(not @is_blend), 1)
  claim are_below(result.nodes, problem.nodes.size), @budget.is_after(old @budget)
  claim identical(self, Search { ..old self, budget: @budget })
  claim never panics except ["deep recursion"]
  claim terminates

  var is_kept = problem.nodes.map(node => node.is_favored or node.is_goal())
  for node in solution.nodes { is_kept[node] = true }
  core = problem.restricted(is_kept)
  var search = Search {
    best: solution,
    bundles: Bundles.new(problem.nodes.size),
    budget: Budget.new(blend_effort * core.size()),
    is_blend: true,
  }

  search.run(core)
  @budget.spend(search.budget.spent)
  search.best
}

fn Search.offer(edit self, take bundles: List<Int>, score: Int) {
  proved require @is_in_range(), are_below(bundles, @bundles.count())
  claim @is_in_range(), identical(self, Search { ..old self, best: @best })
  claim @best.score == max(score, old @best.score)

  if score > @best.score { @best = Solution { nodes: @bundles.unpack(bundles), score } }
}

// No free node scores more than this one.
pub spec fn is_highest(scores: [Int], is_excluded: [Bool], highest: Int) -> Bool {
  0 <= highest < scores.size
    and every node, score in scores { is_excluded.get(node) != false or score <= scores[highest] }
}
