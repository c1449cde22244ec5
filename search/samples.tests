import ../network { Network }
import ./capped { Capped }
import ./links { Links }
import ./problem { Problem }

pub fn problem_of(scores: [Int], edges: [(Int, Int)], must_include: Int? = none) -> Problem {
  network = Network.new(scores, edges)
  Problem.of(network, List.filled(scores.size, false), must_include)
}

pub fn capped_of(
  scores: [Int],
  edges: [(Int, Int)],
  costs: [Int],
  max_cost: Int,
  must_include: Int? = none,
) -> Capped {
  network = Network.new(scores, edges).with_costs(costs)
  Capped.parts_of(
    network,
    List.filled(scores.size, false),
    must_include,
    max_cost,
    Int.min_value(),
  )[0]
}

// The edges of a ring of nodes.
pub fn ring(size: Size) -> List<(Int, Int)> {
  List.filled_by(size, node => (node, (node + 1) % size))
}

pub fn lists_of(links: Links) -> List<List<Int>> {
  List.filled_by(links.node_count(), node => links.successors(node).map(other => Int(other)))
}
