// A slow, plain account of the spec, which shares no code with the package.

pub data Case { scores: List<Int>, edges: List<(Int, Int)> }

// A set of nodes, with a bit for each.
pub type Bits = Int

pub fn bits_of(nodes: [Int]) -> Bits { nodes.sum(node => 1 << node) }

// A cost for each node, and the most that a patch may cost.
pub data Limit { costs: List<Int>, max_cost: Int }

pub fn Limit.fits(self, set: Bits) -> Bool {
  var cost = 0
  for node, each_cost in @costs {
    if has(set, node) { cost += each_cost }
  }

  cost <= @max_cost
}

// The nodes whose score is negative, and that lose more than is allowed.
pub fn Case.barriers(self, max_node_loss: Int?) -> Bits {
  allowed = max_node_loss else return 0
  var set = 0
  for node, score in @scores {
    if score < 0 and -score > allowed { set |= 1 << node }
  }

  set
}

// The highest score of any connected set that fits, and has `must_include` and none of `banned`,
// found by trying every set.
pub fn Case.best_score(self, must_include: Int?, banned: Bits, limit: Limit? = none) -> Int? {
  var best: Int? = none
  for set in 1..1 << @scores.size {
    if set & banned != 0 or (must_include is some(node) and not has(set, node)) { continue }
    var score = 0
    for node, each_score in @scores {
      if has(set, node) { score += each_score }
    }

    if best is some(highest) and score <= highest { continue }
    if limit?.fits(set) != false and @is_connected(set) { best = score }
  }

  best
}

pub fn Case.is_connected(self, set: Bits) -> Bool {
  var reached = set & -set
  loop {
    before = reached
    for (a, b) in @edges {
      if has(reached, a) or has(reached, b) {
        if has(set, a) and has(set, b) { reached |= (1 << a) | (1 << b) }
      }
    }

    if reached == before { return reached == set }
  }
}

pub fn Case.has_gain_touching_that_fits(self, set: Bits, limit: Limit) -> Bool {
  for node, score in @scores {
    larger = set | (1 << node)
    if score > 0 and larger != set and limit.fits(larger) and @is_connected(larger) { return true }
  }

  false
}

// Whether a node that scores 0, and needn't be included, could go and leave the others connected.
pub fn Case.has_needless_node(self, set: Bits, must_include: Int?) -> Bool {
  for node, score in @scores {
    others = set & ~(1 << node)
    if score == 0
        and has(set, node)
        and must_include != node
        and others != 0
        and @is_connected(others) {
      return true
    }
  }

  false
}

fn has(set: Bits, node: Int) -> Bool { (set >> node) & 1 == 1 }
