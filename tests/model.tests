// A slow, plain account of the spec, which shares no code with the package.

pub data Case { scores: List<Int>, edges: List<(Int, Int)> }

// A set of nodes, with a bit for each.
pub type Bits = Int

pub fn bits_of(nodes: [Int]) -> Bits { nodes.sum(node => 1 << node) }

// The highest score of any connected set that has all of `needed` and none of `banned`, found by
// trying every set.
pub fn Case.best_score(self, needed: Bits, banned: Bits) -> Int? {
  var best: Int? = none
  for set in 1..1 << @scores.size {
    if set & needed != needed or set & banned != 0 { continue }
    var score = 0
    for node, each_score in @scores {
      if has(set, node) { score += each_score }
    }

    if (best is not some(highest) or score > highest) and @is_connected(set) { best = score }
  }

  best
}

pub fn Case.is_connected(self, set: Bits) -> Bool {
  var reached = set & -set
  loop {
    before = reached
    for (a, b) in @edges {
      if has(reached, a) or has(reached, b) {
        if has(set, a) and has(set, b) { reached |= (1 << a) | (1 << b) }
      }
    }

    if reached == before { return reached == set }
  }
}

pub fn Case.has_gain_touching(self, set: Bits) -> Bool {
  @edges.any(((a, b)) => {
    (has(set, a) and not has(set, b) and @scores[b] > 0)
      or (has(set, b) and not has(set, a) and @scores[a] > 0)
  })
}

// Whether a node that scores 0, and isn't `needed`, could go and leave the others connected.
pub fn Case.has_needless_node(self, set: Bits, needed: Bits) -> Bool {
  for node, score in @scores {
    others = set & ~(1 << node)
    if score == 0 and has(set & ~needed, node) and others != 0 and @is_connected(others) {
      return true
    }
  }

  false
}

fn has(set: Bits, node: Int) -> Bool { (set >> node) & 1 == 1 }
