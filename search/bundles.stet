// Remembers which of the caller's nodes were merged into each node of a smaller problem.
//
// A bundle is a number. One below `node_count` is that node alone, and each later one is a pair of
// earlier bundles. So a merge takes constant time, and a problem is cheap to copy.

pub type Bundles { node_count: Size, pairs: List<(Int, Int)> = [] }

pub fn Bundles.new(node_count: Size) -> Bundles { Bundles { node_count } }

pub fn Bundles.join(edit self, a: Int, b: Int) -> Int {
  @pairs.push((a, b))
  @node_count + @pairs.size - 1
}

// The caller's nodes that are in these bundles.
pub fn Bundles.unpack(self, take pending: List<Int>) -> List<Int> {
  var nodes = List<Int>()
  while pending.pop() is some(bundle) {
    if bundle < @node_count {
      nodes.push(bundle)
    } else {
      (a, b) = @pairs[bundle - @node_count]
      pending.push(a)
      pending.push(b)
    }
  }

  nodes
}

pub fn Bundles.checkpoint(self) -> Size { @pairs.size }

// Forgets the bundles that were made since a checkpoint.
pub fn Bundles.roll_back(edit self, checkpoint: Size) { @pairs.truncate(checkpoint) }
