// Remembers which of the caller's nodes were merged into each node of a smaller problem.
//
// A bundle is a number. One below `node_count` is that node alone, and each later one is a pair of
// earlier bundles. So a merge takes constant time, and a problem is cheap to copy.

pub type Bundles { pub readonly node_count: Size, pairs: List<(Int, Int)> = [] }
  claim every at, (a, b) in @pairs { 0 <= a < @node_count + at and 0 <= b < @node_count + at }

pub fn Bundles.new(node_count: Size) -> Bundles { Bundles { node_count } }

internal fn Bundles.join(edit self, a: Int, b: Int) -> Int {
  proved require 0 <= a < @count(), 0 <= b < @count()
  claim result == (old self).count(), @count() == result + 1, @node_count == old @node_count

  @pairs.push((a, b))
  @node_count + @pairs.size - 1
}

// The caller's nodes that are in these bundles.
internal fn Bundles.unpack(self, take pending: List<Int>) -> List<Int> {
  proved require every bundle in pending { 0 <= bundle < @count() }
  claim every node in result { 0 <= node < @node_count }
  claim never panics
  claim terminates

  var nodes = List<Int>()
  while pending.pop() is some(bundle) {
    invariant every other in pending { 0 <= other < @count() }
    decreases pending.sum(other => @weight(other))

    if bundle < @node_count {
      nodes.push(bundle)
    } else {
      (a, b) = @pairs[bundle - @node_count]
      pending.push(a)
      pending.push(b)
    }
  }

  nodes
}

pub fn Bundles.checkpoint(self) -> Size { @pairs.size }

// Forgets the bundles that were made since a checkpoint.
pub fn Bundles.roll_back(edit self, checkpoint: Size) { @pairs.truncate(checkpoint) }

pub spec fn Bundles.count(self) -> Int { @node_count + @pairs.size }

// The number of bundles that unpacking this one meets.
spec fn Bundles.weight(self, bundle: Int) -> Int {
  decreases max(bundle, 0)
  claim result >= 1

  if @pairs.get(bundle - @node_count) is some((a, b)) { 1 + @weight(a) + @weight(b) } else { 1 }
}

pub spec fn Bundles.extends(self, earlier: Bundles) -> Bool {
  @node_count == earlier.node_count and @count() >= earlier.count()
}
