// The queue of Dijkstra's algorithm, which gives out nodes nearest first.

import ./problem { far }

// A node is queued again each time that it gets nearer, and its older entries are skipped.
pub type Frontier { pub readonly distances: List<Int>, queue: Heap<(Int, Int)> = Heap() }

pub fn Frontier.new(node_count: Size) -> Frontier {
  claim result.distances.size == node_count, every distance in result.distances { distance == far }

  Frontier { distances: List.filled(node_count, far) }
}

// Queues a node at a distance of `start + length`, if that's nearer than it was, and says whether
// it is.
pub fn Frontier.reach(edit self, node: Int, start: Int, length: Int) -> Bool {
  claim 0 <= node < @distances.size, result == (start + length < (old @distances)[node])
  claim @distances
    == (old @distances).with_item_at(node, min(start + length, (old @distances)[node]))
  claim if result { @is_queued(node) }
  claim every other in 0..@distances.size {
    if (old self).is_queued(other) { @is_queued(other) }
  }

  if length >= @distances[node] - start { return false }
  @distances[node] = start + length
  @queue.push((start + length, node), is_nearer)
  true
}

pub fn Frontier.pop(edit self) -> Int? {
  claim @distances == old @distances
  claim every node in 0..@distances.size {
    if (old self).is_queued(node) { result == node or (result is not none and @is_queued(node)) }
  }

  while @queue.pop(is_nearer) is some((distance, node)) {
    invariant every other in 0..@distances.size {
      if (old self).is_queued(other) { @is_queued(other) }
    }

    if distance == @distances[node] { return node }
  }

  none
}

pub spec fn Frontier.is_queued(self, node: Int) -> Bool {
  0 <= node < @distances.size and @queue.items().has((@distances[node], node))
}

fn is_nearer(a: (Int, Int), b: (Int, Int)) -> Bool { a.0 < b.0 }
