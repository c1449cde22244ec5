// The queue of Dijkstra's algorithm, which gives out nodes nearest first.

import ./problem { far }

// A node is queued again each time that it gets nearer, and its older entries are skipped.
pub type Frontier { pub readonly distances: List<Int>, queue: Heap<(Int, Int)> = Heap() }
  claim every distance in @distances { distance >= 0 }
  claim every entry in @queue.items() { 0 <= entry.1 < @distances.size }

pub fn Frontier.new(node_count: Size) -> Frontier {
  claim result.distances.size == node_count, every distance in result.distances { distance == far }

  Frontier { distances: List.filled(node_count, far) }
}

// Queues a node at a distance of `start + length`, if that's nearer than it was, and says whether
// it is.
internal fn Frontier.reach(edit self, node: Int, start: Int, length: Int) -> Bool {
  proved require 0 <= node < @distances.size, start >= 0, length >= 0
  claim @work_left() <= (old self).work_left()
  claim result == (start + length < (old @distances)[node])
  claim @distances
    == (old @distances).with_item_at(node, min(start + length, (old @distances)[node]))
  claim if result { @is_queued(node) }
  claim every other in 0..@distances.size {
    if (old self).is_queued(other) { @is_queued(other) }
  }

  claim never panics
  claim terminates

  if length >= @distances[node] - start { return false }
  @distances[node] = start + length
  @queue.push((start + length, node), is_nearer)
  true
}

pub fn Frontier.pop(edit self) -> Int? {
  claim @distances == old @distances
  claim if result is some(node) {
    0 <= node < @distances.size and @work_left() < (old self).work_left()
  }

  claim every node in 0..@distances.size {
    if (old self).is_queued(node) { result == node or (result is not none and @is_queued(node)) }
  }

  claim never panics
  claim terminates

  while @queue.pop(is_nearer) is some((distance, node)) {
    invariant every other in 0..@distances.size {
      if (old self).is_queued(other) { @is_queued(other) }
    }

    invariant @queue.items().size <= old @queue.items().size,
      every entry in @queue.items() { 0 <= entry.1 < @distances.size }
    decreases @queue.items().size

    if distance == @distances[node] { return node }
  }

  none
}

pub spec fn Frontier.is_queued(self, node: Int) -> Bool {
  0 <= node < @distances.size and @queue.items().has((@distances[node], node))
}

// A node is only queued when it gets nearer, so this never rises.
pub spec fn Frontier.work_left(self) -> Int {
  claim result >= 0

  @distances.sum() + @queue.items().size
}

fn is_nearer(a: (Int, Int), b: (Int, Int)) -> Bool { a.0 < b.0 }
