// The queue of Dijkstra's algorithm, which gives out nodes nearest first.

import ./problem { far }

// A node is queued again each time that it gets nearer, and its older entries are skipped.
pub type Frontier { pub readonly distances: List<Int>, queue: Heap<(Int, Int)> = Heap() }

pub fn Frontier.new(node_count: Size) -> Frontier {
  Frontier { distances: List.filled(node_count, far) }
}

// Queues a node at a distance of `start + length`, if that's nearer than it was, and says whether
// it is.
pub fn Frontier.reach(edit self, node: Int, start: Int, length: Int) -> Bool {
  if length >= @distances[node] - start { return false }
  @distances[node] = start + length
  @queue.push((start + length, node), is_nearer)
  true
}

pub fn Frontier.pop(edit self) -> Int? {
  while @queue.pop(is_nearer) is some((distance, node)) {
    if distance == @distances[node] { return node }
  }

  none
}

fn is_nearer(a: (Int, Int), b: (Int, Int)) -> Bool { a.0 < b.0 }
