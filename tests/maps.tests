// Networks that several files of tests are built on. Those that are drawn for the model are in
// draws.tests, and the benchmark's are in bench/networks.stet.

import bestpatch { Network }
import ../bench/networks { grid_edges }

// Each node is joined to the next.
pub fn row_of(scores: [Int]) -> Network {
  Network.new(scores, List.filled_by(scores.size - 1, node => (node, node + 1)))
}

// A map of 300 by 300, where a long row of small gains joins three rich squares of 100 cells. The
// motorway is a column of deep losses between the first two.
pub fn three_squares(has_motorway: Bool) -> Network {
  scores = List.filled_by(300 * 300, node => match (node / 300, node % 300) {
    (_, 100) if has_motorway => -50
    (50..=59, 20..=29) => 9
    (50..=59, 140..=149) => 7
    (50..=59, 260..=269) => 5
    (50, _) => 1
    else => -3
  })

  Network.new(scores, grid_edges(300))
}

// Lehmer's random numbers, from which the owner's cases make their noisy maps.
pub fn lehmer_numbers(count: Size) -> List<Int> {
  var x = 1, numbers = List<Int>()
  for _ in 0..count {
    x = 48271 * x % 2147483647
    numbers.push(x)
  }

  numbers
}

// Adds a hub as the last node, and joins it to one in every `stride` of the others.
pub fn with_hub(map: Network, loss: Int, stride: Int) -> Network {
  hub = map.scores.size
  spokes = List.filled_by(hub / stride, spoke => (hub, spoke * stride))
  Network.new(map.scores + [-loss], map.edges + spokes)
}
