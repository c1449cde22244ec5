// The owner's cases of networks that can mislead or stall a search. Unless one says otherwise, it
// has the default steps.

import bestpatch { Network, Options, Patch, find_patch_within }
import ../bench/networks { grid_edges }

pub fn patch_within(network: Network, max_cost: Int, options: Options = Options {}) -> Patch {
  find_patch_within(network, max_cost, options) else panic("some node fits")
}

test "a rich cell beyond a barrier, or on an island, doesn't hide the best hot spot" {
  set_time_limit(120s)
  scores = List.filled_by(300 * 300, node => match (node / 300, node % 300) {
    (_, 10) => -1000
    (5, 5) => 500
    (0..=9, 290..=299) => 9
    (150..=299, 11..=299) => 5
    else => -30
  })

  (max_node_loss, is_cut) = each<(Int?, Bool)>((999, false), (none, true), (none, false))
  edges = grid_edges(300).filter(((a, b)) => not is_cut or (a % 300 != 10 and b % 300 != 10))
  patch = patch_within(Network.new(scores, edges), 100, Options { max_node_loss })
  expect patch.score == 900
  expect patch.nodes == List.filled_by(100, cell => cell / 10 * 300 + 290 + cell % 10)
}
