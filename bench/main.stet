// Times the search on each kind of network, at each number of nodes that's given as an argument.
// Each network is searched with no limit, and then with limits of 100 and 1,000 nodes.

import bestpatch { Network, find_patch, find_patch_within }
import ./networks { Kind }

fn main() -> u8 {
  for argument in Env.args() {
    if argument.to_int() is not some(node_count) or not 4 <= node_count <= 1 << 26 {
      Log.line("give each size as a number of nodes, from 4 to {1 << 26}")
      return 2
    }

    for kind in Kind.all {
      for seed in 1..=2 {
        network = networks.make(kind, node_count, seed)
        for limit in [none, some(100), some(1000)] {
          report("{kind.name} {node_count}", network, limit)
        }
      }
    }
  }

  0
}

fn report(name: Str, network: Network, limit: Int?) {
  start = Clock.monotonic()
  found = if limit is some(max_cost) {
    find_patch_within(network, max_cost)
  } else {
    find_patch(network)
  }

  ms = (Clock.monotonic() - start).ms()
  patch = found else panic("every node fits")
  label = if limit is some(max_cost) { "{name} within {max_cost}" } else { "{name}" }
  verdict = if patch.is_best() { "best" } else { "at most {patch.upper_bound - patch.score} short" }
  Console.print("{label}: {patch.nodes.size} nodes score {patch.score} ({verdict}) in {ms} ms")
}
