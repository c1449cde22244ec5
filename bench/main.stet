// Times the search on each kind of network, at each number of nodes that's given as an argument.

import bestpatch { find_patch }
import ./networks { Kind }

fn main() -> u8 {
  for argument in Env.args() {
    if argument.to_int() is not some(node_count) or not 4 <= node_count <= 1 << 26 {
      Log.line("give each size as a number of nodes, from 4 to {1 << 26}")
      return 2
    }

    for kind in Kind.all {
      for seed in 1..=2 { report(kind, node_count, seed) }
    }
  }

  0
}

fn report(kind: Kind, node_count: Size, seed: Int) {
  network = networks.make(kind, node_count, seed)
  start = Clock.monotonic()
  patch = find_patch(network) else panic("the network has nodes")
  ms = (Clock.monotonic() - start).ms()
  verdict = if patch.is_best() { "best" } else { "at most {patch.upper_bound - patch.score} short" }
  Console.print(
    "{kind.name} {node_count}: {patch.nodes.size} nodes score {patch.score} ({verdict}) in {ms} ms"
  )
}
